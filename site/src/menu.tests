import test_tabs { css, role }
import ./browsing { columns, eat, open_game, status, type_keys }

with test_tabs

test "a reload keeps the bites, the hint and a stuck jaw's way back" {
  tab = open_game()
  tab.click("Hint")
  tab.press("escape")
  eat(tab, "war aye dale")
  tab.reload()
  expect status(tab)[0] == "Stuck jaw!" and tab.is_visible("Go back 2 bites")
  expect tab.texts(css(".pearl"))[2] == "Missed: Take no hints"
  tab.click("Undo")
  tab.reload()
  expect tab.texts(css(".eaten li")) == ["WAR", "AYE"]
}

test "a meal waits while another is played" {
  tab = open_game()
  eat(tab, "war")
  type_keys(tab, "le")
  tab.click("Meals")
  tab.click("Reef 1")
  expect columns(tab).size == 7 and tab.is_disabled("Bite") and tab.is_disabled("Undo")
  expect tab.address() == "/?meal=reef-1"
  tab.visit("/")
  expect tab.is_visible("Reef 1")
  tab.click("Meals")
  tab.click("Lagoon 1")
  expect tab.texts(css(".eaten li")) == ["WAR"]
}

test "a link opens its meal" { expect open_game("/?meal=wreck-12").is_visible("Wreck 12") }

test "a broken link or broken storage opens the first meal" {
  tab = open_game("/?meal={each("reef-0", "pond-1", "reef", "reef-99999999999999999999")}")
  expect tab.is_visible("Lagoon 1")
  tab.store(:local, "attempts", "[1, 2")
  tab.store(:local, "necklaces", "7")
  tab.reload()
  expect tab.is_visible("Lagoon 1")
}

test "the daily catch is today's" {
  tab = open_game()
  tab.click("Meals")
  tab.click("Catch of 2027-03-01")
  expect tab.texts(css(".pearl"))[0] == "To do: Eat every snack 0/7"
}

test "keys don't reach the jaw behind a dialog" {
  tab = open_game()
  tab.click("Meals")
  type_keys(tab, "lad")
  tab.press("escape")
  expect tab.count(role(:dialog)) == 0 and tab.is_disabled("Bite")
}

test "necklaces from two tabs are both kept" {
  set_time_limit(120s)
  first = open_game()
  first.click("Necklaces")
  expect first.is_visible("None yet. Finish a meal, and its fallen teeth will hang here.")
  first.click("Close")
  second = open_game("/?meal=lagoon-2")
  eat(first, "lad lad dare")
  eat(second, "now ton worn iron")
  eat(first, "reed")
  first.reload()
  first.click("Necklaces")
  expect first.is_visible("2 necklaces, with 12 teeth and 5 pearls.")
  first.click("Lagoon 1, 2 pearls: L D A R")
  first.click("Play this again")
  expect first.is_disabled("Undo")
  first.click("Meals")
  expect first.is_visible("Lagoon 3")
}

test "the game goes on when storage is full" {
  tab = open_game()
  tab.set_storage_full(true)
  eat(tab, "lad lad draw reed")
  tab.click("See your necklace")
  expect tab.is_visible("A necklace of 6 teeth") and tab.is_visible("Play Lagoon 2")
}

test "the sound stays off once it's turned off" {
  tab = open_game()
  tab.click("Sound is on")
  tab.reload()
  expect tab.is_visible("Sound is off")
}
