// What a finished meal shows, and what it offers next.
import test_tabs { becomes_true, css, role, wait }
import ./browsing { columns, eat, open_game, status }

with test_tabs

test "a finished meal gives a necklace of the fallen teeth, and leads to the next" {
  tab = open_game()
  eat(tab, "lad lad draw reed")
  expect status(tab) == ["Not a crumb left!", "6 teeth for your necklace."]
  wait(2s)
  expect tab.is_visible("A necklace of 6 teeth")
  expect tab.name_of(css("#keepsake")) == "Lagoon 1, 3 pearls: L D R A W E"
  expect tab.texts(css("dialog .pearl"))
    == ["Earned: Eat every snack", "Earned: Shed the gold", "Earned: Take no hints"]

  tab.click("Play Lagoon 2")
  expect tab.is_visible("Lagoon 2") and columns(tab)[0] == "N 3, then N 1"
  expect tab.count(role(:dialog)) == 0
}

test "a hint and a gold tooth that's left each cost a pearl, even after Undo" {
  tab = open_game()
  eat(tab, "lad")
  tab.click("Hint")
  tab.click("Undo")
  eat(tab, "lad lad dare reed")
  wait(2s)
  expect tab.texts(css("dialog .pearl"))
    == ["Earned: Eat every snack", "Missed: Shed the gold", "Missed: Take no hints"]

  tab.click("Play this again")
  expect tab.texts(css(".pearl"))
    == ["To do: Eat every snack 0/4", "To do: Shed the gold 0/1", "To do: Take no hints"]
}

test "undoing the last bite at once keeps the necklace from popping up" {
  tab = open_game()
  eat(tab, "lad lad draw reed")
  tab.click("Undo")
  wait(3s)
  expect tab.count(role(:dialog)) == 0
  eat(tab, "reed")
  tab.click("See your necklace")
  tab.press("escape")
  wait(3s)
  expect tab.count(role(:dialog)) == 0
}

test "the necklace can be saved as a picture" {
  tab = open_game()
  eat(tab, "lad lad draw reed")
  tab.click("See your necklace")
  tab.click("Save picture")
  expect becomes_true(20s, () => tab.downloads().size == 1)
  expect tab.downloads()[0].name == "Necklace from Lagoon 1.png"
}
