import test_tabs { css }
import ./browsing {
  columns, eat, hint_pearl, labeled_jaw, new_tab, open_game, open_saved, status, take_hint,
  type_keys, words_so_far,
}
import ./rules/helpers { pinned_meals }

with test_tabs

test "a reload keeps the bites, the hint and a stuck jaw's way back" {
  tab = open_game()
  take_hint(tab)
  eat(tab, "war aye dale")
  tab.reload()
  expect status(tab)[0] == "Stuck jaw!" and tab.is_visible("Go back 2 bites")
  expect hint_pearl(tab) == "Missed"
  tab.click("Undo")
  tab.reload()
  expect words_so_far(tab) == "WAR AYE"
}

test "a meal waits while another is played" {
  tab = open_game()
  eat(tab, "war")
  type_keys(tab, "le")
  tab.click("Meals")
  tab.click("Reef 1")
  expect columns(tab).size == 7 and tab.is_disabled("Bite") and tab.is_disabled("Undo")
  expect tab.address() == "/?meal=reef-1"
  tab.visit("/")
  expect tab.is_visible("Reef 1")
  tab.click("Meals")
  tab.click("Lagoon 1")
  expect words_so_far(tab) == "WAR"
}

test "a link opens its meal" { expect open_game("/?meal=wreck-12").is_visible("Wreck 12") }

// The rules' own tests run as native code, but the page deals in JavaScript.
test "a link deals the jaw and the snacks that it always has" {
  pinned = each(pinned_meals)
  tab = open_game("/?meal={pinned.slug}")
  expect labeled_jaw(tab) == pinned.jaw
  snacks = pinned.snacks.words().list().map(name => "{name} {name.size}").join(", ")
  expect tab.name_of(css("#picture")).contains("Snacks to come: {snacks}.")
}

test "what the first version saved still opens" {
  attempt = `{"name":{"waters":"abyss","number":1},"bites":[[0,4,6,3]],"is_hinted":true}`
  souvenir = `{"name":{"waters":"lagoon","number":1},"necklace":[76,68,65,82],`
    + `"words":["LAD","LAD","DARE","REED"],"has_all_gold":false,"is_unaided":true}`
  tab = open_saved(attempt, souvenir: souvenir)
  expect tab.is_visible("Abyss 1") and words_so_far(tab) == "TIDE"
  expect hint_pearl(tab) == "Missed"
  tab.click("Necklaces")
  expect tab.is_visible("Lagoon 1, 2 pearls: L D A R")
}

test "a broken link or broken storage opens the first meal" {
  tab = open_game("/?meal={each("reef-0", "pond-1", "reef", "reef-99999999999999999999")}")
  expect tab.is_visible("Lagoon 1")
  tab.store(:local, "attempts", "[1, 2")
  tab.store(:local, "necklaces", "7")
  tab.reload()
  expect tab.is_visible("Lagoon 1")
}

test "the daily catch is today's" {
  tab = open_game()
  tab.click("Meals")
  tab.click("Catch of 2027-03-01")
  expect tab.texts(css(".pearl"))[0] == "To do: Eat every snack 0/7"
}

test "the daily catch goes by the player's own date, and a date has one meal everywhere" {
  // It's just after 09:00 UTC on March 1, which is still February in Honolulu.
  march_1 = "S2B3C2 E3N2N2 E3R2A3 L2A3E2 T3S2 F1I2 N1K3"
  (zone, title, jaw) = each(
    ("Europe/London", "Catch of 2027-03-01", march_1),
    ("Pacific/Kiritimati", "Catch of 2027-03-01", march_1),
    ("Pacific/Honolulu", "Catch of 2027-02-28", "E2G3L3 W3E3T2 H2A2S1 T3T2 A3E2 D1F2 I3N1R2"),
  )

  tab = new_tab()
  tab.set_time_zone(zone)
  tab.visit("/")
  tab.click("Meals")
  tab.click(title)
  expect labeled_jaw(tab) == jaw
}

test "necklaces from two tabs are both kept" {
  set_time_limit(120s)
  first = open_game()
  first.click("Necklaces")
  expect first.is_visible("None yet. Finish a meal, and its fallen teeth will hang here.")
  first.click("Close")
  second = open_game("/?meal=lagoon-2")
  eat(first, "lad lad dare")
  eat(second, "now ton worn iron")
  eat(first, "reed")
  first.reload()
  first.click("Necklaces")
  expect first.is_visible("2 necklaces, with 12 teeth and 5 pearls.")
  first.click("Lagoon 1, 2 pearls: L D A R")
  first.click("Play this again")
  expect first.is_disabled("Undo")
  first.click("Meals")
  expect first.is_visible("Lagoon 3")
}

test "the game goes on when storage is full" {
  tab = open_game()
  tab.set_storage_full(true)
  eat(tab, "lad lad draw reed")
  tab.click("See your necklace")
  expect tab.is_visible("A necklace of 6 teeth") and tab.is_visible("Play Lagoon 2")
}

test "the sound stays off once it's turned off" {
  tab = open_game()
  tab.click("Sound is on")
  tab.reload()
  expect tab.is_visible("Sound is off")
}
