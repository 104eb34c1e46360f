// What clearing a meal forgets, and what it leaves alone.
import test_tabs { BrowserTab, css, role }
import ./browsing {
  clear, eat, hint_pearl, labeled_jaw, open_game, open_phone, status, tried, type_keys, unfinished,
  words_so_far,
}

with test_tabs

fn expect_first_lagoon_as_dealt(tab: BrowserTab) {
  expect labeled_jaw(tab) == "D3R2 A3D3 L2E3 W1E1 R1Y1 E3D1"
  expect tab.name_of(css("#picture")).ends_with("Teeth on its necklace: none.")
  expect tab.is_disabled("Undo") and tab.is_disabled("Redo")
}

test "Keep and Escape change nothing, and leave Meals open" {
  tab = open_game()
  eat(tab, "raw led lady")
  before = tab.stored(:local, "attempts")
  tab.click("Meals")
  tab.click("Clear Lagoon 1")
  expect tab.is_visible("Clear Lagoon 1?") and not tab.screen().contains("You took a hint")
  if each(true, false) { tab.click("Keep") } else { tab.press("escape") }
  expect unfinished(tab) == ["Lagoon 1 3 of 4 snacks"]
  tab.click("Close")
  expect status(tab)[0] == "Stuck jaw!" and tab.stored(:local, "attempts") == before
}

test "a cleared meal is as dealt, with no trail and no marks" {
  set_time_limit(120s)
  tab = open_game()
  eat(tab, "raw led lady")
  tab.click("Meals")
  for button in ["Clear Lagoon 1", "Keep"] { tab.click(button) }
  expect tab.is_visible("Unfinished")
  clear(tab, "Lagoon 1")
  expect tab.is_visible("Where to eat?") and not tab.is_visible("Unfinished")
  tab.click("Close")
  expect_first_lagoon_as_dealt(tab)
  tab.reload()
  expect_first_lagoon_as_dealt(tab)

  eat(tab, "raw led")
  type_keys(tab, "lady")
  expect tried(tab) == []
  expect status(tab)[1].starts_with("LADY drops") and not status(tab)[1].contains("That")
  tab.click("Meals")
  expect unfinished(tab) == ["Lagoon 1 2 of 4 snacks"]
}

test "clearing a second attempt leaves the first one's necklace" {
  set_time_limit(120s)
  tab = open_game()
  eat(tab, "led dew deer lady")
  tab.reload()
  tab.click("Meals")
  expect unfinished(tab) == []
  for button in ["Close", "See your necklace", "Play this again"] { tab.click(button) }
  eat(tab, "lad")
  tab.click("Meals")
  expect unfinished(tab) == ["Lagoon 1 1 of 4 snacks"]

  necklaces = tab.stored(:local, "necklaces")
  clear(tab, "Lagoon 1")
  expect tab.is_visible("Lagoon 2") and tab.stored(:local, "necklaces") == necklaces
  for button in ["Close", "Necklaces", "Lagoon 1, 3 pearls: W D E E R L D Y"] { tab.click(button) }
  expect tab.is_visible("Play this again")
}

fn open_reef_after_lagoon() -> BrowserTab {
  tab = open_game("/?meal=lagoon-3")
  eat(tab, "yet")
  tab.visit("/?meal=reef-1")
  eat(tab, "hem")
  tab
}

test "clearing another meal leaves the one on the screen, and its half-spelled word" {
  tab = open_reef_after_lagoon()
  type_keys(tab, "e")
  tab.click("Meals")
  clear(tab, "Lagoon 3")
  expect unfinished(tab) == ["Reef 1 1 of 6 snacks"]
  tab.click("Close")
  expect tab.is_visible("Reef 1") and words_so_far(tab) == "HEM" and tab.is_visible("Bite E")
  tab.visit("/")
  expect tab.is_visible("Reef 1") and words_so_far(tab) == "HEM"
}

test "the plain address still opens the latest meal once it's cleared" {
  tab = open_reef_after_lagoon()
  tab.click("Meals")
  clear(tab, "Reef 1")
  expect unfinished(tab) == ["Lagoon 3 1 of 4 snacks"]
  tab.visit("/")
  expect tab.is_visible("Reef 1") and words_so_far(tab) == ""
}

test "clearing doesn't take back a hint, and says so first" {
  tab = open_game()
  eat(tab, "raw")
  tab.click("Hint")
  tab.click("Meals")
  tab.click("Clear Lagoon 1")
  expect tab.is_visible("You took a hint, so the no-hints pearl stays missed.")
  tab.click("Clear")
  expect unfinished(tab) == []
  if each(true, false) { tab.click("Close") } else { tab.reload() }
  expect tab.is_disabled("Bite") and status(tab)[1].starts_with("Tap or type")
  expect hint_pearl(tab) == "Missed"
}

test "a second tab follows a clearing, and doesn't bring the old trail back" {
  set_time_limit(120s)
  (tab, other) = (open_game(), open_game())
  eat(other, "raw led")
  tab.click("Meals")
  clear(tab, "Lagoon 1")
  expect_first_lagoon_as_dealt(other)
  eat(other, "lad")
  other.click("Undo")
  tab.reload()
  expect tried(tab) == ["LAD"]
}

test "a row follows another tab's bites, and its question goes if they finish the meal" {
  set_time_limit(120s)
  (tab, other) = (open_game("/?meal=reef-1"), open_game())
  tab.click("Meals")
  eat(other, "led dew deer")
  expect unfinished(tab) == ["Lagoon 1 3 of 4 snacks"]
  tab.click("Clear Lagoon 1")
  eat(other, "lady")
  expect not tab.is_visible("Clear Lagoon 1?") and tab.is_visible("Where to eat?")
  expect unfinished(tab) == []
}

test "keys don't reach the jaw behind Meals, once the row that had the focus has gone" {
  tab = open_game()
  eat(tab, "raw")
  tab.click("Meals")
  clear(tab, "Lagoon 1")
  type_keys(tab, "lad")
  tab.press("escape")
  expect tab.count(role(:dialog)) == 0 and tab.is_disabled("Bite")
}

test "a double tap on Clear or Keep doesn't also choose the meal that was under it" {
  tab = open_phone("/?meal=lagoon-3", 360, 640)
  eat(tab, "yet")
  for button in ["Meals", "Clear Lagoon 3"] { tab.click(button) }
  answer = each("Clear", "Keep")
  pressed = tab.bounding_box(answer)
  expect tab.bounding_boxes(css(".waters button")).any(box => box.overlaps(pressed))
  tab.double_click(answer)
  expect tab.is_visible("Where to eat?") and tab.address() == "/?meal=lagoon-3"
}
