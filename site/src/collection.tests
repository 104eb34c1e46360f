// Which necklace a meal keeps in Necklaces, and how that leads back to the meal.
import test_tabs { BrowserTab, css }
import ./browsing { eat, necklaces, open_game, progress, take_hint, words_so_far }

with test_tabs

// Finishes the meal, and leaves its ending open.
fn finish(tab: BrowserTab, words: Str, with_hint: Bool = false) {
  if with_hint { take_hint(tab) }
  eat(tab, words)
  tab.click("See your necklace")
}

fn finish_again(tab: BrowserTab, words: Str, with_hint: Bool = false) {
  tab.click("Play this again")
  finish(tab, words, with_hint: with_hint)
}

// The open card's teeth, and the pearls that it has earned besides the one for finishing.
fn shown(tab: BrowserTab) -> Text {
  teeth = tab.name_of(css("#keepsake")).cut(':').1 else panic("the card names no teeth")
  pearls = tab.texts(css("dialog .pearl.earned .goal"))
  expect pearls[0] == "Eat every snack"
  "{teeth.trim()}: {pearls[1..].join(", ")}"
}

// The same for the only necklace in the collection. This leaves the ending open again.
fn kept(tab: BrowserTab) -> Text {
  if tab.count(css("dialog")) > 0 { tab.click("Close") }
  tab.click("Necklaces")
  tab.click(css(".gallery button"))
  necklace = shown(tab)
  tab.click("Close")
  tab.click("See your necklace")
  necklace
}

fn says_earlier_stays(tab: BrowserTab) -> Bool {
  tab.is_visible("Your earlier necklace stays in your collection.")
}

test "a longer necklace with no hint doesn't take away the gold pearl" {
  set_time_limit(120s)
  tab = open_game()
  finish(tab, "lad lad wade deer", with_hint: true)
  expect kept(tab) == "L W A D E: Shed the gold" and not says_earlier_stays(tab)

  finish_again(tab, "led led deer yard")
  expect shown(tab) == "L D E R Y D: Take no hints" and says_earlier_stays(tab)
  expect kept(tab) == "L W A D E: Shed the gold"
  tab.reload()
  expect kept(tab) == "L W A D E: Shed the gold" and says_earlier_stays(tab)
}

test "a necklace with the gold, shorter or longer, doesn't take away the no-hints pearl" {
  set_time_limit(120s)
  (words, teeth) =
    each(("lad lad wade deer", "L W A D E"), ("led dew deer lady", "W D E E R L D Y"))
  tab = open_game()
  finish(tab, "led led deer yard")
  finish_again(tab, words, with_hint: true)
  expect shown(tab) == "{teeth}: Shed the gold" and says_earlier_stays(tab)
  expect kept(tab) == "L D E R Y D: Take no hints"
}

test "another pearl replaces a longer necklace, and then more teeth replace that" {
  set_time_limit(120s)
  tab = open_game()
  finish(tab, "lad lad wade deer", with_hint: true)
  finish_again(tab, "led led deer yard")
  finish_again(tab, "lad lad deer were")
  expect kept(tab) == "L D R W: Shed the gold, Take no hints" and not says_earlier_stays(tab)

  finish_again(tab, "led dew deer lady")
  expect kept(tab) == "W D E E R L D Y: Shed the gold, Take no hints"
    and not says_earlier_stays(tab)
}

test "a better necklace takes the old one's place in Necklaces, and in its totals" {
  set_time_limit(120s)
  tab = open_game()
  finish(tab, "lad lad dare reed")
  tab.click("Play Lagoon 2")
  finish(tab, "now ton worn iron")
  for button in ["Close", "Necklaces", "Lagoon 1, 2 pearls: L D A R"] { tab.click(button) }
  finish_again(tab, "led dew deer lady")
  for button in ["Close", "Necklaces"] { tab.click(button) }
  expect tab.is_visible("2 necklaces, with 16 teeth and 6 pearls.")
  expect necklaces(tab)
    == ["Lagoon 2, 3 pearls: T W O N I R O N", "Lagoon 1, 3 pearls: W D E E R L D Y"]
}

test "a meal's necklace leads back to a second attempt that's under way" {
  set_time_limit(120s)
  tab = open_game()
  eat(tab, "lad lad dare reed")
  tab.click("See your necklace")
  tab.click("Play this again")
  take_hint(tab)
  eat(tab, "lad war")
  tab.click("Meals")
  tab.click("Reef 1")
  tab.click("Necklaces")
  tab.click("Lagoon 1, 2 pearls: L D A R")
  tab.click("Go on with this meal")
  expect progress(tab) == ("LAD WAR", true)
}

test "a necklace leads back to an attempt that has only a trail, and doesn't call it a new one" {
  set_time_limit(120s)
  tab = open_game()
  eat(tab, "lad lad dare reed")
  for _ in 0..4 { tab.click("Undo") }
  tab.click("Necklaces")
  tab.click("Lagoon 1, 2 pearls: L D A R")
  tab.click("Go on with this meal")
  tab.click("Redo")
  expect words_so_far(tab) == "LAD"
}
