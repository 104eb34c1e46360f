// What the panels and How to play say. The notices of a jaw in trouble are in stuck.tests and
// marks.tests.
import test_tabs { css, role }
import ./browsing { eat, open_game, status, tooth, type_keys, words_so_far }

with test_tabs

test "the goals and the list of words follow the bites" {
  tab = open_game()
  eat(tab, "lad war")
  expect tab.texts(css(".pearl"))
    == ["To do: Eat every snack 2/4", "Earned: Shed the gold 1/1", "To do: Take no hints"]
  expect words_so_far(tab) == "LAD WAR"
}

test "the page counts the words that fit" {
  tab = open_game()
  eat(tab, "war aye")

  // They're DALE, DEAL, LADE and LEAD.
  expect status(tab)[1] == "The front teeth can spell 4 words of that length."
}

test "a whole word says what it would do to the jaw" {
  tab = open_game()
  type_keys(tab, "lad")
  expect status(tab)[1] == "LAD drops no teeth."
  tab.press("escape")
  type_keys(tab, "raw")
  expect status(tab)[1] == "RAW drops R and W, bringing up Y and E."
  tab.press("enter")
  type_keys(tab, "dye")
  expect status(tab)[1] == "DYE drops Y and E, and leaves 2 gaps."

  // The other E has dots to spare.
  tab.click(tooth(5))
  expect status(tab)[1] == "DYE drops Y, and leaves 1 gap."
}

test "a newcomer is told what to do, and can read the rules" {
  tab = open_game()
  expect status(tab)[1].starts_with("Tap or type the big front teeth")
  tab.click("How to play")
  expect tab.is_visible("Every tooth you use loses one dot.")
  expect tab.is_visible("Follow your trail.") and tab.is_visible("Mind the marks.")
  tab.click("Close")
  eat(tab, "lad")
  expect status(tab)[1].starts_with("A tooth with no dots drops")
}

test "How to play mentions the list of unfinished meals" {
  tab = open_game()
  tab.click("How to play")
  expect tab.has_text(role(:dialog), "under Unfinished")
}
