// What a finished meal shows, and what it offers next.
import test_tabs { BrowserTab, becomes_true, css, role, wait }
import ./browsing { columns, eat, open_game, status }

with test_tabs

test "a finished meal gives a necklace of the fallen teeth, and leads to the next" {
  tab = open_game()
  eat(tab, "lad lad draw reed")
  expect status(tab) == ["Not a crumb left!", "6 teeth for your necklace."]
  wait(2s)
  expect tab.is_visible("A necklace of 6 teeth")
  expect tab.name_of(css("#keepsake")) == "Lagoon 1, 3 pearls: L D R A W E"
  expect tab.texts(css("dialog .pearl"))
    == ["Earned: Eat every snack", "Earned: Shed the gold", "Earned: Take no hints"]

  tab.click("Play Lagoon 2")
  expect tab.is_visible("Lagoon 2") and columns(tab)[0] == "N 3, then N 1"
  expect tab.count(role(:dialog)) == 0
}

test "a hint and a gold tooth that's left each cost a pearl, even after Undo" {
  tab = open_game()
  eat(tab, "lad")
  tab.click("Hint")
  tab.click("Undo")
  eat(tab, "lad lad dare reed")
  wait(2s)
  expect tab.texts(css("dialog .pearl"))
    == ["Earned: Eat every snack", "Missed: Shed the gold", "Missed: Take no hints"]

  tab.click("Play this again")
  expect tab.texts(css(".pearl"))
    == ["To do: Eat every snack 0/4", "To do: Shed the gold 0/1", "To do: Take no hints"]
}

test "undoing the last bite at once keeps the necklace from popping up" {
  tab = open_game()
  eat(tab, "lad lad draw reed")
  tab.click("Undo")
  wait(3s)
  expect tab.count(role(:dialog)) == 0
  eat(tab, "reed")
  tab.click("See your necklace")
  tab.press("escape")
  wait(3s)
  expect tab.count(role(:dialog)) == 0
}

test "the necklace can be saved as a picture" {
  tab = open_game()
  eat(tab, "lad lad draw reed")
  tab.click("See your necklace")
  tab.click("Save picture")
  expect becomes_true(20s, () => tab.downloads().size == 1)
  expect tab.downloads()[0].name == "Necklace from Lagoon 1.png"
}

fn offers(tab: BrowserTab) -> List<Text> { tab.texts(css(".keepsake button")) }

test "a Lagoon meal's ending offers the next, and a dive to a meal that has no lesson" {
  set_time_limit(120s)
  tab = open_game()
  eat(tab, "led dew deer lady")
  wait(2s)
  expect offers(tab) == ["Play Lagoon 2", "Dive to the Reef", "Play this again", "Save picture"]
  tab.click("Dive to the Reef")
  expect tab.is_visible("Reef 1")
  expect status(tab)[1] == "The front teeth can spell 17 words of that length."
}

test "an Abyss meal's ending offers the next, and no dive" {
  set_time_limit(120s)
  tab = open_game("/?meal=abyss-1")
  eat(tab, "lift field lit judge debt wagon gain kid admit unlock")
  tab.click("See your necklace")
  expect offers(tab) == ["Play Abyss 2", "Play this again", "Save picture"]
}

test "a daily catch's ending offers no other meal, and Meals then ticks it" {
  set_time_limit(120s)
  tab = open_game()
  for button in ["Meals", "Catch of 2027-03-01"] { tab.click(button) }
  eat(tab, "feel ten else steak tan bank brisk")
  tab.click("See your necklace")
  expect tab.name_of(css("#keepsake")) == "Catch of 2027-03-01, 3 pearls: F N E L S E T A N K"
  expect offers(tab) == ["Play this again", "Save picture"]
  for button in ["Close", "Meals"] { tab.click(button) }
  expect tab.texts(css(".waters .daily strong")) == ["Catch of 2027-03-01 ✓"]
}
