// Looks for ways to lose bites, the mark of a hint, or a necklace.
import test_tabs { BrowserTab, css }
import ./browsing { eat, open_game }

with test_tabs

// The words so far, and whether a hint has been taken.
fn progress(tab: BrowserTab) -> (Text, Bool) {
  (tab.texts(css(".eaten li")).join(" "), tab.texts(css(".pearl"))[2] == "Missed: Take no hints")
}

fn take_hint(tab: BrowserTab) {
  tab.click("Hint")
  tab.press("escape")
}

test "a meal's necklace leads back to a second attempt that's under way" {
  set_time_limit(120s)
  tab = open_game()
  eat(tab, "lad lad dare reed")
  tab.click("See your necklace")
  tab.click("Play this again")
  take_hint(tab)
  eat(tab, "lad war")
  tab.click("Meals")
  tab.click("Reef 1")
  tab.click("Necklaces")
  tab.click("Lagoon 1, 2 pearls: L D A R")
  tab.click("Go on with this meal")
  expect progress(tab) == ("LAD WAR", true)
}

test "a tab that was left open doesn't wipe the bites and the hint of another" {
  set_time_limit(120s)
  (left_open, played) = (open_game(), open_game())
  take_hint(played)
  eat(played, "lad lad")
  take_hint(left_open)
  played.reload()
  expect progress(played) == ("LAD LAD", true)
}
