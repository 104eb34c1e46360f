// Which of two like teeth a letter takes, with a hint and without.
import test_tabs { BrowserTab, css }
import ./browsing { eat, open_game, status, take_hint, type_keys }

with test_tabs

const hinted_bite = "CAMP drops P, bringing up L."
const leftmost_bite = "CAMP drops A, and leaves 1 gap."

// The front row has two As and two Ps, and CAMP only leads on with the hint's.
fn open_before_camp() -> BrowserTab {
  tab = open_game("/?meal=reef-62")
  eat(tab, "tax tape tame fed")
  tab
}

fn preview_of(tab: BrowserTab, keys: Str) -> Text {
  type_keys(tab, keys)
  status(tab)[1]
}

test "typing the hinted word, or the rest of it, makes the hint's own bite" {
  set_time_limit(120s)
  tab = open_before_camp()
  tab.click("Hint")
  expect preview_of(tab, "amp") == hinted_bite
  tab.press("escape")
  expect preview_of(tab, "camp") == hinted_bite
  tab.press("enter")
  eat(tab, "camel")
  expect status(tab) == ["Not a crumb left!", "11 teeth for your necklace."]
}

test "without a hint a letter takes the left tooth, and a digit always takes its own" {
  set_time_limit(120s)
  tab = open_before_camp()
  expect preview_of(tab, "camp") == leftmost_bite
  take_hint(tab)
  expect preview_of(tab, "7361") == leftmost_bite
  tab.press("enter")
  expect status(tab)[0] == "Stuck jaw!"
}

test "the hint's teeth are forgotten once the jaw changes, or the page is reloaded" {
  set_time_limit(120s)
  tab = open_before_camp()
  take_hint(tab)
  if each(true, false) {
    for button in ["Undo", "Redo"] { tab.click(button) }
  } else {
    tab.reload()
  }

  expect preview_of(tab, "camp") == leftmost_bite
}

test "they outlast a refused bite, and choosing the same meal again" {
  set_time_limit(120s)
  tab = open_before_camp()
  take_hint(tab)
  eat(tab, "cpaa")
  tab.click("Meals")
  tab.click(css(".unfinished .go-on"))
  tab.focus(css("#stage"))
  expect preview_of(tab, "camp") == hinted_bite
}
