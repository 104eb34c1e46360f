// What the page deals. The rules' own tests run as native code, but the page deals in JavaScript.
import test_tabs { css }
import ./browsing { front_row, labeled_jaw, open_game, status }
import ./rules/helpers { pinned_meals }

with test_tabs

test "a link deals the jaw and the snacks that it always has" {
  pinned = each(pinned_meals)
  tab = open_game("/?meal={pinned.slug}")
  expect labeled_jaw(tab) == pinned.jaw
  snacks = pinned.snacks.words().list().map(name => "{name} {name.size}").join(", ")
  expect tab.name_of(css("#picture")).contains("Snacks to come: {snacks}.")
}

test "the catch of 2027-03-26 doesn't open with a coarse word in its front row" {
  tab = open_game("/?meal=daily-20903")
  expect tab.is_visible("Catch of 2027-03-26")
  expect front_row(tab).size == 7 and not front_row(tab).join("").contains("RAPE")
}

test "the hints of 2027-01-29 don't hang a coarse word on the cord" {
  set_time_limit(120s)
  tab = open_game("/?meal=daily-20847")
  for length in [4, 3, 4, 5, 3, 4, 5] {
    for _ in 0..length { tab.click("Hint") }
    tab.press("enter")
  }

  expect status(tab)[0] == "Not a crumb left!"
  expect not tab.name_of(css("#picture")).contains("W A N K")
}
