// Which meals are listed under Unfinished, and in what order.
import test_tabs { BrowserTab, css, role }
import ./browsing {
  clear, eat, is_within, open_game, open_phone, type_keys, unfinished, words_so_far,
}

with test_tabs

fn has_heading(tab: BrowserTab) -> Bool { tab.count(role(:heading, "Unfinished")) == 1 }

test "Meals has no Unfinished heading until a bite is made" {
  tab = open_game()
  tab.click("Meals")
  expect not has_heading(tab)
  tab.click("Reef 1")
  type_keys(tab, "he")
  tab.click("Meals")
  expect not has_heading(tab)
  tab.click("Close")
  eat(tab, "m")
  tab.click("Meals")
  expect has_heading(tab)
}

test "the latest meal is first, and pressing a row goes on with its meal" {
  set_time_limit(120s)
  tab = open_game("/?meal=lagoon-3")
  eat(tab, "yet say")
  tab.visit("/?meal=reef-1")
  eat(tab, "hem")
  tab.click("Undo")
  tab.visit("/?meal=daily-20820")
  eat(tab, "howl")
  (daily, reef, lagoon) =
    ("Catch of 2027-01-02 1 of 7 snacks", "Reef 1 0 of 6 snacks", "Lagoon 3 2 of 4 snacks")
  tab.click("Meals")
  expect unfinished(tab) == [daily, reef, lagoon]
  tab.reload()
  tab.click("Meals")
  expect unfinished(tab) == [daily, reef, lagoon]

  tab.click(lagoon)
  expect words_so_far(tab) == "YET SAY" and tab.address() == "/?meal=lagoon-3"
  tab.click("Meals")
  expect unfinished(tab) == [lagoon, daily, reef]
}

test "on a phone, all ten rows can be reached, and an older meal moves up when there's room" {
  set_time_limit(300s)
  tab = open_phone("/", 360, 640)
  for at, word in "wed now yak tax van kid ivy saw far yak dew".words().list() {
    tab.visit("/?meal=lagoon-{at + 1}")
    eat(tab, word)
  }

  tab.click("Meals")
  expect unfinished(tab) == [11, 10, 9, 8, 7, 6, 5, 4, 3, 2].map(n => "Lagoon {n} 1 of 4 snacks")
  for row in 1..=10 {
    tab.click("Clear Lagoon {12 - row}")
    expect tab.is_visible("Clear Lagoon {12 - row}?")
    tab.click("Keep")
    expect is_within(tab, css(".unfinished li:nth-child({row}) button"), 360.0, 640.0)
    expect not tab.overflows_horizontally(css("html"))
    expect not tab.overflows_horizontally(role(:dialog, "Meals"))
  }

  clear(tab, "Lagoon 5")
  expect unfinished(tab) == [11, 10, 9, 8, 7, 6, 4, 3, 2, 1].map(n => "Lagoon {n} 1 of 4 snacks")
  tab.click("Lagoon 1 1 of 4 snacks")
  tab.click("Trail")
  expect tab.texts(css("dialog .eaten button")) == ["WED"]
}
