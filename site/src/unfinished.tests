import test_tabs { BrowserTab, role }
import ./browsing { eat, open_game, type_keys, unfinished, words_so_far }

with test_tabs

fn has_heading(tab: BrowserTab) -> Bool { tab.count(role(:heading, "Unfinished")) == 1 }

test "there's no heading until a bite is made" {
  tab = open_game()
  tab.click("Meals")
  expect not has_heading(tab)
  tab.click("Reef 1")
  type_keys(tab, "he")
  tab.click("Meals")
  expect not has_heading(tab)
  tab.click("Close")
  eat(tab, "m")
  tab.click("Meals")
  expect has_heading(tab)
}

test "the latest meal is first, and pressing a row goes on with its meal" {
  set_time_limit(120s)
  tab = open_game("/?meal=lagoon-3")
  eat(tab, "yet say")
  tab.visit("/?meal=reef-1")
  eat(tab, "hem")
  tab.click("Undo")
  tab.visit("/?meal=daily-20820")
  eat(tab, "howl")
  (daily, reef, lagoon) =
    ("Catch of 2027-01-02 1 of 7 snacks", "Reef 1 0 of 6 snacks", "Lagoon 3 2 of 4 snacks")
  tab.click("Meals")
  expect unfinished(tab) == [daily, reef, lagoon]
  tab.reload()
  tab.click("Meals")
  expect unfinished(tab) == [daily, reef, lagoon]

  tab.click(lagoon)
  expect words_so_far(tab) == "YET SAY" and tab.address() == "/?meal=lagoon-3"
  tab.click("Meals")
  expect unfinished(tab) == [lagoon, daily, reef]
}
