// Choosing a meal, in Meals or by a link.
import test_tabs { css }
import ./browsing { columns, eat, labeled_jaw, new_tab, open_game, type_keys, words_so_far }

with test_tabs

test "a meal keeps its bites while another is played" {
  tab = open_game()
  eat(tab, "war")
  type_keys(tab, "le")
  tab.click("Meals")
  tab.click("Reef 1")
  expect columns(tab).size == 7 and tab.is_disabled("Bite") and tab.is_disabled("Undo")
  expect tab.address() == "/?meal=reef-1"
  tab.visit("/")
  expect tab.is_visible("Reef 1")
  tab.click("Meals")
  tab.click("Lagoon 1")
  expect words_so_far(tab) == "WAR"
}

test "a link opens its meal" { expect open_game("/?meal=wreck-12").is_visible("Wreck 12") }

test "the daily catch is today's" {
  tab = open_game()
  tab.click("Meals")
  tab.click("Catch of 2027-03-01")
  expect tab.texts(css(".pearl"))[0] == "To do: Eat every snack 0/7"
}

test "the daily catch goes by the player's own date, and a date has one meal everywhere" {
  // It's just after 09:00 UTC on March 1, which is still February in Honolulu.
  march_1 = "S2B3C2 E3N2N2 E3R2A3 L2A3E2 T3S2 F1I2 N1K3"
  (zone, title, jaw) = each(
    ("Europe/London", "Catch of 2027-03-01", march_1),
    ("Pacific/Kiritimati", "Catch of 2027-03-01", march_1),
    ("Pacific/Honolulu", "Catch of 2027-02-28", "E2G3L3 W3E3T2 H2A2S1 T3T2 A3E2 D1F2 I3N1R2"),
  )

  tab = new_tab()
  tab.set_time_zone(zone)
  tab.visit("/")
  tab.click("Meals")
  tab.click(title)
  expect labeled_jaw(tab) == jaw
}
