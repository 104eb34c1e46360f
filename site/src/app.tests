// The game as a whole. README.md says where each subject is tested.
import test_tabs { css }
import ./browsing { eat, front_row, open_game, status, type_keys }

with test_tabs

test "the first meal plays as README.md shows it" {
  set_time_limit(120s)
  tab = open_game()
  for (snack, front, word, dropped) in [
    ("eel", "D A L W R E", "LED", "no teeth."),
    ("cod", "D A L W R E", "DEW", "W,"),
    ("boot", "D A L E R E", "DEER", "D, E, E and R,"),
    ("tuna", "R A L Y D", "LADY", "L, D and Y,"),
  ] {
    expect status(tab)[0].starts_with("Bite the {snack} ") and front_row(tab).join(" ") == front
    type_keys(tab, word)
    expect status(tab)[1].starts_with("{word} drops {dropped}")
    tab.press("enter")
  }

  tab.click("See your necklace")
  expect tab.name_of(css("#keepsake")) == "Lagoon 1, 3 pearls: W D E E R L D Y"
}

test "random clicks, keys and reloads break nothing" {
  set_time_limit(120s)
  tab = open_game()
  eat(tab, "war aye")
  tab.run_random_steps(60)
}
