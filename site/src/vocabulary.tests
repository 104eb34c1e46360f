// Which words the page accepts, in real meals.
import test_tabs { css }
import ./browsing { columns, eat, open_game, status, type_keys, words_so_far }

with test_tabs

test "a jaw that can spell SAFES isn't stuck" {
  tab = open_game("/?meal=reef-54")
  eat(tab, "van main vain elf beam")
  expect status(tab)[1] == "No everyday word fits, but 1 other does. Try plurals and endings."
  expect tab.count(css(".controls.stuck")) == 0
  eat(tab, "safes")
  tab.click("See your necklace")
  expect tab.name_of(css("#keepsake")).starts_with("Reef 54, 3 pearls:")
}

test "a jaw that spells only a misspelling or a slur is stuck" {
  set_time_limit(120s)
  (slug, words) = each(
    ("abyss-34", "fast feast new sweat newt alert talk rim realm"),
    ("abyss-10", "form grade fat wafer stew grown snow sin minor"),
    ("abyss-129", "risk risky air naive bike alike bean axe tease"),
  )

  tab = open_game("/?meal={slug}")
  eat(tab, words)
  expect words_so_far(tab) == words.upper_ascii() and status(tab)[0] == "Stuck jaw!"
}

test "a jaw that can spell SLAYS or HANGED is tight, and that word finishes the meal" {
  set_time_limit(120s)
  (slug, words, last) = each(
    ("reef-44", "now warn work car sick", "slays"),
    ("abyss-98", "fell legal peg wheat walk wheat take jar enter", "hanged"),
  )

  tab = open_game("/?meal={slug}")
  eat(tab, words)
  expect status(tab)[1].starts_with("No everyday word fits")
  eat(tab, last)
  expect status(tab)[0] == "Not a crumb left!"
}

test "DUG is accepted, and drops U and G" {
  tab = open_game("/?meal=reef-98")
  eat(tab, "joy holy glow")
  type_keys(tab, "dug")
  expect status(tab)[1].starts_with("DUG drops U and G,")
  tab.press("enter")
  expect words_so_far(tab) == "JOY HOLY GLOW DUG"
  expect tab.name_of(css("#picture")).ends_with(" U G.")
}

test "a coarse word is refused like any unknown one" {
  tab = open_game("/?meal=abyss-28")
  before = columns(tab)
  eat(tab, "cock")
  expect status(tab)[1] == "The shark doesn't know COCK. No tooth was worn."
  expect columns(tab) == before
}
