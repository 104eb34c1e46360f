// What a player sees of the word list, in real meals.
import test_tabs { css }
import ./browsing { eat, open_game, status, type_keys }

with test_tabs

test "a jaw that can spell SAFES isn't stuck" {
  tab = open_game("/?meal=reef-54")
  eat(tab, "van main vain elf beam")
  expect status(tab)[1] == "The front teeth can spell 1 word of that length."
  expect tab.count(css(".controls.stuck")) == 0
  eat(tab, "safes")
  tab.click("See your necklace")
  expect tab.name_of(css("#keepsake")).starts_with("Reef 54, 3 pearls:")
}

test "DUG is accepted, and drops U and G" {
  tab = open_game("/?meal=reef-98")
  eat(tab, "joy holy glow")
  type_keys(tab, "dug")
  expect status(tab)[1].starts_with("DUG drops U and G,")
  tab.press("enter")
  expect tab.texts(css(".eaten li")) == ["JOY", "HOLY", "GLOW", "DUG"]
  expect tab.name_of(css("#picture")).ends_with(" U G.")
}
