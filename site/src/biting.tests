// Picking teeth, by tap or by key, and biting with them.
import test_tabs { css, role }
import ./browsing { columns, eat, main_button, open_game, status, tooth, type_keys }

with test_tabs

const fresh_jaw: List<Text> = [
  "D 3, then R 2", "A 3, then D 3", "L 2, then E 3", "gold W 1, then E 1", "R 1, then Y 1",
  "E 3, then D 1",
]

test "clicked teeth spell a word, and the bite wears just those" {
  tab = open_game()
  expect columns(tab) == fresh_jaw
  for column in [2, 1, 3] { tab.click(tooth(column)) }
  expect tab.attribute(tooth(2), "aria-pressed") == "true"
  expect tab.attribute(tooth(0), "aria-pressed") == "false"
  tab.click("Bite LAW")
  expect columns(tab)
    == ["D 3, then R 2", "A 2, then D 3", "L 1, then E 3", "E 1", "R 1, then Y 1", "E 3, then D 1"]

  tab.click("Undo")
  expect columns(tab) == fresh_jaw and tab.is_disabled("Undo")
}

test "mistakes are explained, and wear nothing" {
  tab = open_game()
  type_keys(tab, "y")
  expect status(tab)[1] == "There's no Y in the front row."
  type_keys(tab, "dd")
  expect status(tab)[1] == "Every D in the front row is already in the word."
  tab.press("enter")
  expect status(tab)[1] == "This snack needs 2 more letters."
  type_keys(tab, "lwa")
  expect status(tab)[1] == "That's all the letters this snack takes."
  tab.press("enter")
  expect status(tab)[1] == "The shark doesn't know DLW. No tooth was worn."
  expect columns(tab) == fresh_jaw
}

test "tapping a spare tooth says why it can't be used" {
  tab = open_game()
  stage = tab.bounding_box(css("#stage"))
  tab.point_at(css("#stage"), stage.width * 0.43, stage.height * 0.81)
  tab.pointer_down()
  tab.pointer_up()
  expect status(tab)[1] == "Spares can't be used until the teeth above them drop."
  expect tab.is_disabled("Bite")
}

test "Backspace, Erase and Escape shorten the word, and a digit picks a column" {
  tab = open_game()
  type_keys(tab, "561")
  expect tab.is_visible("Bite RED")
  tab.press("backspace")
  expect tab.is_visible("Bite RE")
  tab.click("Erase")
  expect tab.is_visible("Bite R")
  type_keys(tab, "a")
  tab.press("escape")
  expect tab.is_disabled("Bite")
}

test "a digit past the last column, or on a gap, picks nothing and says why" {
  tab = open_game()
  type_keys(tab, "l7")
  expect status(tab)[1] == "There's no tooth there." and main_button(tab) == "Bite L"
  tab.press("escape")
  eat(tab, "raw led")
  type_keys(tab, "4")
  expect status(tab)[1] == "There's no tooth there." and tab.is_disabled("Bite")
}

test "Enter bites, even if a tooth or Undo was the last thing clicked" {
  tab = open_game()
  for column in [2, 1, 3] { tab.click(tooth(column)) }
  tab.press("enter")
  eat(tab, "red")
  tab.click("Undo")
  eat(tab, "lad")
  expect columns(tab)[2] == "E 3" and columns(tab)[3] == "E 1"
}

test "a browser's own shortcut spells nothing" {
  tab = open_game()
  tab.press("ctrl+a")
  expect tab.is_disabled("Bite")
}

test "keys don't reach the jaw behind a dialog" {
  tab = open_game()
  tab.click("Meals")
  type_keys(tab, "lad")
  tab.press("escape")
  expect tab.count(role(:dialog)) == 0 and tab.is_disabled("Bite")
}

test "each bite brings the next snack" {
  tab = open_game()
  expect status(tab)[0] == "Bite the eel with 3 letters"
  eat(tab, "law red")
  expect status(tab)[0] == "Bite the boot with 4 letters"
  expect tab.name_of(css("#picture")).contains("Snacks to come: boot 4, tuna 4.")
}
