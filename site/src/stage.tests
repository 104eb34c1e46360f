// These tests read the canvas's own pixels, at places that are worked out by hand in the stage's
// units: 720 across, with 0 in the middle.
import test_tabs { BrowserTab, css, wait }
import ./browsing { eat, open_game, type_keys }
import ./reading { Canvas, dark, glow, gold, ivory }

with test_tabs

const red = "#ff4d4d"

// The Lagoon's jaws have six columns.
fn lagoon_x(column: Int) -> F64 { 105.0 * F64(column) - 262.5 }

// Counts each tooth's dots. One or three dots are at other places than two are.
fn dots(tab: BrowserTab, y: F64, scale: F64, shade: Str) -> List<Int> {
  (canvas, offsets) = (Canvas(tab), [-21.0, -10.5, 0.0, 10.5, 21.0])
  List.filled_by(
    6,
    column => offsets.count(x => canvas.color(lagoon_x(column) + x * scale, y) == shade),
  )
}

fn front_dots(tab: BrowserTab) -> List<Int> { dots(tab, 558.5, 1.0, dark) }
fn spare_dots(tab: BrowserTab) -> List<Int> { dots(tab, 634.0, 0.56, dark) }

test "the dots on the teeth show their wear, and the point that a word will cost" {
  tab = open_game()
  wait(1s)
  expect front_dots(tab) == [3, 3, 2, 1, 1, 3]
  expect spare_dots(tab) == [2, 3, 3, 1, 1, 1]
  expect Canvas(tab).color(lagoon_x(3) - 8.0, 490.0) == gold
    and Canvas(tab).color(lagoon_x(2) - 8.0, 490.0) == ivory

  type_keys(tab, "law")
  wait(1s)
  expect dots(tab, 558.5, 1.0, red) == [0, 1, 1, 1, 0, 0]

  tab.press("enter")
  eat(tab, "led")
  wait(2s)
  expect front_dots(tab) == [2, 2, 3, 0, 1, 3]
  expect spare_dots(tab) == [2, 3, 0, 0, 1, 1]
}

test "fallen teeth hang on the necklace in order, until the bite is undone" {
  tab = open_game()
  eat(tab, "war")
  wait(2s)
  expect Canvas(tab).color(-20.0, 738.0) == gold and Canvas(tab).color(26.0, 738.0) == ivory
  expect tab.name_of(css("#picture")).ends_with("Teeth on its necklace: W R.")
  tab.click("Undo")
  wait(1s)
  expect Canvas(tab).color(-20.0, 738.0) != gold and Canvas(tab).color(26.0, 738.0) != ivory
}

test "undoing in the middle of a bite's animation leaves a whole jaw" {
  tab = open_game()
  eat(tab, "war")
  wait(300ms)
  tab.click("Undo")
  wait(300ms)
  expect front_dots(tab) == [3, 3, 2, 1, 1, 3]
}

test "with reduced motion, a bite shows at once" {
  tab = open_game()
  tab.set_reduced_motion(true)
  eat(tab, "war")
  wait(300ms)
  expect front_dots(tab) == [3, 2, 2, 1, 1, 3]
  expect Canvas(tab).color(-20.0, 738.0) == gold
}

test "each tooth is drawn with its own letter" {
  // This meal's front row is N R I O T W. An I has ink in its middle, and an O has a hole.
  tab = open_game("/?meal=lagoon-2")
  wait(1s)
  expect Canvas(tab).color(lagoon_x(2), 518.0) == dark
    and Canvas(tab).color(lagoon_x(3), 518.0) == ivory

  // The I drops, and the O behind it moves up.
  eat(tab, "win")
  wait(2s)
  expect Canvas(tab).color(lagoon_x(2), 518.0) == ivory
}

test "the mouth has a box for each letter of the word, filled from the left" {
  tab = open_game()
  eat(tab, "lad lad")
  type_keys(tab, "dra")
  wait(2s)
  expect [-87.0, -29.0, 29.0, 87.0].map(x => Canvas(tab).color(x, 386.0) == ivory)
    == [true, true, true, false]
}

test "the snacks to come line up from the left" {
  tab = open_game()
  tab.set_reduced_motion(true)
  wait(1s)
  (cod, tuna) = ("#c9b36b", "#5b8fe0")
  expect Canvas(tab).color(-98.0, 37.0) == cod and Canvas(tab).color(102.0, 40.0) == tuna
}

test "only a spare that the word would bring up is lit" {
  tab = open_game()
  type_keys(tab, "law")
  wait(1s)
  expect Canvas(tab).color(lagoon_x(3), 642.8) == glow
    and Canvas(tab).color(lagoon_x(2), 642.8) != glow
}

test "a stuck jaw is written in the mouth, until the bite is undone" {
  tab = open_game()
  eat(tab, "war aye dale")
  wait(2s)
  expect gold_in_mouth(tab) >= 10
  tab.click("Undo")
  wait(1s)
  expect gold_in_mouth(tab) == 0
}

fn gold_in_mouth(tab: BrowserTab) -> Int {
  List.filled_by(40, at => 8.0 * F64(at - 20)).count(x => Canvas(tab).color(x, 408.0) == gold)
}
