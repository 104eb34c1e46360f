// Reads the jaw, the mouth and the snacks from the canvas's pixels, at places that are worked out
// by hand in the stage's units: 720 across, with 0 in the middle.
import test_tabs { BrowserTab, wait }
import ./browsing { columns, eat, labeled_jaw, open_game, pick, type_keys }
import ./reading {
  Alphabet, Canvas, DrawnTooth, closest, column_x, dark, glow, gold, ivory, learn_front_row,
  open_large,
}
import ./rules/helpers { jaw_of }
import ./rules/meal { Meal }
import ./rules/waters { MealName }

with test_tabs

const red = "#ff4d4d"

// The Lagoon's jaws have six columns.
fn lagoon_x(column: Int) -> F64 { 105.0 * F64(column) - 262.5 }

// Counts each tooth's dots. One or three dots are at other places than two are.
fn dots(tab: BrowserTab, y: F64, scale: F64, shade: Str) -> List<Int> {
  (canvas, offsets) = (Canvas(tab), [-21.0, -10.5, 0.0, 10.5, 21.0])
  List.filled_by(
    6,
    column => offsets.count(x => canvas.color(lagoon_x(column) + x * scale, y) == shade),
  )
}

fn front_dots(tab: BrowserTab) -> List<Int> { dots(tab, 558.5, 1.0, dark) }
fn spare_dots(tab: BrowserTab) -> List<Int> { dots(tab, 634.0, 0.56, dark) }

test "the dots on the teeth show their wear, and the point that a word will cost" {
  tab = open_game()
  wait(1s)
  expect front_dots(tab) == [3, 3, 2, 1, 1, 3]
  expect spare_dots(tab) == [2, 3, 3, 1, 1, 1]
  expect Canvas(tab).color(lagoon_x(3) - 8.0, 490.0) == gold
    and Canvas(tab).color(lagoon_x(2) - 8.0, 490.0) == ivory

  type_keys(tab, "law")
  wait(1s)
  expect dots(tab, 558.5, 1.0, red) == [0, 1, 1, 1, 0, 0]

  tab.press("enter")
  eat(tab, "led")
  wait(2s)
  expect front_dots(tab) == [2, 2, 3, 0, 1, 3]
  expect spare_dots(tab) == [2, 3, 0, 0, 1, 1]
}

test "undoing in the middle of a bite's animation leaves a whole jaw" {
  tab = open_game()
  eat(tab, "war")
  wait(300ms)
  tab.click("Undo")
  wait(300ms)
  expect front_dots(tab) == [3, 3, 2, 1, 1, 3]
}

test "with reduced motion, a bite shows at once" {
  tab = open_game()
  tab.set_reduced_motion(true)
  eat(tab, "war")
  wait(300ms)
  expect front_dots(tab) == [3, 2, 2, 1, 1, 3]
  expect Canvas(tab).color(-20.0, 738.0) == gold
}

test "each tooth is drawn with its own letter" {
  // This meal's front row is N R I O T W. An I has ink in its middle, and an O has a hole.
  tab = open_game("/?meal=lagoon-2")
  wait(1s)
  expect Canvas(tab).color(lagoon_x(2), 518.0) == dark
    and Canvas(tab).color(lagoon_x(3), 518.0) == ivory

  // The I drops, and the O behind it moves up.
  eat(tab, "win")
  wait(2s)
  expect Canvas(tab).color(lagoon_x(2), 518.0) == ivory
}

test "the mouth has a box for each letter of the word, filled from the left" {
  tab = open_game()
  eat(tab, "lad lad")
  type_keys(tab, "dra")
  wait(2s)
  expect [-87.0, -29.0, 29.0, 87.0].map(x => Canvas(tab).color(x, 386.0) == ivory)
    == [true, true, true, false]
}

test "the snacks to come line up from the left" {
  tab = open_game()
  tab.set_reduced_motion(true)
  wait(1s)
  (cod, tuna) = ("#c9b36b", "#5b8fe0")
  expect Canvas(tab).color(-98.0, 37.0) == cod and Canvas(tab).color(102.0, 40.0) == tuna
}

test "only a spare that the word would bring up is lit" {
  tab = open_game()
  type_keys(tab, "law")
  wait(1s)
  expect Canvas(tab).color(lagoon_x(3), 642.8) == glow
    and Canvas(tab).color(lagoon_x(2), 642.8) != glow
}

test "a stuck jaw is written in the mouth, until the bite is undone" {
  tab = open_game()
  eat(tab, "war aye dale")
  wait(2s)
  expect gold_in_mouth(tab) >= 10
  tab.click("Undo")
  wait(1s)
  expect gold_in_mouth(tab) == 0
}

fn gold_in_mouth(tab: BrowserTab) -> Int {
  List.filled_by(40, at => 8.0 * F64(at - 20)).count(x => Canvas(tab).color(x, 408.0) == gold)
}

// A player plans a deep meal from its rows and the numbers on its snacks, so the rest of these
// tests read all of those. Abyss 24 has five rows, and a snack of every length.
fn deep_meal() -> Meal { Meal(MealName { waters: :abyss, number: 24 }) }

type DrawnColumn = List<DrawnTooth?>

fn drawn_jaw(tab: BrowserTab) -> List<DrawnColumn> {
  canvas = Canvas(tab)
  List.filled_by(7, column => List.filled_by(5, row => canvas.tooth(column, row)))
}

// Words a column as its label does. A hole between two teeth would read as "nothing".
fn describe(column: DrawnColumn, alphabet: Alphabet) -> Text {
  last = column.find_last_where(tooth => tooth is not none) else return "Gap"
  column[..last + 1]
    .map(socket => {
      tooth = socket else return "nothing"
      "{if tooth.is_gold { "gold " } else { "" }}{closest(alphabet, [tooth.shape])} {tooth.dots}"
    })
    .join(", then ")
}

test "every tooth in every row is drawn with its letter, its dots and its gold, after each bite" {
  set_time_limit(180s)

  // No L comes to the front in Abyss 24, so that's learned from another meal.
  var alphabet = Alphabet()
  tab = open_large("/?meal=abyss-1")
  learn_front_row(tab, edit alphabet)
  tab.visit("/?meal=abyss-24")
  wait(1s)

  meal = deep_meal()
  var game = copy meal.start, seen = [(drawn_jaw(tab), columns(tab))].list()
  for picks in meal.route {
    learn_front_row(tab, edit alphabet)
    pick(tab, picks)
    tab.press("enter")
    wait(2s)
    game.bite(picks)
    expect labeled_jaw(tab) == jaw_of(game)
    seen.push((drawn_jaw(tab), columns(tab)))
  }

  for (drawn, labels) in seen {
    expect drawn.map(column => describe(column, alphabet)) == labels
  }
}

test "each snack in the line shows its length, in the order that they'll come" {
  set_time_limit(180s)
  tab = open_large("/?meal=abyss-24")
  canvas = Canvas(tab)
  lengths = "4535454356"
  for eaten, picks in deep_meal().route[..9] {
    in_line = 9 - eaten
    spacing = min(100.0, 690.0 / F64(in_line))
    places = List.filled_by(in_line, at => (F64(at) - F64(in_line - 1) / 2.0) * spacing)
    expect places.map(x => "{canvas.snack_number(x) else '?'}").join("") == lengths[eaten + 1..]
    pick(tab, picks)
    tab.press("enter")
    wait(2s)
  }
}

test "a whole word fills the snack's boxes, and lights just the spares that its bite brings up" {
  set_time_limit(180s)
  tab = open_game("/?meal=abyss-24")
  tab.set_reduced_motion(true)
  (meal, canvas) = (deep_meal(), Canvas(tab))
  var game = copy meal.start
  for picks in meal.route {
    pick(tab, picks)
    wait(300ms)
    boxes =
      List.filled_by(13, at => 29.0 * F64(at - 6)).filter(x => canvas.color(x, 386.0) == ivory)
    expect boxes == List.filled_by(picks.size, at => 29.0 * F64(2 * at + 1 - picks.size))

    before = copy game.columns
    game.bite(picks)
    for column, teeth in game.columns {
      has_risen = not teeth.is_empty() and teeth == before[column][1..]
      expect (canvas.color(column_x(column), 642.8) == glow) == has_risen
    }

    tab.press("enter")
  }
}
