// A player plans a deep meal from its rows and the numbers on its snacks, so these tests read all
// of those from the canvas. Abyss 24 has five rows, and a snack of every length.
import test_tabs { BrowserTab, wait }
import ./browsing { columns, labeled_jaw, open_game, pick }
import ./reading {
  Alphabet, Canvas, DrawnTooth, closest, column_x, glow, ivory, learn_front_row, open_large,
}
import ./rules/helpers { jaw_of }
import ./rules/meal { Meal }
import ./rules/waters { MealName }

with test_tabs

fn deep_meal() -> Meal { Meal(MealName { waters: :abyss, number: 24 }) }

type DrawnColumn = List<DrawnTooth?>

fn drawn_jaw(tab: BrowserTab) -> List<DrawnColumn> {
  canvas = Canvas(tab)
  List.filled_by(7, column => List.filled_by(5, row => canvas.tooth(column, row)))
}

// Words a column as its label does. A hole between two teeth would read as "nothing".
fn describe(column: DrawnColumn, alphabet: Alphabet) -> Text {
  last = column.find_last_where(tooth => tooth is not none) else return "Gap"
  column[..last + 1]
    .map(socket => {
      tooth = socket else return "nothing"
      "{if tooth.is_gold { "gold " } else { "" }}{closest(alphabet, [tooth.shape])} {tooth.dots}"
    })
    .join(", then ")
}

test "every tooth in every row is drawn with its letter, its dots and its gold, after each bite" {
  set_time_limit(180s)

  // No L comes to the front in Abyss 24, so that's learned from another meal.
  var alphabet = Alphabet()
  tab = open_large("/?meal=abyss-1")
  learn_front_row(tab, edit alphabet)
  tab.visit("/?meal=abyss-24")
  wait(1s)

  meal = deep_meal()
  var game = copy meal.start, seen = [(drawn_jaw(tab), columns(tab))].list()
  for picks in meal.route {
    learn_front_row(tab, edit alphabet)
    pick(tab, picks)
    tab.press("enter")
    wait(2s)
    game.bite(picks)
    expect labeled_jaw(tab) == jaw_of(game)
    seen.push((drawn_jaw(tab), columns(tab)))
  }

  for (drawn, labels) in seen {
    expect drawn.map(column => describe(column, alphabet)) == labels
  }
}

test "each snack in the line shows its length, in the order that they'll come" {
  set_time_limit(180s)
  tab = open_large("/?meal=abyss-24")
  canvas = Canvas(tab)
  lengths = "4535454356"
  for eaten, picks in deep_meal().route[..9] {
    in_line = 9 - eaten
    spacing = min(100.0, 690.0 / F64(in_line))
    places = List.filled_by(in_line, at => (F64(at) - F64(in_line - 1) / 2.0) * spacing)
    expect places.map(x => "{canvas.snack_number(x) else '?'}").join("") == lengths[eaten + 1..]
    pick(tab, picks)
    tab.press("enter")
    wait(2s)
  }
}

test "a whole word fills the snack's boxes, and lights just the spares that its bite brings up" {
  set_time_limit(180s)
  tab = open_game("/?meal=abyss-24")
  tab.set_reduced_motion(true)
  (meal, canvas) = (deep_meal(), Canvas(tab))
  var game = copy meal.start
  for picks in meal.route {
    pick(tab, picks)
    wait(300ms)
    boxes =
      List.filled_by(13, at => 29.0 * F64(at - 6)).filter(x => canvas.color(x, 386.0) == ivory)
    expect boxes == List.filled_by(picks.size, at => 29.0 * F64(2 * at + 1 - picks.size))

    before = copy game.columns
    game.bite(picks)
    for column, teeth in game.columns {
      has_risen = not teeth.is_empty() and teeth == before[column][1..]
      expect (canvas.color(column_x(column), 642.8) == glow) == has_risen
    }

    tab.press("enter")
  }
}
