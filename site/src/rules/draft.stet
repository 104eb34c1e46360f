// Grows the rows of teeth alongside the bites that will wear them out.
//
// Each word is laid on the jaw in turn. A letter either uses the newest tooth of some column again,
// which gives that tooth another point of wear, or becomes a new tooth behind it. So a tooth has
// exactly the wear that makes it drop before its successor is needed.
import random { Rng }
import ./game { Game, Picks }
import ./route { Route }
import ./snacks { Snack }
import ./teeth { Column, Tooth, is_gold, most_wear }
import ./waters { Waters }
import ./words { everyday_words }

// Comparing more words for each bite makes for fewer teeth, with more wear in each.
const words_compared = 30
const spare_letters = "AAAEEEEIIOOUDLLNNRRSSTTHMPC"

pub data Draft { start: Game, route: Route }

// Returns none if the columns fill up before the last snack.
pub fn draft_meal(waters: Waters, edit rng: Rng) -> Draft? {
  var columns = List.filled(waters.columns, Column()), route = Route(), used = Set<Text>()
  courses = waters.courses()
  for course, length in courses {
    // The gold is spread through the meal.
    gold_due = (waters.gold * (course + 1)).ceil_div(courses.size)
    laid = try best_word(columns, length, waters.rows, gold_due, used, edit rng)
    used.add(laid.word)
    route.push(laid.picks)
    columns = laid.columns
  }

  add_spares(edit columns, waters, edit rng)
  Draft { start: Game(columns, pick_snacks(courses, edit rng)), route }
}

// A word, and the jaw once it has been laid there.
data Laid { word: Text, picks: Picks, columns: List<Column> }

fn best_word(
  columns: [Column],
  length: Int,
  rows: Int,
  gold_due: Int,
  used: Set<Text>,
  edit rng: Rng,
) -> Laid? {
  var options = List<Laid>()
  for _ in 0..words_compared {
    word = random_word(length, edit rng)
    if not used.has(word) and lay(word, columns, rows, edit rng) is some(laid) {
      options.push(laid)
    }
  }

  options.min_by(
    laid => tooth_count(laid.columns) + 2 * (gold_count(laid.columns) - gold_due).abs()
  )
}

fn random_word(length: Int, edit rng: Rng) -> Text {
  loop {
    word = everyday_words[rng.below(everyday_words.size)]
    if word.size == length { return word }
  }
}

fn tooth_count(columns: [Column]) -> Int { columns.sum(column => column.size) }

fn gold_count(columns: [Column]) -> Int {
  columns.sum(column => column.count(tooth => is_gold(tooth.letter)))
}

fn lay(word: Str, before: [Column], rows: Int, edit rng: Rng) -> Laid? {
  var columns: List<Column> = before
  var free = List.filled_by(columns.size, column => column)
  rng.shuffle(edit free)

  // Teeth are used again first, so that a new one doesn't cover a letter that the word needs.
  var picks = List.filled(word.size, -1)
  for at, letter in word.bytes {
    found = free.find_where(column => can_use_again(columns[column], letter)) else continue
    picks[at] = free.remove(found)
    edit column = columns[picks[at]]
    column[column.size - 1].wear += 1
  }

  free.sort_by(column => -columns[column].size)
  for at, letter in word.bytes {
    if picks[at] >= 0 { continue }
    picks[at] = try free.pop()
    if columns[picks[at]].size == rows { return none }
    columns[picks[at]].push(Tooth { letter, wear: 1 })
  }

  Laid { word, picks, columns }
}

fn can_use_again(column: Column, letter: u8) -> Bool {
  column.last() is some(tooth) and tooth.letter == letter and tooth.wear < most_wear
}

// Leaves room for other routes. Nothing that's added here is gold, or keeps a gold tooth from
// dropping, so the drafted route still sheds them all.
fn add_spares(edit columns: List<Column>, waters: Waters, edit rng: Rng) {
  for edit column in columns {
    if column.last() is some(last) and not is_gold(last.letter) and rng.chance(0.5) {
      column[column.size - 1].wear = min(last.wear + 1, most_wear)
    }
  }

  for _ in 0..waters.spares {
    fewest = columns.map(column => column.size).min() else return
    if fewest == waters.rows { return }
    shortest = columns.find_where(column => column.size == fewest) else return
    letter = spare_letters[rng.below(spare_letters.size)]
    columns[shortest].push(Tooth { letter, wear: 1 + rng.below(most_wear) })
  }
}

// Each kind of snack is served before any comes round again.
fn pick_snacks(courses: [Int], edit rng: Rng) -> List<Snack> {
  var kinds: List<Snack> = Snack.all
  rng.shuffle(edit kinds)
  courses.map(length => {
    at = kinds.find_where(snack => snack.length == length) else panic("no snack has that length")
    snack = kinds.remove(at)
    kinds.push(snack)
    snack
  })
}
