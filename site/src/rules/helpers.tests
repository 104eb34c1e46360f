import ./game { Game }
import ./meal { Meal }
import ./play { Play }
import ./snacks { Snack }
import ./teeth { Column, Tooth }
import ./waters { MealName }

// Reads columns such as "C1S2 A3 -", where a dash is a column with no teeth left.
pub fn game_of(jaw: Str, snacks: [Snack]) -> Game {
  Game(jaw.split(' ').list().map(column_of), snacks)
}

fn column_of(text: Str) -> Column {
  if text == "-" { return [] }
  text.bytes.chunks(2).map(pair => Tooth { letter: pair[0], wear: Int(pair[1] - '0') })
}

// Writes the columns in the same way.
pub fn jaw_of(game: Game) -> Text { game.columns.map(column => column_text(column)).join(" ") }

fn column_text(column: [Tooth]) -> Text {
  if column.is_empty() { return "-" }
  column.map(tooth => "{Char(tooth.letter)}{tooth.wear}").join("")
}

pub fn first_lagoon() -> Play { Play(Meal(MealName { waters: :lagoon, number: 1 })) }

// Types a word and bites with it.
pub fn say(edit play: Play, word: Str) {
  for letter in word.bytes { play.type_letter(letter) }
  play.bite()
}
