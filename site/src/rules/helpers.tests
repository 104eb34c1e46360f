import ./game { Game }
import ./meal { Meal }
import ./play { Play }
import ./snacks { Snack }
import ./teeth { Column, Tooth }
import ./waters { MealName }

// Reads columns such as "C1S2 A3 -", where a dash is a column with no teeth left.
pub fn game_of(jaw: Str, snacks: [Snack]) -> Game {
  Game(jaw.split(' ').list().map(column_of), snacks)
}

fn column_of(text: Str) -> Column {
  if text == "-" { return [] }
  text.bytes.chunks(2).map(pair => Tooth { letter: pair[0], wear: Int(pair[1] - '0') })
}

// Writes the columns in the same way.
pub fn jaw_of(game: Game) -> Text { game.columns.map(column => column_text(column)).join(" ") }

fn column_text(column: [Tooth]) -> Text {
  if column.is_empty() { return "-" }
  column.map(tooth => "{Char(tooth.letter)}{tooth.wear}").join("")
}

pub fn first_lagoon() -> Play { Play(Meal(MealName { waters: :lagoon, number: 1 })) }

// Types a word and bites with it.
pub fn say(edit play: Play, word: Str) {
  for letter in word.bytes { play.type_letter(letter) }
  play.bite()
}

pub fn bite_with(edit play: Play, picks: [Int]) {
  play.spell(picks)
  play.bite()
}

pub fn first_lagoon_after(words: Str, with_hint: Bool = false) -> Play {
  var play = first_lagoon()
  if with_hint { play.charge_for_hint() }
  for word in words.words() {
    say(edit play, word) catch _ { panic("{word} was refused") }
  }

  play
}

pub data PinnedMeal { slug: Text, jaw: Text, snacks: Text }

// What these names have always dealt. People share meals by name, and a saved game is only a name
// and its bites, so a change here breaks their links and loses their progress.
pub const pinned_meals: List<PinnedMeal> = [
  PinnedMeal {
    slug: "lagoon-1",
    jaw: "D3R2 A3D3 L2E3 W1E1 R1Y1 E3D1",
    snacks: "eel cod boot tuna",
  },
  PinnedMeal {
    slug: "lagoon-2",
    jaw: "N3N1 R2M1 I1O2 O3N2 T1O1 W2I3",
    snacks: "cod eel boot crab",
  },
  PinnedMeal {
    slug: "reef-12",
    jaw: "R3S2N2 W3O3 E3R2 F3T3 Y2O2 A3S3 T3A3",
    snacks: "eel boot crab cod tuna jelly",
  },
  PinnedMeal {
    slug: "wreck-999999",
    jaw: "I3I3T3 T3H2S3 D2T2A2 A3Y2R2 R1F1 F2E2D1 S3W2",
    snacks: "tuna cod squid crab boot jelly eel squid",
  },
  PinnedMeal {
    slug: "abyss-24",
    jaw: "T1K2H3O1L1 U2E3D3O2 Y1F1I2R2 T3S2W2B2 R3R3T1R1 S1A3O3R3 J1N1E2E2",
    snacks: "boot jelly eel squid crab jelly tuna cod squid puffer",
  },
  PinnedMeal {
    slug: "daily-20878",
    jaw: "S2B3C2 E3N2N2 E3R2A3 L2A3E2 T3S2 F1I2 N1K3",
    snacks: "tuna cod crab squid eel boot jelly",
  },
]

pub fn snacks_of(game: Game) -> Text { game.snacks.map(snack => snack.name).join(" ") }
