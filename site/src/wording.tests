import random
import ./rules/helpers { bite_with }
import ./rules/meal { Meal }
import ./rules/model { Solver }
import ./rules/waters { MealName }

fn abyss_after(bite_count: Int) -> Play {
  var play = Play(Meal(MealName { waters: :abyss, number: 24 }))
  route = copy play.meal.route
  for picks in route[..bite_count] { bite_with(edit play, picks) }
  play.spell(route[bite_count])
  play
}

// The jaw starts as T1K2H3O1L1 U2E3D3O2 Y1F1I2R2 T3S2W2B2 R3R3T1R1 S1A3O3R3 J1N1E2E2.
expect preview(abyss_after(0)) == "JURY drops J and Y, bringing up N and F."
expect preview(abyss_after(1)) == "TRUST drops U, S and T, bringing up E, A and K."
expect preview(abyss_after(9)) == "BORDER drops E and R, bringing up E, and leaves 1 gap."

// The letters that a preview lists in a clause such as " drops R and W".
fn letters_after(start: Str, text: Str) -> List<u8> {
  clause = text.cut_text(start).1 else return []
  clause.cut_text(", bringing up ").0.bytes.filter(byte => byte is 'A'..='Z')
}

test "a preview says what the bite then does, and only a whole word has one" {
  name = MealName { waters: each(Waters.all), number: each(1..=4) }
  solver = Solver()
  var rng = random.new(name.number)
  fresh = Play(Meal(name))
  for _ in 0..20 {
    var play = copy fresh
    while rng.choice(solver.bites(play.game)) is some(picks) {
      play.spell(picks[..picks.size - 1])
      expect preview(play) is none
      play.spell(picks)
      said = preview(play) else panic("a word has no preview")
      expect said.starts_with("{play.word()} drops ")

      before = copy play.game
      play.bite()
      after = play.game
      replaced = picks.filter(at => after.columns[at] == before.columns[at][1..])
      risen = replaced.filter(at => after.has_tooth(at))
      gaps = replaced.size - risen.size
      expect letters_after(" drops ", said) == before.spelling(replaced)
      expect letters_after(" bringing up ", said) == after.spelling(risen)
      expect said.contains(if gaps == 0 { "gap" } else { "leaves {gaps} gap" }) == (gaps > 0)
    }
  }
}
