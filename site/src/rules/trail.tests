import random
import ./helpers { first_lagoon, jaw_of }
import ./meal { Meal }
import ./play { Play }
import ./standing { all_bites }
import ./waters { MealName, Waters }

// The ticket's rules, kept as a plain log in which a jaw is all of its teeth and their wear.
type Diary { bites: List<(Text, Picks)> = [] }

fn Diary.tried_at(self, game: Game) -> List<Picks> {
  var found = List<Picks>()
  for (jaw, picks) in reverse @bites {
    if jaw == jaw_of(game) and not found.has(picks) { found.push(picks) }
  }

  found
}

fn bite_with(edit play: Play, edit diary: Diary, picks: Picks) {
  diary.bites.push((jaw_of(play.game), picks))
  play.spell(picks)
  play.bite()
}

test "however a player wanders, the trail agrees with a plain log of every bite" {
  set_time_limit(120s)
  name = MealName { waters: each(Waters.all), number: each(1..=2) }
  var play = Play(Meal(name)), diary = Diary {}, rng = random.new(name.number)
  while diary.bites.size < 350 {
    choices = if rng.chance(0.3) { diary.tried_at(play.game) } else { all_bites(play.game) }
    if rng.chance(0.7) and rng.choice(choices) is some(picks) {
      bite_with(edit play, edit diary, picks)
    } else if not play.bites.is_empty() {
      play.rewind_to(if rng.chance(0.7) { play.bites.size - 1 } else { rng.below(play.bites.size) })
    }

    expect play.trail.tried_at(play.game) == diary.tried_at(play.game)
  }
}

// Makes and takes back every bite, and every bite after those, until there have been 400.
fn explore(edit play: Play, edit diary: Diary, edit jaws: List<Game>) {
  jaws.push(play.game)
  for picks in all_bites(play.game) {
    if Set.of(diary.bites).size == 400 { return }
    bite_with(edit play, edit diary, picks)
    explore(edit play, edit diary, edit jaws)
    play.rewind_to(play.bites.size - 1)
  }
}

test "none of 400 different bites is forgotten" {
  var play = first_lagoon(), diary = Diary {}, jaws = List<Game>()
  explore(edit play, edit diary, edit jaws)
  expect Set.of(diary.bites).size == 400
  expect jaws.all(game => play.trail.tried_at(game) == diary.tried_at(game))
}

test "a saved trail lists no bite twice, and none that the rules refuse" {
  bites = "[[0,2,3],[2,1,0],[9,9,9],[],[2,1,0],[2,5,0]]"
  trail = json.decode<Trail>(`{"tried":[[[5,6,5,2,2,4],` + bites + "]]}")
  expect trail.tried_at(first_lagoon().game) == [[2, 1, 0], [2, 5, 0]]
}
