import random
import ./advice { go_back }
import ./helpers { bite_with, first_lagoon, jaw_of }
import ./meal { Meal }
import ./model { Solver, after_bite }
import ./play { Play }
import ./standing { all_bites }
import ./waters { MealName, Waters }
import ./words { everyday_words }

// A model of the trail: a plain log in which a jaw is all of its teeth and their wear.
type Diary { bites: List<(Text, Picks)> = [], marked: Set<Text> = Set() }

fn Diary.tried_at(self, game: Game) -> List<Picks> {
  var found = List<Picks>()
  for (jaw, picks) in reverse @bites {
    if jaw == jaw_of(game) and not found.has(picks) { found.push(picks) }
  }

  found
}

fn bite_and_log(edit play: Play, edit diary: Diary, picks: Picks) {
  diary.bites.push((jaw_of(play.game), picks))
  bite_with(edit play, picks)
  if not play.game.is_finished() and all_bites(play.game).is_empty() {
    diary.marked.add(jaw_of(play.game))
  }
}

type Solvers { whole: Solver = Solver(), everyday: Solver = Solver(words: everyday_words) }

fn Solvers.true_mark(edit self, game: Game) -> Mark? {
  if @everyday.outlook(game).can_finish() { return none }
  if @whole.outlook(game).can_finish() { :needs_a_rarer_word } else { :dead_end }
}

test "however a player wanders, the trail agrees with a plain log of every bite" {
  set_time_limit(120s)
  name = MealName { waters: each(Waters.all), number: each(1..=2) }
  var play = Play(Meal(name)), diary = Diary {}, rng = random.new(name.number)
  while diary.bites.size < 350 {
    choices = if rng.chance(0.3) { diary.tried_at(play.game) } else { all_bites(play.game) }
    if rng.chance(0.7) and rng.choice(choices) is some(picks) {
      bite_and_log(edit play, edit diary, picks)
    } else if not play.bites.is_empty() {
      play.rewind_to(if rng.chance(0.7) { play.bites.size - 1 } else { rng.below(play.bites.size) })
    }

    expect play.trail.tried_at(play.game) == diary.tried_at(play.game)
  }
}

// Makes and takes back every bite, and every bite after those, until there have been 400.
fn explore(edit play: Play, edit diary: Diary, edit jaws: List<Game>) {
  jaws.push(play.game)
  for picks in all_bites(play.game) {
    if Set.of(diary.bites).size == 400 { return }
    bite_and_log(edit play, edit diary, picks)
    explore(edit play, edit diary, edit jaws)
    play.rewind_to(play.bites.size - 1)
  }
}

test "none of 400 different bites is forgotten" {
  var play = first_lagoon(), diary = Diary {}, jaws = List<Game>()
  explore(edit play, edit diary, edit jaws)
  expect Set.of(diary.bites).size == 400
  expect jaws.all(game => play.trail.tried_at(game) == diary.tried_at(game))
}

test "a saved trail lists no bite twice, and none that the rules refuse" {
  bites = "[[0,2,3],[2,1,0],[9,9,9],[],[2,1,0],[2,5,0]]"
  trail = json.decode<Trail>(`{"tried":[[[5,6,5,2,2,4],` + bites + "]]}")
  expect trail.tried_at(first_lagoon().game) == [[2, 1, 0], [2, 5, 0]]
}

test "just the jaws that were stuck or gone back over are marked, and each mark is true" {
  set_time_limit(120s)
  waters = each(Waters.all)
  var seen = Set<Mark>()
  for number in 1..=3 {
    var play = Play(Meal(MealName { waters, number })), diary = Diary {}, solvers = Solvers {}
    var rng = random.new(number)
    for _ in 0..150 {
      if rng.chance(0.75) and rng.choice(solvers.whole.bites(play.game)) is some(picks) {
        bite_and_log(edit play, edit diary, picks)
      } else if solvers.true_mark(play.game) is not none and rng.chance(0.5) {
        var left = copy play
        while solvers.true_mark(left.game) is not none {
          diary.marked.add(jaw_of(left.game))
          left.rewind_to(left.bites.size - 1)
        }

        go_back(edit play)
        expect play.bites == left.bites and play.game == left.game
      } else if not play.bites.is_empty() {
        play.rewind_to(play.bites.size - 1)
      }

      for picks in solvers.whole.bites(play.game) {
        next = after_bite(play.game, picks)
        mark = play.trail.mark_after(play.game, picks)
        expect mark == if diary.marked.has(jaw_of(next)) { solvers.true_mark(next) } else { none }
        if mark is some(shown) { seen.add(shown) }
      }
    }
  }

  expect seen.size == Mark.all.size
}

test "a save that marks every jaw still can't make a mark lie" {
  var solvers = Solvers {}
  var jaws: List<Game> = [Meal(MealName { waters: :lagoon, number: each(1..=3) }).start]
  var keys = Set<JawKey>(), seen = Set<Mark?>()
  while jaws.pop() is some(game) {
    if not keys.add(key_of(game)) { continue }
    trail = json.decode<Trail>(`{"marked":[` + json.encode(key_of(game)) + "]}")
    expect trail.mark_at(game) == solvers.true_mark(game)
    seen.add(trail.mark_at(game))
    jaws.append(solvers.whole.bites(game).map(picks => after_bite(game, picks)))
  }

  expect seen.size == 3
}
