// A route is a list of bites. This file says where one leads, and searches for a good one.
import ./anagrams { Vocabulary }
import ./game { Game, Picks, is_bite }
import ./sketch { Sketch }
import ./words { is_everyday }

pub type Route = List<Picks>

pub type Goal = finish | finish_with_all_gold

// The game after these bites, or none if one of them is refused.
pub fn follow(start: Game, route: [Picks]) -> Game? {
  claim if result is some(end) {
    end.snacks.size == start.snacks.size - route.size
      and (route.is_empty() or is_bite(start, route[0]))
  }

  last = route.last() else return copy start
  var game = try follow(start, route[..route.size - 1])
  game.bite(last) catch _ { return none }
  game
}

pub fn reaches(start: Game, route: [Picks], goal: Goal) -> Bool {
  end = follow(start, route) else return false
  end.is_finished() and (goal == :finish or end.gold_left() == 0)
}

// Whether the rules accept all of these bites, and each spells an everyday word.
pub fn is_everyday_route(start: Game, route: [Picks]) -> Bool {
  var game = copy start
  for picks in route {
    before = copy game
    game.bite(picks) catch _ { return false }
    if not is_everyday(before.spelling(picks)) { return false }
  }

  true
}

pub spec fn can_finish_with_everyday_words(game: Game) -> Bool {
  any route: Route {
    reaches(game, route, :finish) and is_everyday_route(game, route)
  }
}

// The search finds no route. That it never misses one is only tested.
pub spec fn is_given_up(game: Game, goal: Goal, vocabulary: Vocabulary) -> Bool {
  find_route(game, goal, vocabulary) is none
}

// The search works on a sketch of the game for speed, so its answer is replayed by the real rules.
pub fn find_route(game: Game, goal: Goal, vocabulary: Vocabulary) -> Route? {
  claim if result is some(route) { reaches(game, route, goal) }
  claim if result is some(route) and vocabulary == :everyday { is_everyday_route(game, route) }

  var sketch = Sketch(game, vocabulary), dead_ends = Set<Int>()
  route = try search(edit sketch, goal, edit dead_ends)
  if not reaches(game, route, goal) { panic("the search and the rules disagree") }
  if vocabulary == :everyday and not is_everyday_route(game, route) {
    panic("the search used a rare word")
  }

  route
}

// Leaves the sketch as it found it.
fn search(edit sketch: Sketch, goal: Goal, edit dead_ends: Set<Int>) -> Route? {
  if goal == :finish_with_all_gold and not sketch.has_time_for_gold() { return none }
  if sketch.is_finished() { return [] }
  if dead_ends.has(sketch.fingerprint()) { return none }

  for choice in sketch.choices() {
    sketch.bite(choice)
    found = search(edit sketch, goal, edit dead_ends)
    sketch.take_back(choice)
    if found is some(rest) { return [sketch.spell(choice)] + rest }
  }

  dead_ends.add(sketch.fingerprint())
  none
}
