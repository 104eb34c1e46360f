// A route is a list of bites. This file says where one leads, and searches for a good one.
import ./anagrams { Vocabulary }
import ./game { Game, Picks, is_bite }
import ./sketch { Sketch }

pub type Route = List<Picks>

pub type Goal = finish | finish_with_all_gold

// The game after these bites, or none if one of them is refused.
pub fn follow(start: Game, route: [Picks]) -> Game? {
  claim if result is some(end) {
    end.snacks.size == start.snacks.size - route.size
      and (route.is_empty() or is_bite(start, route[0]))
  }

  last = route.last() else return copy start
  var game = try follow(start, route[..route.size - 1])
  game.bite(last) catch _ { return none }
  game
}

pub fn reaches(start: Game, route: [Picks], goal: Goal) -> Bool {
  end = follow(start, route) else return false
  end.is_finished() and (goal == :finish or end.gold_left() == 0)
}

// The search works on a sketch of the game for speed, so its answer is replayed by the real rules.
pub fn find_route(game: Game, goal: Goal, vocabulary: Vocabulary) -> Route? {
  claim if result is some(route) { reaches(game, route, goal) }

  var sketch = Sketch(game, vocabulary), dead_ends = Set<Int>()
  route = try search(edit sketch, goal, edit dead_ends)
  if not reaches(game, route, goal) { panic("the search and the rules disagree") }
  route
}

// Leaves the sketch as it found it.
fn search(edit sketch: Sketch, goal: Goal, edit dead_ends: Set<Int>) -> Route? {
  if goal == :finish_with_all_gold and not sketch.has_time_for_gold() { return none }
  if sketch.is_finished() { return [] }
  if dead_ends.has(sketch.fingerprint()) { return none }

  for choice in sketch.choices() {
    sketch.bite(choice)
    found = search(edit sketch, goal, edit dead_ends)
    sketch.take_back(choice)
    if found is some(rest) { return [sketch.spell(choice)] + rest }
  }

  dead_ends.add(sketch.fingerprint())
  none
}
