import random
import ./helpers { game_of }
import ./snacks { Snack }
import ./standing { all_bites }
import ./teeth { Tooth }

test "the search wears out the K to reach the letters behind it" {
  game = game_of("C1 K1S1 A2 T2 R2", [:cod, :crab])
  route = find_route(game, :finish_with_all_gold, :everyday) else panic("no route")
  expect route.size == 2 and route[0].has(1)
}

test "a meal can be finished where its gold is out of reach" {
  game = game_of("C1 A1 T1 Q1", [:cod])
  expect find_route(game, :finish, :whole) is not none
  expect find_route(game, :finish_with_all_gold, :whole) is none
}

test "a rare word is only used if the vocabulary has it" {
  expect find_route(game_of("C1 W1 M1", [:cod]), :finish, :everyday) is none
  expect find_route(game_of("C1 W1 M1", [:cod]), :finish, :whole) == [[0, 1, 2]]
}

test "a route is everyday just if each of its bites is accepted, and is an everyday word" {
  game = game_of("C2 W2 M2 O2", [:cod, :cod])
  (cow, cwm) = ([0, 3, 1], [0, 1, 2])
  expect is_everyday_route(game, [cow, cow])
  expect not is_everyday_route(game, [cow, cwm]) and not is_everyday_route(game, [cwm, cow])
  expect not is_everyday_route(game, [cow, cow, cow])
}

expect follow(game_of("C1 A1 T1", [:cod, :cod]), [[0, 1, 2], [0, 1, 2]]) is none
expect not reaches(game_of("C2 A2 T2", [:cod, :cod]), [[0, 1, 2]], :finish)

// Tries every bite by the real rules, and shares nothing with the search.
fn can_reach(game: Game, needs_gold: Bool) -> Bool {
  if game.snacks.is_empty() { return not needs_gold or game.gold_left() == 0 }
  var tried = Set<Picks>()
  for picks in all_bites(game) {
    if not tried.add(picks.sorted()) { continue }
    var next = copy game
    next.bite(picks)
    if can_reach(next, needs_gold) { return true }
  }

  false
}

fn random_game(seed: Int) -> Game {
  var rng = random.new(seed)
  letters = "AAEEIOSTTRNLDPKW"
  columns = List.filled_by(5, _ => List.filled_by(1 + rng.below(3), _ => {
    Tooth { letter: letters[rng.below(letters.size)], wear: 1 + rng.below(2) }
  }))

  Game(columns, List.filled_by(3, _ => if rng.chance(0.6) { Snack.cod } else { Snack.crab }))
}

test "the search finds a route just when trying every bite does" {
  var finished = 0, gilded = 0
  for seed in 0..200 {
    game = random_game(seed)
    can_finish = can_reach(game, false)
    can_gild = can_reach(game, true)
    expect (find_route(game, :finish, :whole) is not none) == can_finish
    expect (find_route(game, :finish_with_all_gold, :whole) is not none) == can_gild
    if can_finish { finished += 1 }
    if can_gild { gilded += 1 }
  }

  // All three outcomes have to turn up for the comparison to mean anything.
  expect 20 < gilded < finished - 20 and finished < 180
}
