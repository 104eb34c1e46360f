import ./helpers { game_of, jaw_of }

test "a bite wears the teeth in the word, and the fallen ones are strung in its order" {
  var game = game_of("T1S2E1 Q2 A3 C1", [:cod, :eel])
  game.bite([3, 2, 0])
  expect jaw_of(game) == "S2E1 Q2 A2 -"
  expect game.necklace == "CT".bytes
  expect game.snacks == [Snack.eel]
}

test "of two teeth with the same letter, only the one that was picked wears" {
  var game = game_of("E2 E2 T2 N2", [:cod])
  game.bite([2, 1, 3])
  expect jaw_of(game) == "E2 E1 T1 N1"
  expect game.is_finished()
}

test "a bad bite is refused with its reason, and costs nothing" {
  var game = game_of("S2 E2 A2 T2 - X1E1", [:cod])
  expect game.bite([0, 1, 1]) fails Refusal.tooth_used_twice
  expect game.bite([0, 1, 4]) fails Refusal.no_such_tooth
  expect game.bite([0, 1, 6]) fails Refusal.no_such_tooth
  expect game.bite([-1, 1, 2]) fails Refusal.no_such_tooth
  expect game.bite([0, 1, 2, 3]) fails Refusal.wrong_length
  expect game.bite([]) fails Refusal.wrong_length
  expect game.bite([2, 1, 0]) fails Refusal.not_a_word
  expect jaw_of(game) == "S2 E2 A2 T2 - X1E1"
  game.bite([0, 1, 2])
  expect game.bite([0, 1, 2]) fails Refusal.meal_is_over
}

expect game_of("Q1E2 A1K3 Z2", []).gold_left() == 3

test "a snack needs as many letters as its name has" {
  expect Snack.all.all(snack => snack.length == snack.name.size)
}
