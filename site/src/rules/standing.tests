import ./helpers { game_of }

expect standing_of(game_of("C1 A1 T1", [:cod])) == :playing
expect standing_of(game_of("C1 A1 T1", [])) == :finished
expect standing_of(game_of("- - -", [])) == :finished

// The vowel is only a spare.
expect standing_of(game_of("C1 X1A1 T1", [:cod])) == :stuck

// There are words, but none of the snack's length.
expect standing_of(game_of("C1 A1 T1 X1", [:crab])) == :stuck

// A tooth with points to spare still can't be both letters of EGG.
expect standing_of(game_of("E3 G3 X3", [:cod])) == :stuck
expect standing_of(game_of("E3 G3 G1", [:cod])) == :playing
expect standing_of(game_of("- - -", [:cod])) == :stuck

test "a word counts once, however many ways there are to spell it" {
  game = game_of("G1 E1 - G2 Q1", [:cod])
  expect all_bites(game) == [[1, 0, 3], [1, 3, 0]]
  expect fitting_words(game).size == 1
  expect fitting_words(game_of("T1 A1 C1", [:cod])).size == 2
}

test "a jaw whose only word is an ordinary one isn't stuck" {
  expect standing_of(game_of("L1 O1 S1 S1 E1 S1", [:puffer])) == :playing
  expect standing_of(game_of("N1 A1 K1 E1 D1", [:squid])) == :playing
}

test "a jaw is tight just if it has words, and none is an everyday one" {
  expect is_tight(game_of("C1 W1 M1", [:cod]))
  expect standing_of(game_of("C1 W1 M1", [:cod])) == :playing
  expect not is_tight(game_of("C1 W1 M1 O1", [:cod]))
  expect not is_tight(game_of("C1 W1 X1", [:cod])) and not is_tight(game_of("C1 W1 M1", []))
}
