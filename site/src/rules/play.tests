import ./helpers { first_lagoon, first_lagoon_after, jaw_of, say }

// The first lagoon's jaw is D3R2 A3D3 L2E3 W1E1 R1Y1 E3D1, and its snacks take 3, 3, 4 and 4.

test "teeth are picked in order, and picking one again takes it out" {
  var play = first_lagoon()
  play.toggle(4)
  play.toggle(5)
  play.toggle(0)
  expect play.word() == "RED"
  expect play.toggle(1) fails Slip.word_is_full
  play.toggle(5)
  expect play.word() == "RD"
  play.erase_letter()
  expect play.word() == "R"
  play.clear_word()
  play.erase_letter()
  expect play.word() == ""
  expect play.toggle(6) fails Slip.gap
}

test "typing takes each tooth of a letter in turn, and never a spare" {
  var play = first_lagoon()
  expect play.type_letter('Y') fails Slip.not_in_front('Y')
  say(edit play, "WAD")
  play.type_letter('E')
  play.type_letter('E')
  expect play.picks == [3, 5]
  expect play.type_letter('E') fails Slip.already_used('E')
}

test "only a letter that goes on spelling the hint's word takes the hint's tooth" {
  (taps, typed, picks): (List<Int>, Text, List<Int>) = each(
    ([], "RED", [4, 5, 0]),
    ([4], "E", [4, 5]),
    ([], "E", [3]),
    ([], "LE", [2, 3]),
    ([4, 3], "D", [4, 3, 0]),
  )

  var play = first_lagoon_after("WAD")
  play.prefer([4, 5, 0])
  for column in taps { play.toggle(column) }
  for letter in typed.bytes { play.type_letter(letter) }
  expect play.picks == picks
}

test "a letter takes the other tooth if the hint's was tapped for an earlier letter" {
  var play = first_lagoon_after("WAD LAD")
  play.prefer([4, 5, 3, 0])
  for column in [4, 3] { play.toggle(column) }
  play.type_letter('E')
  expect play.picks == [4, 3, 5]
}

test "in a full word, picking a tooth's twin uses that one in its place" {
  var play = first_lagoon_after("WAD")
  for letter in "RED".bytes { play.type_letter(letter) }
  expect play.picks == [4, 3, 0]
  expect play.type_letter('E') fails Slip.word_is_full
  play.toggle(5)
  expect play.picks == [4, 5, 0]
}

test "taking back bites puts back the wear, the teeth and the snacks" {
  var play = first_lagoon()
  say(edit play, "WED")
  after_one = copy play.game
  say(edit play, "RED")
  expect jaw_of(play.game) == "D1R2 A3D3 L2E3 - Y1 E2D1"
  expect play.words_eaten() == ["WED", "RED"]
  play.toggle(4)
  play.rewind_to(1)
  expect play.game == after_one and play.picks.is_empty()
  play.rewind_to(0)
  expect play.game == play.meal.start
}

test "nothing can be picked once the meal is over" {
  var play = first_lagoon()
  for picks in copy play.meal.route {
    for column in picks { play.toggle(column) }
    play.bite()
  }

  expect play.game.is_finished()
  expect play.toggle(1) fails Slip.meal_is_over
  expect play.type_letter('A') fails Slip.meal_is_over
}
