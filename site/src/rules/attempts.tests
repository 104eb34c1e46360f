import ./helpers { first_lagoon, say }

test "a meal is resumed as it was left, even after another has been played" {
  var play = first_lagoon(), attempts = Attempts {}
  attempts.record(attempt_of(play))
  say(edit play, "WAR")
  play.note_hint()
  attempts.record(attempt_of(play))
  reef = MealName { waters: :reef, number: 3 }
  attempts.record(Attempt { name: reef, bites: [], is_hinted: false })
  expect attempts.latest() == reef and attempts.all.size == 2
  expect attempts.resume(play.meal.name) == play
}

test "saved bites that the rules refuse are dropped" {
  bad: List<Int> = each([0, 0, 0], [9, -1, 2], [0, 2, 3], [], [0, 1, 2, 3, 4])
  name = first_lagoon().meal.name
  attempts = Attempts {
    all: [Attempt { name, bites: [[2, 1, 0], bad, [2, 1, 0]], is_hinted: false }],
  }

  expect attempts.resume(name).words_eaten() == ["LAD"]
  expect attempts.resume(name).picks.is_empty()
}
