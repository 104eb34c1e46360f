import ./advice { go_back }
import ./helpers { bite_with, first_lagoon, first_lagoon_after, say }
import ./standing { all_bites }

test "a meal is resumed as it was left, even after another has been played" {
  var play = first_lagoon(), attempts = Attempts {}
  attempts.record(attempt_of(play))
  say(edit play, "WAR")
  play.charge_for_hint()
  attempts.record(attempt_of(play))
  reef = MealName { waters: :reef, number: 3 }
  attempts.record(Attempt { name: reef, bites: [], is_hinted: false })
  expect attempts.latest() == reef and attempts.all.size == 2
  expect attempts.resume(play.meal.name) == play
}

test "saved bites that the rules refuse are dropped" {
  bad: List<Int> = each([0, 0, 0], [9, -1, 2], [0, 2, 3], [], [0, 1, 2, 3, 4])
  name = first_lagoon().meal.name
  attempts = Attempts {
    all: [Attempt { name, bites: [[2, 1, 0], bad, [2, 1, 0]], is_hinted: false }],
  }

  expect attempts.resume(name).words_eaten() == ["LAD"]
  expect attempts.resume(name).picks.is_empty()
}

test "a saved bite that names a tooth twice isn't turned into another word" {
  name = first_lagoon().meal.name
  attempts = Attempts { all: [Attempt { name, bites: [[5, 5, 2, 1, 0]], is_hinted: false }] }
  expect attempts.resume(name).bites.is_empty()
}

test "playing again starts afresh only once the attempt is finished" {
  var play = first_lagoon(), attempts = Attempts {}
  play.charge_for_hint()
  for word in ["LAD", "LAD", "DARE", "REED"] {
    attempts.record(attempt_of(play))
    expect attempts.play_again(play.meal.name) == play
    say(edit play, word)
  }

  attempts.record(attempt_of(play))
  expect attempts.play_again(play.meal.name) == first_lagoon()
}

type Move = bite(choice: u8) | undo | go_back | hint | visit_another_meal
type Moves = List<Move> where it.size <= 14

test "in any waters, a meal comes back from JSON just as it was left" (
  name: MealName,
  moves: Moves,
) {
  var play = Play(Meal(name)), attempts = Attempts {}
  for move in moves {
    match move {
      :bite(choice) => {
        bites = all_bites(play.game)
        if bites.is_empty() { continue }
        bite_with(edit play, bites[choice % bites.size])
      }
      :undo => if not play.bites.is_empty() { play.rewind_to(play.bites.size - 1) }
      :go_back => go_back(edit play)
      :hint => play.charge_for_hint()
      :visit_another_meal => {
        other = MealName { ..name, number: name.number % 999_999 + 1 }
        attempts.record(Attempt { name: other, bites: [], is_hinted: not play.is_hinted })
        continue
      }
    }

    attempts.record(attempt_of(play))
  }

  expect json.decode<Attempts>(json.encode(attempts)).resume(name) == play
}

test "a save from before the trail has the bites that stand as its trail" {
  saved = `{"all":[{"name":{"waters":"lagoon","number":1},"is_hinted":false,`
    + `"bites":[[4,1,3],[2,3,0],[9,9,9]]}]}`
  play = first_lagoon_after("RAW LED")
  expect json.decode<Attempts>(saved).resume(play.meal.name) == play
}
