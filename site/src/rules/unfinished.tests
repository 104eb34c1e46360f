import ./attempts { attempt_of }
import ./helpers { first_lagoon, say }
import ./meal { Meal }
import ./route { Route }
import ./souvenir { Souvenir }

fn listed(all: [Attempt], collection: Collection = Collection()) -> List<Text> {
  unfinished_meals(Attempts { all }, collection)
    .map(meal => "{meal.name.slug()} {meal.eaten}/{meal.snacks}")
}

// These have no trail, like the saves of the first version.
fn lagoon(number: u8, bites: Route) -> Attempt {
  Attempt { name: MealName { waters: :lagoon, number }, bites, is_hinted: false }
}

fn lagoon_after(number: u8, bite_count: Int) -> Attempt {
  lagoon(number, Meal(MealName { waters: :lagoon, number }).route[..bite_count])
}

expect listed([]) == []

test "a meal is unfinished from its first bite, for as long as a snack is left" {
  var play = first_lagoon()
  play.charge_for_hint()
  expect listed([attempt_of(play)]) == []
  for word in ["LED", "DEW", "DEER", "LADY"] { say(edit play, word) }
  expect listed([attempt_of(play)]) == []
  for kept in reverse 0..4 {
    play.rewind_to(kept)
    expect listed([attempt_of(play)]) == ["lagoon-1 {kept}/4"]
  }
}

test "finished and untouched meals take none of the ten places" {
  all = List.filled_by(20, at => lagoon_after(u8(at + 1), (at + 1) % 5))
  expect listed(all) == [18, 17, 16, 13, 12, 11, 8, 7, 6, 3].map(n => "lagoon-{n} {n % 5}/4")
}

test "saved bites that the rules refuse aren't counted" {
  expect listed([lagoon(1, [[2, 1, 0], [9, 9, 9], [2, 1, 0]])]) == ["lagoon-1 1/4"]
  expect listed([lagoon(1, [[2, 1, 0], [2, 1, 0], [], [], []])]) == ["lagoon-1 2/4"]
  expect listed([lagoon(1, [[9, 9, 9]])]) == []
}

test "a meal that was saved twice is listed once, with the count that it opens with" {
  all = [lagoon_after(1, 1), lagoon_after(2, 2), lagoon_after(1, 3)]
  expect listed(all) == ["lagoon-1 1/4", "lagoon-2 2/4"]
}

test "a meal that was finished with a word that has been dropped is unfinished again" {
  attempt = lagoon(1, [[2, 1, 0], [2, 1, 0], [0, 3, 4, 2], [0, 2, 3, 1]])
  var collection = Collection()
  collection.keep(Souvenir {
    name: attempt.name,
    necklace: [],
    words: ["LAD", "LAD", "DWRL", "REED"],
    has_all_gold: true,
    is_unaided: true,
  })

  expect listed([attempt], collection: collection) == ["lagoon-1 2/4"]
  expect listed([lagoon_after(1, 4)], collection: collection) == []
}
