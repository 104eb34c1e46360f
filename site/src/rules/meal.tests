import time
import ./helpers { jaw_of }
import ./waters { MealNumber, daily_catch, read_slug }
import ./words { everyday_words }

fn check_meal(name: MealName) {
  meal = Meal(name)
  expect meal.start.columns.size == name.waters.columns
  expect meal.start.columns.all(column => 1 <= column.size <= name.waters.rows)
  expect meal.start.snacks.map(snack => Int(snack.length)) == name.waters.courses()
  expect meal.start.gold_left() >= 1

  var game = copy meal.start
  for picks in meal.route {
    expect everyday_words.has(game.spelling(picks).utf8_lossy())
    game.bite(picks)
  }

  expect game.is_finished() and game.gold_left() == 0
}

test "the first meals fit their waters, have gold, and are finished by everyday words" {
  waters = each(Waters.all)
  for number in 1..=40 { check_meal(MealName { waters, number }) }
}

test "so does a meal with any number" (waters: Waters, number: MealNumber) {
  check_meal(MealName { waters, number })
}

// People share meals by name, and a saved game is only a name and its bites.
test "a name always deals the same jaw" {
  expect jaw_of(Meal(MealName { waters: :lagoon, number: 1 }).start)
    == "D3R2 A3D3 L2E3 W1E1 R1Y1 E3D1"
  expect jaw_of(Meal(MealName { waters: :lagoon, number: 2 }).start)
    == "N3N1 R2M1 I1O2 O3N2 T1O1 W2I3"
}

fn average_ease(waters: Waters) -> Int {
  var rng = random.new(1), total = 0
  for number in 1..=20 {
    total += ease(Meal(MealName { waters, number }).start, edit rng)
  }

  total / 20
}

test "careless play does worse in each deeper water" {
  expect 50 < average_ease(:lagoon)
  expect average_ease(:lagoon) > average_ease(:reef) + 10
  expect average_ease(:reef) > average_ease(:wreck) + 10
  expect average_ease(:wreck) > average_ease(:abyss) + 5
}

test "a daily catch is named for its day" {
  day = time.Date.parse("2027-03-01") else panic("not a date")
  expect daily_catch(day).title() == "Catch of 2027-03-01"
  expect MealName { waters: :reef, number: 12 }.title() == "Reef 12"
}

test "a name survives a link" (name: MealName) { expect read_slug(name.slug()) == name }
