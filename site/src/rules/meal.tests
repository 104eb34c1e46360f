import codec
import sha256
import time
import ./helpers { jaw_of, pinned_meals, snacks_of }
import ./waters { MealNumber, daily_catch, read_slug }
import ./words { everyday_words }

fn check_meal(name: MealName) {
  meal = Meal(name)
  expect meal.start.columns.size == name.waters.columns
  expect meal.start.columns.all(column => 1 <= column.size <= name.waters.rows)
  expect meal.start.snacks.map(snack => Int(snack.length)) == name.waters.courses()
  expect meal.start.gold_left() >= 1

  var game = copy meal.start
  for picks in meal.route {
    expect everyday_words.has(game.spelling(picks).utf8_lossy())
    game.bite(picks)
  }

  expect game.is_finished() and game.gold_left() == 0
}

test "the first meals fit their waters, have gold, and are finished by everyday words" {
  waters = each(Waters.all)
  for number in 1..=40 { check_meal(MealName { waters, number }) }
}

test "so does a meal with any number" (waters: Waters, number: MealNumber) {
  check_meal(MealName { waters, number })
}

test "a name always deals the same jaw and snacks" {
  pinned = each(pinned_meals)
  start = Meal(read_slug(pinned.slug) else panic("not a meal's name")).start
  expect jaw_of(start) == pinned.jaw
  expect snacks_of(start) == pinned.snacks
}

fn digest(lines: [Text]) -> Text { codec.hex(sha256.sha256(lines.join("\n"))[..8]) }

fn digest_of_meals(waters: Waters, first: Int) -> Text {
  digest(List.filled_by(40, offset => {
    start = Meal(MealName { waters, number: first + offset }).start
    "{jaw_of(start)} {snacks_of(start)}"
  }))
}

// A small change to the dealer can leave most meals alone, so these pin 40 from each of the waters.
// The daily catches start on 2027-01-01.
test digest_of_meals {
  :lagoon, 1    => "b8439ece8e05e879"
  :reef, 1      => "403aa3d9090f8fd0"
  :wreck, 1     => "ab6747af5f3f6db4"
  :abyss, 1     => "154eed4ea168d33b"
  :daily, 20819 => "6f424fa00568f2b0"
}

// Swapping one word for another would change only the few meals that draw it. Dealing never uses
// the other list, so new words belong there.
test "the words that meals are dealt from don't change" {
  expect digest(everyday_words) == "ba921ae27d300f20"
}

fn average_ease(waters: Waters) -> Int {
  var rng = random.new(1), total = 0
  for number in 1..=20 {
    total += ease(Meal(MealName { waters, number }).start, edit rng)
  }

  total / 20
}

test "careless play does worse in each deeper water" {
  expect 50 < average_ease(:lagoon)
  expect average_ease(:lagoon) > average_ease(:reef) + 10
  expect average_ease(:reef) > average_ease(:wreck) + 10
  expect average_ease(:wreck) > average_ease(:abyss) + 5
}

test "a daily catch is named for its day" {
  day = time.Date.parse("2027-03-01") else panic("not a date")
  expect daily_catch(day).slug() == "daily-20878"
  expect daily_catch(day).title() == "Catch of 2027-03-01"
  expect MealName { waters: :reef, number: 12 }.title() == "Reef 12"
}

test "a name survives a link" (name: MealName) { expect read_slug(name.slug()) == name }
