import codec
import sha256
import time
import ./advice { advise }
import ./helpers { jaw_of, pinned_meals, snacks_of }
import ./play { Play }
import ./waters { MealNumber, daily_catch, read_slug }
import ./words { coarse_words, everyday_words }

fn check_meal(name: MealName) {
  meal = Meal(name)
  expect meal.start.columns.size == name.waters.columns
  expect meal.start.columns.all(column => 1 <= column.size <= name.waters.rows)
  expect meal.start.snacks.map(snack => Int(snack.length)) == name.waters.courses()
  expect meal.start.gold_left() >= 1

  var play = Play(meal)
  for picks in meal.route {
    expect advise(play) == :bite(picks, true)
    play.spell(picks)
    expect everyday_words.has(play.word())
    play.bite()
  }

  expect play.game.is_finished() and play.game.gold_left() == 0

  front_row = meal.start.columns.map(column => "{Char(column[0].letter)}").join("")
  necklace = play.game.necklace.map(letter => "{Char(letter)}").join("")
  expect coarse_words.filter(word => front_row.contains(word)) == []
  expect coarse_words.filter(word => word.size >= 4 and necklace.contains(word)) == []
}

test "the first meals fit their waters, have gold, spell nothing coarse, and can be finished" {
  waters = each(Waters.all)
  for number in 1..=100 { check_meal(MealName { waters, number }) }
}

test "every catch of 2027 fits its waters, has gold, spells nothing coarse, and can be finished" {
  first = each(20819, 20892, 20965, 21038, 21111)
  for number in first..first + 73 { check_meal(MealName { waters: :daily, number }) }
}

test "any meal fits its waters, has gold, spells nothing coarse, and can be finished" (
  waters: Waters,
  number: MealNumber,
) {
  check_meal(MealName { waters, number })
}

test "a name always deals the same jaw and snacks" {
  pinned = each(pinned_meals)
  start = Meal(read_slug(pinned.slug) else panic("not a meal's name")).start
  expect jaw_of(start) == pinned.jaw
  expect snacks_of(start) == pinned.snacks
}

fn digest(lines: [Text]) -> Text { codec.hex(sha256.sha256(lines.join("\n"))[..8]) }

fn deal_of(name: MealName) -> Text {
  start = Meal(name).start
  "{jaw_of(start)} {snacks_of(start)}"
}

fn digest_of_meals(waters: Waters, first: Int, count: Int) -> Text {
  digest(List.filled_by(count, offset => deal_of(MealName { waters, number: first + offset })))
}

// A small change to the dealer can leave most meals alone, so these pin the first 100 of each of
// the waters, and every daily catch of 2027.
test digest_of_meals {
  :lagoon, 1, 100    => "cc99c43a4173175b"
  :reef, 1, 100      => "5102a443b0a4e528"
  :wreck, 1, 100     => "5306b48053429ad8"
  :abyss, 1, 100     => "b28adeff3b5b7ad4"
  :daily, 20819, 120 => "4008e01eca18c27b"
  :daily, 20939, 120 => "3dbcfc43b8ddefb5"
  :daily, 21059, 125 => "ccf84ab5ae5d4392"
}

// Swapping one word for another would change only the few meals that draw it, or that spell it if
// it's coarse. Dealing never uses the other list, so new words belong there.
test "the words that meals are dealt from don't change" {
  expect digest(everyday_words) == "ba921ae27d300f20"
  expect digest(coarse_words) == "1a42bb02a3e21423"
}

fn average_ease(waters: Waters) -> Int {
  var rng = random.new(1), total = 0
  for number in 1..=20 {
    total += ease(Meal(MealName { waters, number }).start, edit rng)
  }

  total / 20
}

test "careless play does worse in each deeper water" {
  expect 50 < average_ease(:lagoon)
  expect average_ease(:lagoon) > average_ease(:reef) + 10
  expect average_ease(:reef) > average_ease(:wreck) + 10
  expect average_ease(:wreck) > average_ease(:abyss) + 5
}

test "a daily catch is named for its day" {
  day = time.Date.parse("2027-03-01") else panic("not a date")
  expect daily_catch(day).slug() == "daily-20878"
  expect daily_catch(day).title() == "Catch of 2027-03-01"
  expect MealName { waters: :reef, number: 12 }.title() == "Reef 12"
}

test "a name survives a link" (name: MealName) { expect read_slug(name.slug()) == name }
