import codec
import sha256
import time
import ./advice { advise }
import ./helpers { PinnedMeal, jaw_of, pinned_meals, snacks_of }
import ./play { Play }
import ./waters { MealNumber, daily_catch, read_slug }
import ./words { coarse_words, everyday_words }

fn check_meal(name: MealName) {
  meal = Meal(name)
  expect meal.start.columns.size == name.waters.columns
  expect meal.start.columns.all(column => 1 <= column.size <= name.waters.rows)
  expect meal.start.snacks.map(snack => Int(snack.length)) == name.waters.courses()
  expect meal.start.gold_left() >= 1

  var play = Play(meal)
  for picks in meal.route {
    expect advise(play) == :bite(picks, true)
    play.spell(picks)
    expect everyday_words.has(play.word())
    play.bite()
  }

  expect play.game.is_finished() and play.game.gold_left() == 0

  front_row = meal.start.columns.map(column => "{Char(column[0].letter)}").join("")
  necklace = play.game.necklace.map(letter => "{Char(letter)}").join("")
  expect coarse_words.filter(word => front_row.contains(word)) == []
  expect coarse_words.filter(word => word.size >= 4 and necklace.contains(word)) == []
}

test "the first meals fit their waters, have gold, spell nothing coarse, and can be finished" {
  waters = each(Waters.all)
  for number in 1..=100 { check_meal(MealName { waters, number }) }
}

test "every catch of 2027 fits its waters, has gold, spells nothing coarse, and can be finished" {
  first = each(20819, 20892, 20965, 21038, 21111)
  for number in first..first + 73 { check_meal(MealName { waters: :daily, number }) }
}

test "any meal fits its waters, has gold, spells nothing coarse, and can be finished" (
  waters: Waters,
  number: MealNumber,
) {
  check_meal(MealName { waters, number })
}

test "a name always deals the same jaw and snacks" {
  pinned = each(pinned_meals)
  start = Meal(read_slug(pinned.slug) else panic("not a meal's name")).start
  expect jaw_of(start) == pinned.jaw
  expect snacks_of(start) == pinned.snacks
}

fn digest(lines: [Text]) -> Text { codec.hex(sha256.sha256(lines.join("\n"))[..8]) }

fn deal_of(name: MealName) -> Text {
  start = Meal(name).start
  "{jaw_of(start)} {snacks_of(start)}"
}

// What these names dealt before coarse words were ruled out, in five front rows and six necklaces.
const coarse_deals: List<PinnedMeal> = [
  PinnedMeal {
    slug: "reef-75",
    jaw: "T1V1A2 O1A3E2 W2L3S3 O3P1S1 P1E2 D3L3 N3T2",
    snacks: "cod crab boot eel tuna jelly",
  },
  PinnedMeal {
    slug: "abyss-68",
    jaw: "T1N3D2I3 A2W2F2N2 B3E2T2N2 O3R2W3E3 S1L3R3 E3O2D2 V2A3A3",
    snacks: "tuna squid cod jelly crab squid boot eel jelly puffer",
  },
  PinnedMeal {
    slug: "daily-20903",
    jaw: "R2A2N2 A3E2S1 P3N3H2 E3G2 K3O3 E3E3 V1L3",
    snacks: "boot eel tuna jelly cod crab squid",
  },
  PinnedMeal {
    slug: "daily-20966",
    jaw: "T3T2T3 N3A2O2 O2P3I3 F3L2 A3F2 G2S3 I3U1",
    snacks: "crab eel tuna jelly cod boot squid",
  },
  PinnedMeal {
    slug: "daily-21107",
    jaw: "K1N2C2 A1T3N1 R3O2L2 A3A1S3 P3U2 E3I2 E3F1",
    snacks: "boot cod tuna squid eel crab jelly",
  },
  PinnedMeal {
    slug: "reef-16",
    jaw: "S2N2O2 N3T2P3 A3N2L2 I3E3 W2A1 G3E1 K1U2",
    snacks: "eel tuna crab cod boot squid",
  },
  PinnedMeal {
    slug: "abyss-55",
    jaw: "A3R2J1O2 W1O3M1T2 N3W3R3L1 L3G1E3T1 E3T3A1A3 C2H3I1 K2E3E1R2",
    snacks: "boot squid eel jelly crab squid tuna cod jelly puffer",
  },
  PinnedMeal {
    slug: "daily-20847",
    jaw: "N2K1C2 A3E2A2 L3D2A3 W3C1 S3E2 E3G2 E3H3",
    snacks: "crab cod tuna jelly eel boot squid",
  },
  PinnedMeal {
    slug: "daily-20947",
    jaw: "H2I2P1 E3N3H1 P2E1R2 R3A1I3 A3T3 C3T3 F1W3",
    snacks: "boot cod crab squid eel tuna jelly",
  },
  PinnedMeal {
    slug: "daily-21014",
    jaw: "L3C1T2 K1P3E1 R2G1A2 A1V1E2 E3N1Y1 B2S2 O3I3",
    snacks: "boot eel crab jelly cod tuna squid",
  },
  PinnedMeal {
    slug: "daily-21169",
    jaw: "P1V1E3 K2M3S2 S2E3A1 N3A2 A3P3 A3S2 R3L2",
    snacks: "boot eel crab squid cod tuna jelly",
  },
]

test "the meals that were coarse are dealt differently, and the same for everyone" {
  deals =
    coarse_deals.map(coarse => deal_of(read_slug(coarse.slug) else panic("not a meal's name")))
  for at, coarse in coarse_deals { expect not deals[at].starts_with(coarse.jaw) }
  expect digest(deals) == "77ac48b99c347466"
}

// The coarse deals stand in for their meals, so the digests are still those of the first dealer.
fn digest_of_meals(waters: Waters, first: Int, count: Int) -> Text {
  digest(List.filled_by(count, offset => {
    name = MealName { waters, number: first + offset }
    coarse =
      coarse_deals.first_where(pinned => pinned.slug == name.slug()) else return deal_of(name)
    "{coarse.jaw} {coarse.snacks}"
  }))
}

// A small change to the dealer can leave most meals alone, so these pin the first 100 of each of
// the waters, and every daily catch of 2027.
test digest_of_meals {
  :lagoon, 1, 100    => "cc99c43a4173175b"
  :reef, 1, 100      => "bbf4319c6aada909"
  :wreck, 1, 100     => "5306b48053429ad8"
  :abyss, 1, 100     => "fdbc8e861a167650"
  :daily, 20819, 120 => "8e7fe30ea759e90b"
  :daily, 20939, 120 => "9eff70f4b440fa1a"
  :daily, 21059, 125 => "99691a33938f669a"
}

// Swapping one word for another would change only the few meals that draw it, or that spell it if
// it's coarse. Dealing never uses the other list, so new words belong there.
test "the words that meals are dealt from don't change" {
  expect digest(everyday_words) == "ba921ae27d300f20"
  expect digest(coarse_words) == "1a42bb02a3e21423"
}

fn average_ease(waters: Waters) -> Int {
  var rng = random.new(1), total = 0
  for number in 1..=20 {
    total += ease(Meal(MealName { waters, number }).start, edit rng)
  }

  total / 20
}

test "careless play does worse in each deeper water" {
  expect 50 < average_ease(:lagoon)
  expect average_ease(:lagoon) > average_ease(:reef) + 10
  expect average_ease(:reef) > average_ease(:wreck) + 10
  expect average_ease(:wreck) > average_ease(:abyss) + 5
}

test "a daily catch is named for its day" {
  day = time.Date.parse("2027-03-01") else panic("not a date")
  expect daily_catch(day).slug() == "daily-20878"
  expect daily_catch(day).title() == "Catch of 2027-03-01"
  expect MealName { waters: :reef, number: 12 }.title() == "Reef 12"
}

test "a name survives a link" (name: MealName) { expect read_slug(name.slug()) == name }
