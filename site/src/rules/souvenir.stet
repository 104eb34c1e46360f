// The necklaces that a player has earned.
import json { Json }
import ./game { has_no_gold }
import ./play { Play }
import ./teeth { Letter }
import ./waters { MealName, Waters }
import ./words { is_word }

pub data Souvenir {
  name: MealName,
  necklace: List<Letter>,
  words: List<Text>,
  has_all_gold: Bool,
  is_unaided: Bool,
}

pub Souvenir is Json

pub fn souvenir_of(play: Play) -> Souvenir? {
  claim (result is none) == not play.game.snacks.is_empty()
  claim if result is some(souvenir) {
    souvenir.name == play.meal.name
      and souvenir.necklace == play.game.necklace
      and souvenir.words == play.words_eaten()
      and souvenir.has_all_gold == has_no_gold(play.game)
      and souvenir.is_unaided == not play.is_hinted
  }

  if not play.game.is_finished() { return none }
  Souvenir {
    name: play.meal.name,
    necklace: play.game.necklace,
    words: play.words_eaten(),
    has_all_gold: play.game.gold_left() == 0,
    is_unaided: not play.is_hinted,
  }
}

// One for finishing, one for the gold, and one for needing no hint.
pub fn Souvenir.pearls(self) -> Int {
  claim result == [true, @has_all_gold, @is_unaided].count(is_earned => is_earned)

  1 + (if @has_all_gold { 1 } else { 0 }) + (if @is_unaided { 1 } else { 0 })
}

// One necklace from each meal, in the order that the meals were first finished.
pub type Collection { pub readonly souvenirs: List<Souvenir> = [] }
  // Whatever is done to a collection, no meal loses its necklace or any of its pearls.
  claim every method {
    @souvenirs.size >= old @souvenirs.size
      and (every at, before in old @souvenirs { has_pearls_of(@souvenirs[at], before) })
  }

pub Collection is Json

pub fn Collection.new() -> Collection { Collection {} }

pub fn Collection.keep(edit self, souvenir: Souvenir) {
  // A meal's first necklace goes at the end, and a later one is never added beside it.
  claim if (old @souvenirs).any(kept => kept.name == souvenir.name) {
    @souvenirs.size == old @souvenirs.size
  } else {
    @souvenirs == old @souvenirs + [souvenir]
  }

  // A meal's necklace gives way just to a better one from that meal. The rest don't change at all.
  claim every at, before in old @souvenirs {
    is_its_place = before.name == souvenir.name
      and (every earlier in 0..at { old @souvenirs[earlier].name != souvenir.name })
    @souvenirs[at] == if is_its_place and is_better(souvenir, before) { souvenir } else { before }
  }

  at = @souvenirs.find_where(kept => kept.name == souvenir.name)
    else return @souvenirs.push(souvenir)
  if replaces(souvenir, @souvenirs[at]) { @souvenirs[at] = souvenir }
}

fn replaces(later: Souvenir, kept: Souvenir) -> Bool {
  if has_extra_pearl(kept, later) { return false }
  has_extra_pearl(later, kept) or later.necklace.size > kept.necklace.size
}

// Whether one has a pearl that the other lacks.
fn has_extra_pearl(one: Souvenir, other: Souvenir) -> Bool {
  (one.has_all_gold and not other.has_all_gold) or (one.is_unaided and not other.is_unaided)
}

pub fn Collection.with_all(self, earned: [Souvenir]) -> Collection {
  // No pearl of the collection is lost, and no necklace that was earned is left out for a worse
  // one.
  claim every before in @souvenirs { result.souvenirs.any(kept => has_pearls_of(kept, before)) }
  claim every souvenir in earned {
    result.souvenirs.any(kept => kept.name == souvenir.name and kept.pearls() >= souvenir.pearls())
  }

  var all = copy self
  for souvenir in earned { all.keep(souvenir) }
  all
}

// They're from the same meal, and one has every pearl that the other has.
spec fn has_pearls_of(one: Souvenir, other: Souvenir) -> Bool {
  one.name == other.name
    and (if other.has_all_gold { one.has_all_gold })
    and (if other.is_unaided { one.is_unaided })
}

// A better necklace has every pearl that the other has, and either another pearl or more teeth.
pub spec fn is_better(one: Souvenir, other: Souvenir) -> Bool {
  has_pearls_of(one, other)
    and (not has_pearls_of(other, one) or one.necklace.size > other.necklace.size)
}

pub fn Collection.has(self, name: MealName) -> Bool { @souvenirs.any(kept => kept.name == name) }

// Whether this necklace's meal has a different one here.
pub fn Collection.has_another(self, souvenir: Souvenir) -> Bool {
  @souvenirs.any(kept => kept.name == souvenir.name and kept != souvenir)
}

// The meals whose necklaces were earned with a word that's no longer built in.
pub fn Collection.meals_with_dropped_words(self) -> List<MealName> {
  @souvenirs.filter(kept => kept.words.any(word => not is_word(word))).map(kept => kept.name)
}

// The first meal in these waters that hasn't been finished.
pub fn Collection.next_in(self, waters: Waters) -> MealName {
  claim result.waters == waters and not @souvenirs.any(kept => kept.name == result)
  claim every number in 1..result.number {
    @souvenirs.any(kept => kept.name.waters == waters and kept.name.number == number)
  }

  var name = MealName { waters, number: 1 }
  while @has(name) { name.number += 1 }
  name
}
