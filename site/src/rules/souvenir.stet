// The necklaces that a player has earned.
import json { Json }
import ./play { Play }
import ./teeth { Letter }
import ./waters { MealName, Waters }

pub data Souvenir {
  name: MealName,
  necklace: List<Letter>,
  words: List<Text>,
  has_all_gold: Bool,
  is_unaided: Bool,
}

pub Souvenir is Json

pub fn souvenir_of(play: Play) -> Souvenir? {
  claim (result is none) == not play.game.snacks.is_empty()
  claim if result is some(souvenir) { souvenir.necklace == play.game.necklace }

  if not play.game.is_finished() { return none }
  Souvenir {
    name: play.meal.name,
    necklace: play.game.necklace,
    words: play.words_eaten(),
    has_all_gold: play.game.gold_left() == 0,
    is_unaided: not play.is_hinted,
  }
}

// One for finishing, one for the gold, and one for needing no hint.
pub fn Souvenir.pearls(self) -> Int {
  1 + (if @has_all_gold { 1 } else { 0 }) + (if @is_unaided { 1 } else { 0 })
}

// The best necklace from each meal, in the order that the meals were first finished.
pub data Collection { souvenirs: List<Souvenir> = [] }
pub Collection is Json

pub fn Collection.keep(edit self, souvenir: Souvenir) {
  claim @souvenirs.any(kept => kept.name == souvenir.name and kept.pearls() >= souvenir.pearls())

  // Playing a meal again never costs a necklace or a pearl.
  claim @souvenirs.size >= old @souvenirs.size
  claim every at, before in old @souvenirs {
    @souvenirs[at].name == before.name and @souvenirs[at].pearls() >= before.pearls()
  }

  at = @souvenirs.find_where(kept => kept.name == souvenir.name)
    else return @souvenirs.push(souvenir)
  if merit(souvenir) > merit(@souvenirs[at]) { @souvenirs[at] = souvenir }
}

fn merit(souvenir: Souvenir) -> (Int, Int) { (souvenir.pearls(), souvenir.necklace.size) }

pub fn Collection.has(self, name: MealName) -> Bool { @souvenirs.any(kept => kept.name == name) }

// The first meal in these waters that hasn't been finished.
pub fn Collection.next_in(self, waters: Waters) -> MealName {
  var name = MealName { waters, number: 1 }
  while @has(name) { name.number += 1 }
  name
}
