// Which meals have been left half eaten, and how far each has got.
import ./attempts { Attempt, Attempts }
import ./play { Play }
import ./souvenir { Collection }
import ./waters { MealName }

const most_listed = 10

pub data UnfinishedMeal { name: MealName, eaten: Int, snacks: Int }

// A bite stands or was taken back, and a snack is left.
fn is_unfinished(play: Play) -> Bool {
  has_bitten = not play.bites.is_empty() or not play.trail.tried_at(play.game).is_empty()
  has_bitten and not play.game.is_finished()
}

// The same, going by the save alone.
fn looks_unfinished(attempt: Attempt) -> Bool {
  has_bitten = not attempt.bites.is_empty() or not attempt.trail.is_empty()
  has_bitten and attempt.bites.size != attempt.name.waters.courses().size
}

// The ones that were played most recently, with the latest first.
//
// The rules may refuse some saved bites, so a meal is counted by opening it. That's too slow for
// hundreds of finished meals, so those are passed over, unless a necklace shows that its meal may
// have been finished with a word that has since been dropped.
pub fn unfinished_meals(attempts: Attempts, collection: Collection) -> List<UnfinishedMeal> {
  claim result.size <= 10
  claim every later in 0..result.size {
    every earlier in 0..later { result[earlier].name != result[later].name }
  }

  // A row says what the player finds on opening its meal.
  claim every meal in result {
    play = attempts.resume(meal.name)
    is_unfinished(play)
      and meal.eaten == play.bites.size
      and meal.snacks == play.meal.start.snacks.size
  }

  in_doubt = collection.meals_with_dropped_words()
  var found = List<UnfinishedMeal>()
  for attempt in reverse attempts.all {
    if found.size == most_listed { break }
    name = attempt.name
    if not looks_unfinished(attempt) and not in_doubt.has(name) { continue }
    if found.any(meal => meal.name == name) { continue }
    play = attempts.resume(name)
    if is_unfinished(play) {
      found.push(UnfinishedMeal {
        name,
        eaten: play.bites.size,
        snacks: play.meal.start.snacks.size,
      })
    }
  }

  found
}
