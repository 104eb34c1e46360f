// How far each meal has got. Only the bites are saved, and they go through the rules again when
// they're loaded, so nothing that's in storage can make an impossible jaw.
import json { Json }
import ./meal { Meal }
import ./play { Play }
import ./route { Route }
import ./waters { MealName }

pub data Attempt { name: MealName, bites: Route, is_hinted: Bool }
pub Attempt is Json

// The one that was played most recently is last.
pub data Attempts { all: List<Attempt> = [] }
pub Attempts is Json

pub fn attempt_of(play: Play) -> Attempt {
  claim result.name == play.meal.name and result.bites == play.bites
  claim result.is_hinted == play.is_hinted

  Attempt { name: play.meal.name, bites: play.bites, is_hinted: play.is_hinted }
}

pub fn Attempts.record(edit self, attempt: Attempt) {
  claim @all.last() == attempt
  claim @all.filter(saved => saved.name == attempt.name) == [attempt]

  // Every other meal keeps its progress.
  claim @all.filter(saved => saved.name != attempt.name)
    == (old @all).filter(saved => saved.name != attempt.name)

  @all.retain(other => other.name != attempt.name)
  @all.push(attempt)
}

pub fn Attempts.latest(self) -> MealName {
  @all.last()?.name else MealName { waters: :lagoon, number: 1 }
}

// Keeps the saved bites up to the first that the rules refuse.
pub fn Attempts.resume(self, name: MealName) -> Play {
  claim result.meal.name == name
  claim result.is_hinted == (@all.first_where(saved => saved.name == name)?.is_hinted else false)

  var play = Play(Meal(name))
  attempt = @all.first_where(saved => saved.name == name) else return play
  if attempt.is_hinted { play.note_hint() }
  for picks in attempt.bites {
    play.spell(picks) catch _ { break }
    play.bite() catch _ { break }
  }

  play.clear_word()
  play
}
