// How far each meal has got. No jaw is saved. The bites go through the rules again when they're
// loaded, so nothing that's in storage can make an impossible jaw.
import json { Json }
import ./game { is_bite }
import ./meal { Meal }
import ./play { Play }
import ./route { Route }
import ./trail { Trail, keeps_all_of }
import ./waters { MealName }

pub data Attempt { name: MealName, bites: Route, is_hinted: Bool, trail: Trail = Trail() }
pub Attempt is Json

// The one that was played most recently is last.
pub data Attempts { all: List<Attempt> = [] }
pub Attempts is Json

pub fn attempt_of(play: Play) -> Attempt {
  claim result.name == play.meal.name and result.bites == play.bites
  claim result.is_hinted == play.is_hinted and result.trail == play.trail

  Attempt { name: play.meal.name, bites: play.bites, is_hinted: play.is_hinted, trail: play.trail }
}

pub fn Attempts.record(edit self, attempt: Attempt) {
  claim @all.last() == attempt
  claim @all.filter(saved => saved.name == attempt.name) == [attempt]

  // Every other meal keeps its progress.
  claim @all.filter(saved => saved.name != attempt.name)
    == (old @all).filter(saved => saved.name != attempt.name)

  @all.retain(other => other.name != attempt.name)
  @all.push(attempt)
}

// Forgets how far a meal got, but not that a hint was taken. The attempt keeps its place, so the
// latest meal stays the latest, and another tab that shows this one finds it as dealt.
pub fn Attempts.clear(edit self, name: MealName) {
  claim @all.size == old @all.size
  claim every at, before in old @all {
    after = @all[at]
    if before.name == name {
      after.name == name
        and after.is_hinted == before.is_hinted
        and after.bites.is_empty()
        and after.trail.is_empty()
    } else {
      identical(after, before)
    }
  }

  // The meal then opens as it was dealt, with nothing tried and nothing marked.
  claim if @resume(name) returns play {
    play.game == play.meal.start and play.bites.is_empty() and play.trail.is_empty()
  }

  for edit attempt in @all {
    if attempt.name == name {
      attempt = Attempt { name, bites: [], is_hinted: attempt.is_hinted }
    }
  }
}

pub fn Attempts.at(self, name: MealName) -> Attempt? {
  @all.first_where(saved => saved.name == name)
}

pub fn Attempts.latest(self) -> MealName {
  @all.last()?.name else MealName { waters: :lagoon, number: 1 }
}

// A play has the saved hint mark and trail, and the saved bites up to the first that the rules
// refuse.
spec fn is_resumed(attempts: Attempts, play: Play) -> Bool {
  saved = attempts.all.first_where(other => other.name == play.meal.name)
    else return play.bites.is_empty() and not play.is_hinted
  play.is_hinted == saved.is_hinted
    and keeps_all_of(saved.trail, play.trail)
    and saved.bites.starts_with(play.bites)
    and (play.bites == saved.bites or not is_bite(play.game, saved.bites[play.bites.size]))
}

pub fn Attempts.resume(self, name: MealName) -> Play {
  claim result.meal.name == name and is_resumed(self, result)
  claim if result.bites.is_empty() {
    result.game == result.meal.start
      and if @at(name) is some(saved) {
        identical(result.trail, saved.trail)
      } else {
        result.trail.is_empty()
      }
  }

  attempt = @at(name) else return Play(Meal(name))

  // Making the bites again gives an older save its trail. A newer one's has them first already.
  var play = Play(Meal(name), trail: copy attempt.trail)
  if attempt.is_hinted { play.charge_for_hint() }
  for at, picks in attempt.bites {
    invariant play.bites == attempt.bites[..at]
    invariant if at == 0 {
      play.game == play.meal.start and identical(play.trail, attempt.trail)
    }

    if play.game.refusal(picks) is not none { break }
    play.spell(picks) catch _ { panic("a bite can always be spelled") }
    play.bite() catch _ { panic("the rules have just accepted this bite") }
  }

  play
}

// Only a finished attempt gives way to a new one.
pub fn Attempts.play_again(self, name: MealName) -> Play {
  claim result.meal.name == name
  claim if @resume(name).game.is_finished() {
    result.bites.is_empty() and not result.is_hinted and result.trail.is_empty()
  } else {
    is_resumed(self, result)
  }

  play = @resume(name)
  if play.game.is_finished() { Play(play.meal) } else { play }
}
