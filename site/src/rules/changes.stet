// What a tab has done and not yet stored. Each change can be made again on whatever other tabs have
// stored since.
import ./attempts { Attempt, Attempts }
import ./route { Route }
import ./waters { MealName }

// `before` is the attempt as this tab had it.
pub type Change = played(before: Attempt, after: Attempt) | cleared(MealName)

pub fn played(attempts: Attempts, after: Attempt) -> Change {
  :played(attempt_at(attempts, after.name), after)
}

fn attempt_at(attempts: Attempts, name: MealName) -> Attempt {
  attempts.at(name) else Attempt { name, bites: [], is_hinted: false }
}

spec fn meal_of(change: Change) -> MealName {
  match change {
    :played(_, after) => after.name
    :cleared(name) => name
  }
}

// The bites that a change leaves in this meal, if it has a say in them.
spec fn bites_left_by(change: Change, name: MealName) -> Route? {
  if meal_of(change) != name { return none }
  match change {
    :played(before, after) => if has_moved(before, after) { after.bites } else { none }
    :cleared(_) => []
  }
}

pub fn with_changes(stored: Attempts, changes: [Change]) -> Attempts {
  // A meal that this tab didn't touch stays as it was stored.
  claim every name: MealName {
    if changes.all(change => meal_of(change) != name) { result.at(name) == stored.at(name) }
  }

  // A meal has the bites that this tab's last bite, step back or Clear left in it.
  claim every name: MealName {
    if changes.filter_map(change => bites_left_by(change, name)).last() is some(bites) {
      attempt_at(result, name).bites == bites
    }
  }

  var attempts = copy stored
  for change in changes { apply(edit attempts, change) }
  attempts
}

fn apply(edit attempts: Attempts, change: Change) {
  match change {
    :played(before, after) =>
      attempts.record(merged(before, after, attempt_at(attempts, after.name)))
    :cleared(name) => attempts.clear(name)
  }
}

// Just choosing a meal or taking a hint isn't a move.
fn has_moved(before: Attempt, after: Attempt) -> Bool {
  after.bites != before.bites or after.trail != before.trail
}

// Two tabs went on from `before`. This one's moves stand, and so does a hint that either took.
fn merged(before: Attempt, mine: Attempt, theirs: Attempt) -> Attempt {
  moves = if has_moved(before, mine) { copy mine } else { copy theirs }
  is_newly_hinted = not before.is_hinted and (mine.is_hinted or theirs.is_hinted)
  Attempt { ..moves, name: mine.name, is_hinted: moves.is_hinted or is_newly_hinted }
}
