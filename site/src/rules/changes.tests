import ./attempts { attempt_of }
import ./helpers { first_lagoon_after }

fn after(words: Str, with_hint: Bool = false) -> Attempt {
  attempt_of(first_lagoon_after(words, with_hint: with_hint))
}

// What's stored when a tab that went from `before` to `mine` saves after one that got to `theirs`.
fn saved_after(before: Attempt, mine: Attempt, theirs: Attempt) -> List<Attempt> {
  with_changes(Attempts { all: [theirs] }, [played(Attempts { all: [before] }, mine)]).all
}

test "if both tabs bit, the later save's bites stand, and a hint that either took counts" {
  (mine, theirs) = (each(false, true), each(false, true))
  expect saved_after(after(""), after("LED", with_hint: mine), after("RAW LED", with_hint: theirs))
    == [after("LED", with_hint: mine or theirs)]
}

test "a tab that only chose a meal, or took a hint, keeps the other's bites" {
  with_hint = each(false, true)
  expect saved_after(after(""), after("", with_hint: with_hint), after("RAW"))
    == [after("RAW", with_hint: with_hint)]
}

test "playing a finished meal again takes back its hint, whichever tab does it" {
  (finished, fresh) = (after("LED DEW DEER LADY", with_hint: true), after(""))
  expect saved_after(finished, fresh, finished) == [fresh]
  expect saved_after(finished, finished, fresh) == [fresh]
}

test "a Clear forgets the other tab's bites too, but not its hint" {
  theirs = after("RAW", with_hint: true)
  expect with_changes(Attempts { all: [theirs] }, [:cleared(theirs.name)]).all
    == [after("", with_hint: true)]
}

test "a meal that was played is the latest, and one that was cleared keeps its place" {
  (lagoon, reef) =
    (after("LED"), Attempt { ..after(""), name: MealName { waters: :reef, number: 1 } })
  stored = Attempts { all: [lagoon, reef] }
  expect with_changes(stored, [played(stored, lagoon)]).all == [reef, lagoon]
  expect with_changes(stored, [:cleared(lagoon.name)]).all == [after(""), reef]
}
