// Deals a meal that can be finished, and that's about as hard as its waters promise.
import random { Rng }
import ./draft { Draft, draft_meal }
import ./game { Game }
import ./route { Route, follow, is_everyday_route, reaches }
import ./sketch { Sketch }
import ./waters { MealName, Waters }
import ./words { coarse_words_in }

const drafts_compared = 12
const careless_players = 50

pub type Meal {
  pub readonly name: MealName,
  pub readonly start: Game,
  // The bites that the rows were grown for.
  pub readonly route: Route,
}
  claim reaches(@start, @route, :finish_with_all_gold)
  claim is_everyday_route(@start, @route)
  claim is_decent(@start, @route)

// The front row has no coarse word in it, and the route's necklace none of four letters or more.
fn is_decent(start: Game, route: Route) -> Bool {
  end = follow(start, route) else panic("a draft's own bites were refused")
  coarse_words_in(start.front_row()).is_empty()
    and coarse_words_in(end.necklace).all(word => word.size < 4)
}

pub fn Meal.new(name: MealName) -> Meal {
  claim result.name == name

  best = choose_draft(name)
  if not reaches(best.start, best.route, :finish_with_all_gold) {
    panic("a draft's own bites don't finish it")
  }

  if not is_everyday_route(best.start, best.route) { panic("a draft needs a rare word") }
  Meal { name, start: best.start, route: best.route }
}

// Coarse drafts are passed over only after the ranking. Leaving one out sooner would draw another
// in its place, and change meals whose best draft is decent.
fn choose_draft(name: MealName) -> Draft {
  claim is_decent(result.start, result.route)

  var rng = random.stream(name.number, Int(name.waters))
  loop {
    for draft in ranked_drafts(name.waters, edit rng) {
      if is_decent(draft.start, draft.route) { return draft }
    }
  }
}

// The one that fits its waters best comes first.
fn ranked_drafts(waters: Waters, edit rng: Rng) -> List<Draft> {
  var drafts = List<(Int, Draft)>()
  while drafts.size < drafts_compared {
    draft = draft_meal(waters, edit rng) else continue
    drafts.push((misfit(draft.start, waters, edit rng), draft))
  }

  drafts.sort_by(((score, _)) => score)
  drafts.map(((_, draft)) => draft)
}

// How far a jaw is from what its waters call for. Lower is better.
fn misfit(start: Game, waters: Waters, edit rng: Rng) -> Int {
  openings = Sketch(start, :everyday).choices().size
  (ease(start, edit rng) - waters.ease).abs()
    + 15 * (start.gold_left() - waters.gold).abs()
    + 10 * max(0, 4 - openings)
}

// The percentage of players who'd finish by biting with any everyday word, and never looking ahead.
fn ease(start: Game, edit rng: Rng) -> Int {
  fresh = Sketch(start, :everyday)
  var finishers = 0
  for _ in 0..careless_players {
    if finishes_carelessly(fresh, edit rng) { finishers += 1 }
  }

  100 * finishers / careless_players
}

fn finishes_carelessly(take sketch: Sketch, edit rng: Rng) -> Bool {
  while not sketch.is_finished() {
    choice = rng.choice(sketch.choices()) else return false
    sketch.bite(choice)
  }

  true
}
