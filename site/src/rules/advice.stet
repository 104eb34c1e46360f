// Help for a player who asks for it, or whose jaw is stuck.
import ./game { Game, Picks }
import ./play { Play }
import ./route { Goal, Route, find_route }

pub type Advice =
  // The first bite of a route that finishes the meal.
  | bite(picks: Picks, sheds_all_gold: Bool)
  // The meal can't be finished from here. It could be after the first `kept` bites.
  | go_back(kept: Int)

pub fn advise(play: Play) -> Advice {
  require not play.game.is_finished()

  // The dealt route is at hand, and searching from the start would take the longest.
  if play.meal.route.starts_with(play.bites) {
    return :bite(play.meal.route[play.bites.size], true)
  }

  finish = plainest_route(play.game, :finish) else return :go_back(last_hope(play))
  if plainest_route(play.game, :finish_with_all_gold) is some(route) {
    return :bite(route[0], true)
  }

  :bite(finish[0], false)
}

fn plainest_route(game: Game, goal: Goal) -> Route? {
  find_route(game, goal, :everyday) else find_route(game, goal, :whole)
}

// The most bites that can be kept, with the meal still possible to finish.
pub fn last_hope(play: Play) -> Int {
  for kept in reverse 1..play.bites.size {
    if plainest_route(play.game_after(kept), :finish) is not none { return kept }
  }

  // Every meal can be finished from its start.
  0
}

// A hint gives one more letter of a word than the player has right already.
pub fn letters_to_reveal(play: Play, picks: [Int]) -> Int {
  word = play.game.spelling(picks)
  spelled = play.game.spelling(play.picks)
  if word.starts_with(spelled) { min(spelled.size + 1, word.size) } else { 1 }
}
