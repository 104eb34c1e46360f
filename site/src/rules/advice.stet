// Help for a player who asks for it, or whose jaw is stuck.
import ./game { Game, Picks, is_bite }
import ./play { Play }
import ./route { Goal, Route, can_finish_with_everyday_words, find_route, is_given_up, reaches }
import ./words { is_coarse }

pub type Advice =
  // The first bite of a route that finishes the meal.
  | bite(picks: Picks, sheds_all_gold: Bool)
  // The meal can't be finished from here. Everyday words could after the first `kept` bites.
  | go_back(kept: Int)

pub fn advise(play: Play) -> Advice {
  require not play.game.is_finished()

  // A hint's word is accepted, and leads on to the end of the meal, with all the gold if it says
  // so.
  claim if result is :bite(picks, sheds_all_gold) {
    is_bite(play.game, picks)
      and (any route: Route {
        route.first() == picks
          and reaches(
            play.game,
            route,
            if sheds_all_gold { :finish_with_all_gold } else { :finish },
          )
      })
  }

  // From the start, the hints lead along the dealt route, whose necklace Meal vouches for.
  claim if play.meal.route.starts_with(play.bites) {
    result == :bite(play.meal.route[play.bites.size], true)
  }

  // It gives up on the gold, or on the meal, only after a search with every built-in word.
  claim if result is :bite(_, false) { is_given_up(play.game, :finish_with_all_gold, :whole) }
  claim if result is :go_back(kept) {
    is_given_up(play.game, :finish, :whole)
      and 0 <= kept < play.bites.size
      and kept == last_hope(play)
  }

  if rest_of_dealt_route(play) is some(rest) { return :bite(rest[0], true) }
  finish = plainest_route(play.game, :finish) else return :go_back(last_hope(play))
  if plainest_route(play.game, :finish_with_all_gold) is some(route) {
    return :bite(route[0], true)
  }

  :bite(finish[0], false)
}

// The dealt route is at hand, and searching from the start would take the longest.
fn rest_of_dealt_route(play: Play) -> Route? {
  if not play.meal.route.starts_with(play.bites) { return none }
  rest: Route = play.meal.route[play.bites.size..]
  if not reaches(play.game, rest, :finish_with_all_gold) { panic("the dealt route was lost") }
  rest
}

fn plainest_route(game: Game, goal: Goal) -> Route? {
  find_route(game, goal, :everyday) else find_route(game, goal, :whole)
}

// The most bites that can be kept, short of them all, for everyday words to finish the meal.
pub fn last_hope(play: Play) -> Int {
  claim 0 <= result < max(play.bites.size, 1)
  claim if play.game_after(result) returns game { can_finish_with_everyday_words(game) }
  claim every later in result + 1..play.bites.size {
    is_given_up(play.game_after(later), :finish, :everyday)
  }

  for kept in reverse 1..play.bites.size {
    if find_route(play.game_after(kept), :finish, :everyday) is not none { return kept }
  }

  // Everyday words can finish every meal from its start, as Meal claims.
  0
}

pub fn go_back(edit play: Play) {
  claim can_finish_with_everyday_words(play.game)
  claim play.bites == old play.bites[..last_hope(old play)]
  claim play.meal == old play.meal and play.is_hinted == old play.is_hinted

  play.retreat_to(last_hope(play))
}

// Whether no built-in words can shed all the gold and finish the meal.
pub fn is_gold_out_of_reach(play: Play) -> Bool {
  claim if result {
    is_given_up(play.game, :finish_with_all_gold, :whole)
  } else {
    any route: Route { reaches(play.game, route, :finish_with_all_gold) }
  }

  rest_of_dealt_route(play) is none and plainest_route(play.game, :finish_with_all_gold) is none
}

// Spells as much of an advised bite as this press of Hint gives away.
pub fn show_hint(edit play: Play, picks: Picks) {
  proved require is_bite(play.game, picks)
  claim play.preferred == picks and picks.starts_with(play.picks)
  claim play.picks == picks or not is_coarse(play.game.spelling(play.picks))

  play.prefer(picks)
  shown = letters_to_reveal(play, picks)
  play.spell(picks[..shown]) catch _ { panic("advice is always a bite") }
}

// A hint goes on from the letters of its word that the player has right already.
fn letters_to_reveal(play: Play, picks: [Int]) -> Int {
  // It never stops short at a coarse word. That no whole word is coarse is tested.
  claim result == picks.size or not is_coarse(play.game.spelling(picks)[..result])

  word = play.game.spelling(picks)
  spelled = play.game.spelling(play.picks)
  next_stop(word, if word.starts_with(spelled) { spelled.size } else { 0 })
}

fn next_stop(word: [u8], known: Size) -> Int {
  // It gives one more letter, and goes past that only to get beyond a coarse word.
  claim min(known + 1, word.size) <= result <= word.size
  claim every passed in known + 1..result { is_coarse(word[..passed]) }

  for shown in known + 1..word.size {
    if not is_coarse(word[..shown]) { return shown }
  }

  word.size
}
