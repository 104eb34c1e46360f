// Lists every bite that a jaw can make, which tells whether it's stuck or tight.
import ./game { Game, Picks, is_bite }
import ./words { is_everyday }

pub type Standing = playing | stuck | finished

pub fn standing_of(game: Game) -> Standing {
  claim (result == :finished) == game.snacks.is_empty()
  claim (result == :playing) == any picks: List<Int> { is_bite(game, picks) }

  if game.is_finished() { return :finished }
  if all_bites(game).is_empty() { :stuck } else { :playing }
}

pub spec fn is_everyday_bite(game: Game, picks: [Int]) -> Bool {
  is_bite(game, picks) and is_everyday(game.spelling(picks))
}

// Words fit the next snack, but no everyday word does. Play goes on, as the jaw isn't stuck.
pub fn is_tight(game: Game) -> Bool {
  claim result
    == ((any picks: List<Int> { is_bite(game, picks) })
      and not (any picks: List<Int> { is_everyday_bite(game, picks) }))

  bites = all_bites(game)
  not bites.is_empty() and not bites.any(picks => is_everyday(game.spelling(picks)))
}

// The different words that would bite the next snack.
pub fn fitting_words(game: Game) -> Set<List<u8>> {
  Set.of(all_bites(game).map(picks => game.spelling(picks)))
}

pub fn all_bites(game: Game) -> List<Picks> {
  claim every picks: List<Int> { result.has(picks) == is_bite(game, picks) }

  snack = game.snacks.first() else return []
  bites_starting_with(game, [], snack.length)
}

// Tries every order of the front teeth, which for seven columns is at most 5,040 spellings.
fn bites_starting_with(game: Game, start: [Int], length: Size) -> List<Picks> {
  proved require not game.snacks.is_empty() and length == game.snacks[0].length
  claim every picks in result { is_bite(game, picks) }
  claim every picks: List<Int> {
    if is_bite(game, picks) and picks.starts_with(start) { result.has(picks) }
  }

  if start.size >= length {
    return if game.refusal(start) is none { [start] } else { [] }
  }

  var found = List<Picks>()
  for column in 0..game.columns.size {
    invariant every picks: List<Int> {
      if is_bite(game, picks) and picks.starts_with(start) and picks[start.size] < column {
        found.has(picks)
      }
    }

    if start.has(column) { continue }
    found.append(bites_starting_with(game, start + [column], length))
  }

  found
}
