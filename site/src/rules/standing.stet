// Lists every bite that a jaw can make, which tells whether it's stuck.
import ./game { Game, Picks, is_bite }

pub type Standing = playing | stuck | finished

pub fn standing_of(game: Game) -> Standing {
  claim (result == :finished) == game.snacks.is_empty()
  claim (result == :playing) == any picks: List<Int> { is_bite(game, picks) }

  if game.is_finished() { return :finished }
  if all_bites(game).is_empty() { :stuck } else { :playing }
}

// The different words that would bite the next snack.
pub fn fitting_words(game: Game) -> Set<List<u8>> {
  Set.of(all_bites(game).map(picks => game.spelling(picks)))
}

pub fn all_bites(game: Game) -> List<Picks> {
  claim every picks: List<Int> { result.has(picks) == is_bite(game, picks) }

  snack = game.snacks.first() else return []
  bites_starting_with(game, [], snack.length)
}

// Tries every order of the front teeth, which for seven columns is at most 5,040 spellings.
fn bites_starting_with(game: Game, start: [Int], length: Size) -> List<Picks> {
  proved require not game.snacks.is_empty() and length == game.snacks[0].length
  claim every picks in result { is_bite(game, picks) }
  claim every picks: List<Int> {
    if is_bite(game, picks) and picks.starts_with(start) { result.has(picks) }
  }

  if start.size >= length {
    return if game.refusal(start) is none { [start] } else { [] }
  }

  var found = List<Picks>()
  for column in 0..game.columns.size {
    invariant every picks: List<Int> {
      if is_bite(game, picks) and picks.starts_with(start) and picks[start.size] < column {
        found.has(picks)
      }
    }

    if start.has(column) { continue }
    found.append(bites_starting_with(game, start + [column], length))
  }

  found
}
