// What an attempt remembers: every bite that was made, including those that were taken back.
import json { Json }
import ./game { Game, Picks, is_bite }

// The wear that each column has left. A column's teeth only wear in one order, so within a meal
// this tells jaws apart just as their teeth do, and it takes less room in a save.
type JawKey = List<Int>

fn key_of(game: Game) -> JawKey { game.columns.map(column => column.sum(tooth => tooth.wear)) }

// A saved trail may have anything in it, so it's checked against the rules as it's read.
pub type Trail { tried: Map<JawKey, List<Picks>> = Map() }
pub Trail is Json

pub fn Trail.new() -> Trail {
  claim result.is_empty()

  Trail {}
}

pub fn Trail.is_empty(self) -> Bool { @tried.size == 0 }

pub fn Trail.note_bite(edit self, game: Game, picks: Picks) {
  claim @noted_at(game) == [picks] + (old self).noted_at(game).filter(other => other != picks)
  claim every key: JawKey {
    if key != key_of(game) { @tried.get(key) == (old @tried).get(key) }
  }

  @tried[key_of(game)] = [picks] + @noted_at(game).filter(other => other != picks)
}

fn Trail.noted_at(self, game: Game) -> List<Picks> { @tried.get(key_of(game)) else [] }

// The bites that were made from this jaw, with the latest first.
pub fn Trail.tried_at(self, game: Game) -> List<Picks> {
  claim every picks: Picks {
    result.has(picks) == (@noted_at(game).has(picks) and is_bite(game, picks))
  }

  claim every later in 0..result.size {
    every earlier in 0..later { result[earlier] != result[later] }
  }

  claim result.first() == @noted_at(game).first_where(picks => is_bite(game, picks))

  var found = List<Picks>()
  for picks in @noted_at(game) {
    if game.refusal(picks) is none and not found.has(picks) { found.push(picks) }
  }

  found
}
