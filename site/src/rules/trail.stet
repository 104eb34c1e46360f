// What an attempt remembers: every bite that was made, including those that were taken back, and
// the jaws that the player has been shown to be a mistake.
import json { Json }
import ./game { Game, Picks, is_bite }
import ./route { Route, can_finish_with_everyday_words, find_route, follow, is_given_up, reaches }

pub type Mark = dead_end | needs_a_rarer_word

// The wear that each column has left. A column's teeth only wear in one order, so within a meal
// this tells jaws apart just as their teeth do, and it takes less room in a save.
type JawKey = List<Int>

fn key_of(game: Game) -> JawKey { game.columns.map(column => column.sum(tooth => tooth.wear)) }

// A saved trail may have anything in it, so it's checked against the rules as it's read.
pub type Trail { tried: Map<JawKey, List<Picks>> = Map(), marked: Set<JawKey> = Set() }
  // Whatever is done to a trail, it forgets no bite and no mark.
  claim every method { keeps_all_of(old self, self) }

pub Trail is Json

pub spec fn keeps_all_of(before: Trail, after: Trail) -> Bool {
  every key: JawKey {
    (if before.marked.has(key) { after.marked.has(key) })
      and (every picks: Picks {
        if (before.tried.get(key) else []).has(picks) { (after.tried.get(key) else []).has(picks) }
      })
  }
}

pub spec fn has_same_marks(one: Trail, other: Trail) -> Bool { one.marked == other.marked }

pub fn Trail.new() -> Trail {
  claim result.is_empty()

  Trail {}
}

pub fn Trail.is_empty(self) -> Bool { @tried.size == 0 and @marked.size == 0 }

pub fn Trail.note_bite(edit self, game: Game, picks: Picks) {
  claim @noted_at(game) == [picks] + (old self).noted_at(game).filter(other => other != picks)
  claim every key: JawKey {
    if key != key_of(game) { @tried.get(key) == (old @tried).get(key) }
  }

  claim @marked == old @marked

  @tried[key_of(game)] = [picks] + @noted_at(game).filter(other => other != picks)
}

fn Trail.noted_at(self, game: Game) -> List<Picks> { @tried.get(key_of(game)) else [] }

// The bites that were made from this jaw, with the latest first.
pub fn Trail.tried_at(self, game: Game) -> List<Picks> {
  claim every picks: Picks {
    result.has(picks) == (@noted_at(game).has(picks) and is_bite(game, picks))
  }

  claim every later in 0..result.size {
    every earlier in 0..later { result[earlier] != result[later] }
  }

  claim result.first() == @noted_at(game).first_where(picks => is_bite(game, picks))

  var found = List<Picks>()
  for picks in @noted_at(game) {
    if game.refusal(picks) is none and not found.has(picks) { found.push(picks) }
  }

  found
}

pub fn Trail.is_marked(self, game: Game) -> Bool { @marked.has(key_of(game)) }

pub fn Trail.mark(edit self, game: Game) {
  claim @tried == old @tried
  claim every key: JawKey {
    @marked.has(key) == ((old @marked).has(key) or key == key_of(game))
  }

  @marked.add(key_of(game))
}

// What a mark says is never saved, so neither a damaged save nor a new word can make it lie.
pub fn Trail.mark_at(self, game: Game) -> Mark? {
  claim if not @is_marked(game) { result is none }
  claim if @is_marked(game) and result is none { can_finish_with_everyday_words(game) }
  claim if result == :dead_end { is_given_up(game, :finish, :whole) }
  claim if result == :needs_a_rarer_word {
    is_given_up(game, :finish, :everyday) and (any route: Route { reaches(game, route, :finish) })
  }

  if not @is_marked(game) or find_route(game, :finish, :everyday) is not none { return none }
  if find_route(game, :finish, :whole) is none { :dead_end } else { :needs_a_rarer_word }
}

// The mark of the jaw that this bite would lead to.
pub fn Trail.mark_after(self, game: Game, picks: [Int]) -> Mark? {
  @mark_at(try follow(game, [picks]))
}
