// A slow, plain solver to check the search and the advice against. It plays by the real rules, and
// shares only the word lists with the search.
import ./game { Game, Picks }
import ./helpers { jaw_of }
import ./words { everyday_words, other_words }

// The best that can still be done from a jaw, from worst to best.
pub type Outlook = stuck | doomed | finish | finish_with_all_gold

pub fn Outlook.can_finish(self) -> Bool { self is :finish | :finish_with_all_gold }

pub type Solver { words_by_letters: Map<List<u8>, Text>, outlooks: Map<Text, Outlook> = Map() }

pub fn Solver.new(words: [Text] = everyday_words + other_words) -> Solver {
  Solver { words_by_letters: Map.of(words, word => (word.bytes.sorted(), word)) }
}

// One bite for each set of front teeth that makes a word for the next snack.
pub fn Solver.bites(self, game: Game) -> List<Picks> {
  snack = game.snacks.first() else return []
  var sets: List<Picks> = [[]]
  for at, column in game.columns {
    if column.is_empty() { continue }
    sets.append(sets.filter(set => set.size < snack.length).map(set => set + [at]))
  }

  sets.filter(set => set.size == snack.length).filter_map(set => @in_word_order(game, set))
}

fn Solver.in_word_order(self, game: Game, set: [Int]) -> Picks? {
  letters = game.spelling(set)
  word = try @words_by_letters.get(letters.sorted())
  var picks = Picks()
  for letter in word.bytes {
    picks.push(try set.first_where(at => game.front(at).letter == letter and not picks.has(at)))
  }

  picks
}

// Tries every bite, and every bite after that, until nothing could be better.
pub fn Solver.outlook(edit self, game: Game) -> Outlook {
  if game.snacks.is_empty() {
    return if game.gold_left() == 0 { :finish_with_all_gold } else { :finish }
  }

  key = "{jaw_of(game)} {game.snacks.map(snack => snack.length)}"
  if @outlooks.get(key) is some(known) { return known }
  bites = @bites(game)
  var best: Outlook = if bites.is_empty() { :stuck } else { :doomed }
  for picks in bites {
    next = @outlook(after_bite(game, picks))
    if Int(next) > Int(best) { best = next }
    if best == :finish_with_all_gold { break }
  }

  @outlooks[key] = best
  best
}

pub fn after_bite(take game: Game, picks: [Int]) -> Game {
  game.bite(picks) catch _ { panic("the rules refused a built-in word") }
  game
}
