// A meal in progress, and the rules of a bite.
import ./snacks { Snack }
import ./teeth { Column, Letter, Tooth, is_gold, is_worn_once, total_wear, wear_front }
import ./words { is_word }

// The columns whose front teeth spell a word, in the word's order.
pub type Picks = List<Int>

pub type Refusal = meal_is_over | no_such_tooth | tooth_used_twice | wrong_length | not_a_word

// Other files can't write these fields, so a bite is the only thing that changes a game.
pub type Game {
  pub readonly columns: List<Column>,
  // The snacks that are still to be eaten, with the next one first.
  pub readonly snacks: List<Snack>,
  // The letters of the fallen teeth, in the order that they fell.
  pub readonly necklace: List<Letter>,
}

pub fn Game.new(take columns: List<Column>, take snacks: List<Snack>) -> Game {
  Game { columns, snacks, necklace: [] }
}

pub fn Game.is_finished(self) -> Bool { @snacks.is_empty() }

pub fn Game.has_tooth(self, column: Int) -> Bool {
  0 <= column < @columns.size and not @columns[column].is_empty()
}

pub fn Game.front(self, column: Int) -> Tooth {
  require @has_tooth(column)

  @columns[column][0]
}

pub fn Game.front_row(self) -> List<Letter> {
  @columns.filter_map(column => column.first()?.letter)
}

pub fn Game.spelling(self, picks: [Int]) -> List<u8> {
  require picks.all(column => @has_tooth(column))

  picks.map(column => @columns[column][0].letter)
}

pub spec fn has_no_gold(game: Game) -> Bool {
  every column in game.columns {
    every tooth in column { not is_gold(tooth.letter) }
  }
}

pub fn Game.gold_left(self) -> Int {
  claim (result == 0) == has_no_gold(self)

  @columns.sum(column => column.count(tooth => is_gold(tooth.letter)))
}

// A bite is a built-in word of the next snack's length, with its own front tooth for each letter.
pub spec fn is_bite(game: Game, picks: [Int]) -> Bool {
  not game.snacks.is_empty()
    and picks.size == game.snacks[0].length
    and picks.all(column => 0 <= column < game.columns.size and game.columns[column].size > 0)
    and (every later in 0..picks.size {
      every earlier in 0..later { picks[earlier] != picks[later] }
    })
    and is_word(picks.map(column => game.columns[column][0].letter))
}

pub fn Game.refusal(self, picks: [Int]) -> Refusal? {
  claim (result is none) == is_bite(self, picks)

  snack = @snacks.first() else return :meal_is_over
  if not picks.all(column => @has_tooth(column)) { return :no_such_tooth }
  if has_repeat(picks) { return :tooth_used_twice }
  if picks.size != snack.length { return :wrong_length }
  if not is_word(@spelling(picks)) { return :not_a_word }
  none
}

fn has_repeat(picks: [Int]) -> Bool {
  for at, column in picks {
    if picks[..at].has(column) { return true }
  }

  false
}

// Eats the next snack, or fails with a Refusal.
pub fn Game.bite(edit self, picks: [Int]) {
  spec before = old self
  claim succeeds == is_bite(before, picks)
  claim if fails { identical(self, before) }
  claim if succeeds { @snacks == before.snacks[1..] }

  // Each tooth that's used loses one point, and the other columns stay as they were.
  claim @columns.size == before.columns.size
  claim if succeeds {
    every at, column in before.columns {
      if picks.has(at) { is_worn_once(column, @columns[at]) } else { @columns[at] == column }
    }
  }

  // The necklace gains just the teeth that were on their last point.
  claim if succeeds {
    @necklace
      == before.necklace + picks
        .filter(at => before.columns[at][0].wear == 1)
        .map(at => before.columns[at][0].letter)
  }

  // No tooth goes missing or comes from nowhere, and a word costs a point for each letter.
  claim tooth_count(self) == tooth_count(before)
  claim if succeeds {
    @columns.sum(total_wear) == before.columns.sum(total_wear) - picks.size
  }

  if @refusal(picks) is some(refusal) { fail refusal }
  for column in picks {
    if wear_front(edit @columns[column]) is some(letter) { @necklace.push(letter) }
  }

  _ = @snacks.remove(0)
}

spec fn tooth_count(game: Game) -> Int {
  game.columns.sum(column => column.size) + game.necklace.size
}
