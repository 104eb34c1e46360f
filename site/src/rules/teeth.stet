// One column of teeth, and how it wears.

pub const most_wear = 3

pub type Letter = u8 where 'A' <= it <= 'Z'

// How many more bites a tooth has in it. A tooth with none left has dropped, so it's never 0.
pub type Wear = Int where 1 <= it <= most_wear

pub data Tooth { letter: Letter, wear: Wear }

// The front tooth comes first, and then its spares in the order that they'll move up.
pub type Column = List<Tooth>

// The awkward letters are gold, which makes them worth wearing out.
pub fn is_gold(letter: Letter) -> Bool {
  claim result == "FJKQVWXZ".bytes.has(letter)

  letter is 'F' | 'J' | 'K' | 'Q' | 'V' | 'W' | 'X' | 'Z'
}

// The rule of wear: the front tooth loses one point, and if that was its last, the rest move up.
pub spec fn is_worn_once(before: [Tooth], after: [Tooth]) -> Bool {
  front = before.first() else return false
  if front.wear == 1 { return after == before[1..] }

  after.size == before.size
    and after[0].letter == front.letter
    and after[0].wear == front.wear - 1
    and after[1..] == before[1..]
}

pub spec fn total_wear(column: [Tooth]) -> Int { column.sum(tooth => tooth.wear) }

// Uses the front tooth once. Returns its letter if it dropped.
pub fn wear_front(edit column: Column) -> Letter? {
  require not column.is_empty()
  spec front = old column[0]
  claim is_worn_once(old column, column)
  claim total_wear(column) == total_wear(old column) - 1
  claim result == if front.wear == 1 { some(front.letter) } else { none }

  if column[0].wear == 1 { return column.remove(0).letter }
  column[0].wear -= 1
  none
}
