// A light copy of a game, in which a search can make a bite and take it back cheaply.
import ./anagrams { Key, Vocabulary, with_letter, word_for }
import ./game { Game, Picks }
import ./teeth { Column, is_gold }

// A set of columns, with a bit for each, and the key of their front letters. The order of a word's
// letters makes no difference to the jaw that it leaves.
pub data Choice { columns: Int, key: Key }

// A column, written out with a letter for each use that it has left.
type Track { letters: List<u8>, uses_to_shed_gold: Int, used: Int = 0 }

fn track_of(column: Column) -> Track {
  letters = column.flat_map(tooth => List.filled(tooth.wear, u8(tooth.letter)))
  last_gold = letters.find_last_where(letter => is_gold(letter)) else -1
  Track { letters, uses_to_shed_gold: last_gold + 1 }
}

pub type Sketch { tracks: List<Track>, lengths: List<Int>, vocabulary: Vocabulary, eaten: Int = 0 }

pub fn Sketch.new(game: Game, vocabulary: Vocabulary) -> Sketch {
  lengths: List<Int> = game.snacks.map(snack => snack.length)
  Sketch { tracks: game.columns.map(track_of), lengths, vocabulary }
}

pub fn Sketch.is_finished(self) -> Bool { @eaten == @lengths.size }

// A column is used at most once for each snack.
pub fn Sketch.has_time_for_gold(self) -> Bool {
  @tracks.all(track => track.uses_to_shed_gold - track.used <= @lengths.size - @eaten)
}

// A different number for each state that this sketch can reach.
pub fn Sketch.fingerprint(self) -> Int {
  var number = 0
  for track in @tracks { number = number * (track.letters.size + 1) + track.used }
  number
}

// Every set of front teeth that makes a word for the next snack.
pub fn Sketch.choices(self) -> List<Choice> {
  var found = List<Choice>()
  @gather(Choice { columns: 0, key: 1 }, 0, @lengths[@eaten], edit found)
  found
}

fn Sketch.gather(self, so_far: Choice, from: Int, missing: Int, edit found: List<Choice>) {
  if missing == 0 {
    if @vocabulary.has_word(so_far.key) { found.push(so_far) }
    return
  }

  for column in from..=@tracks.size - missing {
    letter = @front_letter(column) else continue
    longer = Choice {
      columns: so_far.columns | (1 << column),
      key: with_letter(so_far.key, letter),
    }

    @gather(longer, column + 1, missing - 1, edit found)
  }
}

fn Sketch.front_letter(self, column: Int) -> u8? {
  @tracks[column].letters.get(@tracks[column].used)
}

pub fn Sketch.bite(edit self, choice: Choice) { @advance(choice, 1) }
pub fn Sketch.take_back(edit self, choice: Choice) { @advance(choice, -1) }

fn Sketch.advance(edit self, choice: Choice, step: Int) {
  for column in 0..@tracks.size {
    if choice.has(column) { @tracks[column].used += step }
  }

  @eaten += step
}

fn Choice.has(self, column: Int) -> Bool { (@columns & (1 << column)) != 0 }

// Puts a choice's columns in the order of a word.
pub fn Sketch.spell(self, choice: Choice) -> Picks {
  word = word_for(choice.key) else panic("a choice always makes a word")
  var picks = Picks()
  for letter in word.bytes {
    for column in 0..@tracks.size {
      if choice.has(column) and not picks.has(column) and @front_letter(column) == letter {
        picks.push(column)
        break
      }
    }
  }

  picks
}
