// The built-in words, in capitals.
import ./teeth { Letter }

const everyday_file: [u8] = embed "words/everyday.txt"
const other_file: [u8] = embed "words/other.txt"
const coarse_file: [u8] = embed "words/coarse.txt"

// Meals are planned with these, so nobody has to know a rare word to finish one.
pub const everyday_words: List<Text> = read_words(everyday_file)

// These are accepted too. They're plurals, other endings and rarer words.
pub const other_words: List<Text> = read_words(other_file)

// Each of these could be taken for a slur or an obscenity when it stands alone, as it does in a
// hint or on a card, even if it has a harmless meaning too.
pub const coarse_words: List<Text> = read_words(coarse_file)

const everyday_set: Set<Text> = Set.of(everyday_words)
const all_words: Set<Text> = Set.of(everyday_words + other_words)
const coarse_forms: Set<Text> = Set.of(coarse_words + coarse_words.map(word => plural_of(word)))

pub fn read_words(file: [u8]) -> List<Text> {
  file.words().list().map(word => word.upper_ascii().utf8_lossy())
}

pub fn is_word(letters: [u8]) -> Bool { all_words.has(letters.utf8_lossy()) }

pub fn is_everyday(letters: [u8]) -> Bool { everyday_set.has(letters.utf8_lossy()) }

// Whether these letters are a coarse word or its plural.
pub fn is_coarse(letters: [u8]) -> Bool { coarse_forms.has(letters.utf8_lossy()) }

// No plural in -IES is short enough to spell.
fn plural_of(word: Str) -> Text {
  if ["S", "Z", "CH"].any(ending => word.ends_with(ending)) { "{word}ES" } else { "{word}S" }
}

// The coarse words that neighboring letters spell, from left to right.
pub fn coarse_words_in(letters: [Letter]) -> List<Text> {
  row = letters.map(letter => u8(letter))
  coarse_words.filter(word => row.contains(word))
}
