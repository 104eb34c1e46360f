// The built-in words, in capitals.

const everyday_file: [u8] = embed "words/everyday.txt"
const other_file: [u8] = embed "words/other.txt"

// Meals are planned with these, so nobody has to know a rare word to finish one.
pub const everyday_words: List<Text> = read_words(everyday_file)

// These are accepted too. They're plurals, other endings and rarer words.
pub const other_words: List<Text> = read_words(other_file)

const everyday_set: Set<Text> = Set.of(everyday_words)
const all_words: Set<Text> = Set.of(everyday_words + other_words)

fn read_words(file: [u8]) -> List<Text> {
  file.words().list().map(word => word.upper_ascii().utf8_lossy())
}

pub fn is_word(letters: [u8]) -> Bool { all_words.has(letters.utf8_lossy()) }

pub fn is_everyday(letters: [u8]) -> Bool { everyday_set.has(letters.utf8_lossy()) }
