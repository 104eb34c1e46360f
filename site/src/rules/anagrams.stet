// Finds a word from its letters in any order, for the searches that try thousands of jaws.
import ./words { everyday_words, other_words }

// A word's key is the product of a prime for each letter, so only anagrams share one.
pub type Key = Int

pub type Vocabulary = everyday | whole

const primes = [
  5, 71, 37, 29, 2, 53, 59, 19, 11, 83, 79, 31, 43, 13, 7, 67, 97, 23, 17, 3, 41, 73, 47, 89, 61,
  101,
]

// Each key leads to the position of its first word, counting the everyday ones first.
const positions: Map<Key, Int> = index_words()

fn index_words() -> Map<Key, Int> {
  var found = Map<Key, Int>()
  for at, word in everyday_words + other_words { _ = found.get_or_insert(key_of(word), at) }
  found
}

pub fn with_letter(key: Key, letter: u8) -> Key { key * primes[letter - 'A'] }

pub fn key_of(letters: [u8]) -> Key {
  var key = 1
  for letter in letters { key = with_letter(key, letter) }
  key
}

pub fn Vocabulary.has_word(self, key: Key) -> Bool {
  at = positions.get(key) else return false
  self == :whole or at < everyday_words.size
}

// Gives an everyday word if there is one.
pub fn word_for(key: Key) -> Text? {
  at = try positions.get(key)
  if at < everyday_words.size { everyday_words[at] } else { other_words[at - everyday_words.size] }
}
