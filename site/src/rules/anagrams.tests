expect word_for(key_of("KRAHS")) == "SHARK"
expect word_for(key_of("QQQ")) is none

// ARTS and RATS are listed too, but aren't everyday words.
expect word_for(key_of("TSAR")) == "STAR"

expect Vocabulary.whole.has_word(key_of("ADZE"))
  and not Vocabulary.everyday.has_word(key_of("ADZE"))

test "every word's key leads to a word with the same letters" {
  for word in everyday_words + other_words {
    expect word_for(key_of(word))?.bytes.sorted() == word.bytes.sorted()
  }
}
