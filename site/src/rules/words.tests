expect ["COD", "BITE", "SHARK", "TEETH", "MINNOW", "BITES", "WORE", "CHEWED"].all(w => is_word(w))
expect not ["", "A", "SHRK", "shark", "SHARKY", "NECKLACE"].any(w => is_word(w))

expect ["MALE", "MALES", "BEINGS", "THREES", "RASHES", "WOWED", "GAY", "AGEING"].all(
  w => is_word(w)
)

test "every word is listed once, and is three to six capital letters" {
  expect all_words.size == everyday_words.size + other_words.size
  for word in all_words {
    expect 3 <= word.size <= 6 and word.bytes.all(letter => letter is 'A'..='Z')
  }
}

test "there are plenty of everyday words of each length" {
  length = each(3..=6)
  expect everyday_words.count(word => word.size == length) >= 300
}
