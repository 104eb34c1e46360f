expect ["COD", "BITE", "SHARK", "TEETH", "MINNOW", "BITES", "WORE", "CHEWED"].all(w => is_word(w))
expect not ["", "A", "SHRK", "shark", "SHARKY", "NECKLACE"].any(w => is_word(w))

expect ["MALE", "MALES", "BEINGS", "THREES", "RASHES", "WOWED", "GAY", "AGEING"].all(
  w => is_word(w)
)

expect ["COD", "BITE", "SHARK"].all(w => is_everyday(w))
expect not ["", "BITES", "EYED", "SHRK"].any(w => is_everyday(w))

// Those of these words that the shark would refuse.
fn unknown(words: Str) -> List<Text> { read_words(words).filter(word => not is_word(word)) }

expect unknown("anon aqua asides dues dug fro orc rapids safes sores tights") == []
expect unknown("slays hanged daunts droves ravel rosin urine pygmy snatch booby") == []

expect read_words(
  "finded omited abeted abuted avered emited baches heros incase selfs slitty lascar"
).filter(word => is_word(word)) == []

test "every word is listed once, and is three to six capital letters" {
  expect all_words.size == everyday_words.size + other_words.size
  for word in all_words {
    expect 3 <= word.size <= 6 and word.bytes.all(letter => letter is 'A'..='Z')
  }
}

test "there are plenty of everyday words of each length" {
  length = each(3..=6)
  expect everyday_words.count(word => word.size == length) >= 300
}

test "an everyday word that takes -ES has that form too" {
  takes_none = ["EACH", "LESS", "MUCH", "SUCH"]
  missing = everyday_words.filter(word => {
    ["SS", "SH", "CH", "X"].any(ending => word.ends_with(ending))
      and word.size <= 4
      and not takes_none.has(word)
      and not is_word("{word}ES")
  })

  expect missing.is_empty()
}

test "no slur or obscenity is a word, and nor is its plural" {
  forms =
    coarse_words.flat_map(word => [word, if word.ends_with("S") { "{word}ES" } else { "{word}S" }])
  expect forms.filter(form => is_word(form)) == []
  expect not all_words.any(word => is_coarse(word))
}
