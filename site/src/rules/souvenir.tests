import ./helpers { first_lagoon, first_lagoon_after }

fn finish(words: Str, with_hint: Bool = false) -> Souvenir {
  souvenir_of(first_lagoon_after(words, with_hint: with_hint)) else panic("the meal isn't finished")
}

expect souvenir_of(first_lagoon()) is none
expect finish("LAD LAD DRAW REED").words == ["LAD", "LAD", "DRAW", "REED"]
expect finish("LAD LAD DRAW REED").pearls() == 3
expect finish("LAD LAD DRAW REED", with_hint: true).pearls() == 2
expect finish("LAD LAD DARE REED").pearls() == 2
expect finish("LAD LAD DARE REED", with_hint: true).pearls() == 1

test "a meal's necklace is only replaced by a better one" {
  (plain, best) = (finish("LAD LAD DARE REED"), finish("LAD LAD DRAW REED"))
  var collection = Collection {}
  collection.keep(plain)
  collection.keep(best)
  collection.keep(plain)
  expect collection.souvenirs == [best]
}

test "of two necklaces with the same pearls, the longer is kept, or else the earlier" {
  first = finish("LAD LAD DRAW REED")
  as_long = Souvenir { ..first, necklace: first.necklace.reversed() }
  longer = Souvenir { ..first, necklace: first.necklace + first.necklace }
  var collection = Collection { souvenirs: [first] }
  collection.keep(as_long)
  collection.keep(Souvenir { ..longer, is_unaided: false })
  expect collection.souvenirs == [first]
  collection.keep(longer)
  expect collection.souvenirs == [longer]
}

test "a necklace is the one that's kept only if its card is the same, words and all" {
  first = finish("LAD LAD DRAW REED")
  var collection = Collection()
  collection.keep(Souvenir { ..first, name: MealName { waters: :reef, number: 1 } })
  expect not collection.has_another(first)
  collection.keep(first)
  expect not collection.has_another(finish("LAD LAD DRAW REED"))
  expect collection.has_another(Souvenir { ..first, words: ["LAD", "LAD", "DRAW", "DEER"] })
  expect collection.has_another(finish("LAD LAD DRAW REED", with_hint: true))
}

test "the next meal is the first that has no necklace" {
  first = finish("LAD LAD DRAW REED")
  third = Souvenir { ..first, name: MealName { waters: :lagoon, number: 3 } }
  collection = Collection { souvenirs: [third, first] }
  expect collection.next_in(:lagoon).number == 2 and collection.next_in(:reef).number == 1
}
