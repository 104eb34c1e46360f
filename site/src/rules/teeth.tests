test "a tooth wears a point at a time, and then its spare moves up unworn" {
  var column: Column = [Tooth { letter: 'Q', wear: 2 }, Tooth { letter: 'E', wear: 3 }]
  expect wear_front(edit column) is none
  expect column == [Tooth { letter: 'Q', wear: 1 }, Tooth { letter: 'E', wear: 3 }]
  expect wear_front(edit column) == 'Q'
  expect column == [Tooth { letter: 'E', wear: 3 }]
}

test "the last tooth of a column leaves a gap" {
  var column: Column = [Tooth { letter: 'A', wear: 1 }]
  expect wear_front(edit column) == 'A'
  expect column.is_empty()
}

expect is_gold('Q') and not is_gold('E')
