test "pairing frees the former partners of both sides" {
  var matching = Matching.new(2, 3)
  matching.pair(0, 0)
  matching.pair(1, 2)
  expect matching.size == 2

  matching.pair(0, 2)
  expect matching.size == 1
  expect matching.column_of == [some(2), none]
  expect matching.row_of == [none, none, some(0)]
}

test "pairing the same two again changes nothing" {
  var matching = Matching.new(1, 1)
  matching.pair(0, 0)
  matching.pair(0, 0)
  expect matching.size == 1 and matching.column_of[0] == 0 and matching.row_of[0] == 0
}
