fn table_of(rows: [(Millimetres, Kilograms)]) -> LoadingTable? {
  LoadingTable.of(rows.map(((draught, weight)) => Row { draught, weight }))
}

test "a table starts with the empty boat, and both of its columns rise" {
  expect table_of([(600, 0), (1_000, 200), (2_500, 900)])?.capacity() == 900
  expect table_of([]) is none and table_of([(600, 0)]) is none
  expect table_of([(600, 1), (1_000, 200)]) is none
  expect table_of([(600, 0), (600, 200)]) is none
  expect table_of([(600, 0), (1_000, 200), (1_200, 200)]) is none
  expect table_of([(600, 0), (2_500, 900), (1_000, 200)]) is none
}
