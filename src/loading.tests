fn table_of(rows: [(Millimetres, Kilograms)]) -> LoadingTable? {
  LoadingTable.of(rows.map(((draught, weight)) => Row { draught, weight }))
}

test "a table starts with the empty boat, and both of its columns rise" {
  expect table_of([(600, 0), (1_000, 200), (2_500, 900)])?.capacity() == 900
  expect table_of([]) is none and table_of([(600, 0)]) is none
  expect table_of([(600, 1), (1_000, 200)]) is none
  expect table_of([(600, 0), (600, 200)]) is none
  expect table_of([(600, 0), (1_000, 200), (1_200, 200)]) is none
  expect table_of([(600, 0), (2_500, 900), (1_000, 200)]) is none
}

test "a weight between two rows is rounded toward safety" {
  loading = table_of([(600, 0), (900, 1_000), (1_600, 3_000)]) else panic("that's a table")

  // A millimetre is 3 1/3 kg up to the second row, and 2 6/7 kg after it.
  expect loading.heaviest_within(601) == 3 and loading.lightest_reaching(601) == 4
  expect loading.heaviest_within(901) == 1_002 and loading.lightest_reaching(901) == 1_003
  expect loading.heaviest_within(900) == 1_000 and loading.lightest_reaching(900) == 1_000
  expect loading.draught_with(1_001) == (900, 901) and loading.draught_with(1_000) == (900, 900)
  expect loading.draught_with(0) == (600, 600) and loading.draught_with(3_000) == (1_600, 1_600)
}

test "the table is never extended past its ends" {
  loading = table_of([(600, 0), (1_600, 3_000)]) else panic("that's a table")
  expect loading.heaviest_within(599) is none and loading.heaviest_within(600) == 0
  expect loading.heaviest_within(9_000) == 3_000
  expect loading.lightest_reaching(-5) == 0 and loading.lightest_reaching(600) == 0
  expect loading.lightest_reaching(1_600) == 3_000 and loading.lightest_reaching(1_601) is none
}

test "a draught gives a weight that's rounded down, from the first row to the last" {
  loading = table_of([(600, 0), (900, 1_000), (1_600, 3_000)]) else panic("that's a table")
  expect loading.weight_at(599) is none and loading.weight_at(600) == 0
  expect loading.weight_at(602) == 6 and loading.weight_at(900) == 1_000
  expect loading.weight_at(901) == 1_002
  expect loading.weight_at(1_600) == 3_000 and loading.weight_at(1_601) is none
}

test "a draught gives a weight on the steepest table, the flattest and the largest" {
  expect table_of([(0, 0), (1, 100_000_000)])?.weight_at(1) == 100_000_000
  expect table_of([(0, 0), (1_000_000, 1)])?.weight_at(999_999) == 0
  expect table_of([(0, 0), (1_000_000, 100_000_000)])?.weight_at(999_999) == 99_999_900
}
