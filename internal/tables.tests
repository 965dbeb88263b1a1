test "tables of the wrong shape are refused" {
  expect check_tables([], []) fails :empty_map
  expect check_tables([[]], [[]]) fails :empty_map
  expect check_tables([[1]], []) fails :uneven_tables
  expect check_tables([[1], [1, 2]], [[1.0], [1.0]]) fails :uneven_tables
  expect check_tables([[1], [1]], [[1.0], [1.0, 2.0]]) fails :uneven_tables
}

test "a bad cell is refused by name" {
  level = each(-1.0, F64.nan(), F64.infinity())
  expect check_tables([[0, 0]], [[1.0, level]]) fails :bad_expected_level(Cell {
    place: 0,
    period: 1,
  })

  expect check_tables([[0], [-1]], [[1.0], [1.0]]) fails :negative_count(Cell {
    place: 1,
    period: 0,
  })

  expect check_tables([[0, 1]], [[1.0, 0.0]]) fails :unexpected_events(Cell { place: 0, period: 1 })
}
