// Lemmas about the running totals that the search keeps.

part of strongest

proof fn span_sums_subtract(grid: Grid, cells: [Int], places: [Int], start: Int, end: Int) {
  require cells.size == grid.place_count * grid.period_count, 0 <= start <= end <= grid.period_count
  require every place in places { 0 <= place < grid.place_count }
  claim places.sum(place => grid.span_sum(cells, place, start, end))
    == places.sum(place => grid.span_sum(cells, place, 0, end))
      - places.sum(place => grid.span_sum(cells, place, 0, start))

  prove every place in places {
    grid.span_sum(cells, place, start, end)
      == grid.span_sum(cells, place, 0, end) - grid.span_sum(cells, place, 0, start)
  }
}
