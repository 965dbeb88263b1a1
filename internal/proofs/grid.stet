// Lemmas about the caller's tables, and how the grid lays them out.

part of grid

proof fn joining_keeps_the_sum(counts: [List<Int>], cells: [Int], width: Int) {
  require width >= 0, cells.size == counts.size * width
  require every place, row in counts { row == cells[place * width..(place + 1) * width] }
  claim cells.sum() == counts.sum(row => row.sum())

  if counts.size > 0 {
    joining_keeps_the_sum(counts[..counts.size - 1], cells[..cells.size - width], width)
  }
}

proof fn joining_keeps_the_checks(
  counts: [List<Int>],
  levels: [List<F64>],
  flat_counts: [Int],
  flat_levels: [F64],
  width: Int,
) {
  require width > 0,
    flat_counts.size == counts.size * width,
    flat_levels.size == levels.size * width
  require every place, row in counts { row == flat_counts[place * width..(place + 1) * width] }
  require every place, row in levels {
    identical(flat_levels[place * width..(place + 1) * width], row[..])
  }

  claim if are_valid_counts(counts) {
    every count in flat_counts { count >= 0 }
  }

  claim if are_valid_tables(counts, levels) { are_checked(flat_counts, flat_levels) }

  prove every cell, count in flat_counts { count == counts[cell / width][cell % width] }
}

pub proof fn rows_hold_the_tally(
  counts: [List<Int>],
  grid: Grid,
  places: [Int],
  start: Int,
  end: Int,
  tally: Tally,
) {
  require grid.has_rows(counts),
    grid.has_tally(places, start, end, tally),
    0 <= start <= end <= grid.period_count
  require every place in places { 0 <= place < grid.place_count }
  claim tally.events == events_in(counts, places, start, end)
}

pub proof fn whole_places_are_even(grid: Grid, places: [Int], start: Int, end: Int, tally: Tally) {
  require grid.has_tally(places, start, end, tally), 0 <= start <= end <= grid.period_count
  require every place in places { 0 <= place < grid.place_count }
  claim if grid.allow_for is :places | :both and end - start == grid.period_count {
    grid.total.is_even(tally)
  }

  if grid.allow_for is :places | :both and end - start == grid.period_count {
    prove every place in places {
      grid.span_sum(grid.counts, place, start, end)
          == row_of(grid.counts, place, grid.period_count).sum()
        and grid.span_sum(grid.weights, place, start, end)
          == row_of(grid.weights, place, grid.period_count).sum()
    }

    sum_scaled(
      places,
      grid.total.rate.weight,
      place => grid.span_sum(grid.counts, place, start, end),
      place => grid.span_sum(grid.weights, place, start, end),
    )
  }
}

pub proof fn whole_periods_are_even(grid: Grid, places: [Int], start: Int, end: Int, tally: Tally) {
  spec height = grid.place_count
  spec width = grid.period_count

  require grid.has_tally(places, start, end, tally), 0 <= start <= end <= width
  require are_distinct_places(places, height)

  claim if grid.allow_for is :periods | :both and places.size >= height {
    grid.total.is_even(tally)
  }

  if grid.allow_for is :periods | :both and places.size >= height {
    // Both halves of the tally are sums of whole columns, and each column balances.
    all_places_hold_the_columns(grid, grid.counts, places, start, end)
    all_places_hold_the_columns(grid, grid.weights, places, start, end)
    sum_scaled(
      range_list(start, end),
      grid.total.rate.weight,
      period => column_of(grid.counts, period, height, width).sum(),
      period => column_of(grid.weights, period, height, width).sum(),
    )
  }
}

proof fn all_places_hold_the_columns(
  grid: Grid,
  cells: [Int],
  places: [Int],
  start: Int,
  end: Int,
) {
  spec height = grid.place_count
  spec width = grid.period_count

  require cells.size == height * width, 0 <= start <= end <= width
  require are_distinct_places(places, height), places.size >= height

  claim places.sum(place => grid.span_sum(cells, place, start, end))
    == range_list(start, end).sum(period => column_of(cells, period, height, width).sum())

  sum_in_any_order(places, height, place => grid.span_sum(cells, place, start, end))

  // Each place's sum is one of single cells, which can then be added by period instead.
  prove every place in 0..height {
    grid.span_sum(cells, place, start, end)
      == range_list(start, end).sum(period => cell_at(cells, place, period, width))
  }

  sum_by_rows_or_columns(
    range_list(0, height),
    range_list(start, end),
    (place, period) => cell_at(cells, place, period, width),
    place => grid.span_sum(cells, place, start, end),
    period => column_of(cells, period, height, width).sum(),
  )
}
