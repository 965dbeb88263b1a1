// Lemmas about the caller's tables, and how the grid lays them out.

part of grid

proof fn a_part_is_at_most_the_whole(
  counts: [List<Int>],
  expected: [List<F64>],
  place: Int,
  period: Int,
) {
  require 0 <= place < counts.size, 0 <= period < counts[place].size
  claim if are_valid_tables(counts, expected) {
    counts[..place].sum(row => row.sum()) + counts[place][..period + 1].sum() <= 1 << 53
  }
}

pub proof fn rows_hold_the_tally(
  counts: [List<Int>],
  grid: Grid,
  places: [Int],
  start: Int,
  end: Int,
  tally: Tally,
) {
  require grid.has_rows(counts),
    grid.has_tally(places, start, end, tally),
    0 <= start <= end <= grid.period_count
  require every place in places { 0 <= place < grid.place_count }
  claim tally.events == events_in(counts, places, start, end)
}
