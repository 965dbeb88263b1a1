// The observed map, laid out for the searches and for drawing simulated maps.

part pooling, proofs/grid, proofs/pooling

import ./discs { are_distinct_places }
import ./layout {
  cell_at, column_of, every_cell_has_a_place, join_rows, row_of, rows_add_up, rows_hold_their_cells,
  sum_in_any_order,
}
import ./tables { are_valid_counts, are_valid_tables, check_tables, events_in, max_events }
import ./tally { Tally, Total }
import ./weighing {
  Weighing, are_checked, are_placed, balances_periods, balances_places, placed_by_rows,
  signs_by_rows, weigh_by_period, weigh_by_place, weigh_by_totals, weigh_together,
}

// Which differences a scan takes as given, and so doesn't look for.
pub type AllowFor = nothing | places | periods | both

// Each list holds all of place 0's periods, then all of place 1's, and so on.
pub type Grid {
  pub readonly place_count: Size,
  pub readonly period_count: Size,
  pub readonly allow_for: AllowFor,
  pub readonly counts: List<Int>,
  // The levels as whole numbers, by which simulated events are scattered. Where a place or a period
  // keeps its total, its shares have a scale of their own. Under `:both` there are none, since
  // events are shuffled instead.
  pub readonly shares: List<Int>,
  // These are in proportion to the cells' expected events.
  pub readonly weights: List<i128>,
  pub readonly total: Total,
}
  claim @counts.size == @place_count * @period_count
  claim @weights.size == @counts.size and every weight in @weights { weight >= 0 }
  claim @total.events == @counts.sum() and @total.weight == @weights.sum()
  claim @total.events <= max_events
  claim @total.events == 0 or (@total.events > 0 and @total.weight > 0)
  claim if @allow_for is :both {
    @shares.is_empty() and every count in @counts { count >= 0 }
  } else {
    are_placed(@counts, @shares)
  }
  claim if @allow_for is :nothing {
    every cell, share in @shares { @weights[cell] == share }
  }

  // What's allowed for expects exactly the events that it has.
  claim if @allow_for is :places | :both {
    balances_places(@counts, @weights, @total.rate, @place_count, @period_count)
  }
  claim if @allow_for is :periods | :both {
    balances_periods(@counts, @weights, @total.rate, @place_count, @period_count)
  }

// What a place holds in the periods `start..end`, where the cells are the grid's counts or weights.
pub spec fn Grid.span_sum(self, cells: [Int], place: Int, start: Int, end: Int) -> Int {
  first = place * @period_count
  if 0 <= first + start <= first + end <= cells.size {
    cells[first + start..first + end].sum()
  } else {
    0
  }
}

// Whether the tally is that of these places, over the periods `start..end`.
pub spec fn Grid.has_tally(self, places: [Int], start: Int, end: Int, tally: Tally) -> Bool {
  tally.events == places.sum(place => @span_sum(@counts, place, start, end))
    and tally.weight == places.sum(place => @span_sum(@weights, place, start, end))
}

pub spec fn Grid.has_rows(self, counts: [List<Int>]) -> Bool {
  counts.size == @place_count and every place, row in counts {
    row == @counts[place * @period_count..(place + 1) * @period_count]
  }
}

// Under `:both` there are no levels.
pub fn Grid.new(counts: [List<Int>], levels: [List<F64>], allow_for: AllowFor = :nothing) -> Grid {
  require allow_for != :both or levels.is_empty()
  claim succeeds
    == if allow_for is :both { are_valid_counts(counts) } else { are_valid_tables(counts, levels) }

  claim if succeeds { result.total.events == counts.sum(row => row.sum()) }
  claim if succeeds { result.place_count == counts.size }
  claim if succeeds { counts.size > 0 and result.period_count == counts[0].size }
  claim if succeeds { result.has_rows(counts) and result.allow_for == allow_for }

  check_tables(counts, if allow_for is :both { none } else { levels })
  (place_count, period_count) = (counts.size, counts[0].size)
  flat_counts = join_rows(counts, period_count)
  flat_levels = join_rows(levels, period_count)
  proof joining_keeps_the_sum(counts, flat_counts, period_count)
  proof joining_keeps_the_checks(counts, levels, flat_counts, flat_levels, period_count)

  weighing = match allow_for {
    :nothing => weigh_together(flat_counts, flat_levels)
    :places => weigh_by_place(flat_counts, flat_levels, place_count, period_count)
    :periods => weigh_by_period(flat_counts, flat_levels, place_count, period_count)
    :both => weigh_by_totals(flat_counts, place_count, period_count)
  }

  Weighing { shares, weights, rate } = take weighing
  total = Total { events: flat_counts.sum(), weight: weights.sum(), rate }
  Grid { place_count, period_count, allow_for, counts: flat_counts, shares, weights, total }
}
