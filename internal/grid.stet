// The caller's counts and expected levels, checked and laid out for the search.

part proofs/grid

import ./discs { are_distinct_places }
import ./layout {
  cell_at, column_of, every_cell_has_a_place, is_pooled, pool_rows, rows_hold_their_cells, row_of,
  sum_by_index, sum_in_any_order,
}
import ./problem { Cell, Problem }
import ./tally { Tally, Total }
import ./weighing {
  Weighing, are_checked, are_placed, balances_periods, balances_places, pooling_keeps_events_placed,
  pooling_keeps_the_balance, weigh_by_period, weigh_by_place, weigh_by_totals, weigh_together,
}

// Floats hold every whole number up to here.
pub const max_events = 1 << 53

// Which differences a scan takes as given, and so doesn't look for.
pub type AllowFor = nothing | places | periods | both

// Each list holds all of place 0's periods, then all of place 1's, and so on.
pub type Grid {
  pub readonly place_count: Size,
  pub readonly period_count: Size,
  pub readonly allow_for: AllowFor,
  pub readonly counts: List<Int>,
  // The levels as whole numbers, by which simulated events are scattered. Where a place or a period
  // keeps its total, its shares have a scale of their own. Under `:both`, they're all 1.
  pub readonly shares: List<Int>,
  // These are in proportion to the cells' expected events.
  pub readonly weights: List<i128>,
  pub readonly total: Total,
}
  claim @counts.size == @place_count * @period_count
  claim @weights.size == @counts.size and every weight in @weights { weight >= 0 }
  claim @total.events == @counts.sum() and @total.weight == @weights.sum()
  claim @total.events <= max_events
  claim @total.events == 0 or (@total.events > 0 and @total.weight > 0)
  claim are_placed(@counts, @shares)
  claim if @allow_for is :nothing {
    every cell, share in @shares { @weights[cell] == share }
  }
  claim if @allow_for is :both {
    every share in @shares { share == 1 }
  }

  // What's allowed for expects exactly the events that it has.
  claim if @allow_for is :places | :both {
    balances_places(@counts, @weights, @total.rate, @place_count, @period_count)
  }
  claim if @allow_for is :periods | :both {
    balances_periods(@counts, @weights, @total.rate, @place_count, @period_count)
  }

// What a place holds in the periods `start..end`, where the cells are the grid's counts or weights.
pub spec fn Grid.span_sum(self, cells: [Int], place: Int, start: Int, end: Int) -> Int {
  first = place * @period_count
  if 0 <= first + start <= first + end <= cells.size {
    cells[first + start..first + end].sum()
  } else {
    0
  }
}

// Whether the tally is that of these places, over the periods `start..end`.
pub spec fn Grid.has_tally(self, places: [Int], start: Int, end: Int, tally: Tally) -> Bool {
  tally.events == places.sum(place => @span_sum(@counts, place, start, end))
    and tally.weight == places.sum(place => @span_sum(@weights, place, start, end))
}

pub spec fn Grid.has_rows(self, counts: [List<Int>]) -> Bool {
  counts.size == @place_count and every place, row in counts {
    row == @counts[place * @period_count..(place + 1) * @period_count]
  }
}

// The events at these places in the periods `start..end`, going by the caller's own table.
pub spec fn events_in(counts: [List<Int>], places: [Int], start: Int, end: Int) -> Int {
  places.sum(place => {
    if counts.get(place) is some(row) and 0 <= start <= end <= row.size {
      row[start..end].sum()
    } else {
      0
    }
  })
}

pub spec fn are_valid_tables(counts: [List<Int>], expected: [List<F64>]) -> Bool {
  counts.size > 0
    and counts[0].size > 0
    and expected.size == counts.size
    and (every place, row in counts {
      row.size == counts[0].size and is_valid_row(row, expected[place])
    })
    and counts.sum(row => row.sum()) <= 1 << 53
}

// What's asked of the counts when there are no levels.
pub spec fn are_valid_counts(counts: [List<Int>]) -> Bool {
  counts.size > 0
    and counts[0].size > 0
    and (every row in counts {
      row.size == counts[0].size and every count in row { count >= 0 }
    })
    and counts.sum(row => row.sum()) <= 1 << 53
}

// Stands in for the levels under `:both`, so that the counts get the same checks.
pub fn even_levels(counts: [List<Int>]) -> List<List<F64>> {
  claim are_valid_tables(counts, result) == are_valid_counts(counts)

  counts.map(row => List.filled(row.size, 1.0))
}

spec fn is_valid_row(counts: [Int], levels: [F64]) -> Bool {
  levels.size == counts.size and every period, count in counts {
    count >= 0 and 0.0 <= levels[period] < F64.infinity() and (count == 0 or levels[period] > 0.0)
  }
}

pub fn Grid.new(
  counts: [List<Int>],
  expected: [List<F64>],
  allow_for: AllowFor = :nothing,
) -> Grid {
  claim succeeds == are_valid_tables(counts, expected)
  claim if succeeds { result.total.events == counts.sum(row => row.sum()) }
  claim if succeeds { result.place_count == counts.size }
  claim if succeeds { counts.size > 0 and result.period_count == counts[0].size }
  claim if succeeds { result.has_rows(counts) and result.allow_for == allow_for }

  period_count = counts.first()?.size else 0
  if expected.size != counts.size
      or counts.any(row => row.size != period_count)
      or expected.any(row => row.size != period_count) {
    fail Problem.uneven_tables
  }

  if period_count == 0 { fail Problem.empty_map }

  var flat_counts = List<Int>(), levels = List<F64>(), events = 0
  for place, row in counts {
    invariant events == flat_counts.sum() and events == counts[..place].sum(done => done.sum())
    invariant levels.size == flat_counts.size and events <= max_events
    invariant flat_counts.size == place * period_count
    invariant are_checked(flat_counts, levels)

    for period, count in row {
      invariant is_valid_row(row[..period], expected[place][..period])
      invariant events == flat_counts.sum()
      invariant are_checked(flat_counts, levels)

      level = expected[place][period]
      check_cell(Cell { place, period }, count, level)
      if count > max_events - events {
        proof a_part_is_at_most_the_whole(counts, expected, place, period)
        fail Problem.too_many_events
      }

      events += count
      flat_counts.push(count)
      levels.push(level)
    }
  }

  place_count = counts.size
  weighing = match allow_for {
    :nothing => weigh_together(flat_counts, levels)
    :places => weigh_by_place(flat_counts, levels, place_count, period_count)
    :periods => weigh_by_period(flat_counts, levels, place_count, period_count)
    :both => weigh_by_totals(flat_counts, place_count, period_count)
  }

  Weighing { shares, weights, rate } = take weighing
  total = Total { events, weight: weights.sum(), rate }
  Grid { place_count, period_count, allow_for, counts: flat_counts, shares, weights, total }
}

// The same map with its first `early` periods added into one. Chance puts events in the later
// periods just as it does on the whole map.
pub fn Grid.pooled(self, early: Size) -> Grid {
  require 1 <= early <= @period_count
  claim result.is_pooling_of(self, early)

  (height, width) = (@place_count, @period_count)
  counts = pool_rows(@counts, height, width, early, cells => cells.sum())
  weights = pool_rows(@weights, height, width, early, cells => cells.sum())
  prove is_pooled(counts, @counts, height, width, early)
  prove is_pooled(weights, @weights, height, width, early)
  shares = @pooled_shares(early)

  proof pooling_keeps_the_weighing(self, counts, shares, weights, early)
  Grid {
    place_count: height,
    period_count: width - early + 1,
    allow_for: @allow_for,
    counts,
    shares,
    weights,
    total: @total,
  }
}

fn Grid.pooled_shares(self, early: Size) -> List<Int> {
  proved require 1 <= early <= @period_count
  claim @pools_shares_into(result, early)

  match @allow_for {
    :nothing | :places => pool_rows(@shares, @place_count, @period_count, early, each => each.sum())

    // These can't be added, as each period's have their own scale. But the periods keep their
    // totals, so where the early events land makes no difference to the later ones.
    :periods | :both => pool_rows(@shares, @place_count, @period_count, early, _ => 1)
  }
}

// Whether this is the whole map, with its first `early` periods added into one.
pub spec fn Grid.is_pooling_of(self, whole: Grid, early: Int) -> Bool {
  @place_count == whole.place_count
    and @period_count == whole.period_count - early + 1
    and @allow_for == whole.allow_for
    and @total == whole.total
    and is_pooled(@counts, whole.counts, whole.place_count, whole.period_count, early)
    and is_pooled(@weights, whole.weights, whole.place_count, whole.period_count, early)
    and whole.pools_shares_into(@shares, early)
}

fn check_cell(cell: Cell, count: Int, level: F64) {
  if count < 0 { fail Problem.negative_count(cell) }
  if not level.is_finite() or level < 0.0 { fail Problem.bad_expected_level(cell) }

  // Such a cell would have an infinite score, and no simulated map could put an event there.
  if count > 0 and level == 0.0 { fail Problem.unexpected_events(cell) }
}
