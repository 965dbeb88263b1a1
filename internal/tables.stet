// Checks the caller's tables of counts and levels, which have a row for each place.

import ./problem { Cell, Problem }

// Floats hold every whole number up to here.
pub const max_events = 1 << 53

// Fails with the first thing that's wrong, going by place and then by period.
pub fn check_tables(counts: [List<Int>], levels: [List<F64>]?) {
  claim succeeds
    == if levels is some(given) {
      are_valid_tables(counts, given)
    } else {
      are_valid_counts(counts)
    }

  period_count = counts.first()?.size else 0
  if not has_shape(counts, counts.size, period_count)
      or (levels is some(given) and not has_shape(given, counts.size, period_count)) {
    fail Problem.uneven_tables
  }

  if period_count == 0 { fail Problem.empty_map }

  var events = 0
  for place, row in counts {
    invariant events == counts[..place].sum(done => done.sum()) and events <= max_events

    for period, count in row {
      invariant events == counts[..place].sum(done => done.sum()) + row[..period].sum()
      invariant if levels is some(given) { is_valid_row(row[..period], given[place][..period]) }

      cell = Cell { place, period }
      if count < 0 { fail Problem.negative_count(cell) }
      if levels is some(given) { check_level(cell, count, given[place][period]) }
      if count > max_events - events { fail Problem.too_many_events }

      events += count
    }
  }
}

fn has_shape<T>(rows: [List<T>], place_count: Size, period_count: Size) -> Bool {
  rows.size == place_count and rows.all(row => row.size == period_count)
}

fn check_level(cell: Cell, count: Int, level: F64) {
  if not level.is_finite() or level < 0.0 { fail Problem.bad_expected_level(cell) }

  // Such a cell would have an infinite score, and no simulated map could put an event there.
  if count > 0 and level == 0.0 { fail Problem.unexpected_events(cell) }
}

pub spec fn are_valid_tables(counts: [List<Int>], levels: [List<F64>]) -> Bool {
  counts.size > 0
    and counts[0].size > 0
    and levels.size == counts.size
    and (every place, row in counts {
      row.size == counts[0].size and is_valid_row(row, levels[place])
    })
    and counts.sum(row => row.sum()) <= 1 << 53
}

// What's asked of the counts when there are no levels.
pub spec fn are_valid_counts(counts: [List<Int>]) -> Bool {
  counts.size > 0
    and counts[0].size > 0
    and (every row in counts {
      row.size == counts[0].size and every count in row { count >= 0 }
    })
    and counts.sum(row => row.sum()) <= 1 << 53
}

spec fn is_valid_row(counts: [Int], levels: [F64]) -> Bool {
  levels.size == counts.size and every period, count in counts {
    count >= 0 and 0.0 <= levels[period] < F64.infinity() and (count == 0 or levels[period] > 0.0)
  }
}

// The events at these places in the periods `start..end`, going by the caller's own table.
pub spec fn events_in(counts: [List<Int>], places: [Int], start: Int, end: Int) -> Int {
  places.sum(place => {
    if counts.get(place) is some(row) and 0 <= start <= end <= row.size {
      row[start..end].sum()
    } else {
      0
    }
  })
}
