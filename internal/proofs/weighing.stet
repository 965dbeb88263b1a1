// What a weighing has to be, and the lemmas that take it from rows or columns to the whole map.

part of weighing

pub spec fn are_checked(counts: [Int], levels: [F64]) -> Bool {
  levels.size == counts.size
    and every cell, count in counts { count == 0 or (count > 0 and levels[cell] > 0.0) }
}

// Nothing is negative, and there are only events where there's a share.
pub spec fn are_placed(counts: [Int], shares: [Int]) -> Bool {
  shares.size == counts.size and every cell, count in counts {
    count >= 0 and shares[cell] >= 0 and (count == 0 or shares[cell] > 0)
  }
}

pub spec fn Weighing.fits(self, counts: [Int]) -> Bool {
  are_placed(counts, @shares) and @weighs(counts)
}

// Each cell has a weight, and some is positive if there are any events.
pub spec fn Weighing.weighs(self, counts: [Int]) -> Bool {
  @weights.size == counts.size
    and (every weight in @weights { weight >= 0 })
    and (counts.sum() == 0 or @weights.sum() > 0)
}

// Each place expects exactly the events that it has.
pub spec fn balances_places(
  counts: [Int],
  weights: [Int],
  rate: Tally,
  height: Int,
  width: Int,
) -> Bool {
  rate.events == 1 and every place in 0..height {
    row_of(weights, place, width).sum() == rate.weight * row_of(counts, place, width).sum()
  }
}

// Each period expects exactly the events that it has.
pub spec fn balances_periods(
  counts: [Int],
  weights: [Int],
  rate: Tally,
  height: Int,
  width: Int,
) -> Bool {
  rate.events == 1 and every period in 0..width {
    column_of(weights, period, height, width).sum()
      == rate.weight * column_of(counts, period, height, width).sum()
  }
}

pub proof fn events_need_a_share(counts: [Int], shares: [Int]) {
  claim if are_placed(counts, shares) {
    counts.sum() == 0 or (counts.sum() > 0 and shares.sum() > 0)
  }
}

pub proof fn placed_by_rows(counts: [Int], shares: [Int], height: Int, width: Int) {
  require height >= 0, width >= 0, counts.size == height * width, shares.size == counts.size
  claim are_placed(counts, shares) == every place in 0..height {
    are_placed(row_of(counts, place, width), row_of(shares, place, width))
  }

  rows_hold_their_cells(counts, height, width)
  every_cell_has_a_place(counts, height, width)
}

pub proof fn placed_by_columns(counts: [Int], shares: [Int], height: Int, width: Int) {
  require height >= 0, width >= 0, counts.size == height * width, shares.size == counts.size
  claim are_placed(counts, shares) == every period in 0..width {
    are_placed(column_of(counts, period, height, width), column_of(shares, period, height, width))
  }

  prove every cell, count in counts {
    count == column_of(counts, cell % width, height, width)[cell / width]
      and shares[cell] == column_of(shares, cell % width, height, width)[cell / width]
  }
}

pub proof fn signs_by_rows(cells: [Int], height: Int, width: Int) {
  require height >= 0, width >= 0, cells.size == height * width
  claim if every place in 0..height {
    every item in row_of(cells, place, width) { item >= 0 }
  } {
    every item in cells { item >= 0 }
  }

  rows_hold_their_cells(cells, height, width)
  every_cell_has_a_place(cells, height, width)
}

proof fn signs_by_columns(cells: [Int], height: Int, width: Int) {
  require height >= 0, width >= 0, cells.size == height * width
  claim if every period in 0..width {
    every item in column_of(cells, period, height, width) { item >= 0 }
  } {
    every item in cells { item >= 0 }
  }

  prove every cell, item in cells {
    item == column_of(cells, cell % width, height, width)[cell / width]
  }
}

proof fn places_balance_the_map(
  counts: [Int],
  weights: [Int],
  rate: Tally,
  height: Int,
  width: Int,
) {
  require height >= 0, width >= 0, counts.size == height * width, weights.size == counts.size
  require balances_places(counts, weights, rate, height, width)
  claim weights.sum() == rate.weight * counts.sum()

  rows_add_up(weights, height, width)
  sum_scaled(
    range_list(0, height),
    rate.weight,
    place => row_of(counts, place, width).sum(),
    place => row_of(weights, place, width).sum(),
  )
}

proof fn periods_balance_the_map(
  counts: [Int],
  weights: [Int],
  rate: Tally,
  height: Int,
  width: Int,
) {
  require height >= 0, width >= 0, counts.size == height * width, weights.size == counts.size
  require balances_periods(counts, weights, rate, height, width)
  claim weights.sum() == rate.weight * counts.sum()

  columns_add_up(weights, height, width)
  sum_scaled(
    range_list(0, width),
    rate.weight,
    period => column_of(counts, period, height, width).sum(),
    period => column_of(weights, period, height, width).sum(),
  )
}

proof fn multiples_add_up(items: [Int], multiples: [Int], factor: Int) {
  require multiples.size == items.size, every at, item in items { multiples[at] == factor * item }
  claim multiples.sum() == factor * items.sum()

  if items.size > 0 {
    multiples_add_up(items[..items.size - 1], multiples[..items.size - 1], factor)
  }
}

proof fn products_balance(
  counts: [Int],
  weights: [Int],
  rate: Tally,
  in_places: [Int],
  in_periods: [Int],
) {
  spec height = in_places.size
  spec width = in_periods.size

  require counts.size == height * width, weights.size == counts.size
  require rate.events == 1, rate.weight == counts.sum()
  require every place, total in in_places { total == row_of(counts, place, width).sum() }
  require every period, total in in_periods {
    total == column_of(counts, period, height, width).sum()
  }

  require every place in 0..height {
    every period in 0..width {
      cell_at(weights, place, period, width) == in_places[place] * in_periods[period]
    }
  }

  claim balances_places(counts, weights, rate, height, width)
  claim balances_periods(counts, weights, rate, height, width)
  claim if every count in counts { count >= 0 } {
    every weight in weights { weight >= 0 }
  }

  every_cell_has_a_place(weights, height, width)
  prove every place in 0..height {
    row_of(weights, place, width).sum() == in_places[place] * in_periods.sum()
  } by {
    multiples_add_up(in_periods, row_of(weights, place, width), in_places[place])
  }

  prove every period in 0..width {
    column_of(weights, period, height, width).sum() == in_periods[period] * in_places.sum()
  } by {
    multiples_add_up(in_places, column_of(weights, period, height, width), in_periods[period])
  }

  prove if every count in counts { count >= 0 } {
    every total in in_places { total >= 0 }
  }

  prove if every count in counts { count >= 0 } {
    every total in in_periods { total >= 0 }
  }

  prove in_places.sum() == counts.sum() and in_periods.sum() == counts.sum() by {
    totals_add_up(counts, in_places, in_periods)
  }
}
