// Why a pooled map is still a grid, with the totals of the whole one.

part of grid

proof fn pooling_keeps_rows(pooled: [Int], cells: [Int], height: Int, width: Int, early: Int) {
  spec narrow = width - early + 1

  require is_pooled(pooled, cells, height, width, early)

  claim every place in 0..height {
    row_of(pooled, place, narrow).sum() == row_of(cells, place, width).sum()
  }

  claim pooled.sum() == cells.sum()

  rows_add_up(pooled, height, narrow)
  rows_add_up(cells, height, width)
  sum_same(
    range_list(0, height),
    place => row_of(pooled, place, narrow).sum(),
    place => row_of(cells, place, width).sum(),
  )
}

proof fn pooling_keeps_columns(pooled: [Int], cells: [Int], height: Int, width: Int, early: Int) {
  spec narrow = width - early + 1

  require is_pooled(pooled, cells, height, width, early)

  claim every period in 1..narrow {
    column_of(pooled, period, height, narrow) == column_of(cells, period + early - 1, height, width)
  }

  claim column_of(pooled, 0, height, narrow).sum()
    == range_list(0, early).sum(period => column_of(cells, period, height, width).sum())

  rows_hold_their_cells(pooled, height, narrow)
  rows_hold_their_cells(cells, height, width)

  sum_by_rows_or_columns(
    range_list(0, height),
    range_list(0, early),
    (place, period) => cell_at(cells, place, period, width),
    place => cell_at(pooled, place, 0, narrow),
    period => column_of(cells, period, height, width).sum(),
  )
}

proof fn pooling_keeps_the_balance(
  pooled_counts: [Int],
  pooled_weights: [Int],
  counts: [Int],
  weights: [Int],
  rate: Tally,
  height: Int,
  width: Int,
  early: Int,
) {
  spec narrow = width - early + 1

  require is_pooled(pooled_counts, counts, height, width, early)
  require is_pooled(pooled_weights, weights, height, width, early)

  claim pooled_counts.sum() == counts.sum() and pooled_weights.sum() == weights.sum()
  claim if every weight in weights { weight >= 0 } {
    every weight in pooled_weights { weight >= 0 }
  }

  claim if every count in counts { count >= 0 } {
    every count in pooled_counts { count >= 0 }
  }

  claim if balances_places(counts, weights, rate, height, width) {
    balances_places(pooled_counts, pooled_weights, rate, height, narrow)
  }

  claim if balances_periods(counts, weights, rate, height, width) {
    balances_periods(pooled_counts, pooled_weights, rate, height, narrow)
  }

  pooling_keeps_rows(pooled_counts, counts, height, width, early)
  pooling_keeps_rows(pooled_weights, weights, height, width, early)
  signs_by_rows(pooled_counts, height, narrow)
  signs_by_rows(pooled_weights, height, narrow)
  pooling_keeps_columns(pooled_counts, counts, height, width, early)
  pooling_keeps_columns(pooled_weights, weights, height, width, early)
  if balances_periods(counts, weights, rate, height, width) {
    sum_scaled(
      range_list(0, early),
      rate.weight,
      period => column_of(counts, period, height, width).sum(),
      period => column_of(weights, period, height, width).sum(),
    )
  }
}

// Each place's early events need a share, unless there are none.
proof fn pooling_keeps_events_placed(
  pooled_counts: [Int],
  pooled_shares: [Int],
  counts: [Int],
  shares: [Int],
  height: Int,
  width: Int,
  early: Int,
) {
  spec narrow = width - early + 1

  require are_placed(counts, shares), is_pooled(pooled_counts, counts, height, width, early)
  require pooled_shares.size == pooled_counts.size

  claim if is_pooled(pooled_shares, shares, height, width, early) or every place in 0..height {
    row_of(pooled_shares, place, narrow) == [1] + row_of(shares, place, width)[early..]
  } {
    are_placed(pooled_counts, pooled_shares)
  }

  placed_by_rows(pooled_counts, pooled_shares, height, narrow)
  prove every place in 0..height {
    row = row_of(counts, place, width)
    row_shares = row_of(shares, place, width)
    are_placed(
      [row[..early].sum()] + row[early..],
      [row_shares[..early].sum()] + row_shares[early..],
    ) and are_placed([row[..early].sum()] + row[early..], [1] + row_shares[early..])
  }
}

proof fn pooling_keeps_the_weighing(
  grid: Grid,
  counts: [Int],
  shares: [Int],
  weights: [Int],
  early: Int,
) {
  spec height = grid.place_count
  spec width = grid.period_count
  spec narrow = width - early + 1

  require is_pooled(counts, grid.counts, height, width, early)
  require is_pooled(weights, grid.weights, height, width, early)
  require grid.pools_shares_into(shares, early)

  claim counts.sum() == grid.counts.sum() and weights.sum() == grid.weights.sum()
  claim every weight in weights { weight >= 0 }
  claim every count in counts { count >= 0 }
  claim if grid.allow_for is not :both { are_placed(counts, shares) }
  claim if grid.allow_for is :nothing {
    every cell, share in shares { weights[cell] == share }
  } by {
    prove grid.weights == grid.shares
    same_rows(weights, shares, height, narrow)
  }

  claim if grid.allow_for is :places | :both {
    balances_places(counts, weights, grid.total.rate, height, narrow)
  }

  claim if grid.allow_for is :periods | :both {
    balances_periods(counts, weights, grid.total.rate, height, narrow)
  }

  pooling_keeps_the_balance(
    counts, weights, grid.counts, grid.weights, grid.total.rate, height, width, early,
  )
  if grid.allow_for is not :both {
    pooling_keeps_events_placed(counts, shares, grid.counts, grid.shares, height, width, early)
  }
}

proof fn same_rows(a: [Int], b: [Int], height: Int, width: Int) {
  require height >= 0, width >= 0, a.size == height * width, b.size == a.size
  require every place in 0..height { row_of(a, place, width) == row_of(b, place, width) }
  claim every cell, item in b { a[cell] == item }

  rows_hold_their_cells(a, height, width)
  every_cell_has_a_place(a, height, width)
}
