// Adds a map's early periods into one, so that drawing a simulated map costs no more for a long
// history than for a short one. It's a part of grid because only that module can make a Grid.

part of grid

// The same map with its first `early` periods added into one. Chance puts events in the later
// periods just as it does on the whole map.
pub fn Grid.pooled(self, early: Size) -> Grid {
  require 1 <= early <= @period_count
  claim result.is_pooling_of(self, early)

  (height, width) = (@place_count, @period_count)
  counts = pool_rows(@counts, height, width, early, cells => cells.sum())
  weights = pool_rows(@weights, height, width, early, cells => cells.sum())
  prove is_pooled(counts, @counts, height, width, early)
  prove is_pooled(weights, @weights, height, width, early)
  shares = @pooled_shares(early)

  proof pooling_keeps_the_weighing(self, counts, shares, weights, early)
  Grid {
    place_count: height,
    period_count: width - early + 1,
    allow_for: @allow_for,
    counts,
    shares,
    weights,
    total: @total,
  }
}

fn Grid.pooled_shares(self, early: Size) -> List<Int> {
  proved require 1 <= early <= @period_count
  claim @pools_shares_into(result, early)

  match @allow_for {
    :nothing | :places => pool_rows(@shares, @place_count, @period_count, early, each => each.sum())

    // These can't be added, as each period's have their own scale. But the periods keep their
    // totals, so where the early events land makes no difference to the later ones.
    :periods => pool_rows(@shares, @place_count, @period_count, early, _ => 1)
    :both => []
  }
}

// Whether this is the whole map, with its first `early` periods added into one.
pub spec fn Grid.is_pooling_of(self, whole: Grid, early: Int) -> Bool {
  @place_count == whole.place_count
    and @period_count == whole.period_count - early + 1
    and @allow_for == whole.allow_for
    and @total == whole.total
    and is_pooled(@counts, whole.counts, whole.place_count, whole.period_count, early)
    and is_pooled(@weights, whole.weights, whole.place_count, whole.period_count, early)
    and whole.pools_shares_into(@shares, early)
}

// Whether `pooled` is the table with its first `early` columns added into one.
spec fn is_pooled(pooled: [Int], cells: [Int], height: Int, width: Int, early: Int) -> Bool {
  height >= 0
    and 1 <= early <= width
    and cells.size == height * width
    and pooled.size == height * (width - early + 1)
    and every place in 0..height {
      row = row_of(cells, place, width)
      row.size == width
        and row_of(pooled, place, width - early + 1) == [row[..early].sum()] + row[early..]
    }
}

// The later periods keep their shares. The early ones' are added up, unless periods keep their
// totals. Under `:both` there are none.
spec fn Grid.pools_shares_into(self, shares: [Int], early: Int) -> Bool {
  narrow = @period_count - early + 1
  if @allow_for is :nothing | :places {
    is_pooled(shares, @shares, @place_count, @period_count, early)
  } else if @allow_for is :both {
    shares.size == 0
  } else {
    shares.size == @place_count * narrow and every place in 0..@place_count {
      row = row_of(@shares, place, @period_count)
      0 <= early <= row.size and row_of(shares, place, narrow) == [1] + row[early..]
    }
  }
}

// Replaces each place's first `early` cells with one, which `combine` makes of them.
fn pool_rows<T: Copy>(
  cells: [T],
  place_count: Size,
  period_count: Size,
  early: Size,
  combine: fn([T]) -> T,
) -> List<T> {
  spec width = period_count - early + 1

  require cells.size == place_count * period_count, early <= period_count
  claim result.size == place_count * width
  claim every place in 0..place_count {
    row = cells[place * period_count..(place + 1) * period_count]
    identical(result[place * width..(place + 1) * width], [combine(row[..early])] + row[early..])
  }

  rows = List.filled_by(place_count, place => {
    row = cells.chunk(place, period_count)
    var pooled: List<T> = [combine(row[..early])]
    pooled.extend(row[early..])
    pooled
  })

  join_rows(rows, period_count - early + 1)
}
