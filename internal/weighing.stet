// Works out what each cell expects, for each choice of what to allow for.

part proofs/weighing

import ./layout {
  cell_at, column, column_of, columns_add_up, every_cell_has_a_place, join_columns, join_rows,
  period_totals, place_totals, row_of, rows_add_up, rows_hold_their_cells, totals_add_up,
}
import ./shares { to_shares }
import ./tally { Tally }

// Each cell's share and weight, and the rate of events to weight.
pub data Weighing { shares: List<Int>, weights: List<i128>, rate: Tally }

pub fn weigh_together(counts: [Int], levels: [F64]) -> Weighing {
  claim if are_checked(counts, levels) { result.fits(counts) }
  claim result.weights.size == result.shares.size
    and every cell, share in result.shares { result.weights[cell] == share }

  shares = to_shares(levels)
  weights = shares.map(share => i128(share))
  Weighing { shares, weights, rate: Tally { events: counts.sum(), weight: weights.sum() } }
}

pub fn weigh_by_place(
  counts: [Int],
  levels: [F64],
  place_count: Size,
  period_count: Size,
) -> Weighing {
  require counts.size == place_count * period_count, levels.size == counts.size
  claim if are_checked(counts, levels) { result.fits(counts) }
  claim balances_places(counts, result.weights, result.rate, place_count, period_count)

  totals = place_totals(counts, place_count, period_count)
  share_rows = List.filled_by(place_count, place => to_shares(levels.chunk(place, period_count)))
  weight_rows = List.filled_by(place_count, place => apportion(totals[place], share_rows[place]))
  shares = join_rows(share_rows, period_count)
  weights = join_rows(weight_rows, period_count)
  rate = Tally { events: 1, weight: event_weight }

  prove every place in 0..place_count {
    row_of(weights, place, period_count) == weight_rows[place]
      and row_of(shares, place, period_count) == share_rows[place]
  }

  prove if are_checked(counts, levels) {
    every place in 0..place_count {
      are_placed(row_of(counts, place, period_count), row_of(shares, place, period_count))
    }
  }

  proof placed_by_rows(counts, shares, place_count, period_count)
  proof signs_by_rows(weights, place_count, period_count)
  proof places_balance_the_map(counts, weights, rate, place_count, period_count)
  Weighing { shares, weights, rate }
}

pub fn weigh_by_period(
  counts: [Int],
  levels: [F64],
  place_count: Size,
  period_count: Size,
) -> Weighing {
  require counts.size == place_count * period_count, levels.size == counts.size
  claim if are_checked(counts, levels) { result.fits(counts) }
  claim balances_periods(counts, result.weights, result.rate, place_count, period_count)

  totals = period_totals(counts, place_count, period_count)
  share_columns = List.filled_by(
    period_count,
    period => to_shares(column(levels, period, place_count, period_count)),
  )
  weight_columns =
    List.filled_by(period_count, period => apportion(totals[period], share_columns[period]))
  shares = join_columns(share_columns, place_count)
  weights = join_columns(weight_columns, place_count)
  rate = Tally { events: 1, weight: event_weight }

  prove every period in 0..period_count {
    column_of(weights, period, place_count, period_count) == weight_columns[period]
  }

  prove every period in 0..period_count {
    column_of(shares, period, place_count, period_count) == share_columns[period]
  }

  prove if are_checked(counts, levels) {
    every period in 0..period_count {
      are_placed(
        column_of(counts, period, place_count, period_count),
        column_of(shares, period, place_count, period_count),
      )
    }
  }

  proof placed_by_columns(counts, shares, place_count, period_count)
  proof signs_by_columns(weights, place_count, period_count)
  proof periods_balance_the_map(counts, weights, rate, place_count, period_count)
  Weighing { shares, weights, rate }
}

// This has no levels to go by, and so it makes no shares.
pub fn weigh_by_totals(counts: [Int], place_count: Size, period_count: Size) -> Weighing {
  require counts.size == place_count * period_count
  claim if every count in counts { count >= 0 } { result.weighs(counts) }
  claim result.shares.is_empty()
  claim balances_places(counts, result.weights, result.rate, place_count, period_count)
  claim balances_periods(counts, result.weights, result.rate, place_count, period_count)

  in_places = place_totals(counts, place_count, period_count)
  in_periods = period_totals(counts, place_count, period_count)
  rows = in_places.map(in_place => in_periods.map(in_period => i128(in_place) * in_period))
  weights = join_rows(rows, period_count)
  rate = Tally { events: 1, weight: counts.sum() }

  proof products_balance(counts, weights, rate, in_places, in_periods)
  proof places_balance_the_map(counts, weights, rate, place_count, period_count)
  Weighing { shares: [], weights, rate }
}

// The weight of one expected event, where places or periods have totals of their own. It's far
// finer than one event's shares, and 2^53 times it fits in an i128.
const event_weight: i128 = 1 << 72

// Divides the weight of some events in proportion to the shares. It's the running totals that are
// rounded, so the weights add up exactly, and so does any run of them that expects whole events.
fn apportion(events: Int, shares: [Int]) -> List<i128> {
  claim result.size == shares.size
  claim result.sum() == events * event_weight
  claim if events >= 0 and shares.all(share => share >= 0) {
    every weight in result { weight >= 0 }
  }

  if events == 0 { return List.filled(shares.size, 0) }

  all_shares = shares.sum()
  if all_shares <= 0 { panic("where there are events, there's a share") }

  // Dividing this first keeps each product within an i128, which is far faster to divide.
  whole = events * event_weight
  (per_share, left_over) = (whole.floor_div(all_shares), whole.floor_mod(all_shares))

  var weights = List<i128>(), shares_so_far = 0, weight_so_far: i128 = 0
  for at, share in shares {
    invariant if events >= 0 and shares.all(each => each >= 0) {
      every weight in weights { weight >= 0 }
    }

    invariant shares_so_far == shares[..at].sum() and weight_so_far == weights.sum()
    invariant weight_so_far * all_shares
      <= events * event_weight * shares_so_far
      < (weight_so_far + 1) * all_shares

    shares_so_far += share
    through = per_share * shares_so_far + (left_over * shares_so_far).floor_div(all_shares)
    prove if events >= 0 and share >= 0 { through >= weight_so_far }
    weights.push(through - weight_so_far)
    weight_so_far = through
  }

  weights
}
