// Makes the maps that chance alone would give.

import random { Rng }
import ./binomial { binomial }
import ./grid { Grid }
import ./hypergeometric { hypergeometric }
import ./layout {
  cell_at, column, column_of, join_columns, join_rows, period_totals, place_totals, row_of,
  rows_hold_their_cells, same_period_totals, same_place_totals, same_totals_add_up, totals_add_up,
}
import ./weighing {
  are_placed, events_need_a_share, placed_by_columns, placed_by_rows, signs_by_rows,
}

// Returns a count for each of the grid's cells. The map keeps the totals that the scan allows for.
pub fn redistribute(grid: Grid, edit rng: Rng) -> List<Int> {
  claim result.sum() == grid.counts.sum()
  claim result.size == grid.counts.size
  claim every count in result { count >= 0 }
  claim if grid.allow_for is not :both { are_placed(result, grid.shares) }
  claim keeps_totals(result, grid)

  match grid.allow_for {
    :nothing => scatter(grid.total.events, grid.shares, edit rng)
    :places => scatter_by_place(grid, edit rng)
    :periods => scatter_by_period(grid, edit rng)
    :both => shuffle_periods(grid, edit rng)
  }
}

// Whether a map has the observed total for each place and period that's allowed for.
pub spec fn keeps_totals(counts: [Int], grid: Grid) -> Bool {
  (if grid.allow_for is :places | :both {
    same_place_totals(counts, grid.counts, grid.place_count, grid.period_count)
  })
    and (if grid.allow_for is :periods | :both {
      same_period_totals(counts, grid.counts, grid.place_count, grid.period_count)
    })
}

fn scatter_by_place(grid: Grid, edit rng: Rng) -> List<Int> {
  proved require grid.allow_for is :places
  claim are_placed(result, grid.shares) and result.sum() == grid.counts.sum()
  claim same_place_totals(result, grid.counts, grid.place_count, grid.period_count)

  (height, width) = (grid.place_count, grid.period_count)
  var rows = List<List<Int>>()
  for place, events in place_totals(grid.counts, height, width) {
    invariant rows.size == place and every done, row in rows {
      are_placed(row, row_of(grid.shares, done, width))
        and row.sum() == row_of(grid.counts, done, width).sum()
    }

    shares = grid.shares.chunk(place, width)
    proof events_need_a_share(row_of(grid.counts, place, width), shares)
    rows.push(scatter(events, shares, edit rng))
  }

  counts = join_rows(rows, width)
  proof placed_by_rows(counts, grid.shares, height, width)
  proof same_totals_add_up(counts, grid.counts, height, width)
  counts
}

fn scatter_by_period(grid: Grid, edit rng: Rng) -> List<Int> {
  proved require grid.allow_for is :periods
  claim are_placed(result, grid.shares) and result.sum() == grid.counts.sum()
  claim same_period_totals(result, grid.counts, grid.place_count, grid.period_count)

  (height, width) = (grid.place_count, grid.period_count)
  proof placed_by_columns(grid.counts, grid.shares, height, width)
  var columns = List<List<Int>>()
  for period, events in period_totals(grid.counts, height, width) {
    invariant columns.size == period and every done, items in columns {
      are_placed(items, column_of(grid.shares, done, height, width))
        and items.sum() == column_of(grid.counts, done, height, width).sum()
    }

    shares = column(grid.shares, period, height, width)
    prove shares == column_of(grid.shares, period, height, width)
    proof events_need_a_share(column_of(grid.counts, period, height, width), shares)
    columns.push(scatter(events, shares, edit rng))
  }

  counts = join_columns(columns, height)
  prove every period in 0..width { column_of(counts, period, height, width) == columns[period] }
  proof placed_by_columns(counts, grid.shares, height, width)
  proof same_totals_add_up(counts, grid.counts, height, width)
  counts
}

// Think of a deck with a card for each event, which names its period. Each place is dealt as many
// cards as it has events.
fn shuffle_periods(grid: Grid, edit rng: Rng) -> List<Int> {
  proved require grid.allow_for is :both
  claim result.size == grid.counts.size and result.sum() == grid.counts.sum()
  claim every count in result { count >= 0 }
  claim same_place_totals(result, grid.counts, grid.place_count, grid.period_count)
  claim same_period_totals(result, grid.counts, grid.place_count, grid.period_count)

  (height, width) = (grid.place_count, grid.period_count)
  in_places = place_totals(grid.counts, height, width)
  in_periods = period_totals(grid.counts, height, width)
  proof totals_add_up(grid.counts, in_places, in_periods)
  prove every cards in in_periods { cards >= 0 }
  hands = deal_all(in_places, in_periods, edit rng)
  counts = join_rows(hands, width)

  prove every place in 0..height { row_of(counts, place, width) == hands[place] }
  proof rows_hold_their_cells(counts, height, width)
  prove every period in 0..width {
    column_of(counts, period, height, width).sum() == in_periods[period]
  } by {
    prove column_of(counts, period, height, width) == hands.map(hand => hand.get(period) else 0)
  }

  proof signs_by_rows(counts, height, width)
  proof same_totals_add_up(counts, grid.counts, height, width)
  counts
}

// Deals out the whole deck, in hands of these sizes.
fn deal_all(sizes: [Int], full_deck: [Int], edit rng: Rng) -> List<List<Int>> {
  proved require sizes.sum() == full_deck.sum() and every cards in full_deck { cards >= 0 }
  claim result.size == sizes.size and every at, hand in result {
    hand.size == full_deck.size and hand.sum() == sizes[at] and every count in hand { count >= 0 }
  }

  claim every period, cards in full_deck { result.sum(hand => hand.get(period) else 0) == cards }

  var hands = List<List<Int>>(), deck = copy full_deck
  for at, size in sizes {
    invariant deck.size == full_deck.size and deck.sum() == sizes[at..].sum()
    invariant every period, cards in deck {
      cards >= 0 and hands.sum(hand => hand.get(period) else 0) + cards == full_deck[period]
    }

    hands.push(deal(size, edit deck, edit rng))
  }

  hands
}

// Takes cards at random. The deck and the result both say how many there are for each period.
fn deal(size: Size, edit deck: [Int], edit rng: Rng) -> List<Int> {
  require size <= deck.sum()
  claim result.size == deck.size and result.sum() == size and deck.sum() == (old deck).sum() - size
  claim every period, count in result {
    count >= 0 and deck[period] >= 0 and deck[period] + count == (old deck)[period]
  }

  var hand = List<Int>(), size_left = size, cards_left = deck.sum()
  for period in 0..deck.size {
    invariant cards_left == (old deck)[period..].sum() and 0 <= size_left <= cards_left
    invariant hand.sum() + size_left == size and deck.sum() == (old deck).sum() - hand.sum()

    count = hypergeometric(size_left, deck[period], cards_left, edit rng)
    hand.push(count)
    size_left -= count
    cards_left -= deck[period]
    deck[period] -= count
  }

  hand
}

// Returns a count for each share, as if each event had landed in a cell of its own choosing, with
// chances in proportion to the shares.
fn scatter(events: Int, shares: [Int], edit rng: Rng) -> List<Int> {
  proved require every share in shares { share >= 0 }
  proved require events == 0 or (events > 0 and shares.sum() > 0)
  claim result.sum() == events and are_placed(result, shares)

  // Each cell in turn takes its share of the events that are left.
  var counts = List<Int>(), events_left = events, share_left = shares.sum()
  for at, share in shares {
    invariant share_left == shares[at..].sum()
      and (events_left == 0 or (events_left > 0 and share_left > 0))
    invariant counts.sum() + events_left == events and are_placed(counts, shares[..at])

    count = if share == 0 {
      0
    } else if share == share_left {
      events_left
    } else if share > share_left - share {
      // A chance near 1 would round away the later cells' share, so that share is what's drawn.
      events_left - binomial(events_left, F64(share_left - share) / F64(share_left), edit rng)
    } else {
      binomial(events_left, F64(share) / F64(share_left), edit rng)
    }

    counts.push(count)
    events_left -= count
    share_left -= share
  }

  counts
}
