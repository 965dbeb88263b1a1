// Makes the maps that chance alone would give.

import random { Rng }
import ./binomial { binomial }
import ./grid { Grid }
import ./hypergeometric { hypergeometric }
import ./layout { column, join_columns, period_totals, place_totals }

// Returns a count for each of the grid's cells. The map keeps the totals that the scan allows for.
pub fn redistribute(grid: Grid, edit rng: Rng) -> List<Int> {
  claim result.sum() == grid.counts.sum()
  claim result.size == grid.counts.size
  claim every cell, count in result { count >= 0 and (count == 0 or grid.shares[cell] > 0) }

  match grid.allow_for {
    :nothing => scatter(grid.total.events, grid.shares, edit rng)
    :places => scatter_by_place(grid, edit rng)
    :periods => scatter_by_period(grid, edit rng)
    :both => shuffle_periods(grid, edit rng)
  }
}

fn scatter_by_place(grid: Grid, edit rng: Rng) -> List<Int> {
  List
    .filled_by(grid.place_count, place => {
      events = grid.counts.chunk(place, grid.period_count).sum()
      scatter(events, grid.shares.chunk(place, grid.period_count), edit rng)
    })
    .flatten()
}

fn scatter_by_period(grid: Grid, edit rng: Rng) -> List<Int> {
  columns = List.filled_by(grid.period_count, period => {
    events = column(grid.counts, period, grid.place_count, grid.period_count).sum()
    scatter(events, column(grid.shares, period, grid.place_count, grid.period_count), edit rng)
  })

  join_columns(columns, grid.place_count)
}

// Think of a deck with a card for each event, which names its period. Each place is dealt as many
// cards as it has events.
fn shuffle_periods(grid: Grid, edit rng: Rng) -> List<Int> {
  var deck = period_totals(grid.counts, grid.place_count, grid.period_count)
  var hands = List<List<Int>>()
  for events in place_totals(grid.counts, grid.place_count, grid.period_count) {
    hands.push(deal(events, edit deck, edit rng))
  }

  hands.flatten()
}

// Takes cards at random. The deck and the result both say how many there are for each period.
fn deal(events: Int, edit deck: [Int], edit rng: Rng) -> List<Int> {
  var hand = List<Int>(), events_left = events, cards_left = deck.sum()
  for edit cards in deck {
    count = hypergeometric(events_left, cards, cards_left, edit rng)
    hand.push(count)
    events_left -= count
    cards_left -= cards
    cards -= count
  }

  hand
}

// Returns a count for each share, as if each event had landed in a cell of its own choosing, with
// chances in proportion to the shares.
fn scatter(events: Int, shares: [Int], edit rng: Rng) -> List<Int> {
  // Each cell in turn takes its share of the events that are left.
  var counts = List<Int>(), events_left = events, share_left = shares.sum()
  for share in shares {
    count = if share == 0 {
      0
    } else if share == share_left {
      events_left
    } else if share > share_left - share {
      // A chance near 1 would round away the later cells' share, so that share is what's drawn.
      events_left - binomial(events_left, F64(share_left - share) / F64(share_left), edit rng)
    } else {
      binomial(events_left, F64(share) / F64(share_left), edit rng)
    }

    counts.push(count)
    events_left -= count
    share_left -= share
  }

  counts
}
