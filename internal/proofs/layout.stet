// The rows and columns of a table that's listed row by row, and how their sums are related.

part of layout

pub spec fn cell_at(cells: [Int], place: Int, period: Int, width: Int) -> Int {
  cells.get(place * width + period) else 0
}

pub spec fn row_of(cells: [Int], place: Int, width: Int) -> [Int] {
  if 0 <= place * width <= (place + 1) * width <= cells.size {
    cells[place * width..(place + 1) * width]
  } else {
    []
  }
}

pub spec fn column_of(cells: [Int], period: Int, height: Int, width: Int) -> [Int] {
  claim result.size == max(height, 0)
  claim every place, item in result { item == cell_at(cells, place, period, width) }

  range_list(0, height).map(place => cell_at(cells, place, period, width))
}

pub proof fn rows_hold_their_cells(cells: [Int], height: Int, width: Int) {
  require height >= 0, width >= 0, cells.size == height * width
  claim every place in 0..height {
    row_of(cells, place, width).size == width and every period in 0..width {
      row_of(cells, place, width)[period] == cell_at(cells, place, period, width)
    }
  }
}

pub proof fn every_cell_has_a_place(cells: [Int], height: Int, width: Int) {
  require height >= 0, width >= 0, cells.size == height * width
  claim every cell, item in cells {
    width > 0
      and 0 <= cell / width < height
      and 0 <= cell % width < width
      and item == cell_at(cells, cell / width, cell % width, width)
  }
}

pub proof fn rows_add_up(cells: [Int], height: Int, width: Int) {
  require height >= 0, width >= 0, cells.size >= height * width
  claim range_list(0, height).sum(place => row_of(cells, place, width).sum())
    == cells[..height * width].sum()

  if height > 0 { rows_add_up(cells, height - 1, width) }
}

pub proof fn sum_by_index(items: [Int], start: Int, end: Int, item_at: fn(Int) -> Int) {
  require 0 <= start <= end <= items.size, every at in start..end { item_at(at) == items[at] }
  claim range_list(start, end).sum(item_at) == items[start..end].sum()

  if end > start { sum_by_index(items, start, end - 1, item_at) }
}

pub proof fn columns_add_up(cells: [Int], height: Int, width: Int) {
  require height >= 0, width >= 0, cells.size == height * width
  claim range_list(0, width).sum(period => column_of(cells, period, height, width).sum())
    == cells.sum()

  rows_add_up(cells, height, width)
  rows_hold_their_cells(cells, height, width)

  sum_by_rows_or_columns(
    range_list(0, height),
    range_list(0, width),
    (place, period) => cell_at(cells, place, period, width),
    place => row_of(cells, place, width).sum(),
    period => column_of(cells, period, height, width).sum(),
  )
}

pub proof fn totals_add_up(cells: [Int], in_places: [Int], in_periods: [Int]) {
  spec height = in_places.size
  spec width = in_periods.size

  require cells.size == height * width
  require every place, total in in_places { total == row_of(cells, place, width).sum() }
  require every period, total in in_periods {
    total == column_of(cells, period, height, width).sum()
  }

  claim in_places.sum() == cells.sum() and in_periods.sum() == cells.sum()

  rows_add_up(cells, height, width)
  columns_add_up(cells, height, width)
  sum_by_index(in_places, 0, height, place => row_of(cells, place, width).sum())
  sum_by_index(in_periods, 0, width, period => column_of(cells, period, height, width).sum())
}

pub spec fn same_place_totals(a: [Int], b: [Int], height: Int, width: Int) -> Bool {
  every place in 0..height {
    row_of(a, place, width).sum() == row_of(b, place, width).sum()
  }
}

pub spec fn same_period_totals(a: [Int], b: [Int], height: Int, width: Int) -> Bool {
  every period in 0..width {
    column_of(a, period, height, width).sum() == column_of(b, period, height, width).sum()
  }
}

pub proof fn same_totals_add_up(a: [Int], b: [Int], height: Int, width: Int) {
  require height >= 0, width >= 0, a.size == height * width, b.size == a.size
  require same_place_totals(a, b, height, width) or same_period_totals(a, b, height, width)
  claim a.sum() == b.sum()

  if same_place_totals(a, b, height, width) {
    rows_add_up(b, height, width)
    sum_same(
      range_list(0, height),
      place => row_of(a, place, width).sum(),
      place => row_of(b, place, width).sum(),
    )
  } else {
    columns_add_up(a, height, width)
    columns_add_up(b, height, width)
  }
}

// A sum over all of the places is the same in whatever order they're listed.
pub proof fn sum_in_any_order(places: [Int], count: Int, term: fn(Int) -> Int) {
  require count >= 0, are_distinct_places(places, count), places.size >= count
  claim places.sum(term) == range_list(0, count).sum(term)

  pigeonhole_in_range(places, place => place, 0, count)
  if count > 0 {
    at = places.find(count - 1) else 0
    sum_in_any_order(places.without(at), count - 1, term)
  }
}
