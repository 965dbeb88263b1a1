// A map's cells are listed place by place. These go between that list and its places or periods.

part proofs/layout

import ./discs { are_distinct_places }

// One period's cells, for each place in turn.
pub fn column<T: Copy>(cells: [T], period: Size, place_count: Size, period_count: Size) -> List<T> {
  claim result.size == place_count
  claim every place, item in result { identical(item, cells[place * period_count + period]) }

  List.filled_by(place_count, place => cells[place * period_count + period])
}

// Lists the cells place by place, given each place's row.
pub fn join_rows<T: Copy>(rows: [List<T>], period_count: Size) -> List<T> {
  require rows.all(row => row.size == period_count)
  claim result.size == rows.size * period_count
  claim every place, row in rows {
    identical(result[place * period_count..(place + 1) * period_count], row[..])
  }

  var cells = List<T>()
  cells.reserve(rows.size * period_count)
  for row in rows { cells.extend(row) }

  cells
}

// Lists the cells place by place, given each period's column.
pub fn join_columns<T: Copy>(columns: [List<T>], place_count: Size) -> List<T> {
  require columns.all(items => items.size == place_count)
  claim result.size == place_count * columns.size
  claim every period, items in columns {
    every place, item in items { identical(result[place * columns.size + period], item) }
  }

  width = columns.size
  List.filled_by(place_count * width, cell => columns[cell % width][cell / width])
}

pub fn place_totals(cells: [Int], place_count: Size, period_count: Size) -> List<Int> {
  require cells.size == place_count * period_count
  claim result.size == place_count
  claim every place, total in result { total == row_of(cells, place, period_count).sum() }

  List.filled_by(place_count, place => cells.chunk(place, period_count).sum())
}

pub fn period_totals(cells: [Int], place_count: Size, period_count: Size) -> List<Int> {
  require cells.size == place_count * period_count
  claim result.size == period_count
  claim every period, total in result {
    total == column_of(cells, period, place_count, period_count).sum()
  }

  List.filled_by(period_count, period => { column(cells, period, place_count, period_count).sum() })
}
