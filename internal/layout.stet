// A map's cells are listed place by place. These go between that list and its places or periods.

// One period's cells, for each place in turn.
pub fn column<T: Copy>(cells: [T], period: Size, place_count: Size, period_count: Size) -> List<T> {
  List.filled_by(place_count, place => cells[place * period_count + period])
}

// Lists the cells place by place, given each period's column.
pub fn join_columns<T: Copy>(columns: [List<T>], place_count: Size) -> List<T> {
  List.filled_by(
    place_count * columns.size,
    cell => columns[cell % columns.size][cell / columns.size],
  )
}

pub fn place_totals(cells: [Int], place_count: Size, period_count: Size) -> List<Int> {
  List.filled_by(place_count, place => cells.chunk(place, period_count).sum())
}

pub fn period_totals(cells: [Int], place_count: Size, period_count: Size) -> List<Int> {
  List.filled_by(period_count, period => column(cells, period, place_count, period_count).sum())
}
