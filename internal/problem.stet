// Why a scan was refused. Places and periods are numbered from 0.
pub type Problem =
  | empty_map
  | uneven_tables
  | negative_count(Cell)
  | bad_expected_level(Cell)
  | unexpected_events(Cell)
  | too_many_events
  | bad_distance(Int, Int)
  | bad_radius
  | no_time_span

// One place in one period.
pub data Cell { place: Int, period: Int }

Cell is Shown {
  fn text(self) -> Text { "place {@place}, period {@period}" }
}

Problem is Shown {
  fn text(self) -> Text {
    match self {
      :empty_map => "a map needs at least one place and one period"
      :uneven_tables => "the counts and expected levels must all cover the same places and periods"
      :negative_count(cell) => "the count at {cell} is negative"
      :bad_expected_level(cell) => "the expected level at {cell} is negative or isn't finite"
      :unexpected_events(cell) => "there are events at {cell}, where the expected level is zero"
      :too_many_events => "the counts add up to more than 2^53"
      :bad_distance(from, to) => "the distance from place {from} to place {to} is negative or NaN"
      :bad_radius => "max_radius is negative or NaN"
      :no_time_span => "min_periods is more than max_periods, or than the map has"
    }
  }
}
