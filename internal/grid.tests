test "cells are laid out place by place, with weights in the ratios of their levels" {
  grid = Grid.new([[1, 2, 0], [4, 5, 6]], [[1.0, 2.0, 0.0], [3.0, 1.0, 1.0]])
  unit = grid.weights[0]
  expect grid.place_count == 2 and grid.period_count == 3
  expect grid.counts == [1, 2, 0, 4, 5, 6]
  expect grid.weights == [unit, 2 * unit, 0, 3 * unit, unit, unit]
  expect grid.total.events == 18 and grid.total.weight == 8 * unit
}

test "a map may expect nothing, if it has no events" {
  total = Grid.new([[0, 0]], [[0.0, -0.0]]).total
  expect total.events == 0 and total.weight == 0
}

test "the counts can add up to 2^53, and no more" {
  expect Grid.new([[max_events - 1, 1]], [[1.0, 1.0]]).total.events == 1 << 53
  expect Grid.new([[max_events, 1]], [[1.0, 1.0]]) fails :too_many_events
  expect Grid.new([[1, Int.max_value()]], [[1.0, 1.0]]) fails :too_many_events
}
