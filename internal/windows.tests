fn along_a_road(miles: [F64], limits: Limits) -> Windows {
  Windows.new(miles.size, 4, (from, to) => (miles[from] - miles[to]).abs(), limits)
}

fn Surroundings.members(self) -> List<List<Int>> {
  @neighborhoods.map(neighborhood => copy @nearest[..neighborhood.size])
}

fn spans(limits: Limits) -> List<(Int, Int)> {
  allowed = along_a_road([0.0], limits).spans
  var found = List<(Int, Int)>()
  for end in allowed.first_end()..=4 {
    for start in allowed.first_start(end)..=allowed.last_start(end) { found.push((start, end)) }
  }

  found
}

test "neighborhoods grow outward, up to the size limit" {
  around = along_a_road([0.0, 7.0, 3.0, 1.0], Limits { max_places: 3 }).around
  expect around[0].members() == [[0], [0, 3], [0, 3, 2]]
  expect around[1].members() == [[1], [1, 2], [1, 2, 3]]
  expect around[1].neighborhoods.map(each_one => each_one.radius) == [0.0, 4.0, 6.0]
}

test "a place exactly at the radius limit is inside it" {
  around = along_a_road([0.0, 2.0, 3.0], Limits { max_places: 9, max_radius: 2.0 }).around
  expect around[0].members() == [[0], [0, 1]]
}

test "places that are equally far join together or not at all" {
  miles = [0.0, 1.0, 2.0]
  expect along_a_road(miles, Limits { max_places: 3 }).around[1].members() == [[1], [1, 0, 2]]
  expect along_a_road(miles, Limits { max_places: 2 }).around[1].members() == [[1]]
}

test "a center is a neighborhood by itself, even if other places share its spot" {
  expect along_a_road([5.0, 5.0], Limits { max_places: 2 }).around[1].members() == [[1], [1, 0]]
}

test "distances are measured from the center, and an infinite one is never crossed" {
  one_way = [[F64.nan(), 1.0], [F64.infinity(), 9.0]]
  around = Windows.new(2, 1, (from, to) => one_way[from][to], Limits { max_places: 2 }).around
  expect around[0].members() == [[0], [0, 1]]
  expect around[1].members() == [[1]]
}

test "every span within the limits is allowed" {
  expect spans(Limits { max_places: 1 }).size == 10
  expect spans(Limits { max_places: 1, min_periods: 2, max_periods: 3 })
    == [(0, 2), (0, 3), (1, 3), (1, 4), (2, 4)]
  expect spans(Limits { max_places: 1, max_periods: 2, ongoing_only: true }) == [(2, 4), (3, 4)]
}

test "bad distances and limits are refused" {
  bad = each(-1.0, F64.nan())
  expect Windows.new(2, 1, (_, _) => bad, Limits { max_places: 1 }) fails :bad_distance(0, 1)
  expect along_a_road([0.0], Limits { max_places: 1, max_radius: bad }) fails :bad_radius
  expect spans(Limits { max_places: 1, min_periods: 5 }) fails :no_time_span
  expect spans(Limits { max_places: 1, min_periods: 3, max_periods: 2 }) fails :no_time_span
}
