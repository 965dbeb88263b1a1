// A slow and obvious version of the search, and random maps to try it on. It's written from the
// rules in README.md, and calls none of the package's code.

import random { Rng }
import ./grid { AllowFor }
import ./windows { Limits }

pub data World {
  counts: List<List<Int>>,
  levels: List<List<F64>>,
  distances: List<List<F64>>,
  limits: Limits,
  allow_for: AllowFor = :nothing,
}

// The places are in numerical order, and `last` is included.
pub data Window { places: List<Int>, first: Int, last: Int }

// A small map that's full of ties, empty cells and missing roads, with counts of any magnitude.
pub fn random_world(edit rng: Rng) -> World {
  place_count = rng.between(1, 6)
  period_count = rng.between(1, 5)
  most = [1, 1, 4, 30, 1000, 1_000_000][rng.below(6)]
  least = if rng.chance(0.3) { most - most.isqrt() } else { 0 }
  choices = if rng.chance(0.3) { [1.0, 1.0, 1.0, 1.0, 1.0] } else { [0.0, 0.01, 1.0, 2.0, 3.7] }
  roads = [0.0, 1.0, 2.0, 2.0, 3.0, 4.5, 7.0, F64.infinity()]

  levels =
    List.filled_by(place_count, _ => List.filled_by(period_count, _ => choices[rng.below(5)]))
  counts =
    levels.map(row => row.map(level => if level == 0.0 { 0 } else { rng.between(least, most) }))
  distances =
    List.filled_by(place_count, _ => List.filled_by(place_count, _ => roads[rng.below(8)]))
  min_periods = if rng.chance(0.7) { 1 } else { rng.between(1, period_count) }
  limits = Limits {
    max_places: rng.between(1, 7),
    max_radius: if rng.chance(0.7) { F64.infinity() } else { roads[rng.below(8)] },
    min_periods,
    max_periods: rng.between(min_periods, 6),
    ongoing_only: rng.chance(0.25),
  }

  World { counts, levels, distances, limits, allow_for: AllowFor.all[rng.below(AllowFor.all.size)] }
}

// Half of the time, this sets a least number of events. It's as many as some window has, or one
// more, so that it falls on an edge whatever the size of the counts.
pub fn World.with_any_least(self, edit rng: Rng) -> World {
  if rng.chance(0.5) { return self }

  window = rng.choice(@windows()) else return self
  min_events = max(1, @observed_in(window) + rng.below(2))
  World { ..self, limits: Limits { ..@limits, min_events } }
}

// What the caller passes for the levels.
pub fn World.given_levels(self) -> List<List<F64>> {
  if @allow_for is :both { [] } else { @levels }
}

// The same world with other counts, which are listed place by place.
pub fn World.with_cells(self, cells: [Int]) -> World {
  counts = List.filled_by(@counts.size, place => copy cells.chunk(place, @counts[0].size))
  World { ..self, counts }
}

fn World.discs_around(self, center: Int) -> List<List<Int>> {
  places = List.filled_by(@counts.size, place => place)
  var discs: List<List<Int>> = [[center]]
  for radius in @distances[center] {
    if radius == F64.infinity() or radius > @limits.max_radius { continue }
    discs.push(places.filter(place => place == center or @distances[center][place] <= radius))
  }

  discs.filter(disc => disc.size <= @limits.max_places)
}

pub fn World.windows(self) -> List<Window> {
  List.filled_by(@counts.size, center => @windows_around(center)).flatten()
}

pub fn World.windows_around(self, center: Int) -> List<Window> {
  period_count = @counts[0].size
  var windows = List<Window>()
  for places in @discs_around(center) {
    for first in 0..period_count {
      for last in first..period_count {
        if @limits.ongoing_only and last != period_count - 1 { continue }
        if @limits.min_periods <= last - first + 1 <= @limits.max_periods {
          windows.push(Window { places, first, last })
        }
      }
    }
  }

  windows.filter(window => @observed_in(window) >= @limits.min_events)
}

pub fn Window.length(self) -> Int { @last - @first + 1 }

pub fn Window.overlaps(self, other: Window) -> Bool {
  for place in @places {
    for period in @first..=@last {
      if other.places.has(place) and other.first <= period <= other.last { return true }
    }
  }

  false
}

pub fn World.events(self) -> Int { @counts.sum(row => row.sum()) }

pub fn World.events_in_period(self, period: Int) -> Int { @counts.sum(row => row[period]) }

pub fn World.observed_in(self, window: Window) -> Int {
  window.places.sum(place => @counts[place][window.first..window.last + 1].sum())
}

pub fn World.expected_at(self, place: Int, period: Int) -> F64 {
  match @allow_for {
    :nothing => share(@events(), @levels[place][period], @levels.sum(row => row.sum()))
    :places => share(@counts[place].sum(), @levels[place][period], @levels[place].sum())
    :periods =>
      share(@events_in_period(period), @levels[place][period], @levels.sum(row => row[period]))
    :both => share(@counts[place].sum(), F64(@events_in_period(period)), F64(@events()))
  }
}

fn share(events: Int, part: F64, whole: F64) -> F64 {
  if events == 0 { 0.0 } else { F64(events) * part / whole }
}

pub fn World.expected_in(self, window: Window) -> F64 {
  var events = 0.0
  for place in window.places {
    for period in window.first..=window.last { events += @expected_at(place, period) }
  }

  events
}

pub fn World.score(self, window: Window) -> F64 {
  all = F64(@events())
  observed = F64(@observed_in(window))
  expected = @expected_in(window)
  if observed == 0.0 or observed <= expected * (1.0 + 1e-12) { return 0.0 }

  inside = observed * (observed / expected).ln()
  if observed == all { return inside }
  inside + (all - observed) * ((all - observed) / (all - expected)).ln()
}

// The best score of any window that overlaps none of those taken.
pub fn World.best_score(self, taken: [Window]) -> F64 {
  free = @windows().filter(window => not taken.any(other => window.overlaps(other)))
  free.map(window => @score(window)).max() else 0.0
}

// Every map that chance could give, as its cells and its chance. The events land one at a time.
pub fn World.every_map(self) -> Map<List<Int>, F64> {
  width = @counts[0].size
  observed = @counts.flatten()
  var maps = Map.of_pairs([(List.filled(observed.size, 0), 1.0)])
  for home, count in observed {
    for _ in 0..count {
      var next = Map<List<Int>, F64>()
      for cells, chance in maps {
        so_far = @with_cells(cells)
        odds = List.filled_by(cells.size, cell => {
          (place, period) = (cell / width, cell % width)
          left_to_deal = F64(@events_in_period(period) - so_far.events_in_period(period))
          match @allow_for {
            :nothing => @levels[place][period]
            :places => if place == home / width { @levels[place][period] } else { 0.0 }
            :periods => if period == home % width { @levels[place][period] } else { 0.0 }
            :both => if place == home / width { left_to_deal } else { 0.0 }
          }
        })

        for cell, part in odds {
          if part == 0.0 { continue }
          var landed = copy cells
          landed[cell] += 1
          next.get_or_insert(landed, 0.0) += chance * part / odds.sum()
        }
      }

      maps = next
    }
  }

  maps
}

// Allows for the rounding in this model's own sums and logs.
pub fn is_close(a: F64, b: F64) -> Bool { (a - b).abs() <= 1e-7 + 1e-10 * b.abs() }
