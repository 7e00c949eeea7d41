import /tests/scenarios { Scenario, scenario_from }
import ./fix { Fix }
import ./jumps { believable }
import ./samples { Step, at, points_of, usual, walk }
import ./sphere { Place, along, meters_between }
import ./stays { find_stays }

fn levels_of(fixes: [Fix]) -> List<List<Size>> {
  points = points_of(fixes)
  levels(points, find_stays(points, usual), usual.max_gap_s)
}

test "a detour is kept until the tolerance is wider than it" {
  // The middle fix is 1,112 m off a straight line across the date line.
  all = levels_of([at(0, 0.0, 179.0), at(1, 0.01, 180.0), at(2, 0.0, -179.0)])
  expect all.map(level => level.size) == [3, 3, 3, 3, 3, 3, 2, 2, 2, 2, 2, 2, 2, 2]
}

test "a flight out and back keeps its far end" {
  fixes = List.filled_by(21, i => at(i, F64(10 - (i - 10).abs()), 4.0))
  expect levels_of(fixes)[each(1..10)] == [0, 10, 20]
}

test "only the coarsest level drops a fix on the far side of the Earth" {
  all = levels_of([at(0, 0.0, 10.0), at(1, 0.0, -170.0), at(2, 0.0, 10.0)])
  expect all.last_items(2).map(level => level.size) == [3, 2]
}

test "even the coarsest level keeps the ends of stays and gaps" {
  hours_and_longitudes = [
    (0, 0),
    (1, 1),
    (2, 2),
    (5, 2),
    (8, 2),
    (9, 3),
    (10, 4),
    (30, 5),
    (31, 6),
    (32, 7),
  ]
  fixes = hours_and_longitudes.map(((hours, longitude)) => at(hours, 0.0, F64(longitude)))
  expect levels_of(fixes)[each(9..tolerances_m.size)] == [0, 2, 4, 6, 7, 9]
}

// Searches along the arc for its nearest place, so as to share no formula with `farthest`.
fn meters_to_arc(place: Place, from: Place, to: Place) -> F64 {
  var low = 0.0, high = 1.0
  for _ in 0..50 {
    (a, b) = (low + (high - low) / 3.0, high - (high - low) / 3.0)
    if meters_between(place, along(from, to, a)) < meters_between(place, along(from, to, b)) {
      high = b
    } else {
      low = a
    }
  }

  meters_between(place, along(from, to, low))
}

fn expect_faithful(fixes: [Fix]) {
  points = points_of(fixes)
  all = levels_of(fixes)
  expect all[0].size == points.size
  for n in 1..all.size {
    kept = all[n]
    expect kept.all(index => all[n - 1].has(index))
    expect points.is_empty() or (kept.has(0) and kept.has(points.size - 1))
    for i in 1..kept.size {
      (from, to) = (points[kept[i - 1]], points[kept[i]])
      for dropped in kept[i - 1] + 1..kept[i] {
        expect meters_to_arc(points[dropped].place, from.place, to.place) <= tolerances_m[n]
        expect points[dropped].fix.time - points[dropped - 1].fix.time <= usual.max_gap_s
        expect points[dropped + 1].fix.time - points[dropped].fix.time <= usual.max_gap_s
      }
    }
  }
}

test "each level stays within its tolerance, and hides no gap" (steps: List<Step>) {
  expect_faithful(walk(steps))
}

test "the tolerance holds where spans are split in the middle" {
  zigzag = List.filled_by(200, i => {
    at(i, F64(200 - i) * if i % 2 == 0 { 0.002 } else { -0.002 }, F64(i) * 0.1)
  })

  expect_faithful(zigzag)
}

// The textbook Douglas-Peucker. It returns the points that it keeps, apart from `first`.
fn plain_kept(points: [Point], first: Size, last: Size, tolerance: F64) -> List<Size> {
  if last == first + 1 { return [last] }
  (offset, meters) = farthest(points[first + 1..last], points[first].place, points[last].place)
  if meters < tolerance { return [last] }
  split = first + 1 + offset
  plain_kept(points, first, split, tolerance) + plain_kept(points, split, last, tolerance)
}

test "a level keeps no more than a run of the plain version for its tolerance" (seed: Int) {
  Scenario { settings, fixes } = scenario_from(seed)
  points = believable(points_of(fixes), settings.max_speed_mps)
  stays = find_stays(points, settings)
  for n, level in levels(points, stays, settings.max_gap_s) {
    var plain = List<Size>()
    for index in 0..points.size {
      is_inside = 0 < index < points.size - 1
        and points[index].fix.time - points[index - 1].fix.time <= settings.max_gap_s
        and points[index + 1].fix.time - points[index].fix.time <= settings.max_gap_s
        and not stays.any(stay => stay.first == index or stay.last == index)
      if is_inside { continue }

      if plain.last() is some(from) {
        plain.append(plain_kept(points, from, index, tolerances_m[n]))
      } else {
        plain.push(index)
      }
    }

    expect level == plain
  }
}

test level_for {
  0.0            => 0
  3.9            => 0
  4.0            => 1
  1023.0         => 4
  1024.0         => 5
  F64.infinity() => 9
}
