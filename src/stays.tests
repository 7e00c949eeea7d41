import /tests/scenarios { scenario_from }
import ./jumps { believable }
import ./samples { Step, at, e7, hour, points_of, usual, walk }
import ./sphere { meters_between }

// The usual radius of 5 km is about 0.045 degrees at the equator, and a stay takes 6 hours.
fn spans(fixes: [Fix]) -> List<(Int, Int)> {
  find_stays(points_of(fixes), usual).map(stay => (stay.first, stay.last))
}

// One fix an hour, at these longitudes on the equator.
fn on_equator(longitudes: [F64]) -> List<Fix> {
  List.filled_by(longitudes.size, i => at(i, 0.0, longitudes[i]))
}

test "a stay runs from the first fix in its area to the last" {
  expect spans(on_equator([0.0, 1.0, 1.01, 1.0, 0.99, 1.0, 1.0, 1.02, 1.0, 2.0])) == [(1, 8)]
}

test "a stay has to last the whole of the least time" {
  expect spans([at(0, 0.0, 1.0), at(6, 0.0, 1.0)]) == [(0, 1)]
  expect spans([at(0, 0.0, 1.0), Fix { ..at(6, 0.0, 1.0), time: 6 * hour - 1 }]) == []
  expect spans([at(0, 0.0, 1.0)]) == [] and spans([]) == []
}

test "a bird that keeps drifting has no stay" {
  expect spans(List.filled_by(50, i => at(i, 0.0, F64(i) * 0.01))) == []
}

test "by default a gap ends a stay, and doesn't count as one" {
  expect spans([at(0, 0.0, 1.0), at(13, 0.0, 1.0)]) == []
  expect spans([at(0, 0.0, 1.0), at(12, 0.0, 1.0), at(25, 0.0, 1.0), at(31, 0.0, 1.0)])
    == [(0, 1), (2, 3)]
}

test "a stay extends both ways across just the silence that's allowed" {
  // The first fix can't start the stay, since it's too far from the one at hour 3.
  silence = each(4, 14)
  day = List.filled_by(25, i => at(i, 0.0, if i == 3 { 1.03 } else { 1.0 }))
  points = points_of(day + [at(-silence, 0.0, 0.97), at(24 + silence, 0.0, 1.0)])

  var settings = Settings { ..usual, min_stay_s: 24 * hour, max_stopover_silence_s: silence * hour }
  expect find_stays(points, settings).map(stay => (stay.first, stay.last)) == [(0, 26)]
  settings.max_stopover_silence_s -= 1
  expect find_stays(points, settings).map(stay => (stay.first, stay.last)) == [(1, 25)]
}

test "a silence that's allowed can start a stay earlier, and so move its circle" {
  points = points_of([at(-14, 0.0, 0.97), at(0, 0.0, 1.0), at(3, 0.0, 1.03), at(9, 0.0, 1.0)])
  expect find_stays(points, usual).map(stay => (stay.first, stay.last)) == [(1, 3)]
  longer = Settings { ..usual, max_stopover_silence_s: 14 * hour }
  expect find_stays(points, longer).map(stay => (stay.first, stay.last)) == [(0, 1), (2, 3)]
}

test "a fix on the way in doesn't cut a stay in two" {
  roost = [1.0, 1.0, 1.0, 1.0, 1.0, 1.0, 1.0].list()
  expect spans(on_equator([0.96].list() + roost + [1.02] + roost)) == [(0, 15)]
}

test "a stay on the date line has its center there" {
  fixes = [at(0, 10.0, 179.99), at(6, 10.0, -179.97)]
  [stay] = find_stays(points_of(fixes), usual) else panic("there's one stay")
  expect (stay.center.longitude_e7 - e7(-179.99)).abs() <= 1
}

// The first and last points of each stay, and of each of its trips.
fn outline(fixes: [Fix], max_trip_hours: Int) -> List<(Int, Int, List<(Int, Int)>)> {
  stays = find_stays(points_of(fixes), Settings { ..usual, max_trip_s: max_trip_hours * hour })
  stays.map(stay => (stay.first, stay.last, stay.trips.map(trip => (trip.left, trip.back))))
}

test "a trip pauses the count toward the least time, and doesn't restart it" {
  fixes = on_equator([1.0, 1.0, 1.0, 1.0, 1.5, 1.0, 1.5, 1.0, 1.0, 1.0, 1.0])
  expect outline(fixes, 2) == [(0, 10, [(3, 5), (5, 7)])]
  expect outline(fixes, 1) == [] and outline(fixes[..10], 2) == []
}

test "a stay doesn't extend back through a trip into the stay before it" {
  fixes =
    on_equator([1.0, 1.5, 1.0].list() + List.filled(6, 1.0) + [1.5, 1.0] + List.filled(7, 1.5))
  expect outline(fixes, 2) == [(0, 10, [(0, 2), (8, 10)]), (11, 17, [])]
}

test "a rest during an allowed trip isn't a stay of its own" {
  fixes = on_equator(List.filled(7, 1.0) + List.filled(7, 1.5) + [1.0])
  expect outline(fixes, 8) == [(0, 14, [(6, 14)])]
  expect outline(fixes, 7) == [(0, 6, []), (7, 13, [])]
}

test "the mean is the center only if its own stay spans the stretch, and has the least time" {
  // The mean is too far east to hold the point at hour 2, which then costs two hours.
  fixes = on_equator([1.0, 1.04, 0.96, 1.04, 1.04, 1.04, 1.04, 1.04, 1.04])
  (max_trip_s, size, center) = each((2 * hour, 9, 1.0228571), (2 * hour, 8, 1.0), (hour, 9, 1.0))
  stays = find_stays(points_of(fixes[..size]), Settings { ..usual, max_trip_s })
  expect stays.map(stay => (stay.first, stay.last, stay.center.longitude_e7))
    == [(0, size - 1, e7(center))]
}

test "a trip that's allowed can start a stay earlier, and so split it" {
  fixes = on_equator([0.97, 1.5].list() + List.filled(4, 1.0) + [1.03] + List.filled(4, 1.0))
  whole = fixes + List.filled_by(7, i => at(11 + i, 0.0, 1.042))
  expect outline(whole, 0) == [(2, 17, [])]
  expect outline(whole, 2) == [(0, 10, [(0, 2)]), (11, 17, [])]
}

// The plain version, which searches afresh from every point, and tries every end.
fn plain_stays(points: [Point], settings: Settings) -> List<Stay> {
  var stays = List<Stay>(), free = 0
  for start, point in points {
    if start < free { continue }
    own = Position { latitude_e7: point.fix.latitude_e7, longitude_e7: point.fix.longitude_e7 }
    marks = inside(points, own, settings)
    end = List.filled_by(points.size - start, i => start + i).first_where(last => {
      fits(points, marks, start, last, settings) and is_long(points, marks, start, last, settings)
    }) else continue

    var sum = Place.zero()
    for i in start..=end {
      if marks[i] { sum += points[i].place }
    }

    var stay = plain_stay(points, own, start, free, settings)
    mean_marks = inside(points, position_of(sum), settings)
    if mean_marks[start] {
      other = plain_stay(points, position_of(sum), start, free, settings)
      if other.last >= end and is_long(points, mean_marks, other.first, other.last, settings) {
        stay = other
      }
    }

    free = stay.last + 1
    stays.push(stay)
  }

  stays
}

fn plain_stay(
  points: [Point],
  center: Position,
  start: Int,
  free: Int,
  settings: Settings,
) -> Stay {
  marks = inside(points, center, settings)
  var first = start, last = start
  for i in free..points.size {
    if i < first and fits(points, marks, i, start, settings) { first = i }
    if i > last and fits(points, marks, start, i, settings) { last = i }
  }

  trips = plain_trips(marks, first, last)
  Stay { first, last, center, trips, away_s: trips.sum(trip => seconds(points, trip)) }
}

fn inside(points: [Point], center: Position, settings: Settings) -> List<Bool> {
  place = place_at(center.latitude_e7, center.longitude_e7)
  points.map(point => meters_between(place, point.place) <= F64(settings.stopover_radius_m))
}

fn plain_trips(marks: [Bool], first: Int, last: Int) -> List<Absence> {
  var trips = List<Absence>(), left = first
  for i in first + 1..=last {
    if marks[i] and not marks[i - 1] { trips.push(Absence { left, back: i }) }
    if marks[i] { left = i }
  }

  trips
}

fn seconds(points: [Point], trip: Absence) -> Int {
  points[trip.back].fix.time - points[trip.left].fix.time
}

fn fits(points: [Point], marks: [Bool], first: Int, last: Int, settings: Settings) -> Bool {
  if not marks[first] or not marks[last] { return false }
  for i in first + 1..=last {
    silence = points[i].fix.time - points[i - 1].fix.time
    if settings.max_stopover_silence_s == 0 and silence > settings.max_gap_s { return false }
    if 0 < settings.max_stopover_silence_s < silence { return false }
  }

  plain_trips(marks, first, last).all(trip => seconds(points, trip) <= settings.max_trip_s)
}

fn is_long(points: [Point], marks: [Bool], first: Int, last: Int, settings: Settings) -> Bool {
  away_s = plain_trips(marks, first, last).sum(trip => seconds(points, trip))
  points[last].fix.time - points[first].fix.time - away_s >= settings.min_stay_s
}

test "the stays are those that the plain version finds" (steps: List<Step>) {
  points = points_of(walk(steps))
  settings = Settings { ..usual, max_trip_s: each(0, 4, 24) * hour }
  expect find_stays(points, settings) == plain_stays(points, settings)
}

test "the plain version finds the same stays under any settings" (seed: Int) {
  scenario = scenario_from(seed)
  points = believable(points_of(scenario.fixes), scenario.settings.max_speed_mps)
  expect find_stays(points, scenario.settings) == plain_stays(points, scenario.settings)
}

test "no time that a bird spends near one fix is missed, if it's long enough" (steps: List<Step>) {
  points = points_of(walk(steps))
  settings = Settings { ..usual, max_trip_s: each(0, 4) * hour }
  stays = find_stays(points, settings)
  for first, anchor in points {
    marks = points.map(point => meters_between(anchor.place, point.place) <= 5000.0)
    for last in first..points.size {
      if not fits(points, marks, first, last, settings) { continue }
      if not is_long(points, marks, first, last, settings) { continue }
      expect stays.any(stay => stay.first <= first <= stay.last)
    }
  }
}

test "a tag that repeats two places a hair too far apart gets the plain version's stays" (
  visits: List<(Bool, u8)>,
) {
  // These are seven nanometers over the radius apart, which is too little for the sieve to tell.
  var fixes = List<Fix>()
  for (is_first, hours) in visits.first_items(12) {
    (latitude, longitude) = if is_first { (10.0, 10.0) } else { (10.0245154, 10.0000608) }
    for _ in 0..=hours % 5 { fixes.push(at(fixes.size, latitude, longitude)) }
  }

  points = points_of(fixes)
  settings = Settings { ..usual, stopover_radius_m: 2726, max_trip_s: 3 * hour }
  expect find_stays(points, settings) == plain_stays(points, settings)
}
