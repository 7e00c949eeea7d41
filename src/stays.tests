import /tests/scenarios { scenario_from }
import ./fix { Fix }
import ./jumps { believable }
import ./samples { Step, at, e7, hour, points_of, usual, walk }

// The usual radius of 5 km is about 0.045 degrees at the equator, and a stay takes 6 hours.
fn spans(fixes: [Fix]) -> List<(Int, Int)> {
  find_stays(points_of(fixes), usual).map(stay => (stay.first, stay.last))
}

// One fix an hour, at these longitudes on the equator.
fn hourly(longitudes: [F64]) -> List<Fix> {
  List.filled_by(longitudes.size, i => at(i, 0.0, longitudes[i]))
}

test "a stay runs from the first fix in its area to the last" {
  expect spans(hourly([0.0, 1.0, 1.01, 1.0, 0.99, 1.0, 1.0, 1.02, 1.0, 2.0])) == [(1, 8)]
}

test "a stay has to last the whole of the least time" {
  expect spans([at(0, 0.0, 1.0), at(6, 0.0, 1.0)]) == [(0, 1)]
  expect spans([at(0, 0.0, 1.0), Fix { ..at(6, 0.0, 1.0), time: 6 * hour - 1 }]) == []
  expect spans([at(0, 0.0, 1.0)]) == [] and spans([]) == []
}

test "a bird that keeps drifting has no stay" {
  expect spans(List.filled_by(50, i => at(i, 0.0, F64(i) * 0.01))) == []
}

test "by default a gap ends a stay, and doesn't count as one" {
  expect spans([at(0, 0.0, 1.0), at(13, 0.0, 1.0)]) == []
  expect spans([at(0, 0.0, 1.0), at(12, 0.0, 1.0), at(25, 0.0, 1.0), at(31, 0.0, 1.0)])
    == [(0, 1), (2, 3)]
}

test "a stay extends both ways across just the silence that's allowed" {
  // The first fix can't start the stay, since it's too far from the one at hour 3.
  silence = each(4, 14)
  day = List.filled_by(25, i => at(i, 0.0, if i == 3 { 1.03 } else { 1.0 }))
  points = points_of(day + [at(-silence, 0.0, 0.97), at(24 + silence, 0.0, 1.0)])

  var settings = Settings { ..usual, min_stay_s: 24 * hour, max_stopover_silence_s: silence * hour }
  expect find_stays(points, settings).map(stay => (stay.first, stay.last)) == [(0, 26)]
  settings.max_stopover_silence_s -= 1
  expect find_stays(points, settings).map(stay => (stay.first, stay.last)) == [(1, 25)]
}

test "a silence that's allowed can start a stay earlier, and so move its circle" {
  points = points_of([at(-14, 0.0, 0.97), at(0, 0.0, 1.0), at(3, 0.0, 1.03), at(9, 0.0, 1.0)])
  expect find_stays(points, usual).map(stay => (stay.first, stay.last)) == [(1, 3)]
  longer = Settings { ..usual, max_stopover_silence_s: 14 * hour }
  expect find_stays(points, longer).map(stay => (stay.first, stay.last)) == [(0, 1), (2, 3)]
}

test "a fix on the way in doesn't cut a stay in two" {
  roost = [1.0, 1.0, 1.0, 1.0, 1.0, 1.0, 1.0].list()
  expect spans(hourly([0.96].list() + roost + [1.02] + roost)) == [(0, 15)]
}

test "a stay on the date line has its center there" {
  fixes = [at(0, 10.0, 179.99), at(6, 10.0, -179.97)]
  [stay] = find_stays(points_of(fixes), usual) else panic("there's one stay")
  expect (stay.center.longitude_e7 - e7(-179.99)).abs() <= 1
}

// The plain version, which searches afresh from every point.
fn plain_stays(points: [Point], settings: Settings) -> List<Stay> {
  var stays = List<Stay>(), free = 0
  for start in 0..points.size {
    if start < free { continue }
    began = points[start].fix.time
    end = points.find_where(point => point.fix.time - began >= settings.min_stay_s) else break
    if not fits(points[start..end + 1], points[start].place, settings) { continue }

    var sum = Place.zero()
    for point in points[start..end + 1] { sum += point.place }
    var center = position_of(sum)
    mean = place_at(center.latitude_e7, center.longitude_e7)
    if not fits(points[start..end + 1], mean, settings) {
      fix = points[start].fix
      center = Position { latitude_e7: fix.latitude_e7, longitude_e7: fix.longitude_e7 }
    }

    place = place_at(center.latitude_e7, center.longitude_e7)
    var first = start, last = end
    while first > free and fits(points[first - 1..last + 1], place, settings) { first -= 1 }
    while last + 1 < points.size and fits(points[first..last + 2], place, settings) { last += 1 }
    stays.push(Stay { first, last, center })
    free = last + 1
  }

  stays
}

fn fits(run: [Point], center: Place, settings: Settings) -> Bool {
  for i in 1..run.size {
    silence = run[i].fix.time - run[i - 1].fix.time
    if settings.max_stopover_silence_s == 0 and silence > settings.max_gap_s { return false }
    if 0 < settings.max_stopover_silence_s < silence { return false }
  }

  run.all(point => meters_between(center, point.place) <= F64(settings.stopover_radius_m))
}

test "the stays are those that the plain version finds" (steps: List<Step>) {
  points = points_of(walk(steps))
  expect find_stays(points, usual) == plain_stays(points, usual)
}

test "the plain version finds the same stays under any settings" (seed: Int) {
  scenario = scenario_from(seed)
  points = believable(points_of(scenario.fixes), scenario.settings.max_speed_mps)
  expect find_stays(points, scenario.settings) == plain_stays(points, scenario.settings)
}

test "no time that a bird spends near one fix is missed, if it's long enough" (steps: List<Step>) {
  points = points_of(walk(steps))
  stays = find_stays(points, usual)
  for first in 0..points.size {
    for last in first..points.size {
      if not fits(points[first..last + 1], points[first].place, usual) { break }
      if points[last].fix.time - points[first].fix.time < 6 * hour { continue }
      expect stays.any(stay => stay.first <= last and first <= stay.last)
    }
  }
}
