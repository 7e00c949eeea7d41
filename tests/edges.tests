// What the rules give at their edges, where an answer can surprise a user.

import /flyway { Store }
import /src/fix { Fix }
import /src/samples { at, e7, hour }
import /src/settings { Settings }
import /src/sphere { Position }
import ./stores { bird, hourly, stopover_hours, store_with, two_day_stays, whole_distance }

fn position(latitude: F64, longitude: F64) -> Position {
  Position { latitude_e7: e7(latitude), longitude_e7: e7(longitude) }
}

fn centers(edit store: Store) -> List<Position> { store.stopovers(bird).map(stop => stop.center) }

test "the mean isn't the center if its circle has the least time, but doesn't span the stretch" {
  longitudes = [9.95, 10.0, 9.96, 9.96, 10.04]
  fixes = List.filled_by(5, i => at(12 * i, 0.0, longitudes[i]))
  var store = store_with(fixes, Settings { ..two_day_stays, min_stay_s: 36 * hour })
  expect stopover_hours(edit store) == [(12, 48)]
  expect centers(edit store) == [position(0.0, 10.0)]
}

test "a fix that's a hair too far to start a stopover doesn't rule out another at its latitude" {
  fixes = hourly(2, 7, 10.0245154, 10.0000608) + [at(0, 10.0, 10.0), at(1, 10.0, 10.0000608)]
  settings = Settings {
    ..two_day_stays,
    stopover_radius_m: 2726,
    min_stay_s: 6 * hour,
    max_trip_s: 3 * hour,
  }

  var store = store_with(fixes, settings)
  expect stopover_hours(edit store) == [(0, 7)] and store.trips(bird) == []
  expect centers(edit store) == [position(10.0210132, 10.0000608)]
}

test "a stopover can take the first fix of the next, which then needs another" {
  later = hourly(49, 49, 52.04) + hourly(50, 97, 52.07)
  var store = store_with(hourly(0, 48, 52.0) + later), alone = store_with(later)
  expect stopover_hours(edit store) == [(0, 49)]
  expect stopover_hours(edit alone) == [(49, 97)]

  store.add(bird, [at(98, 52.07, 4.0)])
  expect stopover_hours(edit store) == [(0, 49), (50, 98)]
}

test "a burst of wrong fixes displaces the real ones that it outnumbers" {
  real = hourly(0, 99, 52.0)
  wrong = List.filled_by(120, i => Fix { ..at(50, 25.0, 4.0), time: 50 * hour + 1 + i })
  var store = store_with(real + wrong)
  expect store.set_aside(bird) == hourly(23, 77, 52.0) and stopover_hours(edit store) == []

  store = store_with(real + wrong[..54])
  expect store.set_aside(bird) == wrong[..54] and stopover_hours(edit store) == [(0, 99)]
}

test "a site that's wider than the radius is no stopover, and its moves count as flown" {
  fixes = List.filled_by(480, i => at(i, if i % 24 < 12 { 52.0 } else { 52.054 }, 4.0))
  var store = store_with(fixes)
  expect stopover_hours(edit store) == []
  expect whole_distance(edit store).flown_m.round() == 234_177.0

  store = store_with(fixes, Settings { ..two_day_stays, stopover_radius_m: 7000 })
  expect stopover_hours(edit store) == [(0, 479)]
  whole = whole_distance(edit store)
  expect whole.within_stopovers_m.round() == 234_177.0 and whole.flown_m == 0.0
}

test "slow, steady travel is a chain of stopovers" {
  var store = store_with(List.filled_by(240, i => at(i, 0.0, 10.0 + 0.0009 * F64(i))))
  expect stopover_hours(edit store) == [(0, 73), (74, 147), (148, 221)]
}

test "a long hop across the date line follows the great circle, far north of both its ends" {
  (from, to) = (at(0, 60.0, -160.0), at(48, 60.0, 110.0))
  var store = store_with([from, to], Settings { ..two_day_stays, max_gap_s: 48 * hour })
  expect store.position_at(bird, 24 * hour) is :estimated(estimate)
    and estimate.position == position(67.7923457, 155.0)
  expect store.track(bird, 1000.0).map(point => (point.fix, point.turns)) == [(from, 0), (to, -1)]
}
