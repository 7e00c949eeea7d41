// Tags that lose their position.

import /flyway { Store }
import /src/fix { Fix }
import /src/odometer { Distance }
import /src/samples { at, hour }
import /src/settings { Settings }
import /src/sphere { Position }
import /src/whereabouts { Hop }

const bird = 7

const two_day_stays = Settings {
  max_speed_mps: 30,
  max_gap_s: 12 * hour,
  stopover_radius_m: 5000,
  min_stay_s: 48 * hour,
}

fn store_with(fixes: [Fix]) -> Store {
  var store = Store(two_day_stays)
  store.add(bird, fixes)
  store
}

// A fix at one place for each hour from `first` to `last`, including both.
fn hourly(first: Int, last: Int, latitude: F64, longitude: F64) -> List<Fix> {
  List.filled_by(last - first + 1, i => at(first + i, latitude, longitude))
}

fn stopover_hours(edit store: Store) -> List<(Int, Int)> {
  store.stopovers(bird).map(stop => (stop.arrival.time / hour, stop.departure.time / hour))
}

fn whole_distance(edit store: Store) -> Distance {
  store.distance(bird, Int.min_value(), Int.max_value())
}

test "a week with no position makes no stopover and no distance" {
  (real, lost) = (hourly(0, 72, 52.0, 4.0), hourly(73, 240, 0.0, 0.0))
  var store = store_with(real + lost)
  expect stopover_hours(edit store) == [(0, 72)]
  expect store.fixes(bird) == real + lost and store.set_aside(bird) == lost
  expect whole_distance(edit store) == Distance {}
  expect store.position_at(bird, 130 * hour) == :outside_journey
}

test "a fix with no position is set aside, even if the bird had time to get there" {
  (before, lost, after) = (at(0, 52.0, 4.0), at(100, 0.0, 0.0), at(200, 52.0, 4.0))
  var store = store_with([before, lost, after])
  expect store.set_aside(bird) == [lost]
  expect whole_distance(edit store) == Distance {}
  expect store.position_at(bird, 100 * hour) == :in_gap(Hop { before, after })
}

test "a bird whose only fix has no position is listed, and has an empty journey" {
  lost = at(5, 0.0, 0.0)
  var store = store_with([lost])
  expect store.birds() == [bird] and store.fixes(bird) == [lost]
  expect store.set_aside(bird) == [lost] and store.track(bird, 0.0) == []
  expect store.position_at(bird, lost.time) == :outside_journey
}

test "an estimate can fall at latitude 0, longitude 0, though a fix there is set aside" {
  var store = store_with([at(0, 0.0, -0.1), at(1, 0.0, 0.0), at(2, 0.0, 0.1)])
  expect store.set_aside(bird) == [at(1, 0.0, 0.0)]
  expect whole_distance(edit store).flown_m.is_near(22_239.0, 0.1)
  expect store.position_at(bird, hour) is :estimated(estimate)
    and estimate.position == Position { latitude_e7: 0, longitude_e7: 0 }
}

test "a stopover's center can fall at latitude 0, longitude 0" {
  fixes = [at(0, 0.0, -0.01), at(12, 0.0, -0.01), at(24, 0.0, -0.01)].list()
  var store = store_with(fixes + [at(36, 0.0, 0.01), at(48, 0.0, 0.02)])
  expect store.stopovers(bird).map(stop => stop.center)
    == [Position { latitude_e7: 0, longitude_e7: 0 }]
}

test "a fix that's a centimeter from latitude 0, longitude 0 is ordinary" {
  (latitude_e7, longitude_e7) = each((1, 0), (-1, 0), (0, 1), (0, -1), (1, -1))
  near = Fix { time: hour, latitude_e7: i32(latitude_e7), longitude_e7: i32(longitude_e7) }
  var store = store_with([at(0, 0.0, -0.1), near, at(2, 0.0, 0.1)])
  expect store.set_aside(bird) == [] and store.position_at(bird, hour) == :seen(near)
}
