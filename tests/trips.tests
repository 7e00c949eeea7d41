// Birds that leave a stopover and come back.

import /flyway { Store }
import /src/fix { Fix }
import /src/odometer { Distance }
import /src/samples { at, e7, hour }
import /src/settings { Settings }
import /src/sphere { Position }
import ./stores { bird, hourly, store_with, two_day_stays }

const six_hour_trips = allowing(6 * hour)

// Three latitudes, on longitude 4°E.
const home = 52.0
const field = 52.2
const far_field = 52.3

fn allowing(max_trip_s: Int) -> Settings { Settings { ..two_day_stays, max_trip_s } }

// Puts other fixes in place of those that have the same times.
fn replacing(fixes: [Fix], others: [Fix]) -> List<Fix> {
  fixes.map(fix => others.first_where(other => other.time == fix.time) else fix)
}

// Each stopover's arrival and departure, its number of trips, and their hours.
fn stopovers(edit store: Store) -> List<(Int, Int, Int, F64)> {
  store.stopovers(bird).map(stop => {
    away = F64(stop.on_trips_s) / F64(hour)
    (stop.arrival.time / hour, stop.departure.time / hour, stop.trip_count, away)
  })
}

// Each trip's stopover, and the hours of its last fix inside, its farthest and its first back.
fn trips(edit store: Store) -> List<(Int, Int, Int, Int)> {
  store.trips(bird).map(trip => {
    (left, back) = (trip.last_inside.time / hour, trip.first_back.time / hour)
    (trip.stopover, left, trip.farthest.time / hour, back)
  })
}

fn expect_distance(
  edit store: Store,
  expected: Distance,
  from: Int = Int.min_value(),
  to: Int = Int.max_value(),
) {
  given = store.distance(bird, from, to)
  expect given.flown_m.is_near(expected.flown_m, 0.1)
  expect given.across_gaps_m.is_near(expected.across_gaps_m, 0.1)
  expect given.within_stopovers_m.is_near(expected.within_stopovers_m, 0.1)
  expect given.on_trips_m.is_near(expected.on_trips_m, 0.1)
}

fn one_trip() -> List<Fix> {
  away = [at(60, field, 4.0), at(61, far_field, 4.0), at(62, field, 4.0)]
  replacing(hourly(0, 100, home), away)
}

test "a stopover carries on through a trip of up to the longest" {
  var store = store_with(one_trip(), allowing(each(6 * hour, 4 * hour, Int.max_value())))
  expect stopovers(edit store) == [(0, 100, 1, 4.0)]
  expect store.stopovers(bird)[0].center
    == Position { latitude_e7: e7(home), longitude_e7: e7(4.0) }
  expect trips(edit store) == [(0, 59, 61, 63)]
  expect store.trips(bird)[0].farthest_m.is_near(33_358.5, 0.1)
  expect_distance(edit store, Distance { on_trips_m: 66_717.0 })
  expect_distance(edit store, Distance { on_trips_m: 22_239.0 }, 59 * hour + hour / 2, 61 * hour)
}

test "a trip's fixes are believed, and show in a track at a fine scale" {
  var store = store_with(one_trip(), allowing(each(6, 4) * hour))
  turn = at(61, far_field, 4.0)
  expect store.set_aside(bird) == [] and store.position_at(bird, turn.time) == :seen(turn)
  expect store.track(bird, 1000.0).any(point => point.fix == turn)
  expect store.track(bird, 1_000_000.0).map(point => point.fix.time / hour) == [0, 100]
}

test "a trip that's too long ends a stopover" {
  var store = store_with(one_trip(), allowing(each(4 * hour - 1, 0)))
  expect stopovers(edit store) == [(0, 59, 0, 0.0)] and trips(edit store) == []
  expect_distance(edit store, Distance { flown_m: 66_717.0 })
}

test "a bird that feeds elsewhere each day has a stopover only if trips are allowed" {
  fixes = List.filled_by(240, i => at(i, if 10 <= i % 24 <= 12 { field } else { home }, 4.0))
  var store = store_with(fixes, six_hour_trips)
  expect stopovers(edit store) == [(0, 239, 10, 40.0)]
  expect trips(edit store)
    == List.filled_by(10, day => (0, 24 * day + 9, 24 * day + 10, 24 * day + 13))
  expect store.trips(bird)[0].farthest_m.is_near(22_239.0, 0.1)
  expect_distance(edit store, Distance { on_trips_m: 444_780.3 })

  store = store_with(fixes, allowing(0))
  expect stopovers(edit store) == []
}

test "time on a trip doesn't count toward the least time" {
  var store = store_with(replacing(hourly(0, 49, home), [at(20, field, 4.0)]), six_hour_trips)
  expect stopovers(edit store) == [] and trips(edit store) == []
  expect_distance(edit store, Distance { flown_m: 44_478.0 })

  store.add(bird, [at(50, home, 4.0)])
  expect stopovers(edit store) == [(0, 50, 1, 2.0)] and trips(edit store) == [(0, 19, 20, 21)]
  expect_distance(edit store, Distance { on_trips_m: 44_478.0 })
}

test "a bird that isn't back yet has departed, until an upload shows it back in time" {
  (fixes, back) = (hourly(0, 60, home) + hourly(61, 63, field), at(66, home, 4.0))
  var store = store_with(fixes, six_hour_trips)
  expect stopovers(edit store) == [(0, 60, 0, 0.0)] and trips(edit store) == []
  expect_distance(edit store, Distance { flown_m: 22_239.0 })

  store.add(bird, [back])
  expect stopovers(edit store) == [(0, 66, 1, 6.0)] and trips(edit store) == [(0, 60, 61, 66)]
  expect_distance(edit store, Distance { on_trips_m: 44_478.0 })

  store = store_with(fixes + [Fix { ..back, time: back.time + 1 }], six_hour_trips)
  expect stopovers(edit store) == [(0, 60, 0, 0.0)] and trips(edit store) == []
  expect_distance(edit store, Distance { flown_m: 44_478.0 })
}

test "a trip can hold a gap, but a silence that's too long ends its stopover" {
  fixes = hourly(0, 48, home) + [at(49, field, 4.0), at(62, far_field, 4.0)] + hourly(63, 70, home)
  var store =
    store_with(fixes, Settings { ..allowing(24 * hour), max_stopover_silence_s: 14 * hour })
  expect stopovers(edit store) == [(0, 70, 1, 15.0)] and trips(edit store) == [(0, 48, 62, 63)]
  expect store.position_at(bird, 55 * hour) is :in_gap(_)
  expect_distance(edit store, Distance { on_trips_m: 55_597.5, across_gaps_m: 11_119.5 })

  store = store_with(fixes, allowing(24 * hour))
  expect stopovers(edit store) == [(0, 48, 0, 0.0)] and trips(edit store) == []
  expect_distance(edit store, Distance { flown_m: 55_597.5, across_gaps_m: 11_119.5 })
}

test "an allowed silence in the circle isn't a trip, even if it's longer than one may be" {
  var store = store_with(hourly(0, 20, home) + hourly(32, 48, home), six_hour_trips)
  expect stopovers(edit store) == [(0, 48, 0, 0.0)] and trips(edit store) == []
}

test "a stopover extends back through a trip" {
  arriving = [at(0, 52.04, 4.0), at(1, field, 4.0)].list()
  var store = store_with(arriving + hourly(2, 30, home) + hourly(31, 60, 51.99), six_hour_trips)
  expect stopovers(edit store) == [(0, 60, 1, 2.0)] and trips(edit store) == [(0, 0, 1, 2)]
  expect store.stopovers(bird)[0].center.latitude_e7 == e7(51.9959184)
  expect_distance(edit store, Distance { on_trips_m: 40_030.2, within_stopovers_m: 1112.0 })
}

test "fixes that are set aside make no trip, and a trip can cross the date line" {
  wrong = [at(20, 0.0, 0.0), at(80, 40.0, 179.9)].list()
  fixes = hourly(0, 60, 0.0, 179.0) + hourly(62, 130, 0.0, 179.9)
  var store = store_with(replacing(fixes, wrong + [at(100, 0.0, -179.9)]), six_hour_trips)
  expect store.set_aside(bird) == wrong
  expect stopovers(edit store) == [(0, 60, 0, 0.0), (62, 130, 1, 2.0)]
  expect trips(edit store) == [(1, 99, 100, 101)]
  expect store.trips(bird)[0].farthest_m.is_near(22_239.0, 0.1)
  expect_distance(edit store, Distance { flown_m: 100_075.6, on_trips_m: 44_478.0 })
}

test "a bird with no fixes has no trips" {
  var store = store_with(one_trip(), six_hour_trips)
  expect store.trips(bird + 1) == []
}

test "of two fixes that are equally far on opposite sides, the earlier is the farthest" {
  (north, east) = each((0.2, 0.0), (-0.2, 0.0), (0.0, 0.3), (0.0, -0.3))
  away = [at(60, home + north, 4.0 + east), at(61, home - north, 4.0 - east)]
  var store = store_with(replacing(hourly(0, 100, home), away), six_hour_trips)
  expect trips(edit store) == [(0, 59, 60, 62)]
}

test "with trips of a day allowed, a place that's visited daily can become the center" {
  fixes = List.filled_by(600, i => at(i, if i % 24 <= 2 { field } else { home }, 4.0))
  var store = store_with(fixes, allowing(24 * hour))
  expect store.stopovers(bird).map(stop => stop.center.latitude_e7) == [e7(field)]
}
