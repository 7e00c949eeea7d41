// Tags that lose their position, sleep at night or report late.

import /src/fix { Fix }
import /src/odometer { Distance }
import /src/samples { at, hour }
import /src/settings { Settings }
import /src/sphere { Position }
import /src/whereabouts { Hop }
import ./stores { bird, hourly, stopover_hours, store_with, two_day_stays, whole_distance }

fn allowing_silence(seconds: Int) -> Settings {
  Settings { ..two_day_stays, max_stopover_silence_s: seconds }
}

test "a week with no position makes no stopover and no distance" {
  (real, lost) = (hourly(0, 72, 52.0, 4.0), hourly(73, 240, 0.0, 0.0))
  var store = store_with(real + lost)
  expect stopover_hours(edit store) == [(0, 72)]
  expect store.fixes(bird) == real + lost and store.set_aside(bird) == lost
  expect whole_distance(edit store) == Distance {}
  expect store.position_at(bird, 130 * hour) == :outside_journey
}

test "a fix with no position is set aside, even if the bird had time to get there" {
  (before, lost, after) = (at(0, 52.0, 4.0), at(100, 0.0, 0.0), at(200, 52.0, 4.0))
  var store = store_with([before, lost, after])
  expect store.set_aside(bird) == [lost]
  expect whole_distance(edit store) == Distance {}
  expect store.position_at(bird, 100 * hour) == :in_gap(Hop { before, after })
}

test "a bird whose only fix has no position is listed, and has an empty journey" {
  lost = at(5, 0.0, 0.0)
  var store = store_with([lost])
  expect store.birds() == [bird] and store.fixes(bird) == [lost]
  expect store.set_aside(bird) == [lost] and store.track(bird, 0.0) == []
  expect store.position_at(bird, lost.time) == :outside_journey
}

test "an estimate can fall at latitude 0, longitude 0, though a fix there is set aside" {
  var store = store_with([at(0, 0.0, -0.1), at(1, 0.0, 0.0), at(2, 0.0, 0.1)])
  expect store.set_aside(bird) == [at(1, 0.0, 0.0)]
  expect whole_distance(edit store).flown_m.is_near(22_239.0, 0.1)
  expect store.position_at(bird, hour) is :estimated(estimate)
    and estimate.position == Position { latitude_e7: 0, longitude_e7: 0 }
}

test "a stopover's center can fall at latitude 0, longitude 0" {
  fixes = [at(0, 0.0, -0.01), at(12, 0.0, -0.01), at(24, 0.0, -0.01)].list()
  var store = store_with(fixes + [at(36, 0.0, 0.01), at(48, 0.0, 0.02)])
  expect store.stopovers(bird).map(stop => stop.center)
    == [Position { latitude_e7: 0, longitude_e7: 0 }]
}

test "a fix that's a centimeter from latitude 0, longitude 0 is ordinary" {
  (latitude_e7, longitude_e7) = each((1, 0), (-1, 0), (0, 1), (0, -1), (1, -1))
  near = Fix { time: hour, latitude_e7: i32(latitude_e7), longitude_e7: i32(longitude_e7) }
  var store = store_with([at(0, 0.0, -0.1), near, at(2, 0.0, 0.1)])
  expect store.set_aside(bird) == [] and store.position_at(bird, hour) == :seen(near)
}

// Twenty days of a tag that's silent for 14 hours each night, while its bird moves a kilometer.
fn solar_fixes() -> List<Fix> {
  var fixes = List<Fix>()
  for day in 0..20 {
    fixes.append(hourly(24 * day + 7, 24 * day + 17, if day % 2 == 0 { 52.0 } else { 52.01 }, 4.0))
  }

  fixes
}

test "a solar tag shows a stopover only if the whole of its nightly silence is allowed" {
  var store = store_with(solar_fixes(), allowing_silence(each(14 * hour, Int.max_value())))
  expect stopover_hours(edit store) == [(7, 473)]

  store = store_with(solar_fixes(), allowing_silence(each(14 * hour - 1, 0)))
  expect stopover_hours(edit store) == []
}

test "a solar tag's nights are gaps, whether or not they're in a stopover" {
  var store = store_with(solar_fixes(), allowing_silence(each(14 * hour, 14 * hour - 1, 0)))
  expect store.position_at(bird, 24 * hour)
    == :in_gap(Hop { before: at(17, 52.0, 4.0), after: at(31, 52.01, 4.0) })

  whole = whole_distance(edit store)
  expect whole.across_gaps_m.is_near(21_127.1, 0.1)
  expect whole.flown_m == 0.0 and whole.within_stopovers_m == 0.0

  track = store.track(bird, 1_000_000.0)
  expect track.size == 40 and track.count(point => point.follows_gap) == 19
}

test "a bird that moves on during a silence that's allowed has two stopovers" {
  fixes = hourly(0, 48, 52.0, 4.0) + hourly(62, 110, 53.0, 4.0)
  var store = store_with(fixes, allowing_silence(14 * hour))
  expect stopover_hours(edit store) == [(0, 48), (62, 110)]
}

test "a silence that isn't a gap can end a stopover, until a fix with a position fills it" {
  fixes = hourly(0, 48, 52.0, 4.0) + hourly(51, 99, 52.0, 4.0)
  var store = store_with(fixes, allowing_silence(2 * hour))
  expect stopover_hours(edit store) == [(0, 48), (51, 99)]
  estimate = store.position_at(bird, 49 * hour)
  expect estimate is :estimated(_)

  store.add(bird, [at(50, 0.0, 0.0)])
  expect stopover_hours(edit store) == [(0, 48), (51, 99)]
  expect store.position_at(bird, 49 * hour) == estimate

  store.add(bird, [at(50, 52.0, 4.0)])
  expect stopover_hours(edit store) == [(0, 99)]
}

test "a gap counts in the day that ends at the fix after it, and not in one that starts there" {
  var store = store_with([at(0, 52.0, 4.0), at(90 * 24, 12.0, -16.0)])
  expect (store.distance(bird, 7_689_600, 7_776_000).across_gaps_m / 1000.0).round() == 4797.0
  expect store.distance(bird, 7_689_600, 7_775_999) == Distance {}
  expect store.distance(bird, 7_776_000, 7_862_400) == Distance {}
}

test "a tag that's a second late loses its stopover, unless a setting leaves a margin" {
  fixes = List.filled_by(61, i => Fix { ..at(0, 52.0, 4.0), time: 12 * hour * i + i % 2 })
  var store = store_with(fixes)
  expect stopover_hours(edit store) == []

  with_margin =
    each(Settings { ..two_day_stays, max_gap_s: 13 * hour }, allowing_silence(13 * hour))
  store = store_with(fixes, with_margin)
  expect stopover_hours(edit store) == [(0, 720)]
}
