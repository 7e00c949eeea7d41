// Tracks with at most so many points.

import /flyway { Store, TooFewPoints }
import /src/fix { Fix }
import /src/samples { at, hour }
import ./stores { bird, store_with }

const flight: List<Fix> = [
  at(0, 0.0, 10.0),
  at(1, 0.051, 10.5),
  at(2, 0.1, 11.0),
  at(3, 0.07, 11.5),
  at(4, 0.0, 12.0),
]

// The hours of the track's points, and its tolerance.
fn fitted(edit store: Store, max_points: Int) -> (List<Int>, F64) {
  track = store.fitted_track(bird, max_points)
  (track.points.map(point => point.fix.time / hour), track.tolerance_m)
}

test "a track has the smallest tolerance that fits" {
  var store = store_with(flight)
  expect fitted(edit store, each(5, Int.max_value())) == ([0, 1, 2, 3, 4], 0.0)
  expect fitted(edit store, 4) == ([0, 2, 3, 4], 256.0)
  expect fitted(edit store, 3) == ([0, 2, 4], 4096.0)
  expect fitted(edit store, 2) == ([0, 4], 16_384.0)
}

test "a track leaves room unused if the next finer one has too many points" {
  var fixes = flight
  fixes[1] = at(1, 0.07, 10.5)
  var store = store_with(fixes)
  expect fitted(edit store, 4) == ([0, 2, 4], 4096.0)
  expect store.track(bird, 1024.0).size == 5
}

test "a fitted track can be coarser than any scale gives" {
  var store = store_with([at(0, 0.0, 10.0), at(12, 5.0, 15.0), at(24, 0.0, 20.0)])
  expect fitted(edit store, 3) == ([0, 12, 24], 0.0)
  expect fitted(edit store, 2) == ([0, 24], 1_048_576.0)
  expect store.track(bird, each(2_000_000.0, F64.infinity())).size == 3
}

test "a flight out and back fits in two points, even from the far side of the Earth" {
  // Each leg is 10 degrees along the equator, or 1,112 km.
  (legs, tolerance) = each(
    (3, 4_194_304.0),
    (4, 16_777_216.0),
    (15, 16_777_216.0),
    (16, 67_108_864.0),
    (18, 67_108_864.0),
  )
  fixes = List.filled_by(2 * legs + 1, i => at(12 * i, 0.0, 175.0 - 10.0 * F64((i - legs).abs())))
  var store = store_with(fixes)
  expect fitted(edit store, 2) == ([0, 24 * legs], tolerance)
}

test "a fitted track counts crossings of the date line" {
  var store =
    store_with([at(0, 0.0, 179.2), at(1, 0.0, 179.7), at(2, 0.0, -179.8), at(3, 0.0, -179.3)])
  expect fitted(edit store, 3) == ([0, 3], 4.0)
  expect store.fitted_track(bird, 3).points.map(point => point.turns) == [0, 1]
}

test "one step for a flight of over half the world goes the short way" {
  // The bird flies east from 105°E to 55°W.
  fixes = List.filled_by(21, i => at(12 * i, 0.0, F64((285 + 10 * i) % 360 - 180)))
  var store = store_with(fixes)
  expect store.fitted_track(bird, 3).points.last()?.turns == 1
  expect store.fitted_track(bird, 2).points.last()?.turns == 0
  expect fitted(edit store, 2) == ([0, 240], 16_777_216.0)
}

test "fixes that are set aside take no room" {
  var store = store_with(flight + [at(5, 0.0, 0.0), at(6, 40.0, 12.0)])
  expect fitted(edit store, 5) == ([0, 1, 2, 3, 4], 0.0)
}

test "late fixes change the track that fits" {
  var store = store_with([flight[0], flight[1], flight[4]])
  expect fitted(edit store, 3) == ([0, 1, 4], 0.0)

  store.add(bird, [flight[3], flight[2]])
  expect fitted(edit store, 3) == ([0, 2, 4], 4096.0)
}

test "a bird with no fix, or just one, fits in two points" {
  var unseen = store_with([]), seen_once = store_with(flight[..1])
  expect fitted(edit unseen, 2) == ([], 0.0)
  expect fitted(edit seen_once, 2) == ([0], 0.0)
}

test "a number below 2 is refused for any bird" {
  var store = store_with(flight[..each(0, 1, 5)])
  room = each(1, 0, -1, Int.min_value())
  expect store.fitted_track(bird, room) fails TooFewPoints { max_points } and max_points == room
}

test "a stopover isn't dropped to make a track fit" {
  rest = List.filled_by(49, i => at(1 + i, 0.0, 10.5))
  var store = store_with(rest + [at(0, 0.0, 10.0), at(50, 0.0, 11.0)])
  expect fitted(edit store, 4) == ([0, 1, 49, 50], 4.0)
  expect store.fitted_track(bird, 3) fails TooFewPoints { max_points: 3 }
}

test "a gap isn't hidden to make a track fit, but a late fix can close it" {
  var store = store_with([at(0, 0.0, 10.0), at(1, 0.0, 10.5), at(14, 0.0, 11.5), at(15, 0.0, 12.0)])
  expect fitted(edit store, 4) == ([0, 1, 14, 15], 0.0)
  expect store.fitted_track(bird, 3) fails TooFewPoints { max_points: 3 }

  store.add(bird, [at(7, 0.0, 11.0)])
  expect fitted(edit store, 3) == ([0, 15], 4.0)
}
