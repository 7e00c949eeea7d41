// Checks what a caller gets from a store against SPEC.md and NOTES.md, under any settings.

import /flyway { Store }
import /src/fix { Fix }
import /src/samples { at, usual }
import /src/settings { Settings }
import ./globe { fix_at, fly, meters_off_course, spot_of }
import ./trips { Trip, trip_from }

const bird = 7

fn store_with(trip: Trip) -> Store {
  var store = Store(trip.settings)
  for burst in trip.fixes.chunks(10) { store.add(bird, burst) }
  store
}

fn drawn(edit store: Store, meters_per_pixel: F64) -> List<Fix> {
  store.track(bird, meters_per_pixel).map(point => point.fix)
}

fn believed(edit store: Store) -> List<Fix> { drawn(edit store, 0.0) }

// The scales at which the level of detail changes, those just short of them, and the extremes.
fn scales() -> List<F64> {
  var all: List<F64> = [0.0, F64.infinity()]
  for n in 0..=10 { all.extend([4.0.powi(n) * 0.999, 4.0.powi(n)]) }
  all
}

test "no believed fix is more than a pixel from its part of the track" (seed: Int) {
  var store = store_with(trip_from(seed))
  fixes = believed(edit store)
  for scale in scales() {
    track = drawn(edit store, scale)
    expect track.first() == fixes.first() and track.last() == fixes.last()
    for i in 1..track.size {
      (from, to) = (track[i - 1], track[i])
      for fix in fixes.filter(fix => from.time < fix.time < to.time) {
        expect meters_off_course(spot_of(fix), spot_of(from), spot_of(to)) <= scale
      }
    }
  }
}

test "a track uses the coarsest level whose tolerance is at most a pixel" {
  tolerance = 4.0.powi(each(1..=9))
  (start, middle, end) = (at(0, 0.0, 175.0), at(10, 0.0, 180.0), at(20, 0.0, -175.0))
  within = fix_at(middle.time, fly(spot_of(middle), 0.0, tolerance - 0.05))
  beyond = fix_at(middle.time, fly(spot_of(middle), 0.0, tolerance + 0.05))

  var store = store_with(Trip { settings: usual, fixes: [start, within, end] })
  expect drawn(edit store, tolerance - 0.01) == [start, within, end]
  expect drawn(edit store, tolerance) == [start, end]

  store = store_with(Trip { settings: usual, fixes: [start, beyond, end] })
  expect drawn(edit store, 4.0 * tolerance - 0.01) == [start, beyond, end]
}

test "a track marks just the silences that are over the store's limit" (seed: Int) {
  trip = trip_from(seed)
  var store = store_with(trip), gaps = List<(Fix, Fix)>()
  fixes = believed(edit store)
  for i in 1..fixes.size {
    silence = fixes[i].time - fixes[i - 1].time
    if silence > trip.settings.max_gap_s { gaps.push((fixes[i - 1], fixes[i])) }
  }

  for scale in scales() {
    track = store.track(bird, scale)
    var marked = List<(Fix, Fix)>()
    for i, point in track {
      if point.follows_gap { marked.push((track[i - 1].fix, point.fix)) }
    }

    expect marked == gaps
  }
}
