// Checks what a caller gets from a store against the rules, under any settings.

import random { Rng }
import /flyway { Store, TooFewPoints }
import /src/fix { Fix }
import /src/odometer { Distance }
import /src/samples { at, usual }
import /src/track { TrackPoint }
import ./globe { fix_at, fly, meters, meters_off_course, radians_at, radians_of }
import ./scenarios { Scenario, scenario_from }
import ./stores { bird, store_with }

fn store_for(scenario: Scenario) -> Store { store_with(scenario.fixes, scenario.settings) }

fn drawn(edit store: Store, meters_per_pixel: F64) -> List<Fix> {
  store.track(bird, meters_per_pixel).map(point => point.fix)
}

fn believed(edit store: Store) -> List<Fix> { drawn(edit store, 0.0) }

// The scales at which the level of detail changes, those just short of them, and the extremes.
fn scales() -> List<F64> {
  var all: List<F64> = [0.0, F64.infinity()]
  for n in 0..=10 { all.extend([4.0.powi(n) * 0.999, 4.0.powi(n)]) }
  all
}

fn expect_within(tolerance_m: F64, track: [Fix], fixes: [Fix]) {
  expect track.first() == fixes.first() and track.last() == fixes.last()
  for i in 1..track.size {
    (from, to) = (track[i - 1], track[i])
    for fix in fixes.filter(fix => from.time < fix.time < to.time) {
      expect meters_off_course(radians_of(fix), radians_of(from), radians_of(to)) <= tolerance_m
    }
  }
}

test "no believed fix is more than a pixel from its part of the track" (seed: Int) {
  var store = store_for(scenario_from(seed))
  fixes = believed(edit store)
  for scale in scales() { expect_within(scale, drawn(edit store, scale), fixes) }
}

test "a track uses the coarsest level whose tolerance is at most a pixel" {
  tolerance = 4.0.powi(each(1..=9))
  (start, middle, end) = (at(0, 0.0, 175.0), at(10, 0.0, 180.0), at(20, 0.0, -175.0))
  within = fix_at(middle.time, fly(radians_of(middle), 0.0, tolerance - 0.05))
  beyond = fix_at(middle.time, fly(radians_of(middle), 0.0, tolerance + 0.05))

  var store = store_with([start, within, end], usual)
  expect drawn(edit store, tolerance - 0.01) == [start, within, end]
  expect drawn(edit store, tolerance) == [start, end]

  store = store_with([start, beyond, end], usual)
  expect drawn(edit store, 4.0 * tolerance - 0.01) == [start, beyond, end]
}

fn gaps_in(fixes: [Fix], max_gap_s: Int) -> List<(Fix, Fix)> {
  var gaps = List<(Fix, Fix)>()
  for i in 1..fixes.size {
    if fixes[i].time - fixes[i - 1].time > max_gap_s { gaps.push((fixes[i - 1], fixes[i])) }
  }

  gaps
}

fn marked_in(track: [TrackPoint]) -> List<(Fix, Fix)> {
  var marked = List<(Fix, Fix)>()
  for i, point in track {
    if point.follows_gap { marked.push((track[i - 1].fix, point.fix)) }
  }

  marked
}

test "a track marks just the silences that are over the store's limit" (seed: Int) {
  scenario = scenario_from(seed)
  var store = store_for(scenario)
  gaps = gaps_in(believed(edit store), scenario.settings.max_gap_s)
  for scale in scales() { expect marked_in(store.track(bird, scale)) == gaps }
}

test "a number of points is refused just when it can't hold what a track must keep" (seed: Int) {
  scenario = scenario_from(seed)
  var store = store_for(scenario)
  fixes = believed(edit store)
  var needed = Set.of(fixes.first_items(1) + fixes.last_items(1))
  for (from, to) in gaps_in(fixes, scenario.settings.max_gap_s) { needed.extend([from, to]) }
  for stop in store.stopovers(bird) { needed.extend([stop.arrival, stop.departure]) }

  least = max(needed.size, 2)
  for room in -1..least {
    expect store.fitted_track(bird, room) fails TooFewPoints { max_points } and max_points == room
  }

  for room in least..fixes.size + 3 {
    expect Set.of(store.fitted_track(bird, room).points.map(point => point.fix)).has_all(needed)
  }
}

test "a fitted track fits, is within its tolerance and marks just the gaps" (seed: Int) {
  scenario = scenario_from(seed)
  var store = store_for(scenario)
  fixes = believed(edit store)
  for room in 2..=fixes.size {
    track = store.fitted_track(bird, room) catch _ { continue }
    expect track.points.size <= room
    expect_within(track.tolerance_m, track.points.map(point => point.fix), fixes)
    expect marked_in(track.points) == gaps_in(fixes, scenario.settings.max_gap_s)
  }
}

test "a fitted track is what trying one scale after another would find" (seed: Int) {
  var store = store_for(scenario_from(seed))
  tolerances = List.filled_by(10, n => if n == 0 { 0.0 } else { 4.0.powi(n) })
  by_scale = tolerances.map(scale => store.track(bird, scale))
  for room in 2..by_scale[0].size + 3 {
    if by_scale.find_where(track => track.size <= room) is some(n) {
      track = store.fitted_track(bird, room)
      expect track.points == by_scale[n] and track.tolerance_m == tolerances[n]
    } else {
      track = store.fitted_track(bird, room) catch _ { continue }
      expect track.tolerance_m > 262_144.0
    }
  }
}

fn hop_m(from: Fix, to: Fix) -> F64 { meters(radians_of(from), radians_of(to)) }

fn is_flyable(from: Fix, to: Fix, speed: Int) -> Bool {
  from.time < to.time and hop_m(from, to) / F64(to.time - from.time) <= F64(speed)
}

test "the believed fixes are the most that can be flown at the store's top speed" (seed: Int) {
  scenario = scenario_from(seed)
  speed = scenario.settings.max_speed_mps
  var store = store_for(scenario)
  route = believed(edit store)
  for i in 1..route.size { expect is_flyable(route[i - 1], route[i], speed) }

  // longest[i] counts the fixes of the longest route that ends at all[i].
  all = store.fixes(bird).filter(fix => (fix.latitude_e7, fix.longitude_e7) != (0, 0))
  var longest = List.filled(all.size, 1)
  for to in 0..all.size {
    for from in 0..to {
      if is_flyable(all[from], all[to], speed) { longest[to] = max(longest[to], longest[from] + 1) }
    }
  }

  expect route.size == (longest.max() else 0)
  expect store.set_aside(bird) == store.fixes(bird).filter(fix => not route.has(fix))
}

// Returns the time of a fix, a second to either side of one, any time between two, or an extreme.
fn any_time(edit rng: Rng, fixes: [Fix]) -> Int {
  (a, b) = (rng.choice(fixes)?.time else 0, rng.choice(fixes)?.time else 0)
  match rng.below(10) {
    0 => Int.min_value()
    1 => Int.max_value()
    2..=5 => a + rng.between(-1, 1)
    else => rng.between(min(a, b), max(a, b))
  }
}

fn plain_distance(edit store: Store, max_gap_s: Int, from: Int, to: Int) -> Distance {
  (fixes, stops, trips) = (believed(edit store), store.stopovers(bird), store.trips(bird))
  var total = Distance {}
  for i in 1..fixes.size {
    (before, after) = (fixes[i - 1], fixes[i])
    (start, end) = (max(from, before.time), min(to, after.time))
    if start >= end { continue }

    share_m = hop_m(before, after) * F64(end - start) / F64(after.time - before.time)
    if after.time - before.time > max_gap_s {
      if end == after.time { total.across_gaps_m += hop_m(before, after) }
    } else if trips.any(trip => trip.last_inside.time <= start and end <= trip.first_back.time) {
      total.on_trips_m += share_m
    } else if stops.any(stop => stop.arrival.time <= start and end <= stop.departure.time) {
      total.within_stopovers_m += share_m
    } else {
      total.flown_m += share_m
    }
  }

  total
}

test "a period gets its share of each hop, by the store's gap limit, stopovers and trips" (
  seed: Int,
) {
  scenario = scenario_from(seed)
  var store = store_for(scenario), rng = random.new(seed)
  for _ in 0..40 {
    (from, to) = (any_time(edit rng, scenario.fixes), any_time(edit rng, scenario.fixes))
    given = store.distance(bird, from, to)
    plain = plain_distance(edit store, scenario.settings.max_gap_s, from, to)
    expect given.flown_m.is_near(plain.flown_m, 0.0001)
    expect given.across_gaps_m.is_near(plain.across_gaps_m, 0.0001)
    expect given.within_stopovers_m.is_near(plain.within_stopovers_m, 0.0001)
    expect given.on_trips_m.is_near(plain.on_trips_m, 0.0001) and given.on_trips_m >= 0.0
    expect given.flown_m >= 0.0 and given.across_gaps_m >= 0.0 and given.within_stopovers_m >= 0.0
  }
}

test "an estimate is where a steady flight by the shortest way would be" (seed: Int) {
  scenario = scenario_from(seed)
  var store = store_for(scenario), rng = random.new(seed)
  fixes = believed(edit store)
  for i in 1..fixes.size {
    (from, to) = (radians_of(fixes[i - 1]), radians_of(fixes[i]))
    silence = fixes[i].time - fixes[i - 1].time
    if silence == 1 { continue }

    elapsed = rng.between(1, silence - 1)
    answer = store.position_at(bird, fixes[i - 1].time + elapsed)
    expect (answer is :estimated(_)) == (silence <= scenario.settings.max_gap_s)
    :estimated(estimate) = answer else continue

    // A position is rounded to about a centimeter.
    location = radians_at(estimate.position.latitude_e7, estimate.position.longitude_e7)
    flown_m = meters(from, to) * F64(elapsed) / F64(silence)
    expect meters(from, location).is_near(flown_m, 0.01)
    expect meters(location, to).is_near(meters(from, to) - flown_m, 0.01)
  }
}

test "a stopover keeps the store's settings, and lists each trip outside its circle" (seed: Int) {
  scenario = scenario_from(seed)
  chosen_s = scenario.settings.max_stopover_silence_s
  allowed_s = if chosen_s > 0 { chosen_s } else { scenario.settings.max_gap_s }
  var store = store_for(scenario)
  fixes = believed(edit store)
  var listed = store.trips(bird).reversed()
  for index, stop in store.stopovers(bird) {
    center = radians_at(stop.center.latitude_e7, stop.center.longitude_e7)
    held = fixes.filter(fix => stop.arrival.time <= fix.time <= stop.departure.time)
    for i in 1..held.size { expect held[i].time - held[i - 1].time <= allowed_s }

    radius_m = F64(scenario.settings.stopover_radius_m)
    inside = held.filter(fix => meters(center, radians_of(fix)) <= radius_m)
    expect inside.first() == stop.arrival and inside.last() == stop.departure

    var trip_count = 0, away_s = 0
    for i in 1..inside.size {
      (left, back) = (inside[i - 1], inside[i])
      away = held.filter(fix => left.time < fix.time < back.time)
      if away.is_empty() { continue }
      expect back.time - left.time <= scenario.settings.max_trip_s
      trip_count += 1
      away_s += back.time - left.time

      trip = listed.pop() else panic("a trip isn't listed")
      expect (trip.stopover, trip.last_inside, trip.first_back) == (index, left, back)
      expect away.has(trip.farthest)
      expect trip.farthest_m.is_near(meters(center, radians_of(trip.farthest)), 0.0001)
      expect away.all(fix => meters(center, radians_of(fix)) <= trip.farthest_m + 0.0001)
    }

    expect (stop.trip_count, stop.on_trips_s) == (trip_count, away_s)
    expect stop.departure.time - stop.arrival.time - away_s >= scenario.settings.min_stay_s
  }

  expect listed == []
}

test "a new store that's given the saved fixes has the same journey" (seed: Int) {
  scenario = scenario_from(seed)
  var store = store_with(scenario.fixes + scenario.fixes.first_items(5), scenario.settings)
  var restored = store_with(store.fixes(bird), scenario.settings)
  expect restored.stopovers(bird) == store.stopovers(bird)
  expect restored.trips(bird) == store.trips(bird)
  expect restored.set_aside(bird) == store.set_aside(bird)
  for scale in scales() {
    expect restored.track(bird, scale) == store.track(bird, scale)
  }
}

test "fixes with no position are set aside, and change no other answer" (seed: Int) {
  scenario = scenario_from(seed)
  var store = store_for(scenario), rng = random.new(seed), lost = List<Fix>()

  // They come in runs that can outnumber the real fixes, before, among and after those.
  for _ in 0..rng.below(5) {
    start = rng.choice(scenario.fixes)?.time else 0
    pace_s = rng.between(-1, 1) * (1 << rng.below(24))
    for i in 0..rng.below(100) {
      lost.push(Fix { ..at(0, 0.0, 0.0), time: start + i * pace_s })
    }
  }

  var failed = store_with(scenario.fixes + lost, scenario.settings)
  expect Set.of(failed.set_aside(bird)) == Set.of(store.set_aside(bird) + lost)
  expect failed.stopovers(bird) == store.stopovers(bird)
  expect failed.trips(bird) == store.trips(bird)
  for scale in scales() { expect failed.track(bird, scale) == store.track(bird, scale) }

  room = max(drawn(edit store, 1000.0).size, 2)
  expect failed.fitted_track(bird, room) == store.fitted_track(bird, room)

  all = failed.fixes(bird)
  for _ in 0..20 {
    (from, to) = (any_time(edit rng, all), any_time(edit rng, all))
    expect failed.position_at(bird, from) == store.position_at(bird, from)
    expect failed.distance(bird, from, to) == store.distance(bird, from, to)
  }
}

// Otherwise the tests above could pass without trying much.
test "the generated journeys often have each thing that the rules are about" {
  var stopped = 0, jumped = 0, silent = 0, crossed = 0, simplified = 0, slept = 0, returned = 0
  for seed in 0..100 {
    var store = store_for(scenario_from(seed))
    full = store.track(bird, 0.0)
    if store.stopovers(bird).size > 1 { stopped += 1 }
    if store.trips(bird).size > 0 { returned += 1 }
    if store.set_aside(bird).size > 1 { jumped += 1 }
    if full.any(point => point.follows_gap) { silent += 1 }
    if full.any(point => point.turns != 0) { crossed += 1 }
    if drawn(edit store, 1e6).size < drawn(edit store, 64.0).size { simplified += 1 }
    woken = full.filter(point => point.follows_gap).map(point => point.fix.time)
    stops = store.stopovers(bird)
    if stops.any(stop => woken.any(time => stop.arrival.time < time <= stop.departure.time)) {
      slept += 1
    }
  }

  for count in [stopped, jumped, silent, crossed, simplified, slept, returned] {
    expect count >= 20
  }
}
