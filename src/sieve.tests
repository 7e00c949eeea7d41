import math { tau }
import random
import /tests/globe { fix_at, fly, radians_at }
import /tests/scenarios { Scenario, scenario_from }
import ./circle { stretch_end }
import ./fix { Fix }
import ./samples { points_of, usual }

// A few hundred fixes, of a bird that goes back and forth between places that are close together.
fn roaming(seed: Int) -> Scenario {
  var rng = random.new(seed)
  settings = Settings {
    ..usual,
    max_gap_s: 100,
    stopover_radius_m: 1 << rng.below(16),
    min_stay_s: rng.between(1, 3000),
    max_trip_s: rng.between(1, 2000),
  }

  radius_m = F64(settings.stopover_radius_m)
  middle = radians_at(i32(rng.between(-9, 9) * 100_000_000), i32(rng.between(-2, 2) * 900_000_000))
  places = List.filled_by(4, _ => fly(middle, tau * rng.float(), 3.0 * radius_m * rng.float()))
  (scatter_m, restlessness) = (2.0 * radius_m * rng.float().powi(2), rng.float().powi(3))

  var fixes = List<Fix>(), time = 0, place = middle
  for _ in 0..300 {
    time += if rng.chance(0.01) { rng.between(100, 101) } else { rng.between(1, 40) }
    if rng.chance(restlessness) { place = places[rng.below(4)] }
    fixes.push(fix_at(time, fly(place, tau * rng.float(), scatter_m * rng.float())))
  }

  Scenario { settings, fixes }
}

test "no point at which a stay can start is ruled out" (seed: Int) {
  Scenario { settings, fixes } = if each(true, false) { roaming(seed) } else { scenario_from(seed) }
  points = points_of(fixes).chunks_by(point => point.fix.time).map(same_time => same_time[0])
  var sieve = Sieve(points, settings)
  for start in 0..points.size {
    if sieve.rules_out(points, start, settings) {
      expect stretch_end(points, start, settings) is none
    }
  }
}

test "every other point is ruled out, unless a meter more of radius would let it start one" (
  seed: Int,
) {
  Scenario { settings, fixes } = roaming(seed)
  points = points_of(fixes)
  wider = Settings { ..settings, stopover_radius_m: settings.stopover_radius_m + 1 }
  var sieve = Sieve(points, settings)
  for start in 0..points.size {
    expect sieve.rules_out(points, start, settings) or stretch_end(points, start, wider) is not none
  }
}

// Otherwise the tests above could pass without trying them.
test "the generated birds often have starts that are ruled out by a dead end, and real ones" {
  var reused = 0, mixed = 0
  for seed in 0..100 {
    Scenario { settings, fixes } = roaming(seed)
    points = points_of(fixes)
    var sieve = Sieve(points, settings), has_reused = false, has_start = false
    for start in 0..points.size {
      if sieve.is_in_dead_end(start) { has_reused = true }
      if not sieve.rules_out(points, start, settings) { has_start = true }
    }

    if has_reused { reused += 1 }
    if has_reused and has_start { mixed += 1 }
  }

  expect reused >= 20 and mixed >= 5
}
