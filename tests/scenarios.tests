// Makes journeys of any size, anywhere on Earth, each with settings of its own.

import math { tau }
import random { Rng }
import /src/fix { Fix }
import /src/settings { Settings }
import ./globe { Radians, fix_at, fly, radians_at }

pub data Scenario { settings: Settings, fixes: List<Fix> }

// The bird rests and flies in turn, and makes short trips as it rests. Some of its fixes are wild,
// and they come in any order.
pub fn scenario_from(seed: Int) -> Scenario {
  var rng = random.new(seed)

  // The settings are in proportion to the time between fixes, so that each of them matters.
  pace_s = of_any_size(edit rng, 20)
  speed = of_any_size(edit rng, 8)
  var settings = Settings {
    max_speed_mps: speed,
    max_gap_s: rng.between(pace_s, 6 * pace_s),
    stopover_radius_m: 1 + speed * pace_s / of_any_size(edit rng, 10),
    min_stay_s: rng.between(1, 6 * pace_s),
    max_stopover_silence_s: if rng.chance(0.3) { 0 } else { rng.between(1, 12 * pace_s) },
    max_trip_s: if rng.chance(0.3) { 0 } else { rng.between(1, 16 * pace_s) },
  }

  var fixes = wander(edit rng, settings, pace_s)
  rng.shuffle(edit fixes)

  extreme = if rng.chance(0.5) { 1 } else { Int.max_value() }
  match rng.below(20) {
    0 => settings.max_speed_mps = extreme
    1 => settings.max_gap_s = extreme
    2 => settings.stopover_radius_m = extreme
    3 => settings.min_stay_s = extreme
    4 => settings.max_stopover_silence_s = extreme
    5 => settings.max_trip_s = extreme
    else => {}
  }

  Scenario { settings, fixes }
}

fn wander(edit rng: Rng, settings: Settings, pace_s: Int) -> List<Fix> {
  Settings { max_speed_mps, max_gap_s, stopover_radius_m, min_stay_s, max_stopover_silence_s, .. } =
    settings
  awkward_waits = [
    0,
    max_gap_s,
    max_gap_s + 1,
    9 * max_gap_s,
    min_stay_s,
    min_stay_s - 1,
    max_stopover_silence_s,
    max_stopover_silence_s + 1,
  ]
  var fixes = List<Fix>(), time = rng.between(-60_000_000_000, 240_000_000_000)
  var location = anywhere(edit rng), heading = tau * rng.float(), is_resting = rng.chance(0.5)
  for _ in 0..rng.below(80) {
    wait = if rng.chance(0.2) { awkward_waits[rng.below(8)] } else { rng.between(1, pace_s) }
    time += wait
    if rng.chance(0.12) { is_resting = not is_resting }

    if rng.chance(0.05) {
      fixes.push(fix_at(time, anywhere(edit rng)))
    } else if is_resting and rng.chance(0.25) {
      fixes.push(fix_at(time, fly(location, tau * rng.float(), 3.0 * F64(stopover_radius_m))))
    } else if is_resting {
      scatter_m = 1.2 * F64(stopover_radius_m) * rng.float().powi(3)
      fixes.push(fix_at(time, fly(location, tau * rng.float(), scatter_m)))
    } else {
      heading += rng.normal() * rng.float().powi(4)
      location = fly(location, heading, 1.1 * F64(max_speed_mps * wait) * rng.float())
      fixes.push(fix_at(time, location))
    }
  }

  fixes
}

// Often a pole, or on the date line.
fn anywhere(edit rng: Rng) -> Radians {
  radians_at(coordinate(edit rng, 900_000_000), coordinate(edit rng, 1_800_000_000))
}

fn coordinate(edit rng: Rng, limit: Int) -> i32 {
  i32(if rng.chance(0.4) { limit * rng.between(-1, 1) } else { rng.between(-limit, limit) })
}

// Returns a number from 1 to 2^bits, which is as likely to be small as large.
fn of_any_size(edit rng: Rng, bits: Int) -> Int { rng.between(1, 1 << rng.between(1, bits)) }
