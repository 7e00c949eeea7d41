// Helpers for the tests that ask a store about one bird.

import /flyway { Store }
import /src/fix { Fix }
import /src/odometer { Distance }
import /src/samples { at, hour }
import /src/settings { Settings }

pub const bird = 7

pub const two_day_stays = Settings {
  max_speed_mps: 30,
  max_gap_s: 12 * hour,
  stopover_radius_m: 5000,
  min_stay_s: 48 * hour,
}

// Makes a store, and uploads the bird's fixes to it in bursts of ten.
pub fn store_with(fixes: [Fix], settings: Settings = two_day_stays) -> Store {
  var store = Store(settings)
  for burst in fixes.chunks(10) { store.add(bird, burst) }
  store
}

// A fix at one place for each hour from `first` to `last`, including both.
pub fn hourly(first: Int, last: Int, latitude: F64, longitude: F64 = 4.0) -> List<Fix> {
  List.filled_by(last - first + 1, i => at(first + i, latitude, longitude))
}

// The hours of each stopover's arrival and departure.
pub fn stopover_hours(edit store: Store) -> List<(Int, Int)> {
  store.stopovers(bird).map(stop => (stop.arrival.time / hour, stop.departure.time / hour))
}

pub fn whole_distance(edit store: Store) -> Distance {
  store.distance(bird, Int.min_value(), Int.max_value())
}
