import random
import time
import ./src/samples { Cell, Step, at, hour, usual, walk }

test "late and repeated fixes come back once, in time order" {
  var store = Store(usual)
  store.add(7, [at(9, 52.0, 4.0), at(5, 51.0, 4.0)])
  store.add(7, [at(1, 50.0, 4.0), at(9, 52.0, 4.0)])
  expect store.fixes(7) == [at(1, 50.0, 4.0), at(5, 51.0, 4.0), at(9, 52.0, 4.0)]
}

test "a log that's sent again each day is stored just once" {
  log = List.filled_by(30, day => at(24 * day, 50.0, 4.0))
  var store = Store(usual)
  for days in 1..=30 { store.add(7, log[..days]) }
  expect store.birds.get(7)?.uploaded.size == 30
}

test "each bird has its own fixes, and an empty upload makes no bird" {
  var store = Store(usual)
  store.add(7, [at(1, 50.0, 4.0)])
  store.add(-2, [at(1, 10.0, 4.0)])
  store.add(3, [])
  expect store.birds() == [-2, 7]
  expect store.fixes(-2) == [at(1, 10.0, 4.0)] and store.fixes(3) == []
}

fn seconds_at(text: Str) -> Int { (time.parse(text) else panic("it's a time")).seconds() }
fn first_second() -> Int { seconds_at("0001-01-01T00:00:00Z") }
fn last_second() -> Int { seconds_at("9999-12-31T23:59:59Z") }

test "an upload with an invalid fix is refused whole" {
  bad = each(
    at(2, 90.0000001, 0.0),
    at(2, -90.0000001, 0.0),
    at(2, 0.0, 180.0000001),
    at(2, 0.0, -180.0000001),
    Fix { ..at(2, 0.0, 0.0), time: 1_799_366_400_000 },
    Fix { ..at(2, 0.0, 0.0), time: Int.min_value() },
    Fix { ..at(2, 0.0, 0.0), time: first_second() - 1 },
    Fix { ..at(2, 0.0, 0.0), time: last_second() + 1 },
  )

  var store = Store(usual)
  expect store.add(7, [at(1, 50.0, 4.0), bad]) fails InvalidFix { index: 1 }
  expect store.add(7, [bad, at(1, 50.0, 4.0), bad]) fails InvalidFix { index: 0 }
  expect store.birds() == []
}

test "a journey can run from the start of the year 1 to the end of 9999" {
  first = Fix { ..at(0, 0.0, 1.0), time: first_second() }
  last = Fix { ..at(0, 0.0, 2.0), time: last_second() }
  var store = Store(usual)
  store.add(7, [last, first])
  expect store.track(7, 0.0).map(point => point.fix) == [first, last]
  expect store.position_at(7, 0) is :in_gap(hop) and hop.before == first and hop.after == last
}

test "the poles and both names of the date line are valid" {
  expect at(0, each(-90.0, 90.0), each(-180.0, 180.0)).is_valid()
}

test "each of the first four settings has to be above zero" {
  bad = each(0, -1)
  expect Store(Settings { ..usual, max_speed_mps: bad }) fails :max_speed_mps
  expect Store(Settings { ..usual, max_gap_s: bad }) fails :max_gap_s
  expect Store(Settings { ..usual, stopover_radius_m: bad }) fails :stopover_radius_m
  expect Store(Settings { ..usual, min_stay_s: bad }) fails :min_stay_s
}

test "a negative silence is refused, once the other settings have been checked" {
  negative = Settings { ..usual, max_stopover_silence_s: each(-1, Int.min_value()) }
  expect Store(negative) fails :max_stopover_silence_s
  expect Store(Settings { ..negative, max_speed_mps: 0 }) fails :max_speed_mps
  expect Store(Settings { ..negative, max_gap_s: 0 }) fails :max_gap_s
  expect Store(Settings { ..negative, stopover_radius_m: 0 }) fails :stopover_radius_m
  expect Store(Settings { ..negative, min_stay_s: 0 }) fails :min_stay_s
}

test "a negative trip is refused, once the other settings have been checked" {
  negative = Settings { ..usual, max_trip_s: each(-1, Int.min_value()) }
  expect Store(negative) fails :max_trip_s
  expect Store(Settings { ..negative, max_speed_mps: 0 }) fails :max_speed_mps
  expect Store(Settings { ..negative, min_stay_s: 0 }) fails :min_stay_s
  expect Store(Settings { ..negative, max_stopover_silence_s: -1 }) fails :max_stopover_silence_s
}

test "late fixes can change which fix is set aside" {
  var store = Store(usual)
  store.add(7, [at(1, 0.0, 1.0), at(2, 0.5, 1.0), at(3, 50.0, 4.0)])
  expect store.set_aside(7) == [at(3, 50.0, 4.0)]

  store.add(7, [at(-1, 48.0, 4.0), at(0, 49.0, 4.0)])
  expect store.set_aside(7) == [at(1, 0.0, 1.0), at(2, 0.5, 1.0)]
  expect store.fixes(7).size == 5 and store.set_aside(8) == []
}

test "a late fix closes a gap, and one that's set aside doesn't" {
  var store = Store(usual)
  store.add(7, [at(0, 50.0, 4.0), at(20, 52.0, 4.0), at(10, 0.0, 1.0)])
  expect store.position_at(7, 5 * hour) is :in_gap(_)

  store.add(7, [at(10, 51.0, 4.0)])
  expect store.position_at(7, 5 * hour) is :estimated(_)
  expect store.position_at(8, 5 * hour) == :outside_journey
}

test "a late fix from elsewhere splits a stopover, but an impossible one doesn't" {
  var store = Store(usual)
  fixes = [at(0, 50.0, 4.0), at(6, 50.0, 4.0), at(12, 50.0, 4.0), at(18, 50.0, 4.0)]
  store.add(7, fixes)
  store.add(7, [at(8, 0.0, 1.0)])
  expect store.stopovers(7).map(stop => (stop.arrival, stop.departure)) == [(fixes[0], fixes[3])]

  store.add(7, [at(9, 51.0, 4.0)])
  expect store.stopovers(7).map(stop => (stop.arrival, stop.departure))
    == [(fixes[0], fixes[1]), (fixes[2], fixes[3])]
}

test "the order of uploads makes no difference" (steps: List<Step>, wild: List<Cell>, seed: Int) {
  fixes = walk(steps) + wild.map(cell => cell.fix())
  settings = Settings { ..usual, max_trip_s: each(0, 6 * hour) }
  var at_once = Store(settings)
  at_once.add(7, fixes)

  // This store gets some fixes twice, another bird's too, and questions between the bursts.
  var rng = random.new(seed), piecemeal = Store(settings)
  var shuffled = fixes + fixes.first_items(3)
  rng.shuffle(edit shuffled)
  for burst in shuffled.chunks(1 + rng.below(5)) {
    piecemeal.add(7, burst)
    piecemeal.add(8, [at(rng.below(50), 20.0, 179.0)])
    if rng.chance(0.5) { _ = piecemeal.stopovers(7) }
  }

  expect piecemeal.stopovers(7) == at_once.stopovers(7)
  expect piecemeal.trips(7) == at_once.trips(7)
  expect piecemeal.set_aside(7) == at_once.set_aside(7)
  expect piecemeal.track(7, 2000.0) == at_once.track(7, 2000.0)
}

test "a late fix shows up in the track at the scales where it matters" {
  var store = Store(usual)
  store.add(7, [at(0, 0.0, 1.0), at(4, 0.0, 3.0)])
  expect store.track(7, 1000.0).size == 2

  store.add(7, [at(2, 0.1, 2.0)])
  expect store.track(7, 1000.0).size == 3 and store.track(7, 20_000.0).size == 2
  expect store.track(8, 1000.0) == []
}

test "a scale that's negative or isn't a number is refused" {
  var store = Store(usual)
  expect store.track(7, each(-1.0, F64.nan())) fails InvalidScale { .. }
}

test "each fix is either in the full track or set aside" (steps: List<Step>, wild: List<Cell>) {
  var store = Store(usual)
  store.add(7, walk(steps) + wild.map(cell => cell.fix()))
  both = store.track(7, 0.0).map(point => point.fix) + store.set_aside(7)
  expect both.sorted() == store.fixes(7)
}
