import ./fix { Fix }
import ./samples { Step, at, hour, points_of, usual, walk }
import ./settings { Settings }
import ./stays { find_stays }

const meters_per_degree = 111_195.08

// Two degrees across the date line, a stopover with a little moving, a degree, and a gap of five.
const journey = [
  at(0, 0.0, 179.0),
  at(4, 0.0, -179.0),
  at(8, 0.0, -178.99),
  at(12, 0.0, -179.0),
  at(14, 0.0, -178.0),
  at(40, 0.0, -173.0),
]

fn measure(fixes: [Fix], from: Int, to: Int, settings: Settings = usual) -> Distance {
  points = points_of(fixes)
  distance(points, readings(points, find_stays(points, settings), settings.max_gap_s), from, to)
}

fn Distance.is_degrees(
  self,
  flown: F64,
  across_gaps: F64,
  within_stopovers: F64,
  on_trips: F64,
) -> Bool {
  @flown_m.is_near(flown * meters_per_degree, 0.1)
    and @across_gaps_m.is_near(across_gaps * meters_per_degree, 0.1)
    and @within_stopovers_m.is_near(within_stopovers * meters_per_degree, 0.1)
    and @on_trips_m.is_near(on_trips * meters_per_degree, 0.1)
}

test "each hop counts as flown, across a gap, within a stopover or on a trip" {
  (from, to) = (Int.min_value(), Int.max_value())
  expect measure(journey, from, to).is_degrees(3.0, 5.0, 0.02, 0.0)

  // The bird goes half a degree away from its stopover, and comes back.
  with_trip = journey.list() + [at(9, 0.0, -178.5), at(10, 0.0, -179.0)]
  settings = Settings { ..usual, max_trip_s: 2 * hour }
  expect measure(with_trip, from, to, settings).is_degrees(3.0, 5.0, 0.01, 0.99)
}

test "a period that cuts a hop gets its share" {
  expect measure(journey, 1 * hour, 6 * hour).is_degrees(1.5, 0.0, 0.005, 0.0)
}

test "a gap counts in the period in which the bird is seen again" {
  expect measure(journey, 14 * hour, 40 * hour - 1) == Distance {}
  expect measure(journey, 40 * hour - 1, 40 * hour).is_degrees(0.0, 5.0, 0.0, 0.0)
}

test "an empty period or journey has no distance" {
  expect measure(journey, 6 * hour, each(6 * hour, 0)) == Distance {}
  expect measure(journey.first_items(each(0, 1)), -hour, hour) == Distance {}
}

test "two periods that meet add up to the plain sum of the hops" (steps: List<Step>, cut: u16) {
  points = points_of(walk(steps))
  stays = find_stays(points, usual)
  var plain = Distance {}
  for i in 1..points.size {
    meters = meters_between(points[i - 1].place, points[i].place)
    is_staying = stays.any(stay => stay.first < i <= stay.last)
    is_silent = points[i].fix.time - points[i - 1].fix.time > 12 * hour
    if is_staying { plain.within_stopovers_m += meters }
    if is_silent { plain.across_gaps_m += meters }
    if not is_staying and not is_silent { plain.flown_m += meters }
  }

  early = measure(walk(steps), Int.min_value(), Int(cut) * 60)
  late = measure(walk(steps), Int(cut) * 60, Int.max_value())
  expect (early.flown_m + late.flown_m).is_near(plain.flown_m, 0.001)
  expect (early.across_gaps_m + late.across_gaps_m).is_near(plain.across_gaps_m, 0.001)
  expect (early.within_stopovers_m + late.within_stopovers_m).is_near(
    plain.within_stopovers_m,
    0.001,
  )
  expect early.on_trips_m == 0.0 and late.on_trips_m == 0.0
}
