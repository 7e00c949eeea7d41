// Describes the trips that a bird made from its stopovers.

import ./circle { is_inside }
import ./fix { Fix }
import ./settings { Settings }
import ./sphere { Place, Point, is_in_time_order, meters_between, place_at, times_rise }
import ./stays { Absence, Stay, Stopover, is_stay, seconds_of }

part proofs/trips

// A run of believed fixes outside a stopover's circle, between two inside it. It lasts from
// `last_inside` to `first_back`.
pub data Trip {
  // The index of its stopover in the bird's list, from 0.
  stopover: Size,
  last_inside: Fix,
  first_back: Fix,
  // The fix that's farthest from the stopover's center, or the earliest of several.
  farthest: Fix,
  // How many meters that fix is from the center.
  farthest_m: F64,
}

pub spec fn Trip.seconds(self) -> Int { @first_back.time - @last_inside.time }

// The trips have the same ends as the absences, in the same order.
pub spec fn have_same_ends(trips: [Trip], absences: [Absence], points: [Point]) -> Bool {
  trips.size == absences.size and every n, absence in absences {
    absence.left < absence.back < points.size
      and trips[n].last_inside == points[absence.left].fix
      and trips[n].first_back == points[absence.back].fix
  }
}

pub spec fn trips_from(stopover: Int, trips: [Trip]) -> [Trip] {
  trips.filter(trip => trip.stopover == stopover)
}

// Each trip is of one of the stopovers, and each stopover has just its own.
pub spec fn lists_each_trip(
  trips: [Trip],
  stopovers: [Stopover],
  points: [Point],
  settings: Settings,
) -> Bool {
  trips.all(trip => trip.stopover < stopovers.size)
    and every i, stop in stopovers { are_trips_of(stop, trips_from(i, trips), points, settings) }
}

// At the stopover, the bird is outside the circle just when it's on one of these trips. None of
// them is too long, and the bird spends the least time there without them.
pub spec fn are_trips_of(
  stop: Stopover,
  trips: [Trip],
  points: [Point],
  settings: Settings,
) -> Bool {
  center = place_at(stop.center.latitude_e7, stop.center.longitude_e7)
  stop.trip_count == trips.size
    and stop.on_trips_s == trips.sum(trip => trip.seconds())
    and trips.all(trip => trip.seconds() <= settings.max_trip_s)
    and stop.departure.time - stop.arrival.time - stop.on_trips_s >= settings.min_stay_s
    and every at, point in points {
      time = point.fix.time
      trips.any(trip => trip.last_inside.time < time < trip.first_back.time)
        == (stop.arrival.time <= time <= stop.departure.time
          and not is_inside(center, points, at, settings))
    }
}

// Places that are equally far from a center, such as on opposite sides of it, can be measured some
// nanometers apart.
const rounding_m = 1e-6

// Lists the trips of each stay in turn.
pub fn trips_of(points: [Point], stays: [Stay]) -> List<Trip> {
  proved require every stay in stays {
    every absence in stay.trips { absence.left + 1 < absence.back < points.size }
  }

  claim every trip in result { trip.stopover < stays.size }
  claim every i, stay in stays { have_same_ends(trips_from(i, result), stay.trips, points) }

  var trips = List<Trip>()
  for stopover, stay in stays {
    invariant every trip in trips { trip.stopover < stopover }

    center = stay.place()
    own = stay.trips.map(absence => trip_of(absence, stopover, center, points))
    prove every i in 0..stopover { identical(trips_from(i, trips + own), trips_from(i, trips)) }
    trips.append(own)
  }

  trips
}

fn trip_of(absence: Absence, stopover: Size, center: Place, points: [Point]) -> Trip {
  proved require absence.left + 1 < absence.back < points.size
  claim result.stopover == stopover
  claim result.last_inside == points[absence.left].fix
    and result.first_back == points[absence.back].fix

  away = points[absence.left + 1..absence.back]
  var farthest = away[0].fix, farthest_m = meters_between(center, away[0].place)
  for point in away[1..] {
    meters = meters_between(center, point.place)
    if meters > farthest_m + rounding_m { (farthest, farthest_m) = (point.fix, meters) }
  }

  (last_inside, first_back) = (points[absence.left].fix, points[absence.back].fix)
  Trip { stopover, last_inside, first_back, farthest, farthest_m }
}
