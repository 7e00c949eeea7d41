// Adds up how far a bird went.

import ./sphere { Point, meters_between }
import ./stays { Absence, Stay }
import ./whereabouts { ends_a_gap, is_gap }

// Meters along the shortest way from each believed fix to the next. The four parts don't overlap.
pub data Distance {
  // Travel that the tag followed.
  flown_m: F64 = 0.0,
  // The least that the bird can have flown while its tag was silent, even during a stopover
  // or a trip.
  across_gaps_m: F64 = 0.0,
  // Moves inside a stopover's circle, which include the tag's own scatter.
  within_stopovers_m: F64 = 0.0,
  // The hops of trips away from stopovers, including those out and back.
  on_trips_m: F64 = 0.0,
}

// The sum of the hops up to a point, with each in the one part that it belongs to.
pub spec fn sum_of_hops(points: [Point], stays: [Stay], max_gap_s: Int, up_to: Int) -> Distance {
  if not (0 < up_to < points.size) { return Distance {} }
  earlier = sum_of_hops(points, stays, max_gap_s, up_to - 1)
  meters = meters_between(points[up_to - 1].place, points[up_to].place)
  if ends_a_gap(points, up_to, max_gap_s) {
    Distance { ..earlier, across_gaps_m: earlier.across_gaps_m + meters }
  } else if stays.any(stay => has_hop(stay.trips, up_to)) {
    Distance { ..earlier, on_trips_m: earlier.on_trips_m + meters }
  } else if stays.any(stay => stay.first < up_to <= stay.last) {
    Distance { ..earlier, within_stopovers_m: earlier.within_stopovers_m + meters }
  } else {
    Distance { ..earlier, flown_m: earlier.flown_m + meters }
  }
}

spec fn has_hop(trips: [Absence], to: Int) -> Bool {
  trips.any(trip => trip.left < to <= trip.back)
}

// The period starts before the first point, and ends no earlier than the last.
pub spec fn covers(from: Int, to: Int, points: [Point]) -> Bool {
  every point in points { from < point.fix.time <= to }
}

// Returns the distance from the first point to each one.
pub fn readings(points: [Point], stays: [Stay], max_gap_s: Int) -> List<Distance> {
  proved require every stay in stays { stay.first <= stay.last }
  proved require every i in 1..stays.size { stays[i - 1].last < stays[i].first }
  proved require every stay in stays { stay.trips.all(trip => trip.back < points.size) }
  claim result.size == points.size
  claim every at, reading in result {
    identical(reading, sum_of_hops(points, stays, max_gap_s, at))
  }

  is_on_trip = trip_hops(points.size, stays)
  var all = List<Distance>(), so_far = Distance {}, next_stay = 0
  for at, point in points {
    invariant identical(so_far, sum_of_hops(points, stays, max_gap_s, at - 1))
    invariant every i, stay in stays { (i < next_stay) == (stay.last < at - 1) }

    if at > 0 {
      if stays.get(next_stay) is some(stay) and stay.last < at { next_stay += 1 }
      meters = meters_between(points[at - 1].place, point.place)
      if is_gap(points[at - 1], point, max_gap_s) {
        so_far.across_gaps_m += meters
      } else if is_on_trip[at] {
        so_far.on_trips_m += meters
      } else if stays.get(next_stay) is some(stay) and stay.first < at {
        so_far.within_stopovers_m += meters
      } else {
        so_far.flown_m += meters
      }
    }

    all.push(so_far)
  }

  all
}

// Marks each point that a trip's hop leads to.
fn trip_hops(size: Size, stays: [Stay]) -> List<Bool> {
  proved require every stay in stays { stay.trips.all(trip => trip.back < size) }
  claim result.size == size
  claim every at in 0..size { result[at] == stays.any(stay => has_hop(stay.trips, at)) }

  var marks = List.filled(size, false)
  for stay in stays {
    for trip in stay.trips {
      for from in trip.left..trip.back { marks[from + 1] = true }
    }
  }

  marks
}

// Returns the distance between two times, which is zero unless `from` is the earlier.
pub fn distance(points: [Point], readings: [Distance], from: Int, to: Int) -> Distance {
  proved require readings.size == points.size
  claim if covers(from, to, points) { identical(result, readings.last() else Distance {}) }

  if from >= to { return Distance {} }
  start = reading_at(points, readings, from)
  end = reading_at(points, readings, to)
  Distance {
    flown_m: end.flown_m - start.flown_m,
    across_gaps_m: end.across_gaps_m - start.across_gaps_m,
    within_stopovers_m: end.within_stopovers_m - start.within_stopovers_m,
    on_trips_m: end.on_trips_m - start.on_trips_m,
  }
}

fn reading_at(points: [Point], readings: [Distance], time: Int) -> Distance {
  proved require readings.size == points.size

  next = points.partition_point(point => point.fix.time <= time)
  before = readings.get(next - 1) else return Distance {}
  after = readings.get(next) else return before
  began = points[next - 1].fix.time
  fraction = F64(time - began) / F64(points[next].fix.time - began)

  // Nothing says when in a gap the bird moved, so that all counts when it's next seen.
  Distance {
    flown_m: mix(before.flown_m, after.flown_m, fraction),
    across_gaps_m: before.across_gaps_m,
    within_stopovers_m: mix(before.within_stopovers_m, after.within_stopovers_m, fraction),
    on_trips_m: mix(before.on_trips_m, after.on_trips_m, fraction),
  }
}

fn mix(from: F64, to: F64, fraction: F64) -> F64 { from + (to - from) * fraction }
