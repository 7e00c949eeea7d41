// Adds up how far a bird went.

import ./sphere { Point, meters_between }
import ./stays { Stay }
import ./whereabouts { is_gap }

// Meters along the shortest way from each believed fix to the next. The three parts don't overlap.
pub data Distance {
  // Travel that the tag followed.
  flown_m: F64 = 0.0,
  // The least that the bird can have flown while its tag was silent.
  across_gaps_m: F64 = 0.0,
  // Moves inside stopovers, which include the tag's own scatter.
  within_stopovers_m: F64 = 0.0,
}

// Returns the distance from the first point to each one.
pub fn readings(points: [Point], stays: [Stay], max_gap_s: Int) -> List<Distance> {
  claim result.size == points.size

  var all = List<Distance>(), so_far = Distance {}, next_stay = 0
  for at, point in points {
    if at > 0 {
      if stays.get(next_stay) is some(stay) and stay.last < at { next_stay += 1 }
      meters = meters_between(points[at - 1].place, point.place)
      if is_gap(points[at - 1], point, max_gap_s) {
        so_far.across_gaps_m += meters
      } else if stays.get(next_stay) is some(stay) and stay.first < at {
        so_far.within_stopovers_m += meters
      } else {
        so_far.flown_m += meters
      }
    }

    all.push(so_far)
  }

  all
}

// Returns the distance between two times, which is zero unless `from` is the earlier.
pub fn distance(points: [Point], readings: [Distance], from: Int, to: Int) -> Distance {
  proved require readings.size == points.size

  if from >= to { return Distance {} }
  start = reading_at(points, readings, from)
  end = reading_at(points, readings, to)
  Distance {
    flown_m: end.flown_m - start.flown_m,
    across_gaps_m: end.across_gaps_m - start.across_gaps_m,
    within_stopovers_m: end.within_stopovers_m - start.within_stopovers_m,
  }
}

fn reading_at(points: [Point], readings: [Distance], time: Int) -> Distance {
  proved require readings.size == points.size

  next = points.partition_point(point => point.fix.time <= time)
  before = readings.get(next - 1) else return Distance {}
  after = readings.get(next) else return before
  began = points[next - 1].fix.time
  fraction = F64(time - began) / F64(points[next].fix.time - began)

  // Nothing says when in a gap the bird moved, so that all counts when it's next seen.
  Distance {
    flown_m: mix(before.flown_m, after.flown_m, fraction),
    across_gaps_m: before.across_gaps_m,
    within_stopovers_m: mix(before.within_stopovers_m, after.within_stopovers_m, fraction),
  }
}

fn mix(from: F64, to: F64, fraction: F64) -> F64 { from + (to - from) * fraction }
