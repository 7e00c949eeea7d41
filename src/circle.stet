// Follows a bird in and out of the circle that has a stopover's radius, around some center.

import ./settings { Settings }
import ./sphere { Place, Point, is_in_time_order, meters_between, times_rise }

part proofs/circle

// This doesn't call `is_near`, so that the claims check that too.
pub spec fn is_inside(center: Place, points: [Point], at: Int, settings: Settings) -> Bool {
  0 <= at < points.size
    and meters_between(center, points[at].place) <= F64(settings.stopover_radius_m)
}

pub spec fn is_away_between(
  center: Place,
  points: [Point],
  first: Int,
  last: Int,
  settings: Settings,
) -> Bool {
  every at in first + 1..last { not is_inside(center, points, at, settings) }
}

// This doesn't call `allowed_silence_s`, so that the claims check that too.
pub spec fn is_unbroken(points: [Point], first: Int, last: Int, settings: Settings) -> Bool {
  chosen = settings.max_stopover_silence_s
  limit = if chosen == 0 { settings.max_gap_s } else { chosen }
  0 <= first <= last < points.size
    and every i in first..last { points[i + 1].fix.time - points[i].fix.time <= limit }
}

// The bird is in the circle at both of these points, and has no silence or trip between them that's
// too long.
pub spec fn keeps_to(
  center: Place,
  points: [Point],
  first: Int,
  last: Int,
  settings: Settings,
) -> Bool {
  is_unbroken(points, first, last, settings)
    and is_inside(center, points, first, settings)
    and is_inside(center, points, last, settings)
    and every left in first..last {
      every back in left + 2..last + 1 {
        if is_away_between(center, points, left, back, settings) {
          points[back].fix.time - points[left].fix.time <= settings.max_trip_s
        }
      }
    }
}

// The time of the hops between these points that have both ends in the circle.
pub spec fn seconds_inside(
  center: Place,
  points: [Point],
  first: Int,
  last: Int,
  settings: Settings,
) -> Int {
  if not (0 <= first < last < points.size) { return 0 }
  earlier = seconds_inside(center, points, first, last - 1, settings)
  if is_inside(center, points, last - 1, settings) and is_inside(center, points, last, settings) {
    earlier + points[last].fix.time - points[last - 1].fix.time
  } else {
    earlier
  }
}

// The bird goes on to reach the least time in the circle around the first of these points.
pub spec fn lingers(points: [Point], first: Int, last: Int, settings: Settings) -> Bool {
  0 <= first < points.size
    and keeps_to(points[first].place, points, first, last, settings)
    and seconds_inside(points[first].place, points, first, last, settings) >= settings.min_stay_s
}

pub spec fn starts_nothing(points: [Point], start: Int, settings: Settings) -> Bool {
  every last in start..points.size { not lingers(points, start, last, settings) }
}

pub fn is_near(center: Place, point: Point, settings: Settings) -> Bool {
  meters_between(center, point.place) <= F64(settings.stopover_radius_m)
}

// Returns whether another point follows this one soon enough to be in the same stay.
pub fn continues(points: [Point], at: Size, settings: Settings) -> Bool {
  at + 1 < points.size
    and points[at + 1].fix.time - points[at].fix.time <= settings.allowed_silence_s()
}

pub fn is_short_trip(left: Point, back: Point, settings: Settings) -> Bool {
  back.fix.time - left.fix.time <= settings.max_trip_s
}

// Returns the next point in the circle, unless a silence or a trip that's too long comes first.
pub fn next_inside(center: Place, points: [Point], from: Size, settings: Settings) -> Size? {
  proved require is_in_time_order(points) and is_inside(center, points, from, settings)
  claim if result is some(to) {
    from < to
      and keeps_to(center, points, from, to, settings)
      and is_away_between(center, points, from, to, settings)
  } else {
    every to in from + 1..points.size { not keeps_to(center, points, from, to, settings) }
  }

  proof times_rise(points)
  for to in from + 1..points.size {
    invariant is_away_between(center, points, from, to, settings)

    if not continues(points, to - 1, settings) { return none }
    if to > from + 1 and not is_short_trip(points[from], points[to], settings) { return none }
    if is_near(center, points[to], settings) { return to }
  }

  none
}

// The same as `next_inside`, but going back in time, and no further than `earliest`.
pub fn previous_inside(
  center: Place,
  points: [Point],
  from: Size,
  earliest: Size,
  settings: Settings,
) -> Size? {
  proved require is_in_time_order(points) and is_inside(center, points, from, settings)
  claim if result is some(to) {
    earliest <= to < from and keeps_to(center, points, to, from, settings)
  } else {
    every to in earliest..from { not keeps_to(center, points, to, from, settings) }
  }

  proof times_rise(points)
  for to in reverse earliest..from {
    invariant is_away_between(center, points, to - 1, from, settings)

    if not continues(points, to, settings) { return none }
    if to < from - 1 and not is_short_trip(points[to], points[from], settings) { return none }
    if is_near(center, points[to], settings) { return to }
  }

  none
}

// Returns the point at which the bird reaches the least time in the circle around `start`.
pub fn stretch_end(points: [Point], start: Size, settings: Settings) -> Size? {
  proved require is_in_time_order(points) and start < points.size
  claim if result is some(end) {
    lingers(points, start, end, settings)
  } else {
    starts_nothing(points, start, settings)
  }

  anchor = points[start].place
  if not is_near(anchor, points[start], settings) { return none }

  var end: Size = start, seconds = 0
  while seconds < settings.min_stay_s {
    // A trip that's allowed pauses the count, and doesn't restart it.
    invariant keeps_to(anchor, points, start, end, settings)
    invariant seconds == seconds_inside(anchor, points, start, end, settings)

    next = next_inside(anchor, points, end, settings) else {
      prove every last in start..points.size { not lingers(points, start, last, settings) } by {
        nothing_passes(anchor, points, start, end, last, settings)
        if last <= end {
          a_wider_span_has_more(anchor, points, start, start, last, end, settings)
        }
      }

      return none
    }

    proof one_step_on(anchor, points, start, end, next, settings)
    proof seconds_fit(anchor, points, start, next, settings)
    if next == end + 1 { seconds += points[next].fix.time - points[end].fix.time }
    end = next
  }

  end
}
