// How the time in a circle, and keeping to it, carry over from one span of points to another.

part of circle

pub proof fn seconds_add_up(
  center: Place,
  points: [Point],
  first: Int,
  middle: Int,
  last: Int,
  settings: Settings,
) {
  require 0 <= first <= middle <= last < points.size
  claim seconds_inside(center, points, first, last, settings)
    == seconds_inside(center, points, first, middle, settings)
      + seconds_inside(center, points, middle, last, settings)
}

pub proof fn seconds_fit(
  center: Place,
  points: [Point],
  first: Int,
  last: Int,
  settings: Settings,
) {
  require is_in_time_order(points) and 0 <= first <= last < points.size
  claim 0
    <= seconds_inside(center, points, first, last, settings)
    <= points[last].fix.time - points[first].fix.time
}

pub proof fn no_seconds_away(
  center: Place,
  points: [Point],
  first: Int,
  last: Int,
  settings: Settings,
) {
  require is_away_between(center, points, first, last, settings)
  require last > first + 1 or not is_inside(center, points, last, settings)
  claim seconds_inside(center, points, first, last, settings) == 0
}

pub proof fn a_wider_span_has_more(
  center: Place,
  points: [Point],
  from: Int,
  first: Int,
  last: Int,
  to: Int,
  settings: Settings,
) {
  require is_in_time_order(points) and 0 <= from <= first <= last <= to < points.size
  claim seconds_inside(center, points, first, last, settings)
    <= seconds_inside(center, points, from, to, settings)
}

// A span keeps to a circle just when its two parts do, if they meet inside it.
pub proof fn keeping_splits(
  center: Place,
  points: [Point],
  first: Int,
  middle: Int,
  last: Int,
  settings: Settings,
) {
  require first <= middle <= last and is_inside(center, points, middle, settings)
  claim keeps_to(center, points, first, last, settings)
    == (keeps_to(center, points, first, middle, settings)
      and keeps_to(center, points, middle, last, settings))
}

// The step that `next_inside` takes adds its time only if it's a single hop.
pub proof fn one_step_on(
  center: Place,
  points: [Point],
  first: Int,
  last: Int,
  next: Int,
  settings: Settings,
) {
  require keeps_to(center, points, first, last, settings)
    and keeps_to(center, points, last, next, settings)
  require last < next and is_away_between(center, points, last, next, settings)
  claim keeps_to(center, points, first, next, settings)
  claim seconds_inside(center, points, first, next, settings)
    == seconds_inside(center, points, first, last, settings)
      + if next == last + 1 { points[next].fix.time - points[last].fix.time } else { 0 }

  if next > last + 1 { no_seconds_away(center, points, last, next, settings) }
}

// If the bird can't keep to a circle beyond `end`, no span that takes in `end` goes further.
pub proof fn nothing_passes(
  center: Place,
  points: [Point],
  first: Int,
  end: Int,
  last: Int,
  settings: Settings,
) {
  require first <= end and is_inside(center, points, end, settings)
  require every to in end + 1..points.size { not keeps_to(center, points, end, to, settings) }
  claim if keeps_to(center, points, first, last, settings) { last <= end }
}

// With no trips allowed, keeping to a circle means never leaving it.
pub proof fn no_trip_no_stray(
  center: Place,
  points: [Point],
  first: Int,
  at: Int,
  last: Int,
  settings: Settings,
) {
  require is_in_time_order(points) and settings.max_trip_s == 0 and first <= at <= last
  claim if keeps_to(center, points, first, last, settings) {
    is_inside(center, points, at, settings)
  }

  if first < at < last and not is_inside(center, points, at, settings) {
    prove is_away_between(center, points, at - 1, at + 1, settings)
  }
}
