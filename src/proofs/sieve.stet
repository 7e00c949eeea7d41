// Why the sieve never rules out a real start.
//
// Take any point within the bounds `anchors`. Each point in its circle is in reach of those bounds,
// so the sieve counts at least as much time as that circle gets, and never sees a longer trip.

part of sieve

// No anchor's circle has more than `seconds` from `start` to `at`, or holds a point after `inside`.
spec fn is_generous(
  anchors: Bounds,
  spots: [Spot],
  points: [Point],
  start: Int,
  inside: Int,
  at: Int,
  seconds: Int,
  settings: Settings,
) -> Bool {
  spots.size == points.size and every a in 0..points.size {
    if anchors.holds(spots[a].bounds()) {
      seconds_inside(points[a].place, points, start, at, settings) <= seconds
        and is_away_between(points[a].place, points, inside, at + 1, settings)
    }
  }
}

proof fn out_of_reach(
  anchors: Bounds,
  bounds: Bounds,
  reach: Length,
  spots: [Spot],
  points: [Point],
  a: Int,
  at: Int,
  settings: Settings,
) {
  require are_spots_of(spots, points) and lines_are_shorter(points, settings.stopover_radius_m)
  require 0 <= a < points.size and 0 <= at < points.size
  require anchors.holds(spots[a].bounds()) and bounds.holds(spots[at].bounds())
  require is_reach_of(reach, settings) and not anchors.reaches_some(bounds, reach)
  claim not is_inside(points[a].place, points, at, settings)

  larger_bounds_reach(spots[a].bounds(), spots[at].bounds(), anchors, bounds, reach)
}

proof fn skipping_is_generous(
  anchors: Bounds,
  run: Run,
  reach: Length,
  spots: [Spot],
  points: [Point],
  start: Int,
  inside: Int,
  at: Int,
  seconds: Int,
  settings: Settings,
) {
  require are_spots_of(spots, points) and lines_are_shorter(points, settings.stopover_radius_m)
  require 0 <= start <= inside <= at and is_run(at + 1, run, spots)
  require is_generous(anchors, spots, points, start, inside, at, seconds, settings)
  require is_reach_of(reach, settings) and not anchors.reaches_some(run.bounds, reach)
  claim is_generous(anchors, spots, points, start, inside, run.last, seconds, settings)

  prove every a in 0..points.size {
    if anchors.holds(spots[a].bounds()) {
      seconds_inside(points[a].place, points, start, run.last, settings) <= seconds
        and is_away_between(points[a].place, points, inside, run.last + 1, settings)
    }
  } by {
    prove every i in at + 1..run.last + 1 {
      not is_inside(points[a].place, points, i, settings)
    } by {
      out_of_reach(anchors, run.bounds, reach, spots, points, a, i, settings)
    }

    no_seconds_away(points[a].place, points, at, run.last, settings)
    seconds_add_up(points[a].place, points, start, at, run.last, settings)
  }
}

proof fn counting_is_generous(
  anchors: Bounds,
  spots: [Spot],
  points: [Point],
  start: Int,
  inside: Int,
  at: Int,
  last: Int,
  seconds: Int,
  settings: Settings,
) {
  require is_in_time_order(points) and 0 <= start <= inside <= at < last < points.size
  require is_generous(anchors, spots, points, start, inside, at, seconds, settings)

  spec since = if inside == at { at } else { at + 1 }
  spec more = seconds + points[last].fix.time - points[since].fix.time
  claim is_generous(anchors, spots, points, start, last, last, more, settings)

  // A hop from a point that's outside adds nothing, and no span adds more than it lasts.
  prove every a in 0..points.size {
    if anchors.holds(spots[a].bounds()) {
      seconds_inside(points[a].place, points, start, last, settings) <= more
    }
  } by {
    seconds_add_up(points[a].place, points, start, since, last, settings)
    seconds_fit(points[a].place, points, since, last, settings)
  }
}

proof fn falling_short_is_final(
  anchors: Bounds,
  spots: [Spot],
  points: [Point],
  start: Size,
  inside: Size,
  at: Size,
  seconds: Int,
  settings: Settings,
) {
  require is_in_time_order(points) and start <= inside <= at < points.size
  require is_generous(anchors, spots, points, start, inside, at, seconds, settings)
    and seconds < settings.min_stay_s
  require not is_unbroken(points, at, at + 1, settings)
    or (inside < at and points[at + 1].fix.time - points[inside].fix.time > settings.max_trip_s)
  claim is_dead_end(DeadEnd { first: start, last: inside, anchors }, spots, points, settings)

  prove every a in start..inside + 1 {
    if anchors.holds(spots[a].bounds()) { starts_nothing(points, a, settings) }
  } by {
    prove every last in a..points.size { not lingers(points, a, last, settings) } by {
      if last <= at {
        a_wider_span_has_more(points[a].place, points, start, a, last, at, settings)
      }
    }
  }
}

// A stay that started at the later point would have started at the earlier one too.
proof fn a_repeat_does_no_better(points: [Point], start: Size, repeat: Size, settings: Settings) {
  require is_in_time_order(points) and start <= repeat < points.size
  require identical(points[repeat].place, points[start].place)
  require keeps_to(points[start].place, points, start, repeat, settings)
  require starts_nothing(points, start, settings)
  claim starts_nothing(points, repeat, settings)

  prove every last in repeat..points.size { not lingers(points, repeat, last, settings) } by {
    keeping_splits(points[start].place, points, start, repeat, last, settings)
    a_wider_span_has_more(points[start].place, points, start, repeat, last, last, settings)
  }
}
