// Quickly rules out points at which no stay can start, when trips are allowed.
//
// One point outside a circle then decides nothing, so following the bird from each point in turn
// would take thousands of steps for each. The sieve saves those steps in three ways.
// - Runs. It follows the bird through whole runs of points at once, by their bounds. It counts a
//   point as inside whenever it's in doubt, so it never rules out a real start.
// - Dead ends. When a long search fails, it tries again for all of the places around that point. If
//   that fails too, the later points among those places need no search.
// - Repeats. When a point gets through and then starts no stay, the later points at exactly the
//   same place are ruled out, as far as the bird keeps to their circle.

import ./bounds { Bounds, Length, Spot, larger_bounds_reach, lines_are_shorter, max_um, reach_of }
import ./circle {
  a_wider_span_has_more, continues, is_away_between, is_inside, is_near, is_short_trip, is_unbroken,
  keeping_splits, keeps_to, lingers, next_inside, no_seconds_away, seconds_add_up, seconds_fit,
  seconds_inside, starts_nothing,
}
import ./settings { Settings }
import ./sphere { Point, is_in_time_order, times_rise }

part proofs/sieve

// The points from some index to `last`, which have no long silence between them.
data Run { last: Size, bounds: Bounds }

// No stay starts at any of the points from `first` to `last` that are in `anchors`.
data DeadEnd { first: Size, last: Size, anchors: Bounds }

spec fn is_dead_end(end: DeadEnd, spots: [Spot], points: [Point], settings: Settings) -> Bool {
  end.last < spots.size and every start in end.first..end.last + 1 {
    if end.anchors.holds(spots[start].bounds()) { starts_nothing(points, start, settings) }
  }
}

spec fn is_run(first: Int, run: Run, spots: [Spot]) -> Bool {
  0 <= first <= run.last < spots.size
    and every at in first..run.last + 1 { run.bounds.holds(spots[at].bounds()) }
}

// Each point may be compared with all of the dead ends, so only the latest are kept.
const max_dead_ends = 4096

// A search that gets no further than this many points is cheaper to repeat than to keep.
const short_search = 64

pub type Sieve {
  spots: List<Spot>,
  // The run that starts at each point. It's that point alone, or that point and the two runs of
  // equal length that follow it. So the runs make trees, and any point is a few dozen steps away.
  runs: List<Run>,
  // The radius, as a straight line.
  reach: Length,
  // The points that are known to start no stay, since an earlier one at the same place didn't.
  is_repeat: List<Bool>,
  dead_ends: List<DeadEnd> = [],
  // How far around a point to try to rule out. It's doubled when that works, and halved when not.
  margin_um: Length = 1_000_000,
}
  claim @is_repeat.size == @spots.size
  claim @runs.size == @spots.size and every first, run in @runs { is_run(first, run, @spots) }

// The sieve was made from these points, and what it has found out about them is true.
pub spec fn Sieve.is_for(self, points: [Point], settings: Settings) -> Bool {
  are_spots_of(@spots, points)
    and is_reach_of(@reach, settings)
    and (every at, is_repeat in @is_repeat {
      not is_repeat or starts_nothing(points, at, settings)
    })
    and if lines_are_shorter(points, settings.stopover_radius_m) {
      every end in @dead_ends { is_dead_end(end, @spots, points, settings) }
    }
}

spec fn is_reach_of(reach: Length, settings: Settings) -> Bool {
  reach_of(settings.stopover_radius_m) returns _ and reach == reach_of(settings.stopover_radius_m)
}

spec fn are_spots_of(spots: [Spot], points: [Point]) -> Bool {
  spots.size == points.size and every at, point in points {
    Spot(point.place) returns _ and spots[at] == Spot(point.place)
  }
}

pub fn Sieve.new(points: [Point], settings: Settings) -> Sieve {
  claim result.is_for(points, settings)

  spots = points.map(point => Spot(point.place))
  var runs = List.filled_by(points.size, at => Run { last: at, bounds: spots[at].bounds() })
  for at in reverse 0..points.size {
    if not continues(points, at, settings) { continue }
    near = runs[at + 1]
    if not continues(points, near.last, settings) { continue }
    far = runs[near.last + 1]
    if near.last - at != far.last - near.last { continue }
    bounds = spots[at].bounds().union(near.bounds).union(far.bounds)
    runs[at] = Run { last: far.last, bounds }
  }

  reach = reach_of(settings.stopover_radius_m)
  Sieve { spots, runs, reach, is_repeat: List.filled(points.size, false) }
}

pub fn Sieve.rules_out(edit self, points: [Point], start: Size, settings: Settings) -> Bool {
  proved require is_in_time_order(points) and @is_for(points, settings) and start < points.size
  claim @is_for(points, settings)
  claim if result and lines_are_shorter(points, settings.stopover_radius_m) {
    starts_nothing(points, start, settings)
  }

  if @is_repeat[start] or @is_in_dead_end(start) { return true }

  last = @hopeless_until(@spots[start].bounds(), points, start, settings) else return false
  if last - start > short_search { @note_dead_end(points, start, settings) }
  true
}

// Takes a point that got through, and then started no stay, as one does if it's a few micrometers
// too far from another. A tag may repeat its exact position, so this rules out the later points at
// the same place, as far as the bird keeps to their circle.
pub fn Sieve.note_false_start(edit self, points: [Point], start: Size, settings: Settings) {
  proved require is_in_time_order(points) and @is_for(points, settings) and start < points.size
  proved require starts_nothing(points, start, settings)
  claim @is_for(points, settings)

  anchor = points[start]
  if not is_near(anchor.place, anchor, settings) { return }

  var at: Size = start
  while next_inside(anchor.place, points, at, settings) is some(next) {
    fix = points[next].fix
    if fix.latitude_e7 == anchor.fix.latitude_e7 and fix.longitude_e7 == anchor.fix.longitude_e7 {
      proof a_repeat_does_no_better(points, start, next, settings)
      @is_repeat[next] = true
    }

    at = next
  }
}

// The latest dead end is the likeliest, so this looks from the back.
fn Sieve.is_in_dead_end(self, at: Size) -> Bool {
  proved require at < @spots.size

  spot = @spots[at].bounds()
  @dead_ends.find_last_where(end => end.anchors.holds(spot) and end.first <= at <= end.last)
    is not none
}

// A bird that keeps crossing a circle's edge has short runs, but then it also keeps coming back to
// the same places. So this tries to rule out the later points around `start` along with it.
fn Sieve.note_dead_end(edit self, points: [Point], start: Size, settings: Settings) {
  proved require is_in_time_order(points) and @is_for(points, settings) and start < points.size
  claim @is_for(points, settings)

  anchors = @spots[start].bounds().grown(@margin_um)
  last = @hopeless_until(anchors, points, start, settings) else {
    @margin_um = @margin_um / 2
    return
  }

  @margin_um = min(@margin_um * 2 + 1, max_um)
  @dead_ends.retain(end => end.last > start)
  if @dead_ends.size == max_dead_ends { _ = @dead_ends.remove(0) }
  @dead_ends.push(DeadEnd { first: start, last, anchors })
}

// Follows the bird from `start`, counting each point within the radius of `anchors` as inside. If
// it falls short of the least time even so, this returns the last point that it counted.
fn Sieve.hopeless_until(
  self,
  anchors: Bounds,
  points: [Point],
  start: Size,
  settings: Settings,
) -> Size? {
  proved require is_in_time_order(points) and are_spots_of(@spots, points) and start < points.size
  proved require is_reach_of(@reach, settings)
  claim if result is some(last) { start <= last }
  claim if result is some(last) and lines_are_shorter(points, settings.stopover_radius_m) {
    is_dead_end(DeadEnd { first: start, last, anchors }, @spots, points, settings)
  }

  spec is_sure = lines_are_shorter(points, settings.stopover_radius_m)
  var at: Size = start, inside: Size = start, seconds = 0
  while seconds < settings.min_stay_s {
    invariant start <= inside <= at < points.size
    invariant 0 <= seconds <= points[inside].fix.time - points[start].fix.time

    // No anchor's own circle has done better than this count.
    invariant if is_sure {
      is_generous(anchors, @spots, points, start, inside, at, seconds, settings)
    }

    next = at + 1
    if not continues(points, at, settings)
        or (inside < at and not is_short_trip(points[inside], points[next], settings)) {
      proof if is_sure {
        falling_short_is_final(anchors, @spots, points, start, inside, at, seconds, settings)
      }

      return inside
    }

    // The whole run is taken if it's all on one side, and otherwise just its first point.
    var run = @runs[next], is_in_reach = anchors.reaches_some(run.bounds, @reach)
    if is_in_reach and not anchors.reaches_all(run.bounds, @reach) {
      run = Run { last: next, bounds: @spots[next].bounds() }
      is_in_reach = anchors.reaches_some(run.bounds, @reach)
    }

    if is_in_reach {
      proof if is_sure {
        counting_is_generous(
          anchors, @spots, points, start, inside, at, run.last, seconds, settings,
        )
      }

      proof times_rise(points)
      since = if inside == at { at } else { next }
      seconds += points[run.last].fix.time - points[since].fix.time
      inside = run.last
    } else {
      proof if is_sure {
        skipping_is_generous(
          anchors, run, @reach, @spots, points, start, inside, at, seconds, settings,
        )
      }
    }

    at = run.last
  }

  none
}
