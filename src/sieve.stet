// Quickly rules out points at which no stay can start, when trips are allowed.
//
// One point outside a circle then decides nothing, so following the bird from each point in turn
// would take thousands of steps for each. This follows it through whole runs of points at once. It
// counts a point as inside whenever it's in doubt, so it never rules out a real start.

import ./boxes { Bounds, Length, lines_are_shorter, max_cm }
import ./circle { continues, is_short_trip, lingers }
import ./settings { Settings }
import ./sphere { Point, is_in_time_order }

// The points from some index to `last`, which have no long silence between them.
data Run { last: Size, bounds: Bounds }

// No stay starts at any of the points from `first` to `last` that are in `anchors`.
data DeadEnd { first: Size, last: Size, anchors: Bounds }

// Each point may be compared with all of the dead ends, so only the latest are kept.
const max_dead_ends = 4096

// A search that gets no further than this many points is cheaper to repeat than to keep.
const short_search = 64

pub type Sieve {
  spots: List<Bounds>,
  // The run that starts at each point. It's that point alone, or that point and the two runs of
  // equal length that follow it. So the runs make trees, and any point is a few dozen steps away.
  runs: List<Run>,
  dead_ends: List<DeadEnd> = [],
  // How far around a point to try to rule out. It's doubled when that works, and halved when not.
  margin_cm: Length = 100,
}

pub fn Sieve.new(points: [Point], settings: Settings) -> Sieve {
  spots = points.map(point => Bounds(point.place))
  var runs = List.filled_by(points.size, at => Run { last: at, bounds: spots[at] })
  for at in reverse 0..points.size {
    if not continues(points, at, settings) { continue }
    near = runs[at + 1]
    if not continues(points, near.last, settings) { continue }
    far = runs[near.last + 1]
    if near.last - at != far.last - near.last { continue }
    runs[at] = Run { last: far.last, bounds: spots[at].union(near.bounds).union(far.bounds) }
  }

  Sieve { spots, runs }
}

pub fn Sieve.rules_out(edit self, points: [Point], start: Size, settings: Settings) -> Bool {
  if @is_in_dead_end(start) { return true }

  last = @hopeless_until(@spots[start], points, start, settings) else return false
  if last - start > short_search { @note_dead_end(points, start, settings) }
  true
}

// The latest dead end is the likeliest, so this looks from the back.
fn Sieve.is_in_dead_end(self, at: Size) -> Bool {
  spot = @spots[at]
  @dead_ends.find_last_where(end => end.anchors.holds(spot) and end.first <= at <= end.last)
    is not none
}

// A bird that keeps crossing a circle's edge has short runs, but then it also keeps coming back to
// the same places. So this tries to rule out the later points around `start` along with it.
fn Sieve.note_dead_end(edit self, points: [Point], start: Size, settings: Settings) {
  anchors = @spots[start].grown(@margin_cm)
  last = @hopeless_until(anchors, points, start, settings) else {
    @margin_cm = max(@margin_cm / 2, 1)
    return
  }

  @margin_cm = min(@margin_cm * 2, max_cm)
  @dead_ends.retain(end => end.last > start)
  if @dead_ends.size == max_dead_ends { _ = @dead_ends.remove(0) }
  @dead_ends.push(DeadEnd { first: start, last, anchors })
}

// Follows the bird from `start`, counting each point within the radius of `anchors` as inside. If
// it falls short of the least time even so, this returns the last point that it counted.
fn Sieve.hopeless_until(
  self,
  anchors: Bounds,
  points: [Point],
  start: Size,
  settings: Settings,
) -> Size? {
  radius_m = settings.stopover_radius_m
  var at: Size = start, inside: Size = start, seconds = 0
  while continues(points, at, settings) {
    next = at + 1
    if inside < at and not is_short_trip(points[inside], points[next], settings) { break }

    run = @runs[next]
    if not anchors.reaches_some(run.bounds, radius_m) {
      at = run.last
    } else if anchors.reaches_some(@spots[next], radius_m) {
      since = if inside == at { at } else { next }
      at = if anchors.reaches_all(run.bounds, radius_m) { run.last } else { next }
      inside = at
      seconds += points[at].fix.time - points[since].fix.time
      if seconds >= settings.min_stay_s { return none }
    } else {
      at = next
    }
  }

  inside
}
