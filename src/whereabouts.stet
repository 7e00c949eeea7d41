// Says where a bird was at any time, or why that isn't known.

import ./fix { Fix }
import ./sphere { Point, Position, along, position_of }

// The believed fixes on each side of some time.
pub data Hop { before: Fix, after: Fix }

// Where a bird would have been if it went steadily by the shortest way between two fixes.
pub data Estimate { position: Position, between: Hop }

pub type Whereabouts =
  // The time is before the first believed fix or after the last, or no fix is believed.
  | outside_journey
  // The fixes on each side are further apart than `max_gap_s`.
  | in_gap(Hop)
  // There's a fix at just that time.
  | seen(Fix)
  | estimated(Estimate)

// The hop joins two points that are next to each other, and the time is inside it.
spec fn spans(hop: Hop, points: [Point], time: Int) -> Bool {
  hop.before.time < time < hop.after.time and any i in 1..points.size {
    points[i - 1].fix == hop.before and points[i].fix == hop.after
  }
}

pub spec fn is_right(answer: Whereabouts, points: [Point], time: Int, max_gap_s: Int) -> Bool {
  match answer {
    :outside_journey => {
      points.size == 0 or time < points[0].fix.time or time > points[points.size - 1].fix.time
    }
    :in_gap(hop) => spans(hop, points, time) and hop.after.time - hop.before.time > max_gap_s
    :seen(fix) => fix.time == time and any point in points { point.fix == fix }
    :estimated(estimate) => {
      hop = estimate.between
      spans(hop, points, time) and hop.after.time - hop.before.time <= max_gap_s
    }
  }
}

// Looks up a time among points that are in time order.
pub fn whereabouts(points: [Point], time: Int, max_gap_s: Int) -> Whereabouts {
  claim is_right(result, points, time, max_gap_s)

  next = points.partition_point(point => point.fix.time < time)
  after = points.get(next) else return :outside_journey
  if after.fix.time == time { return :seen(after.fix) }
  before = points.get(next - 1) else return :outside_journey

  between = Hop { before: before.fix, after: after.fix }
  if is_gap(before, after, max_gap_s) { return :in_gap(between) }

  fraction = F64(time - before.fix.time) / F64(after.fix.time - before.fix.time)
  :estimated(Estimate {
    position: position_of(along(before.place, after.place, fraction)),
    between,
  })
}

// The tag was silent for longer than the limit just before this point.
pub spec fn ends_a_gap(points: [Point], at: Int, max_gap_s: Int) -> Bool {
  0 < at < points.size and points[at].fix.time - points[at - 1].fix.time > max_gap_s
}

// Returns whether the tag was silent too long to say what the bird did between two points.
pub fn is_gap(before: Point, after: Point, max_gap_s: Int) -> Bool {
  after.fix.time - before.fix.time > max_gap_s
}
