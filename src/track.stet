// Turns a level of detail into a path that a map can draw.

import ./fix { Fix, half_turn }
import ./sphere { Point, can_be_joined }
import ./whereabouts { ends_a_gap, is_gap }

pub data TrackPoint {
  fix: Fix,
  // How many times the track has crossed the date line eastward, less the times westward. Add 360
  // degrees of longitude for each, and the line won't jump across the map.
  turns: Int,
  // The tag was silent for more than `max_gap_s` since the last point, so the way here isn't known.
  follows_gap: Bool,
}

// A track that was simplified just enough to fit a number of points.
pub data FittedTrack {
  points: List<TrackPoint>,
  // No believed fix is farther than this from the great circles that join the points. It's 0 if
  // none was left out, and otherwise 4, 16, 64 and so on.
  tolerance_m: F64,
}

spec fn TrackPoint.map_longitude(self) -> Int { @fix.longitude_e7 + @turns * 2 * half_turn }

pub spec fn shows(track: [TrackPoint], fix: Fix) -> Bool { track.any(point => point.fix == fix) }

// No step of the track goes more than halfway round the world.
pub spec fn takes_the_short_way(track: [TrackPoint]) -> Bool {
  every i in 1..track.size {
    -half_turn <= track[i].map_longitude() - track[i - 1].map_longitude() <= half_turn
  }
}

// The point is the first or the last, or is on one side of a gap.
pub spec fn is_an_end(points: [Point], at: Int, max_gap_s: Int) -> Bool {
  at == 0
    or at == points.size - 1
    or ends_a_gap(points, at, max_gap_s)
    or ends_a_gap(points, at + 1, max_gap_s)
}

pub spec fn shows_each_end(track: [TrackPoint], points: [Point], max_gap_s: Int) -> Bool {
  every at in 0..points.size {
    if is_an_end(points, at, max_gap_s) { shows(track, points[at].fix) }
  }
}

// Each point of the track is one of these, and is marked exactly when a gap comes before it.
pub spec fn marks_just_the_gaps(track: [TrackPoint], points: [Point], max_gap_s: Int) -> Bool {
  every shown in track {
    any at in 0..points.size {
      shown.fix == points[at].fix and shown.follows_gap == ends_a_gap(points, at, max_gap_s)
    }
  }
}

// Each step of the track joins two of the points, and passes near all of those between them.
pub spec fn is_within(meters: F64, track: [TrackPoint], points: [Point]) -> Bool {
  every i in 1..track.size {
    any first in 0..points.size {
      points[first].fix == track[i - 1].fix and any last in 0..points.size {
        points[last].fix == track[i].fix and can_be_joined(points, first, last, meters)
      }
    }
  }
}

pub fn track_through(points: [Point], kept: [Size], max_gap_s: Int) -> List<TrackPoint> {
  proved require every at in kept { at < points.size }
  claim result.size == kept.size
  claim every i, at in kept { result[i].fix == points[at].fix }
  claim every i, at in kept { result[i].follows_gap == ends_a_gap(points, at, max_gap_s) }
  claim takes_the_short_way(result)

  var track = List<TrackPoint>()
  for at in kept {
    fix = points[at].fix
    turns = if track.last() is some(last) { last.turns + crossing(last.fix, fix) } else { 0 }
    follows_gap = at > 0 and is_gap(points[at - 1], points[at], max_gap_s)
    track.push(TrackPoint { fix, turns, follows_gap })
  }

  track
}

// Returns 1 if the short way crosses the date line eastward, -1 if westward, and otherwise 0.
fn crossing(from: Fix, to: Fix) -> Int {
  change = Int(to.longitude_e7) - Int(from.longitude_e7)
  if change < -half_turn { 1 } else if change > half_turn { -1 } else { 0 }
}
