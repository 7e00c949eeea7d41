// Slides a window over a bird's points, to pass over those that can't start a stay by time alone.

import ./circle { continues, is_unbroken, lingers, seconds_fit, starts_nothing }
import ./settings { Settings }
import ./sphere { Point, is_in_time_order, times_rise }

// The points from `first` to the earliest that's the least time later, with no long silence between
// them. Trips only take time away, so a stay that starts at `first` takes in the whole window.
pub data Window { first: Size, last: Size }

// The points from `first` to `last` are a window, or the beginning of one.
pub spec fn begins_window(points: [Point], first: Int, last: Int, settings: Settings) -> Bool {
  is_unbroken(points, first, last, settings)
    and every at in first..last { not lasts(points[first], points[at], settings) }
}

// Returns the first window that starts at `from` or later. A window's end never moves back, so the
// hops up to `checked`, where the one before ended, needn't be looked at again.
pub fn next_window(points: [Point], from: Size, checked: Size, settings: Settings) -> Window? {
  proved require is_in_time_order(points)
  proved require checked <= from or begins_window(points, from, checked, settings)
  claim if result is some(window) {
    from <= window.first and begins_window(points, window.first, window.last, settings)
  }

  claim every start in from..(result?.first else points.size) {
    starts_nothing(points, start, settings)
  }

  proof times_rise(points)
  proof lingering_lasts(points, settings)
  var first: Size = from, last: Size = max(from, checked)
  while last < points.size {
    invariant from <= first <= last

    // Points are only passed over when a long silence, or the end, comes before the least time.
    invariant every start in from..first { starts_nothing(points, start, settings) }

    if lasts(points[first], points[last], settings) { return Window { first, last } }
    if not continues(points, last, settings) { first = last + 1 }
    last += 1
  }

  none
}

fn lasts(first: Point, last: Point, settings: Settings) -> Bool {
  last.fix.time - first.fix.time >= settings.min_stay_s
}

pub proof fn lingering_lasts(points: [Point], settings: Settings) {
  require is_in_time_order(points)
  claim every from in 0..points.size {
    every to in from..points.size {
      if lingers(points, from, to, settings) { lasts(points[from], points[to], settings) }
    }
  } by {
    seconds_fit(points[from].place, points, from, to, settings)
  }
}
