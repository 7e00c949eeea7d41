// Quickly rules out points at which no stay can start, when no trips are allowed.
//
// A stray is a point of a window that's outside the circle around the window's first. With no trips
// allowed, one is enough to spoil the stay. A few points on different sides spoil most windows, so
// those are remembered, and tried before a window is searched.

import ./circle { is_inside, is_near, lingers, no_trip_no_stray, starts_nothing }
import ./settings { Settings }
import ./sphere { Place, Point, is_in_time_order }
import ./window { Window, begins_window, lingering_lasts }

// The strays of earlier windows, by index, with the latest used last. They're only hints, and each
// is measured again when it's tried.
pub type Strays { known: List<Size> }

pub fn Strays.new() -> Strays { Strays { known: [] } }

// Returns whether the window has a stray, and remembers one that may spoil later windows too.
pub fn Strays.rules_out(edit self, points: [Point], window: Window, settings: Settings) -> Bool {
  proved require is_in_time_order(points) and settings.max_trip_s == 0
  proved require begins_window(points, window.first, window.last, settings)
  claim if result { starts_nothing(points, window.first, settings) }

  Window { first, last } = window
  anchor = points[first].place
  proof lingering_lasts(points, settings)
  prove every end in last..points.size {
    every at in first..last + 1 {
      if lingers(points, first, end, settings) { is_inside(anchor, points, at, settings) }
    }
  } by {
    no_trip_no_stray(anchor, points, first, at, end, settings)
  }

  used =
    @known.find_last_where(at => first < at <= last and not is_near(anchor, points[at], settings))
  if used is some(index) {
    stray = @known.remove(index)
    @known.push(stray)
    return true
  }

  held = points[first..last + 1]
  offset = held.find_last_where(point => not is_near(anchor, point, settings)) else return false

  // If that took longer than trying the known ones, one more is worth knowing. The point that was
  // found may be only just outside, so this looks as far back again.
  searched = held.size - offset
  if searched > @known.size + 1 {
    @known.retain(stray => stray > first)
    @note_farthest(anchor, points, first + max(offset - searched, 0), first + offset)
  }

  true
}

fn Strays.note_farthest(edit self, anchor: Place, points: [Point], from: Size, to: Size) {
  proved require from <= to < points.size

  farthest = points[from..to + 1].find_max_by(point => (point.place - anchor).length_squared())
  if farthest is some(offset) { @known.push(from + offset) }
}
