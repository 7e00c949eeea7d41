// Picks the quick way of ruling out starts that suits the settings. Following the bird from every
// point would find the same stays, but could take quadratic time.

import ./bounds { lines_are_shorter }
import ./circle { starts_nothing }
import ./settings { Settings }
import ./sieve { Sieve }
import ./sphere { Point, is_in_time_order }
import ./strays { Strays }
import ./window { Window, begins_window }

pub type Shortcut = without_trips(Strays) | with_trips(Sieve)

pub spec fn Shortcut.is_for(self, points: [Point], settings: Settings) -> Bool {
  match self {
    :without_trips(_) => settings.max_trip_s == 0
    :with_trips(sieve) => settings.max_trip_s != 0 and sieve.is_for(points, settings)
  }
}

// When trips are allowed, the shortcut rests on one fact of geometry.
pub spec fn shortcut_is_safe(points: [Point], settings: Settings) -> Bool {
  settings.max_trip_s == 0 or lines_are_shorter(points, settings.stopover_radius_m)
}

pub fn Shortcut.new(points: [Point], settings: Settings) -> Shortcut {
  claim result.is_for(points, settings)

  if settings.max_trip_s == 0 {
    :without_trips(Strays())
  } else {
    :with_trips(Sieve(points, settings))
  }
}

// Returns true only if no stay starts at the window's first point. It keeps what it finds out, for
// later windows.
pub fn Shortcut.rules_out(edit self, points: [Point], window: Window, settings: Settings) -> Bool {
  proved require is_in_time_order(points) and @is_for(points, settings)
  proved require begins_window(points, window.first, window.last, settings)
  claim @is_for(points, settings)
  claim if result and shortcut_is_safe(points, settings) {
    starts_nothing(points, window.first, settings)
  }

  match edit self {
    :without_trips(strays) => strays.rules_out(points, window, settings)
    :with_trips(sieve) => sieve.rules_out(points, window.first, settings)
  }
}

// Takes a point that wasn't ruled out, and then started no stay.
pub fn Shortcut.note_false_start(edit self, points: [Point], start: Size, settings: Settings) {
  proved require is_in_time_order(points) and @is_for(points, settings) and start < points.size
  proved require starts_nothing(points, start, settings)
  claim @is_for(points, settings)

  match edit self {
    // A window with no stray always starts a stay.
    :without_trips(_) => {}
    :with_trips(sieve) => sieve.note_false_start(points, start, settings)
  }
}
