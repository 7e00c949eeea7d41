// All that's worked out from one bird's fixes.

import ./fix { Fix }
import ./jumps { believable, can_fly }
import ./settings { Settings }
import ./sphere { Point }

pub type Journey {
  pub readonly settings: Settings,
  // The fixes that are believed.
  pub readonly points: List<Point>,
  pub readonly set_aside: List<Fix>,
}
  // **No impossible jumps.**
  claim every i in 1..@points.size { can_fly(@points[i - 1], @points[i], @settings.max_speed_mps) }

// Works out a journey from fixes that are in order, with no repeats.
pub fn Journey.new(fixes: [Fix], settings: Settings) -> Journey {
  proved require every fix in fixes { fix.is_valid() }
  claim result.settings == settings
  claim every point in result.points { fixes.has(point.fix) }

  points = believable(fixes.map(fix => Point(fix)), settings.max_speed_mps)
  Journey { settings, points, set_aside: left_out(fixes, points) }
}

// Returns the fixes that aren't among the points, which are in the same order.
fn left_out(fixes: [Fix], points: [Point]) -> List<Fix> {
  var missing = List<Fix>(), next = 0
  for fix in fixes {
    if next < points.size and points[next].fix == fix { next += 1 } else { missing.push(fix) }
  }

  missing
}
