// Helpers that the tests share.

import ./fix { Fix, e7_per_degree, in_order }
import ./settings { Settings }
import ./sphere { Point }

pub const hour = 3600

pub const usual = Settings {
  max_speed_mps: 40,
  max_gap_s: 12 * hour,
  stopover_radius_m: 5000,
  min_stay_s: 6 * hour,
}

// Makes a fix from hours and degrees.
pub fn at(hours: Int, latitude: F64, longitude: F64) -> Fix {
  Fix { time: hours * hour, latitude_e7: e7(latitude), longitude_e7: e7(longitude) }
}

pub fn e7(degrees: F64) -> i32 {
  i32((degrees * F64(e7_per_degree)).round().to_int() else panic("degrees are finite"))
}

pub fn points_of(fixes: [Fix]) -> List<Point> {
  in_order(fixes).filter_map(fix => if fix.is_valid() { Point(fix) } else { panic("bad sample") })
}

// A fix on a small grid around the date line, so that generated ones often clash or repeat.
pub data Cell { hours: u8, row: Bool, column: u8 }

pub fn Cell.fix(self) -> Fix {
  longitude = [177.0, 179.0, 179.99, 180.0, -180.0, -179.97, -179.9, -170.0][@column % 8]
  at(@hours % 16, if @row { 60.0 } else { 60.02 }, longitude)
}

// One move of a generated bird. Most are short, so that it often stays, or nearly does.
pub data Step { wait: u8, north: u8, east: u8 }

// Returns the fixes of a bird that starts beside the date line, and never flies too fast.
pub fn walk(steps: [Step]) -> List<Fix> {
  moves = [0.0, 0.01, -0.01, 0.0, 0.02, -0.02, 0.0001, -0.002, 0.035, -0.035, 0.6, -0.7]
  var fixes = List<Fix>(), hours = 0, latitude = 20.0, longitude = 179.98
  for step in steps {
    hours += [1, 2, 1, 3, 1, 2, 6, 12, 13][step.wait % 9]
    latitude = (latitude + moves[step.north % 12]).clamp(-90.0, 90.0)
    longitude = (longitude + moves[step.east % 12] + 180.0).floor_mod(360.0) - 180.0
    fixes.push(at(hours, latitude, longitude))
  }

  fixes
}
