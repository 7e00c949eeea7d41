// A navigator's geometry, by bearings and distances. It shares no formula with src/sphere.stet.

import math { pi, tau }
import /src/fix { Fix }
import /src/samples { e7 }

const radius_m = 6_371_008.8

// A location on the Earth.
pub data Radians { latitude: F64, longitude: F64 }

pub fn radians_at(latitude_e7: i32, longitude_e7: i32) -> Radians {
  Radians { latitude: F64(latitude_e7) * pi / 180e7, longitude: F64(longitude_e7) * pi / 180e7 }
}

pub fn radians_of(fix: Fix) -> Radians { radians_at(fix.latitude_e7, fix.longitude_e7) }

pub fn fix_at(time: Int, location: Radians) -> Fix {
  Fix {
    time,
    latitude_e7: e7(location.latitude.to_degrees()),
    longitude_e7: e7(location.longitude.to_degrees()),
  }
}

// Returns how far north, east and up one place is, as seen from another.
fn sight(from: Radians, to: Radians) -> (F64, F64, F64) {
  turn = to.longitude - from.longitude
  outward = to.latitude.cos() * turn.cos()
  north = from.latitude.cos() * to.latitude.sin() - from.latitude.sin() * outward
  up = from.latitude.sin() * to.latitude.sin() + from.latitude.cos() * outward
  (north, to.latitude.cos() * turn.sin(), up)
}

pub fn meters(from: Radians, to: Radians) -> F64 {
  (north, east, up) = sight(from, to)
  north.hypot(east).atan2(up) * radius_m
}

fn bearing(from: Radians, to: Radians) -> F64 {
  (north, east, _) = sight(from, to)
  east.atan2(north)
}

// Returns where a bird ends up if it sets out on a heading and keeps to that great circle.
pub fn fly(from: Radians, heading: F64, length_m: F64) -> Radians {
  angle = length_m / radius_m
  (north, east, up) = (angle.sin() * heading.cos(), angle.sin() * heading.sin(), angle.cos())
  outward = from.latitude.cos() * up - from.latitude.sin() * north
  poleward = from.latitude.sin() * up + from.latitude.cos() * north
  Radians {
    latitude: poleward.atan2(outward.hypot(east)),
    longitude: (from.longitude + east.atan2(outward) + pi).floor_mod(tau) - pi,
  }
}

// Returns how far a place is from the shortest way between two others.
pub fn meters_off_course(location: Radians, from: Radians, to: Radians) -> F64 {
  angle = meters(from, location) / radius_m
  veer = bearing(from, location) - bearing(from, to)
  ahead_m = (angle.sin() * veer.cos()).atan2(angle.cos()) * radius_m
  if 0.0 < ahead_m < meters(from, to) { return (angle.sin() * veer.sin()).abs().asin() * radius_m }
  min(meters(from, location), meters(to, location))
}
