// Geometry on a spherical Earth. It works on unit vectors, for which the date line and the poles
// are places like any other.

import vectors { Vec3, vec3 }
import ./fix { Fix, e7_per_degree, half_turn, quarter_turn }

pub const earth_radius_m = 6_371_008.8

// A place on the Earth, in the same units as a fix.
pub data Position { latitude_e7: i32, longitude_e7: i32 }

// A unit vector from the center of the Earth.
pub type Place = Vec3<F64>

// A valid fix with its place, so that the trigonometry is done just once.
pub type Point { pub readonly fix: Fix, pub readonly place: Place }
  claim @fix.is_valid()
  claim identical(@place, place_at(@fix.latitude_e7, @fix.longitude_e7))

pub fn Point.new(fix: Fix) -> Point {
  proved require fix.is_valid()
  claim result.fix == fix

  Point { fix, place: place_at(fix.latitude_e7, fix.longitude_e7) }
}

pub spec fn is_in_time_order(points: [Point]) -> Bool {
  every i in 1..points.size { points[i - 1].fix.time < points[i].fix.time }
}

pub proof fn times_rise(points: [Point]) {
  require is_in_time_order(points)
  claim every j in 0..points.size {
    every i in 0..j { points[i].fix.time < points[j].fix.time }
  }
}

pub fn place_at(latitude_e7: i32, longitude_e7: i32) -> Place {
  latitude = radians(latitude_e7)
  longitude = radians(longitude_e7)
  from_axis = latitude.cos()
  vec3(from_axis * longitude.cos(), from_axis * longitude.sin(), latitude.sin())
}

pub fn position_of(place: Place) -> Position {
  Position {
    latitude_e7: e7(place.z.atan2(place.x.hypot(place.y)), quarter_turn),
    longitude_e7: e7(place.y.atan2(place.x), half_turn),
  }
}

fn radians(angle_e7: i32) -> F64 { (F64(angle_e7) / F64(e7_per_degree)).to_radians() }

fn e7(angle: F64, limit: i32) -> i32 {
  require limit > 0

  units = (angle.to_degrees() * F64(e7_per_degree)).round()
  i32(units.to_int(-limit, limit) else panic("atan2 keeps an angle in its range"))
}

// This form stays accurate for places that are close together, or nearly opposite.
fn angle_between(a: Place, b: Place) -> F64 { 2.0 * (a - b).length().atan2((a + b).length()) }

// Returns the distance along the surface, by the shortest way.
pub fn meters_between(a: Place, b: Place) -> F64 { angle_between(a, b) * earth_radius_m }

// Returns the axis of the great circle through two places, or none if they're the same or opposite.
fn axis_of(from: Place, to: Place) -> Place? {
  // Taking the difference first keeps the digits that matter when the places are close together.
  axis = from.cross(if from.dot(to) > 0.0 { to - from } else { to + from })

  // Anything shorter than a tenth of a millimeter on the ground is rounding error.
  if axis.length() < 1e-11 { none } else { axis.normalize() }
}

// Returns the place that's this fraction of the shortest way from one place to another.
pub fn along(from: Place, to: Place, fraction: F64) -> Place {
  // If there's no one great circle, any will do.
  axis = axis_of(from, to) else from.unit_perpendicular() else panic("a place isn't zero")
  angle = angle_between(from, to) * fraction
  from * angle.cos() + axis.cross(from) * angle.sin()
}

// Finds the point that's farthest from the shortest way between two places, and returns its index
// and its distance in meters.
pub fn farthest(points: [Point], from: Place, to: Place) -> (Size, F64) {
  proved require points.size > 0
  claim result.0 < points.size

  // Chords are compared, since they're in the same order as distances and need no trigonometry.
  axis = axis_of(from, to)
  var index = 0, most = 0.0
  for at, point in points {
    chord = squared_chord_to_arc(point.place, from, to, axis)
    if chord > most { (index, most) = (at, chord) }
  }

  (index, 2.0 * most.sqrt().atan2(max(4.0 - most, 0.0).sqrt()) * earth_radius_m)
}

// No point between two others is found to be more than `meters` from the shortest way between them.
pub spec fn can_be_joined(points: [Point], first: Int, last: Int, meters: F64) -> Bool {
  0 <= first < last < points.size
    and (last == first + 1
      or not (farthest(points[first + 1..last], points[first].place, points[last].place).1
        > meters))
}

// Whichever two points are joined, those between them are found to be less than `meters` away.
pub spec fn never_strays(points: [Point], meters: F64) -> Bool {
  every first in 0..points.size {
    every last in first + 2..points.size {
      farthest(points[first + 1..last], points[first].place, points[last].place).1 < meters
    }
  }
}

fn squared_chord_to_arc(place: Place, from: Place, to: Place, axis: Place?) -> F64 {
  if axis is some(pole) and place.dot(pole.cross(from)) > 0.0 and place.dot(to.cross(pole)) > 0.0 {
    // The place is beside the arc. This is 2 - 2 cos, in a form that's accurate for small angles.
    sine = place.dot(pole)
    return 2.0 * sine * sine / (1.0 + max(1.0 - sine * sine, 0.0).sqrt())
  }

  min((place - from).length_squared(), (place - to).length_squared())
}
