// Bounds around places, in whole micrometers from the center of the Earth.
//
// A straight line is never longer than the way along the surface. So bounds that are out of reach
// in a straight line hold no place that's in a circle, and finding that takes no trigonometry.

import math { pi }
import ./sphere { Place, Point, earth_radius_m, meters_between }

// A little over the Earth's radius.
pub const max_um = 6_400_000_000_000

pub type Length = Int where 0 <= it <= 2 * max_um
type Coordinate = Int where -max_um <= it <= max_um

// The lowest and highest coordinates on one axis.
pub data Extent { low: Coordinate, high: Coordinate }

pub data Bounds { x: Extent, y: Extent, z: Extent }

// One place in micrometers, which takes half the room of its bounds.
pub data Spot { x: Coordinate, y: Coordinate, z: Coordinate }

pub fn Spot.new(place: Place) -> Spot {
  Spot { x: coordinate_of(place.x), y: coordinate_of(place.y), z: coordinate_of(place.z) }
}

fn coordinate_of(unit: F64) -> Coordinate {
  (unit * earth_radius_m * 1e6).round().to_int(-max_um, max_um)
    else panic("a place is a unit vector")
}

// Returns the bounds that hold just this place.
pub fn Spot.bounds(self) -> Bounds {
  Bounds {
    x: Extent { low: @x, high: @x },
    y: Extent { low: @y, high: @y },
    z: Extent { low: @z, high: @z },
  }
}

pub fn Bounds.holds(self, other: Bounds) -> Bool {
  @x.holds(other.x) and @y.holds(other.y) and @z.holds(other.z)
}

fn Extent.holds(self, other: Extent) -> Bool { @low <= other.low and other.high <= @high }

pub fn Bounds.union(self, other: Bounds) -> Bounds {
  Bounds { x: @x.union(other.x), y: @y.union(other.y), z: @z.union(other.z) }
}

fn Extent.union(self, other: Extent) -> Extent {
  Extent { low: min(@low, other.low), high: max(@high, other.high) }
}

// Adds a margin on every side, but not beyond where any place can be.
pub fn Bounds.grown(self, margin_um: Length) -> Bounds {
  Bounds { x: @x.grown(margin_um), y: @y.grown(margin_um), z: @z.grown(margin_um) }
}

fn Extent.grown(self, margin_um: Length) -> Extent {
  Extent { low: max(@low - margin_um, -max_um), high: min(@high + margin_um, max_um) }
}

// Returns the longest straight line between two places that are within a radius along the surface.
pub fn reach_of(radius_m: Int) -> Length {
  // A radius of half the way round the world reaches everywhere.
  half_angle = (F64(radius_m) / (2.0 * earth_radius_m)).clamp(0.0, pi / 2.0)
  line_um = 2.0 * half_angle.sin() * earth_radius_m * 1e6

  // Rounding both ends of a line to micrometers lengthens it by less than two.
  (line_um + 2.0).ceil().to_int(0, 2 * max_um) else panic("no line is wider than the Earth")
}

// Returns whether some part of the other bounds is in reach of these.
pub fn Bounds.reaches_some(self, other: Bounds, reach: Length) -> Bool {
  is_in_reach(@x.to_nearest(other.x), @y.to_nearest(other.y), @z.to_nearest(other.z), reach)
}

// Returns whether every part of them is.
pub fn Bounds.reaches_all(self, other: Bounds, reach: Length) -> Bool {
  is_in_reach(@x.to_farthest(other.x), @y.to_farthest(other.y), @z.to_farthest(other.z), reach)
}

fn Extent.to_nearest(self, other: Extent) -> Length {
  max(max(@low - other.high, other.low - @high), 0)
}

fn Extent.to_farthest(self, other: Extent) -> Length {
  max(max(@low - other.low, other.high - @high), 0)
}

// Takes a straight line's length along each axis.
fn is_in_reach(x: Length, y: Length, z: Length, reach: Length) -> Bool {
  square(x) + square(y) + square(z) <= square(reach)
}

fn square(length: Length) -> i128 { i128(length) * i128(length) }

// Points that are within a radius along the surface are within it in a straight line. That's always
// so, but the proofs stop at the geometry, so the claims that need it name it, and it's tested.
pub spec fn lines_are_shorter(points: [Point], radius_m: Int) -> Bool {
  every a in points {
    every b in points {
      if meters_between(a.place, b.place) <= F64(radius_m) {
        Spot(a.place) returns _
          and Spot(b.place) returns _
          and reach_of(radius_m) returns _
          and Spot(a.place).bounds().reaches_some(Spot(b.place).bounds(), reach_of(radius_m))
      }
    }
  }
}

pub proof fn larger_bounds_reach(
  a: Bounds,
  b: Bounds,
  around_a: Bounds,
  around_b: Bounds,
  reach: Length,
) {
  require around_a.holds(a) and around_b.holds(b)
  claim if a.reaches_some(b, reach) { around_a.reaches_some(around_b, reach) }
}
