// Boxes around places, in whole centimeters from the center of the Earth.
//
// A straight line is never longer than the way along the surface. So a box that's out of reach in a
// straight line holds no place that's in a circle, and finding that takes no trigonometry.

import ./sphere { Place, Point, earth_radius_m, meters_between }

// A little over the Earth's radius.
pub const max_cm = 640_000_000

pub type Length = Int where 0 <= it <= 2 * max_cm
type Coordinate = i32 where -max_cm <= it <= max_cm

// The lowest and highest coordinates on one axis.
pub data Extent { low: Coordinate, high: Coordinate }

pub data Bounds { x: Extent, y: Extent, z: Extent }

// Returns the box that holds just one place.
pub fn Bounds.new(place: Place) -> Bounds {
  Bounds { x: extent_at(place.x), y: extent_at(place.y), z: extent_at(place.z) }
}

fn extent_at(unit: F64) -> Extent {
  cm = (unit * earth_radius_m * 100.0).round().to_int(-max_cm, max_cm)
    else panic("a place is a unit vector")
  Extent { low: i32(cm), high: i32(cm) }
}

pub fn Bounds.holds(self, other: Bounds) -> Bool {
  @x.holds(other.x) and @y.holds(other.y) and @z.holds(other.z)
}

fn Extent.holds(self, other: Extent) -> Bool { @low <= other.low and other.high <= @high }

pub fn Bounds.union(self, other: Bounds) -> Bounds {
  Bounds { x: @x.union(other.x), y: @y.union(other.y), z: @z.union(other.z) }
}

fn Extent.union(self, other: Extent) -> Extent {
  Extent { low: min(@low, other.low), high: max(@high, other.high) }
}

// Adds a margin on every side, but not beyond where any place can be.
pub fn Bounds.grown(self, margin_cm: Length) -> Bounds {
  Bounds { x: @x.grown(margin_cm), y: @y.grown(margin_cm), z: @z.grown(margin_cm) }
}

fn Extent.grown(self, margin_cm: Length) -> Extent {
  Extent { low: i32(max(@low - margin_cm, -max_cm)), high: i32(min(@high + margin_cm, max_cm)) }
}

// Returns whether some part of the other box is within a radius of this one.
pub fn Bounds.reaches_some(self, other: Bounds, radius_m: Int) -> Bool {
  is_within(@x.to_nearest(other.x), @y.to_nearest(other.y), @z.to_nearest(other.z), radius_m)
}

// Returns whether every part of it is.
pub fn Bounds.reaches_all(self, other: Bounds, radius_m: Int) -> Bool {
  is_within(@x.to_farthest(other.x), @y.to_farthest(other.y), @z.to_farthest(other.z), radius_m)
}

fn Extent.to_nearest(self, other: Extent) -> Length {
  max(max(@low - other.high, other.low - @high), 0)
}

fn Extent.to_farthest(self, other: Extent) -> Length {
  max(max(@low - other.low, other.high - @high), 0)
}

fn is_within(x: Length, y: Length, z: Length, radius_m: Int) -> Bool {
  if radius_m < 0 { return false }
  if radius_m > 2 * max_cm / 100 { return true }

  // Rounding both ends of a line to centimeters lengthens it by less than two.
  reach = radius_m * 100 + 2
  x * x + y * y + z * z <= reach * reach
}

// Points that are within a radius along the surface are within it in a straight line. That's always
// so, but the proofs stop at the geometry, so the claims that need it name it, and it's tested.
pub spec fn lines_are_shorter(points: [Point], radius_m: Int) -> Bool {
  every a in points {
    every b in points {
      if meters_between(a.place, b.place) <= F64(radius_m) {
        Bounds(a.place) returns _
          and Bounds(b.place) returns _
          and Bounds(a.place).reaches_some(Bounds(b.place), radius_m)
      }
    }
  }
}

pub proof fn larger_boxes_reach(
  a: Bounds,
  b: Bounds,
  around_a: Bounds,
  around_b: Bounds,
  radius_m: Int,
) {
  require around_a.holds(a) and around_b.holds(b)
  claim if a.reaches_some(b, radius_m) { around_a.reaches_some(around_b, radius_m) }
}
