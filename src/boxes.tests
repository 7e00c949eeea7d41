import math { tau }
import random
import /tests/globe { fix_at, fly, spot_at }
import ./samples { at, points_of }

test "a line is never longer than the way along the surface, even at just the radius" (seed: Int) {
  var rng = random.new(seed)
  for _ in 0..200 {
    from = spot_at(
      i32(rng.between(-900_000_000, 900_000_000)),
      i32(rng.between(-1_800_000_000, 1_800_000_000)),
    )
    to = fly(from, tau * rng.float(), F64(rng.between(0, 1 << rng.below(26))))
    [a, b] = points_of([fix_at(0, from), fix_at(1, to)]) else panic("there are two")
    radius_m = meters_between(a.place, b.place).ceil().to_int() else panic("it's finite")
    expect Bounds(a.place).reaches_some(Bounds(b.place), radius_m)
  }
}

fn bounds_at(latitude: F64, longitude: F64) -> Bounds {
  Bounds(points_of([at(0, latitude, longitude)])[0].place)
}

test "opposite ends of the Earth are in reach of a radius that's large enough" {
  (a, b) = each(
    (bounds_at(90.0, 0.0), bounds_at(-90.0, 0.0)),
    (bounds_at(35.0, 45.0), bounds_at(-35.0, -135.0)),
  )
  expect a.reaches_some(b, each(12_742_018, Int.max_value())) and not a.reaches_some(b, 12_742_017)
}

test "a box is partly in reach at its nearest part, and wholly at its farthest" {
  // These are 1,112 m and 2,224 m away, across the date line.
  (from, both) = (bounds_at(0.0, 180.0), bounds_at(0.0, -179.99).union(bounds_at(0.0, -179.98)))
  expect from.reaches_some(both, 1112) and not from.reaches_some(both, 1111)
  expect from.reaches_all(both, 2224) and not from.reaches_all(both, 2223)
}
