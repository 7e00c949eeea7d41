import math { tau }
import random
import /tests/globe { fix_at, fly, radians_at }
import ./samples { at, points_of }
import ./sphere { along, place_at }

test "a line is never longer than the way along the surface, even at just the radius" (seed: Int) {
  var rng = random.new(seed)
  for _ in 0..200 {
    from = radians_at(
      i32(rng.between(-900_000_000, 900_000_000)),
      i32(rng.between(-1_800_000_000, 1_800_000_000)),
    )
    to = fly(from, tau * rng.float(), F64(rng.between(0, 1 << rng.below(26))))
    [a, b] = points_of([fix_at(0, from), fix_at(1, to)]) else panic("there are two")
    radius_m = meters_between(a.place, b.place).ceil().to_int() else panic("it's finite")
    expect Spot(a.place).bounds().reaches_some(Spot(b.place).bounds(), reach_of(radius_m))
  }
}

// A fix is only good to a centimeter, so the test above seldom comes this close.
test "a place is in reach at exactly the radius, and not at ten micrometers more" (seed: Int) {
  var rng = random.new(seed)
  for _ in 0..200 {
    from = place_at(i32(rng.between(-900_000_000, 900_000_000)), i32(rng.below(1_800_000_000)))
    toward = place_at(i32(rng.between(-900_000_000, 900_000_000)), -i32(rng.below(1_800_000_000)))
    radius_m = rng.between(1, min(1 << rng.below(26), 20_015_114))
    expect is_reached(from, toward, F64(radius_m), radius_m)

    // Toward the far side of the world, the line hardly grows with the distance.
    expect radius_m > 10_000_000 or not is_reached(from, toward, F64(radius_m) + 1e-5, radius_m)
  }
}

fn is_reached(from: Place, toward: Place, meters: F64, radius_m: Int) -> Bool {
  to = along(from, toward, meters / meters_between(from, toward))
  Spot(from).bounds().reaches_some(Spot(to).bounds(), reach_of(radius_m))
}

fn bounds_at(latitude: F64, longitude: F64) -> Bounds {
  Spot(points_of([at(0, latitude, longitude)])[0].place).bounds()
}

test "opposite ends of the Earth are in reach of a radius that's large enough" {
  (a, b) = each(
    (bounds_at(90.0, 0.0), bounds_at(-90.0, 0.0)),
    (bounds_at(35.0, 45.0), bounds_at(-35.0, -135.0)),
  )
  expect a.reaches_some(b, reach_of(each(20_015_115, Int.max_value())))
  expect not a.reaches_some(b, reach_of(20_015_000))
}

test "bounds are partly in reach at their nearest part, and wholly at their farthest" {
  // These are 1,112 m and 2,224 m away, across the date line.
  (from, both) = (bounds_at(0.0, 180.0), bounds_at(0.0, -179.99).union(bounds_at(0.0, -179.98)))
  expect from.reaches_some(both, reach_of(1112)) and not from.reaches_some(both, reach_of(1111))
  expect from.reaches_all(both, reach_of(2224)) and not from.reaches_all(both, reach_of(2223))
}
