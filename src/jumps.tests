import math { tau }
import random
import /tests/globe { fix_at, fly, radians_at }
import ./samples { Cell, at, points_of }

// At this speed, a bird covers about 1.3 degrees of latitude in an hour.
const speed = 40

fn believed(fixes: [Fix]) -> List<Fix> {
  believable(points_of(fixes), speed).map(point => point.fix)
}

test "a hop is possible up to the top speed" {
  // One degree is 111,195 m, which takes 2,779.9 s.
  from = Point(at(0, 50.0, 4.0))
  expect can_fly(from, Point(Fix { ..at(0, 51.0, 4.0), time: 2780 }), speed)
  expect not can_fly(from, Point(Fix { ..at(0, 51.0, 4.0), time: 2779 }), speed)
  expect not can_fly(from, from, speed)
}

test "a wild fix is set aside, even if it's the first or the last" {
  real = [at(1, 50.0, 4.0), at(3, 51.0, 4.0), at(5, 52.0, 4.0)]
  expect believed(real.list() + [at(each(0..=6), 0.0, 0.0)]) == real
}

test "a wild fix after a long silence doesn't displace the real ones that follow" {
  real = [at(0, 50.0, 4.0), at(1001, 51.0, 4.0), at(1002, 52.0, 4.0)]
  expect believed(real.list() + [at(1000, 0.0, 0.0)]) == real
}

test "of two fixes that can't both be right, the one on the way is believed" {
  real = [at(0, 50.0, 4.0), at(100, 51.0, 4.0), at(200, 52.0, 4.0)]
  expect believed(real.list() + [at(each(99, 100, 101), each(40.0, 60.0), 4.0)]) == real
}

test "of two lone fixes that can't both be right, the earlier is believed" {
  first = at(0, 50.0, 4.0)
  expect believed([at(1, each(0.0, 60.0), 4.0), first]) == [first]
  expect believed([each(at(0, 60.0, 0.0), at(0, 50.0, 5.0)), first]) == [first]
}

test "a flight across the date line isn't a jump" {
  real = [at(0, 0.0, 179.5), at(1, 0.0, -179.5), at(2, 0.0, 179.9)]
  expect believed(real) == real
}

fn length_of(route: [Point]) -> F64 {
  var meters = 0.0
  for i in 1..route.size { meters += meters_between(route[i - 1].place, route[i].place) }
  meters
}

fn is_flyable_route(route: [Point]) -> Bool {
  for i in 1..route.size {
    seconds = route[i].fix.time - route[i - 1].fix.time
    if seconds <= 0 or length_of(route[i - 1..i + 1]) / F64(seconds) > F64(speed) { return false }
  }

  true
}

test "no choice of fixes makes a route with more of them, or a shorter one" (cells: List<Cell>) {
  // Every subset is tried, so there can only be a few fixes.
  points = points_of(cells.first_items(10).map(cell => cell.fix()))
  chosen = believable(points, speed)
  expect is_flyable_route(chosen)

  for subset in 0..1 << points.size {
    var route = List<Point>()
    for i, point in points {
      if ((subset >> i) & 1) == 1 { route.push(point) }
    }

    if not is_flyable_route(route) { continue }

    expect route.size <= chosen.size
    if route.size == chosen.size { expect length_of(chosen) <= length_of(route) + 1e-6 }
  }
}

// The plain version, which tries every earlier point. Of equal routes, it takes the first.
fn plain_routes(points: [Point]) -> List<Route> {
  var routes = List<Route>()
  for at, point in points {
    var best = Route { previous: none, hops: 0, meters: 0.0 }
    for previous, earlier in points[..at] {
      if not can_fly(earlier, point, speed) { continue }
      hops = routes[previous].hops + 1
      meters = routes[previous].meters + meters_between(earlier.place, point.place)
      if hops > best.hops or (hops == best.hops and meters < best.meters) {
        best = Route { previous, hops, meters }
      }
    }

    routes.push(best)
  }

  routes
}

// A few hundred fixes of a bird that's mostly over the top speed, and sometimes pauses or turns.
// With no error, on the equator or a meridian, many of its routes only differ by rounding.
fn fast_flight(seed: Int) -> List<Point> {
  var rng = random.new(seed)
  pace_s = 1 << rng.below(12)
  step_m = F64(speed * pace_s) * (1.0 + rng.float().powi(4))
  error_m = if rng.chance(0.5) { 0.0 } else { step_m * rng.float().powi(4) }

  var location =
    radians_at(i32(rng.between(-2, 2) * 450_000_000), i32(rng.between(-2, 2) * 900_000_000))
  var heading = tau * if rng.chance(0.5) { F64(rng.below(4)) / 4.0 } else { rng.float() }
  var fixes = List<Fix>(), time = rng.between(-60_000_000_000, 240_000_000_000)
  for _ in 0..250 {
    time += pace_s * if rng.chance(0.02) { rng.below(10) } else { 1 }
    if rng.chance(0.01) { heading += tau * F64(rng.below(4)) / 4.0 }
    location = fly(location, heading, step_m)
    fixes.push(fix_at(time, fly(location, tau * rng.float(), error_m * rng.float())))
  }

  points_of(fixes)
}

test "each route through a fast flight is the plain version's, to the last bit" (seed: Int) {
  points = fast_flight(seed)
  expect best_routes(points, speed) == plain_routes(points)
}
