// What a bird can fly: a hop at up to the top speed, and a route of such hops.

import ./sphere { Point, meters_between }

// Returns whether a bird could get from one fix to the other in time.
pub fn can_fly(from: Point, to: Point, max_speed_mps: Int) -> Bool {
  can_cover(meters_between(from.place, to.place), from, to, max_speed_mps)
}

// The same, once the distance between them has been measured.
pub fn can_cover(meters: F64, from: Point, to: Point, max_speed_mps: Int) -> Bool {
  from.fix.time < to.fix.time and meters <= range_m(from, to, max_speed_mps)
}

// Returns how far a bird could fly in the time from one fix to another.
pub fn range_m(from: Point, to: Point, max_speed_mps: Int) -> F64 {
  F64(max_speed_mps) * F64(to.fix.time - from.fix.time)
}

pub spec fn has_no_jump(points: [Point], max_speed_mps: Int) -> Bool {
  every i in 1..points.size { can_fly(points[i - 1], points[i], max_speed_mps) }
}

// A route that ends at some point. Its last hop is from the point `previous`, and the rest is that
// point's best route. `hops` and `meters` are of the whole.
pub data Route { previous: Size?, hops: Size, meters: F64 }

// There's a route for each of the points, and none has as many hops as there are points.
pub spec fn are_routes_to(routes: [Route], points: [Point]) -> Bool {
  routes.size == points.size and every route in routes { route.hops < points.size }
}

// Returns the best route to the point `previous`, with one more hop.
pub fn extended(routes: [Route], previous: Size, hop_m: F64) -> Route {
  proved require previous < routes.size and routes[previous].hops < routes.size

  Route { previous, hops: routes[previous].hops + 1, meters: routes[previous].meters + hop_m }
}
