// Decides which fixes to believe.
//
// Comparing each fix with the last good one isn't enough: a wild fix that comes first, or after a
// long silence, would pass, and the real ones after it would be set aside. So this finds the route
// through the most fixes that a bird could fly, and of several such routes, the shortest.
//
// It works out the best route to each point in turn. The earlier points are kept in layers, by how
// many hops their routes have, so that only one layer has to be searched for the shortest.

import ./fix { Fix }
import ./layer { Member, add_member, is_layer_of, leads_to, shortest_route }
import ./route { Route, are_routes_to, can_fly, has_no_jump }
import ./sphere { Point, is_in_time_order, meters_between, place_at }

// A bird could fly from each of these fixes to the next in time. This doesn't call `can_fly`, so
// that the claims check that too.
pub spec fn is_flyable(fixes: [Fix], max_speed_mps: Int) -> Bool {
  every i in 1..fixes.size {
    (from, to) = (fixes[i - 1], fixes[i])
    meters = meters_between(
      place_at(from.latitude_e7, from.longitude_e7),
      place_at(to.latitude_e7, to.longitude_e7),
    )
    from.time < to.time and meters <= F64(max_speed_mps) * F64(to.time - from.time)
  }
}

// Each route goes through all of the points before it.
spec fn skip_nothing(routes: [Route]) -> Bool {
  every i, route in routes {
    route.hops == i and if route.previous is some(previous) { previous == i - 1 } else { i == 0 }
  }
}

// Returns the points to believe, from points that are in time order.
pub fn believable(points: [Point], max_speed_mps: Int) -> List<Point> {
  claim result.is_empty() == points.is_empty()
  claim every point in result {
    any given in points { given.fix == point.fix }
  }

  claim every i in 1..result.size { can_fly(result[i - 1], result[i], max_speed_mps) }
  claim if has_no_jump(points, max_speed_mps) { identical(result, points) }

  if points.is_empty() { return [] }
  routes = best_routes(points, max_speed_mps)
  var at = best_end(routes)
  var backward: List<Point> = [points[at]]
  while routes[at].previous is some(previous) {
    invariant backward.size > 0 and identical(backward[backward.size - 1], points[at])
    invariant every i in 1..backward.size { can_fly(backward[i], backward[i - 1], max_speed_mps) }
    invariant if skip_nothing(routes) {
      at == points.size - backward.size
        and every i, point in backward { identical(point, points[points.size - 1 - i]) }
    }

    backward.push(points[previous])
    at = previous
  }

  backward.reversed()
}

// Returns where the route with the most hops ends. Of several, it's the first of the shortest.
fn best_end(routes: [Route]) -> Size {
  proved require routes.size > 0
  claim result < routes.size and every route in routes { route.hops <= routes[result].hops }

  var end = 0
  for at, route in routes {
    best = routes[end]
    if route.hops > best.hops or (route.hops == best.hops and route.meters < best.meters) {
      end = at
    }
  }

  end
}

// Returns the best route to each point.
fn best_routes(points: [Point], max_speed_mps: Int) -> List<Route> {
  claim result.size == points.size
  claim every i, route in result {
    if route.previous is some(previous) {
      previous < i and can_fly(points[previous], points[i], max_speed_mps)
    }
  }

  claim if has_no_jump(points, max_speed_mps) { skip_nothing(result) }

  // layers[n] has the points whose best routes have n hops.
  var routes = List<Route>(), layers = List<List<Member>>(), layered = 0
  spec is_clean = has_no_jump(points, max_speed_mps)
  for at, point in points {
    invariant if is_clean { skip_nothing(routes) }

    // Fixes with the same time can't follow each other. Holding them back until the time changes
    // saves comparing every pair of them when a tag's clock is stuck.
    while layered < at and points[layered].fix.time < point.fix.time {
      invariant if is_clean {
        layers.size == layered and every i, layer in layers { layer is [only] and only.at == i }
      }

      Route { hops, meters, .. } = routes[layered]
      layers.grow_to(hops + 1, [])
      add_member(edit layers[hops], points, layered, meters, max_speed_mps)
      layered += 1
    }

    routes.push(best_route(points[..at], routes, layers, point, max_speed_mps))
  }

  routes
}

// Returns the best route to a new point, from the best routes to the earlier ones.
fn best_route(
  earlier: [Point],
  routes: [Route],
  layers: [List<Member>],
  point: Point,
  max_speed_mps: Int,
) -> Route {
  proved require are_routes_to(routes, earlier)
  proved require every layer in layers { is_layer_of(layer, earlier) }
  claim if result.previous is some(previous) {
    previous < earlier.size and can_fly(earlier[previous], point, max_speed_mps)
  }

  claim result.hops <= earlier.size
  claim if layers.is_empty() { result.previous is none and result.hops == 0 }
  claim if layers.last() is some([only]) and can_fly(earlier[only.at], point, max_speed_mps) {
    result.previous == only.at and result.hops == routes[only.at].hops + 1
  }

  hops = most_hops(earlier, layers, point, max_speed_mps)
  alone = Route { previous: none, hops: 0, meters: 0.0 }
  if hops == 0 { return alone }
  shortest_route(layers[hops - 1], earlier, routes, point, max_speed_mps) else alone
}

// Counts the layers that have a point from which the new one can be reached. They come first, since
// a bird that can fly from A to B and on to C can also fly straight from A to C.
fn most_hops(earlier: [Point], layers: [List<Member>], point: Point, max_speed_mps: Int) -> Size {
  proved require every layer in layers { is_layer_of(layer, earlier) }
  claim result <= layers.size

  // Nearly every fix just extends the best route so far.
  if layers.last() is some(top) and leads_to(top, earlier, point, max_speed_mps) {
    return layers.size
  }

  layers.partition_point(layer => leads_to(layer, earlier, point, max_speed_mps))
}

pub spec fn is_among(fix: Fix, points: [Point]) -> Bool { points.any(point => point.fix == fix) }

// Returns the fixes that aren't among the points, which are in the same order.
pub fn left_out(fixes: [Fix], points: [Point]) -> List<Fix> {
  proved require every i in 1..fixes.size { fixes[i - 1] < fixes[i] }
  proved require is_in_time_order(points) and every point in points { fixes.has(point.fix) }
  claim result == fixes.filter(fix => not is_among(fix, points))

  prove every j in 0..fixes.size {
    every i in 0..j { fixes[i] < fixes[j] }
  }

  prove every j in 0..points.size {
    every i in 0..j { points[i].fix.time < points[j].fix.time }
  }

  var missing = List<Fix>(), next = 0
  for at, fix in fixes {
    invariant every i, point in points { (i < next) == fixes[..at].has(point.fix) }
    invariant missing == fixes[..at].filter(done => not is_among(done, points))

    if next < points.size and points[next].fix == fix { next += 1 } else { missing.push(fix) }
  }

  missing
}
