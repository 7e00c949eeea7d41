// Searches the points whose best routes have the same number of hops.
//
// In a long flight that's just over the top speed, hardly any fix can follow another, so one layer
// holds most of them. To save trying each, a layer is split into runs, and a run is measured from
// its first point, the head. No point is nearer to a place than the head is, less its own distance
// from the head. That bound is close when the run points toward the place, as it does in a flight.
//
// The first member heads the whole layer, and each other heads as many members as the lowest bit of
// its index. So runs nest, and clearing that bit gives the head of the next run out.

import ./route { Route, are_routes_to, can_cover, can_fly, extended, range_m }
import ./sphere { Point, earth_radius_m, meters_between }

// A point of a layer, and what's known of the run that it heads.
pub data Member {
  at: Size,
  // The most that a point of the run is ahead of a bird that left the head at the top speed.
  lead_m: F64,
  // The least by which the route to a point of the run is longer than the way from the head.
  extra_m: F64,
}

pub spec fn is_layer_of(layer: [Member], points: [Point]) -> Bool {
  every member in layer { member.at < points.size }
}

// Adds a point that comes after all of the layer's, and whose best route is `route_m` long.
pub fn add_member(
  edit layer: List<Member>,
  points: [Point],
  at: Size,
  route_m: F64,
  max_speed_mps: Int,
) {
  proved require is_layer_of(layer, points) and at < points.size
  claim layer.size == (old layer).size + 1 and layer[layer.size - 1].at == at
  claim every i, known in old layer { layer[i].at == known.at }

  var index: Size = layer.size
  while index > 0 {
    index &= index - 1
    edit head = layer[index]
    meters = meters_between(points[head.at].place, points[at].place)
    head.lead_m = max(head.lead_m, meters - range_m(points[head.at], points[at], max_speed_mps))
    head.extra_m = min(head.extra_m, route_m - meters)
  }

  // Most layers never get a second member, and `push` would make room for four.
  member = Member { at, lead_m: 0.0, extra_m: route_m }
  if layer.is_empty() { layer = [member] } else { layer.push(member) }
}

// Returns whether a bird could fly from any point of the layer to a later one.
pub fn leads_to(layer: [Member], points: [Point], to: Point, max_speed_mps: Int) -> Bool {
  proved require is_layer_of(layer, points)
  claim if layer is [only] and can_fly(points[only.at], to, max_speed_mps) { result }

  var index = 0
  while index < layer.size {
    invariant index == 0 or not can_fly(points[layer[0].at], to, max_speed_mps)

    probe = probe_run(layer, index, points, to, max_speed_mps)
    if probe.is_flyable { return true }
    index = if probe.rules_out_run { run_end(layer, index) } else { index + 1 }
  }

  false
}

// The search for the shortest route makes a pass at each of these strides. The last pass decides.
// The others just find a good route early, so that it can skip more runs. Without them, a few
// flights take over ten times as long. The strides are powers of two, so that a pass lands on the
// heads of runs at least that long. Steps of 16 keep each pass cheap beside the next, and the first
// takes only some 40 probes to cross a two-day flight with a fix each second.
const strides = [4096, 256, 16, 1]

// Returns the shortest route to a later point by way of the layer. Of several, it's the first.
// `routes` has the best route to each of the points.
pub fn shortest_route(
  layer: [Member],
  points: [Point],
  routes: [Route],
  to: Point,
  max_speed_mps: Int,
) -> Route? {
  proved require is_layer_of(layer, points) and are_routes_to(routes, points)
  claim if result is some(route) {
    route.hops <= points.size
      and route.previous is some(via)
      and via < points.size
      and can_fly(points[via], to, max_speed_mps)
  }

  claim if layer is [only] and can_fly(points[only.at], to, max_speed_mps) {
    result is some(route) and route.previous == only.at and route.hops == routes[only.at].hops + 1
  }

  // A journey with no jump has just one member in each layer, and needs no search.
  if layer is [only] {
    probe = probe_run(layer, 0, points, to, max_speed_mps)
    return if probe.is_flyable { extended(routes, only.at, probe.meters) } else { none }
  }

  var via: Size? = none, last_hop_m = 0.0, best_m = F64.infinity()
  for stride in strides {
    if stride > layer.size { continue }
    var index = 0
    while index < layer.size {
      head = layer[index]
      probe = probe_run(layer, index, points, to, max_speed_mps)
      if probe.is_flyable {
        meters = routes[head.at].meters + probe.meters
        if meters < best_m or (meters == best_m and via is some(other) and head.at < other) {
          (via, last_hop_m, best_m) = (head.at, probe.meters, meters)
        }
      }

      is_too_long = is_surely_over(probe.meters + head.extra_m, best_m)
      index = if probe.rules_out_run or is_too_long {
        run_end(layer, index)
      } else {
        index + stride
      }
    }
  }

  extended(routes, try via, last_hop_m)
}

// What measuring the hop from a run's head to a later point shows. If the hop can't be flown, its
// `meters` may be too low.
data Probe { meters: F64, is_flyable: Bool, rules_out_run: Bool }

// A fix is wild if even the straight line to it is this many times the bird's range. The factor has
// to be far enough above 1 that rounding can't reject a hop that could be flown, and low enough to
// catch most noise. Within that, it only affects speed, and a tenth is just a round margin.
const wild_factor = 1.1

inline fn probe_run(
  layer: [Member],
  index: Size,
  points: [Point],
  to: Point,
  max_speed_mps: Int,
) -> Probe {
  proved require is_layer_of(layer, points) and index < layer.size
  claim if result.is_flyable or index == 0 {
    result.is_flyable == can_fly(points[layer[index].at], to, max_speed_mps)
  }

  from = points[layer[index].at]
  range = range_m(from, to, max_speed_mps)

  // A straight line is never longer than the way along the surface. So for a fix that's well out of
  // range it says enough, and takes no trigonometry. The first member is always measured in full,
  // so that a journey with no jump is proved to be believed without that fact.
  line_m = (from.place - to.place).length() * earth_radius_m
  is_wild = index > 0 and line_m > wild_factor * range
  meters = if is_wild { line_m } else { meters_between(from.place, to.place) }
  Probe {
    meters,
    is_flyable: not is_wild and can_cover(meters, from, to, max_speed_mps),
    rules_out_run: is_surely_over(meters - layer[index].lead_m, range),
  }
}

// Returns the index after the run that this one heads.
fn run_end(layer: [Member], index: Size) -> Int {
  proved require index < layer.size
  claim result > index

  if index == 0 { layer.size } else { (index | (index - 1)) + 1 }
}

// Rounding moves a distance by at most tens of nanometers, and a long sum by its last few bits. A
// run is only skipped if it loses by far more, so skipping never changes an answer.
fn is_surely_over(meters: F64, limit_m: F64) -> Bool { meters > limit_m * (1.0 + 1e-14) + 1e-6 }
