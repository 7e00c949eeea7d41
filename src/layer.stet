// Searches the points whose best routes have the same number of hops.
//
// In a long flight that's just over the top speed, hardly any fix can follow another, so one layer
// holds most of them. To save trying each, a layer is split into runs, and a run is measured from
// its first point, the head. No point is nearer to a place than the head is, less its own distance
// from the head. That bound is close when the run points toward the place, as it does in a flight.
//
// The first member heads the whole layer, and each other heads as many members as the lowest bit of
// its index. So runs nest, and clearing that bit gives the head of the next run out.

import ./jumps { can_cover, can_fly, range_m }
import ./sphere { Point, earth_radius_m, meters_between }

// A point of a layer, and what's known of the run that it heads.
pub data Member {
  at: Size,
  // The length of the point's best route.
  route_m: F64,
  // The most that a point of the run is ahead of a bird that left the head at the top speed.
  lead_m: F64,
  // The least by which the route to a point of the run is longer than the way from the head.
  extra_m: F64,
}

// A route whose last hop is from the point `via`, and its whole length.
pub data Way { via: Size, meters: F64 }

pub spec fn is_layer_of(layer: [Member], points: [Point]) -> Bool {
  every member in layer { member.at < points.size }
}

// Adds a point that comes after all of the layer's.
pub fn add_member(
  edit layer: List<Member>,
  points: [Point],
  at: Size,
  route_m: F64,
  max_speed_mps: Int,
) {
  proved require is_layer_of(layer, points) and at < points.size
  claim layer.size == (old layer).size + 1 and layer[layer.size - 1].at == at
  claim every i, known in old layer { layer[i].at == known.at }

  var index: Size = layer.size
  while index > 0 {
    index &= index - 1
    edit head = layer[index]
    meters = meters_between(points[head.at].place, points[at].place)
    head.lead_m = max(head.lead_m, meters - range_m(points[head.at], points[at], max_speed_mps))
    head.extra_m = min(head.extra_m, route_m - meters)
  }

  // Most layers never get a second member, and `push` would make room for four.
  member = Member { at, route_m, lead_m: 0.0, extra_m: route_m }
  if layer.is_empty() { layer = [member] } else { layer.push(member) }
}

// Returns whether a bird could fly from any point of the layer to a later one.
pub fn leads_to(layer: [Member], points: [Point], to: Point, max_speed_mps: Int) -> Bool {
  proved require is_layer_of(layer, points)
  claim if layer is [only] and can_fly(points[only.at], to, max_speed_mps) { result }

  var index = 0
  while index < layer.size {
    invariant index == 0 or not can_fly(points[layer[0].at], to, max_speed_mps)

    hop = hop_from(layer, index, points, to, max_speed_mps)
    if hop.is_flyable { return true }
    index = if hop.rules_out_run { run_end(layer, index) } else { index + 1 }
  }

  false
}

// Returns the shortest route to a later point by way of the layer. Of several, it's the first.
pub fn shortest_way(layer: [Member], points: [Point], to: Point, max_speed_mps: Int) -> Way? {
  proved require is_layer_of(layer, points)
  claim if result is some(way) {
    way.via < points.size and can_fly(points[way.via], to, max_speed_mps)
  }

  claim if layer is [only] and can_fly(points[only.at], to, max_speed_mps) {
    result?.via == only.at
  }

  // The last pass decides. The others just find a good way early, so that it can skip more runs.
  var best: Way? = none
  for stride in [4096, 256, 16, 1] {
    if stride > layer.size { continue }
    var index = 0
    while index < layer.size {
      head = layer[index]
      hop = hop_from(layer, index, points, to, max_speed_mps)
      way = Way { via: head.at, meters: head.route_m + hop.meters }
      if hop.is_flyable and way.beats(best) { best = way }

      is_too_long = best is some(known) and is_surely_over(hop.meters + head.extra_m, known.meters)
      index = if hop.rules_out_run or is_too_long { run_end(layer, index) } else { index + stride }
    }
  }

  best
}

// A hop from the head of a run. If it can't be flown, its `meters` may be too low.
data Hop { meters: F64, is_flyable: Bool, rules_out_run: Bool }

inline fn hop_from(
  layer: [Member],
  index: Size,
  points: [Point],
  to: Point,
  max_speed_mps: Int,
) -> Hop {
  proved require is_layer_of(layer, points) and index < layer.size
  claim if result.is_flyable or index == 0 {
    result.is_flyable == can_fly(points[layer[index].at], to, max_speed_mps)
  }

  from = points[layer[index].at]
  range = range_m(from, to, max_speed_mps)

  // A straight line is never longer than the way along the surface. So for a fix that's well out of
  // range it says enough, and takes no trigonometry. The first member is always measured in full,
  // so that a journey with no jump is proved to be believed without that fact.
  line_m = (from.place - to.place).length() * earth_radius_m
  is_wild = index > 0 and line_m > 1.1 * range
  meters = if is_wild { line_m } else { meters_between(from.place, to.place) }
  Hop {
    meters,
    is_flyable: not is_wild and can_cover(meters, from, to, max_speed_mps),
    rules_out_run: is_surely_over(meters - layer[index].lead_m, range),
  }
}

fn Way.beats(self, best: Way?) -> Bool {
  other = best else return true
  @meters < other.meters or (@meters == other.meters and @via < other.via)
}

// Returns the index after the run that this one heads.
fn run_end(layer: [Member], index: Size) -> Int {
  proved require index < layer.size
  claim result > index

  if index == 0 { layer.size } else { (index | (index - 1)) + 1 }
}

// Rounding moves a distance by at most tens of nanometers, and a long sum by its last few bits. A
// run is only skipped if it loses by far more, so skipping never changes an answer.
fn is_surely_over(meters: F64, limit_m: F64) -> Bool { meters > limit_m * (1.0 + 1e-14) + 1e-6 }
