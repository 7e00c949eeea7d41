// Chooses the points to keep at each level of detail.

import ./sphere { Point, can_be_joined, farthest, never_strays }
import ./stays { Stay }
import ./track { is_an_end }
import ./whereabouts { is_gap }

part proofs/detail

// How far from the simplified path a dropped point may be, at each level. The first level drops
// nothing, and the last drops all that it may, since no two places are that far apart.
pub const tolerances_m = [
  0.0, 4.0, 16.0, 64.0, 256.0, 1024.0, 4096.0, 16_384.0, 65_536.0, 262_144.0, 1_048_576.0,
  4_194_304.0, 16_777_216.0, 67_108_864.0,
]

const last_level = tolerances_m.size - 1

// The coarsest level that a scale gets. It suits a map of the whole world that's 150 pixels wide.
const last_level_by_scale = 9

// A level lists its points by index, in order. It keeps both ends of each stay.
pub spec fn is_level(kept: [Size], points: [Point], stays: [Stay]) -> Bool {
  kept.all(at => at < points.size)
    and stays.all(stay => kept.has(stay.first) and kept.has(stay.last))
    and every i in 1..kept.size { kept[i - 1] < kept[i] }
}

pub spec fn keeps_each_end(kept: [Size], points: [Point], max_gap_s: Int) -> Bool {
  every at in 0..points.size {
    if is_an_end(points, at, max_gap_s) { kept.has(at) }
  }
}

pub spec fn keeps_tolerance(kept: [Size], points: [Point], tolerance: F64) -> Bool {
  every i in 1..kept.size { can_be_joined(points, kept[i - 1], kept[i], tolerance) }
}

spec fn must_keep(at: Int, points: [Point], stays: [Stay], max_gap_s: Int) -> Bool {
  is_an_end(points, at, max_gap_s) or stays.any(stay => stay.first == at or stay.last == at)
}

// How many points are at an end of the journey, of a gap or of a stay.
pub spec fn fewest_points(points: [Point], stays: [Stay], max_gap_s: Int) -> Int {
  range_list(0, points.size).count(at => must_keep(at, points, stays, max_gap_s))
}

// No point is measured to be as far off as the last tolerance. That holds anywhere on Earth, but
// the prover doesn't know the range of `atan2`.
pub spec fn fits_on_earth(points: [Point]) -> Bool {
  never_strays(points, tolerances_m[last_level])
}

// No level has less than the fewest points, and the last has just that many.
pub spec fn end_with_fewest(
  all: [List<Size>],
  points: [Point],
  stays: [Stay],
  max_gap_s: Int,
) -> Bool {
  fewest = fewest_points(points, stays, max_gap_s)
  last_level < all.size
    and all.all(kept => kept.size >= fewest)
    and if fits_on_earth(points) { all[last_level].size == fewest }
}

// Of the levels that a scale can get, returns the coarsest whose error is no more than a pixel.
pub fn level_for(meters_per_pixel: F64) -> Size {
  claim result <= last_level_by_scale
  claim if meters_per_pixel >= 0.0 { tolerances_m[result] <= meters_per_pixel }
  claim every coarser in tolerances_m[result + 1..last_level_by_scale + 1] {
    not (coarser <= meters_per_pixel)
  }

  tolerances_m[1..last_level_by_scale + 1].count(tolerance => tolerance <= meters_per_pixel)
}

// Returns a level for each of the tolerances.
pub fn levels(points: [Point], stays: [Stay], max_gap_s: Int) -> List<List<Size>> {
  proved require every stay in stays { stay.first <= stay.last < points.size }
  claim result.size == tolerances_m.size
  claim every level in result { is_level(level, points, stays) }
  claim every level in result { keeps_each_end(level, points, max_gap_s) }
  claim every n, level in result { keeps_tolerance(level, points, tolerances_m[n]) }
  claim result[0] == range_list(0, points.size)
  claim end_with_fewest(result, points, stays, max_gap_s)

  pinned = pins(points, stays, max_gap_s)

  // This step saves a long search.
  prove every stay in stays { pinned[stay.first] and pinned[stay.last] }

  errors = errors_if_dropped(points, pinned)
  all = tolerances_m.map(tolerance => kept_at(tolerance, pinned, errors))
  prove every n in 1..all.size { keeps_tolerance(all[n], points, tolerances_m[n]) } by {
    nothing_is_waiting(points, pinned, errors, all[n], tolerances_m[n])
  }

  all
}

// Marks the points that every level keeps: the ends of the journey, of each gap and of each stay.
fn pins(points: [Point], stays: [Stay], max_gap_s: Int) -> List<Bool> {
  proved require every stay in stays { stay.first <= stay.last < points.size }
  claim result.size == points.size
  claim every at in 0..points.size { result[at] == must_keep(at, points, stays, max_gap_s) }

  var pinned = List.filled_by(points.size, at => {
    at == 0
      or at == points.size - 1
      or is_gap(points[at - 1], points[at], max_gap_s)
      or is_gap(points[at], points[at + 1], max_gap_s)
  })

  for stay in stays { (pinned[stay.first], pinned[stay.last]) = (true, true) }
  pinned
}

fn kept_at(tolerance: F64, pinned: [Bool], errors: [F64]) -> List<Size> {
  proved require errors.size == pinned.size
  claim every at in result { at < pinned.size }
  claim every i in 1..result.size { result[i - 1] < result[i] }
  claim every at in 0..pinned.size {
    if pinned[at] { result.has(at) }
  }

  claim if tolerance == 0.0 {
    result == range_list(0, pinned.size)
  } else {
    every i in 1..result.size {
      are_neighbors(result[i - 1], result[i], pinned, errors, tolerance)
    }
  }

  spec pin_count = range_list(0, pinned.size).count(at => pinned[at])
  claim result.size >= pin_count
  claim if tolerance != 0.0 and errors.all(error => error < tolerance) { result.size == pin_count }

  var kept = List<Size>()
  for at, is_pinned in pinned {
    invariant if tolerance != 0.0 and kept.last() is some(last) {
      last < at
        and is_kept(last, pinned, errors, tolerance)
        and every i in last + 1..at { not is_kept(i, pinned, errors, tolerance) }
    }

    if is_pinned or tolerance == 0.0 or errors[at] >= tolerance { kept.push(at) }
  }

  kept
}

// The points between two that are kept. `error` is that of the point whose split made it.
data Span { first: Size, last: Size, error: F64, depth: Int }

// Splitting at the farthest point can peel off one point at a time, as on a zigzag that narrows,
// and take quadratic time. So spans this deep are split in the middle, which keeps the tolerance
// too, but can keep several points for each corner.
const max_uneven_depth = 48

// Runs the Douglas-Peucker algorithm once for all levels, by noting the largest tolerance at which
// each point is still needed.
fn errors_if_dropped(points: [Point], pinned: [Bool]) -> List<F64> {
  proved require pinned.size == points.size
  proved require points.is_empty() or (pinned[0] and pinned[points.size - 1])
  claim result.size == points.size
  claim every tolerance in tolerances_m[1..] { is_settled(points, pinned, result, [], tolerance) }
  claim if fits_on_earth(points) { result.all(error => error < tolerances_m[last_level]) }

  var errors = List.filled(points.size, 0.0), spans = spans_between(pinned)
  prove every tolerance in tolerances_m[1..] {
    is_settled(points, pinned, errors, spans, tolerance)
  } by {
    pins_start_it(points, pinned, errors, spans, tolerance)
  }

  while spans.pop() is some(span) {
    decreases spans.sum(waiting => max(2 * (waiting.last - waiting.first) - 1, 0))
    invariant errors.size == points.size and are_unsplit(spans, pinned, errors)
    invariant every tolerance in tolerances_m[1..] {
      is_settled(points, pinned, errors, spans, tolerance)
    }

    invariant if fits_on_earth(points) { errors.all(error => error < tolerances_m[last_level]) }
    invariant every waiting in spans {
      if fits_on_earth(points) { not waiting.error.is_nan() }
    }

    spec errors_before = errors
    spec others = spans
    prove every tolerance in tolerances_m[1..] {
      if can_be_joined(points, span.first, span.last, tolerance) {
        is_settled(points, pinned, errors, spans, tolerance)
      }
    } by {
      joining_settles(points, pinned, errors, spans, span, tolerance)
    }

    Span { first, last, .. } = span
    if last - first < 2 { continue }
    (offset, meters) = farthest(points[first + 1..last], points[first].place, points[last].place)
    prove if fits_on_earth(points) { meters < tolerances_m[last_level] }
    if meters < tolerances_m[1] { continue }

    // A point can't be kept at a level that drops the ends of its span.
    error = min(meters, span.error)
    split = if span.depth < max_uneven_depth { first + 1 + offset } else { (first + last) / 2 }
    errors[split] = error
    depth = min(span.depth, max_uneven_depth) + 1
    spans.push(Span { first, last: split, error, depth })
    spans.push(Span { first: split, last, error, depth })

    spec left = spans[spans.size - 2]
    spec right = spans[spans.size - 1]
    prove identical(spans, others + [left, right])
    prove identical(errors, errors_before.with_item_at(split, error))
    proof halves_are_unsplit(pinned, errors_before, others, span, left, right)
    prove every tolerance in tolerances_m[1..] {
      is_settled(points, pinned, errors, spans, tolerance)
    } by {
      splitting_settles(points, pinned, errors_before, others, span, left, right, tolerance)
    }
  }

  errors
}

// Returns the span from each pin to the next.
fn spans_between(pinned: [Bool]) -> List<Span> {
  proved require pinned.is_empty() or pinned[0]
  claim join_the_pins(result, pinned, pinned.size)

  var spans = List<Span>(), last_pin = 0
  for at in 1..pinned.size {
    invariant pinned.is_empty() or join_the_pins(spans, pinned, at)

    if not pinned[at] { continue }
    spans.push(Span { first: last_pin, last: at, error: F64.infinity(), depth: 0 })
    last_pin = at
  }

  spans
}
