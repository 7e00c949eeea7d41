// Why one run of Douglas-Peucker keeps the tolerance of every level.
//
// Take any tolerance, and any two points that are kept at it with none between them. Either they
// can be joined already, or they're the ends of a span that's waiting to be split. Each pass of the
// loop keeps that true, and at the end no span is waiting.

part of detail

spec fn is_kept(at: Int, pinned: [Bool], errors: [F64], tolerance: F64) -> Bool {
  0 <= at < pinned.size and at < errors.size and (pinned[at] or errors[at] >= tolerance)
}

spec fn are_neighbors(a: Int, b: Int, pinned: [Bool], errors: [F64], tolerance: F64) -> Bool {
  a < b
    and is_kept(a, pinned, errors, tolerance)
    and is_kept(b, pinned, errors, tolerance)
    and every at in a + 1..b { not is_kept(at, pinned, errors, tolerance) }
}

spec fn is_waiting(a: Int, b: Int, spans: [Span], tolerance: F64) -> Bool {
  any span in spans {
    span.first == a and span.last == b and span.error >= tolerance
  }
}

// The tolerance is kept everywhere but in the spans that are waiting.
spec fn is_settled(
  points: [Point],
  pinned: [Bool],
  errors: [F64],
  spans: [Span],
  tolerance: F64,
) -> Bool {
  (every span in spans {
    if span.error >= tolerance {
      is_kept(span.first, pinned, errors, tolerance)
        and is_kept(span.last, pinned, errors, tolerance)
    }
  })
    and every a in 0..points.size {
      every b in 0..points.size {
        if are_neighbors(a, b, pinned, errors, tolerance) {
          can_be_joined(points, a, b, tolerance) or is_waiting(a, b, spans, tolerance)
        }
      }
    }
}

spec fn is_unsplit(span: Span, pinned: [Bool], errors: [F64]) -> Bool {
  span.first < span.last < pinned.size
    and errors.size == pinned.size
    and every at in span.first + 1..span.last { not pinned[at] and errors[at] == 0.0 }
}

// The spans don't overlap, and nothing inside them is kept yet.
spec fn are_unsplit(spans: [Span], pinned: [Bool], errors: [F64]) -> Bool {
  spans.all(span => is_unsplit(span, pinned, errors)) and are_in_order(spans)
}

// The spans are in order, each joins one pin to the next, and one leads to each pin before `end`.
spec fn join_the_pins(spans: [Span], pinned: [Bool], end: Int) -> Bool {
  end <= pinned.size
    and are_in_order(spans)
    and spans.all(span => joins_two_pins(span, pinned))
    and every at in 1..end {
      if pinned[at] { spans.any(span => span.last == at) }
    }
}

spec fn joins_two_pins(span: Span, pinned: [Bool]) -> Bool {
  span.first < span.last < pinned.size
    and pinned[span.first]
    and pinned[span.last]
    and span.error == F64.infinity()
    and every at in span.first + 1..span.last { not pinned[at] }
}

spec fn are_in_order(spans: [Span]) -> Bool {
  every j in 0..spans.size {
    every i in 0..j { spans[i].last <= spans[j].first }
  }
}

spec fn are_halves(left: Span, right: Span, whole: Span) -> Bool {
  left.first == whole.first
    and left.last == right.first
    and right.last == whole.last
    and whole.first < left.last < whole.last
    and identical(left.error, right.error)
}

proof fn pins_start_it(
  points: [Point],
  pinned: [Bool],
  errors: [F64],
  spans: [Span],
  tolerance: F64,
) {
  require tolerance > 0.0 and pinned.size == points.size and are_unsplit(spans, pinned, errors)
  require every error in errors { error == 0.0 }
  require every span in spans {
    pinned[span.first] and pinned[span.last] and span.error >= tolerance
  }

  require every i in 1..pinned.size {
    if pinned[i] {
      any span in spans { span.last == i }
    }
  }

  claim is_settled(points, pinned, errors, spans, tolerance)
}

proof fn joining_settles(
  points: [Point],
  pinned: [Bool],
  errors: [F64],
  others: [Span],
  span: Span,
  tolerance: F64,
) {
  require is_settled(points, pinned, errors, others + [span], tolerance)
  require can_be_joined(points, span.first, span.last, tolerance)
  claim is_settled(points, pinned, errors, others, tolerance)
}

proof fn halves_are_unsplit(
  pinned: [Bool],
  errors: [F64],
  others: [Span],
  span: Span,
  left: Span,
  right: Span,
) {
  require are_unsplit(others + [span], pinned, errors)
    and are_halves(left, right, span)
    and span.last < errors.size
  claim are_unsplit(others + [left, right], pinned, errors.with_item_at(left.last, left.error))
}

proof fn splitting_settles(
  points: [Point],
  pinned: [Bool],
  errors: [F64],
  others: [Span],
  span: Span,
  left: Span,
  right: Span,
  tolerance: F64,
) {
  require are_unsplit(others + [span], pinned, errors)
    and are_halves(left, right, span)
    and span.last < errors.size
  require tolerance > 0.0 and is_settled(points, pinned, errors, others + [span], tolerance)
  require if left.error >= tolerance {
    span.error >= tolerance
  } else if span.error >= tolerance {
    can_be_joined(points, span.first, span.last, tolerance)
  }

  claim is_settled(
    points,
    pinned,
    errors.with_item_at(left.last, left.error),
    others + [left, right],
    tolerance,
  )
}

proof fn nothing_is_waiting(
  points: [Point],
  pinned: [Bool],
  errors: [F64],
  kept: [Size],
  tolerance: F64,
) {
  require pinned.size == points.size and is_settled(points, pinned, errors, [], tolerance)
  require every i in 1..kept.size {
    are_neighbors(kept[i - 1], kept[i], pinned, errors, tolerance)
  }

  claim keeps_tolerance(kept, points, tolerance)
}
