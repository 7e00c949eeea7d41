// Finds where a bird stayed within a small area.

import ./circle {
  a_wider_span_has_more, keeping_splits, nothing_passes, one_step_on, seconds_fit, is_away_between,
  is_inside, is_near, is_unbroken, keeps_to, lingers, next_inside, previous_inside, seconds_inside,
  starts_nothing, stretch_end,
}
import ./fix { Fix }
import ./settings { Settings }
import ./shortcut { Shortcut, shortcut_is_safe }
import ./sphere { Place, Point, Position, is_in_time_order, place_at, position_of, times_rise }
import ./window { begins_window, next_window }

// A time that a bird spent within `stopover_radius_m` of one place, apart from trips.
pub data Stopover {
  // The first fix there.
  arrival: Fix,
  // The last fix there. If a long silence follows it, or the bird isn't back from a trip yet, or
  // nothing follows it yet, the bird may have stayed longer.
  departure: Fix,
  center: Position,
  // How many trips the bird made from there, and their total seconds.
  trip_count: Size,
  on_trips_s: Int,
}

// A trip, as the indexes of the last point in the circle and the first one back.
pub data Absence { left: Size, back: Size }

// A stopover, as the indexes of its first and last points. `away_s` is the time of all its trips.
pub data Stay { first: Size, last: Size, center: Position, trips: List<Absence>, away_s: Int }

pub fn Stay.place(self) -> Place { place_at(@center.latitude_e7, @center.longitude_e7) }

// The stay has no silence that's too long, only leaves its circle on the trips that it lists, and
// lasts long enough without them.
pub spec fn is_stay(stay: Stay, points: [Point], settings: Settings) -> Bool {
  is_unbroken(points, stay.first, stay.last, settings)
    and lists_its_trips(stay, points, settings)
    and points[stay.last].fix.time - points[stay.first].fix.time - stay.away_s
      >= settings.min_stay_s
}

spec fn lists_its_trips(stay: Stay, points: [Point], settings: Settings) -> Bool {
  stay.trips.all(trip => is_trip(trip, stay, points, settings))
    and stay.away_s == stay.trips.sum(trip => seconds_of(trip, points))
    and (every i in 1..stay.trips.size { stay.trips[i - 1].back <= stay.trips[i].left })
    and every at in stay.first..stay.last + 1 {
      is_inside(stay.place(), points, at, settings)
        or stay.trips.any(trip => trip.left < at < trip.back)
    }
}

// It's a run of points outside the stay's circle, between two inside it, and isn't too long.
spec fn is_trip(trip: Absence, stay: Stay, points: [Point], settings: Settings) -> Bool {
  stay.first <= trip.left < trip.back - 1 < stay.last
    and is_inside(stay.place(), points, trip.left, settings)
    and is_inside(stay.place(), points, trip.back, settings)
    and is_away_between(stay.place(), points, trip.left, trip.back, settings)
    and seconds_of(trip, points) <= settings.max_trip_s
}

pub spec fn seconds_of(trip: Absence, points: [Point]) -> Int {
  if not (trip.left < trip.back < points.size) { return 0 }
  points[trip.back].fix.time - points[trip.left].fix.time
}

// Of the points before `end`, each one at which the bird starts to linger is in a stay.
pub spec fn misses_none(stays: [Stay], points: [Point], end: Int, settings: Settings) -> Bool {
  if shortcut_is_safe(points, settings) {
    every first in 0..end {
      starts_nothing(points, first, settings) or stays.any(stay => stay.first <= first <= stay.last)
    }
  }
}

// No stay could end later, or start earlier without running into the one before it.
pub spec fn cuts_none_short(stays: [Stay], points: [Point], settings: Settings) -> Bool {
  every i, stay in stays {
    is_widest(stay, points, if i > 0 { stays[i - 1].last + 1 } else { 0 }, settings)
  }
}

// No allowed hop or trip leads on from the stay, or up to it from a point that's `free` or later.
spec fn is_widest(stay: Stay, points: [Point], free: Int, settings: Settings) -> Bool {
  (every from in free..stay.first {
    not keeps_to(stay.place(), points, from, stay.first, settings)
  })
    and every to in stay.last + 1..points.size {
      not keeps_to(stay.place(), points, stay.last, to, settings)
    }
}

// Goes through points that are in time order, and starts a stay wherever the bird spends long
// enough near one of them.
pub fn find_stays(points: [Point], settings: Settings) -> List<Stay> {
  proved require is_in_time_order(points)
  claim every stay in result { is_stay(stay, points, settings) }
  claim every i in 1..result.size { result[i - 1].last < result[i].first }
  claim misses_none(result, points, points.size, settings)
  claim cuts_none_short(result, points, settings)

  // The points before `free` are taken by earlier stays, or start none.
  var stays = List<Stay>(), free: Size = 0, shortcut = Shortcut(points, settings)
  while next_stretch(points, free, edit shortcut, settings) is some(stretch) {
    invariant shortcut.is_for(points, settings) and misses_none(stays, points, free, settings)
    invariant free == if stays.last() is some(latest) { latest.last + 1 } else { 0 }

    stay = stay_from(points, stretch.start, stretch.end, free, settings)
    free = stay.last + 1
    stays.push(stay)
  }

  stays
}

// The bird reaches the least time at `end`, in the circle around `start`.
data Stretch { start: Size, end: Size }

// Returns the first stretch that starts at `from` or later.
fn next_stretch(
  points: [Point],
  from: Size,
  edit shortcut: Shortcut,
  settings: Settings,
) -> Stretch? {
  proved require is_in_time_order(points) and shortcut.is_for(points, settings)
  claim shortcut.is_for(points, settings)
  claim if result is some(stretch) {
    from <= stretch.start and lingers(points, stretch.start, stretch.end, settings)
  }

  claim if shortcut_is_safe(points, settings) {
    every start in from..(result?.start else points.size) {
      starts_nothing(points, start, settings)
    }
  }

  var next: Size = from, checked: Size = from
  while next_window(points, next, checked, settings) is some(window) {
    invariant from <= next and shortcut.is_for(points, settings)

    // A point is only passed over if it can't start a stay.
    invariant if shortcut_is_safe(points, settings) {
      every start in from..next { starts_nothing(points, start, settings) }
    }

    start = window.first
    if not shortcut.rules_out(points, window, settings) {
      if stretch_end(points, start, settings) is some(end) { return Stretch { start, end } }
      shortcut.note_false_start(points, start, settings)
    }

    (next, checked) = (start + 1, window.last)
  }

  none
}

// The first point of a stretch is often on the way in, at the edge of the area. A circle around it
// would cut the stay short at the bird's first move to the far side, so the mean is tried first.
fn stay_from(points: [Point], start: Size, end: Size, free: Size, settings: Settings) -> Stay {
  proved require is_in_time_order(points)
    and free <= start
    and lingers(points, start, end, settings)
  claim is_stay(result, points, settings) and is_widest(result, points, free, settings)
  claim free <= result.first <= start and end <= result.last

  anchor = points[start]
  var sum = Place.zero()
  for point in points[start..end + 1] {
    if is_near(anchor.place, point, settings) { sum += point.place }
  }

  mean = position_of(sum)
  if is_near(place_at(mean.latitude_e7, mean.longitude_e7), anchor, settings) {
    stay = widen(mean, points, start, free, settings)
    proof seconds_fit(stay.place(), points, stay.first, stay.last, settings)
    seconds = points[stay.last].fix.time - points[stay.first].fix.time - stay.away_s
    if stay.last >= end and seconds >= settings.min_stay_s { return stay }
  }

  center = Position { latitude_e7: anchor.fix.latitude_e7, longitude_e7: anchor.fix.longitude_e7 }
  stay = widen(center, points, start, free, settings)
  proof nothing_passes(anchor.place, points, start, stay.last, end, settings)
  proof a_wider_span_has_more(anchor.place, points, stay.first, start, end, stay.last, settings)
  stay
}

// Extends both ways from `start` for as long as the bird keeps to a circle, but not back past
// `free`. The result may be too short to be a stopover.
fn widen(center: Position, points: [Point], start: Size, free: Size, settings: Settings) -> Stay {
  proved require is_in_time_order(points) and free <= start
  proved require is_inside(
    place_at(center.latitude_e7, center.longitude_e7),
    points,
    start,
    settings,
  )
  claim result.center == center and free <= result.first <= start <= result.last
  claim keeps_to(result.place(), points, result.first, result.last, settings)
  claim lists_its_trips(result, points, settings) and is_widest(result, points, free, settings)
  claim points[result.last].fix.time - points[result.first].fix.time - result.away_s
    == seconds_inside(result.place(), points, result.first, result.last, settings)

  place = place_at(center.latitude_e7, center.longitude_e7)
  var first: Size = start
  while previous_inside(place, points, first, free, settings) is some(previous) {
    invariant free <= first <= start and keeps_to(place, points, first, start, settings)

    proof keeping_splits(place, points, previous, first, start, settings)
    first = previous
  }

  var stay = Stay { first, last: first, center, trips: [], away_s: 0 }
  while next_inside(place, points, stay.last, settings) is some(next) {
    invariant stay.first == first and stay.center == center
    invariant keeps_to(place, points, first, stay.last, settings)
    invariant lists_its_trips(stay, points, settings)
    invariant points[stay.last].fix.time - points[first].fix.time - stay.away_s
      == seconds_inside(place, points, first, stay.last, settings)

    proof one_step_on(place, points, first, stay.last, next, settings)
    proof seconds_fit(place, points, first, next, settings)
    if next > stay.last + 1 {
      stay.trips.push(Absence { left: stay.last, back: next })
      stay.away_s += points[next].fix.time - points[stay.last].fix.time
    }

    stay.last = next
  }

  proof nothing_passes(place, points, first, stay.last, start, settings)
  stay
}
