// Finds where a bird stayed within a small area.

import ./settings { Settings }
import ./sphere { Place, Point, Position, is_in_time_order, meters_between, place_at, position_of }

// A stopover, as the indexes of its first and last points.
pub data Stay { first: Size, last: Size, center: Position }

// The stay lasts long enough, has no silence that's too long, and never leaves its circle.
pub spec fn is_stay(stay: Stay, points: [Point], settings: Settings) -> Bool {
  center = place_at(stay.center.latitude_e7, stay.center.longitude_e7)
  stay.first <= stay.last < points.size
    and points[stay.last].fix.time - points[stay.first].fix.time >= settings.min_stay_s
    and is_unbroken(points, stay.first, stay.last, settings)
    and every i in stay.first..stay.last + 1 {
      meters_between(center, points[i].place) <= F64(settings.stopover_radius_m)
    }
}

// This doesn't call `allowed_silence_s`, so that the claims check that too.
spec fn is_unbroken(points: [Point], first: Int, last: Int, settings: Settings) -> Bool {
  chosen = settings.max_stopover_silence_s
  limit = if chosen == 0 { settings.max_gap_s } else { chosen }
  0 <= first <= last < points.size
    and every i in first..last { points[i + 1].fix.time - points[i].fix.time <= limit }
}

// Of the points before `end`, each one at which the bird starts to linger is in a stay.
pub spec fn misses_none(stays: [Stay], points: [Point], end: Int, settings: Settings) -> Bool {
  every first in 0..end {
    every last in first..points.size {
      if lingers(points, first, last, settings) {
        stays.any(stay => stay.first <= first <= stay.last)
      }
    }
  }
}

// The bird remains near the first of these points for long enough, and no silence is too long.
spec fn lingers(points: [Point], first: Int, last: Int, settings: Settings) -> Bool {
  is_unbroken(points, first, last, settings)
    and points[last].fix.time - points[first].fix.time >= settings.min_stay_s
    and every i in first..last + 1 {
      meters_between(points[first].place, points[i].place) <= F64(settings.stopover_radius_m)
    }
}

// No stay could end later, or start earlier without running into the one before it.
pub spec fn cuts_none_short(stays: [Stay], points: [Point], settings: Settings) -> Bool {
  every i, stay in stays {
    follows_a_stay = i > 0 and stays[i - 1].last == stay.first - 1
    (follows_a_stay or not could_extend(stay, stay.first, stay.first - 1, points, settings))
      and not could_extend(stay, stay.last, stay.last + 1, points, settings)
  }
}

// The point `to` is in the stay's circle, and is close enough in time to the stay's `end`.
spec fn could_extend(stay: Stay, end: Int, to: Int, points: [Point], settings: Settings) -> Bool {
  center = place_at(stay.center.latitude_e7, stay.center.longitude_e7)
  is_unbroken(points, min(end, to), max(end, to), settings)
    and meters_between(center, points[to].place) <= F64(settings.stopover_radius_m)
}

fn is_near(center: Place, point: Point, settings: Settings) -> Bool {
  meters_between(center, point.place) <= F64(settings.stopover_radius_m)
}

// Goes through points that are in time order, and starts a stay wherever the bird remains near one
// of them for long enough.
pub fn find_stays(points: [Point], settings: Settings) -> List<Stay> {
  proved require is_in_time_order(points)
  claim every stay in result { is_stay(stay, points, settings) }
  claim every i in 1..result.size { result[i - 1].last < result[i].first }
  claim misses_none(result, points, points.size, settings)
  claim cuts_none_short(result, points, settings)

  prove every j in 0..points.size {
    every i in 0..j { points[i].fix.time < points[j].fix.time }
  }

  // The window is first..=last, and the points before `free` are taken by earlier stays.
  var stays = List<Stay>(), free = 0, first = 0, last = 0, stray = 0
  while first < points.size {
    // The window's end never moves back, so the hops that it has passed needn't be checked again.
    invariant last <= first or is_unbroken(points, first, last, settings)

    // The window is the shortest that could last, so a point that spoils it spoils every other.
    invariant every i in first..last { not lasts(points[first], points[i], settings) }

    // A point is only passed over if it's in a stay, or can't start one.
    invariant misses_none(stays, points, first, settings)
    invariant free == if stays.last() is some(latest) { latest.last + 1 } else { 0 }

    last = max(first, last)
    while not lasts(points[first], points[last], settings) and continues(points, last, settings) {
      invariant every i in first..last { not lasts(points[first], points[i], settings) }

      last += 1
    }

    if not lasts(points[first], points[last], settings) {
      first = last + 1
      continue
    }

    // The latest point that spoiled one window usually spoils the next too, which saves a search.
    anchor = points[first].place
    if first < stray <= last and not is_near(anchor, points[stray], settings) {
      first += 1
      continue
    }

    window = points[first..last + 1]
    if window.find_last_where(point => not is_near(anchor, point, settings)) is some(at) {
      stray = first + at
      first += 1
      continue
    }

    stay = widen(Stay { first, last, center: center_of(window, settings) }, points, free, settings)
    stays.push(stay)
    free = stay.last + 1
    first = free
  }

  stays
}

fn lasts(first: Point, last: Point, settings: Settings) -> Bool {
  last.fix.time - first.fix.time >= settings.min_stay_s
}

// Returns whether another point follows this one soon enough to be in the same stay.
fn continues(points: [Point], at: Size, settings: Settings) -> Bool {
  at + 1 < points.size
    and points[at + 1].fix.time - points[at].fix.time <= settings.allowed_silence_s()
}

// The first point of a window is often on the way in, at the edge of the area. A circle around it
// would cut the stay short at the bird's first trip to the far side, so the mean is tried first.
fn center_of(window: [Point], settings: Settings) -> Position {
  proved require window.size > 0
  proved require every point in window { is_near(window[0].place, point, settings) }
  claim every point in window {
    is_near(place_at(result.latitude_e7, result.longitude_e7), point, settings)
  }

  var sum = Place.zero()
  for point in window { sum += point.place }
  mean = position_of(sum)
  center = place_at(mean.latitude_e7, mean.longitude_e7)
  if window.all(point => is_near(center, point, settings)) { return mean }

  Position { latitude_e7: window[0].fix.latitude_e7, longitude_e7: window[0].fix.longitude_e7 }
}

// Extends a stay both ways for as long as the bird is in its circle, but not back past `free`.
fn widen(stay: Stay, points: [Point], free: Size, settings: Settings) -> Stay {
  proved require is_in_time_order(points)
  proved require is_stay(stay, points, settings) and free <= stay.first
  claim is_stay(result, points, settings) and free <= result.first and result.last >= stay.last
  claim result.first <= stay.first
  claim result.first == free
    or not could_extend(result, result.first, result.first - 1, points, settings)
  claim not could_extend(result, result.last, result.last + 1, points, settings)

  center = place_at(stay.center.latitude_e7, stay.center.longitude_e7)
  var wide = stay
  while wide.first > free
      and continues(points, wide.first - 1, settings)
      and is_near(center, points[wide.first - 1], settings) {
    wide.first -= 1
  }

  while continues(points, wide.last, settings)
      and is_near(center, points[wide.last + 1], settings) {
    wide.last += 1
  }

  wide
}
