// A store of bird journeys, for a C program that receives the fixes and draws the maps.

import ./src/bird { Bird, is_journey_of, journey_of }
import ./src/detail { fewest_points, fits_on_earth }
import ./src/fix { Fix, in_order, with_positions }
import ./src/journey { Journey }
import ./src/jumps { is_among, is_flyable }
import ./src/odometer { Distance, covers, sum_of_hops }
import ./src/settings { InvalidSetting, Settings }
import ./src/stays { Stopover }
import ./src/track { FittedTrack, TrackPoint, is_within }
import ./src/trips { Trip, lists_each_trip }
import ./src/whereabouts { Whereabouts, is_right, whereabouts }

// A panic would abort the C program.
must only panic explicitly

// The fix at this index of an upload isn't valid.
pub data InvalidFix { index: Size }

// The scale of a map is negative, or isn't a number.
pub data InvalidScale { meters_per_pixel: F64 }

// This number of points is below 2, or can't hold those that the bird's track has to keep.
pub data TooFewPoints { max_points: Int }

// The fixes of any number of birds, each under a number that the caller chooses. A number that has
// no fixes has an empty journey. Asking about a journey edits the store, which keeps what it worked
// out until that bird has a new fix.
pub type Store { pub readonly settings: Settings, birds: Map<Int, Bird>, empty_journey: Journey }
  claim every _, bird in @birds { bird.settings == @settings and bird.uploaded.size > 0 }
  claim is_journey_of(@empty_journey, [], @settings)

// Makes an empty store.
export fn Store.new(settings: Settings) -> Store fails InvalidSetting {
  claim terminates
  claim succeeds == settings.are_valid()
  claim if succeeds { result.settings == settings and result.birds.is_empty() }

  settings.check()
  Store { settings, birds: Map(), empty_journey: journey_of([], settings) }
}

// Every fix that has been added for a bird, in the order in which they first came.
pub spec fn Store.uploaded(self, bird: Int) -> List<Fix> {
  if @birds.get(bird) is some(known) { known.uploaded.keys() } else { [] }
}

// Every question claims this of itself, and test/header.sh checks that none leaves it out. One
// `claim every method` would be shorter, but flyway.h always lists that kind as "not proved".
spec fn Store.has_same_fixes_and_settings(self, before: Store) -> Bool {
  @settings == before.settings and every bird: Int { @uploaded(bird) == before.uploaded(bird) }
}

spec fn has_no_repeats(fixes: [Fix]) -> Bool {
  every j in 0..fixes.size {
    every i in 0..j { fixes[i] != fixes[j] }
  }
}

// Adds a burst of fixes, which may be late, out of order or sent before. If any of them isn't
// valid, none is added.
export fn Store.add(edit self, bird: Int, fixes: [Fix]) fails InvalidFix {
  claim terminates
  claim fails == fixes.any(fix => not fix.is_valid())
  claim if fails { identical(self, old self) }
  claim if succeeds {
    every fix: Fix {
      @uploaded(bird).has(fix) == ((old self).uploaded(bird).has(fix) or fixes.has(fix))
    }
  }

  claim every other: Int {
    other == bird or @uploaded(other) == (old self).uploaded(other)
  }

  claim @settings == old @settings

  // **A fix that's sent again costs nothing.** It takes no room, and the journey is still ready.
  claim has_no_repeats(@uploaded(bird))
  claim if fixes.all(fix => (old self).uploaded(bird).has(fix)) { identical(self, old self) }

  if fixes.find_where(fix => not fix.is_valid()) is some(index) { fail InvalidFix { index } }
  if fixes.is_empty() { return }
  @birds.get_or_insert(bird, Bird(@settings)).add(fixes)
}

// Lists the birds that have fixes, lowest number first.
export fn Store.birds(self) -> List<Int> {
  claim terminates
  claim every bird: Int { result.has(bird) == (@uploaded(bird).size > 0) }

  @birds.keys().sorted()
}

// Returns each fix that was added for a bird, once, in time order. That includes those that are set
// aside, so adding them to a new store gives the same journey.
export fn Store.fixes(self, bird: Int) -> List<Fix> {
  claim terminates
  claim every fix in @uploaded(bird) { result.has(fix) }
  claim every fix in result { @uploaded(bird).has(fix) }
  claim every i in 1..result.size {
    result[i - 1].time <= result[i].time and result[i - 1] < result[i]
  }

  known = @birds.get(bird) else return []
  in_order(known.uploaded.keys())
}

// Returns the fixes that are left out of a bird's journey, in time order: those with no position,
// and impossible jumps. A later upload can change which fixes are jumps.
export fn Store.set_aside(edit self, bird: Int) -> List<Fix> {
  claim terminates

  // **No fix is lost.**
  claim @has_same_fixes_and_settings(old self)

  // **Each fix is either believed or set aside.**
  spec believed = old journey_of(@uploaded(bird), @settings).points
  claim every fix: Fix {
    result.has(fix) == (@uploaded(bird).has(fix) and not is_among(fix, believed))
  }

  // **A fix with no position is never believed.**
  claim every fix in @uploaded(bird) {
    if fix.latitude_e7 == 0 and fix.longitude_e7 == 0 { result.has(fix) }
  }

  // **A journey that could be flown loses nothing else.**
  claim if is_flyable(with_positions(in_order(@uploaded(bird))), @settings.max_speed_mps) {
    every fix in result { fix.latitude_e7 == 0 and fix.longitude_e7 == 0 }
  }

  @refresh(bird)
  @journey(bird).set_aside
}

// Returns a bird's stopovers, in time order.
export fn Store.stopovers(edit self, bird: Int) -> List<Stopover> {
  claim terminates

  // **No fix is lost.**
  claim @has_same_fixes_and_settings(old self)

  claim journey_of(@uploaded(bird), @settings) returns _
  claim result == journey_of(@uploaded(bird), @settings).stopovers()

  @refresh(bird)
  @journey(bird).stopovers()
}

// Returns the trips that a bird made from its stopovers, in time order.
export fn Store.trips(edit self, bird: Int) -> List<Trip> {
  claim terminates

  // **No fix is lost.**
  claim @has_same_fixes_and_settings(old self)

  spec journey = old journey_of(@uploaded(bird), @settings)
  claim identical(result, journey.trips())

  // **At a stopover, the bird is only outside the circle on listed trips.**
  claim lists_each_trip(result, journey.stopovers(), journey.points, @settings)

  @refresh(bird)
  @journey(bird).trips()
}

// Says where a bird was at a time, or why that isn't known.
export fn Store.position_at(edit self, bird: Int, time: Int) -> Whereabouts {
  claim terminates

  // **No fix is lost.**
  claim @has_same_fixes_and_settings(old self)

  spec believed = old journey_of(@uploaded(bird), @settings).points
  claim result == whereabouts(believed, time, @settings.max_gap_s)
  claim is_right(result, believed, time, @settings.max_gap_s)

  // **No guess across a gap.** An estimate lies between two uploaded fixes that are close in time.
  claim if result is :estimated(estimate) {
    hop = estimate.between
    @uploaded(bird).has(hop.before)
      and @uploaded(bird).has(hop.after)
      and hop.before.time < time < hop.after.time <= hop.before.time + @settings.max_gap_s
  }

  @refresh(bird)
  whereabouts(@journey(bird).points, time, @settings.max_gap_s)
}

// Returns how far a bird went between two times, which is zero unless `from` is the earlier. For
// the whole journey, pass INT64_MIN and INT64_MAX.
//
// A gap counts in a period that ends at the fix after it, and not in one that starts there. So
// periods have to share their ends to add up: ask for days from midnight to midnight, and not from
// 00:00:00 to 23:59:59.
export fn Store.distance(edit self, bird: Int, from: Int, to: Int) -> Distance {
  claim terminates

  // **No fix is lost.**
  claim @has_same_fixes_and_settings(old self)

  spec journey = old journey_of(@uploaded(bird), @settings)
  claim identical(result, journey.distance(from, to))

  // **Each hop counts once,** as flight, as a gap, on a trip or within a stopover.
  claim if covers(from, to, journey.points) {
    last = journey.points.size - 1
    identical(result, sum_of_hops(journey.points, journey.stays, @settings.max_gap_s, last))
  }

  @refresh(bird)
  @journey(bird).distance(from, to)
}

// Returns a bird's track, simplified so that no believed fix is more than a pixel from the great
// circles that join its points. A scale of 0 gives every believed fix.
export fn Store.track(edit self, bird: Int, meters_per_pixel: F64) -> List<TrackPoint>
    fails InvalidScale {
  claim terminates

  // **No fix is lost.**
  claim @has_same_fixes_and_settings(old self)

  claim succeeds == (meters_per_pixel >= 0.0)

  spec journey = old journey_of(@uploaded(bird), @settings)
  claim if succeeds { result == journey.track(meters_per_pixel) }

  // **Real fixes.**
  claim if succeeds {
    every point in result { @uploaded(bird).has(point.fix) }
  }

  // **The rules of every track.** It has only believed fixes, each later than the one before. It
  // keeps the first and the last, each stopover's arrival and departure, and the fixes on each side
  // of a gap. A point is marked exactly when a gap comes before it. With its `turns` added, no step
  // is more than 180 degrees of longitude, so it takes the short way.
  claim if succeeds { journey.is_drawn_by(result) }

  // **True to within a pixel.**
  claim if succeeds { is_within(meters_per_pixel, result, journey.points) }
  claim if succeeds and meters_per_pixel == 0.0 {
    result.map(shown => shown.fix) == journey.points.map(point => point.fix)
  }

  if not (meters_per_pixel >= 0.0) { fail InvalidScale { meters_per_pixel } }
  @refresh(bird)
  @journey(bird).track(meters_per_pixel)
}

// Returns a bird's most detailed track that has at most `max_points` points, with its tolerance.
// Like any track, it keeps the first and last believed fixes, each stopover's arrival and departure
// and the fixes on each side of a gap. A number that can't hold those, or is below 2, is refused.
export fn Store.fitted_track(edit self, bird: Int, max_points: Int) -> FittedTrack
    fails TooFewPoints {
  claim terminates

  // **No fix is lost.**
  claim @has_same_fixes_and_settings(old self)

  // **Never too many points.**
  claim if succeeds { result.points.size <= max_points }

  // **True to within its tolerance.**
  spec journey = old journey_of(@uploaded(bird), @settings)
  claim if succeeds { is_within(result.tolerance_m, result.points, journey.points) }

  // **No stopover or gap is given up to make it fit.** The rules of every track hold, as for
  // `track`.
  claim if succeeds { journey.is_drawn_by(result.points) }
  claim if succeeds {
    every point in result.points { @uploaded(bird).has(point.fix) }
  }

  // **The most detailed track that fits,** which is the same as asking by scale gives.
  claim if succeeds { identical(some(result), journey.fitted_track(max_points)) }
  claim if succeeds { journey.nothing_finer_fits(result.tolerance_m, max_points) }
  claim if succeeds and result.tolerance_m <= 262_144.0 {
    result.points == journey.track(result.tolerance_m)
  }

  // **Only a number that's too small is refused.**
  claim fails == (max_points < 2 or journey.fitted_track(max_points) is none)
  claim if fails TooFewPoints(refusal) { refusal.max_points == max_points }
  claim if fits_on_earth(journey.points) {
    fails
      == (max_points < max(2, fewest_points(journey.points, journey.stays, @settings.max_gap_s)))
  }

  if max_points < 2 { fail TooFewPoints { max_points } }
  @refresh(bird)
  @journey(bird).fitted_track(max_points) else fail TooFewPoints { max_points }
}

spec fn Store.is_fresh(self, bird: Int) -> Bool {
  if @birds.get(bird) is some(known) { known.is_fresh() } else { true }
}

fn Store.refresh(edit self, bird: Int) {
  claim @is_fresh(bird) and @has_same_fixes_and_settings(old self)

  if edit @birds.get(bird) is some(known) { known.refresh() }
}

fn Store.journey(self, bird: Int) -> read Journey {
  proved require @is_fresh(bird)
  claim is_journey_of(result, @uploaded(bird), @settings)

  known = @birds.get(bird) else return @empty_journey
  known.journey()
}
