// All that's worked out from one bird's fixes.

import ./detail {
  end_with_fewest, fewest_points, fits_on_earth, is_level, keeps_each_end, keeps_tolerance,
  level_for, tolerances_m,
}
import ./fix { Fix, with_positions }
import ./jumps { believable, is_among, is_flyable, left_out }
import ./odometer { Distance, covers, sum_of_hops }
import ./route { has_no_jump }
import ./settings { Settings }
import ./sphere { Point, meters_between }
import ./stays { Stay, Stopover, cuts_none_short, find_stays, is_stay, misses_none }
import ./track {
  FittedTrack, TrackPoint, is_within, marks_just_the_gaps, shows, shows_each_end,
  takes_the_short_way, track_through,
}
import ./trips { Trip, are_trips_of, lists_each_trip, times_say_the_same, trips_from, trips_of }

pub type Journey {
  pub readonly settings: Settings,
  // The fixes that are believed.
  pub readonly points: List<Point>,
  pub readonly set_aside: List<Fix>,
  pub readonly stays: List<Stay>,
  readings: List<Distance>,
  levels: List<List<Size>>,
}
  claim @readings.size == @points.size and @levels.size == tolerances_m.size
  claim every at, reading in @readings {
    identical(reading, sum_of_hops(@points, @stays, @settings.max_gap_s, at))
  }
  claim every level in @levels { is_level(level, @points, @stays) }
  claim every level in @levels { keeps_each_end(level, @points, @settings.max_gap_s) }
  claim every n, level in @levels { keeps_tolerance(level, @points, tolerances_m[n]) }
  claim @levels[0] == range_list(0, @points.size)
  claim end_with_fewest(@levels, @points, @stays, @settings.max_gap_s)
  // **Only real positions.**
  claim every point in @points { point.fix.has_position() }
  // **No impossible jumps.**
  claim every i in 1..@points.size {
    seconds = @points[i].fix.time - @points[i - 1].fix.time
    meters = meters_between(@points[i - 1].place, @points[i].place)
    seconds > 0 and meters <= F64(@settings.max_speed_mps) * F64(seconds)
  }
  // **Real stopovers.**
  claim every stay in @stays { is_stay(stay, @points, @settings) }
  claim every i in 1..@stays.size { @stays[i - 1].last < @stays[i].first }
  // **No stopover is missed or cut short.**
  claim misses_none(@stays, @points, @points.size, @settings)
  claim cuts_none_short(@stays, @points, @settings)

// Works out a journey from fixes that are in order, with no repeats.
pub fn Journey.new(fixes: [Fix], settings: Settings) -> Journey {
  proved require every fix in fixes { fix.is_valid() }
  proved require every i in 1..fixes.size { fixes[i - 1] < fixes[i] }
  claim result.settings == settings
  claim every point in result.points { fixes.has(point.fix) }
  claim result.sets_aside_the_rest(fixes)
  claim if is_flyable(with_positions(fixes), settings.max_speed_mps) {
    every fix in result.set_aside { not fix.has_position() }
  }

  // Fixes with no position are left out first, so that they can't outnumber the real ones.
  located = with_positions(fixes)
  given = located.map(fix => Point(fix))
  prove if is_flyable(located, settings.max_speed_mps) {
    has_no_jump(given, settings.max_speed_mps)
  }

  points = believable(given, settings.max_speed_mps)
  set_aside = left_out(fixes, points)

  // This step saves a long search.
  prove if is_flyable(located, settings.max_speed_mps) {
    every fix in located { is_among(fix, points) }
  }

  stays = find_stays(points, settings)
  readings = odometer.readings(points, stays, settings.max_gap_s)
  levels = detail.levels(points, stays, settings.max_gap_s)
  Journey { settings, points, set_aside, stays, readings, levels }
}

pub fn Journey.stopovers(self) -> List<Stopover> {
  claim result.size == @stays.size
  claim every i, stay in @stays {
    result[i].arrival == @points[stay.first].fix
      and result[i].departure == @points[stay.last].fix
      and result[i].center == stay.center
      and result[i].trip_count == stay.trips.size
      and result[i].on_trips_s == stay.away_s
  }

  @stays.map(stay => Stopover {
    arrival: @points[stay.first].fix,
    departure: @points[stay.last].fix,
    center: stay.center,
    trip_count: stay.trips.size,
    on_trips_s: stay.away_s,
  })
}

pub fn Journey.trips(self) -> List<Trip> {
  claim lists_each_trip(result, @stopovers(), @points, @settings)

  trips = trips_of(@points, @stays)
  spec stops = @stopovers()
  prove every i, stop in stops { are_trips_of(stop, trips_from(i, trips), @points, @settings) } by {
    times_say_the_same(stop, @stays[i], trips_from(i, trips), @points, @settings)
  }

  trips
}

pub fn Journey.distance(self, from: Int, to: Int) -> Distance {
  claim if covers(from, to, @points) {
    identical(result, sum_of_hops(@points, @stays, @settings.max_gap_s, @points.size - 1))
  }

  odometer.distance(@points, @readings, from, to)
}

pub fn Journey.track(self, meters_per_pixel: F64) -> List<TrackPoint> {
  claim @is_drawn_by(result)
  claim if meters_per_pixel >= 0.0 { is_within(meters_per_pixel, result, @points) }
  claim if meters_per_pixel == 0.0 {
    result.map(shown => shown.fix) == @points.map(point => point.fix)
  }

  @track_at(level_for(meters_per_pixel))
}

// Returns the most detailed track that has at most this many points, if any has so few.
pub fn Journey.fitted_track(self, max_points: Int) -> FittedTrack? {
  claim if fits_on_earth(@points) {
    (result is none) == (max_points < fewest_points(@points, @stays, @settings.max_gap_s))
  }

  claim if result is some(fitted) { fitted.points.size <= max_points }
  claim if result is some(fitted) { is_within(fitted.tolerance_m, fitted.points, @points) }
  claim if result is some(fitted) { @is_drawn_by(fitted.points) }
  claim if result is some(fitted) { @nothing_finer_fits(fitted.tolerance_m, max_points) }
  claim if result is some(fitted) and fitted.tolerance_m <= 262_144.0 {
    fitted.points == @track(fitted.tolerance_m)
  }

  level = try @levels.find_where(kept => kept.size <= max_points)
  prove if tolerances_m[level] <= 262_144.0 { level_for(tolerances_m[level]) == level }
  FittedTrack { points: @track_at(level), tolerance_m: tolerances_m[level] }
}

fn Journey.track_at(self, level: Size) -> List<TrackPoint> {
  proved require level < @levels.size
  claim result.size == @levels[level].size
  claim @is_drawn_by(result)
  claim every i, at in @levels[level] { result[i].fix == @points[at].fix }
  claim is_within(tolerances_m[level], result, @points)

  kept = @levels[level]
  path = track_through(@points, kept, @settings.max_gap_s)

  // These steps save a long search.
  prove every i in 1..path.size { path[i - 1].fix.time < path[i].fix.time }
  prove every at in kept { shows(path, @points[at].fix) }
  prove every stay in @stays { kept.has(stay.first) and kept.has(stay.last) }
  prove keeps_each_end(kept, @points, @settings.max_gap_s)
  prove keeps_tolerance(kept, @points, tolerances_m[level])
  path
}

// The track has only believed fixes, in time order. It keeps the ends of the journey and of each
// stay and gap, marks just the gaps, and goes the short way.
pub spec fn Journey.is_drawn_by(self, path: [TrackPoint]) -> Bool {
  (every i in 1..path.size { path[i - 1].fix.time < path[i].fix.time })
    and (every stay in @stays {
      shows(path, @points[stay.first].fix) and shows(path, @points[stay.last].fix)
    })
    and shows_each_end(path, @points, @settings.max_gap_s)
    and marks_just_the_gaps(path, @points, @settings.max_gap_s)
    and takes_the_short_way(path)
}

// The tolerance is that of a level, and each level with a smaller one has too many points.
pub spec fn Journey.nothing_finer_fits(self, tolerance_m: F64, max_points: Int) -> Bool {
  tolerances_m.has(tolerance_m) and every n, kept in @levels {
    if tolerances_m[n] < tolerance_m { kept.size > max_points }
  }
}

// The two journeys differ only in the fixes that they set aside.
pub spec fn Journey.has_same_course(self, other: Journey) -> Bool {
  identical(self, Journey { ..other, set_aside: @set_aside })
}

// The fixes that are set aside are just those of these that aren't believed.
pub spec fn Journey.sets_aside_the_rest(self, fixes: [Fix]) -> Bool {
  every fix: Fix {
    @set_aside.has(fix) == (fixes.has(fix) and not is_among(fix, @points))
  }
}
