// What the caller knows about the species and its tags.

// The first four have to be above zero, so one that's left out of a C initializer is noticed.
pub data Settings {
  // The fastest that a bird can go over the ground with a tailwind, in meters per second.
  max_speed_mps: Int,
  // Fixes that are more than this many seconds apart have a gap between them, in which no position
  // is estimated.
  max_gap_s: Int,
  // At a stopover, the bird stays within this many meters of its center, except on trips.
  stopover_radius_m: Int,
  // A stopover lasts at least this many seconds, not counting its trips.
  min_stay_s: Int,
  // A silence of more than this many seconds ends a stopover. It may be above or below `max_gap_s`,
  // and zero means the same as that.
  max_stopover_silence_s: Int = 0,
  // A stopover carries on through a trip outside its circle of up to this many seconds, from the
  // last fix inside to the first one back. Zero allows none.
  max_trip_s: Int = 0,
}

// The first setting that's too low.
pub type InvalidSetting =
  | max_speed_mps
  | max_gap_s
  | stopover_radius_m
  | min_stay_s
  | max_stopover_silence_s
  | max_trip_s

pub spec fn Settings.are_valid(self) -> Bool {
  @max_speed_mps > 0
    and @max_gap_s > 0
    and @stopover_radius_m > 0
    and @min_stay_s > 0
    and @max_stopover_silence_s >= 0
    and @max_trip_s >= 0
}

pub fn Settings.check(self) fails InvalidSetting {
  if @max_speed_mps <= 0 { fail :max_speed_mps }
  if @max_gap_s <= 0 { fail :max_gap_s }
  if @stopover_radius_m <= 0 { fail :stopover_radius_m }
  if @min_stay_s <= 0 { fail :min_stay_s }
  if @max_stopover_silence_s < 0 { fail :max_stopover_silence_s }
  if @max_trip_s < 0 { fail :max_trip_s }
}

// Returns the longest silence that a stopover can hold, in seconds.
pub fn Settings.allowed_silence_s(self) -> Int {
  if @max_stopover_silence_s == 0 { @max_gap_s } else { @max_stopover_silence_s }
}
