// What the caller knows about the species and its tags.

// Every setting has to be above zero, so one that's left out of a C initializer is noticed.
pub data Settings {
  // The fastest that a bird can go over the ground with a tailwind, in meters per second.
  max_speed_mps: Int,
  // Fixes that are more than this many seconds apart have a gap between them, in which nothing is
  // assumed about the bird.
  max_gap_s: Int,
  // At a stopover, the bird stays within this many meters of its center.
  stopover_radius_m: Int,
  // A stopover lasts at least this many seconds.
  min_stay_s: Int,
}

// The setting that isn't above zero.
pub type InvalidSetting = max_speed_mps | max_gap_s | stopover_radius_m | min_stay_s

pub spec fn Settings.are_all_above_zero(self) -> Bool {
  @max_speed_mps > 0 and @max_gap_s > 0 and @stopover_radius_m > 0 and @min_stay_s > 0
}

pub fn Settings.check(self) fails InvalidSetting {
  if @max_speed_mps <= 0 { fail :max_speed_mps }
  if @max_gap_s <= 0 { fail :max_gap_s }
  if @stopover_radius_m <= 0 { fail :stopover_radius_m }
  if @min_stay_s <= 0 { fail :min_stay_s }
}
