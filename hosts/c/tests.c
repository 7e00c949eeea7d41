// Tests the library through its C interface.
#include "check.h"

#define COUNT(array) (sizeof(array) / sizeof(array)[0])

static const flyway_Settings usual = {
  .max_speed_mps = 40,
  .max_gap_s = 12 * HOUR,
  .stopover_radius_m = 5000,
  .min_stay_s = 6 * HOUR,
};

static flyway_Fix at(int hours, double latitude, double longitude) {
  return fix(hours * HOUR, latitude, longitude);
}

static bool is_same(flyway_Fix a, flyway_Fix b) {
  return a.time == b.time && a.latitude_e7 == b.latitude_e7 && a.longitude_e7 == b.longitude_e7;
}

// Makes a store, and uploads the fixes to it one at a time, last first.
static flyway_Store store_with(flyway_Settings settings, const flyway_Fix *fixes, size_t count) {
  flyway_Store store = new_store(settings);
  while (count--) upload(&store, &fixes[count], 1);
  return store;
}

static void late_fixes_come_back_in_order(void) {
  flyway_Fix sent[] = {at(1, 50, 4), at(5, 51, 4), at(5, 51, 4)};
  flyway_Store store = store_with(usual, sent, COUNT(sent));

  flyway_FixList fixes = flyway_Store_fixes(&store, BIRD);
  EXPECT(fixes.size == 2 && is_same(fixes.data[0], sent[0]) && is_same(fixes.data[1], sent[1]));
  flyway_drop_FixList(&fixes);
  flyway_drop_Store(&store);
}

static void an_invalid_fix_is_refused(void) {
  flyway_Fix sent[] = {at(1, 50, 4), {INT64_MAX, INT32_MIN, INT32_MAX}};
  flyway_Store store = new_store(usual);

  flyway_NothingOrInvalidFix added = flyway_Store_add(&store, BIRD, (flyway_FixSlice){sent, 2});
  EXPECT(added.kind == flyway_NothingOrInvalidFix_failed && added.failed.index == 1);
  EXPECT(flyway_Fix_is_valid(&sent[0]) && !flyway_Fix_is_valid(&sent[1]));

  flyway_IntList birds = flyway_Store_birds(&store);
  EXPECT(birds.size == 0);
  flyway_drop_IntList(&birds);
  flyway_drop_Store(&store);
}

static void a_missing_setting_is_refused(void) {
  flyway_Settings settings = usual;
  settings.max_speed_mps = 0;
  flyway_StoreOrInvalidSetting made = flyway_Store_new(&settings);
  EXPECT(made.kind == flyway_StoreOrInvalidSetting_failed);
  EXPECT(made.failed == flyway_InvalidSetting_max_speed_mps);
}

static void a_negative_silence_is_refused(void) {
  flyway_Settings settings = usual;
  settings.max_stopover_silence_s = -1;
  flyway_StoreOrInvalidSetting made = flyway_Store_new(&settings);
  EXPECT(made.kind == flyway_StoreOrInvalidSetting_failed);
  EXPECT(made.failed == flyway_InvalidSetting_max_stopover_silence_s);
}

static void a_negative_trip_is_refused(void) {
  flyway_Settings settings = usual;
  settings.max_trip_s = -1;
  flyway_StoreOrInvalidSetting made = flyway_Store_new(&settings);
  EXPECT(made.kind == flyway_StoreOrInvalidSetting_failed);
  EXPECT(made.failed == flyway_InvalidSetting_max_trip_s);
}

static void a_jump_is_set_aside(void) {
  flyway_Fix sent[] = {at(1, 50, 4), at(2, 0, 1), at(3, 51, 4)};
  flyway_Store store = store_with(usual, sent, COUNT(sent));

  flyway_FixList jumps = flyway_Store_set_aside(&store, BIRD);
  EXPECT(jumps.size == 1 && is_same(jumps.data[0], sent[1]));
  flyway_drop_FixList(&jumps);
  flyway_drop_Store(&store);
}

static void positions_are_estimated_but_not_in_a_gap(void) {
  flyway_Fix sent[] = {at(0, 0, 178), at(4, 0, -178), at(17, 1, -178)};
  flyway_Store store = store_with(usual, sent, COUNT(sent));

  flyway_Whereabouts where = flyway_Store_position_at(&store, BIRD, 3 * HOUR);
  EXPECT(where.kind == flyway_Whereabouts_estimated);
  EXPECT(where.estimated.position.longitude_e7 == -179 * flyway_e7_per_degree);

  where = flyway_Store_position_at(&store, BIRD, 5 * HOUR);
  EXPECT(where.kind == flyway_Whereabouts_in_gap && is_same(where.in_gap.after, sent[2]));

  where = flyway_Store_position_at(&store, BIRD, INT64_MIN);
  EXPECT(where.kind == flyway_Whereabouts_outside_journey);
  flyway_drop_Store(&store);
}

static void a_stopover_is_found(void) {
  flyway_Fix sent[] = {at(0, 49, 4), at(2, 50, 4), at(5, 50.01, 4), at(9, 50, 4), at(11, 51, 4)};
  flyway_Store store = store_with(usual, sent, COUNT(sent));

  flyway_StopoverList stops = flyway_Store_stopovers(&store, BIRD);
  EXPECT(stops.size == 1);
  EXPECT(is_same(stops.data[0].arrival, sent[1]) && is_same(stops.data[0].departure, sent[3]));
  flyway_drop_StopoverList(&stops);
  flyway_drop_Store(&store);
}

static void a_stopover_can_hold_a_gap(void) {
  flyway_Settings settings = usual;
  settings.max_stopover_silence_s = 14 * HOUR;
  flyway_Fix sent[] = {at(17, 50, 4), at(24, 0, 0), at(31, 50, 4)};
  flyway_Store store = store_with(settings, sent, COUNT(sent));

  flyway_StopoverList stops = flyway_Store_stopovers(&store, BIRD);
  EXPECT(stops.size == 1);
  EXPECT(flyway_Store_position_at(&store, BIRD, 24 * HOUR).kind == flyway_Whereabouts_in_gap);
  flyway_drop_StopoverList(&stops);
  flyway_drop_Store(&store);

  // The initializer of `usual` leaves that setting out.
  store = store_with(usual, sent, COUNT(sent));
  stops = flyway_Store_stopovers(&store, BIRD);
  EXPECT(stops.size == 0);
  flyway_drop_StopoverList(&stops);
  flyway_drop_Store(&store);
}

static void a_stopover_can_hold_a_trip(void) {
  flyway_Settings settings = usual;
  settings.max_trip_s = 2 * HOUR;
  flyway_Fix sent[] = {at(0, 52, 4), at(3, 52, 4), at(4, 52.2, 4), at(5, 52, 4), at(8, 52, 4)};
  flyway_Store store = store_with(settings, sent, COUNT(sent));

  flyway_StopoverList stops = flyway_Store_stopovers(&store, BIRD);
  EXPECT(stops.size == 1 && stops.data[0].trip_count == 1 && stops.data[0].on_trips_s == 2 * HOUR);
  flyway_drop_StopoverList(&stops);

  flyway_TripList trips = flyway_Store_trips(&store, BIRD);
  EXPECT(trips.size == 1);
  flyway_Trip trip = trips.data[0];
  EXPECT(trip.stopover == 0 && is_same(trip.last_inside, sent[1]) && is_same(trip.first_back, sent[3]));
  EXPECT(is_same(trip.farthest, sent[2]) && lround(trip.farthest_m) == 22239);
  flyway_drop_TripList(&trips);

  flyway_Distance whole = flyway_Store_distance(&store, BIRD, INT64_MIN, INT64_MAX);
  EXPECT(lround(whole.on_trips_m) == 44478 && whole.flown_m == 0 && whole.within_stopovers_m == 0);
  flyway_drop_Store(&store);

  // The initializer of `usual` leaves that setting out.
  store = store_with(usual, sent, COUNT(sent));
  trips = flyway_Store_trips(&store, BIRD);
  EXPECT(trips.size == 0);
  flyway_drop_TripList(&trips);
  flyway_drop_Store(&store);
}

static void a_jump_adds_no_distance(void) {
  flyway_Fix sent[] = {at(0, 0, 179.5), at(1, 40, 0), at(2, 0, -179.5)};
  flyway_Store store = store_with(usual, sent, COUNT(sent));

  flyway_Distance whole = flyway_Store_distance(&store, BIRD, INT64_MIN, INT64_MAX);
  EXPECT(lround(whole.flown_m) == 111195 && whole.across_gaps_m == 0);
  EXPECT(lround(flyway_Store_distance(&store, BIRD, 0, HOUR).flown_m) == 55598);
  flyway_drop_Store(&store);
}

static void a_track_is_simplified_across_the_date_line(void) {
  flyway_Fix sent[] = {at(0, 0, -179), at(1, 0.01, 180), at(2, 0, 179), at(20, 0, 170)};
  flyway_Store store = store_with(usual, sent, COUNT(sent));

  flyway_TrackPointListOrInvalidScale track = flyway_Store_track(&store, BIRD, 5000);
  EXPECT(track.kind == flyway_TrackPointListOrInvalidScale_ok && track.ok.size == 3);
  flyway_TrackPoint *points = track.ok.data;
  EXPECT(is_same(points[1].fix, sent[2]) && points[0].turns == 0 && points[1].turns == -1);
  EXPECT(!points[1].follows_gap && points[2].follows_gap);
  flyway_drop_TrackPointList(&track.ok);

  EXPECT(flyway_Store_track(&store, BIRD, NAN).kind == flyway_TrackPointListOrInvalidScale_failed);
  flyway_drop_Store(&store);
}

static void a_track_is_fitted_to_a_number_of_points(void) {
  flyway_Fix sent[] = {at(0, 0, 10), at(1, 0.051, 10.5), at(2, 0.1, 11), at(3, 0.07, 11.5), at(4, 0, 12)};
  flyway_Store store = store_with(usual, sent, COUNT(sent));

  flyway_FittedTrackOrTooFewPoints track = flyway_Store_fitted_track(&store, BIRD, 3);
  EXPECT(track.kind == flyway_FittedTrackOrTooFewPoints_ok && track.ok.tolerance_m == 4096);
  EXPECT(track.ok.points.size == 3 && is_same(track.ok.points.data[1].fix, sent[2]));
  flyway_drop_FittedTrack(&track.ok);

  track = flyway_Store_fitted_track(&store, BIRD, INT64_MAX);
  EXPECT(track.kind == flyway_FittedTrackOrTooFewPoints_ok);
  EXPECT(track.ok.points.size == 5 && track.ok.tolerance_m == 0);
  flyway_drop_FittedTrack(&track.ok);

  int64_t too_few[] = {1, 0, -1, INT64_MIN};
  for (size_t i = 0; i < COUNT(too_few); i++) {
    track = flyway_Store_fitted_track(&store, BIRD, too_few[i]);
    EXPECT(track.kind == flyway_FittedTrackOrTooFewPoints_failed);
    EXPECT(track.failed.max_points == too_few[i]);
  }
  flyway_drop_Store(&store);
}

int main(void) {
  late_fixes_come_back_in_order();
  an_invalid_fix_is_refused();
  a_missing_setting_is_refused();
  a_negative_silence_is_refused();
  a_negative_trip_is_refused();
  a_jump_is_set_aside();
  positions_are_estimated_but_not_in_a_gap();
  a_stopover_is_found();
  a_stopover_can_hold_a_gap();
  a_stopover_can_hold_a_trip();
  a_jump_adds_no_distance();
  a_track_is_simplified_across_the_date_line();
  a_track_is_fitted_to_a_number_of_points();
  puts("The C tests passed.");
}
