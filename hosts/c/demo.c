// Follows a godwit from Alaska to New Zealand. It makes a feeding trip before it sets out, and its
// tag uploads the middle of the flight last.
#include <math.h>
#include <stdio.h>
#include <stdlib.h>
#include "flyway.h"

#define COUNT(array) (sizeof(array) / sizeof(array)[0])

enum { HOUR = 3600, DAY = 24 * HOUR, GODWIT = 4017 };

static const int64_t start = 1788220800;  // 1 September 2026

typedef struct { double day, latitude, longitude; } Reading;

static double degrees(int32_t e7) { return (double)e7 / flyway_e7_per_degree; }
static double day_of(flyway_Fix fix) { return (double)(fix.time - start) / DAY; }

static void upload(flyway_Store *store, const Reading *readings, size_t count) {
  flyway_Fix fixes[count];
  for (size_t i = 0; i < count; i++) {
    fixes[i] = (flyway_Fix){
      .time = start + llround(readings[i].day * DAY),
      .latitude_e7 = lround(readings[i].latitude * flyway_e7_per_degree),
      .longitude_e7 = lround(readings[i].longitude * flyway_e7_per_degree),
    };
  }

  flyway_NothingOrInvalidFix added = flyway_Store_add(store, GODWIT, (flyway_FixSlice){fixes, count});
  if (added.kind == flyway_NothingOrInvalidFix_failed) {
    fprintf(stderr, "Fix %d isn't valid, so the burst was refused.\n", (int)added.failed.index);
    exit(1);
  }
}

static void print_position(flyway_Store *store, double day) {
  flyway_Whereabouts where = flyway_Store_position_at(store, GODWIT, start + llround(day * DAY));
  printf("  On day %g: ", day);
  switch (where.kind) {
  case flyway_Whereabouts_seen:
    printf("seen at %.2f, %.2f\n", degrees(where.seen.latitude_e7), degrees(where.seen.longitude_e7));
    break;
  case flyway_Whereabouts_estimated:
    printf("near %.2f, %.2f\n", degrees(where.estimated.position.latitude_e7),
           degrees(where.estimated.position.longitude_e7));
    break;
  case flyway_Whereabouts_in_gap:
    printf("unknown, with no fix from day %g to day %g\n", day_of(where.in_gap.before),
           day_of(where.in_gap.after));
    break;
  case flyway_Whereabouts_outside_journey:
    puts("not being tracked");
    break;
  }
}

static void print_points(flyway_TrackPointList points) {
  for (size_t i = 0; i < points.size; i++) {
    flyway_TrackPoint point = points.data[i];
    printf("    %s %6.2f, %7.2f\n", i == 0 || point.follows_gap ? "move to" : "line to",
           degrees(point.fix.latitude_e7), degrees(point.fix.longitude_e7) + 360.0 * point.turns);
  }
}

static void print_track(flyway_Store *store, double meters_per_pixel) {
  flyway_TrackPointListOrInvalidScale track = flyway_Store_track(store, GODWIT, meters_per_pixel);
  if (track.kind == flyway_TrackPointListOrInvalidScale_failed) exit(1);

  printf("  Track at %g km a pixel:\n", meters_per_pixel / 1000);
  print_points(track.ok);
  flyway_drop_TrackPointList(&track.ok);
}

static void print_fitted_track(flyway_Store *store, int max_points) {
  flyway_FittedTrackOrTooFewPoints track = flyway_Store_fitted_track(store, GODWIT, max_points);
  if (track.kind == flyway_FittedTrackOrTooFewPoints_failed) {
    printf("  %d points are too few for the track's ends, stopovers and gaps\n",
           (int)track.failed.max_points);
    return;
  }

  printf("  Track in at most %d points, true to within %.0f km:\n", max_points,
         track.ok.tolerance_m / 1000);
  print_points(track.ok.points);
  flyway_drop_FittedTrack(&track.ok);
}

static void print_journey(flyway_Store *store) {
  flyway_StopoverList stops = flyway_Store_stopovers(store, GODWIT);
  for (size_t i = 0; i < stops.size; i++) {
    flyway_Stopover stop = stops.data[i];
    printf("  Stopover at %.2f, %.2f from day %g to day %g. Trips: %d, for %g hours\n",
           degrees(stop.center.latitude_e7), degrees(stop.center.longitude_e7), day_of(stop.arrival),
           day_of(stop.departure), (int)stop.trip_count, (double)stop.on_trips_s / HOUR);
  }
  flyway_drop_StopoverList(&stops);

  flyway_TripList trips = flyway_Store_trips(store, GODWIT);
  for (size_t i = 0; i < trips.size; i++) {
    flyway_Trip trip = trips.data[i];
    printf("  Trip from stopover %d, day %g to day %g, as far as %.0f km on day %g\n",
           (int)trip.stopover, day_of(trip.last_inside), day_of(trip.first_back),
           trip.farthest_m / 1000, day_of(trip.farthest));
  }
  flyway_drop_TripList(&trips);

  flyway_FixList set_aside = flyway_Store_set_aside(store, GODWIT);
  for (size_t i = 0; i < set_aside.size; i++) {
    printf("  Set aside: day %g\n", day_of(set_aside.data[i]));
  }
  flyway_drop_FixList(&set_aside);

  flyway_Distance distance = flyway_Store_distance(store, GODWIT, INT64_MIN, INT64_MAX);
  printf("  Flown: %.0f km. Across gaps: %.0f km. On trips: %.0f km\n", distance.flown_m / 1000,
         distance.across_gaps_m / 1000, distance.on_trips_m / 1000);
  print_position(store, 8.5);
  print_track(store, 100000);
}

int main(void) {
  flyway_Settings settings = {
    .max_speed_mps = 40,
    .max_gap_s = 36 * HOUR,
    .stopover_radius_m = 10000,
    .min_stay_s = 2 * DAY,
    .max_trip_s = 6 * HOUR,
  };
  flyway_StoreOrInvalidSetting made = flyway_Store_new(&settings);
  if (made.kind == flyway_StoreOrInvalidSetting_failed) return 1;
  flyway_Store *store = &made.ok;

  Reading alaska[] = {
    {0, 59.80, -164.10}, {1, 59.82, -164.05}, {1.125, 60.05, -164.30}, {1.25, 59.81, -164.11},
    {2, 59.79, -164.12}, {3, 59.81, -164.08}, {4, 48.5, -163.0},
  };
  Reading new_zealand[] = {
    {11, -28.0, 175.5}, {12, -37.17, 175.32}, {13, -37.15, 175.31}, {14, -37.18, 175.33},
  };
  Reading pacific[] = {
    {9, -6.5, -177.5}, {10, -17.5, 178.5}, {5, 37.0, -165.0}, {6, 26.0, -168.0},
    {6.25, 0.0, 0.0}, {7, 15.0, -171.0}, {8, 4.0, -174.0},
  };

  upload(store, new_zealand, COUNT(new_zealand));
  upload(store, alaska, COUNT(alaska));
  puts("Before the late upload:");
  print_journey(store);

  upload(store, pacific, COUNT(pacific));
  puts("After it:");
  print_journey(store);

  puts("For an overview map:");
  print_fitted_track(store, 6);
  print_fitted_track(store, 4);
  print_fitted_track(store, 3);

  flyway_drop_Store(store);
}
