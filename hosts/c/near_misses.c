// Checks that journeys which sit just on the wrong side of a setting take under 10 seconds each.
// Its arguments are how many of each kind to draw, and the seed to draw them from.
#include <stdarg.h>
#include <string.h>
#include "timed.h"

enum { MILLION = 1000000, LIMIT_S = 10 };

static const double meters_per_degree = 6371008.8 * M_PI / 180;

static const flyway_Settings two_day_stays = {
  .max_speed_mps = 30,
  .max_gap_s = 12 * HOUR,
  .stopover_radius_m = 5000,
  .min_stay_s = 48 * HOUR,
};

// A location on the Earth.
typedef struct { double latitude, longitude; } Degrees;

// Returns where a bird ends up if it sets out on a heading, in radians, and keeps to that great
// circle.
static Degrees fly(Degrees from, double heading, double meters) {
  if (meters == 0) return from;
  double angle = meters / meters_per_degree * M_PI / 180, latitude = from.latitude * M_PI / 180;
  double north = sin(angle) * cos(heading), east = sin(angle) * sin(heading), up = cos(angle);
  double outward = cos(latitude) * up - sin(latitude) * north;
  double poleward = sin(latitude) * up + cos(latitude) * north;
  return (Degrees){
    atan2(poleward, hypot(outward, east)) * 180 / M_PI,
    from.longitude + atan2(east, outward) * 180 / M_PI,
  };
}

static bool chance(double share) { return drand48() < share; }

// Draws a number that's as likely to be small as large.
static double of_any_size(double least, double most) {
  return least * pow(most / least, drand48());
}

// Often on the equator, on the date line or near a pole.
static Degrees anywhere(void) {
  double latitude = chance(0.3) ? 89.9 * (lrand48() % 3 - 1) : 160 * drand48() - 80;
  return (Degrees){latitude, chance(0.2) ? 180 : 360 * drand48() - 180};
}

// Often due north, east, south or west.
static double any_heading(void) { return M_PI / 2 * (chance(0.3) ? lrand48() % 4 : 4 * drand48()); }

// The journey that's being made.
static flyway_Fix fixes[MILLION];
static size_t size;

// Adds a fix with a normal error north and east, which has this standard deviation.
static void report(long time, Degrees location, double error_m) {
  EXPECT(size < MILLION);
  double heading = 2 * M_PI * drand48();
  Degrees seen = fly(location, heading, error_m * sqrt(-2 * log(1 - drand48())));
  fixes[size++] = fix(time, seen.latitude, seen.longitude);
}

typedef struct {
  size_t stopovers, set_aside;
  flyway_Stopover first, last;
} Answer;

// Works the journey out in a new store, under the time limit. The other arguments describe it.
static Answer ask(flyway_Settings settings, const char *format, ...) {
  va_list details;
  va_start(details, format);
  vprintf(format, details);
  va_end(details);
  fflush(stdout);

  start_time_limit(LIMIT_S);
  lap();
  flyway_Store store = new_store(settings);
  upload(&store, fixes, size);
  flyway_StopoverList stops = flyway_Store_stopovers(&store, BIRD);
  flyway_FixList set_aside = flyway_Store_set_aside(&store, BIRD);
  printf("%.0f ms, %zu stopovers, %zu set aside\n", lap(), stops.size, set_aside.size);

  Answer answer = {.stopovers = stops.size, .set_aside = set_aside.size};
  if (stops.size > 0) {
    answer.first = stops.data[0];
    answer.last = stops.data[stops.size - 1];
  }
  flyway_drop_FixList(&set_aside);
  flyway_drop_StopoverList(&stops);
  flyway_drop_Store(&store);
  return answer;
}

static bool spans(flyway_Stopover stop, long from, long to) {
  return stop.arrival.time == from && stop.departure.time == to;
}

typedef struct {
  Degrees start;
  double heading, speed_mps, error_m;
  // How far the speed swings each way, once an hour.
  double swing_mps;
  // The bird keeps its heading, and so curves away from a great circle.
  bool steers_by_compass;
} Flight;

// Makes a 48-hour flight with a fix each second, between two 72-hour rests with a fix each hour.
static void make_flight(Flight flight) {
  size = 0;
  Degrees location = flight.start;
  for (long hour = 0; hour <= 72; hour++) report(hour * HOUR, location, flight.error_m);
  double flown_m = 0;
  for (long second = 1; second <= 48 * HOUR; second++) {
    double step_m = flight.speed_mps + flight.swing_mps * sin(2 * M_PI * second / HOUR);
    flown_m += step_m;
    location = flight.steers_by_compass ? fly(location, flight.heading, step_m)
                                        : fly(flight.start, flight.heading, flown_m);
    report(72 * HOUR + second, location, flight.error_m);
  }
  for (long hour = 121; hour <= 192; hour++) report(hour * HOUR, location, flight.error_m);
}

static void a_flight_in_a_tailwind(void) {
  Flight flight = {{0, 10}, .heading = M_PI / 2, .speed_mps = 0.0002788 * meters_per_degree};
  make_flight(flight);
  EXPECT(size == 172945 && fixes[size - 1].longitude_e7 == 581766400);
  Answer answer = ask(two_day_stays, "A flight in a tailwind: ");
  EXPECT(answer.stopovers == 2 && answer.set_aside == 172800);
  EXPECT(spans(answer.first, 0, 71 * HOUR) && spans(answer.last, 121 * HOUR, 192 * HOUR));

  flyway_Settings faster = two_day_stays;
  faster.max_speed_mps = 40;
  answer = ask(faster, "With a top speed of 40: ");
  EXPECT(answer.stopovers == 2 && answer.set_aside == 0);

  flight.error_m = 3;
  make_flight(flight);
  EXPECT(ask(two_day_stays, "With 3 m of error: ").stopovers == 2);
}

static void any_fast_flight(void) {
  flyway_Settings settings = two_day_stays;
  settings.max_speed_mps = 10 + lrand48() % 40;
  Flight flight = {.start = anywhere()};
  flight.heading = any_heading();
  flight.speed_mps = settings.max_speed_mps + (chance(0.1) ? 0 : of_any_size(0.001, 50));
  flight.error_m = chance(0.3) ? 0 : of_any_size(0.01, 100);
  flight.swing_mps = chance(0.7) ? 0 : of_any_size(0.01, 5);
  flight.steers_by_compass = chance(0.5);
  make_flight(flight);
  Answer answer = ask(settings,
                      "From %.1f, %.1f at %.0f by %s, %.3f +-%.2f m/s against %ld, error %.2f m: ",
                      flight.start.latitude, flight.start.longitude, flight.heading * 180 / M_PI,
                      flight.steers_by_compass ? "compass" : "great circle", flight.speed_mps,
                      flight.swing_mps, (long)settings.max_speed_mps, flight.error_m);

  // A faster flight can leave so much of each rest out of reach that neither has the least time.
  EXPECT(answer.stopovers >= 1 || flight.speed_mps > 1.9 * settings.max_speed_mps);
}

typedef struct {
  Degrees first, second;
  long pace_s, switch_s;
  double error_m;
} Perches;

// Makes a million fixes of a bird that's at each of two perches in turn.
static void make_perches(Perches perches) {
  size = 0;
  for (long time = 0; size < MILLION; time += perches.pace_s) {
    report(time, time / perches.switch_s % 2 ? perches.second : perches.first, perches.error_m);
  }
}

static void two_perches_a_centimeter_too_far_apart(void) {
  flyway_Settings settings = two_day_stays;
  settings.max_trip_s = 6 * HOUR;
  Perches perches = {{10, 10}, {10.0449661, 10}, .pace_s = 30, .switch_s = 40 * HOUR};
  make_perches(perches);
  Answer answer = ask(settings, "Two perches just over the radius apart: ");
  EXPECT(answer.stopovers == 0 && answer.set_aside == 1040);

  perches.second.latitude = 10.0449660;
  make_perches(perches);
  answer = ask(settings, "Just under it: ");
  EXPECT(answer.stopovers == 1 && answer.first.trip_count == 0);
  EXPECT(spans(answer.first, 0, fixes[size - 1].time));

  settings.stopover_radius_m = 20;
  settings.max_trip_s = HOUR;
  perches.second.latitude = 10.00018;
  perches.pace_s = 5;
  make_perches(perches);
  answer = ask(settings, "Just over a radius of 20 m: ");
  EXPECT(answer.stopovers == 0 && answer.set_aside == 0);

  // Only the last bits of the distance can tell that this is too far.
  settings.stopover_radius_m = 2726;
  perches.second = (Degrees){10.0245154, 10.0000608};
  make_perches(perches);
  EXPECT(ask(settings, "Seven nanometers over the radius: ").stopovers == 0);
}

static void any_two_perches(void) {
  flyway_Settings settings = two_day_stays;
  settings.stopover_radius_m = of_any_size(5, 300000);
  settings.max_trip_s = of_any_size(HOUR / 2, 12 * HOUR);
  Perches perches = {.first = anywhere()};
  perches.pace_s = of_any_size(1, 60);
  perches.switch_s = (25 + lrand48() % 22) * HOUR;
  double most_error_m = fmin(settings.stopover_radius_m / 5.0, 30);
  perches.error_m = chance(0.3) ? 0 : of_any_size(0.001, most_error_m);

  // With errors, it's the nearest fixes of the two perches that may be just too far apart.
  double over_m = of_any_size(0.001, 0.1) + 9 * drand48() * perches.error_m;
  double heading = any_heading();
  perches.second = fly(perches.first, heading, settings.stopover_radius_m + over_m);
  make_perches(perches);
  ask(settings,
      "At %.1f, %.1f and %.3f m over %ld m at %.0f, %ld s apart, trips %ld s, error %.3f m: ",
      perches.first.latitude, perches.first.longitude, over_m, (long)settings.stopover_radius_m,
      heading * 180 / M_PI, perches.pace_s, (long)settings.max_trip_s, perches.error_m);
}

static void a_bird_that_sits_still(long min_stay_s, double error_m) {
  flyway_Settings settings = two_day_stays;
  settings.stopover_radius_m = 20;
  settings.min_stay_s = min_stay_s;
  size = 0;
  for (long time = 0; size < MILLION; time++) report(time, (Degrees){10, 10}, error_m);
  Answer answer = ask(settings, "Sitting still, with %.1f m of error: ", error_m);

  // No trip can meet this limit, so it has to give the same stopovers.
  settings.max_trip_s = 1;
  Answer other = ask(settings, "With trips of a second: ");
  EXPECT(answer.stopovers == other.stopovers && answer.set_aside == other.set_aside);
  EXPECT(memcmp(&answer.first, &other.first, sizeof other.first) == 0);
  EXPECT(memcmp(&answer.last, &other.last, sizeof other.last) == 0);
}

static void any_sitting_bird(void) {
  flyway_Settings settings = two_day_stays;
  settings.stopover_radius_m = of_any_size(2, 200);
  long pace_s = of_any_size(1, 30);
  settings.min_stay_s = pace_s * of_any_size(0.05 * MILLION, 0.9 * MILLION);

  // The error is sized so that it's touch and go whether there's a stay. Some birds also sway
  // slowly back and forth, by about the radius each way.
  double sway_m = chance(0.6) ? 0 : settings.stopover_radius_m * (0.8 + 0.3 * drand48());
  double errors_per_radius = sway_m ? of_any_size(20, 5000) : 4 + 1.3 * drand48();
  double error_m = settings.stopover_radius_m / errors_per_radius;
  double sway_s = settings.min_stay_s * of_any_size(0.05, 2), heading = any_heading();
  Degrees perch = anywhere();
  size = 0;
  for (long time = 0; size < MILLION; time += pace_s) {
    report(time, fly(perch, heading, sway_m * sin(2 * M_PI * time / sway_s)), error_m);
  }

  ask(settings,
      "At %.1f, %.1f for %ld s in %ld m, %ld s apart, sway %.1f m in %.0f s, error %.3f m: ",
      perch.latitude, perch.longitude, (long)settings.min_stay_s, (long)settings.stopover_radius_m,
      pace_s, sway_m, sway_s, error_m);
}

int main(int argc, char **argv) {
  long draws = argc > 1 ? atol(argv[1]) : 8;
  srand48(argc > 2 ? atol(argv[2]) : 1);
  for (long i = 0; i < draws; i++) any_fast_flight();
  for (long i = 0; i < draws; i++) any_two_perches();
  for (long i = 0; i < draws; i++) any_sitting_bird();
  a_flight_in_a_tailwind();
  two_perches_a_centimeter_too_far_apart();
  a_bird_that_sits_still(7 * DAY, 4.1);
  a_bird_that_sits_still(48 * HOUR, 4.5);
}
