// Runs long journeys of awkward shapes through the library, checks the answers and prints the times.
// Its argument is the number of fixes in each journey.
#include "timed.h"

enum { BURST = 100, MAX_SPEED = 40 };

static long count = 200000;

static double noise(double degrees) { return (2 * drand48() - 1) * degrees; }

static flyway_Fix anywhere(long time) { return fix(time, noise(90), noise(180)); }

// A fix every 5 minutes, resting and flying in turn, round and round the world. One in 100 is wild.
static flyway_Fix migrant(long i) {
  if (i % 100 == 50) return anywhere(i * 300);
  double degrees = 0.04 * (i / 2000 * 500 + fmin(i % 2000, 500));
  return fix(i * 300, 50 * sin(degrees / 30) + noise(0.003), degrees + noise(0.003));
}

// A fix every second, so that a wild one is out of reach of a great many others.
static flyway_Fix dense(long i) {
  return i % 100 == 50 ? anywhere(i) : fix(i, noise(0.00005), i * 0.0001);
}

// Leaves just before each stay would count.
static flyway_Fix restless(long i) { return fix(i, 0, 1 + i * 0.0451 / (48 * HOUR) * 1.01); }

// Sits still, but for one quick trip that spoils each stay.
static flyway_Fix quick_trips(long i) {
  return fix(2 * i, 0, 1 + fmax(0, 0.1 - 0.0002 * labs(2 * i % (47 * HOUR) - HOUR)));
}

static flyway_Fix zigzag(long i) {
  return fix(i * HOUR, (i % 2 ? 0.5 : -0.5) * (2 - (double)i / count) / 2, 10.0 * i / count);
}

// Stays in one place, with a tag that sleeps for 14 hours a night and often has no position.
static flyway_Fix solar(long i) {
  long time = (i / 11 * 24 + i % 11) * HOUR;
  return i % 11 % 2 ? fix(time, 0, 0) : fix(time, 52 + noise(0.003), 4 + noise(0.003));
}

static flyway_Fix stuck_clock(long i) { return fix(0, 50 * sin(i), i * 0.001); }

static flyway_Fix only_noise(long i) { return anywhere(i * 60); }

// The rest have a fix every 30 seconds, and are awkward when trips of six hours are allowed.
static flyway_Fix flier(long i) { return fix(30 * i, 40 * sin(i * 0.00005), 1 + i * 0.004); }

// Drifts only just too fast for a stay, with a tag that scatters its fixes by 100 m.
static flyway_Fix drifter(long i) {
  return fix(30 * i, noise(0.001), 1 + noise(0.001) + 30 * i * 0.045 / (48 * HOUR) * 1.03);
}

// Flies 20 km from its roost each day, and is outside the roost's circle for about these hours.
static flyway_Fix commute(long i, double hours) {
  double minutes_out = (hours / 2 * HOUR - labs(30 * i % DAY - DAY / 2)) / 60;
  return fix(30 * i, 52 + noise(0.001) + fmin(fmax(0.045 + 0.01 * minutes_out, 0), 0.18), 4);
}

static flyway_Fix feeder(long i) { return commute(i, 3); }

static flyway_Fix commuter(long i) { return commute(i, 7); }

// Flies round a loop of 90 km each hour, and so is near any one place for a ninth of the time. Its
// tag misses a day just before that adds up to a stay.
static flyway_Fix patrol(long i) {
  double angle = 2 * M_PI * 30 * i / HOUR;
  long time = 30 * i + 30 * i / (17 * DAY) * DAY;
  return fix(time, 0.129 * sin(angle) + noise(0.0003), 1 + 0.129 * cos(angle) + noise(0.0003));
}

// The haversine formula, which the library doesn't use.
static double meters(flyway_Fix a, flyway_Fix b) {
  double unit = M_PI / 180 / flyway_e7_per_degree;
  double north = sin(((double)b.latitude_e7 - a.latitude_e7) * unit / 2);
  double east = sin(((double)b.longitude_e7 - a.longitude_e7) * unit / 2);
  double h = north * north + cos(a.latitude_e7 * unit) * cos(b.latitude_e7 * unit) * east * east;
  return 2 * 6371008.8 * asin(sqrt(h));
}

static void upload_shuffled(flyway_Store *store, flyway_Fix (*shape)(long)) {
  flyway_Fix *fixes = calloc(count, sizeof *fixes);
  EXPECT(fixes);
  for (long i = 0; i < count; i++) {
    long other = lrand48() % (i + 1);
    fixes[i] = fixes[other];
    fixes[other] = shape(i);
  }

  lap();
  for (long i = 0; i < count; i += BURST) {
    upload(store, &fixes[i], count - i < BURST ? count - i : BURST);
  }
  free(fixes);
}

// Sends every burst again, with a question after each. Working the journey out afresh each time
// would go far over the time limit.
static void upload_again(flyway_Store *store) {
  flyway_FixList known = flyway_Store_fixes(store, BIRD);
  for (size_t i = 0; i + BURST <= known.size; i += BURST) {
    upload(store, &known.data[i], BURST);
    flyway_Store_position_at(store, BIRD, known.data[i].time);
  }
  flyway_drop_FixList(&known);
}

// Checks each hop and the distance of the whole, and returns how many fixes were believed.
static long check_journey(flyway_Store *store) {
  flyway_TrackPointList full = flyway_Store_track(store, BIRD, 0).ok;
  double sum = 0;
  for (size_t i = 1; i < full.size; i++) {
    flyway_Fix from = full.data[i - 1].fix, to = full.data[i].fix;
    EXPECT(meters(from, to) <= MAX_SPEED * (to.time - from.time) + 1e-6);
    sum += meters(from, to);
  }

  flyway_Distance whole = flyway_Store_distance(store, BIRD, INT64_MIN, INT64_MAX);
  double parts = whole.flown_m + whole.across_gaps_m + whole.within_stopovers_m + whole.on_trips_m;
  EXPECT(fabs(parts - sum) <= sum * 1e-6);
  long believed = full.size;
  flyway_drop_TrackPointList(&full);
  return believed;
}

// Checks that each stopover has the trips that it counts, and returns how many there are in all.
static size_t check_trips(flyway_Store *store, flyway_StopoverList stops, long max_trip_s) {
  flyway_TripList trips = flyway_Store_trips(store, BIRD);
  size_t next = 0;
  for (size_t i = 0; i < stops.size; i++) {
    long total_s = 0;
    for (long n = 0; n < stops.data[i].trip_count; n++) {
      EXPECT(next < trips.size);
      flyway_Trip trip = trips.data[next++];
      long seconds = trip.first_back.time - trip.last_inside.time;
      EXPECT((size_t)trip.stopover == i && seconds <= max_trip_s);
      total_s += seconds;
    }
    EXPECT(total_s == stops.data[i].on_trips_s);
  }

  EXPECT(next == trips.size);
  flyway_drop_TripList(&trips);
  return next;
}

// Asks for tracks of ever more points, and for the smallest as many times as there are fixes. A
// question that went through the whole journey would go far over the time limit.
static void check_fitted_tracks(flyway_Store *store, long believed) {
  for (long room = 2; room < 4 * count; room *= 4) {
    for (long asked = 0; asked < 2 * count; asked += room) {
      flyway_FittedTrackOrTooFewPoints track = flyway_Store_fitted_track(store, BIRD, room);
      if (track.kind == flyway_FittedTrackOrTooFewPoints_failed) {
        EXPECT(room < believed && track.failed.max_points == room);
        continue;
      }
      EXPECT((long)track.ok.points.size <= room && (track.ok.tolerance_m == 0) == (room >= believed));
      flyway_drop_FittedTrack(&track.ok);
    }
  }
}

static void run(const char *name, flyway_Fix (*shape)(long), long least_believed, long max_trip_s) {
  flyway_Settings settings = {
    .max_speed_mps = MAX_SPEED,
    .max_gap_s = 12 * HOUR,
    .stopover_radius_m = 5000,
    .min_stay_s = 48 * HOUR,
    .max_stopover_silence_s = 14 * HOUR,
    .max_trip_s = max_trip_s,
  };
  flyway_Store store = new_store(settings);

  // Several shapes would take quadratic time without the library's shortcuts, and still get the
  // right answers. This allows over 20 times what the slowest needs, so a slow machine passes.
  start_time_limit(1 + count / 10000);
  upload_shuffled(&store, shape);
  double upload_ms = lap();
  flyway_StopoverList stops = flyway_Store_stopovers(&store, BIRD);
  double first_ms = lap();
  flyway_TrackPointList track = flyway_Store_track(&store, BIRD, 20000).ok;
  double track_ms = lap();
  long last_time = shape(count - 1).time;
  for (long i = 0; i < 100000; i++) flyway_Store_position_at(&store, BIRD, drand48() * last_time);
  double positions_ms = lap();

  upload_again(&store);
  long believed = check_journey(&store);
  EXPECT(believed >= least_believed);
  check_fitted_tracks(&store, believed);
  size_t trips = check_trips(&store, stops, max_trip_s);
  printf("%-12s %9ld %9zu %7zu %7zu | %6.0f %14.0f %6.1f %15.0f\n", name, believed, stops.size, trips,
         track.size, upload_ms, first_ms, track_ms, positions_ms);
  fflush(stdout);
  flyway_drop_StopoverList(&stops);
  flyway_drop_TrackPointList(&track);
  flyway_drop_Store(&store);
}

static void run_each_shape(long max_trip_s) {
  printf("With trips of up to %ld hours:\n", max_trip_s / HOUR);
  puts("              believed stopovers   trips   drawn | upload first question  track 100k positions");
  run("migrant", migrant, count - count / 100 - 1, max_trip_s);
  run("dense", dense, count - count / 100 - 1, max_trip_s);
  run("restless", restless, count, max_trip_s);
  run("quick trips", quick_trips, count, max_trip_s);
  run("zigzag", zigzag, count, max_trip_s);
  run("solar", solar, count / 2, max_trip_s);
  run("stuck clock", stuck_clock, 1, max_trip_s);
  run("only noise", only_noise, 1, max_trip_s);
  run("flier", flier, count, max_trip_s);
  run("drifter", drifter, count, max_trip_s);
  run("feeder", feeder, count, max_trip_s);
  run("commuter", commuter, count, max_trip_s);
  run("patrol", patrol, count, max_trip_s);
}

int main(int argc, char **argv) {
  if (argc > 1) count = atol(argv[1]);
  EXPECT(count > 0);
  srand48(1);
  printf("%ld fixes in each journey. Times are in milliseconds.\n", count);
  run_each_shape(0);
  run_each_shape(6 * HOUR);
}
