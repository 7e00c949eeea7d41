// What all of the C tests share. The demo doesn't use it, so that it can be copied on its own.
#include <math.h>
#include <stdio.h>
#include <stdlib.h>
#include "flyway.h"

#define EXPECT(condition) expect(condition, #condition, __FILE__, __LINE__)

enum { HOUR = 3600, DAY = 24 * HOUR, BIRD = 7 };

static void expect(bool is_true, const char *what, const char *file, int line) {
  if (is_true) return;
  printf("%s:%d: failed: %s\n", file, line, what);
  exit(1);
}

// Makes a fix from seconds and degrees. The longitude may go any number of times round the world.
static flyway_Fix fix(long time, double latitude, double longitude) {
  return (flyway_Fix){
    .time = time,
    .latitude_e7 = lround(latitude * flyway_e7_per_degree),
    .longitude_e7 = lround(remainder(longitude, 360) * flyway_e7_per_degree),
  };
}

static flyway_Store new_store(flyway_Settings settings) {
  flyway_StoreOrInvalidSetting made = flyway_Store_new(&settings);
  EXPECT(made.kind == flyway_StoreOrInvalidSetting_ok);
  return made.ok;
}

static void upload(flyway_Store *store, const flyway_Fix *fixes, size_t count) {
  flyway_FixSlice burst = {fixes, count};
  EXPECT(flyway_Store_add(store, BIRD, burst).kind == flyway_NothingOrInvalidFix_ok);
}
