// What the timed tests share.
#include <math.h>
#include <signal.h>
#include <stdio.h>
#include <stdlib.h>
#include <sys/time.h>
#include <time.h>
#include <unistd.h>
#include "flyway.h"

#define EXPECT(condition) expect(condition, #condition, __FILE__, __LINE__)

enum { HOUR = 3600, DAY = 24 * HOUR, BIRD = 1 };

static void expect(bool is_true, const char *what, const char *file, int line) {
  if (is_true) return;
  printf("%s:%d: failed: %s\n", file, line, what);
  exit(1);
}

static flyway_Fix fix(long time, double latitude, double longitude) {
  return (flyway_Fix){
    .time = time,
    .latitude_e7 = lround(latitude * flyway_e7_per_degree),
    .longitude_e7 = lround(remainder(longitude, 360) * flyway_e7_per_degree),
  };
}

// Returns the processor time since the last call, in milliseconds.
static double lap(void) {
  static clock_t last;
  clock_t before = last;
  last = clock();
  return 1000.0 * (last - before) / CLOCKS_PER_SEC;
}

static void out_of_time(int signal_number) {
  (void)signal_number;
  static const char message[] = "failed: this journey took too much processor time\n";
  _exit(write(STDOUT_FILENO, message, sizeof message - 1) < 0 ? 2 : 1);
}

static void start_time_limit(long seconds) {
  struct itimerval limit = {.it_value.tv_sec = seconds};
  signal(SIGVTALRM, out_of_time);
  EXPECT(setitimer(ITIMER_VIRTUAL, &limit, NULL) == 0);
}
