// What the timed tests share.
#include <signal.h>
#include <sys/time.h>
#include <time.h>
#include <unistd.h>
#include "check.h"

// Returns the processor time since the last call, in milliseconds.
static double lap(void) {
  static clock_t last;
  clock_t before = last;
  last = clock();
  return 1000.0 * (last - before) / CLOCKS_PER_SEC;
}

static void out_of_time(int signal_number) {
  (void)signal_number;
  static const char message[] = "failed: this journey took too much processor time\n";
  _exit(write(STDOUT_FILENO, message, sizeof message - 1) < 0 ? 2 : 1);
}

static void start_time_limit(long seconds) {
  struct itimerval limit = {.it_value.tv_sec = seconds};
  signal(SIGVTALRM, out_of_time);
  EXPECT(setitimer(ITIMER_VIRTUAL, &limit, NULL) == 0);
}
