// Checks the functions that README.md gives for trying new times for an admitted task.
#include <string.h>
#include "check.h"
#include "kernel.h"
#include "readme_trials.h"  // test/hosts.sh cuts this out of README.md.

static headroom_TaskSet set, before;

static void try_a_faster_speed_loop(void) {
  static const headroom_Task motor[] = {
    {.id = 0, .priority = 50, .period = 100, .deadline = 50, .run_time = 25, .lock_times.data[0] = 3},
    {.id = 1, .priority = 40, .period = 1000, .deadline = 600, .run_time = 200, .jitter = 20},
    {.id = 2, .priority = 30, .period = 2000, .deadline = 2000, .run_time = 300, .jitter = 100,
     .lock_times.data[1] = 40},
    {.id = 3, .priority = 10, .period = 10000, .deadline = 8000, .run_time = 900,
     .lock_times.data[1] = 80},
  };
  headroom_TaskSet_new(headroom_default_max_rounds, &set);
  for (int n = 0; n < 4; n++) {
    CHECK(headroom_TaskSet_admit(&set, &motor[n]).kind == headroom_Verdict_fits);
  }
  before = set;

  headroom_Verdict verdict = try_times(&set, 1, 400, 200);
  CHECK(verdict.kind == headroom_Verdict_late && verdict.late.task == 3);
  CHECK(verdict.late.time_needed == 8600 && verdict.late.time_available == 8000);

  headroom_TaskOrNone slower = shortest_period(&set, 1, 400, 200);
  CHECK(slower.is_some && slower.value.period == 416);

  static const uint64_t responses[] = {25, 295, 1680, 7875};
  verdict = try_times(&set, 1, 416, 200);
  CHECK(verdict.kind == headroom_Verdict_fits && verdict.fits.count == 4);
  for (int n = 0; n < 4; n++) CHECK(verdict.fits.items.data[n].response_time == responses[n]);

  CHECK(memcmp(&before, &set, sizeof set) == 0);
  CHECK(headroom_TaskSet_tasks(&set).data[1].period == 1000);
}

int main(void) {
  try_a_faster_speed_loop();
}
