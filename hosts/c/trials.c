// Checks the functions that README.md gives for trying new times for an admitted task.
#include <string.h>
#include "check.h"
#include "headroom.h"
#include "random.h"
#include "readme_trials.h"  // test/hosts.sh cuts this out of README.md.

static headroom_TaskSet set, before;

static void try_a_faster_speed_loop(void) {
  static const headroom_Task motor[] = {
    {.id = 0, .priority = 50, .period = 100, .deadline = 50, .run_time = 25, .lock_times.data[0] = 3},
    {.id = 1, .priority = 40, .period = 1000, .deadline = 600, .run_time = 200, .jitter = 20},
    {.id = 2, .priority = 30, .period = 2000, .deadline = 2000, .run_time = 300, .jitter = 100,
     .lock_times.data[1] = 40},
    {.id = 3, .priority = 10, .period = 10000, .deadline = 8000, .run_time = 900,
     .lock_times.data[1] = 80},
  };
  headroom_TaskSet_new(headroom_default_max_rounds, &set);
  for (int n = 0; n < 4; n++) {
    CHECK(headroom_TaskSet_admit(&set, &motor[n]).kind == headroom_Verdict_fits);
  }
  before = set;

  headroom_Verdict verdict = try_times(&set, 1, 400, 200);
  CHECK(verdict.kind == headroom_Verdict_late && verdict.late.task == 3);
  CHECK(verdict.late.time_needed == 8600 && verdict.late.time_available == 8000);

  headroom_TaskOrNone slower = shortest_period(&set, 1, 400, 200);
  CHECK(slower.is_some && slower.value.period == 416);

  static const uint64_t responses[] = {25, 295, 1680, 7875};
  verdict = try_times(&set, 1, 416, 200);
  CHECK(verdict.kind == headroom_Verdict_fits && verdict.fits.count == 4);
  for (int n = 0; n < 4; n++) CHECK(verdict.fits.items.data[n].response_time == responses[n]);

  CHECK(memcmp(&before, &set, sizeof set) == 0);
  CHECK(headroom_TaskSet_tasks(&set).data[1].period == 1000);
}

// If no period is found, all of them up to this are tried. It's far past every deadline here.
enum { LONGEST_PERIOD = 2000 };

static void admit_random_tasks(uint32_t count) {
  for (uint32_t id = 0; id < count; id++) {
    headroom_Task task = {.id = id, .priority = (int32_t)random_below(5)};
    task.period = 10 + random_below(50);
    task.run_time = 1 + random_below(task.period / 3);
    task.jitter = random_below(2) ? 0 : random_below(20);
    task.deadline = 1 + random_below(100);
    task.lock_times.data[random_below(2)] = random_below(3);
    headroom_TaskSet_admit(&set, &task);
  }
}

// Asks the admitted set itself, and then puts it back.
static uint8_t kind_from_readmit(uint32_t id, uint64_t period, uint64_t run_time) {
  uint8_t kind = headroom_TaskSet_readmit(&set, id, period, run_time).kind;
  if (kind == headroom_Verdict_fits) set = before;
  return kind;
}

// The period that's found is the first that `readmit` takes, unless the rounds run out.
static void try_random_times(void) {
  int slowed = 0, hopeless = 0, in_doubt = 0;
  for (int n = 0; n < 5000; n++) {
    uint32_t max_rounds = random_below(4) ? 1000 : random_below(20);
    headroom_TaskSet_new(max_rounds, &set);
    admit_random_tasks(6);
    before = set;
    uint32_t id = random_below(6);
    uint64_t period = random_below(30), run_time = random_below(15);

    headroom_TaskOrNone found = shortest_period(&set, id, period, run_time);
    uint8_t kind = try_times(&set, id, period, run_time).kind;
    CHECK(memcmp(&before, &set, sizeof set) == 0);
    CHECK(kind == kind_from_readmit(id, period, run_time));

    uint64_t end = found.is_some ? found.value.period : LONGEST_PERIOD;
    if (found.is_some) {
      CHECK(end >= period && kind_from_readmit(id, end, run_time) == headroom_Verdict_fits);
    }
    if (max_rounds < 1000) {
      in_doubt += kind == headroom_Verdict_undecided;
      continue;
    }

    for (uint64_t shorter = period; shorter < end; shorter++) {
      CHECK(kind_from_readmit(id, shorter, run_time) != headroom_Verdict_fits);
    }
    slowed += found.is_some && end > period;
    hopeless += !found.is_some && kind == headroom_Verdict_late;
  }
  CHECK(slowed > 500 && hopeless > 100 && in_doubt > 10);
}

static void try_on_a_full_set(void) {
  headroom_TaskSet_new(headroom_default_max_rounds, &set);
  headroom_Task task = {.period = 1000, .deadline = 1000, .run_time = 10};
  for (; task.id < headroom_max_tasks; task.id++, task.priority--) {
    CHECK(headroom_TaskSet_admit(&set, &task).kind == headroom_Verdict_fits);
  }

  // The others leave room for 37 jobs in 1000 ticks.
  headroom_TaskOrNone found = shortest_period(&set, 0, 1, 10);
  CHECK(found.is_some && found.value.period == 28);
}

int main(void) {
  try_a_faster_speed_loop();
  try_random_times();
  try_on_a_full_set();
}
