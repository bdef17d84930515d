// Gives the built library the largest sets and the most hostile numbers that it can be given.
#include <string.h>
#include <time.h>
#include "check.h"
#include "kernel.h"

// README.md tells a kernel how much stack to leave.
_Static_assert(headroom_stet_own_stack <= 4096, "the library's frames have grown");
_Static_assert(sizeof(headroom_Verdict) <= 1640, "a verdict has grown");

static headroom_TaskSet set, before;

static void print_time(const char *what, clock_t start) {
  printf("%-44s %8.2f ms\n", what, 1000.0 * (clock() - start) / CLOCKS_PER_SEC);
}

static void admit(const headroom_Task *task) {
  CHECK(headroom_TaskSet_admit(&set, task).kind == headroom_Verdict_fits);
}

// A full set, in which every task takes every lock, and that needs 90% of the processor.
static void time_a_full_set(void) {
  headroom_TaskSet_new(headroom_default_max_rounds, &set);
  for (int n = 0; n < headroom_max_tasks; n++) {
    uint64_t period = 1000 + 250 * n * n;
    headroom_Task task = {.id = n, .priority = -n, .period = period, .deadline = 2 * period,
                          .run_time = period * 9 / 10 / headroom_max_tasks, .jitter = 50};
    for (int lock = 0; lock < headroom_max_locks; lock++) task.lock_times.data[lock] = 10;
    clock_t start = clock();
    admit(&task);
    if (n == headroom_max_tasks - 1) print_time("Admitting the last task of a full set", start);
  }
}

// Every round is used, each with two passes over a full set and divisions of more than 64 bits.
static void time_the_slowest_refusal(void) {
  headroom_TaskSet_new(headroom_default_max_rounds, &set);
  uint64_t period = UINT64_MAX / 4;
  for (int n = 1; n < headroom_max_tasks; n++) {
    admit(&(headroom_Task){.id = n, .priority = n, .period = period - n, .deadline = period,
                           .run_time = period / headroom_max_tasks});
  }

  headroom_Task last = {.period = period, .deadline = UINT64_MAX,
                        .run_time = period / headroom_max_tasks + 1000};
  clock_t start = clock();
  CHECK(headroom_TaskSet_admit(&set, &last).kind == headroom_Verdict_overloaded);
  print_time("Refusing a task after using up every round", start);

  start = clock();
  headroom_TaskOrNone slower = headroom_TaskSet_suggest_period(&set, &last, false);
  print_time("Suggesting a period for that task", start);
  CHECK(slower.is_some);
  admit(&slower.value);
}

static uint64_t hostile_number(void) {
  static const uint64_t edges[] = {0, 2, 1000, 1ull << 32, 1ull << 62, 1ull << 63, UINT64_MAX};
  return edges[random_below(sizeof edges / sizeof *edges)] + random_below(3) - 1;
}

static void propose_hostile_numbers(void) {
  int seen[headroom_Verdict_full + 1] = {0};
  for (int n = 0; n < 200000; n++) {
    if (n % 200 == 0) headroom_TaskSet_new(500, &set);
    headroom_Task task = {.id = random_below(32), .priority = (int32_t)hostile_number()};
    task.period = hostile_number();
    task.deadline = hostile_number();
    task.run_time = hostile_number();
    task.jitter = hostile_number();
    if (random_below(2)) task.lock_times.data[random_below(2)] = hostile_number();

    before = set;
    headroom_Verdict verdict = headroom_TaskSet_admit(&set, &task);
    seen[verdict.kind]++;
    if (verdict.kind != headroom_Verdict_fits) {
      if (n % 50 == 0) headroom_TaskSet_suggest_period(&set, &task, random_below(2));
      CHECK(memcmp(&before, &set, sizeof set) == 0);
      continue;
    }

    // Whatever else happens, a job may have to wait for one job of each task that's as urgent.
    headroom_TaskSlice tasks = headroom_TaskSet_tasks(&set);
    for (size_t at = 0; at < tasks.size; at++) {
      unsigned __int128 least = tasks.data[at].jitter;
      for (size_t other = 0; other < tasks.size; other++) {
        if (tasks.data[other].priority >= tasks.data[at].priority) {
          least += tasks.data[other].run_time;
        }
      }
      uint64_t response = verdict.fits.items.data[at].response_time;
      CHECK(least <= response && response <= tasks.data[at].deadline);
    }
  }
  for (int kind = 0; kind < headroom_Verdict_full; kind++) CHECK(seen[kind] > 0);
}

int main(void) {
  time_a_full_set();
  time_the_slowest_refusal();
  propose_hostile_numbers();
}
