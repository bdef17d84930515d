// Gives the built library the largest sets and the most hostile numbers that it can be given.
#include <string.h>
#include <time.h>
#include "check.h"
#include "headroom.h"
#include "random.h"

static headroom_TaskSet set, before;

static void print_time(const char *what, clock_t start) {
  printf("%-44s %8.2f ms\n", what, 1000.0 * (clock() - start) / CLOCKS_PER_SEC);
}

static void admit(const headroom_Task *task) {
  CHECK(headroom_TaskSet_admit(&set, task).kind == headroom_Verdict_fits);
}

// A full set, in which every task takes every lock, and that needs 90% of the processor.
static void time_a_full_set(void) {
  headroom_TaskSet_new(headroom_default_max_rounds, &set);
  for (int n = 0; n < headroom_max_tasks; n++) {
    uint64_t period = 1000 + 250 * n * n;
    headroom_Task task = {.id = n, .priority = -n, .period = period, .deadline = 2 * period,
                          .run_time = period * 9 / 10 / headroom_max_tasks, .jitter = 50};
    for (int lock = 0; lock < headroom_max_locks; lock++) task.lock_times.data[lock] = 10;
    clock_t start = clock();
    admit(&task);
    if (n == headroom_max_tasks - 1) print_time("Admitting the last task of a full set", start);
  }

  clock_t start = clock();
  CHECK(headroom_TaskSet_readmit(&set, 0, 2000, 30).kind == headroom_Verdict_fits);
  print_time("Changing the times of a task in that set", start);
}

// Every round is used, each with two passes over a full set and divisions of more than 64 bits.
static void time_the_slowest_refusal(void) {
  headroom_TaskSet_new(headroom_default_max_rounds, &set);
  uint64_t period = UINT64_MAX / 4;
  for (int n = 1; n < headroom_max_tasks; n++) {
    admit(&(headroom_Task){.id = n, .priority = n, .period = period - n, .deadline = period,
                           .run_time = period / headroom_max_tasks});
  }

  headroom_Task last = {.period = period, .deadline = UINT64_MAX,
                        .run_time = period / headroom_max_tasks + 1000};
  clock_t start = clock();
  CHECK(headroom_TaskSet_admit(&set, &last).kind == headroom_Verdict_overloaded);
  print_time("Refusing a task after using up every round", start);

  start = clock();
  headroom_TaskOrNone slower = headroom_TaskSet_suggest_period(&set, &last, false);
  print_time("Suggesting a period for that task", start);
  CHECK(slower.is_some);
  admit(&slower.value);

  before = set;
  start = clock();
  headroom_Verdict verdict = headroom_TaskSet_readmit(&set, last.id, last.period, last.run_time);
  print_time("Refusing to change it back to its own period", start);
  CHECK(verdict.kind == headroom_Verdict_overloaded && memcmp(&before, &set, sizeof set) == 0);
}

static headroom_Plan plan_freely(const headroom_Task *task, headroom_U32Slice pinned) {
  return headroom_TaskSet_plan(&set, task, INT32_MIN, INT32_MAX, pinned);
}

static void admit_as_planned(const headroom_Task *task, const headroom_Ranking *ranking) {
  headroom_MoveSlice moves = {ranking->moves.data, ranking->margins.count};
  headroom_Verdict verdict = headroom_TaskSet_admit_with_moves(&set, task, moves);
  CHECK(verdict.kind == headroom_Verdict_fits && verdict.fits.count == ranking->margins.count);
  for (size_t at = 0; at < moves.size; at++) {
    uint64_t response_time = ranking->margins.items.data[at].response_time;
    CHECK(verdict.fits.items.data[at].response_time == response_time);
    CHECK(headroom_TaskSet_tasks(&set).data[at].priority == moves.data[at].priority);
  }
}

// Each task needs a level of its own, and the newcomer is pinned far below the others, who all have
// to get under it.
static void time_a_plan_that_moves_everyone(void) {
  headroom_TaskSet_new(headroom_default_max_rounds, &set);
  headroom_Task task = {.period = 1000, .run_time = 10};
  for (int n = 1; n < headroom_max_tasks; n++) {
    task.id = n;
    task.priority = INT32_MAX - n;
    task.deadline = 10 * (n + 1);
    admit(&task);
  }

  task.id = 0;
  task.priority = INT32_MIN + headroom_max_tasks - 1;
  task.deadline = 10;
  clock_t start = clock();
  headroom_Plan plan = plan_freely(&task, (headroom_U32Slice){&task.id, 1});
  print_time("Planning to move every task of a full set", start);
  CHECK(plan.kind == headroom_Plan_found && !plan.found.is_cut_short);
  for (int n = 1; n < headroom_max_tasks; n++) {
    CHECK(plan.found.moves.data[n - 1].priority == task.priority - n);
  }
  admit_as_planned(&task, &plan.found);
}

// The processor is all but full, so every look at a task uses all the rounds that it may.
static void time_the_slowest_plan(void) {
  headroom_TaskSet_new(headroom_default_max_rounds, &set);
  uint64_t period = UINT64_MAX / 4;
  headroom_Task task = {.deadline = UINT64_MAX, .run_time = (period - 40000) / headroom_max_tasks};
  for (int n = 0; n < headroom_max_tasks; n++) {
    task.id = n;
    task.period = period - 1000 * n;
    if (n < headroom_max_tasks - 1) admit(&task);
  }

  clock_t start = clock();
  CHECK(plan_freely(&task, (headroom_U32Slice){0}).kind == headroom_Plan_cut_short);
  print_time("Planning until every round is used up", start);
}

// Only the start of a list can be good, so its length doesn't matter.
static void time_a_long_list(void) {
  static uint32_t ids[1000000];
  for (size_t at = 0; at < sizeof ids / sizeof *ids; at++) ids[at] = at % headroom_max_tasks;
  headroom_TaskSet_new(headroom_default_max_rounds, &set);
  headroom_Task task = {.period = 1000, .deadline = 1000, .run_time = 1};
  for (; task.id < headroom_max_tasks - 1; task.id++) admit(&task);

  clock_t start = clock();
  headroom_Plan plan = plan_freely(&task, (headroom_U32Slice){ids, sizeof ids / sizeof *ids});
  print_time("Refusing a million pins", start);
  CHECK(plan.kind == headroom_Plan_refused && plan.refused.kind == headroom_Verdict_repeated_id);
  CHECK(plan.refused.repeated_id == 0);
}

static uint64_t hostile_number(void) {
  static const uint64_t edges[] = {0, 2, 1000, 1ull << 32, 1ull << 62, 1ull << 63, UINT64_MAX};
  return edges[random_below(sizeof edges / sizeof *edges)] + random_below(3) - 1;
}

static headroom_Task hostile_task(void) {
  headroom_Task task = {.id = random_below(32), .priority = (int32_t)hostile_number()};
  task.period = hostile_number();
  task.deadline = hostile_number();
  task.run_time = hostile_number();
  task.jitter = hostile_number();
  if (random_below(2)) task.lock_times.data[random_below(2)] = hostile_number();
  return task;
}

// Whatever else happens, a job may have to wait for one job of each task that's as urgent.
static void check_least_responses(const headroom_Margins *margins) {
  headroom_TaskSlice tasks = headroom_TaskSet_tasks(&set);
  for (size_t at = 0; at < tasks.size; at++) {
    unsigned __int128 least = tasks.data[at].jitter;
    for (size_t other = 0; other < tasks.size; other++) {
      if (tasks.data[other].priority >= tasks.data[at].priority) {
        least += tasks.data[other].run_time;
      }
    }
    uint64_t response = margins->items.data[at].response_time;
    CHECK(least <= response && response <= tasks.data[at].deadline);
  }
}

static void propose_hostile_numbers(void) {
  int seen[headroom_Verdict_full + 1] = {0};
  for (int n = 0; n < 200000; n++) {
    if (n % 200 == 0) headroom_TaskSet_new(500, &set);
    headroom_Task task = hostile_task();
    before = set;
    headroom_Verdict verdict = headroom_TaskSet_admit(&set, &task);
    seen[verdict.kind]++;
    if (verdict.kind != headroom_Verdict_fits) {
      if (n % 50 == 0) headroom_TaskSet_suggest_period(&set, &task, random_below(2));
      CHECK(memcmp(&before, &set, sizeof set) == 0);
      continue;
    }

    check_least_responses(&verdict.fits);
  }
  for (int kind = 0; kind < headroom_Verdict_full; kind++) CHECK(seen[kind] > 0);
}

static void readmit_with_hostile_numbers(void) {
  int seen[headroom_Verdict_repeated_id + 1] = {0};
  for (int n = 0; n < 200000; n++) {
    if (n % 200 == 0) headroom_TaskSet_new(500, &set);
    headroom_Task task = hostile_task();
    headroom_TaskSet_admit(&set, &task);

    before = set;
    uint64_t period = hostile_number(), run_time = hostile_number();
    headroom_Verdict verdict = headroom_TaskSet_readmit(&set, task.id, period, run_time);
    seen[verdict.kind]++;
    if (verdict.kind == headroom_Verdict_fits) check_least_responses(&verdict.fits);
    else CHECK(memcmp(&before, &set, sizeof set) == 0);
  }
  for (int kind = 0; kind <= headroom_Verdict_repeated_id; kind++) {
    bool can_be_given = kind <= headroom_Verdict_invalid || kind == headroom_Verdict_unknown_id;
    CHECK((seen[kind] > 0) == can_be_given);
  }
}

static int32_t hostile_priority(void) {
  static const int32_t edges[] = {INT32_MIN + 1, 0, INT32_MAX - 1};
  return edges[random_below(3)] + ((int32_t)random_below(3) - 1);
}

static void plan_with_hostile_numbers(void) {
  int seen[headroom_Plan_refused + 1] = {0}, moved = 0;
  for (int n = 0; n < 200000; n++) {
    if (n % 200 == 0) headroom_TaskSet_new(500, &set);
    headroom_Task task = hostile_task();
    task.priority = hostile_priority();
    int32_t lowest = hostile_priority(), highest = hostile_priority();

    before = set;
    headroom_U32Slice no_pins = {0};
    headroom_Plan plan = headroom_TaskSet_plan(&set, &task, lowest, highest, no_pins);
    CHECK(memcmp(&before, &set, sizeof set) == 0);
    seen[plan.kind]++;
    if (plan.kind != headroom_Plan_found) continue;

    headroom_TaskSlice tasks = headroom_TaskSet_tasks(&before);
    for (size_t at = 0; at <= tasks.size; at++) {
      int32_t own = at < tasks.size ? tasks.data[at].priority : task.priority;
      int32_t planned = plan.found.moves.data[at].priority;
      if (planned == own) continue;
      CHECK(lowest <= own && own <= highest && lowest <= planned && planned <= highest);
      moved++;
    }
    admit_as_planned(&task, &plan.found);
  }
  for (int kind = 0; kind <= headroom_Plan_refused; kind++) CHECK(seen[kind] > 0);
  CHECK(moved > 100);
}

int main(void) {
  time_a_full_set();
  time_the_slowest_refusal();
  time_a_plan_that_moves_everyone();
  time_the_slowest_plan();
  time_a_long_list();
  propose_hostile_numbers();
  plan_with_hostile_numbers();
  readmit_with_hostile_numbers();
}
