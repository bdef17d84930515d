// Proposes random tasks, and checks each of the library's answers against the simulated kernel.
#include <stdio.h>
#include <string.h>
#include "check.h"
#include "kernel.h"
#include "random.h"

enum { SETS = 1500, PROPOSALS_PER_SET = 10, TICKS = 1500 };

static headroom_Task random_task(uint32_t id) {
  // These all divide 120, so a run covers the whole pattern of releases many times.
  static const uint64_t periods[] = {8, 10, 12, 15, 20, 24, 30, 40, 60, 120};
  headroom_Task task = {.id = id};
  task.priority = (int32_t)random_below(8) - 4;
  task.period = periods[random_below(sizeof periods / sizeof *periods)];
  task.run_time = 1 + random_below(task.period / 3);
  task.jitter = random_below(2) ? 0 : random_below(task.period * 3 / 2);
  task.deadline = task.jitter + task.run_time + random_below(task.period * 4);
  for (int lock = 0; lock < headroom_max_locks; lock += 10) {
    if (random_below(3) == 0) task.lock_times.data[lock] = 1 + random_below(task.run_time);
  }
  return task;
}

// No run is worse than the prediction, and the worst run meets it to the tick.
static void check_admission(headroom_TaskSlice tasks, const headroom_Margins *margins) {
  int64_t responses[headroom_max_tasks];
  kernel_run_randomly(tasks, TICKS, responses);

  CHECK((size_t)margins->count == tasks.size);
  for (size_t at = 0; at < tasks.size; at++) {
    const headroom_Margin *margin = &margins->items.data[at];
    CHECK(margin->task == tasks.data[at].id);
    CHECK(margin->response_time <= tasks.data[at].deadline);
    CHECK(margin->spare_time == tasks.data[at].deadline - margin->response_time);
    CHECK((uint64_t)responses[at] <= margin->response_time);
    CHECK((uint64_t)kernel_run_against(tasks, at, TICKS) == margin->response_time);
  }
}

// The named task does miss a deadline, at the very tick that the explanation gives.
static void check_refusal(headroom_TaskSlice tasks, const headroom_Explanation *why) {
  size_t at = 0;
  while (at < tasks.size && tasks.data[at].id != why->task) at++;
  CHECK(at < tasks.size);
  CHECK((uint64_t)kernel_run_against(tasks, at, why->time_available) <= tasks.data[at].deadline);
  CHECK((uint64_t)kernel_run_against(tasks, at, why->time_available + 1) > tasks.data[at].deadline);

  uint64_t total = why->own_time + (why->blocker.is_some ? why->blocker.value.time : 0);
  for (int i = 0; i < why->preemptions.count; i++) total += why->preemptions.items.data[i].time;
  CHECK(total == why->time_needed && total > why->time_available);
}

int main(void) {
  static headroom_TaskSet set, before;
  int admitted = 0, refused = 0, blocked = 0, later_jobs = 0;
  for (int n = 0; n < SETS; n++) {
    headroom_TaskSet_new(headroom_default_max_rounds, &set);
    headroom_Task tasks[PROPOSALS_PER_SET];
    size_t count = 0;
    for (uint32_t id = 100; id < 100 + PROPOSALS_PER_SET; id++) {
      tasks[count] = random_task(id);
      headroom_TaskSlice proposed = {tasks, count + 1};
      before = set;
      headroom_Verdict verdict = headroom_TaskSet_admit(&set, &tasks[count]);
      if (verdict.kind == headroom_Verdict_fits) {
        check_admission(proposed, &verdict.fits);
        count++;
        admitted++;
      } else {
        CHECK(verdict.kind == headroom_Verdict_late);
        CHECK(memcmp(&before, &set, sizeof set) == 0);
        check_refusal(proposed, &verdict.late);
        refused++;
        blocked += verdict.late.blocker.is_some;
        later_jobs += verdict.late.job > 1;
      }
    }
  }

  printf("The kernel bore out %d admissions and %d refusals.\n", admitted, refused);
  printf("%d refusals involved a lock, and %d a job after the first.\n", blocked, later_jobs);
  CHECK(admitted > SETS && refused > SETS && blocked > SETS / 10 && later_jobs > SETS / 10);
}
