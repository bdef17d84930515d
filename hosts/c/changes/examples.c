#include "examples.h"
#include "../check.h"

static headroom_Task periodic(uint32_t id, int32_t priority, uint64_t period, uint64_t deadline,
                              uint64_t run_time) {
  return (headroom_Task){.id = id, .priority = priority, .period = period, .deadline = deadline,
                         .run_time = run_time};
}

static headroom_Task holding(headroom_Task task, int lock, uint64_t time) {
  task.lock_times.data[lock] = time;
  return task;
}

// Random runs are too gentle to find this. A task that holds one lock is preempted by one that
// takes another. The newcomer raises both ceilings, and has time to wait for only one of the holds.
static void join_during_two_holds(Mistake mistake, Tally *tally) {
  static Run run;
  Controller *c = boot(&run, mistake, false, tally);
  for (int n = 0; n < 2; n++) ask_to_admit(c, holding(periodic(n, n, 100, 100, 11), n, 10), n);
  run_until(&run, 2);

  ask_to_admit(c, holding(holding(periodic(2, 2, 100, 11, 1), 0, 1), 1, 1), 0);
  run_until(&run, TICKS);
  CHECK(c->kernel.count == 3);
}

// A fast task has built up a backlog behind a long job, and moves above it and the newcomer. The
// newcomer has time to wait for only one of its jobs.
static void switch_during_a_backlog(Mistake mistake, Tally *tally) {
  static Run run;
  Controller *c = boot(&run, mistake, false, tally);
  ask_to_admit(c, periodic(0, 2, 100, 100, 30), 0);
  ask_to_admit(c, periodic(1, 1, 10, 40, 3), 0);
  run_until(&run, 29);

  static const headroom_Move moves[] = {
    {.task = 0, .priority = 1}, {.task = 1, .priority = 3}, {.task = 2, .priority = 2},
  };
  int late_before = tally->late_ticks;
  ask_to_move(c, periodic(2, 2, 100, 4, 1), 0, (headroom_MoveSlice){moves, 3});
  run_until(&run, TICKS);
  CHECK(c->kernel.count == 3);
  CHECK(mistake != SWITCHES_PRIORITIES_WHILE_BUSY || tally->late_ticks > late_before);
}

// This is README.md's example. The second task fits beside the first one's old times, and beside its
// new ones, but has no room for nine jobs of the old and one of the new.
static void trade_times_during_a_job(Mistake mistake, Tally *tally) {
  static Run run;
  Controller *c = boot(&run, mistake, false, tally);
  ask_to_admit(c, periodic(0, 2, 10, 100, 5), 0);
  ask_to_admit(c, periodic(1, 1, 100, 100, 50), 0);
  run_until(&run, 90);

  int late_before = tally->late_ticks;
  ask_to_change(c, 0, (Times){100, 50});
  run_until(&run, TICKS);
  CHECK(c->kernel.tasks[0].period == 100 && c->kernel.tasks[0].run_time == 50);
  bool is_too_soon = mistake == TRADES_TIMES_AT_ONCE || mistake == READMITS_WHILE_BUSY;
  CHECK(!is_too_soon || tally->late_ticks > late_before);
}

static void check_promised(const Run *run, int count, const uint64_t responses[]) {
  CHECK(run->promised.count == count);
  for (int at = 0; at < count; at++) {
    CHECK(run->promised.items.data[at].response_time == responses[at]);
  }
}

// Task 1 only has room for more work once task 2 has gone, and taken the lock's high ceiling with it.
static void remove_while_a_newcomer_waits(Mistake mistake, Tally *tally) {
  static Run run;
  Controller *c = boot(&run, mistake, false, tally);
  ask_to_admit(c, holding(periodic(0, 1, 100, 100, 40), 0, 40), 0);
  ask_to_admit(c, periodic(1, 2, 100, 50, 5), 1);
  ask_to_admit(c, holding(periodic(2, 3, 100, 100, 1), 0, 1), 0);
  run_until(&run, 50);

  ask_to_admit(c, periodic(3, 0, 1000, 1000, 1), 200);
  ask_to_remove(c, 2);
  run_until(&run, 60);

  ask_to_change(c, 1, (Times){100, 30});
  run.longest_responses[1] = 0;
  run_until(&run, 2000);
  check_promised(&run, 3, (uint64_t[]){70, 30, 71});
  CHECK(mistake != NO_MISTAKE || run.longest_responses[1] == 30);
  CHECK(mistake != KEEPS_OLD_CEILINGS || run.longest_responses[1] == 69);
}

// A preempted task holds the lock. The first newcomer raises its ceiling, so the second doesn't.
static void admit_two_newcomers(Mistake mistake, Tally *tally) {
  static Run run;
  Controller *c = boot(&run, mistake, false, tally);
  ask_to_admit(c, holding(periodic(0, 1, 1000, 1000, 10), 0, 10), 0);
  ask_to_admit(c, periodic(1, 2, 1000, 1000, 100), 1);
  run_until(&run, 2);

  ask_to_admit(c, holding(periodic(2, 5, 1000, 1000, 1), 0, 1), 0);
  ask_to_admit(c, holding(periodic(3, 4, 1000, 12, 1), 0, 1), 0);
  run_until(&run, 3000);
  check_promised(&run, 4, (uint64_t[]){112, 112, 11, 12});
  CHECK(mistake != NO_MISTAKE || (0 < run.longest_responses[3] && run.longest_responses[3] <= 12));
  CHECK(mistake != STARTS_A_NEWCOMER_OUT_OF_TURN || run.longest_responses[3] == 109);
}

// The last task has no room for both the job of the one that left and the other's new run time.
static void ask_for_more_after_a_removal(Mistake mistake, Tally *tally) {
  static Run run;
  Controller *c = boot(&run, mistake, false, tally);
  ask_to_admit(c, periodic(0, 3, 100, 100, 40), 0);
  ask_to_admit(c, periodic(1, 2, 50, 50, 5), 0);
  ask_to_admit(c, periodic(2, 1, 100, 100, 50), 0);
  run_until(&run, 40);

  ask_to_remove(c, 0);
  ask_to_change(c, 1, (Times){50, 25});
  run_until(&run, TICKS);
  check_promised(&run, 2, (uint64_t[]){25, 100});
  CHECK(mistake != NO_MISTAKE || run.longest_responses[2] == 100);
  CHECK(mistake != READMITS_OUT_OF_TURN || run.longest_responses[2] == 145);
}

enum { WAYS_TO_ASK = 10 };

// These are for the two tasks below. Some are refused, or change nothing.
static void ask_in_one_way(Controller *c, int way) {
  static const Times times[] = {{10, 5}, {10, 6}, {10, 4}, {11, 5}, {20, 10}, {10, 0}};
  static const headroom_Move move = {.task = 1, .priority = 3};
  switch (way) {
  case 0: ask_to_remove(c, 0); break;
  case 1: ask_to_remove(c, 2); break;
  case 2: ask_to_admit(c, periodic(2, 0, 10, 100, 1), 0); break;
  case 3: ask_to_move(c, periodic(2, 2, 10, 100, 5), 0, (headroom_MoveSlice){&move, 1}); break;
  default: ask_to_change(c, 1, times[way - 4]); break;
  }
}

// Two tasks need the whole processor, and jitter leaves them a backlog that never clears. So a wait
// for an idle moment only ends if the request has made room. This tries any three requests in a row.
void ask_of_a_processor_that_is_never_idle(Tally *tally) {
  static Run run, full;
  Controller *c = boot(&run, NO_MISTAKE, false, tally);
  for (int n = 0; n < 2; n++) {
    headroom_Task task = periodic(n, 2 - n, 10, 100, 5);
    task.jitter = 8;
    ask_to_admit(c, task, 0);
  }
  pursue_requests(&run);
  CHECK(c->kernel.count == 2);
  for (int n = 0; n < 2; n++) c->kernel.jobs[n].ready_at = 8;
  while (c->kernel.now < TICKS) {
    tick(&run);
    CHECK(c->kernel.now <= 8 || !kernel_is_idle(&c->kernel));
  }

  full = run;
  for (int ways = 0; ways < WAYS_TO_ASK * WAYS_TO_ASK * WAYS_TO_ASK; ways++) {
    run = full;
    for (int n = 0, rest = ways; n < 3; n++, rest /= WAYS_TO_ASK) {
      ask_in_one_way(c, rest % WAYS_TO_ASK);
    }
    finish_requests(&run);
    run_until(&run, c->kernel.now + TICKS);
  }
}

void run_the_examples(Mistake mistake, bool changes_times, Tally *tally) {
  join_during_two_holds(mistake, tally);
  switch_during_a_backlog(mistake, tally);
  admit_two_newcomers(mistake, tally);
  if (!changes_times) return;

  trade_times_during_a_job(mistake, tally);
  remove_while_a_newcomer_waits(mistake, tally);
  ask_for_more_after_a_removal(mistake, tally);
}
