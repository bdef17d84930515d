// Admits, moves, retimes and removes tasks while others are running, as README.md tells a kernel to,
// and checks at every tick that each job keeps within the response time that README.md promises it.
// Then it leaves out each piece of that advice in turn, to show that it's needed, and that these
// runs can tell.
#include "changes/run.h"
#include "check.h"
#include "random.h"

enum { RUNS = 6000, LOCKS = 3, PRIORITIES = 6 };

static headroom_Task random_task(uint32_t id) {
  headroom_Task task = {.id = id, .priority = (int32_t)random_below(PRIORITIES)};
  task.period = 6 + random_below(50);
  task.run_time = 1 + random_below(task.period / 3);
  task.jitter = random_below(2) ? 0 : random_below(task.period * 3 / 2);
  task.deadline = task.jitter + task.run_time + random_below(task.period * 2);
  for (int lock = 0; lock < LOCKS; lock++) {
    uint64_t time = task.run_time - random_below(task.run_time) / 2;
    if (random_below(2)) task.lock_times.data[lock] = time;
  }
  return task;
}

// Follows a plan, or now and then changes one priority in it, as an engineer might.
static void make_room(Controller *c, headroom_Task task, int64_t earliest_start) {
  headroom_U32Slice pinned = {&task.id, random_below(2)};
  headroom_Plan plan = headroom_TaskSet_plan(&c->set, &task, 0, PRIORITIES - 1, pinned);
  if (plan.kind != headroom_Plan_found) return;

  headroom_Move *moves = plan.found.moves.data;
  size_t count = plan.found.margins.count;
  if (random_below(2)) task.deadline -= plan.found.margins.items.data[count - 1].spare_time;
  if (random_below(4) == 0) moves[random_below(count)].priority = random_below(PRIORITIES);
  ask_to_move(c, task, earliest_start, (headroom_MoveSlice){moves, count});
}

static void propose_a_task(Run *run) {
  Controller *c = &run->controller;
  headroom_Task task = random_task(run->next_id++);
  int64_t earliest_start = random_below(4) ? 0 : c->kernel.now + random_below(200);
  headroom_Verdict verdict = headroom_TaskSet_check(&c->set, &task);
  if (verdict.kind != headroom_Verdict_fits) {
    // Plans are slow, so the mistakes that have nothing to do with them go without.
    if (conduct_of[run->mistake].need == PLANS) make_room(c, task, earliest_start);
    return;
  }

  // Half of the newcomers get no spare time, so that any slip makes them late.
  if (random_below(2)) task.deadline -= verdict.fits.items.data[verdict.fits.count - 1].spare_time;
  ask_to_admit(c, task, earliest_start);
}

// This may be a newcomer that has yet to start, or a task that's already leaving or changing.
static const headroom_Task *any_admitted_task(const Controller *c) {
  headroom_TaskSlice tasks = headroom_TaskSet_tasks(&c->set);
  return &tasks.data[random_below(tasks.size)];
}

// Each time may stay as it is, and some run times are flawed.
static void choose_a_change(Controller *c) {
  const headroom_Task *task = any_admitted_task(c);
  Times wanted = {task->period, task->run_time};
  if (random_below(4)) wanted.period = 6 + random_below(50);
  if (random_below(4)) wanted.run_time = 1 + random_below(wanted.period / 2);
  ask_to_change(c, task->id, wanted);
}

static void ask_at_random(Run *run, bool changes_times) {
  Controller *c = &run->controller;
  size_t admitted = headroom_TaskSet_tasks(&c->set).size;
  while (c->request_count < MAX_REQUESTS && random_below(3) == 0) {
    uint64_t choice = random_below(16);
    if (choice < 10) propose_a_task(run);
    else if (choice == 10 && admitted >= 2) ask_to_remove(c, any_admitted_task(c)->id);
    else if (changes_times && admitted >= 1) choose_a_change(c);
  }
}

// In half of the runs every job takes all of its time, and in half the kernel dawdles.
static void run_randomly(Mistake mistake, bool changes_times, Tally *tally) {
  static Run run;
  Controller *c = boot(&run, mistake, random_below(2), tally);
  c->kernel.victim = random_below(3);
  if (random_below(2)) run.slowness = 2 + random_below(10);
  while (c->kernel.now < TICKS) {
    ask_at_random(&run, changes_times);
    tick(&run);
  }

  // Jobs that found their locks held, which takes a mistake, may be deadlocked.
  if (!c->kernel.has_clashed) finish_requests(&run);
}

static headroom_Task periodic(uint32_t id, int32_t priority, uint64_t period, uint64_t deadline,
                              uint64_t run_time) {
  return (headroom_Task){.id = id, .priority = priority, .period = period, .deadline = deadline,
                         .run_time = run_time};
}

static headroom_Task holding(headroom_Task task, int lock, uint64_t time) {
  task.lock_times.data[lock] = time;
  return task;
}

// Random runs are too gentle to find this. A task that holds one lock is preempted by one that
// takes another. The newcomer raises both ceilings, and has time to wait for only one of the holds.
static void join_during_two_holds(Mistake mistake, Tally *tally) {
  static Run run;
  Controller *c = boot(&run, mistake, false, tally);
  for (int n = 0; n < 2; n++) ask_to_admit(c, holding(periodic(n, n, 100, 100, 11), n, 10), n);
  run_until(&run, 2);

  ask_to_admit(c, holding(holding(periodic(2, 2, 100, 11, 1), 0, 1), 1, 1), 0);
  run_until(&run, TICKS);
  CHECK(c->kernel.count == 3);
}

// A fast task has built up a backlog behind a long job, and moves above it and the newcomer. The
// newcomer has time to wait for only one of its jobs.
static void switch_during_a_backlog(Mistake mistake, Tally *tally) {
  static Run run;
  Controller *c = boot(&run, mistake, false, tally);
  ask_to_admit(c, periodic(0, 2, 100, 100, 30), 0);
  ask_to_admit(c, periodic(1, 1, 10, 40, 3), 0);
  run_until(&run, 29);

  static const headroom_Move moves[] = {
    {.task = 0, .priority = 1}, {.task = 1, .priority = 3}, {.task = 2, .priority = 2},
  };
  int late_before = tally->late_ticks;
  ask_to_move(c, periodic(2, 2, 100, 4, 1), 0, (headroom_MoveSlice){moves, 3});
  run_until(&run, TICKS);
  CHECK(c->kernel.count == 3);
  CHECK(mistake != SWITCHES_PRIORITIES_WHILE_BUSY || tally->late_ticks > late_before);
}

// This is README.md's example. The second task fits beside the first one's old times, and beside its
// new ones, but has no room for nine jobs of the old and one of the new.
static void trade_times_during_a_job(Mistake mistake, Tally *tally) {
  static Run run;
  Controller *c = boot(&run, mistake, false, tally);
  ask_to_admit(c, periodic(0, 2, 10, 100, 5), 0);
  ask_to_admit(c, periodic(1, 1, 100, 100, 50), 0);
  run_until(&run, 90);

  int late_before = tally->late_ticks;
  ask_to_change(c, 0, (Times){100, 50});
  run_until(&run, TICKS);
  CHECK(c->kernel.tasks[0].period == 100 && c->kernel.tasks[0].run_time == 50);
  bool is_too_soon = mistake == TRADES_TIMES_AT_ONCE || mistake == READMITS_WHILE_BUSY;
  CHECK(!is_too_soon || tally->late_ticks > late_before);
}

static void check_promised(const Run *run, int count, const uint64_t responses[]) {
  CHECK(run->promised.count == count);
  for (int at = 0; at < count; at++) {
    CHECK(run->promised.items.data[at].response_time == responses[at]);
  }
}

// Task 1 only has room for more work once task 2 has gone, and taken the lock's high ceiling with it.
static void remove_while_a_newcomer_waits(Mistake mistake, Tally *tally) {
  static Run run;
  Controller *c = boot(&run, mistake, false, tally);
  ask_to_admit(c, holding(periodic(0, 1, 100, 100, 40), 0, 40), 0);
  ask_to_admit(c, periodic(1, 2, 100, 50, 5), 1);
  ask_to_admit(c, holding(periodic(2, 3, 100, 100, 1), 0, 1), 0);
  run_until(&run, 50);

  ask_to_admit(c, periodic(3, 0, 1000, 1000, 1), 200);
  ask_to_remove(c, 2);
  run_until(&run, 60);

  ask_to_change(c, 1, (Times){100, 30});
  run.longest_responses[1] = 0;
  run_until(&run, 2000);
  check_promised(&run, 3, (uint64_t[]){70, 30, 71});
  CHECK(mistake != NO_MISTAKE || run.longest_responses[1] == 30);
  CHECK(mistake != KEEPS_OLD_CEILINGS || run.longest_responses[1] == 69);
}

// A preempted task holds the lock. The first newcomer raises its ceiling, so the second doesn't.
static void admit_two_newcomers(Mistake mistake, Tally *tally) {
  static Run run;
  Controller *c = boot(&run, mistake, false, tally);
  ask_to_admit(c, holding(periodic(0, 1, 1000, 1000, 10), 0, 10), 0);
  ask_to_admit(c, periodic(1, 2, 1000, 1000, 100), 1);
  run_until(&run, 2);

  ask_to_admit(c, holding(periodic(2, 5, 1000, 1000, 1), 0, 1), 0);
  ask_to_admit(c, holding(periodic(3, 4, 1000, 12, 1), 0, 1), 0);
  run_until(&run, 3000);
  check_promised(&run, 4, (uint64_t[]){112, 112, 11, 12});
  CHECK(mistake != NO_MISTAKE || (0 < run.longest_responses[3] && run.longest_responses[3] <= 12));
  CHECK(mistake != STARTS_A_NEWCOMER_OUT_OF_TURN || run.longest_responses[3] == 109);
}

// The last task has no room for both the job of the one that left and the other's new run time.
static void ask_for_more_after_a_removal(Mistake mistake, Tally *tally) {
  static Run run;
  Controller *c = boot(&run, mistake, false, tally);
  ask_to_admit(c, periodic(0, 3, 100, 100, 40), 0);
  ask_to_admit(c, periodic(1, 2, 50, 50, 5), 0);
  ask_to_admit(c, periodic(2, 1, 100, 100, 50), 0);
  run_until(&run, 40);

  ask_to_remove(c, 0);
  ask_to_change(c, 1, (Times){50, 25});
  run_until(&run, TICKS);
  check_promised(&run, 2, (uint64_t[]){25, 100});
  CHECK(mistake != NO_MISTAKE || run.longest_responses[2] == 100);
  CHECK(mistake != READMITS_OUT_OF_TURN || run.longest_responses[2] == 145);
}

enum { WAYS_TO_ASK = 10 };

// These are for the two tasks below. Some are refused, or change nothing.
static void ask_in_one_way(Controller *c, int way) {
  static const Times times[] = {{10, 5}, {10, 6}, {10, 4}, {11, 5}, {20, 10}, {10, 0}};
  static const headroom_Move move = {.task = 1, .priority = 3};
  switch (way) {
  case 0: ask_to_remove(c, 0); break;
  case 1: ask_to_remove(c, 2); break;
  case 2: ask_to_admit(c, periodic(2, 0, 10, 100, 1), 0); break;
  case 3: ask_to_move(c, periodic(2, 2, 10, 100, 5), 0, (headroom_MoveSlice){&move, 1}); break;
  default: ask_to_change(c, 1, times[way - 4]); break;
  }
}

// Two tasks need the whole processor, and jitter leaves them a backlog that never clears. So a wait
// for an idle moment only ends if the request has made room. This tries any three requests in a row.
static void ask_of_a_processor_that_is_never_idle(Tally *tally) {
  static Run run, full;
  Controller *c = boot(&run, NO_MISTAKE, false, tally);
  for (int n = 0; n < 2; n++) {
    headroom_Task task = periodic(n, 2 - n, 10, 100, 5);
    task.jitter = 8;
    ask_to_admit(c, task, 0);
  }
  pursue_requests(&run);
  CHECK(c->kernel.count == 2);
  for (int n = 0; n < 2; n++) c->kernel.jobs[n].ready_at = 8;
  while (c->kernel.now < TICKS) {
    tick(&run);
    CHECK(c->kernel.now <= 8 || !kernel_is_idle(&c->kernel));
  }

  full = run;
  for (int ways = 0; ways < WAYS_TO_ASK * WAYS_TO_ASK * WAYS_TO_ASK; ways++) {
    run = full;
    for (int n = 0, rest = ways; n < 3; n++, rest /= WAYS_TO_ASK) {
      ask_in_one_way(c, rest % WAYS_TO_ASK);
    }
    finish_requests(&run);
    run_until(&run, c->kernel.now + TICKS);
  }
}

static void run_the_examples(Mistake mistake, bool changes_times, Tally *tally) {
  join_during_two_holds(mistake, tally);
  switch_during_a_backlog(mistake, tally);
  admit_two_newcomers(mistake, tally);
  if (!changes_times) return;

  trade_times_during_a_job(mistake, tally);
  remove_while_a_newcomer_waits(mistake, tally);
  ask_for_more_after_a_removal(mistake, tally);
}

static Tally follow_the_advice(bool changes_times) {
  Tally tally = {0};
  run_the_examples(NO_MISTAKE, changes_times, &tally);
  if (changes_times) ask_of_a_processor_that_is_never_idle(&tally);
  for (int run = 0; run < RUNS; run++) run_randomly(NO_MISTAKE, changes_times, &tally);
  printf("%-50s %5d ticks past a deadline\n", conduct_of[NO_MISTAKE].description, tally.late_ticks);
  return tally;
}

// A mistake has to miss a deadline. The random runs have to notice it too, without the examples.
static void check_that_it_hurts(Mistake mistake, bool changes_times) {
  Tally examples = {0}, drawn = {0};
  run_the_examples(mistake, changes_times, &examples);
  for (int runs = 1;; runs++) {
    CHECK(runs <= RUNS);
    run_randomly(mistake, changes_times, &drawn);
    bool is_noticed = drawn.broken_promises > 0 || drawn.clashes > 0 ||
                      mistake == RAISES_A_CEILING_DURING_A_HOLD;  // See join_during_two_holds.
    if (is_noticed && examples.late_ticks + drawn.late_ticks > 0) {
      printf("%-50s misses a deadline (%d runs)\n", conduct_of[mistake].description, runs);
      return;
    }
  }
}

static void check_each_mistake(bool changes_times) {
  for (Mistake mistake = 0; mistake < MISTAKES; mistake++) {
    bool is_about_times = conduct_of[mistake].need == CHANGES_OF_TIMES;
    if (mistake != NO_MISTAKE && is_about_times == changes_times) {
      check_that_it_hurts(mistake, changes_times);
    }
  }
}

static void check_advice_at_fixed_times(void) {
  Tally good = follow_the_advice(false);
  printf("  in %d admissions, %d of them to a busy processor, and %d removals\n", good.admissions,
         good.busy_admissions, good.removals);
  printf("  with %d switches of priorities, %d of which had to wait\n", good.switches,
         good.put_off_switches);
  CHECK(good.broken_promises == 0 && good.late_ticks == 0 && good.clashes == 0);
  CHECK(good.busy_admissions > RUNS && good.put_off_starts > RUNS / 10 && good.removals > RUNS);
  CHECK(good.exact_responses > RUNS);
  CHECK(good.put_off_switches > RUNS / 2 && good.calls_before_a_start > RUNS);

  // The new figures don't hold until the switch.
  CHECK(good.early_figures_broken > 0);

  check_each_mistake(false);
}

static void check_advice_on_changing_times(void) {
  Tally good = follow_the_advice(true);
  printf("  in %d changes of times, %d of them on a busy processor, and %d that were refused\n",
         good.readmissions, good.busy_readmissions, good.refused_readmissions);
  CHECK(good.broken_promises == 0 && good.late_ticks == 0 && good.clashes == 0);
  CHECK(good.busy_readmissions > RUNS && good.refused_readmissions > RUNS);
  CHECK(good.exact_responses > RUNS && good.switches > RUNS && good.removals > RUNS);
  for (int n = 0; n < KINDS * KINDS * KINDS; n++) {
    CHECK(good.orders[n / KINDS / KINDS][n / KINDS % KINDS][n % KINDS] >= 100);
  }

  check_each_mistake(true);
}

int main(void) {
  check_advice_at_fixed_times();
  check_advice_on_changing_times();
}
