// Admits, moves, retimes and removes tasks while others are running, as README.md tells a kernel to,
// and checks at every tick that each job keeps within the response time that README.md promises it.
// Then it leaves out each piece of that advice in turn, to show that it's needed, and that these
// runs can tell.
#include <string.h>
#include "check.h"
#include "kernel.h"

enum { RUNS = 6000, TICKS = 300, LOCKS = 3, PRIORITIES = 6 };

typedef enum {
  NO_MISTAKE,
  LETS_A_HOLDER_LOSE_A_TIE,
  RAISES_A_CEILING_DURING_A_HOLD,
  STARTS_THE_PERIOD_AT_ADMISSION,
  REMOVES_BEFORE_THE_LAST_JOB,
  KEEPS_OLD_CEILINGS,
  ADMITS_BEFORE_IDLING,
  SWITCHES_WHILE_BUSY,
  STARTS_THE_PERIOD_BEFORE_THE_SWITCH,
  TAKES_CEILINGS_BEFORE_THE_SWITCH,
  SWITCHES_WITHOUT_CEILINGS,
  TRADES_TIMES_AT_ONCE,
  LIGHTENS_AT_ONCE,
  WAITS_WITHOUT_EASING,
  OVERLOOKS_A_HELD_BACK_JOB,
  READMITS_BEFORE_IDLING,
  MISTAKES,
} Mistake;

static const char *const mistake_names[MISTAKES] = {
  "Following the advice",
  "Letting a job that holds a lock lose a tie",
  "Raising a ceiling while a lock is held",
  "Starting a period before its ceilings are raised",
  "Removing a task before its last job is done",
  "Leaving ceilings up after a removal",
  "Admitting after a removal without idling",
  "Switching priorities while busy, with no lock held",
  "Starting a period before the switch",
  "Taking the new ceilings before the switch",
  "Switching priorities but not ceilings",
  "Raising or lowering both times with no wait",
  "Readmitting a lighter task with no wait",
  "Waiting to readmit without easing the task",
  "Readmitting while jitter holds back an old job",
  "Readmitting after the old jobs without idling",
};

typedef struct {
  int admissions, busy_admissions, put_off_starts, removals, exact_responses;
  int switches, put_off_switches, removals_before_a_switch, early_figures_broken;
  int readmissions, busy_readmissions, refused_readmissions;
  int broken_promises, late_ticks, clashes;
} Tally;

// New times that the kernel has yet to ask for.
typedef struct {
  uint32_t id;
  Times old_times, new_times;
  int64_t wanted_at;
  bool has_old_work;  // Whether work from the old times has still to drain.
} Change;

// The part of a kernel that talks to the library. One task may be joining while another is leaving,
// and while one is changing its times.
typedef struct {
  Mistake mistake;
  Kernel kernel;
  headroom_TaskSet set;
  headroom_Margins promised;
  headroom_Margins promised_at_switch;
  uint32_t next_id;
  bool is_joining, owes_a_switch, is_leaving, owes_idle_time, was_busy;
  headroom_Task joiner;
  int64_t admitted_at;
  size_t leaver;
  int64_t last_period_by;  // The leaver starts no period after this.
  bool is_changing;
  Change change;
} Controller;

static headroom_Task random_task(uint32_t id) {
  headroom_Task task = {.id = id, .priority = (int32_t)random_below(PRIORITIES)};
  task.period = 6 + random_below(50);
  task.run_time = 1 + random_below(task.period / 3);
  task.jitter = random_below(2) ? 0 : random_below(task.period * 3 / 2);
  task.deadline = task.jitter + task.run_time + random_below(task.period * 2);
  for (int lock = 0; lock < LOCKS; lock++) {
    uint64_t time = task.run_time - random_below(task.run_time) / 2;
    if (random_below(2)) task.lock_times.data[lock] = time;
  }
  return task;
}

static void take_ceilings(Controller *c) {
  for (int lock = 0; lock < headroom_max_locks; lock++) {
    headroom_I32OrNone ceiling = headroom_TaskSet_ceiling(&c->set, lock);
    c->kernel.ceilings[lock] = ceiling.is_some ? ceiling.value : INT32_MIN;
  }
}

// The kernel can work the ceilings out for itself, and has to get the same ones.
static void check_ceilings(Controller *c) {
  int32_t taken[headroom_max_locks];
  memcpy(taken, c->kernel.ceilings, sizeof taken);
  kernel_reset_ceilings(&c->kernel);
  CHECK(memcmp(taken, c->kernel.ceilings, sizeof taken) == 0);
}

// Has the task that was just admitted wait to start.
static void await_start(Controller *c, headroom_Task task, Tally *tally) {
  c->is_joining = true;
  c->joiner = task;
  c->admitted_at = c->kernel.now;
  tally->admissions++;
  tally->busy_admissions += c->was_busy;
}

static void admit(Controller *c, headroom_Task task, Tally *tally) {
  headroom_Verdict verdict = headroom_TaskSet_admit(&c->set, &task);
  CHECK(verdict.kind == headroom_Verdict_fits);
  c->promised = verdict.fits;
  await_start(c, task, tally);
}

// The moves name every task, in order of admission.
static void admit_with_moves(Controller *c, headroom_Task task, headroom_MoveSlice moves,
                             Tally *tally) {
  headroom_TaskSlice tasks = headroom_TaskSet_tasks(&c->set);
  bool moves_others = false;
  for (size_t at = 0; at < tasks.size; at++) {
    moves_others |= moves.data[at].priority != tasks.data[at].priority;
  }

  headroom_Verdict verdict = headroom_TaskSet_admit_with_moves(&c->set, &task, moves);
  if (verdict.kind != headroom_Verdict_fits) return;

  c->owes_a_switch = moves_others;
  *(moves_others ? &c->promised_at_switch : &c->promised) = verdict.fits;
  task.priority = moves.data[tasks.size].priority;
  await_start(c, task, tally);
  if (moves_others && c->mistake == TAKES_CEILINGS_BEFORE_THE_SWITCH) take_ceilings(c);
}

// Follows a plan, or now and then changes one priority in it, as an engineer might.
static void make_room(Controller *c, headroom_Task task, Tally *tally) {
  headroom_U32Slice pinned = {&task.id, random_below(2)};
  headroom_Plan plan = headroom_TaskSet_plan(&c->set, &task, 0, PRIORITIES - 1, pinned);
  if (plan.kind != headroom_Plan_found) return;

  headroom_Move *moves = plan.found.moves.data;
  size_t count = plan.found.margins.count;
  if (random_below(2)) task.deadline -= plan.found.margins.items.data[count - 1].spare_time;
  if (random_below(4) == 0) moves[random_below(count)].priority = random_below(PRIORITIES);
  admit_with_moves(c, task, (headroom_MoveSlice){moves, count}, tally);
}

static void propose_a_task(Controller *c, Tally *tally) {
  if (c->is_joining || (c->owes_idle_time && c->mistake != ADMITS_BEFORE_IDLING)) return;

  headroom_Task task = random_task(c->next_id++);
  headroom_Verdict verdict = headroom_TaskSet_check(&c->set, &task);
  if (verdict.kind != headroom_Verdict_fits) {
    // Plans are slow, so the mistakes that have nothing to do with them go without.
    bool is_about_plans = SWITCHES_WHILE_BUSY <= c->mistake && c->mistake < TRADES_TIMES_AT_ONCE;
    if (c->mistake == NO_MISTAKE || is_about_plans) make_room(c, task, tally);
    return;
  }

  // Half of the newcomers get no spare time, so that any slip makes them late.
  if (random_below(2)) task.deadline -= verdict.fits.items.data[verdict.fits.count - 1].spare_time;
  admit(c, task, tally);
}

static void start_the_joiner(Controller *c, Tally *tally) {
  if (kernel_has_a_lock_held(&c->kernel) && c->mistake != RAISES_A_CEILING_DURING_A_HOLD) return;

  int64_t start = c->mistake == STARTS_THE_PERIOD_AT_ADMISSION ? c->admitted_at : c->kernel.now;
  kernel_start(&c->kernel, &c->joiner, start);
  if (c->mistake != KEEPS_OLD_CEILINGS) take_ceilings(c);
  c->is_joining = false;
  tally->put_off_starts += c->kernel.now > c->admitted_at;
}

// Changes every priority and ceiling at once, and starts the joiner.
static void switch_priorities(Controller *c, Tally *tally) {
  if (c->mistake == SWITCHES_WHILE_BUSY ? kernel_has_a_lock_held(&c->kernel)
                                        : !kernel_is_idle(&c->kernel)) {
    return;
  }

  headroom_TaskSlice tasks = headroom_TaskSet_tasks(&c->set);
  for (size_t at = 0; at < c->kernel.count; at++) {
    headroom_Task *running = &c->kernel.tasks[at];
    for (size_t listed = 0; listed < tasks.size; listed++) {
      if (tasks.data[listed].id == running->id) running->priority = tasks.data[listed].priority;
    }
  }

  bool is_early = c->mistake == STARTS_THE_PERIOD_BEFORE_THE_SWITCH;
  kernel_start(&c->kernel, &c->joiner, is_early ? c->admitted_at : c->kernel.now);
  if (c->mistake != SWITCHES_WITHOUT_CEILINGS) take_ceilings(c);
  c->promised = c->promised_at_switch;
  c->is_joining = c->owes_a_switch = false;
  tally->switches++;
  tally->put_off_switches += c->kernel.now > c->admitted_at;
}

static void tell_the_library_to_remove(Controller *c, Tally *tally) {
  CHECK(headroom_TaskSet_remove(&c->set, c->kernel.tasks[c->leaver].id));
  if (c->change.id == c->kernel.tasks[c->leaver].id) c->is_changing = false;
  c->owes_idle_time = true;
  tally->removals++;
  tally->removals_before_a_switch += c->owes_a_switch;
}

static void choose_a_leaver(Controller *c, Tally *tally) {
  if (c->is_leaving || c->kernel.count < 2) return;

  c->is_leaving = true;
  c->leaver = random_below(c->kernel.count);
  c->last_period_by = c->kernel.jobs[c->leaver].period_start;
  if (c->mistake == REMOVES_BEFORE_THE_LAST_JOB) tell_the_library_to_remove(c, tally);
}

static void stop_the_leaver(Controller *c, Tally *tally) {
  if (c->kernel.jobs[c->leaver].period_start <= c->last_period_by) return;

  if (c->mistake != REMOVES_BEFORE_THE_LAST_JOB) tell_the_library_to_remove(c, tally);
  kernel_stop(&c->kernel, c->leaver);
  if (c->mistake != KEEPS_OLD_CEILINGS && !c->is_joining) take_ceilings(c);
  c->is_leaving = false;
}

static size_t place_of(headroom_TaskSlice tasks, uint32_t id) {
  size_t at = 0;
  while (at < tasks.size && tasks.data[at].id != id) at++;
  CHECK(at < tasks.size);
  return at;
}

// Eases a task, if the times that it wants call for that.
static void begin_a_change(Controller *c, size_t at, Times wanted) {
  headroom_TaskSlice tasks = headroom_TaskSet_tasks(&c->set);
  const headroom_Task *task = &tasks.data[place_of(tasks, c->kernel.tasks[at].id)];
  bool is_slower = wanted.period > task->period, is_shorter = wanted.run_time < task->run_time;
  bool asks_for_more = wanted.period < task->period || wanted.run_time > task->run_time;
  bool skips_the_wait = c->mistake == (asks_for_more ? TRADES_TIMES_AT_ONCE : LIGHTENS_AT_ONCE);

  c->is_changing = true;
  c->change = (Change){.id = task->id, .old_times = {task->period, task->run_time},
                       .new_times = wanted, .wanted_at = c->kernel.now,
                       .has_old_work = (is_slower || is_shorter) && !skips_the_wait};
  if (!c->change.has_old_work || c->mistake == WAITS_WITHOUT_EASING) return;

  kernel_retime(&c->kernel, at, (Times){is_slower ? wanted.period : task->period,
                                        is_shorter ? wanted.run_time : task->run_time});
}

// Each time may stay as it is, and some run times are flawed.
static void choose_a_change(Controller *c) {
  if (c->is_changing || c->kernel.count == 0) return;

  size_t at = random_below(c->kernel.count);
  Times wanted = {c->kernel.tasks[at].period, c->kernel.tasks[at].run_time};
  if (random_below(4)) wanted.period = 6 + random_below(50);
  if (random_below(4)) wanted.run_time = 1 + random_below(wanted.period / 2);
  begin_a_change(c, at, wanted);
}

static size_t place_of_the_changer(const Controller *c) {
  return place_of((headroom_TaskSlice){c->kernel.tasks, c->kernel.count}, c->change.id);
}

static bool has_drained(const Controller *c) {
  const Job *oldest = &c->kernel.jobs[place_of_the_changer(c)];
  bool are_old_jobs_done = oldest->period_start >= c->change.wanted_at;
  return (are_old_jobs_done || c->mistake == OVERLOOKS_A_HELD_BACK_JOB) &&
         (kernel_is_idle(&c->kernel) || c->mistake == READMITS_BEFORE_IDLING);
}

// Asks for the new times once that's allowed. A random kernel may take a few ticks more.
static void pursue_the_change(Controller *c, Tally *tally) {
  Change *change = &c->change;
  if (has_drained(c)) change->has_old_work = false;
  if (change->has_old_work || c->owes_a_switch || c->owes_idle_time) return;
  if (c->kernel.is_random && random_below(3)) return;

  headroom_Verdict verdict = headroom_TaskSet_readmit(&c->set, change->id, change->new_times.period,
                                                      change->new_times.run_time);
  bool fits = verdict.kind == headroom_Verdict_fits;
  kernel_retime(&c->kernel, place_of_the_changer(c), fits ? change->new_times : change->old_times);
  if (fits) c->promised = verdict.fits;
  c->is_changing = false;
  tally->readmissions += fits;
  tally->busy_readmissions += fits && !kernel_is_idle(&c->kernel);
  tally->refused_readmissions += !fits;
}

static const headroom_Margin *margin_of(const headroom_Margins *margins, uint32_t id) {
  for (int at = 0; at < margins->count; at++) {
    if (margins->items.data[at].task == id) return &margins->items.data[at];
  }
  return NULL;
}

// Looks at the age of each job that was ready in the last tick.
static void check_promises(Controller *c, Tally *tally) {
  for (size_t at = 0; at < c->kernel.count; at++) {
    uint64_t age = c->kernel.responses[at];
    c->kernel.responses[at] = 0;
    const headroom_Task *task = &c->kernel.tasks[at];
    const headroom_Margin *promise = margin_of(&c->promised, task->id);
    if (!promise) {
      CHECK(c->mistake == REMOVES_BEFORE_THE_LAST_JOB);
      continue;
    }

    tally->exact_responses += age == promise->response_time;
    tally->broken_promises += age > promise->response_time;
    tally->late_ticks += age > task->deadline;
    if (c->owes_a_switch && c->mistake == NO_MISTAKE) {
      const headroom_Margin *early = margin_of(&c->promised_at_switch, task->id);
      tally->early_figures_broken += age > early->response_time;
    }
  }
}

static void boot(Controller *c, Mistake mistake, bool is_random) {
  *c = (Controller){.mistake = mistake, .kernel.is_random = is_random};
  c->kernel.can_holder_lose_ties = mistake == LETS_A_HOLDER_LOSE_A_TIE;
  kernel_reset_ceilings(&c->kernel);
  headroom_TaskSet_new(headroom_default_max_rounds, &c->set);
}

static void tick(Controller *c, Tally *tally) {
  if (c->owes_a_switch) switch_priorities(c, tally);
  else if (c->is_joining) start_the_joiner(c, tally);
  if (c->mistake == NO_MISTAKE && !c->is_joining) check_ceilings(c);
  c->was_busy = kernel_tick(&c->kernel);
  if (!c->was_busy) c->owes_idle_time = false;
  check_promises(c, tally);
  tally->clashes += c->kernel.has_clashed;
  if (c->is_leaving) stop_the_leaver(c, tally);
}

static void run_randomly(Mistake mistake, bool changes_times, Tally *tally) {
  static Controller c;
  boot(&c, mistake, true);
  c.kernel.victim = random_below(3);
  while (c.kernel.now < TICKS) {
    if (random_below(40) == 0) choose_a_leaver(&c, tally);
    if (random_below(4) == 0) propose_a_task(&c, tally);
    if (changes_times && random_below(8) == 0) choose_a_change(&c);
    if (c.is_changing) pursue_the_change(&c, tally);
    tick(&c, tally);
  }
}

// Random runs are too gentle to find this. A task that holds one lock is preempted by one that
// takes another. The newcomer raises both ceilings, and has time to wait for only one of the holds.
static void join_during_two_holds(Mistake mistake, Tally *tally) {
  static Controller c;
  boot(&c, mistake, false);
  for (int n = 0; n < 2; n++) {
    headroom_Task holder = {.id = n, .priority = n, .period = 100, .deadline = 100, .run_time = 11};
    holder.lock_times.data[n] = 10;
    admit(&c, holder, tally);
    kernel_start(&c.kernel, &holder, n);  // Both start ahead of any hold, a tick apart.
    c.is_joining = false;
  }
  for (int n = 0; n < 2; n++) {
    tick(&c, tally);
    kernel_take_lock(&c.kernel, n, n, 10);
  }

  admit(&c, (headroom_Task){.id = 2, .priority = 2, .period = 100, .deadline = 11, .run_time = 1,
                            .lock_times.data = {1, 1}}, tally);
  while (c.kernel.now < TICKS) tick(&c, tally);
  CHECK(c.kernel.count == 3);
}

// A fast task has built up a backlog behind a long job, and moves above it and the newcomer. The
// newcomer has time to wait for only one of its jobs.
static void switch_during_a_backlog(Mistake mistake, Tally *tally) {
  static Controller c;
  static const headroom_Task tasks[] = {
    {.id = 0, .priority = 2, .period = 100, .deadline = 100, .run_time = 30},
    {.id = 1, .priority = 1, .period = 10, .deadline = 40, .run_time = 3},
    {.id = 2, .priority = 2, .period = 100, .deadline = 4, .run_time = 1},
  };
  boot(&c, mistake, false);
  for (int n = 0; n < 2; n++) {
    admit(&c, tasks[n], tally);
    start_the_joiner(&c, tally);
  }
  while (c.kernel.now < 29) tick(&c, tally);

  static const headroom_Move moves[] = {
    {.task = 0, .priority = 1}, {.task = 1, .priority = 3}, {.task = 2, .priority = 2},
  };
  int late_before = tally->late_ticks;
  admit_with_moves(&c, tasks[2], (headroom_MoveSlice){moves, 3}, tally);
  while (c.kernel.now < TICKS) tick(&c, tally);
  CHECK(c.kernel.count == 3);
  CHECK(mistake != SWITCHES_WHILE_BUSY || tally->late_ticks > late_before);
}

// This is README.md's example. The second task fits beside the first one's old times, and beside its
// new ones, but has no room for nine jobs of the old and one of the new.
static void trade_times_during_a_job(Mistake mistake, Tally *tally) {
  static Controller c;
  static const headroom_Task tasks[] = {
    {.id = 0, .priority = 2, .period = 10, .deadline = 100, .run_time = 5},
    {.id = 1, .priority = 1, .period = 100, .deadline = 100, .run_time = 50},
  };
  boot(&c, mistake, false);
  for (int n = 0; n < 2; n++) {
    admit(&c, tasks[n], tally);
    start_the_joiner(&c, tally);
  }
  while (c.kernel.now < 90) tick(&c, tally);

  int late_before = tally->late_ticks;
  begin_a_change(&c, 0, (Times){100, 50});
  while (c.kernel.now < TICKS) {
    if (c.is_changing) pursue_the_change(&c, tally);
    tick(&c, tally);
  }
  CHECK(c.kernel.tasks[0].period == 100 && c.kernel.tasks[0].run_time == 50);
  bool is_too_soon = mistake == TRADES_TIMES_AT_ONCE || mistake == READMITS_BEFORE_IDLING;
  CHECK(!is_too_soon || tally->late_ticks > late_before);
}

static Tally tally_of(Mistake mistake, bool changes_times) {
  Tally tally = {0};
  join_during_two_holds(mistake, &tally);
  switch_during_a_backlog(mistake, &tally);
  if (changes_times) trade_times_during_a_job(mistake, &tally);
  for (int run = 0; run < RUNS; run++) run_randomly(mistake, changes_times, &tally);
  printf("%-50s %5d ticks past a deadline\n", mistake_names[mistake], tally.late_ticks);
  return tally;
}

static void check_advice_at_fixed_times(void) {
  Tally good = tally_of(NO_MISTAKE, false);
  printf("  in %d admissions, %d of them to a busy processor, and %d removals\n", good.admissions,
         good.busy_admissions, good.removals);
  printf("  with %d switches of priorities, %d of which had to wait\n", good.switches,
         good.put_off_switches);
  CHECK(good.broken_promises == 0 && good.late_ticks == 0 && good.clashes == 0);
  CHECK(good.busy_admissions > RUNS && good.put_off_starts > RUNS / 10 && good.removals > RUNS);
  CHECK(good.exact_responses > RUNS);
  CHECK(good.put_off_switches > RUNS / 2 && good.removals_before_a_switch > RUNS / 10);

  // The new figures don't hold until the switch.
  CHECK(good.early_figures_broken > 0);

  for (Mistake mistake = NO_MISTAKE + 1; mistake < TRADES_TIMES_AT_ONCE; mistake++) {
    CHECK(tally_of(mistake, false).late_ticks > 0);
  }
}

static void check_advice_on_changing_times(void) {
  Tally good = tally_of(NO_MISTAKE, true);
  printf("  in %d changes of times, %d of them on a busy processor, and %d that were refused\n",
         good.readmissions, good.busy_readmissions, good.refused_readmissions);
  CHECK(good.broken_promises == 0 && good.late_ticks == 0 && good.clashes == 0);
  CHECK(good.busy_readmissions > RUNS && good.refused_readmissions > RUNS);
  CHECK(good.exact_responses > RUNS && good.switches > RUNS && good.removals > RUNS);

  for (Mistake mistake = TRADES_TIMES_AT_ONCE; mistake < MISTAKES; mistake++) {
    CHECK(tally_of(mistake, true).late_ticks > 0);
  }
}

int main(void) {
  check_advice_at_fixed_times();
  check_advice_on_changing_times();
}
