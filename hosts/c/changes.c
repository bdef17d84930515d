// Admits and removes tasks while others are running, as README.md tells a kernel to, and checks at
// every tick that each job keeps within the response time that the latest admission gave.
// Then it leaves out each piece of that advice in turn, to show that it's needed, and that these
// runs can tell.
#include "check.h"
#include "kernel.h"

enum { RUNS = 6000, TICKS = 300, LOCKS = 3 };

typedef enum {
  NO_MISTAKE,
  LETS_A_HOLDER_LOSE_A_TIE,
  RAISES_A_CEILING_DURING_A_HOLD,
  STARTS_THE_PERIOD_AT_ADMISSION,
  REMOVES_BEFORE_THE_LAST_JOB,
  KEEPS_OLD_CEILINGS,
  ADMITS_BEFORE_IDLING,
  MISTAKES,
} Mistake;

static const char *const mistake_names[MISTAKES] = {
  "Following the advice",
  "Letting a job that holds a lock lose a tie",
  "Raising a ceiling while a lock is held",
  "Starting a period before its ceilings are raised",
  "Removing a task before its last job is done",
  "Leaving ceilings up after a removal",
  "Admitting after a removal without idling",
};

typedef struct {
  int admissions, busy_admissions, put_off_starts, removals, exact_responses;
  int broken_promises, late_ticks, clashes;
} Tally;

// The part of a kernel that talks to the library. One task may be joining while another is leaving.
typedef struct {
  Mistake mistake;
  Kernel kernel;
  headroom_TaskSet set;
  headroom_Margins promised;
  uint32_t next_id;
  bool is_joining, is_leaving, owes_idle_time, was_busy;
  headroom_Task joiner;
  int64_t admitted_at;
  size_t leaver;
  int64_t last_period_by;  // The leaver starts no period after this.
} Controller;

static headroom_Task random_task(uint32_t id) {
  headroom_Task task = {.id = id, .priority = (int32_t)random_below(6)};
  task.period = 6 + random_below(50);
  task.run_time = 1 + random_below(task.period / 3);
  task.jitter = random_below(2) ? 0 : random_below(task.period * 3 / 2);
  task.deadline = task.jitter + task.run_time + random_below(task.period * 2);
  for (int lock = 0; lock < LOCKS; lock++) {
    uint64_t time = task.run_time - random_below(task.run_time) / 2;
    if (random_below(2)) task.lock_times.data[lock] = time;
  }
  return task;
}

static void admit(Controller *c, headroom_Task task, Tally *tally) {
  headroom_Verdict verdict = headroom_TaskSet_admit(&c->set, &task);
  CHECK(verdict.kind == headroom_Verdict_fits);
  c->promised = verdict.fits;
  c->is_joining = true;
  c->joiner = task;
  c->admitted_at = c->kernel.now;
  tally->admissions++;
  tally->busy_admissions += c->was_busy;
}

static void propose_a_task(Controller *c, Tally *tally) {
  if (c->is_joining || (c->owes_idle_time && c->mistake != ADMITS_BEFORE_IDLING)) return;

  headroom_Task task = random_task(c->next_id++);
  headroom_Verdict verdict = headroom_TaskSet_check(&c->set, &task);
  if (verdict.kind != headroom_Verdict_fits) return;

  // Half of the newcomers get no spare time, so that any slip makes them late.
  if (random_below(2)) task.deadline -= verdict.fits.items.data[verdict.fits.count - 1].spare_time;
  admit(c, task, tally);
}

static void start_the_joiner(Controller *c, Tally *tally) {
  if (kernel_has_a_lock_held(&c->kernel) && c->mistake != RAISES_A_CEILING_DURING_A_HOLD) return;

  int64_t start = c->mistake == STARTS_THE_PERIOD_AT_ADMISSION ? c->admitted_at : c->kernel.now;
  kernel_start(&c->kernel, &c->joiner, start);
  c->is_joining = false;
  tally->put_off_starts += c->kernel.now > c->admitted_at;
}

static void tell_the_library_to_remove(Controller *c, Tally *tally) {
  CHECK(headroom_TaskSet_remove(&c->set, c->kernel.tasks[c->leaver].id));
  c->owes_idle_time = true;
  tally->removals++;
}

static void choose_a_leaver(Controller *c, Tally *tally) {
  if (c->is_leaving || c->kernel.count < 2) return;

  c->is_leaving = true;
  c->leaver = random_below(c->kernel.count);
  c->last_period_by = c->kernel.jobs[c->leaver].period_start;
  if (c->mistake == REMOVES_BEFORE_THE_LAST_JOB) tell_the_library_to_remove(c, tally);
}

static void stop_the_leaver(Controller *c, Tally *tally) {
  if (c->kernel.jobs[c->leaver].period_start <= c->last_period_by) return;

  if (c->mistake != REMOVES_BEFORE_THE_LAST_JOB) tell_the_library_to_remove(c, tally);
  kernel_stop(&c->kernel, c->leaver);
  if (c->mistake != KEEPS_OLD_CEILINGS) kernel_reset_ceilings(&c->kernel);
  c->is_leaving = false;
}

static const headroom_Margin *promise_to(const Controller *c, uint32_t id) {
  for (int at = 0; at < c->promised.count; at++) {
    if (c->promised.items.data[at].task == id) return &c->promised.items.data[at];
  }
  return NULL;
}

// Looks at the age of each job that was ready in the last tick.
static void check_promises(Controller *c, Tally *tally) {
  for (size_t at = 0; at < c->kernel.count; at++) {
    uint64_t age = c->kernel.responses[at];
    c->kernel.responses[at] = 0;
    const headroom_Task *task = &c->kernel.tasks[at];
    const headroom_Margin *promise = promise_to(c, task->id);
    if (!promise) {
      CHECK(c->mistake == REMOVES_BEFORE_THE_LAST_JOB);
      continue;
    }

    tally->exact_responses += age == promise->response_time;
    tally->broken_promises += age > promise->response_time;
    tally->late_ticks += age > task->deadline;
  }
}

static void boot(Controller *c, Mistake mistake, bool is_random) {
  *c = (Controller){.mistake = mistake, .kernel.is_random = is_random};
  c->kernel.can_holder_lose_ties = mistake == LETS_A_HOLDER_LOSE_A_TIE;
  kernel_reset_ceilings(&c->kernel);
  headroom_TaskSet_new(headroom_default_max_rounds, &c->set);
}

static void tick(Controller *c, Tally *tally) {
  if (c->is_joining) start_the_joiner(c, tally);
  c->was_busy = kernel_tick(&c->kernel);
  if (!c->was_busy) c->owes_idle_time = false;
  check_promises(c, tally);
  tally->clashes += c->kernel.has_clashed;
  if (c->is_leaving) stop_the_leaver(c, tally);
}

static void run_randomly(Mistake mistake, Tally *tally) {
  static Controller c;
  boot(&c, mistake, true);
  c.kernel.victim = random_below(3);
  while (c.kernel.now < TICKS) {
    if (random_below(40) == 0) choose_a_leaver(&c, tally);
    if (random_below(4) == 0) propose_a_task(&c, tally);
    tick(&c, tally);
  }
}

// Random runs are too gentle to find this. A task that holds one lock is preempted by one that
// takes another. The newcomer raises both ceilings, and has time to wait for only one of the holds.
static void join_during_two_holds(Mistake mistake, Tally *tally) {
  static Controller c;
  boot(&c, mistake, false);
  for (int n = 0; n < 2; n++) {
    headroom_Task holder = {.id = n, .priority = n, .period = 100, .deadline = 100, .run_time = 11};
    holder.lock_times.data[n] = 10;
    admit(&c, holder, tally);
    kernel_start(&c.kernel, &holder, n);  // Both start ahead of any hold, a tick apart.
    c.is_joining = false;
  }
  for (int n = 0; n < 2; n++) {
    tick(&c, tally);
    kernel_take_lock(&c.kernel, n, n, 10);
  }

  admit(&c, (headroom_Task){.id = 2, .priority = 2, .period = 100, .deadline = 11, .run_time = 1,
                            .lock_times.data = {1, 1}}, tally);
  while (c.kernel.now < TICKS) tick(&c, tally);
  CHECK(c.kernel.count == 3);
}

static Tally tally_of(Mistake mistake) {
  Tally tally = {0};
  join_during_two_holds(mistake, &tally);
  for (int run = 0; run < RUNS; run++) run_randomly(mistake, &tally);
  printf("%-50s %5d ticks past a deadline\n", mistake_names[mistake], tally.late_ticks);
  return tally;
}

int main(void) {
  Tally good = tally_of(NO_MISTAKE);
  printf("  in %d admissions, %d of them to a busy processor, and %d removals\n", good.admissions,
         good.busy_admissions, good.removals);
  CHECK(good.broken_promises == 0 && good.late_ticks == 0 && good.clashes == 0);
  CHECK(good.busy_admissions > RUNS && good.put_off_starts > RUNS / 10 && good.removals > RUNS);
  CHECK(good.exact_responses > RUNS);

  for (Mistake mistake = NO_MISTAKE + 1; mistake < MISTAKES; mistake++) {
    CHECK(tally_of(mistake).late_ticks > 0);
  }
}
