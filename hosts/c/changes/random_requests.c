#include "random_requests.h"
#include "../random.h"

enum { LOCKS = 3, PRIORITIES = 6 };

static headroom_Task random_task(uint32_t id) {
  headroom_Task task = {.id = id, .priority = (int32_t)random_below(PRIORITIES)};
  task.period = 6 + random_below(50);
  task.run_time = 1 + random_below(task.period / 3);
  task.jitter = random_below(2) ? 0 : random_below(task.period * 3 / 2);
  task.deadline = task.jitter + task.run_time + random_below(task.period * 2);
  for (int lock = 0; lock < LOCKS; lock++) {
    uint64_t time = task.run_time - random_below(task.run_time) / 2;
    if (random_below(2)) task.lock_times.data[lock] = time;
  }
  return task;
}

// Follows a plan, or now and then changes one priority in it, as an engineer might.
static void make_room(Controller *c, headroom_Task task, int64_t earliest_start) {
  headroom_U32Slice pinned = {&task.id, random_below(2)};
  headroom_Plan plan = headroom_TaskSet_plan(&c->set, &task, 0, PRIORITIES - 1, pinned);
  if (plan.kind != headroom_Plan_found) return;

  headroom_Move *moves = plan.found.moves.data;
  size_t count = plan.found.margins.count;
  if (random_below(2)) task.deadline -= plan.found.margins.items.data[count - 1].spare_time;
  if (random_below(4) == 0) moves[random_below(count)].priority = random_below(PRIORITIES);
  ask_to_move(c, task, earliest_start, (headroom_MoveSlice){moves, count});
}

static void propose_a_task(Run *run) {
  Controller *c = &run->controller;
  headroom_Task task = random_task(run->next_id++);
  int64_t earliest_start = random_below(4) ? 0 : c->kernel.now + random_below(200);
  headroom_Verdict verdict = headroom_TaskSet_check(&c->set, &task);
  if (verdict.kind != headroom_Verdict_fits) {
    // Plans are slow, so the mistakes that have nothing to do with them go without.
    if (conduct_of[run->mistake].need == PLANS) make_room(c, task, earliest_start);
    return;
  }

  // Half of the newcomers get no spare time, so that any slip makes them late.
  if (random_below(2)) task.deadline -= verdict.fits.items.data[verdict.fits.count - 1].spare_time;
  ask_to_admit(c, task, earliest_start);
}

// This may be a newcomer that has yet to start, or a task that's already leaving or changing.
static const headroom_Task *any_admitted_task(const Controller *c) {
  headroom_TaskSlice tasks = headroom_TaskSet_tasks(&c->set);
  return &tasks.data[random_below(tasks.size)];
}

// Each time may stay as it is, and some run times are flawed.
static void choose_a_change(Controller *c) {
  const headroom_Task *task = any_admitted_task(c);
  Times wanted = {task->period, task->run_time};
  if (random_below(4)) wanted.period = 6 + random_below(50);
  if (random_below(4)) wanted.run_time = 1 + random_below(wanted.period / 2);
  ask_to_change(c, task->id, wanted);
}

static void ask_at_random(Run *run, bool changes_times) {
  Controller *c = &run->controller;
  size_t admitted = headroom_TaskSet_tasks(&c->set).size;
  while (c->request_count < MAX_REQUESTS && random_below(3) == 0) {
    uint64_t choice = random_below(16);
    if (choice < 10) propose_a_task(run);
    else if (choice == 10 && admitted >= 2) ask_to_remove(c, any_admitted_task(c)->id);
    else if (changes_times && admitted >= 1) choose_a_change(c);
  }
}

// In half of the runs every job takes all of its time, and in half the kernel dawdles.
void run_randomly(Mistake mistake, bool changes_times, Tally *tally) {
  static Run run;
  Controller *c = boot(&run, mistake, random_below(2), tally);
  c->kernel.victim = random_below(3);
  if (random_below(2)) run.slowness = 2 + random_below(10);
  while (c->kernel.now < TICKS) {
    ask_at_random(&run, changes_times);
    tick(&run);
  }

  // Jobs that found their locks held, which takes a mistake, may be deadlocked.
  if (!c->kernel.has_clashed) finish_requests(&run);
}
