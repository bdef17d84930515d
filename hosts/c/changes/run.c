#include "run.h"
#include <string.h>
#include "../check.h"
#include "../random.h"

static void note_a_call(Run *run, const Request *request) {
  Tally *tally = run->tally;
  const Kernel *kernel = &run->controller.kernel;
  Kind kind = request->kind;
  tally->calls_before_a_start += kernel->now < run->latest_start;
  if (kind != REMOVAL && request->verdict.kind != headroom_Verdict_fits) {
    tally->refused_readmissions += kind == CHANGE;
    return;
  }

  tally->orders[run->last_kinds[0]][run->last_kinds[1]][kind]++;
  run->last_kinds[0] = run->last_kinds[1];
  run->last_kinds[1] = kind;
  if (kind == REMOVAL) {
    tally->removals++;
  } else if (kind == CHANGE) {
    tally->readmissions++;
    tally->busy_readmissions += !kernel_is_idle(kernel);
  } else {
    tally->admissions++;
    tally->busy_admissions += run->was_busy;
  }
  if (kind == ADMISSION || kind == CHANGE) run->promised = request->verdict.fits;
}

static void note_a_switch(Run *run, const Request *request) {
  bool was_put_off = run->controller.kernel.now > request->called_at;
  run->tally->put_off_starts += request->kind == ADMISSION && was_put_off;
  if (request->kind != MOVE) return;

  run->promised = request->verdict.fits;  // These figures only count from now.
  run->tally->switches++;
  run->tally->put_off_switches += was_put_off;
}

static void note_a_start(Run *run, const Request *request) {
  if (request->earliest_start > run->latest_start) run->latest_start = request->earliest_start;
}

static bool is_about_to_start(const Request *request) {
  return request->step == STEP_4_ADD_WORK && request->kind != CHANGE;
}

// Has a request take its next step, and returns false if it has to wait, or the kernel dawdles.
static bool advance(Run *run, Request *request) {
  // A newcomer's start is put off by its `earliest_start` instead.
  if (!is_about_to_start(request) && random_below(run->slowness) != 0) return false;

  Step next = conduct_of[run->mistake].take_a_step(&run->controller, request);
  if (next == request->step) return false;

  if (request->step == STEP_2_MAKE_THE_CALL) note_a_call(run, request);
  if (request->step == STEP_3_SWITCH_WHILE_IDLE) note_a_switch(run, request);
  if (is_about_to_start(request)) note_a_start(run, request);
  request->step = next;
  return true;
}

void pursue_requests(Run *run) {
  Controller *c = &run->controller;
  for (size_t at = 0; at < c->request_count;) {
    if (!advance(run, &c->requests[at])) at++;
    else if (c->requests[at].step == DONE) drop_request(c, at);
  }
}

static bool owes_a_switch(const Controller *c) {
  return c->request_count > 0 && c->requests[0].step == STEP_3_SWITCH_WHILE_IDLE;
}

// The kernel can work the ceilings out for itself, and has to get the same ones.
static void check_ceilings(Controller *c) {
  int32_t taken[headroom_max_locks];
  memcpy(taken, c->kernel.ceilings, sizeof taken);
  kernel_reset_ceilings(&c->kernel);
  CHECK(memcmp(taken, c->kernel.ceilings, sizeof taken) == 0);
}

static const headroom_Margin *margin_of(const headroom_Margins *margins, uint32_t id) {
  for (int at = 0; at < margins->count; at++) {
    if (margins->items.data[at].task == id) return &margins->items.data[at];
  }
  return NULL;
}

// Looks at the age of each job that was ready in the last tick.
static void check_promises(Run *run) {
  Controller *c = &run->controller;
  Tally *tally = run->tally;
  for (size_t at = 0; at < c->kernel.count; at++) {
    uint64_t age = c->kernel.responses[at];
    c->kernel.responses[at] = 0;
    const headroom_Task *task = &c->kernel.tasks[at];
    const headroom_Margin *promise = margin_of(&run->promised, task->id);
    if (!promise) {
      CHECK(run->mistake == REMOVES_BEFORE_THE_LAST_JOB);
      continue;
    }

    if (task->id < 4 && age > run->longest_responses[task->id]) {
      run->longest_responses[task->id] = age;
    }
    tally->exact_responses += age == promise->response_time;
    tally->broken_promises += age > promise->response_time;
    tally->late_ticks += age > task->deadline;
    if (run->mistake == NO_MISTAKE && owes_a_switch(c) && c->requests[0].kind == MOVE) {
      const headroom_Margin *early = margin_of(&c->requests[0].verdict.fits, task->id);
      tally->early_figures_broken += age > early->response_time;
    }
  }
}

Controller *boot(Run *run, Mistake mistake, bool is_random, Tally *tally) {
  *run = (Run){.mistake = mistake, .slowness = 1, .tally = tally};
  Controller *c = &run->controller;
  c->kernel.is_random = is_random;
  c->kernel.locks_as_jobs_begin = !is_random;
  c->kernel.can_holder_lose_ties = mistake == LETS_A_HOLDER_LOSE_A_TIE;
  kernel_reset_ceilings(&c->kernel);
  headroom_TaskSet_new(headroom_default_max_rounds, &c->set);
  return c;
}

void tick(Run *run) {
  Controller *c = &run->controller;
  pursue_requests(run);
  drop_removed_tasks(c);
  if (run->mistake == NO_MISTAKE && !owes_a_switch(c)) check_ceilings(c);
  run->was_busy = kernel_tick(&c->kernel);
  check_promises(run);
  run->tally->clashes += c->kernel.has_clashed;
}

void run_until(Run *run, int64_t end) {
  while (run->controller.kernel.now < end) tick(run);
}

void finish_requests(Run *run) {
  const Controller *c = &run->controller;
  int64_t limit = c->kernel.now + 100000;
  while (c->request_count > 0 && c->kernel.now < limit) tick(run);
  CHECK(c->request_count == 0);
}
