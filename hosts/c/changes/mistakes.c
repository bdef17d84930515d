// Each function here stands in for `take_a_step`. It gets one thing wrong, and leaves the rest to that.
#include "mistakes.h"

static bool is_at(const Request *request, Kind kind, Step step) {
  return request->kind == kind && request->step == step;
}

// Taking two requests at a time.

// Whether a request is next in line, behind one of this kind that's waiting to switch.
static bool is_behind_a_switch(const Controller *c, const Request *request, Kind kind) {
  return request == &c->requests[1] && request->step == STEP_1_TAKE_WORK_AWAY &&
         is_at(&c->requests[0], kind, STEP_3_SWITCH_WHILE_IDLE);
}

static bool would_raise_a_ceiling(const Controller *c, const headroom_Task *task) {
  for (int lock = 0; lock < headroom_max_locks; lock++) {
    if (!task->lock_times.data[lock]) continue;
    headroom_I32OrNone ceiling = headroom_TaskSet_ceiling(&c->set, lock);
    if (!ceiling.is_some || ceiling.value < task->priority) return true;
  }
  return false;
}

// A newcomer that raises none of the set's ceilings seems to have nothing to wait for.
static Step start_a_newcomer_out_of_turn(Controller *c, Request *request) {
  if (request->kind == ADMISSION && request->move_count == 0 &&
      is_behind_a_switch(c, request, ADMISSION)) {
    return take_work_away(c, request);
  }

  bool seems_harmless =
    request->step == STEP_2_MAKE_THE_CALL && !would_raise_a_ceiling(c, &request->task);
  Step next = take_a_step(c, request);
  bool has_joined = request->kind == ADMISSION && next == STEP_3_SWITCH_WHILE_IDLE;
  return has_joined && seems_harmless ? STEP_4_ADD_WORK : next;
}

static Step readmit_out_of_turn(Controller *c, Request *request) {
  if (request->kind == CHANGE && is_behind_a_switch(c, request, REMOVAL)) {
    return take_work_away(c, request);
  }
  return take_a_step(c, request);
}

// In step 1.

static Step remove_before_the_last_job(Controller *c, Request *request) {
  Step next = take_a_step(c, request);
  return request->kind == REMOVAL && next == STEP_1_WAIT_FOR_OLD_JOBS ? STEP_2_MAKE_THE_CALL : next;
}

static bool is_about_to_ease(const Controller *c, const Request *request) {
  if (request != &c->requests[0] || !is_at(request, CHANGE, STEP_1_TAKE_WORK_AWAY)) return false;

  const headroom_Task *task = admitted_task(c, request->task.id);
  return task && needs_easing(task, &request->task);
}

// Whether a change would also shorten the period or lengthen the run time.
static bool asks_for_more(const Controller *c, const Request *request) {
  const headroom_Task *task = admitted_task(c, request->task.id);
  return request->task.period < task->period || request->task.run_time > task->run_time;
}

static Step trade_times_at_once(Controller *c, Request *request) {
  if (is_about_to_ease(c, request) && asks_for_more(c, request)) return STEP_2_MAKE_THE_CALL;
  return take_a_step(c, request);
}

static Step lighten_at_once(Controller *c, Request *request) {
  if (is_about_to_ease(c, request) && !asks_for_more(c, request)) return STEP_2_MAKE_THE_CALL;
  return take_a_step(c, request);
}

static Step wait_without_easing(Controller *c, Request *request) {
  if (!is_about_to_ease(c, request)) return take_a_step(c, request);

  request->began_at = c->kernel.now;
  return STEP_1_WAIT_FOR_OLD_JOBS;
}

// The processor can be idle while jitter holds an old job back.
static Step overlook_a_held_back_job(Controller *c, Request *request) {
  if (is_at(request, CHANGE, STEP_1_WAIT_FOR_OLD_JOBS)) return STEP_1_WAIT_UNTIL_IDLE;
  return take_a_step(c, request);
}

static Step readmit_while_busy(Controller *c, Request *request) {
  Step next = take_a_step(c, request);
  return next == STEP_1_WAIT_UNTIL_IDLE ? STEP_2_MAKE_THE_CALL : next;
}

// In step 3. A plain admission or a removal only has ceilings to switch.

static bool is_switching_ceilings(const Request *request) {
  return request->step == STEP_3_SWITCH_WHILE_IDLE && request->kind != MOVE;
}

static bool is_switching_priorities(const Request *request) {
  return is_at(request, MOVE, STEP_3_SWITCH_WHILE_IDLE);
}

static Step raise_a_ceiling_during_a_hold(Controller *c, Request *request) {
  if (is_at(request, ADMISSION, STEP_3_SWITCH_WHILE_IDLE)) return make_the_switch(c, request);
  return take_a_step(c, request);
}

static Step switch_once_no_lock_is_held(Controller *c, const Request *request) {
  return kernel_has_a_lock_held(&c->kernel) ? request->step : make_the_switch(c, request);
}

static Step switch_ceilings_while_busy(Controller *c, Request *request) {
  if (is_switching_ceilings(request)) return switch_once_no_lock_is_held(c, request);
  return take_a_step(c, request);
}

static Step switch_priorities_while_busy(Controller *c, Request *request) {
  if (is_switching_priorities(request)) return switch_once_no_lock_is_held(c, request);
  return take_a_step(c, request);
}

static Step take_ceilings_before_the_switch(Controller *c, Request *request) {
  Step next = take_a_step(c, request);
  if (is_at(request, MOVE, STEP_2_MAKE_THE_CALL) && next != DONE) take_ceilings(c);
  return next;
}

// This only raises ceilings to a newcomer's priority, and never asks the library for them.
static Step switch_without_asking(Controller *c, const Request *request) {
  if (!kernel_is_idle(&c->kernel)) return request->step;

  take_priorities(c);
  if (request->kind == REMOVAL) return DONE;

  kernel_raise_ceilings(&c->kernel, admitted_task(c, request->task.id));
  return STEP_4_ADD_WORK;
}

static Step keep_old_ceilings(Controller *c, Request *request) {
  if (is_switching_ceilings(request)) return switch_without_asking(c, request);
  return take_a_step(c, request);
}

static Step switch_without_ceilings(Controller *c, Request *request) {
  if (is_switching_priorities(request)) return switch_without_asking(c, request);
  return take_a_step(c, request);
}

// In step 4.

// Counts a newcomer's first period from the call, though it had to wait for the switch.
static Step backdate_a_start(Controller *c, Request *request, Kind kind) {
  if (!is_at(request, kind, STEP_4_ADD_WORK)) return take_a_step(c, request);

  start_the_newcomer(c, request, request->called_at);
  return DONE;
}

static Step backdate_a_plain_start(Controller *c, Request *request) {
  return backdate_a_start(c, request, ADMISSION);
}

static Step backdate_a_start_after_moves(Controller *c, Request *request) {
  return backdate_a_start(c, request, MOVE);
}

const Conduct conduct_of[MISTAKES] = {
  [NO_MISTAKE] =
    {"Following the advice", take_a_step, PLANS},

  // This one is the scheduler's, so `boot` sets it up.
  [LETS_A_HOLDER_LOSE_A_TIE] =
    {"Letting a job that holds a lock lose a tie", take_a_step, PLAIN_REQUESTS},

  [RAISES_A_CEILING_DURING_A_HOLD] =
    {"Raising a ceiling while a lock is held", raise_a_ceiling_during_a_hold, PLAIN_REQUESTS},
  [BACKDATES_A_PLAIN_START] =
    {"Starting a period before its ceilings are raised", backdate_a_plain_start, PLAIN_REQUESTS},
  [REMOVES_BEFORE_THE_LAST_JOB] =
    {"Removing a task before its last job is done", remove_before_the_last_job, PLAIN_REQUESTS},
  [KEEPS_OLD_CEILINGS] =
    {"Leaving ceilings up after a removal", keep_old_ceilings, PLAIN_REQUESTS},
  [SWITCHES_CEILINGS_WHILE_BUSY] =
    {"Switching ceilings while busy, with no lock held", switch_ceilings_while_busy, PLAIN_REQUESTS},
  [STARTS_A_NEWCOMER_OUT_OF_TURN] =
    {"Starting a second newcomer while the first waits", start_a_newcomer_out_of_turn, PLAIN_REQUESTS},

  [SWITCHES_PRIORITIES_WHILE_BUSY] =
    {"Switching priorities while busy, with no lock held", switch_priorities_while_busy, PLANS},
  [BACKDATES_A_START_AFTER_MOVES] =
    {"Starting a period before the switch", backdate_a_start_after_moves, PLANS},
  [TAKES_CEILINGS_BEFORE_THE_SWITCH] =
    {"Taking the new ceilings before the switch", take_ceilings_before_the_switch, PLANS},
  [SWITCHES_WITHOUT_CEILINGS] =
    {"Switching priorities but not ceilings", switch_without_ceilings, PLANS},

  [TRADES_TIMES_AT_ONCE] =
    {"Raising or lowering both times with no wait", trade_times_at_once, CHANGES_OF_TIMES},
  [LIGHTENS_AT_ONCE] =
    {"Readmitting a lighter task with no wait", lighten_at_once, CHANGES_OF_TIMES},
  [WAITS_WITHOUT_EASING] =
    {"Waiting to readmit without easing the task", wait_without_easing, CHANGES_OF_TIMES},
  [OVERLOOKS_A_HELD_BACK_JOB] =
    {"Readmitting while jitter holds back an old job", overlook_a_held_back_job, CHANGES_OF_TIMES},
  [READMITS_WHILE_BUSY] =
    {"Readmitting after the old jobs without idling", readmit_while_busy, CHANGES_OF_TIMES},
  [READMITS_OUT_OF_TURN] =
    {"Asking for more while a removal waits to switch", readmit_out_of_turn, CHANGES_OF_TIMES},
};
