#include "steps.h"
#include <string.h>
#include "../check.h"

// Returns the number of tasks if the id is nobody's.
static size_t place_of(headroom_TaskSlice tasks, uint32_t id) {
  size_t at = 0;
  while (at < tasks.size && tasks.data[at].id != id) at++;
  return at;
}

static size_t place_in_kernel(const Controller *c, uint32_t id) {
  return place_of((headroom_TaskSlice){c->kernel.tasks, c->kernel.count}, id);
}

const headroom_Task *admitted_task(const Controller *c, uint32_t id) {
  headroom_TaskSlice tasks = headroom_TaskSet_tasks(&c->set);
  size_t at = place_of(tasks, id);
  return at < tasks.size ? &tasks.data[at] : NULL;
}

// Step 1: take work away first.

bool needs_easing(const headroom_Task *task, const headroom_Task *wanted) {
  return wanted->period > task->period || wanted->run_time < task->run_time;
}

// Stops a task that's leaving, or eases one if the times that it wants call for that.
Step take_work_away(Controller *c, Request *request) {
  request->began_at = c->kernel.now;
  if (request->kind == ADMISSION) return STEP_2_MAKE_THE_CALL;

  const headroom_Task *wanted = &request->task, *task = admitted_task(c, wanted->id);
  if (!task) return DONE;

  size_t at = place_in_kernel(c, task->id);
  if (request->kind == REMOVAL) {
    kernel_retime(&c->kernel, at, (Times){task->period, 0});
    return STEP_1_WAIT_FOR_OLD_JOBS;
  }

  if (!needs_easing(task, wanted)) return STEP_2_MAKE_THE_CALL;

  Times eased = {wanted->period > task->period ? wanted->period : task->period,
                 wanted->run_time < task->run_time ? wanted->run_time : task->run_time};
  kernel_retime(&c->kernel, at, eased);
  return STEP_1_WAIT_FOR_OLD_JOBS;
}

// This goes by the period of the task's oldest job, so it counts one that jitter is holding back.
static bool are_old_jobs_done(const Controller *c, const Request *request) {
  return c->kernel.jobs[place_in_kernel(c, request->task.id)].period_start >= request->began_at;
}

// Step 2: make the call.

static Step call_admit(Controller *c, Request *request) {
  for (size_t at = 0; at < request->move_count; at++) {
    const headroom_Task *moved = admitted_task(c, request->moves[at].task);
    if (moved && moved->priority != request->moves[at].priority) request->kind = MOVE;
  }

  const headroom_Task *task = &request->task;
  headroom_MoveSlice moves = {request->moves, request->move_count};
  request->verdict = moves.size ? headroom_TaskSet_admit_with_moves(&c->set, task, moves)
                                : headroom_TaskSet_admit(&c->set, task);
  return request->verdict.kind == headroom_Verdict_fits ? STEP_3_SWITCH_WHILE_IDLE : DONE;
}

static Step make_the_call(Controller *c, Request *request) {
  request->called_at = c->kernel.now;
  const headroom_Task *task = &request->task;
  switch (request->kind) {
  case CHANGE:
    request->verdict = headroom_TaskSet_readmit(&c->set, task->id, task->period, task->run_time);
    return STEP_4_ADD_WORK;
  case REMOVAL:
    CHECK(headroom_TaskSet_remove(&c->set, task->id));
    return STEP_3_SWITCH_WHILE_IDLE;
  default: return call_admit(c, request);
  }
}

// Step 3: if a task has joined or left, switch while the processor is idle.

void take_priorities(Controller *c) {
  for (size_t at = 0; at < c->kernel.count; at++) {
    const headroom_Task *admitted = admitted_task(c, c->kernel.tasks[at].id);
    if (admitted) c->kernel.tasks[at].priority = admitted->priority;
  }
}

void take_ceilings(Controller *c) {
  for (int lock = 0; lock < headroom_max_locks; lock++) {
    headroom_I32OrNone ceiling = headroom_TaskSet_ceiling(&c->set, lock);
    c->kernel.ceilings[lock] = ceiling.is_some ? ceiling.value : INT32_MIN;
  }
}

Step make_the_switch(Controller *c, const Request *request) {
  take_priorities(c);
  take_ceilings(c);
  return request->kind == REMOVAL ? DONE : STEP_4_ADD_WORK;
}

// Step 4: add work last.

void start_the_newcomer(Controller *c, const Request *request, int64_t start) {
  if (request->earliest_start > start) start = request->earliest_start;
  kernel_start(&c->kernel, admitted_task(c, request->task.id), start);
}

static Step add_work(Controller *c, const Request *request) {
  if (request->kind != CHANGE) {
    start_the_newcomer(c, request, c->kernel.now);
    return DONE;
  }

  // After a refusal, these are the task's old times.
  const headroom_Task *task = admitted_task(c, request->task.id);
  kernel_retime(&c->kernel, place_in_kernel(c, task->id), (Times){task->period, task->run_time});
  return DONE;
}

// The four steps, in order, for one request at a time.

Step take_a_step(Controller *c, Request *request) {
  switch (request->step) {
  case STEP_1_TAKE_WORK_AWAY:
    if (request != &c->requests[0]) return request->step;
    return take_work_away(c, request);
  case STEP_1_WAIT_FOR_OLD_JOBS:
    if (!are_old_jobs_done(c, request)) return request->step;
    return request->kind == CHANGE ? STEP_1_WAIT_UNTIL_IDLE : STEP_2_MAKE_THE_CALL;
  case STEP_1_WAIT_UNTIL_IDLE:
    if (!kernel_is_idle(&c->kernel)) return request->step;
    return STEP_2_MAKE_THE_CALL;
  case STEP_2_MAKE_THE_CALL: return make_the_call(c, request);
  case STEP_3_SWITCH_WHILE_IDLE:
    if (!kernel_is_idle(&c->kernel)) return request->step;
    return make_the_switch(c, request);
  case STEP_4_ADD_WORK: return add_work(c, request);
  default: return DONE;
  }
}

// The queue of requests.

static Request *ask(Controller *c, Kind kind, headroom_Task task) {
  CHECK(c->request_count < MAX_REQUESTS);
  Request *request = &c->requests[c->request_count++];
  *request = (Request){.kind = kind, .step = STEP_1_TAKE_WORK_AWAY, .task = task};
  return request;
}

void ask_to_admit(Controller *c, headroom_Task task, int64_t earliest_start) {
  ask(c, ADMISSION, task)->earliest_start = earliest_start;
}

void ask_to_move(Controller *c, headroom_Task task, int64_t earliest_start,
                 headroom_MoveSlice moves) {
  Request *request = ask(c, ADMISSION, task);
  request->earliest_start = earliest_start;
  request->move_count = moves.size;
  memcpy(request->moves, moves.data, moves.size * sizeof *moves.data);
}

void ask_to_change(Controller *c, uint32_t id, Times wanted) {
  ask(c, CHANGE, (headroom_Task){.id = id, .period = wanted.period, .run_time = wanted.run_time});
}

void ask_to_remove(Controller *c, uint32_t id) { ask(c, REMOVAL, (headroom_Task){.id = id}); }

void drop_request(Controller *c, size_t at) {
  c->request_count--;
  memmove(&c->requests[at], &c->requests[at + 1], (c->request_count - at) * sizeof *c->requests);
}

void drop_removed_tasks(Controller *c) {
  for (size_t at = c->kernel.count; at-- > 0;) {
    bool has_stopped = c->kernel.tasks[at].run_time == 0;
    if (has_stopped && !admitted_task(c, c->kernel.tasks[at].id)) kernel_stop(&c->kernel, at);
  }
}
