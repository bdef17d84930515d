#include "kernel.h"
#include <assert.h>
#include "random.h"

// The ends of a range are where the bad cases are, so they come up most often.
static int64_t random_between(int64_t low, int64_t high) {
  switch (random_below(4)) {
  case 0: return low;
  case 1: return low + (int64_t)random_below(high - low + 1);
  default: return high;
  }
}

static void begin_job(Kernel *kernel, size_t at, int64_t period_start) {
  headroom_Task *task = &kernel->tasks[at];
  for (size_t n = 0; n < kernel->retiming_count; n++) {
    const Retiming *retiming = &kernel->retimings[n];
    if (retiming->id != task->id || retiming->from > period_start) continue;
    task->period = retiming->times.period;
    task->run_time = retiming->times.run_time;
  }

  Job *job = &kernel->jobs[at];
  job->period_start = period_start;
  if (task->run_time == 0) {
    job->ready_at = INT64_MAX;
    return;
  }
  job->ready_at = period_start + (kernel->is_random ? random_between(0, task->jitter) : 0);
  job->work_left = kernel->is_random ? random_between(1, task->run_time) : (int64_t)task->run_time;
}

void kernel_raise_ceilings(Kernel *kernel, const headroom_Task *task) {
  for (int lock = 0; lock < headroom_max_locks; lock++) {
    if (task->lock_times.data[lock] && task->priority > kernel->ceilings[lock]) {
      kernel->ceilings[lock] = task->priority;
    }
  }
}

void kernel_reset_ceilings(Kernel *kernel) {
  for (int lock = 0; lock < headroom_max_locks; lock++) kernel->ceilings[lock] = INT32_MIN;
  for (size_t at = 0; at < kernel->count; at++) kernel_raise_ceilings(kernel, &kernel->tasks[at]);
}

void kernel_start(Kernel *kernel, const headroom_Task *task, int64_t period_start) {
  assert(kernel->count < headroom_max_tasks);
  size_t at = kernel->count++;
  kernel->tasks[at] = *task;
  kernel->jobs[at] = (Job){0};
  kernel->responses[at] = 0;
  begin_job(kernel, at, period_start);
}

void kernel_stop(Kernel *kernel, size_t at) {
  assert(at < kernel->count && !kernel->jobs[at].locks_held);
  size_t last = --kernel->count;
  kernel->tasks[at] = kernel->tasks[last];
  kernel->jobs[at] = kernel->jobs[last];
  kernel->responses[at] = kernel->responses[last];
}

void kernel_retime(Kernel *kernel, size_t at, Times times) {
  assert(kernel->retiming_count < MAX_RETIMINGS);
  kernel->retimings[kernel->retiming_count++] = (Retiming){kernel->tasks[at].id, kernel->now, times};

  // The periods of a task that was stopped have gone by without jobs.
  const headroom_Task *task = &kernel->tasks[at];
  int64_t period_start = kernel->jobs[at].period_start;
  while (task->run_time == 0 && period_start < kernel->now) period_start += (int64_t)task->period;
  if (period_start >= kernel->now) begin_job(kernel, at, period_start);
}

bool kernel_has_a_lock_held(const Kernel *kernel) {
  for (size_t at = 0; at < kernel->count; at++) {
    if (kernel->jobs[at].locks_held) return true;
  }
  return false;
}

bool kernel_is_idle(const Kernel *kernel) {
  for (size_t at = 0; at < kernel->count; at++) {
    if (kernel->jobs[at].ready_at < kernel->now) return false;
  }
  return true;
}

static void boot(Kernel *kernel, headroom_TaskSlice tasks) {
  for (size_t at = 0; at < tasks.size; at++) {
    // Nothing runs before tick 0, so a period that starts before it has used all of its jitter.
    const headroom_Task *task = &tasks.data[at];
    int64_t phase = kernel->is_random ? (int64_t)random_below(task->period) : 0;
    kernel_start(kernel, task, phase - (int64_t)task->jitter);
  }
  kernel_reset_ceilings(kernel);
}

// A job that holds a lock runs at that lock's ceiling.
static int64_t rank_of(const Kernel *kernel, size_t at) {
  const Job *job = &kernel->jobs[at];
  int standing = at != kernel->victim;
  int64_t rank = 3 * (int64_t)kernel->tasks[at].priority + standing;
  for (int lock = 0; job->locks_held && lock < headroom_max_locks; lock++) {
    int64_t raised = 3 * (int64_t)kernel->ceilings[lock] + (kernel->can_holder_lose_ties ? standing : 2);
    if (job->hold_left[lock] && raised > rank) rank = raised;
  }
  return rank;
}

static bool is_held(const Kernel *kernel, int lock) {
  for (size_t at = 0; at < kernel->count; at++) {
    if (kernel->jobs[at].hold_left[lock]) return true;
  }
  return false;
}

void kernel_take_lock(Kernel *kernel, size_t at, int lock, int64_t time) {
  Job *job = &kernel->jobs[at];
  if (is_held(kernel, lock)) {
    kernel->has_clashed = true;
    job->awaited_lock = lock;
    job->awaited_hold = time;
    return;
  }
  job->awaited_hold = 0;
  job->hold_left[lock] = time;
  job->locks_held++;
}

static void maybe_take_locks(Kernel *kernel, size_t at) {
  const Job *job = &kernel->jobs[at];
  for (int lock = 0; !job->awaited_hold && lock < headroom_max_locks; lock++) {
    int64_t longest = kernel->tasks[at].lock_times.data[lock];
    if (!longest || job->hold_left[lock] || random_below(3)) continue;

    // A hold has to end before its job does, and before any hold that it's nested in.
    if (job->work_left < longest) longest = job->work_left;
    for (int outer = 0; outer < headroom_max_locks; outer++) {
      if (job->hold_left[outer] && job->hold_left[outer] < longest) longest = job->hold_left[outer];
    }
    kernel_take_lock(kernel, at, lock, random_between(1, longest));
  }
}

static void take_every_lock(Kernel *kernel, size_t at) {
  const Job *job = &kernel->jobs[at];
  for (int lock = 0; !job->awaited_hold && lock < headroom_max_locks; lock++) {
    int64_t time = kernel->tasks[at].lock_times.data[lock];
    if (!time || job->hold_left[lock]) continue;
    kernel_take_lock(kernel, at, lock, time < job->work_left ? time : job->work_left);
  }
}

// Has a job take the locks for its next tick of work, and returns false if it has to wait for one.
static bool take_locks(Kernel *kernel, size_t at) {
  const Job *job = &kernel->jobs[at];
  if (job->awaited_hold) kernel_take_lock(kernel, at, job->awaited_lock, job->awaited_hold);
  if (kernel->is_random) maybe_take_locks(kernel, at);
  bool is_beginning = job->work_left == (int64_t)kernel->tasks[at].run_time;
  if (kernel->locks_as_jobs_begin && is_beginning) take_every_lock(kernel, at);
  return !job->awaited_hold;
}

static void run_for_a_tick(Kernel *kernel, size_t at) {
  Job *job = &kernel->jobs[at];
  for (int lock = 0; job->locks_held && lock < headroom_max_locks; lock++) {
    if (job->hold_left[lock] && --job->hold_left[lock] == 0) job->locks_held--;
  }
  if (--job->work_left > 0) return;

  // Now and then a period runs long, so that the tasks drift through different alignments.
  int64_t drift = kernel->is_random && random_below(16) == 0;
  begin_job(kernel, at, job->period_start + (int64_t)kernel->tasks[at].period + drift);
}

// Finds the most urgent job that can run, and returns false if there's none. A random kernel tosses
// a coin for each tie.
static bool choose(const Kernel *kernel, int64_t now, size_t *chosen) {
  int64_t best_rank = INT64_MIN;
  for (size_t at = 0; at < kernel->count; at++) {
    const Job *job = &kernel->jobs[at];
    if (job->ready_at > now || (job->awaited_hold && is_held(kernel, job->awaited_lock))) continue;

    int64_t rank = rank_of(kernel, at);
    if (rank > best_rank || (rank == best_rank && kernel->is_random && random_below(2))) {
      best_rank = rank;
      *chosen = at;
    }
  }
  return best_rank > INT64_MIN;
}

bool kernel_tick(Kernel *kernel) {
  int64_t now = kernel->now++;
  for (size_t at = 0; at < kernel->count; at++) {
    if (kernel->jobs[at].ready_at > now) continue;

    int64_t age = now + 1 - kernel->jobs[at].period_start;
    if (age > kernel->responses[at]) kernel->responses[at] = age;
  }

  size_t chosen = 0;
  do {
    if (!choose(kernel, now, &chosen)) return false;
  } while (!take_locks(kernel, chosen));
  run_for_a_tick(kernel, chosen);
  return true;
}

static void run(Kernel *kernel, int64_t ticks) {
  while (kernel->now < ticks) kernel_tick(kernel);
  assert(!kernel->has_clashed);
}

void kernel_run_randomly(headroom_TaskSlice tasks, int64_t ticks, int64_t responses[]) {
  Kernel kernel = {.is_random = true, .victim = random_below(tasks.size)};
  boot(&kernel, tasks);
  run(&kernel, ticks);
  for (size_t at = 0; at < tasks.size; at++) responses[at] = kernel.responses[at];
}

// All the tasks become ready at once. That's tried with no lock held, and then with each lock that
// a less urgent task could have taken an instant before.
int64_t kernel_run_against(headroom_TaskSlice tasks, size_t victim, int64_t ticks) {
  Kernel booted = {.victim = victim};
  boot(&booted, tasks);
  Kernel kernel = booted;
  run(&kernel, ticks);
  int64_t worst = kernel.responses[victim];

  for (size_t at = 0; at < tasks.size; at++) {
    if (tasks.data[at].priority >= tasks.data[victim].priority) continue;
    for (int lock = 0; lock < headroom_max_locks; lock++) {
      if (!tasks.data[at].lock_times.data[lock]) continue;
      kernel = booted;
      kernel_take_lock(&kernel, at, lock, tasks.data[at].lock_times.data[lock]);
      run(&kernel, ticks);
      if (kernel.responses[victim] > worst) worst = kernel.responses[victim];
    }
  }
  return worst;
}
