// A simulated kernel, with one processor, fixed priorities and immediate priority ceiling locking.
// It runs tasks a tick at a time, and knows nothing of how the library makes its predictions.
#ifndef KERNEL_H
#define KERNEL_H
#include "headroom.h"

// A task's oldest unfinished job.
typedef struct {
  int64_t period_start, ready_at, work_left;
  int64_t hold_left[headroom_max_locks];  // 0 for a lock that it doesn't hold
  int locks_held;
  int awaited_lock;
  int64_t awaited_hold;  // 0 unless it has asked for a lock that was held
} Job;

typedef struct {
  uint64_t period, run_time;
} Times;

// A task has these times in each period that starts at `from` or later.
typedef struct {
  uint32_t id;
  int64_t from;
  Times times;
} Retiming;

enum { MAX_RETIMINGS = 256 };

typedef struct {
  bool is_random;
  bool locks_as_jobs_begin;  // This is for a kernel that isn't random.
  size_t victim;  // This task loses every tie.
  bool can_holder_lose_ties;  // Otherwise it runs ahead of the tasks at its lock's ceiling.
  int64_t now;
  size_t count;
  headroom_Task tasks[headroom_max_tasks];  // Each has the times of its oldest unfinished job.
  Job jobs[headroom_max_tasks];
  int64_t responses[headroom_max_tasks];  // The longest so far, counting unfinished jobs.
  int32_t ceilings[headroom_max_locks];
  bool has_clashed;  // Whether a job has ever found a lock held, which the ceilings should prevent.
  size_t retiming_count;
  Retiming retimings[MAX_RETIMINGS];  // All that there have been, in order.
} Kernel;

// Runs the tasks with random ties, phases, jitters, run times and nested locks, all within what
// they declare. Stores the longest response of each task, counting jobs that are still waiting.
void kernel_run_randomly(headroom_TaskSlice tasks, int64_t ticks, int64_t responses[]);

// Returns the longest response that one task shows when everything is arranged against it.
int64_t kernel_run_against(headroom_TaskSlice tasks, size_t victim, int64_t ticks);

// The rest are for a caller that drives a kernel itself, and changes its tasks as it runs.

// Gives each lock the ceiling of the most urgent task that takes it. A new kernel needs this.
void kernel_reset_ceilings(Kernel *kernel);

// Raises the ceilings of a task's locks to its priority.
void kernel_raise_ceilings(Kernel *kernel, const headroom_Task *task);

// Adds a task, whose first period may be still to come. It raises no ceiling.
void kernel_start(Kernel *kernel, const headroom_Task *task, int64_t period_start);

// Drops a task that holds no lock, and moves the last one into its place. It lowers no ceiling.
void kernel_stop(Kernel *kernel, size_t at);

// Gives a task new times from its next period. The jobs of earlier periods keep theirs. With a run
// time of 0, it has no more jobs until it's given other times.
void kernel_retime(Kernel *kernel, size_t at, Times times);

// Has a task hold a lock for its next `time` ticks of work, once the lock is free. A random kernel
// does this by itself.
void kernel_take_lock(Kernel *kernel, size_t at, int lock, int64_t time);

// Runs for a tick, and returns false if the processor was idle.
bool kernel_tick(Kernel *kernel);

bool kernel_has_a_lock_held(const Kernel *kernel);

// Whether every job that became ready before now is done.
bool kernel_is_idle(const Kernel *kernel);

#endif
