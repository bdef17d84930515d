// Shows that the windows and jobs that response.stet tries are enough to find a task's worst case.

import ./rules { Job, demand, interference, is_done_by, is_on_time, responds_within, work_ahead }
import ./task { Task }

// The interference in a stretch of time if no task had any jitter.
pub spec fn steady_work(tasks: [Task], task: Task, stretch: Int) -> Int {
  tasks.sum(other => work_ahead(other, task, stretch))
}

pub proof fn work_grows(other: Task, task: Task, short: Int, long: Int) {
  require 0 <= short <= long
  claim 0 <= work_ahead(other, task, short) <= work_ahead(other, task, long)
}

proof fn work_splits(other: Task, task: Task, a: Int, b: Int) {
  claim work_ahead(other, task, a + b) <= work_ahead(other, task, a) + work_ahead(other, task, b)

  if other.period > 0 {
    prove (a + b).ceil_div(other.period) <= a.ceil_div(other.period) + b.ceil_div(other.period)
  }
}

pub proof fn interference_grows(tasks: [Task], task: Task, short: Int, long: Int) {
  require 0 <= short <= long
  claim 0 <= steady_work(tasks, task, short) <= interference(tasks, task, short)
  claim interference(tasks, task, short) <= interference(tasks, task, long)

  other = tasks.last() else return
  interference_grows(tasks[..tasks.size - 1], task, short, long)
  work_grows(other, task, short, short + other.jitter)
}

proof fn interference_splits(tasks: [Task], task: Task, window: Int, stretch: Int) {
  claim interference(tasks, task, window + stretch)
    <= interference(tasks, task, window) + steady_work(tasks, task, stretch)

  other = tasks.last() else return
  interference_splits(tasks[..tasks.size - 1], task, window, stretch)
  work_splits(other, task, window + other.jitter, stretch)
}

// Widening a window to the work that's in it never skips the moment when the job is done.
pub proof fn widening_skips_nothing(tasks: [Task], task: Task, job: Int, window: Int) {
  spec needed = demand(tasks, task, job, window)

  require 1 <= window <= needed, not is_done_by(tasks, task, job, window - 1)

  claim not is_done_by(tasks, task, job, needed - 1)
  claim needed <= demand(tasks, task, job, needed)

  prove every wider in window..=needed { needed <= demand(tasks, task, job, wider) } by {
    interference_grows(tasks, task, window, wider)
  }
}

pub proof fn one_job_refutes(tasks: [Task], task: Task, job: Int, limit: Int) {
  require job >= 1, not is_on_time(tasks, task, job, limit)
  claim not responds_within(tasks, task, limit)
}

// If the work of the first few periods fits in those periods, then each later job does at least as
// well as the one that many jobs before it.
pub proof fn first_jobs_are_worst(tasks: [Task], task: Task, jobs: Int, stretch: Int, limit: Int) {
  require jobs >= 1, 0 <= stretch <= jobs * task.period
  require jobs * task.run_time + steady_work(tasks, task, stretch) <= stretch
  require every job in 1..=jobs { is_on_time(tasks, task, job, limit) }
  claim responds_within(tasks, task, limit)

  prove every job: Job {
    if job.number >= 1 { is_on_time(tasks, task, job.number, limit) }
  } by {
    later_job_is_on_time(tasks, task, jobs, stretch, limit, job.number)
  }
}

proof fn later_job_is_on_time(
  tasks: [Task],
  task: Task,
  jobs: Int,
  stretch: Int,
  limit: Int,
  job: Int,
) {
  require jobs >= 1, 0 <= stretch <= jobs * task.period, job >= 1
  require jobs * task.run_time + steady_work(tasks, task, stretch) <= stretch
  require every first in 1..=jobs { is_on_time(tasks, task, first, limit) }
  claim is_on_time(tasks, task, job, limit)
  decreases job

  if job <= jobs { return }

  earlier = job - jobs
  later_job_is_on_time(tasks, task, jobs, stretch, limit, earlier)
  prove every window in 1..=(earlier - 1) * task.period - task.jitter + limit {
    if demand(tasks, task, earlier, window) <= window { is_on_time(tasks, task, job, limit) }
  } by {
    interference_splits(tasks, task, window, stretch)
  }
}
