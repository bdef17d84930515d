// Shows that rounds aren't wasted: a window only widens again if another job has come into it.
// Without this, the claims would be met by code that spent its budget and decided nothing.

import ./rules { can_preempt, demand, interference, most_periods }
import ./task { Task }

// How many jobs that can preempt a task can become ready in a window.
pub spec fn jobs_ahead(tasks: [Task], task: Task, window: Int) -> Int {
  tasks.sum(other => {
    if can_preempt(other, task) { most_periods(other, window + other.jitter) } else { 0 }
  })
}

// The most rounds that a task takes, if its deadline isn't past its period.
pub spec fn rounds_for(tasks: [Task], task: Task) -> Int {
  claim result >= 2 by {
    more_work_is_more_jobs(tasks, task, task.deadline, task.deadline)
  }

  jobs_ahead(tasks, task, task.deadline) + 2
}

// Whether a budget is sure to settle a proposal. A smaller one usually does too.
pub spec fn is_ample(max_rounds: Int, tasks: [Task]) -> Bool {
  (every task in tasks { task.deadline <= task.period })
    and tasks.sum(task => rounds_for(tasks, task)) <= max_rounds
}

// The most rounds that can have been spent on a task's first job before a window is tried.
pub spec fn rounds_to_reach(tasks: [Task], task: Task, window: Int) -> Int {
  jobs_ahead(tasks, task, window) + if demand(tasks, task, 1, window) > window { 0 } else { 1 }
}

pub proof fn more_work_is_more_jobs(tasks: [Task], task: Task, short: Int, long: Int) {
  require 0 <= short <= long
  claim 0 <= jobs_ahead(tasks, task, short) <= jobs_ahead(tasks, task, long)
  claim if jobs_ahead(tasks, task, short) == jobs_ahead(tasks, task, long) {
    interference(tasks, task, short) == interference(tasks, task, long)
  }

  other = tasks.last() else return
  more_work_is_more_jobs(tasks[..tasks.size - 1], task, short, long)
  periods_grow(other, short + other.jitter, long + other.jitter)
}

proof fn periods_grow(task: Task, short: Int, long: Int) {
  require 0 <= short <= long
  claim 0 <= most_periods(task, short) <= most_periods(task, long)
}

pub proof fn widening_pays_for_its_round(tasks: [Task], task: Task, window: Int) {
  spec needed = demand(tasks, task, 1, window)

  require window >= 1

  claim if needed > window {
    rounds_to_reach(tasks, task, window) < rounds_to_reach(tasks, task, needed)
  }

  if needed > window { more_work_is_more_jobs(tasks, task, window, needed) }
}

pub proof fn a_round_is_left(tasks: [Task], task: Task, window: Int) {
  require window >= 1
  claim rounds_to_reach(tasks, task, window) >= 0
  claim if window <= task.deadline {
    rounds_to_reach(tasks, task, window) < rounds_for(tasks, task)
  }

  more_work_is_more_jobs(tasks, task, window, max(window, task.deadline))
}
