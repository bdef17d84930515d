// Shows that removing a task never delays anyone.

import ./response_lemmas { work_grows }
import ./rules {
  Job, demand, interference, is_on_time, keeps_response_times, meets_all_deadlines, responds_within,
}
import ./task { Task }

proof fn removal_lowers_demand(tasks: [Task], at: Int, task: Task, job: Int, window: Int) {
  spec rest = tasks.without(at)

  require 0 <= at < tasks.size, window >= 0

  claim demand(rest, task, job, window) <= demand(tasks, task, job, window)

  work_grows(tasks[at], task, 0, window + tasks[at].jitter)
  prove interference(rest, task, window) <= interference(tasks, task, window)
  prove every holder in rest { tasks.has(holder) }
}

proof fn removal_delays_nobody(tasks: [Task], at: Int, task: Task, limit: Int) {
  spec rest = tasks.without(at)

  require 0 <= at < tasks.size, responds_within(tasks, task, limit)

  claim responds_within(rest, task, limit)

  prove every job: Job {
    if job.number >= 1 { is_on_time(rest, task, job.number, limit) }
  } by {
    prove every window in 1..=(job.number - 1) * task.period - task.jitter + limit {
      demand(rest, task, job.number, window) <= demand(tasks, task, job.number, window)
    } by {
      removal_lowers_demand(tasks, at, task, job.number, window)
    }
  }
}

pub proof fn removal_is_safe(tasks: [Task], at: Int) {
  spec rest = tasks.without(at)

  require 0 <= at < tasks.size, meets_all_deadlines(tasks)

  claim meets_all_deadlines(rest) and keeps_response_times(tasks, rest)

  // Each task that's left still meets its deadline.
  prove every task in rest { responds_within(rest, task, task.deadline) } by {
    removal_delays_nobody(tasks, at, task, task.deadline)
  }

  // The same goes for any limit, and not just the deadline.
  prove every task in rest {
    every limit: u64 {
      if responds_within(tasks, task, limit) { responds_within(rest, task, limit) }
    }
  } by {
    // No window has more work in it than before.
    removal_delays_nobody(tasks, at, task, limit)
  }
}
