// Shows that slowing a task never makes anyone late, which is what lets period_search.stet halve
// its range.

import ./rules {
  Job, demand, interference, is_on_time, meets_all_deadlines, most_periods, responds_within,
  wait_for, work_ahead, worst_wait,
}
import ./task { Task, max_locks }

// Whether `slow` is the same task as `fast`, with a period and a deadline that are no shorter.
pub spec fn is_slowed(slow: Task, fast: Task) -> Bool {
  slow.period >= fast.period
    and slow.deadline >= fast.deadline
    and slow == Task { ..fast, period: slow.period, deadline: slow.deadline }
}

// The task, slowed to a period. A deadline that moves with it goes as far as 64 bits allow.
pub spec fn at_period(task: Task, period: u64, moves_deadline: Bool) -> Task {
  claim is_slowed(result, task)

  extra = max(period - task.period, 0)
  deadline = task.deadline + if moves_deadline { extra } else { 0 }
  Task { ..task, period: task.period + extra, deadline: min(deadline, u64.max_value()) }
}

// `before` and `after` are any one task, without and with the slowing.
proof fn interference_falls(
  others: [Task],
  slow: Task,
  fast: Task,
  after: Task,
  before: Task,
  window: Int,
) {
  require is_slowed(slow, fast), is_slowed(after, before), fast.period >= 1, window >= 0
  claim interference(others + [slow], after, window)
    <= interference(others + [fast], before, window)

  prove work_ahead(slow, after, window + slow.jitter)
    <= work_ahead(fast, before, window + fast.jitter)
}

proof fn stays_on_time(
  others: [Task],
  slow: Task,
  fast: Task,
  after: Task,
  before: Task,
  job: Int,
) {
  require is_slowed(slow, fast), is_slowed(after, before), fast.period >= 1, job >= 1
  require is_on_time(others + [fast], before, job, before.deadline)
  claim is_on_time(others + [slow], after, job, after.deadline)

  prove every window in 1..=(job - 1) * before.period - before.jitter + before.deadline {
    demand(others + [slow], after, job, window) <= demand(others + [fast], before, job, window)
  } by {
    interference_falls(others, slow, fast, after, before, window)
  }
}

proof fn stays_safe(others: [Task], slow: Task, fast: Task, after: Task, before: Task) {
  require is_slowed(slow, fast), is_slowed(after, before), fast.period >= 1
  require responds_within(others + [fast], before, before.deadline)
  claim responds_within(others + [slow], after, after.deadline)

  prove every job: Job {
    if job.number >= 1 {
      is_on_time(others + [slow], after, job.number, after.deadline)
    }
  } by {
    stays_on_time(others, slow, fast, after, before, job.number)
  }
}

pub proof fn slowing_is_safe(others: [Task], slow: Task, fast: Task) {
  require is_slowed(slow, fast), fast.period >= 1, meets_all_deadlines(others + [fast])
  claim meets_all_deadlines(others + [slow])

  stays_safe(others, slow, fast, slow, fast)

  // The others see fewer of its jobs, and the same locks.
  prove every task in others { responds_within(others + [slow], task, task.deadline) } by {
    // Each of them is the same before and after.
    stays_safe(others, slow, fast, task, task)
  }
}
