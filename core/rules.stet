// The terms that the claims are written in. Their arithmetic is exact, and they call none of the
// code that they judge. They're the standard response-time test for fixed priorities, with windows
// and jobs counted from the start of a busy period, as response.stet describes.

import ./task { Task, max_locks }

pub spec fn is_sound(task: Task) -> Bool {
  1 <= task.run_time <= task.period
    and task.jitter + task.run_time <= task.deadline
    and every time in task.lock_times { time <= task.run_time }
}

pub spec fn time_holding(task: Task, lock: Int) -> Int { task.lock_times.get(lock) else 0 }

// How long `holder` can hold up `task` with one lock, under priority ceiling locking.
pub spec fn wait_for(tasks: [Task], task: Task, holder: Task, lock: Int) -> Int {
  is_raised = any user in tasks {
    time_holding(user, lock) > 0 and user.priority >= task.priority
  }

  if is_raised and holder.priority < task.priority { time_holding(holder, lock) } else { 0 }
}

// The longest of those waits.
pub spec fn worst_wait(tasks: [Task], task: Task) -> Int {
  claim result >= 0
  claim every holder in tasks {
    every lock in 0..max_locks { wait_for(tasks, task, holder, lock) <= result }
  }

  claim result == 0 or any holder in tasks {
    any lock in 0..max_locks { wait_for(tasks, task, holder, lock) == result }
  }

  largest(tasks.map(holder => longest_wait_for(tasks, task, holder)))
}

spec fn longest_wait_for(tasks: [Task], task: Task, holder: Task) -> Int {
  claim result >= 0
  claim every lock in 0..max_locks { wait_for(tasks, task, holder, lock) <= result }
  claim any lock in 0..max_locks { wait_for(tasks, task, holder, lock) == result }

  largest(range_list(0, max_locks).map(lock => wait_for(tasks, task, holder, lock)))
}

pub spec fn can_preempt(other: Task, task: Task) -> Bool {
  other.id != task.id and other.priority >= task.priority
}

// The most periods of a task that can start in a stretch of time.
pub spec fn most_periods(task: Task, stretch: Int) -> Int {
  if task.period > 0 { stretch.ceil_div(task.period) } else { 0 }
}

// The run time of the jobs whose periods start in a stretch of time, if they can preempt `task`.
pub spec fn work_ahead(other: Task, task: Task, stretch: Int) -> Int {
  if can_preempt(other, task) { most_periods(other, stretch) * other.run_time } else { 0 }
}

pub spec fn interference(tasks: [Task], task: Task, window: Int) -> Int {
  tasks.sum(other => work_ahead(other, task, window + other.jitter))
}

// All the work that a job can have to wait for in a window, including its own.
pub spec fn demand(tasks: [Task], task: Task, job: Int, window: Int) -> Int {
  worst_wait(tasks, task) + job * task.run_time + interference(tasks, task, window)
}

// A job is done once some window has been long enough for all the work in it.
pub spec fn is_done_by(tasks: [Task], task: Task, job: Int, time: Int) -> Bool {
  any window in 1..=time { demand(tasks, task, job, window) <= window }
}

// Whether a job is done within `limit` of the start of its period.
pub spec fn is_on_time(tasks: [Task], task: Task, job: Int, limit: Int) -> Bool {
  is_done_by(tasks, task, job, (job - 1) * task.period - task.jitter + limit)
}

// Unlike `every n: Int`, `every job: Job` doesn't stop at 64 bits.
pub spec data Job { number: Int }

// This speaks of every job that there will ever be, and not just those that the code looks at.
pub spec fn responds_within(tasks: [Task], task: Task, limit: Int) -> Bool {
  every job: Job {
    if job.number >= 1 { is_on_time(tasks, task, job.number, limit) }
  }
}

pub spec fn is_worst_response(tasks: [Task], task: Task, time: Int) -> Bool {
  responds_within(tasks, task, time) and not responds_within(tasks, task, time - 1)
}

pub spec fn meets_all_deadlines(tasks: [Task]) -> Bool {
  every task in tasks { responds_within(tasks, task, task.deadline) }
}

// Whether each task that's left still responds within any time that it did before.
pub spec fn keeps_response_times(before: [Task], after: [Task]) -> Bool {
  every task in after {
    every limit: u64 {
      if responds_within(before, task, limit) { responds_within(after, task, limit) }
    }
  }
}

// `can_preempt` tells tasks apart by their ids, so it would overlook one whose id was repeated.
pub spec fn has_unique_ids(tasks: [Task]) -> Bool {
  every at in 0..tasks.size {
    every earlier in 0..at { tasks[earlier].id != tasks[at].id }
  }
}

// The tasks with new priorities, which are given by position. Those past the last keep their own.
pub spec fn at_priorities(tasks: [Task], priorities: [i32]) -> [Task] {
  claim result.size == tasks.size
  claim every at, task in tasks {
    result[at] == Task { ..task, priority: priorities.get(at) else task.priority }
  }

  range_list(0, tasks.size).map(at => {
    Task { ..tasks[at], priority: priorities.get(at) else tasks[at].priority }
  })
}

// The tasks, with a new period and run time for the one that has this id.
pub spec fn with_times(tasks: [Task], id: u32, period: u64, run_time: u64) -> [Task] {
  tasks.map(task => if task.id == id { Task { ..task, period, run_time } } else { task })
}

// The largest of some numbers and 0.
spec fn largest(numbers: [Int]) -> Int {
  claim result >= 0 and every number in numbers { number <= result }
  claim result == 0 or any number in numbers { number == result }

  last = numbers.last() else return 0
  max(largest(numbers[..numbers.size - 1]), last)
}
