// The terms that the claims are written in. Their arithmetic is exact, and they call none of the
// code that they judge.

import ./task { Task, max_locks }

pub spec fn is_sound(task: Task) -> Bool {
  1 <= task.run_time <= task.period
    and task.jitter + task.run_time <= task.deadline
    and every time in task.lock_times { time <= task.run_time }
}

pub spec fn time_holding(task: Task, lock: Int) -> Int { task.lock_times.get(lock) else 0 }

// How long `holder` can hold up `task` with one lock, under priority ceiling locking.
pub spec fn wait_for(tasks: [Task], task: Task, holder: Task, lock: Int) -> Int {
  is_raised = any user in tasks {
    time_holding(user, lock) > 0 and user.priority >= task.priority
  }

  if is_raised and holder.priority < task.priority { time_holding(holder, lock) } else { 0 }
}

// The longest of those waits.
pub spec fn blocking(tasks: [Task], task: Task) -> Int {
  claim result >= 0
  claim every holder in tasks {
    every lock in 0..max_locks { wait_for(tasks, task, holder, lock) <= result }
  }

  claim result == 0 or any holder in tasks {
    any lock in 0..max_locks { wait_for(tasks, task, holder, lock) == result }
  }

  largest(tasks.map(holder => longest_wait_for(tasks, task, holder)))
}

spec fn longest_wait_for(tasks: [Task], task: Task, holder: Task) -> Int {
  claim result >= 0
  claim every lock in 0..max_locks { wait_for(tasks, task, holder, lock) <= result }
  claim any lock in 0..max_locks { wait_for(tasks, task, holder, lock) == result }

  largest(range_list(0, max_locks).map(lock => wait_for(tasks, task, holder, lock)))
}

// The largest of some numbers and 0.
spec fn largest(numbers: [Int]) -> Int {
  claim result >= 0 and every number in numbers { number <= result }
  claim result == 0 or any number in numbers { number == result }

  last = numbers.last() else return 0
  max(largest(numbers[..numbers.size - 1]), last)
}
