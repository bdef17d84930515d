// The terms that the claims are written in. Their arithmetic is exact, and they call none of the
// code that they judge.

import ./task { Task }

pub spec fn is_sound(task: Task) -> Bool {
  1 <= task.run_time <= task.period
    and task.jitter + task.run_time <= task.deadline
    and every time in task.lock_times { time <= task.run_time }
}
