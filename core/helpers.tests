import ./task { Task }

pub const longest = u64.max_value()

// A task whose deadline is its period.
pub fn periodic(id: u32, priority: i32, period: u64, run_time: u64) -> Task {
  Task { id, priority, period, deadline: period, run_time }
}

pub fn holding(task: Task, lock: Int, time: u64) -> Task {
  var holder = copy task
  holder.lock_times[lock] = time
  holder
}
