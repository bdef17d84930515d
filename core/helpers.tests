import ./explanation { Explanation }
import ./task { Task }

pub const longest = u64.max_value()

// A task whose deadline is its period.
pub fn periodic(id: u32, priority: i32, period: u64, run_time: u64) -> Task {
  Task { id, priority, period, deadline: period, run_time }
}

pub fn holding(task: Task, lock: Int, time: u64) -> Task {
  var holder = copy task
  holder.lock_times[lock] = time
  holder
}

// Lists each preempting task's id, jobs and time.
pub fn preemptions_of(why: Explanation) -> List<(u32, u64, u64)> {
  why.preemptions.items[..why.preemptions.count].map(item => (item.task, item.jobs, item.time))
}
