// Helpers for the tests of whole sets. Those that need no set are in core/helpers.tests.

import ../core/helpers { holding, periodic }
import ../core/task { Task, max_tasks }
import ../core/verdict { Verdict }
import ../headroom { TaskSet, default_max_rounds }

// The motor controller of hosts/c/motor.c, before the vibration log joins.
pub const motor = [
  holding(Task { ..periodic(0, 50, 100, 25), deadline: 50 }, 0, 3),
  Task { ..periodic(1, 40, 1000, 200), deadline: 600, jitter: 20 },
  holding(Task { ..periodic(2, 30, 2000, 300), jitter: 100 }, 1, 40),
  holding(Task { ..periodic(3, 10, 10_000, 900), deadline: 8000 }, 1, 80),
]

// Admits the tasks in order, and expects each to fit.
pub fn set_of(tasks: [Task], max_rounds: u32 = default_max_rounds) -> TaskSet {
  var set = TaskSet.new(max_rounds)
  for task in tasks { expect set.admit(task) is :fits(_) }
  set
}

// A full set, in which each task is less urgent than the one before it.
pub fn full_ladder() -> TaskSet {
  set_of(List.filled_by(max_tasks, id => periodic(u32(id), i32(max_tasks - id), 1000, 10)))
}

// Lists each task's id, response time and spare time, or nothing for a refusal.
pub fn margins_in(verdict: Verdict) -> List<(u32, u64, u64)> {
  :fits(margins) = verdict else return []
  margins.items[..margins.count].map(item => (item.task, item.response_time, item.spare_time))
}
