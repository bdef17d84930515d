// Finds how long a task can be held up by a less urgent one, under priority ceiling locking.

import ./proposal { Proposal }
import ./task { Task, max_locks }

// A less urgent task that keeps the processor while it holds a lock.
pub data Blocker {
  // The id of the task that holds the lock.
  task: u32,
  lock: u8,
  time: u64,
}

// A lock's ceiling is the priority of the most urgent task that takes it. So a lock can hold up a
// task that never takes it.
fn ceiling_reaches(proposal: Proposal, lock: Int, priority: i32) -> Bool {
  require 0 <= lock < max_locks

  for at in 0..proposal.size() {
    user = proposal.task_at(at)
    if user.priority >= priority and user.lock_times[lock] > 0 { return true }
  }

  false
}

// The ceilings let only one such hold into a busy period, so the longest is the worst case.
pub fn worst_blocker(proposal: Proposal, task: Task) -> Blocker? {
  var worst: Blocker? = none
  for lock in 0..max_locks {
    if not ceiling_reaches(proposal, lock, task.priority) { continue }

    for at in 0..proposal.size() {
      holder = proposal.task_at(at)
      time = holder.lock_times[lock]
      if holder.priority < task.priority and time > time_blocked_by(worst) {
        worst = Blocker { task: holder.id, lock: u8(lock), time }
      }
    }
  }

  worst
}

pub fn time_blocked_by(blocker: Blocker?) -> u64 { blocker?.time else 0 }
