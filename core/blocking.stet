// Finds how long a task can be held up by a less urgent one, under priority ceiling locking.

import ./proposal { Proposal }
import ./rules { worst_wait, time_holding, wait_for }
import ./task { Task, max_locks, max_tasks }

// A less urgent task that keeps the processor while it holds a lock.
pub data Blocker {
  // The id of the task that holds the lock.
  task: u32,
  lock: u8,
  time: u64,
}

// The task that it names does hold up `task` with that lock, for that time.
pub spec fn is_real(blocker: Blocker, tasks: [Task], task: Task) -> Bool {
  blocker.lock < max_locks and any holder in tasks {
    holder.id == blocker.task and wait_for(tasks, task, holder, blocker.lock) == blocker.time > 0
  }
}

// A lock's ceiling is the priority of the most urgent task that takes it. So a lock can hold up a
// task that never takes it.
fn ceiling_reaches(proposal: Proposal, lock: Int, priority: i32) -> Bool {
  require 0 <= lock < max_locks
  claim result
    == any user in proposal.tasks() { time_holding(user, lock) > 0 and user.priority >= priority }
  claim Proposal.task_at.calls.size <= proposal.size()

  for at in 0..proposal.size() {
    if proposal.priorities[at] >= priority and proposal.task_at(at).lock_times[lock] > 0 {
      return true
    }
  }

  false
}

// The search for a blocker makes two passes over the tasks for each lock.
pub const max_blocker_reads = 2 * (max_tasks + 1) * max_locks

// The ceilings let only one such hold into a busy period, so the longest is the worst case.
pub fn worst_blocker(proposal: Proposal, task: Task) -> Blocker? {
  spec tasks = proposal.tasks()
  claim time_blocked_by(result) == worst_wait(tasks, task)
  claim if result is some(blocker) { is_real(blocker, tasks, task) }
  claim Proposal.task_at.calls.size <= max_blocker_reads

  var worst: Blocker? = none
  for lock in 0..max_locks {
    invariant Proposal.task_at.calls.size <= 2 * (max_tasks + 1) * lock
    invariant every holder in tasks {
      every done in 0..lock {
        wait_for(tasks, task, holder, done) <= time_blocked_by(worst)
      }
    }

    if not ceiling_reaches(proposal, lock, task.priority) { continue }

    spec worst_before = time_blocked_by(worst)
    for at in 0..proposal.size() {
      invariant Proposal.task_at.calls.size <= (max_tasks + 1) * (2 * lock + 1) + at
      invariant time_blocked_by(worst) >= worst_before
      invariant if worst is some(blocker) { is_real(blocker, tasks, task) }
      invariant every done in 0..at {
        wait_for(tasks, task, tasks[done], lock) <= time_blocked_by(worst)
      }

      if proposal.priorities[at] >= task.priority { continue }

      holder = proposal.task_at(at)
      time = holder.lock_times[lock]
      if time > time_blocked_by(worst) { worst = Blocker { task: holder.id, lock: u8(lock), time } }
    }
  }

  worst
}

pub fn time_blocked_by(blocker: Blocker?) -> u64 { blocker?.time else 0 }
