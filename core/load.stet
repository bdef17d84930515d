// Measures how much of the processor a task and those that run ahead of it need in the long run.
// If that's more than all of it, some job will be late, though finding which may take for ever.

import ./capacity { overload_is_late, share, shares_ahead }
import ./proposal { Proposal }
import ./response { runs_ahead_of }
import ./rules { is_sound, responds_within }
import ./task { Task, max_tasks }

// Shares are counted in parts of this. They're rounded down, so an overload is never imagined.
const whole_processor: i128 = 1 << 62

fn share_of(task: Task) -> i128 {
  proved require is_sound(task)
  claim 0 <= result <= whole_processor and result == share(task, whole_processor)

  whole_processor * task.run_time / task.period
}

fn load_at(proposal: Proposal, task: Task) -> i128 {
  proved require proposal.is_valid(), is_sound(task)
  claim 0 <= result <= whole_processor * (max_tasks + 1)
  claim result
    == share(task, whole_processor) + shares_ahead(proposal.tasks(), task, whole_processor)

  var load = share_of(task)
  for at in 0..proposal.size() {
    invariant 0 <= load <= whole_processor * (at + 1)

    other = proposal.task_at(at)
    if runs_ahead_of(other, task) { load += share_of(other) }
  }

  load
}

pub fn is_overloaded(proposal: Proposal, task: Task) -> Bool {
  proved require proposal.is_valid(), is_sound(task)
  claim if result { not responds_within(proposal.tasks(), task, task.deadline) }

  if load_at(proposal, task) <= whole_processor { return false }
  proof overload_is_late(proposal.tasks(), task, whole_processor)
  true
}

// This rounds up, so that even a slight overload shows as more than a million.
pub fn load_in_millionths(proposal: Proposal, task: Task) -> u32 {
  proved require proposal.is_valid(), is_sound(task)

  u32((load_at(proposal, task) * 1_000_000 + whole_processor - 1) / whole_processor)
}
