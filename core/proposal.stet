// The set as it would be if a new task joined.

import ./rules { is_sound }
import ./task { Task, max_tasks }

// It only borrows the tasks, so asking a question neither changes the set nor copies it to the
// kernel's stack.
pub data Proposal { admitted: [Task], newcomer: read Task } where admitted.size <= max_tasks

pub spec fn Proposal.tasks(self) -> [Task] { @admitted + [@newcomer] }

// Whether it's fit to be analyzed.
pub spec fn Proposal.is_valid(self) -> Bool {
  @admitted.size < max_tasks and every task in @tasks() { is_sound(task) }
}

pub fn Proposal.size(self) -> Int { @admitted.size + 1 }

// The newcomer comes last.
pub fn Proposal.task_at(self, at: Int) -> read Task {
  require 0 <= at <= @admitted.size
  claim result == @tasks()[at]

  if at < @admitted.size { @admitted[at] } else { @newcomer }
}
