// The set as it would be if a new task joined.

import ./task { Task }

// It only borrows the tasks, so asking a question neither changes the set nor copies it to the
// kernel's stack.
pub data Proposal { admitted: [Task], newcomer: read Task }

pub fn Proposal.size(self) -> Int { @admitted.size + 1 }

// The newcomer comes last.
pub fn Proposal.task_at(self, at: Int) -> read Task {
  require 0 <= at <= @admitted.size

  if at < @admitted.size { @admitted[at] } else { @newcomer }
}
