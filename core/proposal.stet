// The set as it would be if a new task joined, and perhaps some priorities changed.

import ./rules { at_priorities, is_sound }
import ./task { Task, max_tasks }

// It only borrows the tasks, so asking a question neither changes the set nor copies it to the
// kernel's stack.
pub data Proposal {
  admitted: [Task],
  newcomer: read Task,
  // These stand in for the tasks' own priorities, in the order of `task_at`.
  priorities: [i32; max_tasks],
} where admitted.size < max_tasks

// Proposes a newcomer, with everyone at their own priority.
pub fn Proposal.new(admitted: [Task], newcomer: Task) -> Proposal {
  require admitted.size < max_tasks
  claim result.admitted == admitted and result.newcomer == newcomer
  claim result.tasks() == admitted + [newcomer]
  claim every unused in admitted.size..max_tasks { result.priorities[unused] == newcomer.priority }

  var proposal = Proposal { admitted, newcomer, priorities: [newcomer.priority; max_tasks] }
  for at, task in admitted { proposal.priorities[at] = task.priority }
  proposal
}

// The tasks at their own priorities, and at the proposed ones.
pub spec fn Proposal.originals(self) -> [Task] { @admitted + [@newcomer] }
pub spec fn Proposal.tasks(self) -> [Task] { at_priorities(@originals(), @priorities) }

// Whether two proposals differ only in the priorities that they give their tasks.
pub spec fn Proposal.has_tasks_of(self, other: Proposal) -> Bool {
  @admitted == other.admitted
    and @newcomer == other.newcomer
    and every unused in @admitted.size + 1..max_tasks {
      @priorities[unused] == other.priorities[unused]
    }
}

// Whether it's fit to be analyzed.
pub spec fn Proposal.is_valid(self) -> Bool {
  every task in @tasks() { is_sound(task) }
}

pub fn Proposal.size(self) -> Int { @admitted.size + 1 }

// The newcomer comes last. To save a copy, the task still has its own priority.
pub fn Proposal.task_at(self, at: Int) -> read Task {
  require 0 <= at <= @admitted.size
  claim result == @originals()[at]
  claim Task { ..result, priority: @priorities[at] } == @tasks()[at]

  if at < @admitted.size { @admitted[at] } else { @newcomer }
}

// A copy of a task, at the priority that's proposed for it.
pub fn Proposal.moved_task_at(self, at: Int) -> Task {
  require 0 <= at <= @admitted.size
  claim result == @tasks()[at]

  Task { ..@task_at(at), priority: @priorities[at] }
}
