// The set as it would be after a request: with a newcomer, new priorities or new times.

import ./rules { at_priorities, is_sound }
import ./task { Task, max_tasks }

// It only borrows the tasks, so asking a question neither changes the set nor copies it to the
// kernel's stack. The last is borrowed by itself, since it may be a newcomer that's not in the set
// yet. An analysis treats it like any other.
pub data Proposal {
  earlier: [Task],
  last: read Task,
  // These stand in for the tasks' own priorities, in the order of `task_at`.
  priorities: [i32; max_tasks],
} where earlier.size < max_tasks

// Proposes some tasks, each at its own priority.
pub fn Proposal.new(earlier: [Task], last: Task) -> Proposal {
  require earlier.size < max_tasks
  claim result.earlier == earlier and result.last == last
  claim result.tasks() == earlier + [last]
  claim every unused in earlier.size..max_tasks { result.priorities[unused] == last.priority }

  var proposal = Proposal { earlier, last, priorities: [last.priority; max_tasks] }
  for at, task in earlier { proposal.priorities[at] = task.priority }
  proposal
}

// The tasks at their own priorities, and at the proposed ones.
pub spec fn Proposal.originals(self) -> [Task] { @earlier + [@last] }
pub spec fn Proposal.tasks(self) -> [Task] { at_priorities(@originals(), @priorities) }

// Whether two proposals differ only in the priorities that they give their tasks.
pub spec fn Proposal.has_tasks_of(self, other: Proposal) -> Bool {
  @earlier == other.earlier
    and @last == other.last
    and every unused in @earlier.size + 1..max_tasks {
      @priorities[unused] == other.priorities[unused]
    }
}

// Whether it's fit to be analyzed.
pub spec fn Proposal.is_valid(self) -> Bool {
  every task in @tasks() { is_sound(task) }
}

pub fn Proposal.size(self) -> Int { @earlier.size + 1 }

// To save a copy, the task still has its own priority.
pub fn Proposal.task_at(self, at: Int) -> read Task {
  require 0 <= at <= @earlier.size
  claim result == @originals()[at]
  claim Task { ..result, priority: @priorities[at] } == @tasks()[at]

  if at < @earlier.size { @earlier[at] } else { @last }
}

// A copy of a task, at the priority that's proposed for it.
pub fn Proposal.moved_task_at(self, at: Int) -> Task {
  require 0 <= at <= @earlier.size
  claim result == @tasks()[at]

  Task { ..@task_at(at), priority: @priorities[at] }
}
