// The terms that the claims about plans are written in. Like those in rules.stet, they call none of
// the code that they judge.

import ./rules { at_priorities, meets_all_deadlines, responds_within }
import ./task { Task, max_tasks }

// A priority for each task, by position.
pub type Priorities = [i32; max_tasks]

// Which priorities a search may give out.
pub data Leeway {
  lowest: i32,
  highest: i32,
  // The ids of the tasks that keep their own.
  pinned: [u32],
  // The tasks before this position keep theirs too.
  first_mover: Int = 0,
}

pub spec fn Leeway.frees(self, at: Int, task: Task) -> Bool {
  at >= @first_mover and @lowest <= task.priority <= @highest and not @pinned.has(task.id)
}

pub spec fn Leeway.allows(self, tasks: [Task], priorities: Priorities) -> Bool {
  tasks.size <= max_tasks and every at, task in tasks {
    if @frees(at, task) {
      @lowest <= priorities[at] <= @highest
    } else {
      priorities[at] == task.priority
    }
  }
}

pub spec fn fits_at(tasks: [Task], priorities: Priorities) -> Bool {
  meets_all_deadlines(at_priorities(tasks, priorities))
}

pub spec fn is_late_at(tasks: [Task], priorities: Priorities, at: Int) -> Bool {
  moved = at_priorities(tasks, priorities)
  0 <= at < tasks.size and not responds_within(moved, moved[at], moved[at].deadline)
}

pub spec fn nothing_fits(tasks: [Task], leeway: Leeway) -> Bool {
  every priorities: Priorities {
    not (leeway.allows(tasks, priorities) and fits_at(tasks, priorities))
  }
}

// Whether `nearer` is `planned` with the task at one position a step nearer its own priority.
pub spec fn is_step_nearer(
  tasks: [Task],
  planned: Priorities,
  nearer: Priorities,
  at: Int,
) -> Bool {
  0 <= at < tasks.size <= max_tasks
    and planned[at] != tasks[at].priority
    and nearer[at] == planned[at] + (if planned[at] < tasks[at].priority { 1 } else { -1 })
    and every other in 0..tasks.size { other == at or nearer[other] == planned[other] }
}

pub spec fn moves_no_further(tasks: [Task], planned: Priorities) -> Bool {
  every nearer: Priorities {
    every at in 0..tasks.size {
      not (is_step_nearer(tasks, planned, nearer, at) and fits_at(tasks, nearer))
    }
  }
}
