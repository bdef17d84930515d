// Measures how much of the processor a task and those that run ahead of it need in the long run.
// If that's more than all of it, some job will be late, though finding which may take for ever.

import ./load_lemmas { load, needs_at_most, one_span_bounds_load, overload_is_late, share }
import ./proposal { Proposal }
import ./response { runs_ahead_of }
import ./rules { is_sound, responds_within }
import ./task { Task, max_tasks }

// Shares are counted in parts of this. They're rounded down, so an overload is never imagined.
const whole_processor: i128 = 1 << 62

fn share_of(task: Task) -> i128 {
  proved require is_sound(task)
  claim 0 <= result <= whole_processor and result == share(task, whole_processor)

  whole_processor * task.run_time / task.period
}

fn load_at(proposal: Proposal, task: Task) -> i128 {
  proved require proposal.is_valid(), is_sound(task)
  claim 0 <= result <= whole_processor * (max_tasks + 1)
  claim result == load(proposal.tasks(), task, whole_processor)

  var total = share_of(task)
  for at in 0..proposal.size() {
    invariant 0 <= total <= whole_processor * (at + 1)
    invariant total == load(proposal.tasks()[..at], task, whole_processor)

    other = proposal.task_at(at)
    if runs_ahead_of(other, proposal.priorities[at], task) { total += share_of(other) }
  }

  total
}

// An overload of up to 2 parts in this many may be lost in the rounding.
const overload_precision = 100_000_000_000_000_000

// Whether a task and those that can preempt it fit on the processor, but for that rounding.
pub spec fn has_room(tasks: [Task], task: Task) -> Bool {
  needs_at_most(tasks, task, overload_precision + 2, overload_precision)
}

fn is_overloaded(proposal: Proposal, task: Task) -> Bool {
  spec tasks = proposal.tasks()
  proved require proposal.is_valid(), is_sound(task)
  claim if result {
    not needs_at_most(tasks, task, 1, 1) and not responds_within(tasks, task, task.deadline)
  } else {
    has_room(tasks, task)
  }

  claim result == (load_in_millionths(proposal, task) > 1_000_000)

  proof one_span_bounds_load(
    tasks,
    task,
    whole_processor,
    overload_precision + 2,
    overload_precision,
  )
  if load_at(proposal, task) <= whole_processor { return false }
  proof overload_is_late(tasks, task, whole_processor)
  true
}

// Returns the position of the first task that's overloaded, in order of admission.
pub fn first_overloaded(proposal: Proposal) -> Int? {
  spec tasks = proposal.tasks()
  proved require proposal.is_valid()
  claim if result is some(at) { 0 <= at < tasks.size and is_overloaded(proposal, tasks[at]) }
  claim every task in tasks[..result else tasks.size] { has_room(tasks, task) }
  claim if result is none {
    every task in tasks { load_in_millionths(proposal, task) <= 1_000_000 }
  }

  claim Proposal.task_at.calls.size <= max_tasks * (max_tasks + 1)

  for at in 0..proposal.size() {
    invariant Proposal.task_at.calls.size <= at * (max_tasks + 1)

    if is_overloaded(proposal, proposal.moved_task_at(at)) { return at }
  }

  none
}

// Whether a load is right to within a millionth of the processor.
pub spec fn is_load_in_millionths(ppm: Int, tasks: [Task], task: Task) -> Bool {
  needs_at_most(tasks, task, ppm + 1, 1_000_000)
    and not needs_at_most(tasks, task, ppm - 1, 1_000_000)
}

// This rounds up, so that even a slight overload shows as more than a million.
pub fn load_in_millionths(proposal: Proposal, task: Task) -> u32 {
  spec tasks = proposal.tasks()
  proved require proposal.is_valid(), is_sound(task)
  claim is_load_in_millionths(result, tasks, task)

  ppm = (load_at(proposal, task) * 1_000_000 + whole_processor - 1) / whole_processor
  proof one_span_bounds_load(tasks, task, whole_processor, ppm + 1, 1_000_000)
  proof one_span_bounds_load(tasks, task, whole_processor, ppm - 1, 1_000_000)
  u32(ppm)
}
