// Decides whether a proposal is safe.

import ./blocking { max_blocker_reads }
import ./explanation { Explanation, explain }
import ./load { first_overloaded, has_room }
import ./load_lemmas { needs_at_most }
import ./proposal { Proposal }
import ./response { max_job, no_round_passed_a_deadline, try_window, worst_response }
import ./round_lemmas { is_ample, rounds_for }
import ./rules { is_on_time, is_sound, is_worst_response, meets_all_deadlines, responds_within }
import ./task { Flaw, Task, max_tasks }

// The answer to a proposal. Every case but `fits` is a refusal.
pub type Verdict =
  | fits(Margins)
  // A job could miss its deadline. If several tasks could, this is the first in order of admission.
  | late(Explanation)
  // The rounds ran out, but `load_ppm` shows that this job or a later one could be late. Go by that
  // figure, since this job may have time to spare.
  | overloaded(Explanation)
  // The rounds ran out before this job was found to be safe or late. More rounds may settle it.
  | undecided(Explanation)
  | invalid(Flaw)
  | duplicate_id
  | full
  // A change of times, or a list of pins or moves, has this id, which is neither an admitted task's
  // nor a newcomer's.
  | unknown_id(u32)
  // Such a list has this id more than once.
  | repeated_id(u32)

// A task's worst case.
pub data Margin {
  // Its id.
  task: u32,
  // The longest time from the start of a period until that period's job is done.
  response_time: u64,
  // How long before its deadline that is.
  spare_time: u64,
}

// The first `count` items are the tasks in order of admission, so any newcomer is last.
pub data Margins { count: Int, items: [Margin; max_tasks] }

const no_margin = Margin { task: 0, response_time: 0, spare_time: 0 }

pub spec fn Verdict.is_out_of_rounds(self) -> Bool { self is :overloaded(_) | :undecided(_) }

// What the analysis of some tasks says about them. It treats them all alike, and never gives one of
// the refusals that come before an analysis.
pub spec fn Verdict.is_right_for(self, tasks: [Task]) -> Bool {
  match self {
    :fits(margins) => meets_all_deadlines(tasks)
      and margins.count == tasks.size <= max_tasks
      and every at, task in tasks { margins.items[at].is_right_for(tasks, task) }
    :late(why) => (why.time_needed > why.time_available or why.time_needed == u64.max_value())
      and any task in tasks {
        why.is_right_for(tasks, task) and not is_on_time(tasks, task, why.job, task.deadline)
      }
    :overloaded(why) => why.load_ppm > 1_000_000 and any task in tasks {
      why.is_right_for(tasks, task)
        and not needs_at_most(tasks, task, 1, 1)
        and not responds_within(tasks, task, task.deadline)
    }
    :undecided(why) => why.load_ppm <= 1_000_000
      and any task in tasks { why.is_right_for(tasks, task) }
      and every task in tasks { has_room(tasks, task) }
    :invalid(_) | :duplicate_id | :full | :unknown_id(_) | :repeated_id(_) => false
  }
}

// Whether a newcomer has no flaw, a free id and a free slot. The claims judge `refusal_to_join` by
// this, so neither may call the other.
pub spec fn may_join(admitted: [Task], newcomer: Task) -> Bool {
  is_sound(newcomer)
    and admitted.size < max_tasks
    and every task in admitted { task.id != newcomer.id }
}

// A newcomer is refused for a flaw, then for a taken id, and then for a full set. Otherwise it's
// analyzed along with the admitted tasks.
pub spec fn Verdict.is_right_for_newcomer(self, admitted: [Task], newcomer: Task) -> Bool {
  is_id_taken = any task in admitted { task.id == newcomer.id }
  match self {
    :fits(_) | :late(_) | :overloaded(_) | :undecided(_) =>
      may_join(admitted, newcomer) and @is_right_for(admitted + [newcomer])
    :invalid(flaw) => not is_sound(newcomer) and flaw.is_in(newcomer)
    :duplicate_id => is_sound(newcomer) and is_id_taken
    :full => is_sound(newcomer) and not is_id_taken and admitted.size == max_tasks
    :unknown_id(_) | :repeated_id(_) => false
  }
}

// A refusal names the first task, in order of admission, that isn't found to be safe. An overload
// is found without any rounds, so that names the first that's overloaded.
pub spec fn Verdict.names_the_first_task(self, tasks: [Task]) -> Bool {
  match self {
    :late(why) | :undecided(why) => any at, named in tasks {
      named.id == why.task
        and every task in tasks[..at] { responds_within(tasks, task, task.deadline) }
    }
    :overloaded(why) => any at, named in tasks {
      named.id == why.task and every task in tasks[..at] { has_room(tasks, task) }
    }
    :fits(_) | :invalid(_) | :duplicate_id | :full | :unknown_id(_) | :repeated_id(_) => true
  }
}

pub spec fn Margin.is_right_for(self, tasks: [Task], task: Task) -> Bool {
  @task == task.id
    and is_worst_response(tasks, task, @response_time)
    and @response_time + @spare_time == task.deadline
}

// Each task is read once to analyze it, and then there's the search for its blocker.
const reads_per_task = 1 + max_blocker_reads

// Giving up takes a pass for each task's load. Its explanation takes a few more, and a search for
// a blocker.
const reads_to_give_up = (max_tasks + 4) * (max_tasks + 1) + max_blocker_reads

// The most times that a verdict reads a task. A round is up to two passes over a full set.
pub spec fn max_reads(max_rounds: Int) -> Int {
  // README.md gives this figure, which rounds up a fixed part of 274,884.
  claim result <= 128 * max_rounds + 275_000

  2 * max_tasks * max_rounds + reads_per_task * max_tasks + reads_to_give_up
}

// The verdict on a newcomer that can't join at any priorities, or none if it's worth analyzing.
// Inlining it makes a suggestion a little faster.
pub inline fn refusal_to_join(admitted: [Task], newcomer: Task) -> Verdict? {
  proved require admitted.size <= max_tasks
  claim (result is none) == may_join(admitted, newcomer)

  if newcomer.flaw() is some(flaw) { return :invalid(flaw) }
  if admitted.any(task => task.id == newcomer.id) { return :duplicate_id }
  if admitted.size == max_tasks { return :full }

  none
}

// Judges a newcomer, with everyone at their own priority.
pub fn judge(admitted: [Task], newcomer: Task, max_rounds: u32) -> Verdict {
  spec tasks = admitted + [newcomer]
  proved require admitted.size <= max_tasks, every task in admitted { is_sound(task) }
  claim result.is_right_for_newcomer(admitted, newcomer) and result.names_the_first_task(tasks)
  claim if may_join(admitted, newcomer) {
    result == analyze(Proposal(admitted, newcomer), max_rounds)
  }

  claim worst_response.calls.size <= max_tasks
  claim try_window.calls.size <= max_rounds
  claim if result.is_out_of_rounds() { try_window.calls.size == max_rounds }
  claim if is_ample(max_rounds, tasks) { not result.is_out_of_rounds() }
  claim result is :late(_) or no_round_passed_a_deadline()
  claim Proposal.task_at.calls.size <= max_reads(max_rounds)

  if refusal_to_join(admitted, newcomer) is some(refusal) { return refusal }

  analyze(Proposal(admitted, newcomer), max_rounds)
}

// Judges tasks that have no flaws, at the proposed priorities.
pub fn analyze(proposal: Proposal, max_rounds: u32) -> Verdict {
  spec tasks = proposal.tasks()
  proved require proposal.is_valid()
  claim result.is_right_for(tasks)
  claim result.names_the_first_task(tasks)
  claim if result is :overloaded(_) { first_overloaded(proposal) is not none }
  claim worst_response.calls.size <= max_tasks

  // All the tasks share one budget.
  claim try_window.calls.size <= max_rounds

  // It only gives up when the whole budget has been spent, and never on a job that it found late.
  claim if result.is_out_of_rounds() { try_window.calls.size == max_rounds }
  claim if is_ample(max_rounds, tasks) { not result.is_out_of_rounds() }
  claim result is :late(_) or no_round_passed_a_deadline()
  claim Proposal.task_at.calls.size <= max_reads(max_rounds)

  // Everyone is looked at, since a newcomer's locks can delay even the most urgent task.
  var items = [no_margin; max_tasks], rounds_left = max_rounds
  for at in 0..proposal.size() {
    invariant every done in 0..at { responds_within(tasks, tasks[done], tasks[done].deadline) }
    invariant if is_ample(max_rounds, tasks) {
      max_rounds - rounds_left <= tasks[..at].sum(task => rounds_for(tasks, task))
    }

    invariant no_round_passed_a_deadline()
    invariant worst_response.calls.size == at
    invariant try_window.calls.size == max_rounds - rounds_left
    invariant Proposal.task_at.calls.size
      <= 2 * max_tasks * (max_rounds - rounds_left) + reads_per_task * at

    task = proposal.moved_task_at(at)
    match worst_response(proposal, task, edit rounds_left) {
      :responds_in(time) => {
        items[at] = Margin { task: task.id, response_time: time, spare_time: task.deadline - time }
      }
      :late(job) => return :late(explain(proposal, task, job))
      :out_of_rounds(job) => return give_up(proposal, at, job)
    }
  }

  :fits(Margins { count: proposal.size(), items })
}

// Refuses a proposal whose rounds ran out at a job of one task. That task may be safe while another
// is starved, so everyone's load is weighed. It's inlined to save stack.
inline fn give_up(proposal: Proposal, at: Int, job: i128) -> Verdict {
  spec tasks = proposal.tasks()
  proved require proposal.is_valid(), 0 <= at < tasks.size, 1 <= job <= max_job
  proved require every task in tasks[..at] { responds_within(tasks, task, task.deadline) }
  claim result.is_out_of_rounds()
  claim if result is :overloaded(_) { first_overloaded(proposal) is not none }
  claim result.is_right_for(tasks)
  claim result.names_the_first_task(tasks)
  claim Proposal.task_at.calls.size <= reads_to_give_up

  starved = first_overloaded(proposal)
  named = starved else at
  task = proposal.moved_task_at(named)
  if starved is none { return :undecided(explain(proposal, task, job)) }

  :overloaded(explain(proposal, task, if named == at { job } else { 1 }))
}
