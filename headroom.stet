// Tells a real-time kernel whether a new periodic task can join without making any task late.

// A panic would stop the kernel.
must not panic

import ./core/lists { is_good_list, is_known, names_first_bad_id }
import ./core/load_lemmas { safe_tasks_fit_on_the_processor, share }
import ./core/moves { Move, after_moves, ids_in, judge_moves, priority_after }
import ./core/period_lemmas { at_period, is_slowed, slowing_is_safe }
import ./core/period_search { PeriodSearch }
import ./core/plan { Plan, make_plan, max_plan_looks }
import ./core/plan_rules { Leeway }
import ./core/proposal { Proposal }
import ./core/removal_lemmas { removal_is_safe }
import ./core/response { no_round_passed_a_deadline, try_window, worst_response }
import ./core/round_lemmas { is_ample }
import ./core/rules {
  has_unique_ids, is_sound, keeps_response_times, meets_all_deadlines, time_holding, with_times,
}
import ./core/task { Task, max_locks, max_tasks }
import ./core/verdict { Verdict, analyze, judge, max_reads, may_join }

// A limit on rounds that most sets stay far below. README.md says which don't.
export const default_max_rounds = 20_000

// The admitted tasks. It owns no memory, so the kernel can keep it anywhere, may copy it, and
// needn't free it.
pub type TaskSet { slots: [Task; max_tasks], count: Int, max_rounds: u32 }
  where 0 <= count <= max_tasks
  claim every task in @slots[..@count] { is_sound(task) }
  claim has_unique_ids(@slots[..@count])
  // Nobody in the set can miss a deadline.
  claim meets_all_deadlines(@slots[..@count])
  claim every method { @max_rounds == old @max_rounds }

const vacant = Task { id: 0, priority: 0, period: 0, deadline: 0, run_time: 0 }

// Makes an empty set. `max_rounds` limits the time that a verdict takes. A round is at most two
// passes over the tasks, with one division for each task in a pass.
export fn TaskSet.new(max_rounds: u32) -> TaskSet {
  claim result.tasks().is_empty() and result.max_rounds == max_rounds
  claim terminates
  claim never allocates

  TaskSet { slots: [vacant; max_tasks], count: 0, max_rounds }
}

// The admitted tasks, in order of admission.
export fn TaskSet.tasks(self) -> [Task] {
  claim terminates
  claim never allocates

  @slots[..@count]
}

// The priority of the most urgent admitted task that takes a lock, or none if nobody takes it.
export fn TaskSet.ceiling(self, lock: Int) -> i32? {
  claim (result is none) == every task in @tasks() { time_holding(task, lock) == 0 }
  claim if result is some(ceiling) {
    (any task in @tasks() { time_holding(task, lock) > 0 and task.priority == ceiling })
      and every task in @tasks() { time_holding(task, lock) == 0 or task.priority <= ceiling }
  }

  claim terminates
  claim never allocates

  if not (0 <= lock < max_locks) { return none }

  var highest: i32? = none
  for task in @tasks() {
    if task.lock_times[lock] > 0 { highest = max(task.priority, highest else task.priority) }
  }

  highest
}

// Says whether a newcomer would fit, without admitting it. An admitted task's id is taken, so to
// try new times for one, call `readmit` on a copy of the set.
export fn TaskSet.check(self, task: Task) -> Verdict {
  claim result.is_right_for_newcomer(@tasks(), task)
  claim result.names_the_first_task(@tasks() + [task])

  // It only gives up when it has to.
  claim if result.is_out_of_rounds() { try_window.calls.size == @max_rounds }
  claim if is_ample(@max_rounds, @tasks() + [task]) { not result.is_out_of_rounds() }
  claim result is :late(_) or no_round_passed_a_deadline()

  // It takes bounded time.
  claim try_window.calls.size <= @max_rounds
  claim Proposal.task_at.calls.size <= max_reads(@max_rounds)
  claim terminates
  claim never allocates

  judge(@tasks(), task, @max_rounds)
}

// Admits a task if it fits. Otherwise the set is untouched. Copy a task that came from `tasks`
// first, since a pointer into the set stops the call with a trap. README.md says when a running
// kernel may call this, and when it may start the task.
export fn TaskSet.admit(edit self, task: Task) -> Verdict {
  claim result == (old self).check(task)
  claim result.is_right_for_newcomer((old self).tasks(), task)
  claim if result is :fits(_) {
    @tasks() == (old self).tasks() + [task]
  } else {
    identical(self, old self)
  }

  claim try_window.calls.size <= old @max_rounds
  claim if result.is_out_of_rounds() { try_window.calls.size == old @max_rounds }
  claim Proposal.task_at.calls.size <= max_reads(old @max_rounds)
  claim terminates
  claim never allocates

  verdict = @check(task)
  if verdict is :fits(_) {
    @slots[@count] = task
    @count += 1
  }

  verdict
}

// Admits a task and makes every move, if everyone fits at the new priorities. Otherwise the set is
// untouched. A move may name the newcomer. As for `admit`, pass no pointer into the set. README.md
// says when a running kernel may call this, and when it may switch to the new priorities.
export fn TaskSet.admit_with_moves(edit self, task: Task, moves: [Move]) -> Verdict {
  spec before = (old self).tasks()
  spec tasks = before + [task]
  spec moved = after_moves(tasks, moves)
  claim result == judge_moves(before, task, moves, old @max_rounds)
  claim if not may_join(before, task) {
    result == (old self).check(task)
  } else if not is_good_list(tasks, ids_in(moves)) {
    names_first_bad_id(result, tasks, ids_in(moves))
  } else {
    result.is_right_for(moved) and result.names_the_first_task(moved)
  }

  // The moves are all or none.
  claim if result is :fits(_) { @tasks() == moved } else { identical(self, old self) }

  // It only gives up when it has to.
  claim if result.is_out_of_rounds() { try_window.calls.size == old @max_rounds }
  claim if is_ample(old @max_rounds, moved) { not result.is_out_of_rounds() }
  claim result is :late(_) or no_round_passed_a_deadline()

  // It takes bounded time.
  claim try_window.calls.size <= old @max_rounds
  claim terminates
  claim never allocates

  verdict = judge_moves(@tasks(), task, moves, @max_rounds)
  if verdict is :fits(_) {
    @slots[@count] = task
    @count += 1
    for at in 0..@count { @slots[at].priority = priority_after(@slots[at], moves) }
  }

  verdict
}

// Admits a task again, in its place, with a new period and run time, if everyone then fits.
// Otherwise the set is left as it was. The verdict counts no work from the old times, or from a
// task that was removed, so README.md says when a running kernel may call this.
export fn TaskSet.readmit(edit self, id: u32, period: u64, run_time: u64) -> Verdict {
  spec before = (old self).tasks()
  spec after = with_times(before, id, period, run_time)
  claim if not is_known(before, id) {
    result == :unknown_id(id)
  } else if any task in after { not is_sound(task) } {
    result is :invalid(flaw) and any task in after { task.id == id and flaw.is_in(task) }
  } else {
    result.is_right_for(after) and result.names_the_first_task(after)
  }

  // Nothing changes but those two times, and a refusal never costs the task its old ones.
  claim if result is :fits(_) { @tasks() == after } else { identical(self, old self) }

  // It only gives up when it has to.
  claim if result.is_out_of_rounds() { try_window.calls.size == old @max_rounds }
  claim if is_ample(old @max_rounds, after) { not result.is_out_of_rounds() }
  claim result is :late(_) or no_round_passed_a_deadline()

  // It takes bounded time.
  claim try_window.calls.size <= old @max_rounds
  claim Proposal.task_at.calls.size <= max_reads(old @max_rounds)
  claim terminates
  claim never allocates

  at = @tasks().find_where(task => task.id == id) else return :unknown_id(id)
  original = @slots[at]
  changed = Task { ..original, period, run_time }
  if changed.flaw() is some(flaw) { return :invalid(flaw) }

  // The times are tried in place, since a copy of the set wouldn't fit on a kernel's stack.
  @slots[at] = changed
  verdict = analyze(Proposal(@slots[..@count - 1], @slots[@count - 1]), @max_rounds)
  if verdict is not :fits(_) { @slots[at] = original }

  verdict
}

// Takes a task out of the set, and returns whether it was there. Call this only when its last job
// is done. The work that it held up may still be waiting, so change nothing else until the
// processor has been idle and the ceilings are lowered, as README.md describes.
export fn TaskSet.remove(edit self, id: u32) -> Bool {
  spec before = (old self).tasks()
  claim if before.find_where(task => task.id == id) is some(at) {
    result and @tasks() == before.without(at)
  } else {
    not result and identical(self, old self)
  }

  // Nobody loses any spare time.
  claim keeps_response_times(before, @tasks())

  claim terminates
  claim never allocates

  found = @tasks().find_where(task => task.id == id) else return false
  for at in found + 1..@count {
    // The tasks before `at` have closed the gap.
    invariant @slots[..at - 1] == before[..at].without(found)

    @slots[at - 1] = @slots[at]
  }

  @count -= 1
  prove @slots[..@count] == before.without(found)
  proof removal_is_safe(before, found)
  true
}

// Returns a newcomer with a period at which it would fit, which is its own if it fits already, or
// none if the longest period is refused. It's the shortest that fits, unless the period a tick
// below it is undecided. With `moves_deadline`, its deadline grows by as many ticks as its period,
// up to UINT64_MAX. This admits nothing, and takes as long as up to 66 verdicts. For an admitted
// task it gives none, so first remove that from a copy of the set, as README.md shows.
export fn TaskSet.suggest_period(self, task: Task, moves_deadline: Bool) -> Task? {
  claim if @check(task) is :fits(_) { result == task }
  claim if result is some(slower) {
    slower == at_period(task, slower.period, moves_deadline) and @check(slower) is :fits(_)
  }

  // It wouldn't fit a tick faster.
  claim if result is some(slower) and slower.period > task.period {
    @check(at_period(task, slower.period - 1, moves_deadline)) is not :fits(_)
  }

  // Nothing is suggested only if it wouldn't fit at the longest period that there is.
  claim if result is none {
    @check(at_period(task, u64.max_value(), moves_deadline)) is not :fits(_)
  }

  claim judge.calls.size <= 66 and try_window.calls.size <= 66 * @max_rounds
  claim terminates
  claim never allocates

  PeriodSearch {
    admitted: @tasks(),
    newcomer: task,
    moves_deadline,
    max_rounds: @max_rounds,
  }.fastest_fit()
}

// Looks for priorities at which a newcomer and everyone else would fit, and changes nothing. A task
// keeps its own priority if its id is pinned, or if that priority isn't from `lowest` to `highest`.
// The others stay in that range, and move no further than they must. This takes as many rounds as
// up to 128 verdicts.
export fn TaskSet.plan(self, task: Task, lowest: i32, highest: i32, pinned: [u32]) -> Plan {
  spec tasks = @tasks() + [task]
  claim if not may_join(@tasks(), task) {
    result == :refused(@check(task))
  } else if not is_good_list(tasks, pinned) {
    result is :refused(verdict) and names_first_bad_id(verdict, tasks, pinned)
  } else {
    result.is_right_for(tasks, Leeway { lowest, highest, pinned }, @check(task))
  }

  // A task that would be admitted as it is gets a plan, and so nobody moves.
  claim if @check(task) is :fits(_) and is_good_list(tasks, pinned) {
    result is :found(ranking) and not ranking.is_cut_short
  }

  // `admit_with_moves` would admit the plan, with the same figures.
  claim if result is :found(ranking) {
    judge_moves(@tasks(), task, ranking.moves[..tasks.size], @max_rounds) == :fits(ranking.margins)
  }

  // It takes bounded time, whatever the range. README.md rounds `max_plan_looks` up to 25,100.
  claim try_window.calls.size <= 128 * @max_rounds
  claim worst_response.calls.size <= max_plan_looks <= 25_100
  claim terminates
  claim never allocates

  make_plan(@tasks(), task, Leeway { lowest, highest, pinned }, @max_rounds)
}

// A refusal, unless it's undecided, rules out every shorter period and deadline too. With the
// claims of `suggest_period`, that makes a suggestion the shortest period that fits.
pub proof fn no_faster_task_fits(set: TaskSet, refused: Task, faster: Task) {
  require is_slowed(refused, faster), set.check(refused) is not :fits(_) | :undecided(_)
  claim set.check(faster) is not :fits(_)

  if set.check(faster) is :fits(_) { slowing_is_safe(set.tasks(), refused, faster) }
}

// Only a lack of rounds can refuse the times that a task already has.
pub proof fn own_times_give_the_present_figures(set: TaskSet, at: Int) {
  spec tasks = set.tasks()

  require 0 <= at < tasks.size

  claim verdict_on_own_times(set, tasks[at]) is :fits(_) | :undecided(_)
  claim verdict_on_own_times(set, tasks[at]).is_right_for(tasks)

  prove with_times(tasks, tasks[at].id, tasks[at].period, tasks[at].run_time) == tasks
}

spec fn verdict_on_own_times(set: TaskSet, task: Task) -> Verdict {
  var tried = copy set
  tried.readmit(task.id, task.period, task.run_time)
}

// The admitted tasks never need more than the whole processor.
pub proof fn no_set_is_overloaded(set: TaskSet, span: Int) {
  require span >= 1
  claim set.tasks().sum(task => share(task, span)) <= span

  safe_tasks_fit_on_the_processor(set.tasks(), span)
}
