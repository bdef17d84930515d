// Looks for priorities at which everyone fits.
//
// Whether a task is late depends only on which tasks are at or above its priority, and more of them
// never help it. So the search starts everyone who may move at the bottom of the range, and lifts
// just those who are late. That gives each task the lowest priority that it has in any plan, if
// there's a plan at all. Then it brings the tasks that are too low back toward their own
// priorities.

import ./plan_rules { Leeway, is_late_at, moves_no_further, nothing_fits }
import ./priority_lemmas {
  Group, a_late_task_stops_it, is_floor, is_rankable, is_stopped, nobody_is_too_far,
  nothing_helps_a_fixed_task, nothing_passes_the_top, stays_stopped, the_bottom_is_a_floor,
  the_floor_rises,
}
import ./proposal { Proposal }
import ./response { Outcome, try_window, worst_response }
import ./task { max_tasks }

// The rounds that a search has left.
pub data Budget {
  rounds_left: Size,
  // No one look at a task takes more than this, so that a hard task can't starve the others.
  max_rounds: u32,
  // Whether the search has taken a task to be late because its rounds ran out.
  has_guessed: Bool = false,
}

// Changes the proposal's priorities to the ones that are worth a verdict, or returns false if there
// are none.
pub fn search(edit proposal: Proposal, leeway: Leeway, edit budget: Budget) -> Bool {
  spec tasks = (old proposal).originals()
  proved require is_rankable(proposal.originals())
  claim proposal.has_tasks_of(old proposal)
  claim if result { leeway.allows(tasks, proposal.priorities) }
  claim if not budget.has_guessed {
    if result { moves_no_further(tasks, proposal.priorities) } else { nothing_fits(tasks, leeway) }
  }

  claim if leeway.first_mover >= tasks.size { budget.has_guessed == old budget.has_guessed }
  claim try_window.calls.size == old budget.rounds_left - budget.rounds_left
  claim worst_response.calls.size <= max_looks

  var movers = [false; max_tasks]
  for at in 0..proposal.size() {
    invariant proposal.has_tasks_of(old proposal)
    invariant every done in 0..at {
      movers[done] == leeway.frees(done, tasks[done])
        and proposal.priorities[done]
          == if movers[done] { leeway.lowest } else { tasks[done].priority }
    }

    task = proposal.task_at(at)
    movers[at] = at >= leeway.first_mover
      and leeway.lowest <= task.priority <= leeway.highest
      and leeway.pinned.all(id => id != task.id)
    proposal.priorities[at] = if movers[at] { leeway.lowest } else { task.priority }
  }

  proof the_bottom_is_a_floor(tasks, leeway, proposal.priorities)
  if not lift(edit proposal, movers, leeway, edit budget) { return false }

  // Nobody can go any lower, so nothing can help a task that's late now.
  spec has_guessed = budget.has_guessed
  for at in 0..proposal.size() {
    invariant budget.has_guessed == has_guessed
    invariant try_window.calls.size == old budget.rounds_left - budget.rounds_left
    invariant worst_response.calls.size <= max_tasks * max_tasks + at

    if not movers[at] and look_at(proposal, at, edit budget) is :late(_) {
      prove if not has_guessed { nothing_fits(tasks, leeway) } by {
        nothing_helps_a_fixed_task(tasks, leeway, proposal.priorities, at)
      }

      return false
    }
  }

  spec floor = proposal.priorities
  bring_back(edit proposal, edit budget)
  prove leeway.allows(tasks, proposal.priorities)
  prove if not budget.has_guessed { moves_no_further(tasks, proposal.priorities) } by {
    nobody_is_too_far(tasks, leeway, floor, proposal.priorities)
  }

  true
}

// Lifting and bringing back each make at most a pass for each task, and there's one pass between.
pub const max_looks = (2 * max_tasks + 1) * max_tasks

fn look_at(proposal: Proposal, at: Int, edit budget: Budget) -> Outcome {
  proved require is_rankable(proposal.originals()), 0 <= at < proposal.size()
  claim if result is :late(_) { is_late_at(proposal.originals(), proposal.priorities, at) }
  claim budget.has_guessed == old budget.has_guessed
  claim try_window.calls.size == old budget.rounds_left - budget.rounds_left
  claim worst_response.calls.size == 1

  rounds = u32(min(budget.rounds_left, budget.max_rounds))
  var unspent = rounds
  outcome = worst_response(proposal, proposal.moved_task_at(at), edit unspent)
  budget.rounds_left -= rounds - unspent
  outcome
}

// Lifts the movers together from the bottom of the range, and leaves each at the first level where
// it's safe. Returns false if some are still late at the top.
fn lift(edit proposal: Proposal, movers: Group, leeway: Leeway, edit budget: Budget) -> Bool {
  spec tasks = (old proposal).originals()
  proved require is_rankable(proposal.originals())
  proved require leeway.allows(proposal.originals(), proposal.priorities)
  proved require is_floor(proposal.originals(), leeway, proposal.priorities)
  proved require every at, task in proposal.originals() {
    movers[at] == leeway.frees(at, task)
      and (not movers[at] or proposal.priorities[at] == leeway.lowest)
  }

  claim proposal.has_tasks_of(old proposal) and leeway.allows(tasks, proposal.priorities)
  claim if not budget.has_guessed {
    if result { is_floor(tasks, leeway, proposal.priorities) } else { nothing_fits(tasks, leeway) }
  }

  claim if leeway.first_mover >= tasks.size { budget.has_guessed == old budget.has_guessed }
  claim try_window.calls.size == old budget.rounds_left - budget.rounds_left
  claim worst_response.calls.size <= max_tasks * max_tasks

  var rising = movers, level = leeway.lowest

  // Each pass gets above at least one task, however far off the next one is.
  for pass in 0..proposal.size() {
    invariant proposal.has_tasks_of(old proposal) and leeway.allows(tasks, proposal.priorities)
    invariant every at in 0..tasks.size {
      if rising[at] { movers[at] and proposal.priorities[at] == level }
    }

    invariant budget.has_guessed or is_floor(tasks, leeway, proposal.priorities)
    invariant if leeway.first_mover >= tasks.size { budget.has_guessed == old budget.has_guessed }
    invariant try_window.calls.size == old budget.rounds_left - budget.rounds_left
    invariant worst_response.calls.size <= max_tasks * pass

    if not keep_the_late(proposal, edit rising, edit budget) { break }

    spec floor = proposal.priorities
    next = lowest_to_pass(proposal, rising, level, leeway.highest)
    if next == leeway.highest {
      prove if not budget.has_guessed { nothing_fits(tasks, leeway) } by {
        nothing_passes_the_top(tasks, leeway, floor, rising, level)
      }

      return false
    }

    spec passed = level
    level = next + 1

    // A plain loop over the group would be compiled to AVX2, whose registers a kernel may not save.
    var unplaced = copy rising
    while highest_of(proposal, unplaced) is some(at) {
      decreases unplaced.count(is_unplaced => is_unplaced)
      invariant proposal.has_tasks_of(old proposal)
      invariant every other in 0..tasks.size {
        (rising[other] or not unplaced[other])
          and proposal.priorities[other]
            == if rising[other] and not unplaced[other] { level } else { floor[other] }
      }

      unplaced[at] = false
      proposal.priorities[at] = level
    }

    prove if not budget.has_guessed { is_floor(tasks, leeway, proposal.priorities) } by {
      the_floor_rises(tasks, leeway, floor, rising, passed, next, proposal.priorities)
    }
  }

  true
}

// Drops from a group the tasks that needn't rise, and returns whether any are left.
fn keep_the_late(proposal: Proposal, edit rising: Group, edit budget: Budget) -> Bool {
  spec tasks = proposal.originals()
  proved require is_rankable(tasks)
  claim result == any at in 0..tasks.size { rising[at] }
  claim every at in 0..tasks.size {
    if rising[at] {
      (old rising)[at] and (budget.has_guessed or is_late_at(tasks, proposal.priorities, at))
    }
  }

  claim if old budget.has_guessed or not result { budget.has_guessed == old budget.has_guessed }
  claim try_window.calls.size == old budget.rounds_left - budget.rounds_left
  claim worst_response.calls.size <= max_tasks

  var has_any = false
  for at in 0..proposal.size() {
    invariant has_any == any done in 0..at { rising[done] }
    invariant every other in 0..tasks.size {
      if rising[other] { (old rising)[other] }
    }

    invariant every done in 0..at {
      if rising[done] {
        budget.has_guessed or is_late_at(tasks, proposal.priorities, done)
      }
    }

    invariant if old budget.has_guessed or not has_any {
      budget.has_guessed == old budget.has_guessed
    }

    invariant try_window.calls.size == old budget.rounds_left - budget.rounds_left
    invariant worst_response.calls.size <= at

    if not rising[at] { continue }
    if must_rise(proposal, at, edit budget) { has_any = true } else { rising[at] = false }
  }

  has_any
}

fn must_rise(proposal: Proposal, at: Int, edit budget: Budget) -> Bool {
  proved require is_rankable(proposal.originals()), 0 <= at < proposal.size()

  match look_at(proposal, at, edit budget) {
    :responds_in(_) => false
    :late(_) => true
    :out_of_rounds(_) => {
      // A task that's below its own priority will be brought back up, so it needs no guess.
      if proposal.priorities[at] < proposal.task_at(at).priority { return false }
      budget.has_guessed = true
      true
    }
  }
}

// The lowest priority, from `level` up, of a task that isn't rising, or else the top of the range.
fn lowest_to_pass(proposal: Proposal, rising: Group, level: i32, highest: i32) -> i32 {
  claim min(level, highest) <= result <= highest
  claim every at in 0..proposal.size() {
    rising[at] or not (level <= proposal.priorities[at] < result)
  }

  var lowest = highest
  for at in 0..proposal.size() {
    priority = proposal.priorities[at]
    if not rising[at] and level <= priority < lowest { lowest = priority }
  }

  lowest
}

// Raises each task that's below its own priority, as far as the tasks above it can stand. The
// highest goes first, so whoever stops a task has already settled.
fn bring_back(edit proposal: Proposal, edit budget: Budget) {
  spec tasks = (old proposal).originals()
  spec floor = (old proposal).priorities
  proved require is_rankable(proposal.originals())
  claim proposal.has_tasks_of(old proposal)
  claim every at, task in tasks {
    floor[at] <= proposal.priorities[at] <= max(floor[at], task.priority)
  }

  claim budget.has_guessed or every at, task in tasks {
    if proposal.priorities[at] < task.priority { is_stopped(tasks, proposal.priorities, at) }
  }

  claim if old budget.has_guessed or every at, task in tasks { floor[at] >= task.priority } {
    budget.has_guessed == old budget.has_guessed
  }

  claim try_window.calls.size == old budget.rounds_left - budget.rounds_left
  claim worst_response.calls.size <= max_tasks * max_tasks

  var waiting = [false; max_tasks]
  for at in 0..proposal.size() {
    invariant every other in 0..max_tasks {
      waiting[other] == (other < at and floor[other] < tasks[other].priority)
    }

    waiting[at] = proposal.priorities[at] < proposal.task_at(at).priority
  }

  while highest_of(proposal, waiting) is some(at) {
    decreases waiting.count(is_waiting => is_waiting)
    invariant proposal.has_tasks_of(old proposal)
    invariant every other, task in tasks {
      floor[other] <= proposal.priorities[other] <= max(floor[other], task.priority)
        and (not waiting[other] or proposal.priorities[other] < task.priority)
    }

    invariant budget.has_guessed or every done, task in tasks {
      if not waiting[done] and proposal.priorities[done] < task.priority {
        is_stopped(tasks, proposal.priorities, done) and every other in 0..tasks.size {
          if waiting[other] { proposal.priorities[other] <= proposal.priorities[done] }
        }
      }
    }

    invariant if old budget.has_guessed
        or every other, task in tasks { floor[other] >= task.priority } {
      budget.has_guessed == old budget.has_guessed
    }

    invariant try_window.calls.size == old budget.rounds_left - budget.rounds_left
    invariant worst_response.calls.size
      <= max_tasks * (max_tasks - waiting.count(is_waiting => is_waiting))

    spec before = proposal.priorities
    waiting[at] = false
    raise(edit proposal, at, edit budget)
    prove every done in 0..tasks.size {
      if done != at and before[at] <= before[done] and is_stopped(tasks, before, done) {
        is_stopped(tasks, proposal.priorities, done)
      }
    } by {
      stays_stopped(tasks, before, proposal.priorities, done, at)
    }
  }
}

// Among equals, this picks the one whose own priority is highest, which helps to keep their order.
fn highest_of(proposal: Proposal, group: Group) -> Int? {
  claim if result is some(at) { 0 <= at < proposal.size() and group[at] }
  claim every other in 0..proposal.size() {
    if group[other] {
      result is some(at) and proposal.priorities[other] <= proposal.priorities[at]
    }
  }

  var best: Int? = none
  for at in 0..proposal.size() {
    if not group[at] { continue }
    if best is some(rival) and rank_of(proposal, rival) >= rank_of(proposal, at) { continue }
    best = at
  }

  best
}

fn rank_of(proposal: Proposal, at: Int) -> (i32, i32) {
  proved require 0 <= at < proposal.size()

  (proposal.priorities[at], proposal.task_at(at).priority)
}

// Gives a task its own priority, or else the one just below the lowest task that it would make
// late.
fn raise(edit proposal: Proposal, at: Int, edit budget: Budget) {
  spec tasks = (old proposal).originals()
  spec before = (old proposal).priorities
  proved require is_rankable(proposal.originals()), 0 <= at < proposal.size()
  proved require proposal.priorities[at] < proposal.originals()[at].priority
  claim proposal.has_tasks_of(old proposal)
  claim before[at] <= proposal.priorities[at] <= tasks[at].priority
  claim every other in 0..tasks.size { other == at or proposal.priorities[other] == before[other] }
  claim budget.has_guessed
    or proposal.priorities[at] == tasks[at].priority
    or is_stopped(tasks, proposal.priorities, at)
  claim if old budget.has_guessed { budget.has_guessed }
  claim try_window.calls.size == old budget.rounds_left - budget.rounds_left
  claim worst_response.calls.size <= max_tasks

  start = proposal.priorities[at]
  proposal.priorities[at] = proposal.task_at(at).priority
  for other in 0..proposal.size() {
    invariant proposal.has_tasks_of(old proposal)
    invariant before[at] <= proposal.priorities[at] <= tasks[at].priority
    invariant every rest in 0..tasks.size {
      rest == at or proposal.priorities[rest] == before[rest]
    }

    invariant budget.has_guessed
      or proposal.priorities[at] == tasks[at].priority
      or is_stopped(tasks, proposal.priorities, at)
    invariant if old budget.has_guessed { budget.has_guessed }
    invariant try_window.calls.size == old budget.rounds_left - budget.rounds_left
    invariant worst_response.calls.size <= other

    priority = proposal.priorities[other]
    if other == at or not (start < priority <= proposal.priorities[at]) { continue }

    outcome = look_at(proposal, other, edit budget)
    if outcome is :responds_in(_) { continue }
    if outcome is :out_of_rounds(_) { budget.has_guessed = true }

    spec tried = proposal.priorities
    proposal.priorities[at] = priority - 1
    prove if outcome is :late(_) { is_stopped(tasks, proposal.priorities, at) } by {
      a_late_task_stops_it(tasks, tried, proposal.priorities, at, other)
    }
  }
}
