// Looks for priorities at which everyone fits.
//
// Whether a task is late depends only on which tasks are at or above its priority, and more of them
// never help it. So the search starts everyone who may move at the bottom of the range, and lifts
// just those who are late. That gives each task the lowest priority that it has in any plan, if
// there's a plan at all. Then it brings the tasks that are too low back toward their own
// priorities.

import hint
import ./proposal { Proposal }
import ./ranking { Leeway }
import ./response { Outcome, worst_response }
import ./task { max_tasks }

// The rounds that a search has left.
pub data Budget {
  rounds_left: Size,
  // No one look at a task takes more than this, so that a hard task can't starve the others.
  max_rounds: u32,
  // Whether the search has taken a task to be late because its rounds ran out.
  has_guessed: Bool = false,
}

// Some of the tasks, by position.
type Group = [Bool; max_tasks]

// Changes the proposal's priorities to the ones that are worth a verdict, or returns false if there
// are none.
pub fn search(edit proposal: Proposal, leeway: Leeway, edit budget: Budget) -> Bool {
  proved require proposal.is_valid()

  // Its frame would otherwise add to the stack under a plan's verdicts.
  hint.no_inline()

  var movers = [false; max_tasks]
  for at in 0..proposal.size() {
    task = proposal.task_at(at)
    movers[at] = at >= leeway.first_mover
      and leeway.lowest <= task.priority <= leeway.highest
      and leeway.pinned.all(id => id != task.id)
    proposal.priorities[at] = if movers[at] { leeway.lowest } else { task.priority }
  }

  if not lift(edit proposal, movers, leeway, edit budget) { return false }

  // Nobody can go any lower, so nothing can help a task that's late now.
  for at in 0..proposal.size() {
    if not movers[at] and look_at(proposal, at, edit budget) is :late(_) { return false }
  }

  bring_back(edit proposal, edit budget)
  true
}

fn look_at(proposal: Proposal, at: Int, edit budget: Budget) -> Outcome {
  proved require proposal.is_valid(), 0 <= at < proposal.size()

  // Each caller would otherwise keep room on the stack for a copy of the task.
  hint.no_inline()

  rounds = u32(min(budget.rounds_left, budget.max_rounds))
  var unspent = rounds
  outcome = worst_response(proposal, proposal.moved_task_at(at), edit unspent)
  budget.rounds_left -= rounds - unspent
  outcome
}

// Lifts the movers together from the bottom of the range, and leaves each at the first level where
// it's safe. Returns false if some are still late at the top.
fn lift(edit proposal: Proposal, movers: Group, leeway: Leeway, edit budget: Budget) -> Bool {
  proved require proposal.is_valid()

  var rising = movers, level = leeway.lowest

  // Each pass gets above at least one task, however far off the next one is.
  for _ in 0..proposal.size() {
    var is_done = true
    for at in 0..proposal.size() {
      if not rising[at] { continue }
      if must_rise(proposal, at, edit budget) { is_done = false } else { rising[at] = false }
    }

    if is_done { break }

    next = lowest_to_pass(proposal, rising, level) else return false
    if next >= leeway.highest { return false }

    level = next + 1
    for at in 0..proposal.size() {
      if rising[at] { place(edit proposal, at, level) }
    }
  }

  true
}

// Inlined, this would let `lift` be compiled to AVX2, whose registers a kernel may not save.
fn place(edit proposal: Proposal, at: Int, priority: i32) {
  proved require 0 <= at < proposal.size()

  hint.no_inline()
  proposal.priorities[at] = priority
}

fn must_rise(proposal: Proposal, at: Int, edit budget: Budget) -> Bool {
  proved require proposal.is_valid(), 0 <= at < proposal.size()

  match look_at(proposal, at, edit budget) {
    :responds_in(_) => false
    :late(_) => true
    :out_of_rounds(_) => {
      // A task that's below its own priority will be brought back up, so it needs no guess.
      if proposal.priorities[at] < proposal.task_at(at).priority { return false }
      budget.has_guessed = true
      true
    }
  }
}

// The lowest priority, from `level` up, of a task that isn't rising.
fn lowest_to_pass(proposal: Proposal, rising: Group, level: i32) -> i32? {
  var lowest: i32? = none
  for at in 0..proposal.size() {
    priority = proposal.priorities[at]
    if not rising[at] and priority >= level { lowest = min(priority, lowest else priority) }
  }

  lowest
}

// Raises each task that's below its own priority, as far as the tasks above it can stand. The
// highest goes first, so whoever stops a task has already settled.
fn bring_back(edit proposal: Proposal, edit budget: Budget) {
  proved require proposal.is_valid()

  var waiting = [false; max_tasks]
  for at in 0..proposal.size() {
    waiting[at] = proposal.priorities[at] < proposal.task_at(at).priority
  }

  for _ in 0..proposal.size() {
    at = highest_of(proposal, waiting) else break
    waiting[at] = false
    raise(edit proposal, at, edit budget)
  }
}

// Among equals, this picks the one whose own priority is highest, which helps to keep their order.
fn highest_of(proposal: Proposal, group: Group) -> Int? {
  claim if result is some(at) { 0 <= at < proposal.size() }

  var best: Int? = none
  for at in 0..proposal.size() {
    if not group[at] { continue }
    if best is some(rival) and rank_of(proposal, rival) >= rank_of(proposal, at) { continue }
    best = at
  }

  best
}

fn rank_of(proposal: Proposal, at: Int) -> (i32, i32) {
  proved require 0 <= at < proposal.size()

  (proposal.priorities[at], proposal.task_at(at).priority)
}

// Gives a task its own priority, or else the one just below the lowest task that it would make
// late.
fn raise(edit proposal: Proposal, at: Int, edit budget: Budget) {
  proved require proposal.is_valid(), 0 <= at < proposal.size()

  start = proposal.priorities[at]
  proposal.priorities[at] = proposal.task_at(at).priority
  for other in 0..proposal.size() {
    priority = proposal.priorities[other]
    if other == at or not (start < priority <= proposal.priorities[at]) { continue }

    outcome = look_at(proposal, other, edit budget)
    if outcome is :out_of_rounds(_) { budget.has_guessed = true }
    if outcome is not :responds_in(_) { proposal.priorities[at] = priority - 1 }
  }
}
