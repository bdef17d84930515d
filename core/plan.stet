// Plans the priorities that make room for a newcomer.

import ./lists { first_bad_id, is_good_list, names_first_bad_id, refusal_of_id }
import ./load { first_overloaded }
import ./moves { Move, ids_in, judge_moves, priority_after, with_moves }
import ./ordering { is_rankable }
import ./proposal { Proposal }
import ./ranking { Leeway, Priorities, fits_at, moves_no_further, nothing_fits }
import ./response { try_window, worst_response }
import ./rules { at_priorities, has_unique_ids, is_sound, meets_all_deadlines }
import ./search { Budget, max_looks, search }
import ./task { Task, max_tasks }
import ./verdict { Margins, Verdict, analyze, judge, may_join, refusal_to_join }

// The answer to a request for a plan. Each verdict here is a refusal.
pub type Plan =
  | found(Ranking)
  // No allowed priorities would do. This is the verdict on the task as it was proposed.
  | impossible(Verdict)
  // The rounds ran out, so a plan may have been missed. It has the same verdict.
  | cut_short(Verdict)
  // The task has a flaw or a taken id, the set is full, or a pinned id is unknown or repeated.
  | refused(Verdict)

// Priorities at which everyone fits.
pub data Ranking {
  // The first `margins.count` give every task's priority, changed or not, in order of admission
  // with the newcomer last. They can be handed to `admit_with_moves`.
  moves: [Move; max_tasks],
  margins: Margins,
  // Whether the rounds ran out along the way, so that this may move more than it must.
  is_cut_short: Bool,
}

pub spec fn Ranking.priorities(self) -> Priorities { priorities_in(@moves) }

spec fn priorities_in(moves: [Move; max_tasks]) -> Priorities {
  claim every at in 0..max_tasks { result[at] == moves[at].priority }

  var priorities = [i32(0); max_tasks]
  for at, move in moves { priorities[at] = move.priority }
  priorities
}

// What each answer says about a newcomer that can join, and a good list of pins.
pub spec fn Plan.is_right_for(self, tasks: [Task], leeway: Leeway, as_proposed: Verdict) -> Bool {
  match self {
    :found(ranking) => ranking.is_right_for(tasks, leeway)
      and as_proposed is not :overloaded(_)
      and (ranking.is_cut_short or ranking.moves_no_more_than_it_must(tasks, leeway))
    :impossible(verdict) => verdict == as_proposed and nothing_fits(tasks, leeway)
    :cut_short(verdict) => verdict == as_proposed and verdict is not :overloaded(_)
    :refused(_) => false
  }
}

spec fn Ranking.is_right_for(self, tasks: [Task], leeway: Leeway) -> Bool {
  leeway.allows(tasks, @priorities())
    and (every at, task in tasks { @moves[at].task == task.id })
    and Verdict.fits(@margins).is_right_for(at_priorities(tasks, @priorities()))
}

// Whether the first few tasks have their own priorities.
pub spec fn Ranking.leaves_alone(self, tasks: [Task], count: Int) -> Bool {
  tasks.size <= max_tasks
    and every at, task in tasks { at >= count or @moves[at].priority == task.priority }
}

spec fn Ranking.moves_no_more_than_it_must(self, tasks: [Task], leeway: Leeway) -> Bool {
  newcomer = tasks.size - 1
  moves_no_further(tasks, @priorities())
    and (@leaves_alone(tasks, tasks.size) or not meets_all_deadlines(tasks))
    and (@leaves_alone(tasks, newcomer)
      or nothing_fits(tasks, Leeway { ..leeway, first_mover: newcomer }))
}

// A plan's searches share as many rounds as this many verdicts may take. It also takes up to 4
// verdicts.
const search_verdicts = 124

pub fn make_plan(admitted: [Task], newcomer: Task, leeway: Leeway, max_rounds: u32) -> Plan {
  spec tasks = admitted + [newcomer]
  spec as_proposed = judge(admitted, newcomer, max_rounds)
  proved require admitted.size <= max_tasks, every task in admitted { is_sound(task) }
  proved require has_unique_ids(admitted), leeway.first_mover == 0
  claim if not may_join(admitted, newcomer) {
    result == :refused(as_proposed)
  } else if not is_good_list(tasks, leeway.pinned) {
    result is :refused(verdict) and names_first_bad_id(verdict, tasks, leeway.pinned)
  } else {
    result.is_right_for(tasks, leeway, as_proposed)
  }

  claim if as_proposed is :fits(_) and is_good_list(tasks, leeway.pinned) {
    result is :found(ranking) and not ranking.is_cut_short
  }

  claim if result is :found(ranking) {
    judge_moves(admitted, newcomer, ranking.moves[..tasks.size], max_rounds)
      == :fits(ranking.margins)
  }

  claim try_window.calls.size <= 128 * max_rounds
  claim worst_response.calls.size <= 25_100

  if refusal_to_join(admitted, newcomer) is some(refusal) { return :refused(refusal) }

  var proposal = Proposal(admitted, newcomer)
  spec proposed = proposal
  prove leeway.pinned.map(id => id) == leeway.pinned
  if first_bad_id(proposal, leeway.pinned, id => id) is some(id) {
    return :refused(refusal_of_id(proposal, id))
  }

  prove is_rankable(tasks)

  // No priorities can mend an overload, and a search might spend all its rounds to learn that.
  if first_overloaded(proposal) is some(at) {
    proof ordering.nothing_mends_an_overload(tasks, leeway, at)
    return :impossible(judge(admitted, newcomer, max_rounds))
  }

  // First nobody may move, then only the newcomer, and then anyone.
  var rounds_left = search_verdicts * Int(max_rounds), is_cut_short = false, is_ruled_out = false
  for stage, first_mover in [admitted.size + 1, admitted.size, 0] {
    invariant proposal.has_tasks_of(proposed)
    invariant if stage >= 1 {
      as_proposed is not :fits(_) and (is_cut_short or not meets_all_deadlines(tasks))
    }

    invariant if stage >= 2 {
      is_cut_short or nothing_fits(tasks, Leeway { ..leeway, first_mover: admitted.size })
    }

    invariant if stage == 3 and is_ruled_out { nothing_fits(tasks, leeway) }
    invariant if stage == 0 { not is_cut_short }
    invariant 0 <= rounds_left <= search_verdicts * max_rounds
    invariant try_window.calls.size <= (search_verdicts + stage) * max_rounds - rounds_left
    invariant worst_response.calls.size <= (max_looks + max_tasks) * stage

    var budget = Budget { rounds_left, max_rounds }
    has_candidate = search(edit proposal, Leeway { ..leeway, first_mover }, edit budget)
    prove if stage == 0 and has_candidate { proposal == proposed }
    prove if stage == 0 and not has_candidate { not meets_all_deadlines(tasks) } by {
      prove Leeway { ..leeway, first_mover }.allows(tasks, proposed.priorities)
      prove not fits_at(tasks, proposed.priorities)
    }

    if has_candidate and analyze(proposal, max_rounds) is :fits(margins) {
      proof moves_give_the_proposal(proposal, moves_in(proposal))
      return :found(Ranking {
        moves: moves_in(proposal),
        margins,
        is_cut_short: is_cut_short or budget.has_guessed,
      })
    }

    rounds_left = budget.rounds_left
    is_ruled_out = not has_candidate and not budget.has_guessed
    if not is_ruled_out { is_cut_short = true }
  }

  if is_ruled_out { return :impossible(judge(admitted, newcomer, max_rounds)) }
  :cut_short(judge(admitted, newcomer, max_rounds))
}

fn moves_in(proposal: Proposal) -> [Move; max_tasks] {
  claim every at, task in proposal.originals() {
    result[at] == Move { task: task.id, priority: proposal.priorities[at] }
  }

  claim every unused in proposal.size()..max_tasks {
    result[unused].priority == proposal.newcomer.priority
  }

  // Filling these with zeros would need `memset`, which a kernel may not have.
  var moves = [Move { task: proposal.newcomer.id, priority: proposal.newcomer.priority }; max_tasks]
  for at in 0..proposal.size() {
    moves[at] = Move { task: proposal.task_at(at).id, priority: proposal.priorities[at] }
  }

  moves
}

// A list that gives every task's priority leads back to the proposal that it was made from.
proof fn moves_give_the_proposal(proposal: Proposal, all: [Move; max_tasks]) {
  spec tasks = proposal.originals()
  spec moves = all[..tasks.size]

  require has_unique_ids(tasks), all == moves_in(proposal)
  require proposal.has_tasks_of(Proposal(proposal.admitted, proposal.newcomer))

  claim is_good_list(tasks, ids_in(moves))
  claim with_moves(Proposal(proposal.admitted, proposal.newcomer), moves) == proposal
  claim priorities_in(all) == proposal.priorities
}
