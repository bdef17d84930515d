// Plans the priorities that make room for a newcomer.

import ./lists { first_bad_id, is_good_list, names_first_bad_id, refusal_of_id }
import ./load { first_overloaded }
import ./moves { Move, ids_in, judge_moves, priority_after, with_moves }
import ./plan_rules { Leeway, Priorities, fits_at, moves_no_further, nothing_fits }
import ./priority_lemmas { is_rankable, nothing_mends_an_overload }
import ./priority_search { Budget, max_looks, search }
import ./proposal { Proposal }
import ./response { try_window, worst_response }
import ./rules { at_priorities, has_unique_ids, is_sound, meets_all_deadlines }
import ./task { Task, max_tasks }
import ./verdict { Margins, Verdict, analyze, judge, may_join, refusal_to_join }

// The answer to a request for a plan. Each verdict here is a refusal.
pub type Plan =
  | found(Ranking)
  // No allowed priorities would do. This is the verdict on the task as it was proposed.
  | impossible(Verdict)
  // The rounds ran out, so a plan may have been missed. It has the same verdict.
  | cut_short(Verdict)
  // The task has a flaw or a taken id, the set is full, or a pinned id is unknown or repeated.
  | refused(Verdict)

// Priorities at which everyone fits.
pub data Ranking {
  // The first `margins.count` give every task's priority, changed or not, in order of admission
  // with the newcomer last. They can be handed to `admit_with_moves`.
  moves: [Move; max_tasks],
  margins: Margins,
  // Whether the rounds ran out along the way, so that this may move more than it must.
  is_cut_short: Bool,
}

pub spec fn Ranking.priorities(self) -> Priorities { priorities_in(@moves) }

spec fn priorities_in(moves: [Move; max_tasks]) -> Priorities {
  claim every at in 0..max_tasks { result[at] == moves[at].priority }

  var priorities = [i32(0); max_tasks]
  for at, move in moves { priorities[at] = move.priority }
  priorities
}

// What each answer says about a newcomer that can join, and a good list of pins.
pub spec fn Plan.is_right_for(self, tasks: [Task], leeway: Leeway, as_proposed: Verdict) -> Bool {
  match self {
    :found(ranking) => ranking.is_right_for(tasks, leeway)
      and as_proposed is not :overloaded(_)
      and (ranking.is_cut_short or ranking.moves_no_more_than_it_must(tasks, leeway))
    :impossible(verdict) => verdict == as_proposed and nothing_fits(tasks, leeway)
    :cut_short(verdict) => verdict == as_proposed and verdict is not :overloaded(_)
    :refused(_) => false
  }
}

spec fn Ranking.is_right_for(self, tasks: [Task], leeway: Leeway) -> Bool {
  leeway.allows(tasks, @priorities())
    and (every at, task in tasks { @moves[at].task == task.id })
    and Verdict.fits(@margins).is_right_for(at_priorities(tasks, @priorities()))
}

// Whether the first few tasks have their own priorities.
pub spec fn Ranking.leaves_alone(self, tasks: [Task], count: Int) -> Bool {
  tasks.size <= max_tasks
    and every at, task in tasks { at >= count or @moves[at].priority == task.priority }
}

spec fn Ranking.moves_no_more_than_it_must(self, tasks: [Task], leeway: Leeway) -> Bool {
  newcomer = tasks.size - 1
  moves_no_further(tasks, @priorities())
    and (@leaves_alone(tasks, tasks.size) or not meets_all_deadlines(tasks))
    and (@leaves_alone(tasks, newcomer)
      or nothing_fits(tasks, Leeway { ..leeway, first_mover: newcomer }))
}

// A plan is looked for in stages, each of which lets more tasks move than the one before.
type Stage = nobody_moves | newcomer_moves | anyone_moves

// The part of a plan's leeway that a stage may use.
fn Stage.narrow(self, leeway: Leeway, newcomer_at: Size) -> Leeway {
  first_mover = match self {
    :nobody_moves => newcomer_at + 1
    :newcomer_moves => newcomer_at
    :anyone_moves => 0
  }

  Leeway { ..leeway, first_mover }
}

// What comes of one stage.
type Finding =
  | found(Ranking)
  // No priorities that the stage allows would do.
  | ruled_out
  // The rounds ran out, so some might.
  | in_doubt

// Each stage takes up to one verdict, and a refusal takes one more.
const plan_verdicts = Stage.all.size + 1

// A whole plan may take as many rounds as 128 verdicts. The searches share what's left of those.
const search_verdicts = 128 - plan_verdicts

// The most response times that a plan works out. Each stage has a search, and each verdict looks at
// every task once, which comes to 3 * 8,256 + 4 * 64 = 25,024.
pub const max_plan_looks = Stage.all.size * max_looks + plan_verdicts * max_tasks

// Turns away the requests that no search could help, and searches for the rest.
pub fn make_plan(admitted: [Task], newcomer: Task, leeway: Leeway, max_rounds: u32) -> Plan {
  spec tasks = admitted + [newcomer]
  spec as_proposed = judge(admitted, newcomer, max_rounds)
  proved require admitted.size <= max_tasks, every task in admitted { is_sound(task) }
  proved require has_unique_ids(admitted), leeway.first_mover == 0
  claim if not may_join(admitted, newcomer) {
    result == :refused(as_proposed)
  } else if not is_good_list(tasks, leeway.pinned) {
    result is :refused(verdict) and names_first_bad_id(verdict, tasks, leeway.pinned)
  } else {
    result.is_right_for(tasks, leeway, as_proposed)
  }

  claim if as_proposed is :fits(_) and is_good_list(tasks, leeway.pinned) {
    result is :found(ranking) and not ranking.is_cut_short
  }

  claim if result is :found(ranking) {
    judge_moves(admitted, newcomer, ranking.moves[..tasks.size], max_rounds)
      == :fits(ranking.margins)
  }

  claim try_window.calls.size <= 128 * max_rounds
  claim worst_response.calls.size <= max_plan_looks

  if refusal_to_join(admitted, newcomer) is some(refusal) { return :refused(refusal) }

  var proposal = Proposal(admitted, newcomer)
  if first_bad_id(proposal, leeway.pinned, id => id) is some(id) {
    return :refused(refusal_of_id(proposal, id))
  }

  // No priorities can mend an overload, and a search might spend all its rounds to learn that.
  if first_overloaded(proposal) is some(at) {
    proof nothing_mends_an_overload(tasks, leeway, at)
    return :impossible(judge(admitted, newcomer, max_rounds))
  }

  plan_in_stages(edit proposal, leeway, max_rounds)
}

// Gives the plan from the first stage that finds one. It's inlined to save stack.
inline fn plan_in_stages(edit proposal: Proposal, leeway: Leeway, max_rounds: u32) -> Plan {
  spec proposed = old proposal
  spec tasks = proposed.originals()
  spec as_proposed = judge(proposed.earlier, proposed.last, max_rounds)
  proved require proposal == Proposal(proposal.earlier, proposal.last)
  proved require is_rankable(proposal.originals()), first_overloaded(proposal) is none
  proved require leeway.first_mover == 0
  claim result.is_right_for(tasks, leeway, as_proposed)
  claim if as_proposed is :fits(_) { result is :found(ranking) and not ranking.is_cut_short }
  claim if result is :found(ranking) {
    judge_moves(proposed.earlier, proposed.last, ranking.moves[..tasks.size], max_rounds)
      == :fits(ranking.margins)
  }

  claim try_window.calls.size <= 128 * max_rounds
  claim worst_response.calls.size <= max_plan_looks

  var rounds_left: Size = search_verdicts * Int(max_rounds), has_doubt = false
  for done, stage in Stage.all {
    invariant proposal.has_tasks_of(proposed)
    invariant if done <= Int(Stage.nobody_moves) {
      not has_doubt
    } else {
      as_proposed is not :fits(_) and (has_doubt or not meets_all_deadlines(tasks))
    }

    invariant if done > Int(Stage.newcomer_moves) {
      has_doubt or nothing_fits(tasks, Stage.newcomer_moves.narrow(leeway, tasks.size - 1))
    }

    invariant try_window.calls.size <= (search_verdicts + done) * max_rounds - rounds_left
    invariant worst_response.calls.size <= (max_looks + max_tasks) * done

    narrowed = stage.narrow(leeway, proposal.size() - 1)
    var budget = Budget { rounds_left, max_rounds }
    match try_stage(edit proposal, narrowed, edit budget) {
      :found(ranking) => {
        // A stage that was left in doubt might have had a plan that moves less than this one.
        return :found(Ranking { ..ranking, is_cut_short: ranking.is_cut_short or has_doubt })
      }
      :ruled_out if stage == :anyone_moves => {
        // This stage allows all that the others did, so it settles their doubts too.
        return :impossible(judge(proposal.earlier, proposal.last, max_rounds))
      }
      :ruled_out => {}
      :in_doubt => has_doubt = true
    }

    rounds_left = budget.rounds_left
  }

  :cut_short(judge(proposal.earlier, proposal.last, max_rounds))
}

// Searches within a stage's leeway, and takes a verdict on the priorities that it comes to.
fn try_stage(edit proposal: Proposal, leeway: Leeway, edit budget: Budget) -> Finding {
  spec proposed = Proposal((old proposal).earlier, (old proposal).last)
  spec tasks = proposed.originals()
  spec max_rounds = old budget.max_rounds
  proved require is_rankable(proposal.originals()), not budget.has_guessed
  proved require proposal.has_tasks_of(Proposal(proposal.earlier, proposal.last))
  claim proposal.has_tasks_of(proposed)
  claim match result {
    :found(ranking) => ranking.is_right_for(tasks, leeway)
      and (ranking.is_cut_short or moves_no_further(tasks, ranking.priorities()))
      and judge_moves(proposed.earlier, proposed.last, ranking.moves[..tasks.size], max_rounds)
        == :fits(ranking.margins)
    :ruled_out => nothing_fits(tasks, leeway)
    :in_doubt => true
  }

  // If nobody may move, it comes down to the verdict on the task as it was proposed.
  claim if leeway.first_mover >= tasks.size {
    match result {
      :found(ranking) => not ranking.is_cut_short
      :ruled_out => not meets_all_deadlines(tasks)
      :in_doubt => analyze(proposed, max_rounds) is not :fits(_)
    }
  }

  claim try_window.calls.size <= old budget.rounds_left - budget.rounds_left + max_rounds
  claim worst_response.calls.size <= max_looks + max_tasks

  if not search(edit proposal, leeway, edit budget) {
    prove if leeway.first_mover >= tasks.size { not meets_all_deadlines(tasks) } by {
      prove leeway.allows(tasks, proposed.priorities)
      prove not fits_at(tasks, proposed.priorities)
    }

    return if budget.has_guessed { :in_doubt } else { :ruled_out }
  }

  prove if leeway.first_mover >= tasks.size { proposal == proposed }
  :fits(margins) = analyze(proposal, budget.max_rounds) else return :in_doubt
  proof moves_give_the_proposal(proposal, moves_in(proposal))
  :found(Ranking { moves: moves_in(proposal), margins, is_cut_short: budget.has_guessed })
}

fn moves_in(proposal: Proposal) -> [Move; max_tasks] {
  claim every at, task in proposal.originals() {
    result[at] == Move { task: task.id, priority: proposal.priorities[at] }
  }

  claim every unused in proposal.size()..max_tasks {
    result[unused].priority == proposal.last.priority
  }

  // Filling these with zeros would need `memset`, which a kernel may not have.
  var moves = [Move { task: proposal.last.id, priority: proposal.last.priority }; max_tasks]
  for at in 0..proposal.size() {
    moves[at] = Move { task: proposal.task_at(at).id, priority: proposal.priorities[at] }
  }

  moves
}

// A list that gives every task's priority leads back to the proposal that it was made from.
proof fn moves_give_the_proposal(proposal: Proposal, all: [Move; max_tasks]) {
  spec tasks = proposal.originals()
  spec moves = all[..tasks.size]

  require has_unique_ids(tasks), all == moves_in(proposal)
  require proposal.has_tasks_of(Proposal(proposal.earlier, proposal.last))

  claim is_good_list(tasks, ids_in(moves))
  claim with_moves(Proposal(proposal.earlier, proposal.last), moves) == proposal
  claim priorities_in(all) == proposal.priorities
}
