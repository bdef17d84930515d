// Plans the priorities that make room for a newcomer.

import hint
import ./lists { first_bad_id, refusal_of_id }
import ./load { first_overloaded }
import ./moves { Move }
import ./proposal { Proposal }
import ./ranking { Leeway }
import ./rules { is_sound }
import ./search { Budget, search }
import ./task { Task, max_tasks }
import ./verdict { Margins, Verdict, analyze, can_join, judge }

// The answer to a request for a plan. Each verdict here is a refusal.
pub type Plan =
  | found(Ranking)
  // No allowed priorities would do. This is the verdict on the task as it was proposed.
  | impossible(Verdict)
  // The rounds ran out, so a plan may have been missed. It has the same verdict.
  | cut_short(Verdict)
  // The task has a flaw or a taken id, the set is full, or a pinned id is unknown or repeated.
  | refused(Verdict)

// Priorities at which everyone fits.
pub data Ranking {
  // The first `margins.count` give every task's priority, changed or not, in order of admission
  // with the newcomer last. They can be handed to `admit_with_moves`.
  moves: [Move; max_tasks],
  margins: Margins,
  // Whether the rounds ran out along the way, so that this may move more than it must.
  is_cut_short: Bool,
}

// A plan's searches share as many rounds as this many verdicts may take. It also takes up to 4
// verdicts.
const search_verdicts = 124

pub fn make_plan(admitted: [Task], newcomer: Task, leeway: Leeway, max_rounds: u32) -> Plan {
  proved require admitted.size <= max_tasks, every task in admitted { is_sound(task) }

  if not can_join(admitted, newcomer) { return :refused(judge(admitted, newcomer, max_rounds)) }

  var proposal = Proposal(admitted, newcomer)
  if first_bad_id(proposal, leeway.pinned, id => id) is some(id) {
    return :refused(refusal_of_id(proposal, id))
  }

  // No priorities can mend an overload, and a search might spend all its rounds to learn that.
  if has_overload(proposal) { return :impossible(judge(admitted, newcomer, max_rounds)) }

  // First nobody may move, then only the newcomer, and then anyone.
  var rounds_left = search_verdicts * Int(max_rounds), is_cut_short = false, is_ruled_out = false
  for first_mover in [admitted.size + 1, admitted.size, 0] {
    var budget = Budget { rounds_left, max_rounds }
    has_candidate = search(edit proposal, Leeway { ..leeway, first_mover }, edit budget)
    if has_candidate and analyze(proposal, max_rounds) is :fits(margins) {
      return :found(Ranking {
        moves: moves_in(proposal),
        margins,
        is_cut_short: is_cut_short or budget.has_guessed,
      })
    }

    rounds_left = budget.rounds_left
    is_ruled_out = not has_candidate and not budget.has_guessed
    if not is_ruled_out { is_cut_short = true }
  }

  if is_ruled_out { return :impossible(judge(admitted, newcomer, max_rounds)) }
  :cut_short(judge(admitted, newcomer, max_rounds))
}

// This and `moves_in` aren't inlined, so that their frames don't add to the stack under a verdict.
fn has_overload(proposal: Proposal) -> Bool {
  proved require proposal.is_valid()

  hint.no_inline()
  first_overloaded(proposal) is not none
}

fn moves_in(proposal: Proposal) -> [Move; max_tasks] {
  hint.no_inline()

  // Filling these with zeros would need `memset`, which a kernel may not have.
  var moves = [Move { task: proposal.newcomer.id, priority: proposal.newcomer.priority }; max_tasks]
  for at in 0..proposal.size() {
    moves[at] = Move { task: proposal.task_at(at).id, priority: proposal.priorities[at] }
  }

  moves
}
