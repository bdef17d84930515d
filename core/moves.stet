// Judges a newcomer together with a list of changes to priorities.

import ./lists { first_bad_id, is_good_list, names_first_bad_id, refusal_of_id }
import ./proposal { Proposal }
import ./response { no_round_passed_a_deadline, try_window }
import ./round_lemmas { is_ample }
import ./rules { is_sound }
import ./task { Task, max_tasks }
import ./verdict { Verdict, analyze, judge, may_join, refusal_to_join }

// A new priority for a task.
pub data Move {
  // Its id.
  task: u32,
  priority: i32,
}

pub spec fn ids_in(moves: [Move]) -> [u32] { moves.map(move => move.task) }

// The tasks as they are once the moves have been made.
pub spec fn after_moves(tasks: [Task], moves: [Move]) -> [Task] {
  tasks.map(task => {
    Task {
      ..task,
      priority: moves.first_where(move => move.task == task.id)?.priority else task.priority,
    }
  })
}

pub fn priority_after(task: Task, moves: [Move]) -> i32 {
  moves.first_where(move => move.task == task.id)?.priority else task.priority
}

pub fn judge_moves(admitted: [Task], newcomer: Task, moves: [Move], max_rounds: u32) -> Verdict {
  spec tasks = admitted + [newcomer]
  spec moved = after_moves(tasks, moves)
  proved require admitted.size <= max_tasks, every task in admitted { is_sound(task) }
  claim if not may_join(admitted, newcomer) {
    result == judge(admitted, newcomer, max_rounds) and result is not :fits(_)
  } else if not is_good_list(tasks, ids_in(moves)) {
    names_first_bad_id(result, tasks, ids_in(moves))
  } else {
    result.is_right_for(moved)
      and result.names_the_first_task(moved)
      and result == analyze(with_moves(Proposal(admitted, newcomer), moves), max_rounds)
  }

  claim try_window.calls.size <= max_rounds
  claim if result.is_out_of_rounds() { try_window.calls.size == max_rounds }
  claim if is_ample(max_rounds, moved) { not result.is_out_of_rounds() }
  claim result is :late(_) or no_round_passed_a_deadline()

  if refusal_to_join(admitted, newcomer) is some(refusal) { return refusal }

  proposal = Proposal(admitted, newcomer)
  if first_bad_id(proposal, moves, move => move.task) is some(id) {
    return refusal_of_id(proposal, id)
  }

  analyze(with_moves(proposal, moves), max_rounds)
}

pub fn with_moves(proposal: Proposal, moves: [Move]) -> Proposal {
  claim result.has_tasks_of(proposal) and result.tasks() == after_moves(proposal.originals(), moves)
  claim every at, task in proposal.originals() {
    result.priorities[at] == priority_after(task, moves)
  }

  var moved = proposal
  for at in 0..proposal.size() {
    invariant moved.has_tasks_of(proposal)
    invariant every done in 0..at {
      moved.priorities[done] == priority_after(proposal.originals()[done], moves)
    }

    moved.priorities[at] = priority_after(proposal.task_at(at), moves)
  }

  moved
}
