// Works through examples of moves and plans, on a pair of tasks and on a motor controller.

import ../core/helpers { holding, periodic }
import ../core/moves { Move }
import ../core/task { Task, max_tasks }
import ../core/verdict { Margins, Verdict }
import ../headroom { TaskSet, default_max_rounds }

const pair = [
  holding(periodic(1, 3, 100, 30), 0, 5),
  Task { ..periodic(2, 2, 200, 20), deadline: 60 },
]

const third = holding(Task { ..periodic(3, 1, 200, 25), deadline: 70 }, 0, 5)

// These make room for `third` beside the pair.
const good_moves = [Move { task: 1, priority: 1 }, Move { task: 3, priority: 2 }]

fn set_of(tasks: [Task], max_rounds: u32 = default_max_rounds) -> TaskSet {
  var set = TaskSet.new(max_rounds)
  for task in tasks { expect set.admit(task) is :fits(_) }
  set
}

// Lists each task's id, response time and spare time.
fn figures_in(margins: Margins) -> List<(u32, u64, u64)> {
  margins.items[..margins.count].map(item => (item.task, item.response_time, item.spare_time))
}

fn priorities_in(set: TaskSet) -> List<(u32, i32)> {
  set.tasks().map(task => (task.id, task.priority))
}

// Asks for moves, and expects the set to be left as it was.
fn refusal_of(set: TaskSet, task: Task, moves: [Move]) -> Verdict {
  var tried = copy set
  verdict = tried.admit_with_moves(task, moves)
  expect tried == set
  verdict
}

fn moves_of(ids: [u32]) -> List<Move> { ids.map(id => Move { task: id, priority: 1 }) }

test "moves are made with the admission, change the ceilings, and outlast the newcomer" {
  var set = set_of(pair)
  expect set.ceiling(0) == 3 and set.ceiling(1) is none
  expect set.admit_with_moves(third, good_moves) is :fits(margins)
    and figures_in(margins) == [(1, 75, 25), (2, 50, 10), (3, 50, 20)]
  expect priorities_in(set) == [(1, 1), (2, 2), (3, 2)] and set.ceiling(0) == 2
  expect set.remove(3) and priorities_in(set) == [(1, 1), (2, 2)] and set.ceiling(0) == 1
}

test "stale moves are judged afresh, and none is made" {
  set = set_of(pair + [Task { ..periodic(9, 0, 1000, 5), deadline: 60 }])
  expect refusal_of(set, third, good_moves) is :late(why)
    and (why.task, why.time_needed, why.time_available) == (9, 80, 60)
}

test "a refusal of moves speaks of the new priorities" {
  // Task 1 no longer preempts task 2, but blocks it, since the newcomer raises the lock's ceiling.
  hog = Task { ..third, run_time: 36 }
  expect refusal_of(set_of(pair), hog, good_moves) is :late(why)
    and (why.task, why.time_needed, why.load_ppm) == (2, 61, 280_000)
    and why.blocker?.task == 1
    and why.preemptions.items[..why.preemptions.count].map(item => item.task) == [3]
}

test "an overload is found at the new priorities" {
  patient = Task { ..periodic(2, 3, 1000, 501), deadline: u64.max_value() }
  set = set_of([periodic(1, 2, 1000, 500)])
  expect refusal_of(set, patient, moves_of([2])) is :overloaded(why) and why.task == 2
}

test "an empty list of moves is an ordinary admission" {
  task = Task { ..third, deadline: each(70, 75) }
  var plain = set_of(pair), moved = set_of(pair)
  expect moved.admit_with_moves(task, []) == plain.admit(task) and moved == plain
}

test "the first unknown or repeated id in a list of moves is named" {
  expect refusal_of(set_of(pair), third, moves_of([1, 7, 1])) == :unknown_id(7)
  expect refusal_of(set_of(pair), third, moves_of([1, 1, 7])) == :repeated_id(1)
  expect refusal_of(set_of(pair), third, moves_of([7, 7])) == :unknown_id(7)
  expect refusal_of(set_of(pair), third, moves_of([3, 2, 1, 3])) == :repeated_id(3)
}

fn full_set() -> TaskSet {
  set_of(List.filled_by(max_tasks, at => periodic(u32(100 + at), 0, 1000, 1)))
}

test "a flaw, a taken id and a full set are reported ahead of a bad list of moves" {
  moves = moves_of([1, 7, 1])
  expect refusal_of(set_of(pair), Task { ..third, period: 0 }, moves) == :invalid(:zero_period)
  expect refusal_of(set_of(pair), Task { ..third, id: 2 }, moves) == :duplicate_id
  expect refusal_of(full_set(), third, moves) == :full
}
