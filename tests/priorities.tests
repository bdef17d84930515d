// Works through examples of moves and plans, on a pair of tasks and on a motor controller.

import ../core/blocking { Blocker }
import ../core/helpers { holding, longest, periodic, preemptions_of }
import ../core/moves { Move }
import ../core/plan { Plan }
import ../core/task { Task, max_tasks }
import ../core/verdict { Verdict }
import ../headroom { TaskSet }
import ./sets { margins_in, motor, set_of }

const pair = [
  holding(periodic(1, 3, 100, 30), 0, 5),
  Task { ..periodic(2, 2, 200, 20), deadline: 60 },
]

const third = holding(Task { ..periodic(3, 1, 200, 25), deadline: 70 }, 0, 5)

// These make room for `third` beside the pair.
const good_moves = [Move { task: 1, priority: 1 }, Move { task: 3, priority: 2 }]

fn priorities_in(set: TaskSet) -> List<(u32, i32)> {
  set.tasks().map(task => (task.id, task.priority))
}

// Asks for moves, and expects the set to be left as it was.
fn refusal_of(set: TaskSet, task: Task, moves: [Move]) -> Verdict {
  var tried = copy set
  verdict = tried.admit_with_moves(task, moves)
  expect tried == set
  verdict
}

fn moves_of(ids: [u32]) -> List<Move> { ids.map(id => Move { task: id, priority: 1 }) }

test "moves are made with the admission, change the ceilings, and outlast the newcomer" {
  var set = set_of(pair)
  expect set.ceiling(0) == 3 and set.ceiling(1) is none
  expect margins_in(set.admit_with_moves(third, good_moves))
    == [(1, 75, 25), (2, 50, 10), (3, 50, 20)]
  expect priorities_in(set) == [(1, 1), (2, 2), (3, 2)] and set.ceiling(0) == 2
  expect set.remove(3) and priorities_in(set) == [(1, 1), (2, 2)] and set.ceiling(0) == 1
}

test "a change of times is judged at the priorities that moves left, and keeps them" {
  var set = set_of(pair)
  expect set.admit_with_moves(third, good_moves) is :fits(_)
  expect set.readmit(2, 200, 31) is :late(why)
    and (why.task, why.time_needed, why.time_available) == (2, 61, 60)
    and why.blocker == Blocker { task: 1, lock: 0, time: 5 }
    and preemptions_of(why) == [(3, 1, 25)]
  expect margins_in(set.readmit(2, 200, 30)).map(margin => margin.1) == [85, 60, 60]
  expect priorities_in(set) == [(1, 1), (2, 2), (3, 2)] and set.ceiling(0) == 2
}

test "stale moves are judged afresh, and none is made" {
  set = set_of(pair + [Task { ..periodic(9, 0, 1000, 5), deadline: 60 }])
  expect refusal_of(set, third, good_moves) is :late(why)
    and (why.task, why.time_needed, why.time_available) == (9, 80, 60)
}

test "a refusal of moves speaks of the new priorities" {
  // Task 1 no longer preempts task 2, but blocks it, since the newcomer raises the lock's ceiling.
  hog = Task { ..third, run_time: 36 }
  expect refusal_of(set_of(pair), hog, good_moves) is :late(why)
    and (why.task, why.time_needed, why.load_ppm) == (2, 61, 280_000)
    and why.blocker?.task == 1
    and why.preemptions.items[..why.preemptions.count].map(item => item.task) == [3]
}

test "an overload is found at the new priorities" {
  patient = Task { ..periodic(2, 3, 1000, 501), deadline: longest }
  set = set_of([periodic(1, 2, 1000, 500)])
  expect refusal_of(set, patient, moves_of([2])) is :overloaded(why) and why.task == 2
}

test "an empty list of moves is an ordinary admission" {
  task = Task { ..third, deadline: each(70, 75) }
  var plain = set_of(pair), moved = set_of(pair)
  expect moved.admit_with_moves(task, []) == plain.admit(task) and moved == plain
}

test "the first unknown or repeated id in a list of moves is named" {
  expect refusal_of(set_of(pair), third, moves_of([1, 7, 1])) == :unknown_id(7)
  expect refusal_of(set_of(pair), third, moves_of([1, 1, 7])) == :repeated_id(1)
  expect refusal_of(set_of(pair), third, moves_of([7, 7])) == :unknown_id(7)
  expect refusal_of(set_of(pair), third, moves_of([3, 2, 1, 3])) == :repeated_id(3)
}

fn full_set() -> TaskSet {
  set_of(List.filled_by(max_tasks, at => periodic(u32(100 + at), 0, 1000, 1)))
}

test "a flaw, a taken id and a full set are reported ahead of a bad list of moves" {
  moves = moves_of([1, 7, 1])
  expect refusal_of(set_of(pair), Task { ..third, period: 0 }, moves) == :invalid(:zero_period)
  expect refusal_of(set_of(pair), Task { ..third, id: 2 }, moves) == :duplicate_id
  expect refusal_of(full_set(), third, moves) == :full
}

const least = i32.min_value()
const most = i32.max_value()

// The priorities, response times and spare times of a plan that wasn't cut short.
fn columns_of(plan: Plan) -> (List<i32>, List<u64>, List<u64>)? {
  :found(ranking) = plan else return none
  if ranking.is_cut_short { return none }

  margins = ranking.margins.items[..ranking.margins.count]
  priorities = ranking.moves[..margins.size].map(move => move.priority)
  (priorities, margins.map(item => item.response_time), margins.map(item => item.spare_time))
}

fn sampler_plan(priority: i32) -> Plan {
  set_of(motor).plan(Task { ..periodic(4, priority, 5000, 100), deadline: 500 }, least, most, [])
}

test "nobody moves if the newcomer fits as proposed" {
  expect columns_of(sampler_plan(35)) is some((priorities, _, _))
    and priorities == [50, 40, 30, 10, 35]
}

test "the newcomer alone moves up or down, and no further than it must" {
  expect columns_of(sampler_plan(each(20, least))) is some((priorities, responses, _))
    and priorities == [50, 40, 30, 10, 31]
    and responses == [25, 295, 1030, 2950, 400]
  expect columns_of(sampler_plan(each(60, most))) is some((priorities, responses, _))
    and priorities == [50, 40, 30, 10, 49]
    and responses == [25, 420, 1030, 2950, 150]
}

test "no priorities would do if a lock is held too long" {
  hog = holding(periodic(4, 20, 1500, 420), 0, 40)
  expect set_of(motor).plan(hog, least, most, []) is :impossible(:late(why))
    and (why.task, why.time_needed, why.time_available) == (0, 65, 50)
}

test "admitted tasks move too, and the plan is admitted with its own figures" {
  var set = set_of(pair)
  plan = set.plan(third, 1, 3, [2])
  expect columns_of(plan) == ([1, 2, 2], [75, 50, 50], [25, 10, 20])
  expect plan is :found(ranking)
    and set.admit_with_moves(third, ranking.moves[..3]) == :fits(ranking.margins)
}

const huge: u64 = 90_000_000_000_000_000

fn scaled(task: Task) -> Task {
  longer = Task {
    ..task,
    period: task.period * huge,
    deadline: task.deadline * huge,
    run_time: task.run_time * huge,
  }

  holding(longer, 0, task.lock_times[0] * huge)
}

test "a plan is the same with huge times and a wide range" {
  expect columns_of(set_of(pair.map(task => scaled(task))).plan(scaled(third), 1, most, [2]))
    == ([1, 2, 2], [75 * huge, 50 * huge, 50 * huge], [25 * huge, 10 * huge, 20 * huge])
}

fn is_impossible_for_third(plan: Plan) -> Bool {
  plan is :impossible(:late(why)) and (why.task, why.time_needed, why.time_available) == (3, 75, 70)
}

test "a pinned task keeps its priority, even if it's the newcomer" {
  expect is_impossible_for_third(set_of(pair).plan(third, 1, 3, [each(1, 3)]))
}

test "a task outside the range keeps its priority, and nobody leaves the range" {
  (lowest, highest) = each((1, 2), (2, 3), (3, 1))
  expect is_impossible_for_third(set_of(pair).plan(third, i32(lowest), i32(highest), []))
}

test "a newcomer above the range keeps its priority, and the others move beneath it" {
  set = set_of([periodic(1, 8, 100, 30), Task { ..periodic(2, 7, 200, 20), deadline: 55 }])
  urgent = Task { ..periodic(3, 20, 100, 10), deadline: 35 }
  expect columns_of(set.plan(urgent, 3, 9, [])) == ([6, 7, 20], [60, 30, 10], [40, 25, 25])
}

test "a bad list of pins is refused, after a flaw, a taken id and a full set" {
  set = set_of(pair)
  expect set.plan(third, 1, 3, [1, 7, 1]) == :refused(:unknown_id(7))
  expect set.plan(third, 1, 3, [1, 1, 7]) == :refused(:repeated_id(1))
  expect set.plan(Task { ..third, deadline: 75 }, 1, 3, [3, 3]) == :refused(:repeated_id(3))
  expect set.plan(Task { ..third, period: 0 }, 1, 3, [1, 7, 1]) == :refused(:invalid(:zero_period))
  expect set.plan(Task { ..third, id: 2 }, 1, 3, [1, 7, 1]) == :refused(:duplicate_id)
  expect full_set().plan(third, 1, 3, [1, 7, 1]) == :refused(:full)
}

test "with no rounds, a plan is cut short" {
  expect TaskSet.new(0).plan(third, 1, 3, []) is :cut_short(:undecided(_))
}

test "an overload isn't cut short, whether it's called overloaded or late" {
  set = set_of([periodic(1, 2, 100, 70)])
  patient = Task { ..periodic(2, 1, 100, 60), deadline: longest }
  expect set.plan(patient, least, most, []) is :impossible(:overloaded(_))
  expect set.plan(Task { ..patient, priority: 3 }, least, most, []) is :impossible(:late(_))
}

const flash = periodic(1, 2, 1_000_000, 450_000)
const logger = Task { ..periodic(2, 1, 50, 10), deadline: 1_000_000 }

test "a plan that moves an undecided task says that it was cut short" {
  // With more rounds, the logger fits as proposed.
  expect set_of([flash]).plan(logger, 1, 3, []) is :found(ranking)
    and ranking.is_cut_short
    and ranking.moves[..2].map(move => move.priority) == [2, 3]
  expect set_of([flash]).plan(logger, 1, 2, [1]) is :cut_short(:undecided(_))
}

test "a task that would be undecided at the bottom doesn't cut short a plan that leaves it be" {
  on_top = [Task { ..logger, priority: 5 }, flash]
  urgent = Task { ..periodic(3, 1, 1000, 100), deadline: 200 }
  expect columns_of(set_of(on_top).plan(urgent, 0, 9, [3])) is some((priorities, _, _))
    and priorities == [5, 0, 1]
}
