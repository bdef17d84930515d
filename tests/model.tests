// Compares the library with a slow model, which follows the textbook and shares none of its code.

import random
import ../core/moves { Move }
import ../core/task { Task }
import ../headroom { TaskSet, default_max_rounds }

// Small numbers make ties, shared locks and nearly full processors common.
type Priority = Int where 0 <= it <= 3
type Period = Int where 1 <= it <= 12
type Stretch = Int where 1 <= it <= 4
type Short = Int where 0 <= it <= 3
type Slack = Int where 0 <= it <= 40

data Sketch {
  priority: Priority,
  run_time: Stretch,
  idle_time: Period,
  jitter: Short,
  slack: Slack,
  holds: [Short; 2],
}

fn Sketch.period(self) -> Int { @run_time + @idle_time }

// Makes a task with no flaws, whose times are all multiples of `unit`.
fn task_from(sketch: Sketch, id: Int, unit: u64) -> Task {
  var task = Task {
    id: u32(id),
    priority: i32(sketch.priority),
    period: u64(sketch.period()) * unit,
    deadline: u64(sketch.jitter + sketch.run_time + sketch.slack) * unit,
    run_time: u64(sketch.run_time) * unit,
    jitter: u64(sketch.jitter) * unit,
  }

  for lock, hold in sketch.holds {
    task.lock_times[lock] = u64(min(hold, sketch.run_time)) * unit
  }

  task
}

fn model_blocking(sketches: [Sketch], me: Sketch) -> Int {
  var waits: List<Int> = []
  for lock in 0..2 {
    users = sketches.filter(sketch => sketch.holds[lock] > 0)
    ceiling = users.map(user => user.priority).max() else continue
    for user in users {
      if user.priority < me.priority <= ceiling { waits.push(min(user.holds[lock], user.run_time)) }
    }
  }

  waits.max() else 0
}

// Plays the worst case a tick at a time, and returns the worst response of the jobs in it, or none
// if one is late.
fn model_response(sketches: [Sketch], index: Int) -> Int? {
  me = sketches[index]
  level = sketches.filter(other => other.priority >= me.priority)
  var cycle = 1
  for other in level { cycle = cycle / cycle.gcd(other.period()) * other.period() }
  if level.sum(other => cycle / other.period() * other.run_time) > cycle { return none }

  // The busy period may never end, but the releases repeat in each cycle.
  var ahead = model_blocking(sketches, me), ticks_run = 0, worst = 0
  for now in 0..3 * cycle + 100 {
    for at, other in sketches {
      if at == index or other.priority < me.priority { continue }

      // Every job whose period starts within its jitter before tick 0 is ready at tick 0.
      first = if now == 0 { 0 } else { now + other.jitter }
      for tick in first..=now + other.jitter {
        if tick % other.period() == 0 { ahead += other.run_time }
      }
    }

    started = ticks_run / me.run_time * me.period() - me.jitter
    if started > now and ahead == 0 { break }
    if now + 1 - started > me.jitter + me.run_time + me.slack { return none }
    if started <= now { worst = max(worst, now + 1 - started) }
    if ahead > 0 { ahead -= 1 } else { ticks_run += 1 }
  }

  worst
}

fn expect_model_verdicts(sketches: [Sketch], unit: u64) {
  var set = TaskSet.new(u32.max_value()), admitted = List<Sketch>()
  for sketch in sketches {
    proposed = admitted + [sketch]
    responses = List.filled_by(proposed.size, at => model_response(proposed, at))
    verdict = set.admit(task_from(sketch, admitted.size, unit))
    if responses.find_where(response => response is none) is some(first_late) {
      expect verdict is :late(why) and why.task == first_late
      continue
    }

    expect verdict is :fits(margins)
      and margins.items[..margins.count].map(item => item.response_time)
        == responses.filter_map(response => response).map(ticks => u64(ticks) * unit)
    admitted.push(sketch)
  }

  expect set.tasks().size == admitted.size
}

test "verdicts and response times match the model's" (sketches: [Sketch; 5]) {
  expect_model_verdicts(sketches, unit: 1)
}

// The longest deadline is 47 units, which only just fits in 64 bits, and later jobs' don't.
test "they still match when every time is scaled up to the edge of 64 bits" (
  sketches: [Sketch; 5],
) {
  expect_model_verdicts(sketches, unit: u64.max_value() / 47)
}

test "a suggestion is the first period that fits, counting up a tick at a time" (
  sketches: [Sketch; 4],
  moves_deadline: Bool,
) {
  var set = TaskSet.new(default_max_rounds)
  for id in 1..4 { _ = set.admit(task_from(sketches[id], id, unit: 1)) }

  var task = task_from(sketches[0], 0, unit: 1)
  suggestion = set.suggest_period(task, moves_deadline)
  for _ in 0..200 {
    if set.check(task) is :fits(_) {
      expect suggestion == task
      return
    }

    task.period += 1
    if moves_deadline { task.deadline += 1 }
  }

  expect not (suggestion is some(slower) and slower.period < task.period)
}

fn at_priorities(sketches: [Sketch], priorities: [Int]) -> List<Sketch> {
  List.filled_by(sketches.size, at => Sketch { ..sketches[at], priority: priorities[at] })
}

// Everyone's response time, or none if anyone is late.
fn model_responses(sketches: [Sketch]) -> List<u64>? {
  var responses = List<u64>()
  for at in 0..sketches.size { responses.push(u64(try model_response(sketches, at))) }
  responses
}

test "an admission with moves gets the model's verdict at the new priorities" (
  sketches: [Sketch; 5],
  wishes: [[Priority?; 5]; 5],
) {
  var set = TaskSet.new(u32.max_value()), admitted = List<Sketch>()
  for step, sketch in sketches {
    var proposed = admitted + [sketch], moves = List<Move>()
    for at in reverse 0..proposed.size {
      priority = wishes[step][at] else continue
      proposed[at].priority = priority
      moves.push(Move { task: u32(at), priority: i32(priority) })
    }

    verdict = set.admit_with_moves(task_from(sketch, admitted.size, unit: 1), moves)
    if model_responses(proposed) is some(responses) {
      expect verdict is :fits(margins)
        and margins.items[..margins.count].map(item => item.response_time) == responses
      admitted = proposed
    } else {
      expect verdict is :late(why) and model_response(proposed, Int(why.task)) is none
    }

    expect set.tasks() == List.filled_by(admitted.size, at => task_from(admitted[at], at, unit: 1))
  }
}

// New times for one of the admitted tasks.
data Change { place: u8, run_time: Stretch, idle_time: Period }

// The task with its new times, and the same deadline and holds, or none if those don't allow them.
fn after_change(sketch: Sketch, change: Change) -> Sketch? {
  holds: [Short; 2] = [min(sketch.holds[0], sketch.run_time), min(sketch.holds[1], sketch.run_time)]
  slack = sketch.slack + sketch.run_time - change.run_time
  if slack < 0 or holds.any(hold => hold > change.run_time) { return none }

  Sketch { ..sketch, run_time: change.run_time, idle_time: change.idle_time, slack, holds }
}

test "a change of times gets the model's verdict, with the task in its old place" (
  sketches: [Sketch; 5],
  changes: [Change; 6],
  is_scaled_up: Bool,
) {
  unit = if is_scaled_up { u64.max_value() / 47 } else { 1 }
  var set = TaskSet.new(u32.max_value()), admitted = List<Sketch>()
  for drawn in sketches {
    // A shorter run time adds up to 3 to the slack, which has to stay a `Slack`.
    sketch = Sketch { ..drawn, slack: min(drawn.slack, 37) }
    if set.admit(task_from(sketch, admitted.size, unit)) is :fits(_) { admitted.push(sketch) }
  }

  for change in changes {
    id = Int(change.place) % admitted.size
    period = u64(change.run_time + change.idle_time) * unit
    verdict = set.readmit(u32(id), period, u64(change.run_time) * unit)
    if after_change(admitted[id], change) is some(changed) {
      proposed = admitted[..id] + [changed] + admitted[id + 1..]
      if model_responses(proposed) is some(responses) {
        expect verdict is :fits(margins)
          and margins.items[..margins.count].map(item => item.response_time)
            == responses.map(ticks => ticks * unit)
        admitted = proposed
      } else {
        are_late = List.filled_by(proposed.size, at => model_response(proposed, at) is none)
        expect verdict is :late(why) and are_late.find(true) == Int(why.task)
      }
    } else {
      expect verdict is :invalid(_)
    }

    expect set.tasks() == List.filled_by(admitted.size, at => task_from(admitted[at], at, unit))
  }
}

// Every way to give the tasks priorities that keeps to the pins and the range.
fn allowed_priorities(own: [Int], lowest: Int, highest: Int, pinned: [u32]) -> List<List<Int>> {
  var ways: List<List<Int>> = [[]]
  for at, priority in own {
    is_free = lowest <= priority <= highest and not pinned.has(u32(at))
    choices = if is_free {
      List.filled_by(highest - lowest + 1, n => lowest + n)
    } else {
      [priority]
    }

    ways = ways.flat_map(way => choices.map(choice => way + [choice]))
  }

  ways
}

type Answer = nobody_moves | newcomer_moves | others_move | impossible

// Checks a plan for the last task against a trial of all the allowed priorities.
fn check_plan(
  set: TaskSet,
  sketches: [Sketch],
  lowest: Int,
  highest: Int,
  pinned: [u32],
) -> Answer {
  last = sketches.size - 1
  newcomer = task_from(sketches[last], last, unit: 1)
  own = sketches.map(sketch => Int(sketch.priority))
  fitting = allowed_priorities(own, lowest, highest, pinned)
    .filter(way => model_responses(at_priorities(sketches, way)) is not none)

  plan = set.plan(newcomer, i32(lowest), i32(highest), pinned)
  :found(ranking) = plan else {
    expect plan == :impossible(set.check(newcomer)) and fitting.is_empty()
    return :impossible
  }

  moves = ranking.moves[..ranking.margins.count]
  planned = moves.map(move => Int(move.priority))
  expect not ranking.is_cut_short and fitting.has(planned)
  expect model_responses(at_priorities(sketches, planned))
    == ranking.margins.items[..moves.size].map(item => item.response_time)

  var admitting = copy set
  expect admitting.admit_with_moves(newcomer, moves) == :fits(ranking.margins)

  for at in 0..own.size {
    var nearer = copy planned
    nearer[at] += (own[at] - planned[at]).sign()
    expect nearer == planned or not fitting.has(nearer)
  }

  if fitting.has(own) {
    expect planned == own
    return :nobody_moves
  }

  if fitting.all(way => way[..last] != own[..last]) { return :others_move }
  expect planned[..last] == own[..last]
  :newcomer_moves
}

// The periods all divide 48, which keeps the model quick, and most deadlines are tight.
fn random_sketch(edit rng: random.Rng) -> Sketch {
  run_time = 1 + rng.below(4)
  period = if run_time == 4 { 16 } else { 8 + 4 * rng.below(2) }
  var holds: [Short; 2] = [0, 0]
  if rng.below(2) == 0 { holds[rng.below(2)] = rng.below(4) }
  Sketch {
    priority: rng.below(4),
    run_time,
    idle_time: period - run_time,
    jitter: rng.below(2) * rng.below(4),
    slack: rng.below(if rng.below(4) == 0 { 30 } else { 9 }),
    holds,
  }
}

test "plans match a trial of every allowed priority" {
  set_time_limit(120s)
  var rng = random.new(1), answers = List<Answer>()
  for _ in 0..1000 {
    var set = TaskSet.new(default_max_rounds), admitted = List<Sketch>()
    for _ in 0..8 {
      sketch = random_sketch(edit rng)
      proposed = admitted + [sketch]
      pinned = List.filled_by(proposed.size, at => u32(at)).filter(_ => rng.below(5) == 0)
      (lowest, highest) = if rng.below(3) > 0 { (0, 3) } else { (rng.below(4), rng.below(4)) }
      answers.push(check_plan(set, proposed, lowest, highest, pinned))
      if set.admit(task_from(sketch, admitted.size, unit: 1)) is :fits(_) { admitted.push(sketch) }
      if admitted.size == 5 { break }
    }
  }

  expect Answer.all.all(kind => answers.count(answer => answer == kind) >= 100)
}
