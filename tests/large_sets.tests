// Tries sets of every size up to the limit, where model.tests only has five tasks.

import random
import ../core/helpers { periodic }
import ../core/plan { Ranking }
import ../core/task { Task, max_locks, max_tasks }
import ../headroom { TaskSet, default_max_rounds }
import ./sets { set_of }

// Each of these takes two rounds, one to find its window and one to see that it's wide enough.
fn rung(at: Int) -> Task { periodic(u32(at), i32(-at), 1000, 10) }

test "a set of any size fits with just enough rounds, and is undecided with one fewer" {
  last = each(0..max_tasks)
  others = List.filled_by(last, rung)
  expect set_of(others, max_rounds: u32(2 * last + 2)).check(rung(last)) is :fits(_)
  expect set_of(others, max_rounds: u32(2 * last + 1)).check(rung(last)) is :undecided(why)
    and why.task == last
}

test "a late task is explained wherever it is in a full set" {
  victim = each(0..max_tasks - 1)
  var others = List.filled_by(max_tasks - 1, rung)
  others[victim].deadline = u64(10 * victim + 10)
  expect set_of(others).check(periodic(99, 1, 1000, 1)) is :late(why)
    and (why.task, why.time_needed) == (u32(victim), others[victim].deadline + 1)
    and why.preemptions.count == victim + 1
}

test "a newcomer that's found late in the very last round is called late" {
  last = each(1..max_tasks)
  set = set_of(List.filled_by(last, rung), max_rounds: u32(2 * last + 1))
  expect set.check(Task { ..rung(last), deadline: 10 }) is :late(why) and why.task == last
}

// A task of a controller whose tick is a microsecond. Its period is from 1 ms to about 250 ms,
// faster ones tend to be more urgent, and some 60 of them fill the processor.
fn random_task(edit rng: random.Rng, id: Int) -> Task {
  octave = rng.below(8)
  period = (1000 + rng.below(1000)) << octave
  run_time = 1 + rng.below(period / 32)
  jitter = rng.below(period / 10)
  var task = Task {
    id: u32(id),
    priority: i32(rng.below(5) - 4 * octave),
    period: u64(period),
    deadline: u64(period / 2 + rng.below(2 * period)),
    run_time: u64(run_time),
    jitter: u64(jitter),
  }

  task.lock_times[rng.below(max_locks)] = u64(rng.below(min(run_time, 200)))
  task
}

fn model_blocking(tasks: [Task], me: Task) -> Int {
  var longest = 0
  for lock in 0..max_locks {
    if not tasks.any(user => user.lock_times[lock] > 0 and user.priority >= me.priority) {
      continue
    }

    for user in tasks {
      if user.priority < me.priority { longest = max(longest, Int(user.lock_times[lock])) }
    }
  }

  longest
}

// The textbook's equations, solved afresh for each job until the busy period ends. It returns none
// if a job is late.
fn model_response(tasks: [Task], me: Task) -> Int? {
  ahead = tasks.filter(other => other.id != me.id and other.priority >= me.priority)
  blocking = model_blocking(tasks, me)
  var worst = 0, own_work = 0, started = -Int(me.jitter)
  loop {
    own_work += Int(me.run_time)
    var done = 0, next = own_work
    while next > done {
      done = next
      if done - started > me.deadline { return none }
      next = blocking + own_work + ahead.sum(other => {
        (done + Int(other.jitter)).ceil_div(Int(other.period)) * Int(other.run_time)
      })
    }

    worst = max(worst, done - started)
    started += Int(me.period)
    if done <= started { return worst }
  }
}

// Where a run got to, so that a change to `random_task` can't quietly leave only easy cases.
data Reach { full_sets: Int = 0, refusals_far_in: Int = 0 }

fn fill_a_controller(edit rng: random.Rng, edit reach: Reach) {
  var set = TaskSet.new(default_max_rounds)
  for id in 0..120 {
    if set.tasks().size == max_tasks {
      reach.full_sets += 1
      expect set.remove(set.tasks()[rng.below(max_tasks)].id)
    }

    task = random_task(edit rng, id)
    proposed = set.tasks() + [task]
    responses = proposed.map(member => model_response(proposed, member))
    verdict = set.admit(task)
    if responses.find_where(response => response is none) is some(first_late) {
      expect verdict is :late(why) and why.task == proposed[first_late].id
      if first_late >= max_tasks / 2 { reach.refusals_far_in += 1 }
      continue
    }

    expect verdict is :fits(margins)
      and margins.items[..margins.count].map(item => Int(item.response_time))
        == responses.filter_map(response => response)
  }
}

test "controllers that fill up get the textbook's verdicts, within the default rounds" {
  set_time_limit(120s)
  var rng = random.new(1), reach = Reach {}
  for _ in 0..20 { fill_a_controller(edit rng, edit reach) }
  expect reach.full_sets >= 20 and reach.refusals_far_in >= 20
}

// Checks that a plan is admitted with its own figures, and that no task could be a step nearer.
fn check_ranking(set: TaskSet, newcomer: Task, ranking: Ranking) {
  moves = ranking.moves[..ranking.margins.count]
  var admitting = copy set
  expect not ranking.is_cut_short
  expect admitting.admit_with_moves(newcomer, moves) == :fits(ranking.margins)

  for at, task in set.tasks() + [newcomer] {
    if moves[at].priority == task.priority { continue }

    var nearer = copy moves, refusing = copy set
    nearer[at].priority += if moves[at].priority < task.priority { 1 } else { -1 }
    expect refusing.admit_with_moves(newcomer, nearer) is :late(_)
  }
}

test "plans for the last place in a controller aren't cut short with the default rounds" {
  set_time_limit(120s)
  var rng = random.new(2), alone = 0, with_others = 0, impossible = 0
  for _ in 0..20 {
    var set = TaskSet.new(default_max_rounds), id = 0
    while set.tasks().size < max_tasks - 1 {
      var task = random_task(edit rng, id)
      task.run_time -= task.run_time / 4
      _ = set.admit(task)
      id += 1
    }

    for _ in 0..10 {
      var newcomer = random_task(edit rng, id)
      newcomer.priority = i32(-rng.below(32))
      newcomer.run_time += u64(rng.below(Int(newcomer.period) / 4))
      (lowest, highest) = if rng.below(2) == 0 {
        (-28, 4)
      } else {
        (i32.min_value(), i32.max_value())
      }

      plan =
        set.plan(newcomer, i32(lowest), i32(highest), [set.tasks()[rng.below(max_tasks - 1)].id])
      :found(ranking) = plan else {
        expect plan == :impossible(set.check(newcomer))
        impossible += 1
        continue
      }

      check_ranking(set, newcomer, ranking)
      if set.tasks().map(task => task.priority)
          != ranking.moves[..max_tasks - 1].map(move => move.priority) {
        with_others += 1
      } else if ranking.moves[max_tasks - 1].priority != newcomer.priority {
        alone += 1
      }
    }
  }

  expect min(alone, min(with_others, impossible)) >= 10
}
