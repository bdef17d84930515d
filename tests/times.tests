// Works through examples of changing a task's period and run time, mostly on a motor controller.

import ../core/helpers { longest, periodic, preemptions_of }
import ../core/task { Task }
import ../core/verdict { Verdict }
import ../headroom { TaskSet }
import ./sets { full_ladder, margins_in, motor, set_of }

// Asks for new times, and expects the set to be left as it was.
fn refusal_of(set: TaskSet, id: u32, period: u64, run_time: u64) -> Verdict {
  var tried = copy set
  verdict = tried.readmit(id, period, run_time)
  expect tried == set
  verdict
}

test "a task is given more work, and nothing else changes" {
  var set = set_of(motor)
  expect margins_in(set.readmit(2, 2000, 800))
    == [(0, 25, 25), (1, 295, 305), (2, 1830, 170), (3, 7600, 400)]
  expect set.tasks() == [motor[0], motor[1], Task { ..motor[2], run_time: 800 }, motor[3]]
  expect set.ceiling(0) == 50 and set.ceiling(1) == 30
}

test "later calls see the new times, and the room comes back with the old ones" {
  var set = set_of(motor)
  newcomer = Task { ..periodic(4, 35, 5000, 100), deadline: 450 }
  expect margins_in(set.check(newcomer)).last() == (4, 400, 50)
  expect margins_in(set.readmit(1, 800, 250)).map(margin => margin.1) == [25, 370, 1280, 3675]
  expect set.admit(newcomer) is :late(why)
    and (why.task, why.time_needed, why.time_available) == (4, 475, 450)
  expect set.readmit(1, 1000, 200) is :fits(_) and set == set_of(motor)
}

test "a change that would make someone else late is explained at the new times" {
  expect refusal_of(set_of(motor), 1, 400, 200) is :late(why)
    and (why.task, why.time_needed, why.time_available, why.own_time) == (3, 8600, 8000, 900)
    and why.blocker is none
    and preemptions_of(why) == [(0, 80, 2000), (1, 21, 4200), (2, 5, 1500)]
}

test "a changed task is examined in its place, ahead of a later one that would be late too" {
  expect refusal_of(set_of(motor), 1, 1000, 500) is :late(why)
    and (why.task, why.time_needed, why.time_available) == (1, 650, 580)
}

test "the times that a task already has give the present figures" {
  var set = set_of(motor)
  expect margins_in(set.readmit(3, 10_000, 900)).map(margin => margin.1) == [25, 295, 880, 2800]
  expect set == set_of(motor)
}

test "a change to an id that's nobody's is refused, ahead of any flaw" {
  expect refusal_of(each(set_of(motor), set_of([])), 7, each(0, 1000), 10) == :unknown_id(7)
}

test "a task that was removed can't be changed, and nor can a vacant slot" {
  var set = set_of(motor)
  expect set.remove(3) and refusal_of(set, 3, 10_000, 900) == :unknown_id(3)
  expect refusal_of(set_of([]), 0, 100, 25) == :unknown_id(0)
}

test "a check and a suggestion are only for newcomers" {
  faster = Task { ..motor[1], period: 400 }
  var set = set_of(motor)
  expect set.check(faster) == :duplicate_id
  expect set.suggest_period(faster, each(false, true)) is none
  expect set.remove(1) and set.suggest_period(faster, false) == Task { ..faster, period: 416 }
}

test "a changed task is refused for the same flaws as a newcomer" {
  set = set_of(motor)
  expect refusal_of(set, 2, 0, 300) == :invalid(:zero_period)
  expect refusal_of(set, 2, 200, 300) == :invalid(:run_time_over_period)
  expect refusal_of(set, 2, 2000, 0) == :invalid(:zero_run_time)
  expect refusal_of(set, 2, 2000, 1901) == :invalid(:jitter_and_run_time_over_deadline)
  expect refusal_of(set, 2, 2000, 39) == :invalid(:lock_time_over_run_time)
}

test "a task in a full set can be changed" {
  var set = full_ladder()
  expect refusal_of(set, 0, 1000, 371) is :late(why)
    and (why.task, why.time_needed, why.time_available) == (63, 1001, 1000)

  margins = margins_in(set.readmit(0, 1000, 370))
  expect margins.first() == (0, 370, 630) and margins.last() == (63, 1000, 0)
}

test "a change to huge times is judged exactly" {
  half = longest / 2 + 1
  var set = set_of([periodic(1, 2, longest, 1), periodic(2, 1, longest, half)])
  expect refusal_of(set, 1, longest, half) is :late(why) and why.task == 2
  expect margins_in(set.readmit(1, longest, half - 1)).map(margin => margin.2) == [half, 0]
}

test "a task that's alone keeps its deadline, whichever way each time goes" {
  var set = set_of([periodic(9, 1, 100, 20)])
  period: u64 = each(50, 100, 200)
  run_time: u64 = each(10, 20, 40)
  expect margins_in(set.readmit(9, period, run_time)) == [(9, run_time, 100 - run_time)]
  expect set.tasks() == [Task { ..periodic(9, 1, period, run_time), deadline: 100 }]
}

test "a task keeps its old times if the rounds run out" {
  pair = [periodic(1, 30, 7, 3), periodic(2, 10, 20, 4)]
  expect refusal_of(set_of(pair, max_rounds: 4), 2, 20, 5) is :undecided(why) and why.task == 2

  patient = Task { ..periodic(2, 1, 1000, 500), deadline: longest }
  expect refusal_of(set_of([periodic(1, 2, 1000, 500), patient]), 1, 1000, 501) is :overloaded(load)
    and (load.task, load.load_ppm) == (2, 1_001_000)
}

test "a task's own times can be undecided, if a removal has left a set that takes more rounds" {
  left = [periodic(1, 3, 9, 4), periodic(2, 2, 24, 2), periodic(3, 1, 1000, 12)]
  var set = set_of([periodic(0, 4, 13, 1)] + left, max_rounds: 9)
  expect set.readmit(1, 9, 4) is :fits(_) and set.remove(0)
  expect refusal_of(set, 1, 9, 4) is :undecided(why) and why.task == 3
}
