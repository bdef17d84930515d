import ./core/helpers { holding, longest, periodic }
import ./core/task { max_locks }
import ./tests/sets { full_ladder, margins_in, set_of }

// Proposes a task, and expects the set to be left as it was.
fn refusal_of(set: TaskSet, task: Task) -> Verdict {
  var tried = copy set
  verdict = tried.admit(task)
  expect tried == set and verdict == set.check(task)
  verdict
}

const fast = periodic(1, 30, 7, 3)
const slow = periodic(2, 10, 20, 5)

test "an admission gives everyone's spare time" {
  var set = set_of([fast, slow])
  middle = periodic(3, 20, 12, 3)
  expect margins_in(set.admit(middle)) == [(1, 3, 4), (2, 20, 0), (3, 6, 6)]
  expect set.tasks() == [fast, slow, middle]
}

test "a later admission takes spare time away, and says how much is left" {
  var set = TaskSet.new(default_max_rounds)
  expect margins_in(set.admit(slow)) == [(2, 5, 15)]
  expect margins_in(set.admit(fast)) == [(2, 11, 9), (1, 3, 4)]
}

test "a newcomer that would be late is refused" {
  expect refusal_of(set_of([fast, slow]), periodic(3, 0, 12, 3)) is :late(why) and why.task == 3
}

test "a newcomer that would make another task late is refused" {
  expect refusal_of(set_of([fast, slow]), periodic(3, 20, 12, 4)) is :late(why)
    and (why.task, why.time_available, why.time_needed) == (2, 20, 22)
}

test "the least urgent newcomer can make the most urgent task late, by holding its lock" {
  set = set_of([holding(fast, 0, 1)])
  expect margins_in(set.check(holding(slow, 0, 4))) == [(1, 7, 0), (2, 11, 9)]
  expect refusal_of(set, holding(slow, 0, 5)) is :late(why) and why.task == 1
}

test "a newcomer can make a task late by raising the ceiling of someone else's lock" {
  set = set_of([fast, holding(slow, 0, 5)])
  urgent = periodic(3, 40, 1000, 1)
  expect set.check(urgent) is :fits(_)
  expect refusal_of(set, holding(urgent, 0, 1)) is :late(why) and why.task == 1
}

test "a flawed task and a repeated id are refused" {
  set = set_of([fast])
  expect refusal_of(set, Task { ..slow, period: 0 }) == :invalid(:zero_period)
  expect refusal_of(set, Task { ..slow, id: fast.id }) == :duplicate_id
}

test "a task with several flaws is refused for the first" {
  set = set_of([])
  var task = holding(Task { ..periodic(1, 1, 0, 0), deadline: 5, jitter: 9 }, 0, 7)
  expect set.check(task) == :invalid(:zero_period)
  task.period = 4
  expect set.check(task) == :invalid(:zero_run_time)
  task.run_time = 6
  expect set.check(task) == :invalid(:run_time_over_period)
  task.period = 6
  expect set.check(task) == :invalid(:jitter_and_run_time_over_deadline)
  task.deadline = 15
  expect set.check(task) == :invalid(:lock_time_over_run_time)
}

test "a set holds as many tasks as it says, and no more" {
  var set = TaskSet.new(default_max_rounds)
  for n in 0..max_tasks {
    task = holding(periodic(u32(n), i32(n), 1000, 10), n % max_locks, 3)
    expect margins_in(set.admit(task)).size == n + 1
  }

  expect refusal_of(set, periodic(1000, 0, 1000, 1)) == :full
}

test "run times whose sum would wrap around to almost nothing are refused" {
  half = longest / 2 + 1
  expect refusal_of(set_of([periodic(1, 2, longest, half)]), periodic(2, 1, longest, half))
      is :late(why)
    and why.task == 2
}

test "the rounds are shared by all the tasks, and running out of them is a refusal" {
  // The fast task tries windows of 1 and 3 ticks, and the slow one 1, 8 and 11.
  expect set_of([fast], max_rounds: 5).check(slow) is :fits(_)
  expect refusal_of(set_of([fast], max_rounds: 4), slow) is :undecided(why) and why.task == 2
  expect refusal_of(set_of([], max_rounds: 0), fast) is :undecided(why) and why.task == 1
}

test "a backlog of 10,000 jobs takes more than the default rounds, though the load is light" {
  flash = periodic(1, 2, 1_000_000, 400_000)
  logger = Task { ..periodic(2, 1, 50, 10), deadline: 1_000_000 }
  expect refusal_of(set_of([flash]), logger) is :undecided(why) and why.load_ppm == 600_000
  expect margins_in(set_of([flash], max_rounds: 21_000).check(logger))
    == [(1, 400_000, 600_000), (2, 400_010, 599_990)]
}

test "an overload is called one, even if the first late job is ages away" {
  set = set_of([periodic(1, 2, 1000, 500)])
  patient = Task { ..periodic(2, 1, 1000, 501), deadline: longest }
  expect refusal_of(set, patient) is :overloaded(why) and (why.task, why.load_ppm) == (2, 1_001_000)
}

test "an overload is called one, even if the rounds run out on a task that's safe" {
  // The newcomer leaves the first task a sliver of time, which takes long to confirm, and the
  // second none.
  patient = Task { ..periodic(1, 2, 1_000_000, 500_000), deadline: 3_000_000 }
  set = set_of([patient, periodic(2, 1, 1_000_000, 300_000)])
  expect refusal_of(set, periodic(3, 3, 999_983, 499_991)) is :overloaded(why)
    and (why.task, why.job, why.load_ppm) == (2, 1, 1_300_000)
}

test "an overload shows in its load, though the job that's shown has time to spare" {
  patient = Task { ..periodic(2, 1, 100, 31), deadline: 1_000_000 }
  expect refusal_of(set_of([periodic(1, 2, 100, 70)]), patient) is :overloaded(why)
    and (why.task, why.load_ppm) == (2, 1_010_000)
    and (why.job, why.time_needed, why.time_available) == (6594, 1_365_924, 1_659_300)
}

test "removing a task makes room, and keeps the others in order" {
  middle = periodic(3, 20, 12, 3)
  var set = set_of([fast, slow, middle])
  expect not set.remove(9) and set.tasks() == [fast, slow, middle]
  expect set.remove(fast.id) and set.tasks() == [slow, middle]
  expect margins_in(set.admit(fast)) == [(2, 20, 0), (3, 6, 6), (1, 3, 4)]
  expect set.remove(fast.id) and set.remove(slow.id) and set.remove(middle.id)
  expect set.tasks().is_empty() and not set.remove(middle.id)
}

test "removing a task lowers the ceilings that it had raised" {
  var set = set_of([holding(periodic(3, 40, 1000, 1), 0, 1), holding(slow, 0, 5)])
  expect refusal_of(set, fast) is :late(_)
  expect set.remove(3) and set.admit(fast) is :fits(_)
}

test "a lock's ceiling is the priority of the most urgent task that takes it, as tasks come and go" {
  lock = each(0, max_locks - 1)
  lowest = periodic(3, i32.min_value(), 1000, 1)
  var set = set_of([holding(slow, lock, 1), holding(fast, lock, 1), holding(lowest, lock, 1)])
  expect set.ceiling(lock) == fast.priority
  expect set.remove(fast.id) and set.ceiling(lock) == slow.priority
  expect set.remove(slow.id) and set.ceiling(lock) == lowest.priority
  expect set.remove(lowest.id) and set.ceiling(lock) is none
}

test "a lock that nobody takes has no ceiling, and nor has one that doesn't exist" {
  expect set_of([holding(fast, 0, 1)]).ceiling(each(1, -1, max_locks, 256)) is none
}

test "a suggestion has the shortest period that fits" {
  set = set_of([fast, slow])
  task = periodic(3, 20, 8, 3)
  expect set.suggest_period(task, moves_deadline: false) == Task { ..task, period: 10 }
  expect set.suggest_period(task, moves_deadline: true) == periodic(3, 20, 10, 3)
}

test "a task that fits already is suggested as it is" {
  expect set_of([fast]).suggest_period(slow, moves_deadline: each(false, true)) == slow
}

test "a deadline is only relaxed if the kernel allows it" {
  set = set_of([fast, slow])
  task = periodic(3, 0, 12, 3)
  expect set.suggest_period(task, moves_deadline: false) is none
  expect set.suggest_period(task, moves_deadline: true) == periodic(3, 0, 14, 3)
}

test "no period is suggested if a lock or an id is the trouble" {
  set = set_of([holding(fast, 0, 1)])
  expect set.suggest_period(each(holding(slow, 0, 5), fast), moves_deadline: true) is none
}

test "a suggestion mends a flaw in the period, but not one in the run time" {
  set = set_of([periodic(1, 2, 100, 70)])
  mended = periodic(2, 1, 100, 30)
  flawed = Task { ..mended, period: each(0, 20) }
  expect set.check(flawed) is :invalid(_)
  expect set.suggest_period(flawed, moves_deadline: false) == mended
  expect set.suggest_period(Task { ..flawed, run_time: 0 }, moves_deadline: false) is none
}

test "no period is suggested for a full set, until a task has left" {
  var set = full_ladder()
  task = Task { ..periodic(64, 0, 10, 10), deadline: 1000 }
  expect set.suggest_period(task, moves_deadline: false) is none

  slower = Task { ..task, period: 28 }
  expect set.remove(0) and set.suggest_period(task, moves_deadline: false) == slower
  expect margins_in(set.check(slower)).last() == (64, 640, 360)
}

test "the search reaches the longest period that there is" {
  set = set_of([periodic(1, 2, longest, longest - 1)])
  expect set.suggest_period(periodic(2, 1, 1, 1), moves_deadline: true)
    == periodic(2, 1, longest, 1)
}

test "a deadline that has little or no room to grow doesn't stop the period from growing" {
  set = set_of([periodic(1, 2, 1000, 500)])
  patient = Task { ..periodic(2, 1, 900, 500), deadline: longest - each(0, 99, 100) }
  expect set.suggest_period(patient, moves_deadline: true)
    == Task { ..patient, period: 1000, deadline: longest }
}

test "a suggestion fits even if undecided periods hide the shortest, which more rounds find" {
  urgent = Task { ..periodic(1, 2, 1_000_000, 500_000), jitter: 1000 }
  task = Task { ..periodic(2, 1, 900_000, 500_000), deadline: 3_000_000 }
  shortest = Task { ..task, period: 1_000_000 }
  set = set_of([urgent])
  expect set.check(shortest) is :fits(_)
  expect set.suggest_period(task, moves_deadline: false) is some(slower)
    and set.check(slower) is :fits(_)
    and set.check(Task { ..slower, period: slower.period - 1 }) is :undecided(_)
  expect set_of([urgent], max_rounds: 2_000_000).suggest_period(task, moves_deadline: false)
    == shortest
}
