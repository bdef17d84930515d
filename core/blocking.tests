import ./helpers { holding, periodic }

const high = periodic(1, 3, 100, 10)
const middle = periodic(2, 2, 100, 10)
const low = periodic(3, 1, 100, 10)

fn blocker_of(task: Task, others: [Task]) -> Blocker? {
  worst_blocker(Proposal(others, task), task)
}

test "a less urgent task blocks one that shares its lock, and not the other way round" {
  lock = each(0, max_locks - 1)
  a = holding(high, lock, 2)
  b = holding(low, lock, 7)
  expect blocker_of(a, [b]) == Blocker { task: 3, lock: u8(lock), time: 7 }
  expect blocker_of(b, [a]) is none
}

test "a task that takes no locks is blocked by one whose ceiling is at or above it" {
  user = holding(Task { ..high, priority: each(2, 3) }, 4, 1)
  expect blocker_of(middle, [user, holding(low, 4, 7)]) == Blocker { task: 3, lock: 4, time: 7 }
}

test "a lock whose ceiling is below a task doesn't block it" {
  expect blocker_of(holding(high, 0, 1), [holding(middle, 4, 9), holding(low, 4, 7)]) is none
}

test "only the longest hold counts" {
  task = holding(holding(high, 0, 1), 1, 1)
  others = [holding(holding(middle, 0, 5), 1, 6), holding(low, 0, 4)]
  expect blocker_of(task, others) == Blocker { task: 2, lock: 1, time: 6 }
}

test "a task of the same priority isn't a blocker, since all of its run time counts already" {
  expect blocker_of(holding(high, 0, 1), [holding(Task { ..low, priority: 3 }, 0, 9)]) is none
}

test "blocking follows the proposed priorities, and not the tasks' own" {
  others = [holding(low, 0, 7), holding(middle, 0, 2)]
  var proposal = Proposal(others, high)
  expect worst_blocker(proposal, high) is none

  proposal.priorities[0] = 4
  expect worst_blocker(proposal, high) == Blocker { task: 2, lock: 0, time: 2 }
}
