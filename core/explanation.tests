import ./helpers { holding, longest, periodic, preemptions_of }

fn explanation_of(task: Task, others: [Task], job: i128 = 1) -> Explanation {
  explain(Proposal(others, task), task, job)
}

test "each delay is named, and tasks that cause none are left out" {
  task = Task { ..holding(periodic(1, 5, 30, 10), 2, 1), jitter: 2 }
  others = [
    Task { ..periodic(2, 9, 10, 3), jitter: 3 },
    periodic(3, 1, 90, 40),
    holding(periodic(4, 2, 90, 9), 2, 6),
    periodic(5, 5, 50, 4),
  ]

  why = explanation_of(task, others)
  expect (why.task, why.job, why.time_available, why.time_needed) == (1, 1, 28, 32)
  expect why.own_time == 10 and why.blocker == Blocker { task: 4, lock: 2, time: 6 }
  expect preemptions_of(why) == [(2, 4, 12), (5, 1, 4)]
  expect why.load_ppm == 713_334
}

test "a later job also waits for its own task's earlier ones" {
  task = Task { ..periodic(2, 1, 100, 62), deadline: 117 }
  why = explanation_of(task, [periodic(1, 2, 70, 26)], job: 5)
  expect (why.job, why.time_available, why.time_needed, why.own_time) == (5, 517, 518, 310)
  expect why.blocker is none and preemptions_of(why) == [(1, 8, 208)]
}

test "figures that are too large to report don't wrap around" {
  hog = Task { ..periodic(1, 2, 1, 1), jitter: longest - 1, deadline: longest }
  why = explanation_of(periodic(2, 1, longest, 7), [hog], job: 2)
  expect (why.time_available, why.time_needed, why.own_time) == (longest, longest, 14)
  expect preemptions_of(why) == [(1, longest, longest)]
}
