import ./helpers { holding, longest, periodic }

fn outcome_of(task: Task, others: [Task], rounds: u32 = 1000) -> Outcome {
  var rounds_left = rounds
  worst_response(Proposal(others, task), task, edit rounds_left)
}

test "the textbook set responds in 3, 6 and 20" {
  a = periodic(1, 3, 7, 3)
  b = periodic(2, 2, 12, 3)
  c = periodic(3, 1, 20, 5)
  expect outcome_of(a, [b, c]) == :responds_in(3)
  expect outcome_of(b, [a, c]) == :responds_in(6)
  expect outcome_of(c, [a, b]) == :responds_in(20)
  expect outcome_of(Task { ..c, deadline: 19 }, [a, b]) == :late(1)
}

test "jitter adds to a task's own response, and bunches its jobs up for those below it" {
  urgent = periodic(1, 2, 10, 2)
  lazy = periodic(2, 1, 50, 8)
  expect outcome_of(lazy, [urgent]) == :responds_in(10)
  expect outcome_of(lazy, [Task { ..urgent, jitter: 1 }]) == :responds_in(12)
  expect outcome_of(Task { ..lazy, jitter: 7 }, [urgent]) == :responds_in(17)
}

test "tasks of one priority each wait for the other" {
  a = periodic(1, 1, 10, 2)
  b = periodic(2, 1, 10, 3)
  expect outcome_of(a, [b]) == :responds_in(5)
  expect outcome_of(b, [a]) == :responds_in(5)
}

test "blocking can let in another job of a more urgent task" {
  urgent = holding(periodic(1, 3, 10, 2), 0, 1)
  task = periodic(2, 2, 50, 8)
  expect outcome_of(task, [urgent]) == :responds_in(10)
  expect outcome_of(task, [urgent, holding(periodic(3, 1, 90, 5), 0, 3)]) == :responds_in(15)
}

// This is Lehoczky's example, whose jobs respond in 114, 102, 116, 104, 118, 106 and 94.
test "with a deadline past the period, the worst job needn't be the first" {
  urgent = periodic(1, 2, 70, 26)
  lazy = periodic(2, 1, 100, 62)
  expect outcome_of(Task { ..lazy, deadline: 118 }, [urgent]) == :responds_in(118)
  expect outcome_of(Task { ..lazy, deadline: 117 }, [urgent]) == :late(5)
}

test "a task with jitter may fill the processor" {
  task = Task { ..periodic(1, 1, 10, 10), jitter: 25, deadline: 35 }
  expect outcome_of(task, []) == :responds_in(35)
}

test "a processor that's exactly full is decided, though its busy period never ends" {
  task = Task { ..periodic(1, 0, 2, 1), deadline: 3 }
  other = Task { ..periodic(2, 0, 2, 1), jitter: 1, deadline: 3 }
  expect outcome_of(task, [other]) == :responds_in(3)
}

test "the largest times are exact" {
  urgent = periodic(1, 2, longest, longest - 1)
  expect outcome_of(periodic(2, 1, longest, 1), [urgent]) == :responds_in(longest)
  expect outcome_of(periodic(2, 1, longest, 2), [urgent]) == :late(1)
}

test "a window that grows by a tick at a time runs out of rounds" {
  expect outcome_of(periodic(2, 1, longest, 1), [periodic(1, 2, 1, 1)]) == :out_of_rounds(1)
}
