import ./helpers { longest, periodic }

fn load_of(task: Task, others: [Task]) -> (u32, Bool) {
  proposal = Proposal(others, task)
  (load_in_millionths(proposal, task), is_overloaded(proposal, task))
}

test "less urgent tasks aren't part of a task's load" {
  others = [periodic(2, 9, 4, 1), periodic(3, 5, 10, 1), periodic(4, 1, 2, 2)]
  expect load_of(periodic(1, 5, 2, 1), others) == (850_000, false)
}

test "a processor that's exactly full isn't overloaded" {
  expect load_of(periodic(1, 1, 2, 1), [periodic(2, 2, 2, 1)]) == (1_000_000, false)
  expect load_of(periodic(1, 1, 3, 1), [periodic(2, 2, 3, 2)]) == (1_000_000, false)
}

test "a slight overload shows" {
  expect load_of(periodic(1, 1, 1 << 62, 1), [periodic(2, 2, 1, 1)]) == (1_000_001, true)
}

test "the largest times don't overflow" {
  hog = periodic(1, 1, longest, longest)
  expect load_of(hog, [Task { ..hog, id: 2 }]) == (2_000_000, true)
}
