import ./helpers { longest }

const sound = Task { id: 1, priority: 1, period: 10, deadline: 8, run_time: 5, jitter: 3 }

expect sound.flaw() is none
expect Task { ..sound, period: 5 }.flaw() is none
expect Task { ..sound, deadline: longest }.flaw() is none
expect Task { ..sound, period: 0 }.flaw() == :zero_period
expect Task { ..sound, run_time: 0 }.flaw() == :zero_run_time
expect Task { ..sound, period: 4 }.flaw() == :run_time_over_period
expect Task { ..sound, jitter: 4 }.flaw() == :jitter_and_run_time_over_deadline

test "a jitter that would wrap around when the run time is added is a flaw" {
  task = Task { ..sound, deadline: longest, jitter: longest - 4 }
  expect task.flaw() == :jitter_and_run_time_over_deadline
}

test "a lock may be held for a whole job, but no longer" {
  lock = each(0, max_locks - 1)
  var task = copy sound
  task.lock_times[lock] = 5
  expect task.flaw() is none
  task.lock_times[lock] = 6
  expect task.flaw() == :lock_time_over_run_time
}
