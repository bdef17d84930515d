// What the kernel says about a task.

import ./rules { is_sound }

// How many tasks a set can hold.
export const max_tasks = 64

// How many locks the tasks can share. They're numbered from 0.
export const max_locks = 32

// A periodic task. Each of its runs is a job. Times are in ticks, of any length that the kernel
// likes.
pub data Task {
  // Any number that no other task in the set has.
  id: u32,
  // A larger number is more urgent. Tasks may share a priority.
  priority: i32,
  // The shortest time from the start of one period to the start of the next.
  period: u64,
  // How long after the start of its period a job has to be done. It may be longer than the period.
  deadline: u64,
  // The most processor time that a job takes, including the time for which it holds locks.
  run_time: u64,
  // How long after the start of its period a job may become ready to run.
  jitter: u64 = 0,
  // For each lock, the most processor time that a job takes while holding it once, including any
  // locks nested inside it. 0 means that the task never takes that lock.
  lock_times: [u64; max_locks] = [0; max_locks],
}

// Why a task couldn't be admitted even to an empty set.
pub type Flaw =
  | zero_period
  | zero_run_time
  // Its jobs would pile up without end.
  | run_time_over_period
  // Its own jitter and run time already make it late.
  | jitter_and_run_time_over_deadline
  // It's said to hold a lock for longer than it runs, so one of those times is wrong.
  | lock_time_over_run_time

pub spec fn Flaw.is_in(self, task: Task) -> Bool {
  match self {
    :zero_period => task.period == 0
    :zero_run_time => task.run_time == 0
    :run_time_over_period => task.run_time > task.period
    :jitter_and_run_time_over_deadline => task.jitter + task.run_time > task.deadline
    :lock_time_over_run_time => any time in task.lock_times { time > task.run_time }
  }
}

// These are tested here, and not by a `where`, since breaking that would abort the kernel.
pub fn Task.flaw(self) -> Flaw? {
  claim (result is none) == is_sound(self)
  claim if result is some(flaw) { flaw.is_in(self) }

  if @period == 0 { return :zero_period }
  if @run_time == 0 { return :zero_run_time }
  if @run_time > @period { return :run_time_over_period }
  if i128(@jitter) + @run_time > @deadline { return :jitter_and_run_time_over_deadline }
  if @lock_times.any(time => time > @run_time) { return :lock_time_over_run_time }

  none
}
