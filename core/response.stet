// Works out a task's worst-case response time, on one processor with fixed priorities.
//
// The worst case is a busy period that begins when the task and all that can run ahead of it become
// ready together, each as late as its jitter allows, and whose later jobs are ready as early as
// they can be. A window is a stretch of time from that moment. Times are i128s here, which no sum
// of the kernel's 64-bit times can overflow.

import cost
import ./blocking { time_blocked_by, worst_blocker }
import ./proposal { Proposal }
import ./rules { is_sound }
import ./task { Task, max_tasks }

// Each job takes at least one round, and the rounds are counted in 32 bits.
pub const max_job: i128 = 1 << 32

// No job's deadline is further off than this.
pub const max_window: i128 = 1 << 97

// Jobs are numbered from 1, in the busy period.
pub type Outcome = responds_in(u64) | late(i128) | out_of_rounds(i128)

// A task of the same priority counts, since the kernel may break a tie either way.
pub fn runs_ahead_of(other: Task, task: Task) -> Bool {
  other.id != task.id and other.priority >= task.priority
}

// The most periods of a task that can start in a stretch of time.
fn periods_in(task: Task, stretch: i128) -> i128 {
  proved require is_sound(task), 0 <= stretch <= 2 * max_window
  claim 0 <= result <= stretch and 0 <= result * task.run_time <= stretch + task.period

  (stretch + task.period - 1) / task.period
}

// The most jobs of a task that can become ready in a window.
pub fn releases_in(task: Task, window: i128) -> i128 {
  proved require is_sound(task), 0 <= window <= max_window
  claim 0 <= result and 0 <= result * task.run_time <= 2 * max_window

  periods_in(task, window + task.jitter)
}

// The most processor time that other tasks can take from `task` in a window.
pub fn interference_in(proposal: Proposal, task: Task, window: i128) -> i128 {
  proved require proposal.is_valid(), 0 <= window <= max_window
  claim 0 <= result <= 2 * max_window * max_tasks

  var total: i128 = 0
  for at in 0..proposal.size() {
    invariant 0 <= total <= 2 * max_window * at

    other = proposal.task_at(at)
    if runs_ahead_of(other, task) { total += releases_in(other, window) * other.run_time }
  }

  total
}

// When a job's period starts. For the first job, that's before the busy period begins.
pub fn period_start(task: Task, job: i128) -> i128 {
  proved require 1 <= job <= max_job

  (job - 1) * task.period - task.jitter
}

// Whether the work of this many periods, leaving out jitter and blocking, fits in those periods.
// Then the task loses no ground from one such stretch to the next. On a processor that's exactly
// full, the busy period may never end, and only this shows that the worst has been seen.
fn keeps_pace(proposal: Proposal, task: Task, jobs: i128) -> Bool {
  proved require proposal.is_valid(), 1 <= jobs <= max_job

  stretch = jobs * task.period
  var work = jobs * task.run_time
  for at in 0..proposal.size() {
    invariant 0 <= work <= 2 * max_window * (at + 1)

    other = proposal.task_at(at)
    if runs_ahead_of(other, task) { work += periods_in(other, stretch) * other.run_time }
  }

  work <= stretch
}

// Finds when each job is done, by widening a window until it holds all the work that's ready in it.
// Each try uses up one round.
pub fn worst_response(proposal: Proposal, task: Task, edit rounds_left: u32) -> Outcome {
  proved require proposal.is_valid(), is_sound(task)
  claim match result {
    :responds_in(time) => time <= task.deadline
    :late(job) | :out_of_rounds(job) => 1 <= job <= max_job
  }

  claim rounds_left <= old rounds_left
  claim cost.steps() <= 4400 + 130 * (old rounds_left - rounds_left)

  blocking = time_blocked_by(worst_blocker(proposal, task))
  var job: i128 = 1, window: i128 = 1, worst: i128 = 0
  while rounds_left > 0 {
    invariant 1 <= job <= max_job - rounds_left
    invariant 1 <= window <= max_window and 0 <= worst <= task.deadline

    rounds_left -= 1
    needed = blocking + job * task.run_time + interference_in(proposal, task, window)
    response = needed - period_start(task, job)
    if response > task.deadline { return :late(job) }

    if needed > window {
      window = needed
      continue
    }

    // Once the jobs so far fit in their own periods, no later one can do worse than they did.
    worst = max(worst, response)
    if window <= job * task.period or keeps_pace(proposal, task, job) {
      return :responds_in(u64(worst))
    }

    job += 1
  }

  :out_of_rounds(job)
}
