// Works out a task's worst-case response time, on one processor with fixed priorities.
//
// The worst case is a busy period that begins when the task and all that can run ahead of it become
// ready together, each as late as its jitter allows, and whose later jobs are ready as early as
// they can be. A window is a stretch of time from that moment. Times are i128s here, which no sum
// of the kernel's 64-bit times can overflow.

import ./blocking { time_blocked_by, worst_blocker }
import ./proposal { Proposal }
import ./task { Task }

// Jobs are numbered from 1, in the busy period.
pub type Outcome = responds_in(u64) | late(i128) | out_of_rounds(i128)

// A task of the same priority counts, since the kernel may break a tie either way.
pub fn runs_ahead_of(other: Task, task: Task) -> Bool {
  other.id != task.id and other.priority >= task.priority
}

// The most periods of a task that can start in a stretch of time.
fn periods_in(task: Task, stretch: i128) -> i128 { (stretch + task.period - 1) / task.period }

// The most jobs of a task that can become ready in a window.
pub fn releases_in(task: Task, window: i128) -> i128 { periods_in(task, window + task.jitter) }

// The most processor time that other tasks can take from `task` in a window.
pub fn interference_in(proposal: Proposal, task: Task, window: i128) -> i128 {
  var total: i128 = 0
  for at in 0..proposal.size() {
    other = proposal.task_at(at)
    if runs_ahead_of(other, task) { total += releases_in(other, window) * other.run_time }
  }

  total
}

// When a job's period starts. For the first job, that's before the busy period begins.
pub fn period_start(task: Task, job: i128) -> i128 { (job - 1) * task.period - task.jitter }

// Whether the work of this many periods, leaving out jitter and blocking, fits in those periods.
// Then the task loses no ground from one such stretch to the next. On a processor that's exactly
// full, the busy period may never end, and only this shows that the worst has been seen.
fn keeps_pace(proposal: Proposal, task: Task, jobs: i128) -> Bool {
  stretch = jobs * task.period
  var work = jobs * task.run_time
  for at in 0..proposal.size() {
    other = proposal.task_at(at)
    if runs_ahead_of(other, task) { work += periods_in(other, stretch) * other.run_time }
  }

  work <= stretch
}

// Finds when each job is done, by widening a window until it holds all the work that's ready in it.
// Each try uses up one round.
pub fn worst_response(proposal: Proposal, task: Task, edit rounds_left: u32) -> Outcome {
  blocking = time_blocked_by(worst_blocker(proposal, task))
  var job: i128 = 1, window: i128 = 1, worst: i128 = 0
  while rounds_left > 0 {
    rounds_left -= 1
    needed = blocking + job * task.run_time + interference_in(proposal, task, window)
    response = needed - period_start(task, job)
    if response > task.deadline { return :late(job) }

    if needed > window {
      window = needed
      continue
    }

    // Once the jobs so far fit in their own periods, no later one can do worse than they did.
    worst = max(worst, response)
    if window <= job * task.period or keeps_pace(proposal, task, job) {
      return :responds_in(u64(worst))
    }

    job += 1
  }

  :out_of_rounds(job)
}
