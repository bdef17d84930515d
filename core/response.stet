// Works out a task's worst-case response time, on one processor with fixed priorities.
//
// The worst case is a busy period that begins when the task and all that can run ahead of it become
// ready together, each as late as its jitter allows, and whose later jobs are ready as early as
// they can be. A window is a stretch of time from that moment. Times are i128s here, which no sum
// of the kernel's 64-bit times can overflow.

import ./blocking { max_blocker_reads, time_blocked_by, worst_blocker }
import ./proposal { Proposal }
import ./response_lemmas {
  first_jobs_are_worst, interference_grows, one_job_refutes, steady_work, widening_skips_nothing,
}
import ./round_lemmas { a_round_is_left, rounds_for, rounds_to_reach, widening_pays_for_its_round }
import ./rules {
  can_preempt, demand, interference, is_done_by, is_on_time, is_sound, is_worst_response,
  most_periods, responds_within,
}
import ./task { Task, max_tasks }

// Each job takes at least one round, and the rounds are counted in 32 bits.
pub const max_job: i128 = 1 << 32

// No job's deadline is further off than this.
pub const max_window: i128 = 1 << 97

// Jobs are numbered from 1, in the busy period.
pub type Outcome = responds_in(u64) | late(i128) | out_of_rounds(i128)

// A task of the same priority counts, since the kernel may break a tie either way.
pub fn runs_ahead_of(other: Task, its_priority: i32, task: Task) -> Bool {
  claim result == can_preempt(Task { ..other, priority: its_priority }, task)

  its_priority >= task.priority and other.id != task.id
}

// The most periods of a task that can start in a stretch of time.
fn periods_in(task: Task, stretch: i128) -> i128 {
  proved require is_sound(task), 0 <= stretch <= 2 * max_window
  claim 0 <= result <= stretch and 0 <= result * task.run_time <= stretch + task.period
  claim result == most_periods(task, stretch)

  // Subtracting in 64 bits, and not in 128, makes each round a little faster.
  round_up = task.period - 1
  (stretch + round_up) / task.period
}

// The most jobs of a task that can become ready in a window.
pub fn releases_in(task: Task, window: i128) -> i128 {
  proved require is_sound(task), 0 <= window <= max_window
  claim 0 <= result and 0 <= result * task.run_time <= 2 * max_window
  claim result == most_periods(task, window + task.jitter)

  periods_in(task, window + task.jitter)
}

// The most processor time that other tasks can take from `task` in a window.
pub fn interference_in(proposal: Proposal, task: Task, window: i128) -> i128 {
  proved require proposal.is_valid(), 0 <= window <= max_window
  claim 0 <= result <= 2 * max_window * max_tasks
  claim result == interference(proposal.tasks(), task, window)

  var total: i128 = 0
  for at in 0..proposal.size() {
    invariant 0 <= total <= 2 * max_window * at
    invariant total == interference(proposal.tasks()[..at], task, window)

    other = proposal.task_at(at)
    if runs_ahead_of(other, proposal.priorities[at], task) {
      total += releases_in(other, window) * other.run_time
    }
  }

  total
}

// All the work that a job can have to wait for in a window. Each call is one round, so the claims
// on time count these calls, and don't have to trust the code's own count.
pub fn try_window(proposal: Proposal, task: Task, blocking: u64, job: i128, window: i128) -> i128 {
  proved require proposal.is_valid(), 1 <= job <= max_job, 0 <= window <= max_window

  blocking + job * task.run_time + interference_in(proposal, task, window)
}

// Whether the work that each round so far has found could be done by its job's deadline.
pub spec fn no_round_passed_a_deadline() -> Bool {
  every try_window(_, task, _, job, _) returned needed {
    needed <= (job - 1) * task.period - task.jitter + task.deadline
  }
}

// When a job's period starts. For the first job, that's before the busy period begins.
pub fn period_start(task: Task, job: i128) -> i128 {
  proved require 1 <= job <= max_job

  (job - 1) * task.period - task.jitter
}

// Whether the work of this many periods, leaving out jitter and blocking, fits in those periods.
// Then the task loses no ground from one such stretch to the next. On a processor that's exactly
// full, the busy period may never end, and only this shows that the worst has been seen.
fn keeps_pace(proposal: Proposal, task: Task, jobs: i128) -> Bool {
  proved require proposal.is_valid(), 1 <= jobs <= max_job
  claim result
    == (jobs * task.run_time + steady_work(proposal.tasks(), task, jobs * task.period)
      <= jobs * task.period)

  stretch = jobs * task.period
  var work = jobs * task.run_time
  for at in 0..proposal.size() {
    invariant 0 <= work <= 2 * max_window * (at + 1)
    invariant work == jobs * task.run_time + steady_work(proposal.tasks()[..at], task, stretch)

    other = proposal.task_at(at)
    if runs_ahead_of(other, proposal.priorities[at], task) {
      work += periods_in(other, stretch) * other.run_time
    }
  }

  work <= stretch
}

// Finds when each job is done, by widening a window until it holds all the work that's ready in it.
// Each try uses up one round. As a call of its own, this made long analyses 15% slower.
pub inline fn worst_response(proposal: Proposal, task: Task, edit rounds_left: u32) -> Outcome {
  spec tasks = proposal.tasks()
  proved require proposal.is_valid(), is_sound(task)
  claim match result {
    :responds_in(time) => time <= task.deadline and is_worst_response(tasks, task, time)
    :late(job) => 1 <= job <= max_job and not is_on_time(tasks, task, job, task.deadline)
    :out_of_rounds(job) => 1 <= job <= max_job and rounds_left == 0
  }

  claim if task.deadline <= task.period {
    spent = old rounds_left - rounds_left
    spent <= rounds_for(tasks, task)
      and (result is not :out_of_rounds(_) or spent < rounds_for(tasks, task))
  }

  claim result is :late(_) or no_round_passed_a_deadline()
  claim try_window.calls.size == old rounds_left - rounds_left
  claim Proposal.task_at.calls.size
    <= max_blocker_reads + 2 * max_tasks * (old rounds_left - rounds_left)

  blocking = time_blocked_by(worst_blocker(proposal, task))
  proof interference_grows(tasks, task, 1, 1)
  proof one_job_refutes(tasks, task, 1, -1)
  proof a_round_is_left(tasks, task, 1)
  var job: i128 = 1, window: i128 = 1, worst: i128 = 0
  while rounds_left > 0 {
    // This is the only loop whose length depends on the tasks' times.
    decreases rounds_left
    invariant no_round_passed_a_deadline()
    invariant try_window.calls.size == old rounds_left - rounds_left
    invariant Proposal.task_at.calls.size
      <= max_blocker_reads + 2 * max_tasks * (old rounds_left - rounds_left)

    // Moving on to a job takes a round, which is what keeps the windows inside an i128.
    invariant 1 <= job <= max_job - rounds_left
    invariant 1 <= window <= max_window and 0 <= worst <= task.deadline
    invariant not is_done_by(tasks, task, job, window - 1)
    invariant every done in 1..job { is_on_time(tasks, task, done, worst) }
    invariant not responds_within(tasks, task, worst - 1)
    invariant if task.deadline <= task.period {
      job == 1
        and window <= task.deadline
        and old rounds_left - rounds_left <= rounds_to_reach(tasks, task, window)
    }

    proof a_round_is_left(tasks, task, window)
    proof widening_pays_for_its_round(tasks, task, window)
    rounds_left -= 1
    needed = try_window(proposal, task, blocking, job, window)
    proof widening_skips_nothing(tasks, task, job, window)
    response = needed - period_start(task, job)
    if response > task.deadline { return :late(job) }

    if needed > window {
      window = needed
      continue
    }

    // Once the jobs so far fit in their own periods, no later one can do worse than they did.
    worst = max(worst, response)
    proof one_job_refutes(tasks, task, job, response - 1)
    prove is_on_time(tasks, task, job, worst)
    if window <= job * task.period or keeps_pace(proposal, task, job) {
      proof interference_grows(tasks, task, window, window)
      proof first_jobs_are_worst(tasks, task, job, min(window, job * task.period), worst)
      return :responds_in(u64(worst))
    }

    job += 1
  }

  proof a_round_is_left(tasks, task, window)
  :out_of_rounds(job)
}
