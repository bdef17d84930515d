// Says what delays a task.

import ./blocking { Blocker, is_real, time_blocked_by, worst_blocker }
import ./load { is_load_in_millionths, load_in_millionths }
import ./proposal { Proposal }
import ./response { interference_in, max_job, max_window, period_start, releases_in, runs_ahead_of }
import ./rules { worst_wait, can_preempt, demand, is_sound, most_periods }
import ./task { Task, max_tasks }

// Sets the work that stands between a job and its deadline against the time that there is for it.
// Both count from the start of a busy period, when the task's first job becomes ready. A number
// that's too large for its field is given as UINT64_MAX, though the verdict used the exact one.
pub data Explanation {
  // The task's id.
  task: u32,
  // Which of its jobs in the busy period this is about, from 1. It's always the first unless the
  // deadline is longer than the period.
  job: u64,
  // The time until that job's deadline. The task's own jitter has been taken off.
  time_available: u64,
  // The sum of `own_time`, the blocker's time and the preemptions' times.
  time_needed: u64,
  // The run time of that job and of those before it.
  own_time: u64,
  blocker: Blocker?,
  preemptions: Preemptions,
  // The share of the processor that the task and those that preempt it need, in millionths.
  load_ppm: u32,
}

// What a task of the same or a higher priority can ask for in the time available.
pub data Preemption {
  // Its id.
  task: u32,
  jobs: u64,
  time: u64,
}

// The first `count` items are in use, in order of admission.
pub data Preemptions { count: Int, items: [Preemption; max_tasks] }

spec fn as_reported(number: Int) -> Int { min(number, u64.max_value()) }

pub spec fn Explanation.is_right_for(self, tasks: [Task], task: Task) -> Bool {
  window = (@job - 1) * task.period - task.jitter + task.deadline
  @task == task.id
    and @job >= 1
    and @time_available == as_reported(window)
    and @time_needed == as_reported(demand(tasks, task, @job, window))
    and @own_time == as_reported(@job * task.run_time)
    and (@blocker?.time else 0) == worst_wait(tasks, task)
    and (if @blocker is some(blocker) { is_real(blocker, tasks, task) })
    and @preemptions.is_right_for(tasks, task, window)
    and is_load_in_millionths(@load_ppm, tasks, task)
}

spec fn Preemptions.is_right_for(self, tasks: [Task], task: Task, window: Int) -> Bool {
  ahead = tasks.filter(other => can_preempt(other, task))
  @count == ahead.size <= max_tasks
    and every at, other in ahead { @items[at].is_right_for(other, window) }
}

spec fn Preemption.is_right_for(self, other: Task, window: Int) -> Bool {
  jobs = most_periods(other, window + other.jitter)
  @task == other.id and @jobs == as_reported(jobs) and @time == as_reported(jobs * other.run_time)
}

const no_preemption = Preemption { task: 0, jobs: 0, time: 0 }

pub fn explain(proposal: Proposal, task: Task, job: i128) -> Explanation {
  proved require proposal.is_valid(), is_sound(task), 1 <= job <= max_job
  claim result.job == job and result.is_right_for(proposal.tasks(), task)
  claim result.load_ppm == load_in_millionths(proposal, task)

  window = period_start(task, job) + task.deadline
  own_time = job * task.run_time
  blocker = worst_blocker(proposal, task)
  needed = own_time + time_blocked_by(blocker) + interference_in(proposal, task, window)
  Explanation {
    task: task.id,
    job: u64(job),
    time_available: capped(window),
    time_needed: capped(needed),
    own_time: capped(own_time),
    blocker,
    preemptions: preemptions_in(proposal, task, window),
    load_ppm: load_in_millionths(proposal, task),
  }
}

fn preemptions_in(proposal: Proposal, task: Task, window: i128) -> Preemptions {
  proved require proposal.is_valid(), 0 <= window <= max_window
  claim result.is_right_for(proposal.tasks(), task, window)

  var items = [no_preemption; max_tasks], count = 0
  for at in 0..proposal.size() {
    other = proposal.task_at(at)
    if not runs_ahead_of(other, proposal.priorities[at], task) { continue }

    jobs = releases_in(other, window)
    time = capped(jobs * other.run_time)
    items[count] = Preemption { task: other.id, jobs: capped(jobs), time }
    count += 1
  }

  Preemptions { count, items }
}

// This is only for figures that are reported. Nothing is decided by a capped number.
fn capped(number: i128) -> u64 {
  proved require number >= 0

  u64(min(number, u64.max_value()))
}
