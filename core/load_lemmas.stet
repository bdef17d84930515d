// Says how much of the processor some tasks need, and shows that if it's more than the whole, they
// can't all meet their deadlines.

import ./rules {
  can_preempt, demand, has_unique_ids, interference, is_on_time, is_sound, meets_all_deadlines,
  most_periods, responds_within,
}
import ./task { Task }

// The processor time that a task needs in each stretch of `span` ticks, on average, rounded down.
pub spec fn share(task: Task, span: Int) -> Int {
  if task.period > 0 { span * task.run_time / task.period } else { 0 }
}

pub spec fn shares_ahead(tasks: [Task], task: Task, span: Int) -> Int {
  tasks.sum(other => if can_preempt(other, task) { share(other, span) } else { 0 })
}

// What a task and those that can preempt it need in such a stretch.
pub spec fn load(tasks: [Task], task: Task, span: Int) -> Int {
  share(task, span) + shares_ahead(tasks, task, span)
}

// Unlike `every n: Int`, `every span: Span` doesn't stop at 64 bits.
pub spec data Span { ticks: Int }

// Whether they need no more than `parts / whole` of the processor. This is exact, since no share is
// rounded in a span that all the periods divide.
pub spec fn needs_at_most(tasks: [Task], task: Task, parts: Int, whole: Int) -> Bool {
  opaque

  every span: Span {
    if span.ticks >= 1 { load(tasks, task, span.ticks) * whole <= parts * span.ticks }
  }
}

proof fn share_scales(task: Task, span: Int, known: Int) {
  require span >= 1, known >= 1
  claim share(task, span) * known <= (share(task, known) + 1) * span

  if task.period == 0 { return }
  prove share(task, span) * task.period * known <= span * task.run_time * known
  prove span * known * task.run_time <= span * (share(task, known) + 1) * task.period
}

proof fn shares_scale(tasks: [Task], task: Task, span: Int, known: Int) {
  require span >= 1, known >= 1
  claim shares_ahead(tasks, task, span) * known
    <= (shares_ahead(tasks, task, known) + tasks.size) * span

  other = tasks.last() else return
  shares_scale(tasks[..tasks.size - 1], task, span, known)
  share_scales(other, span, known)
}

// Rounding takes less than a tick from each share, so one span gives the load to within that.
pub proof fn one_span_bounds_load(tasks: [Task], task: Task, known: Int, parts: Int, whole: Int) {
  spec measured = load(tasks, task, known)

  require known >= 1, whole >= 1

  claim if measured * whole > parts * known { not needs_at_most(tasks, task, parts, whole) }
  claim if (measured + tasks.size + 1) * whole <= parts * known {
    needs_at_most(tasks, task, parts, whole)
  }

  if (measured + tasks.size + 1) * whole > parts * known { return }
  prove every span: Span {
    if span.ticks >= 1 { load(tasks, task, span.ticks) * whole <= parts * span.ticks }
  } by {
    shares_scale(tasks, task, span.ticks, known)
    share_scales(task, span.ticks, known)
  }
}

proof fn share_is_demanded(other: Task, span: Int, window: Int) {
  spec jobs = most_periods(other, window + other.jitter)

  require span >= 0, window >= 0

  claim share(other, span) * window <= span * (jobs * other.run_time)

  if other.period == 0 { return }
  prove share(other, span) * window <= share(other, span) * other.period * jobs
}

proof fn shares_are_demanded(tasks: [Task], task: Task, span: Int, window: Int) {
  require span >= 0, window >= 0
  claim shares_ahead(tasks, task, span) * window <= span * interference(tasks, task, window)

  other = tasks.last() else return
  shares_are_demanded(tasks[..tasks.size - 1], task, span, window)
  share_is_demanded(other, span, window)
}

// The task falls further behind with each job, until its deadline can't make up for that.
pub proof fn overload_is_late(tasks: [Task], task: Task, span: Int) {
  require span >= 1, is_sound(task), load(tasks, task, span) > span
  claim not responds_within(tasks, task, task.deadline)

  own = share(task, span)
  job = own * task.deadline + 1
  prove own >= 0 and own * task.period <= span * task.run_time and job >= 1
  prove every window in 1..=(job - 1) * task.period - task.jitter + task.deadline {
    demand(tasks, task, job, window) > window
  } by {
    shares_are_demanded(tasks, task, span, window)
    falls_behind(own, task.period, task.deadline, window)
    prove job * own * task.period <= job * span * task.run_time
  }
}

proof fn falls_behind(own: Int, period: Int, deadline: Int, window: Int) {
  require own >= 0, period >= 1, deadline >= 0, 1 <= window <= own * deadline * period + deadline
  claim (own - 1) * window < (own * deadline + 1) * own * period
}

// This is the harm that admission must prevent, stated without the response-time rule.
pub proof fn safe_tasks_fit_on_the_processor(tasks: [Task], span: Int) {
  require meets_all_deadlines(tasks), has_unique_ids(tasks), span >= 1
  require every task in tasks { is_sound(task) }
  claim tasks.sum(task => share(task, span)) <= span

  if tasks.size == 0 { return }

  // All the others can preempt this one, so it bears the whole load.
  lowest = tasks[least_urgent(tasks)]
  if load(tasks, lowest, span) > span { overload_is_late(tasks, lowest, span) }
}

spec fn least_urgent(tasks: [Task]) -> Int {
  claim if tasks.size > 0 {
    0 <= result < tasks.size and every task in tasks { tasks[result].priority <= task.priority }
  }

  if tasks.size <= 1 { return 0 }
  last = tasks.size - 1
  best = least_urgent(tasks[..last])
  if tasks[last].priority < tasks[best].priority { last } else { best }
}
