// Shows that having more tasks at or above its priority never helps a task, and what follows from
// that for priority_search.stet.

import ./load_lemmas {
  Span, load, needs_at_most, safe_tasks_fit_on_the_processor, share, shares_ahead,
}
import ./plan_rules {
  Leeway, Priorities, fits_at, is_late_at, is_step_nearer, moves_no_further, nothing_fits,
}
import ./rules {
  Job, at_priorities, can_preempt, demand, has_unique_ids, interference, is_on_time, is_sound,
  most_periods, responds_within, time_holding, wait_for, work_ahead, worst_wait,
}
import ./task { Task, max_locks, max_tasks }

// Some of the tasks, by position.
pub type Group = [Bool; max_tasks]

pub spec fn is_rankable(tasks: [Task]) -> Bool {
  tasks.size <= max_tasks and has_unique_ids(tasks) and every task in tasks { is_sound(task) }
}

// Whether everyone who's at or above a task in `fewer` is so in `more` too.
spec fn keeps_ahead(tasks: [Task], fewer: Priorities, more: Priorities, at: Int) -> Bool {
  0 <= at < tasks.size <= max_tasks and every other in 0..tasks.size {
    if fewer[other] >= fewer[at] { more[other] >= more[at] }
  }
}

// The task at `gained`, if it has come to preempt the one at `at`, adds a whole job or more.
proof fn interference_rises(
  tasks: [Task],
  fewer: Priorities,
  more: Priorities,
  at: Int,
  window: Int,
  gained: Int,
  count: Int,
) {
  spec before = at_priorities(tasks, fewer)
  spec after = at_priorities(tasks, more)

  require is_rankable(tasks), keeps_ahead(tasks, fewer, more, at), window >= 1
  require 0 <= count <= tasks.size

  claim interference(before[..count], before[at], window)
      + (if 0 <= gained < count and fewer[gained] < fewer[at] and more[gained] >= more[at] {
        tasks[gained].run_time
      } else {
        0
      })
    <= interference(after[..count], after[at], window)

  decreases count

  if count == 0 { return }
  last = count - 1
  interference_rises(tasks, fewer, more, at, window, gained, last)
  a_job_is_ready(after[last], window + tasks[last].jitter)
}

proof fn a_job_is_ready(task: Task, stretch: Int) {
  require is_sound(task), stretch >= 1
  claim most_periods(task, stretch) * task.run_time >= task.run_time
}

// A blocker either still blocks the task, or now preempts it, which takes at least as long.
proof fn demand_rises(
  tasks: [Task],
  fewer: Priorities,
  more: Priorities,
  at: Int,
  job: Int,
  window: Int,
) {
  spec before = at_priorities(tasks, fewer)
  spec after = at_priorities(tasks, more)

  require is_rankable(tasks), keeps_ahead(tasks, fewer, more, at), window >= 1

  claim demand(before, before[at], job, window) <= demand(after, after[at], job, window)

  prove every holder in 0..tasks.size {
    every lock in 0..max_locks {
      wait_for(before, before[at], before[holder], lock) + interference(before, before[at], window)
        <= worst_wait(after, after[at]) + interference(after, after[at], window)
    }
  } by {
    interference_rises(tasks, fewer, more, at, window, holder, tasks.size)
    prove if more[holder] < more[at] {
      wait_for(before, before[at], before[holder], lock)
        <= wait_for(after, after[at], after[holder], lock)
    }
  }
}

proof fn stays_late(tasks: [Task], fewer: Priorities, more: Priorities, at: Int) {
  spec before = at_priorities(tasks, fewer)
  spec after = at_priorities(tasks, more)

  require is_rankable(tasks), keeps_ahead(tasks, fewer, more, at), is_late_at(tasks, fewer, at)

  claim not fits_at(tasks, more)

  if not responds_within(after, after[at], after[at].deadline) { return }
  prove every job: Job {
    if job.number >= 1 {
      is_on_time(before, before[at], job.number, before[at].deadline)
    }
  } by {
    prove every window in 1
        ..=(job.number - 1) * tasks[at].period - tasks[at].jitter + tasks[at].deadline {
      demand(before, before[at], job.number, window) <= demand(after, after[at], job.number, window)
    } by {
      demand_rises(tasks, fewer, more, at, job.number, window)
    }
  }
}

// Whether no task is lower than this in any plan.
pub spec fn is_floor(tasks: [Task], leeway: Leeway, floor: Priorities) -> Bool {
  opaque

  tasks.size <= max_tasks and every plan: Priorities {
    if leeway.allows(tasks, plan) and fits_at(tasks, plan) {
      every at in 0..tasks.size { floor[at] <= plan[at] }
    }
  }
}

pub proof fn the_bottom_is_a_floor(tasks: [Task], leeway: Leeway, floor: Priorities) {
  require tasks.size <= max_tasks
  require every at, task in tasks {
    floor[at] == if leeway.frees(at, task) { leeway.lowest } else { task.priority }
  }

  claim is_floor(tasks, leeway, floor)
}

// Whether a group shares a level, is late there, and has nobody else from there to below `next`.
pub spec fn must_pass(
  tasks: [Task],
  floor: Priorities,
  group: Group,
  level: Int,
  next: Int,
) -> Bool {
  tasks.size <= max_tasks and every at in 0..tasks.size {
    if group[at] {
      floor[at] == level and is_late_at(tasks, floor, at)
    } else {
      not (level <= floor[at] < next)
    }
  }
}

// If the lowest of the group were no higher than `next`, it would have the same tasks ahead of it.
proof fn passes(
  tasks: [Task],
  floor: Priorities,
  group: Group,
  level: Int,
  next: Int,
  plan: Priorities,
  at: Int,
) {
  require is_rankable(tasks), must_pass(tasks, floor, group, level, next), fits_at(tasks, plan)
  require every other in 0..tasks.size { floor[other] <= plan[other] }
  require 0 <= at < tasks.size, group[at]
  claim plan[at] > next
  decreases plan[at] - level

  if range_list(0, tasks.size).first_where(other => group[other] and plan[other] < plan[at])
      is some(lower) {
    passes(tasks, floor, group, level, next, plan, lower)
  } else if plan[at] <= next {
    stays_late(tasks, floor, plan, at)
  }
}

pub proof fn the_floor_rises(
  tasks: [Task],
  leeway: Leeway,
  floor: Priorities,
  group: Group,
  level: Int,
  next: Int,
  higher: Priorities,
) {
  require is_rankable(tasks),
    is_floor(tasks, leeway, floor),
    must_pass(tasks, floor, group, level, next)
  require every at in 0..tasks.size {
    higher[at] == if group[at] { next + 1 } else { floor[at] }
  }

  claim is_floor(tasks, leeway, higher)

  prove every plan: Priorities {
    if leeway.allows(tasks, plan) and fits_at(tasks, plan) {
      every at in 0..tasks.size { higher[at] <= plan[at] }
    }
  } by {
    prove every at in 0..tasks.size {
      if group[at] { plan[at] > next }
    } by {
      passes(tasks, floor, group, level, next, plan, at)
    }
  }
}

pub proof fn nothing_passes_the_top(
  tasks: [Task],
  leeway: Leeway,
  floor: Priorities,
  group: Group,
  level: Int,
) {
  require is_rankable(tasks),
    is_floor(tasks, leeway, floor),
    must_pass(tasks, floor, group, level, leeway.highest)
  require any at, task in tasks { group[at] and leeway.frees(at, task) }
  claim nothing_fits(tasks, leeway)

  prove every plan: Priorities {
    if leeway.allows(tasks, plan) and fits_at(tasks, plan) { false }
  } by {
    prove every at in 0..tasks.size {
      if group[at] { plan[at] > leeway.highest }
    } by {
      passes(tasks, floor, group, level, leeway.highest, plan, at)
    }
  }
}

pub proof fn nothing_helps_a_fixed_task(tasks: [Task], leeway: Leeway, floor: Priorities, at: Int) {
  require is_rankable(tasks), is_floor(tasks, leeway, floor), is_late_at(tasks, floor, at)
  require not leeway.frees(at, tasks[at]), floor[at] == tasks[at].priority
  claim nothing_fits(tasks, leeway)

  prove every plan: Priorities {
    if leeway.allows(tasks, plan) and fits_at(tasks, plan) { false }
  } by {
    stays_late(tasks, floor, plan, at)
  }
}

// Whether raising a task would make someone late, even if others who aren't above it rose too.
pub spec fn is_stopped(tasks: [Task], now: Priorities, at: Int) -> Bool {
  opaque

  0 <= at < tasks.size <= max_tasks and every later: Priorities {
    if rises_from(tasks, now, later, at) { not fits_at(tasks, later) }
  }
}

spec fn rises_from(tasks: [Task], now: Priorities, later: Priorities, at: Int) -> Bool {
  0 <= at < tasks.size <= max_tasks and later[at] > now[at] and every other in 0..tasks.size {
    if now[other] > now[at] { later[other] == now[other] } else { later[other] >= now[other] }
  }
}

pub proof fn a_late_task_stops_it(
  tasks: [Task],
  tried: Priorities,
  now: Priorities,
  at: Int,
  late: Int,
) {
  require is_rankable(tasks), 0 <= at < tasks.size, late != at, is_late_at(tasks, tried, late)
  require now[at] == tried[late] - 1
  require every other in 0..tasks.size { other == at or now[other] == tried[other] }
  claim is_stopped(tasks, now, at)

  prove every later: Priorities {
    if rises_from(tasks, now, later, at) { not fits_at(tasks, later) }
  } by {
    stays_late(tasks, tried, later, late)
  }
}

pub proof fn stays_stopped(
  tasks: [Task],
  before: Priorities,
  after: Priorities,
  at: Int,
  raised: Int,
) {
  require 0 <= at < tasks.size <= max_tasks,
    0 <= raised < tasks.size,
    raised != at,
    is_stopped(tasks, before, at)
  require before[raised] <= before[at], before[raised] <= after[raised]
  require every other in 0..tasks.size { other == raised or after[other] == before[other] }
  claim is_stopped(tasks, after, at)
}

// A task that's above its own priority is on the floor, and one that's below it is stopped.
pub proof fn nobody_is_too_far(
  tasks: [Task],
  leeway: Leeway,
  floor: Priorities,
  planned: Priorities,
) {
  require tasks.size <= max_tasks, is_floor(tasks, leeway, floor), leeway.allows(tasks, planned)
  require every at, task in tasks {
    if planned[at] > task.priority { planned[at] == floor[at] }
  }

  require every at, task in tasks {
    if planned[at] < task.priority { is_stopped(tasks, planned, at) }
  }

  claim moves_no_further(tasks, planned)

  // A step up makes someone late, and a step down goes below the floor of every plan.
  prove every nearer: Priorities {
    every at in 0..tasks.size {
      if is_step_nearer(tasks, planned, nearer, at) { not fits_at(tasks, nearer) }
    }
  } by {
    if planned[at] < tasks[at].priority {
      // A task that was lowered has come back as far as it can.
      prove is_stopped(tasks, planned, at) and rises_from(tasks, planned, nearer, at)
    } else {
      // A task that was raised would go below its floor.
      prove leeway.allows(tasks, nearer) and nearer[at] < floor[at]
    }
  }
}

proof fn shares_are_within_the_total(
  tasks: [Task],
  moved: [Task],
  task: Task,
  at: Int,
  span: Int,
  count: Int,
) {
  require is_rankable(tasks),
    span >= 1,
    0 <= count <= tasks.size,
    0 <= at < tasks.size,
    task == tasks[at]
  require moved.size == tasks.size,
    every other in 0..tasks.size { share(moved[other], span) == share(tasks[other], span) }
  claim (if at < count { share(task, span) } else { 0 }) + shares_ahead(tasks[..count], task, span)
    <= moved[..count].sum(other => share(other, span))
  decreases count

  if count == 0 { return }
  shares_are_within_the_total(tasks, moved, task, at, span, count - 1)
}

// The tasks need as much of the processor in any order.
pub proof fn nothing_mends_an_overload(tasks: [Task], leeway: Leeway, at: Int) {
  require is_rankable(tasks), 0 <= at < tasks.size, not needs_at_most(tasks, tasks[at], 1, 1)
  claim nothing_fits(tasks, leeway)

  prove every plan: Priorities {
    if fits_at(tasks, plan) { false }
  } by {
    prove every span: Span {
      if span.ticks >= 1 { load(tasks, tasks[at], span.ticks) <= span.ticks }
    } by {
      safe_tasks_fit_on_the_processor(at_priorities(tasks, plan), span.ticks)
      shares_are_within_the_total(
        tasks,
        at_priorities(tasks, plan),
        tasks[at],
        at,
        span.ticks,
        tasks.size,
      )
    }
  }
}
