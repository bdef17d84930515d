# headroom
This library tells a real-time kernel, written in C, whether a new periodic task can join without
making any task late. It answers with everyone's spare time, or names the task that could be late and
what delays it.

It's for one processor with fixed priorities and priority ceiling locking, and holds up to 64 tasks
and 32 locks. It needs no heap, no clock, and nothing of the C library but `memmove`. It does need a
64-bit processor, since Stet builds for no other.

## Try it
These commands build the library, and use it to add vibration logging to a busy motor controller.

    stet release --lib c --freestanding headroom.stet -o dist/c
    cc -O2 -iquote dist/c hosts/c/motor.c dist/c/headroom_rt.c dist/c/libheadroom.a -o dist/motor
    dist/motor

The output begins like this:

    Add the vibration log every 1500 us, holding the ADC lock for 40 us?
      Refused: the current loop could be late. It may need 65 us, and has 50.
          25 us of its own work
          40 us while the vibration log holds the ADC lock

## Call it
This program admits one task to an empty set. Build it in the same way as the one above.

```c
#include <stdio.h>
#include "headroom.h"

int main(void) {
  static headroom_TaskSet set;
  headroom_TaskSet_new(headroom_default_max_rounds, &set);

  // Times are in ticks of any length. This task holds lock 3 for up to 40 of them.
  headroom_Task task = {.id = 1, .priority = 20, .period = 1000, .deadline = 800,
                        .run_time = 300, .jitter = 50, .lock_times.data[3] = 40};
  headroom_Verdict verdict = headroom_TaskSet_admit(&set, &task);
  if (verdict.kind != headroom_Verdict_fits) return 1;  // Every other kind is a refusal.

  printf("%llu ticks to spare\n", (unsigned long long)verdict.fits.items.data[0].spare_time);  // 450
}
```

A task runs one *job* in each period, which may become ready up to `jitter` ticks late. Deadlines and
response times count from the start of the period. A larger priority is more urgent.
dist/c/headroom.h describes every field.

The library finds a response time by improving an estimate until it settles, and each try is a *round*.
`new` is given the most rounds that one verdict may spend, on all the tasks together. If they run out,
the request is refused. The default of 20,000 is enough for most sets.

| `headroom_TaskSet_…` | What it does |
|-|-|
| `new` | Makes an empty set, which takes 19 KB. |
| `admit` | Gives a verdict on a newcomer, and adds it if it fits. |
| `check` | Gives the same verdict, and adds nothing. |
| `admit_with_moves` | Admits a newcomer together with a list of *moves*, which give any tasks new priorities. It makes every move or none. |
| `readmit` | Gives a verdict on an admitted task's new period and run time, and keeps them if they fit. |
| `remove`, `tasks` | Take a task out, and list those that are in. |
| `ceiling` | Gives the priority of the most urgent task that takes a lock, or none if nobody does. |
| `suggest_period`, `plan` | Look for a way to [make room](#making-room), and change nothing. |

| Verdict | What it means |
|-|-|
| `fits` | Nobody can be late. It has each task's worst response time and spare time. |
| `late` | It names the first task, in order of admission, that could be late, and shows what delays one of its jobs. |
| `overloaded` | The rounds ran out, but it names the first task that, with those that can preempt it, needs more than the whole processor. |
| `undecided` | The rounds ran out, and no task is overloaded, though an overload of up to 2 parts in 10^17 may go unseen. The request might have fitted. |
| `invalid`, `duplicate_id`, `full` | The task has the flaw that's named, its id is taken, or the set is full. |
| `unknown_id`, `repeated_id` | It names the first id in the request that's nobody's, or that's there twice. |

For `overloaded`, the figure to read is `load_ppm`, the share of the processor that's needed, in
millionths. The job that's shown may have time to spare. With loads of 70% and 31% and a long deadline,
it may need 1,365,924 ticks and have 1,659,300, while `load_ppm` is 1,010,000.

## What every kernel has to do
The verdicts only hold for a kernel that keeps to these rules, and the library can't check that it does.

- Run the most urgent ready task, and each task's jobs in order.
- Run a job that holds a lock at that lock's ceiling, and let it win every tie there, so don't slice
  its time with a task of that priority. Other ties may go either way.
- Make every admission, move, change of times and removal by [the steps below](#how-to-change-the-set).
  They say when to give each lock the ceiling that `ceiling` gives. Give it no other.
- Keep holds nested, and let no job sleep or wait for anything but a lock.
- Round run times, lock times and jitters up, and periods and deadlines down. Count context switches
  in run times, and admit interrupt handlers as tasks.
- Let nothing else use a set during `admit`, `admit_with_moves`, `readmit` or `remove`, even through a
  pointer from `tasks`. Pass the first two no pointer into it, or they trap.
- Make calls where they can be preempted: in a task whose run time covers them, or below every admitted
  task. If the set may need the whole processor, use a task, since nothing below it need ever run. A
  lock that guards the set needs a lock time that covers the calls too.
- Leave [enough stack](#how-much-stack-to-leave). On x86-64, call the library only where SSE registers
  may be used.

### How to change the set
**Take one request at a time.** Put the next one off until this one has been through all four steps,
even if the two seem unrelated. Requests may come in any order, and you may take any step late.

1. **Take work away first.**
   - To remove a task, start no more of its periods, and wait until its jobs are done.
   - To give a task a longer period or a shorter run time than the set has, ease it: from its next
     period, use the longer of the two periods and the shorter of the two run times. Wait until its
     jobs from earlier periods are done, and after that until the processor is idle.

   Either way, a job that jitter is holding back isn't done.
2. **Make the call:** `admit`, `admit_with_moves`, `readmit` or `remove`. If a newcomer is refused, or
   an id is nobody's, the request ends here.
3. **If a task has joined or left, switch while the processor is idle.** Before any job runs, give
   every task the priority that `tasks` lists, and every lock the ceiling that `ceiling` gives. Wait
   for that moment even if none of them changes, and change them at no other time.
4. **Add work last.** Let a newcomer begin its first period, now or at any later time. After `readmit`,
   have the task use the set's times from its next period, which are its old ones if it was refused.

The next request needn't wait for that period to begin. A newcomer that has yet to start is like any
other task, whose next period is its first. So it may be moved, given new times or removed.

The processor is *idle* when no admitted task has a job that's ready or under way. That includes the
time before any task has started, and the instant at which the last job ends, even if another becomes
ready just then. No job may wait for it, so have the scheduler look out for it. Read `tasks` and
`ceiling` beforehand, to keep the switch short. If it can still hold a job up, count that in its task's
jitter.

**Every wait ends.** Each job is done by its deadline. The set never needs more than the whole
processor, and whenever you wait for it to be idle, some of that work is missing: a task has been eased
or removed, or the newcomer hasn't started.

**Each job has the spare time from the latest `fits` that step 2 gave before the job ended.** But a
verdict that moves admitted tasks only counts from its switch, so jobs that end before that keep their
old spare times. A refusal or a removal leaves the old ones in force.

The waits are needed because a verdict is for the set as it stands. It counts no work that's left over
from other tasks, times, priorities or ceilings, and only an idle processor is sure to have none. Say
that a task needs 50 ticks in every 100, below one that takes 5 in every 10. It also fits if that one
takes 50 in every 100. But if the change is made at tick 90 with no wait, its job meets 45 ticks of old
work and 50 of new, and ends at 145.

[hosts/c/changes/steps.c](hosts/c/changes/steps.c) takes these steps on a simulated kernel.

### How much stack to leave
| Call | Bytes |
|-|-|
| `plan` | 12,288 |
| `check`, `admit`, `admit_with_moves`, `readmit` | 8,192 |
| `suggest_period` | 6,144 |
| `new`, `remove`, `tasks`, `ceiling` | 4,096 |

Each figure covers the whole of a function that makes one call and keeps the answer in a local
variable, whether or not it's optimized. For a function that makes several calls, add their figures
up, since the compiler may set room aside for each. Then add its other variables, any answer that it
passes on by value, its own callers, and any interrupt that runs on the same stack. In a program
that's linked dynamically, link with `-z now`, or the loader may use that stack too.

The figures are tested with gcc on x86-64. For another compiler or processor, run `test/hosts.sh`
there, which prints what each call takes.

### How long to allow
A verdict takes at most its rounds, each of which is up to two passes over the tasks, plus a fixed
amount of other work. A suggestion takes up to 66 verdicts, and a plan the rounds of 128, however wide
its range. So ask for those from a task that can wait.

On one x86-64 machine, with a full set, an admission or a change of times took about 0.5 ms, and a plan
that moved every task took 7 ms. Using up the default rounds took as long as 19 ms for a verdict, and
1.6 s for a plan. hosts/c/limits.c measures these times, but no test holds the library to them.

A task whose deadline is past its period takes 2 or more rounds for each job in its backlog. So the
default rounds can run out on a nearly full processor, and also where a fast task waits behind a very
long job. A logger that runs every 50 us, behind a job of 400 ms, is `undecided` at a load of 60%.
More rounds settle it.

## Making room
### A slower period
`suggest_period` finds the shortest period, from the proposed one up, at which a newcomer would fit,
and may move its deadline too. If the rounds run out, it may miss a shorter period, or suggest none.

### Other priorities
`plan` finds priorities, within a range, at which a newcomer and everyone else would fit. A task keeps
its own priority if you *pin* it by listing its id, or if that priority is outside the range. A plan
moves nobody if the newcomer fits as proposed, and only the newcomer if that's enough. No task could
be a step nearer its old priority, though another plan might move fewer tasks.

| Plan | What it means |
|-|-|
| `found` | It has each task's priority, response time and spare time, and its `moves` can be handed to `admit_with_moves`. With `is_cut_short`, the rounds ran out along the way, so it may move more than it must. |
| `impossible` | No allowed priorities would do. It has the verdict on the task as proposed. |
| `cut_short` | The rounds ran out, so a plan may have been missed. It has the same verdict. |
| `refused` | Its verdict is `invalid`, `duplicate_id`, `full`, `unknown_id` or `repeated_id`. |

### Trying new times for an admitted task
`check`, `suggest_period` and `plan` are only for newcomers. For an admitted task, `check` says that its
id is taken, and `suggest_period` gives none, even if some period would do. Ask a copy of the set
instead. A set owns no memory, so a plain copy is a set of its own.

```c
#include "headroom.h"

// This is too large for a kernel's stack. Let only one caller use it at a time.
static headroom_TaskSet trial;

// Gives the verdict that `readmit` would.
headroom_Verdict try_times(const headroom_TaskSet *set, uint32_t id, uint64_t period,
                           uint64_t run_time) {
  trial = *set;
  return headroom_TaskSet_readmit(&trial, id, period, run_time);
}

// Gives the task with the shortest period, from `period` up, that `readmit` would take with this run
// time. It gives none if no period would do, or if the id is nobody's.
headroom_TaskOrNone shortest_period(const headroom_TaskSet *set, uint32_t id, uint64_t period,
                                    uint64_t run_time) {
  headroom_TaskSlice tasks = headroom_TaskSet_tasks(set);
  for (size_t at = 0; at < tasks.size; at++) {
    if (tasks.data[at].id != id) continue;

    headroom_Task task = tasks.data[at];
    task.period = period;
    task.run_time = run_time;
    trial = *set;
    headroom_TaskSet_remove(&trial, id);  // Now it's a newcomer to the copy.
    return headroom_TaskSet_suggest_period(&trial, &task, false);  // `readmit` moves no deadline.
  }
  return (headroom_TaskOrNone){.is_some = false};
}
```

Neither changes the admitted set, so there's no task to ease and nothing to wait for. As with any
suggestion, a period may be missed if the rounds run out. A trial promises nothing to the running
tasks, so make the change itself by [the four steps](#how-to-change-the-set).

## What's proved
Stet proves these for all 64-bit times. "Late" and "worst case" are defined by the standard
response-time test, which core/rules.stet states in exact arithmetic. It judges a set as it stands, so
it's only tested that nobody is late while a kernel goes from one set to the next.

### The main promises
- **No task in the admitted set can be late,** after any admissions, moves, changes of times and
  removals. The set never needs more than the whole processor.
- **A refusal leaves the set untouched.** An admission only adds the newcomer and makes every move that
  it was given. A change of times only changes that task's period and run time.
- **Each response time is the exact worst case,** and the spare time is the rest of the deadline. That's
  for the set as it then is. A later admission may take spare time away, and a removal never does.
- **A task that's called late or overloaded really can be late.** An explanation names the worst blocker
  and every task that can preempt, with the right times, each shown as UINT64_MAX if it's larger.
- **A suggested period fits, and so does a plan.**
- **Every call ends, and none overflows, panics or allocates,** as long as C keeps to the rules in
  headroom.h. A verdict takes no more rounds than `new` was given.

### The finer points
- Each verdict means what its table says. Every task before the one that `undecided` names is safe.
  `load_ppm` is within 1 of the exact load, and is over a million for `overloaded` but not `undecided`.
- A newcomer is refused for a flaw first, then a taken id, then a full set, and then a bad id in a list.
  `readmit` refuses an unknown id first, and then a flaw, but never a full set. Asking for a task's own
  times gives the present figures, or `undecided`.
- A suggested period is the shortest, unless the one a tick shorter is `undecided`. If none is
  suggested, none would be admitted, unless the longest is `undecided`.
- A plan keeps to its pins and its range, and on the unchanged set, `admit_with_moves` admits it with
  the same figures. Unless it's cut short, it moves no more than [is said above](#other-priorities).
  If it's `impossible`, no allowed priorities fit.
- `ceiling` gives what its table says.

### The work that a call takes
- A verdict is only `undecided` or `overloaded` once every round has been spent, and none has found a
  job late.
- If no deadline is past its period, enough rounds decide every verdict, so a valid task that fits is
  admitted if its id and a slot are free. For each task, allow 2 rounds, and 1 more for each job that
  can preempt it in a stretch as long as its deadline.
- A plan is never cut short if its proposal would be admitted, or called overloaded. For other
  proposals, no number of rounds is proved to be enough.
- A suggestion takes at most 66 verdicts. A plan takes at most the rounds of 128, and works out at most
  25,100 response times.
- The analysis in `check`, `admit` and `readmit` reads a task at most 128 times for each round that it's
  allowed, plus 275,000 times. That counts calls of `Proposal.task_at`, and not machine instructions.

## What's only tested
- The response-time test describes a real scheduler. A simulated kernel bears out 15,000 random
  verdicts to the tick, and a separate model agrees.
- Spare times hold, and every wait ends, in a kernel that takes the four steps. The simulated one takes
  over 300,000 requests in random order, with steps early and late, and some on a processor that was
  never idle. It also makes seventeen mistakes in turn, and each misses a deadline.
- The figures for the stack cover every call on 1,000 random sets, from callers that are built seven
  ways, and the deepest frames that Stet reports.
- The default rounds decide ordinary sets, even with long deadlines, in 2,400 proposals and 200 plans
  for up to 64 tasks. Thousands of small plans match a trial of every allowed priority.
- A plan is only cut short when the rounds run out, and `undecided` names the task where they did.
- A long list of pins or moves is refused quickly, and an empty list of moves is an ordinary admission.
- The C interface works, uses no vectors wider than SSE's, and needs only `memmove` to link. C can copy
  a set, and this page's C code runs as it's printed.

`stet prove` checks the proofs, and `stet test --scripts` runs all the tests.
