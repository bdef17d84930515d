# headroom
A library that tells a real-time kernel, written in C, whether a new periodic task can join without
making any task late. It works out worst-case response times on one processor, with fixed
priorities, release jitter and priority ceiling locking. It answers with everyone's spare time, or
names the task that could be late and what delays it. It needs no heap, no clock, and nothing of the
C library but `memmove`. It does need a 64-bit processor, since Stet builds for no other.

## Try it
    stet release --lib c --freestanding headroom.stet -o dist/c
    cc -O2 -iquote dist/c hosts/c/motor.c dist/c/headroom_rt.c dist/c/libheadroom.a -o dist/motor
    dist/motor

That adds vibration logging to a busy motor controller, and begins:

    Add the vibration log every 1500 us, holding the ADC lock for 40 us?
      Refused: the current loop could be late. It may need 65 us, and has 50.
          25 us of its own work
          40 us while the vibration log holds the ADC lock

It then changes the log's times, and ends with a plan that moves the speed loop to make room for a
brake check.

`test/hosts.sh` builds and runs that and the other callers in hosts/c/, one of which is a simulated
kernel.

## Call it
```c
#include <stdio.h>
#include "headroom.h"

int main(void) {
  static headroom_TaskSet set;
  headroom_TaskSet_new(headroom_default_max_rounds, &set);

  // Times are in ticks of any length. This task holds lock 3 for up to 40 of them.
  headroom_Task task = {.id = 1, .priority = 20, .period = 1000, .deadline = 800,
                        .run_time = 300, .jitter = 50, .lock_times.data[3] = 40};
  headroom_Verdict verdict = headroom_TaskSet_admit(&set, &task);
  if (verdict.kind != headroom_Verdict_fits) return 1;  // Every other kind is a refusal.

  printf("%llu ticks to spare\n", (unsigned long long)verdict.fits.items.data[0].spare_time);  // 450
}
```

| `headroom_TaskSet_…` | What it does |
|-|-|
| `new` | Makes an empty set, for up to 64 tasks and 32 locks. It takes 19 KB. |
| `admit` | Gives a verdict, and adds the task if it fits. |
| `admit_with_moves` | Does the same with a list of ids and new priorities, which may name the newcomer. It judges the whole result, and makes every move or none. |
| `readmit` | Gives a verdict on an admitted task's new period and run time, and keeps them if they fit. The task keeps its place, and all else. |
| `check` | Gives the verdict that `admit` would for a newcomer, and adds nothing. |
| `suggest_period` | Finds a period at which a newcomer would fit, and may move its deadline too. It's the shortest, unless the rounds run out. For an admitted task, [see below](#trying-new-times-for-an-admitted-task). |
| `plan` | Finds priorities at which a newcomer would fit, within a range and without moving any pinned task. It changes nothing. |
| `remove`, `tasks` | Take a task out, and list those that are in. |
| `ceiling` | Gives a lock's ceiling for the admitted set, or none if nobody takes it. |

A running kernel has to time its changes as [How to change the set](#how-to-change-the-set) says.

| Verdict | What it means |
|-|-|
| `fits` | Nobody can be late. It has each task's worst response time and spare time. |
| `late` | It names a job that could be late, with its own work, its blocker and each task that preempts it. |
| `overloaded` | The rounds ran out, but the named task and those ahead of it need more than the whole processor. |
| `undecided` | The rounds ran out. The task might have fitted. |
| `invalid`, `duplicate_id`, `full` | The task has the flaw that's named, its id is taken, or the set is full. |
| `unknown_id`, `repeated_id` | The named id is the first in a list that's nobody's, or that's there twice. `readmit` gives `unknown_id` too. |

| Plan | What it means |
|-|-|
| `found` | It has each task's priority, response time and spare time, and its `moves` can be handed to `admit_with_moves`. With `is_cut_short`, the rounds ran out along the way, so it may move more than it must. |
| `impossible` | No allowed priorities would do. It has the verdict on the task as proposed. |
| `cut_short` | The rounds ran out, so a plan may have been missed. It has the same verdict. |
| `refused` | Its verdict is `invalid`, `duplicate_id`, `full`, `unknown_id` or `repeated_id`. |

A task that's pinned, or whose priority is outside the range, keeps its own. A plan moves nobody if
the newcomer fits as proposed, and only the newcomer if that's enough. No task could be a step nearer
its old priority, though another plan might move fewer tasks.

dist/c/headroom.h describes every field.

### Trying new times for an admitted task
`check` and `suggest_period` are only for newcomers, and so is `plan`. For an admitted task, `check`
says that its id is taken, and `suggest_period` gives none, even if some period would do. Ask a copy of
the set instead. A set owns no memory, so a plain copy is a set of its own, with the same rounds.

```c
#include "headroom.h"

// This is too large for a kernel's stack. Let only one caller use it at a time.
static headroom_TaskSet trial;

// Gives the verdict that `readmit` would.
headroom_Verdict try_times(const headroom_TaskSet *set, uint32_t id, uint64_t period,
                           uint64_t run_time) {
  trial = *set;
  return headroom_TaskSet_readmit(&trial, id, period, run_time);
}

// Gives the task with the shortest period, from `period` up, that `readmit` would take with this run
// time. It gives none if no period would do, or if the id is nobody's.
headroom_TaskOrNone shortest_period(const headroom_TaskSet *set, uint32_t id, uint64_t period,
                                    uint64_t run_time) {
  headroom_TaskSlice tasks = headroom_TaskSet_tasks(set);
  for (size_t at = 0; at < tasks.size; at++) {
    if (tasks.data[at].id != id) continue;

    headroom_Task task = tasks.data[at];
    task.period = period;
    task.run_time = run_time;
    trial = *set;
    headroom_TaskSet_remove(&trial, id);  // Now it's a newcomer to the copy.
    return headroom_TaskSet_suggest_period(&trial, &task, false);  // `readmit` moves no deadline.
  }
  return (headroom_TaskOrNone){.is_some = false};
}
```

Neither changes the admitted set, so the task needn't be eased, and there's no idle moment to wait for.
As with any suggestion, a period that fits may be missed if the rounds run out.

On the motor controller, before the log joins, `try_times(&set, 1, 400, 200)` says that task 3 could be
late: it may need 8600, and has 8000. `shortest_period(&set, 1, 400, 200)` finds 416, and trying that
gives response times of 25, 295, 1680 and 7875. Task 1 still has period 1000.

A trial promises nothing to the running tasks. To make the change, take
[the usual steps](#how-to-change-the-set) with the real set. Trying first saves easing a task for times
that would be refused.

### How long it takes
A verdict takes at most the number of rounds that `new` was given, each of which is at most two
passes over the tasks, plus a fixed amount of other work. On one x86-64 machine, admitting the 64th
task took 0.4 ms, and using up the default 20,000 rounds on a full set took 19 ms. A suggestion takes
up to 66 verdicts, so ask for one from a task that can wait. An admission with moves is one verdict.

`readmit` is one verdict too, and so takes at most the rounds that `new` was given. On a full set, a
change took 0.5 ms, and one that used up the default rounds took 13 ms.

A plan takes at most 128 times the rounds of a verdict, however wide the range. Apart from its rounds,
it looks for a task's blocker at most 25,100 times. A plan that moved all of a full set took 7 ms, and
one that used up every round took 1.6 s.

A task whose deadline is past its period takes 2 or more rounds for each job in its backlog. So the
default rounds can run out on a nearly full processor, and also where a fast task waits behind a very
long job. A logger that runs every 50 us, behind a job of 400 ms, is `undecided` at a load of 60%.
More rounds settle it.

### What the kernel has to do
- Run the most urgent ready task, and each task's jobs in order.
- Run a job that holds a lock at that lock's ceiling, and let it win every tie there, so don't slice
  its time with a task of that priority. Other ties may go either way.
- Make every admission, move, change of times and removal by [the steps below](#how-to-change-the-set).
  They say when to give each lock the ceiling that `ceiling` gives. Give it no other.
- Keep holds nested, and let no job sleep or wait for anything but a lock.
- Round run times, lock times and jitters up, and periods and deadlines down. Count context switches
  in run times, and admit interrupt handlers as tasks.
- Let nothing else use a set during `admit`, `admit_with_moves`, `readmit` or `remove`, even through a
  pointer from `tasks`. Pass the first two no pointer into it, or they trap.
- Make calls where they can be preempted: in a task whose run time covers them, or below every admitted
  task. If the set may need the whole processor, use a task, since nothing below it need ever run. A
  lock that guards the set needs a lock time that covers the calls too.
- Leave [enough stack](#how-much-stack-to-leave). On x86-64, call the library only where SSE registers
  may be used.

### How to change the set
**Take one request at a time.** Put the next one off until this one has been through all four steps,
even if the two seem unrelated. Requests may come in any order, and you may take any step late.

1. **Take work away first.**
   - To remove a task, start no more of its periods, and wait until its jobs are done.
   - To give a task a longer period or a shorter run time than the set has, ease it: from its next
     period, use the longer of the two periods and the shorter of the two run times. Wait until its
     jobs from earlier periods are done, and after that until the processor is idle.

   Either way, a job that jitter is holding back isn't done.
2. **Make the call:** `admit`, `admit_with_moves`, `readmit` or `remove`. If a newcomer is refused, or
   an id is nobody's, the request ends here.
3. **If a task has joined or left, switch while the processor is idle.** Before any job runs, give
   every task the priority that `tasks` lists, and every lock the ceiling that `ceiling` gives. Wait
   for that moment even if none of them changes, and change them at no other time.
4. **Add work last.** Let a newcomer begin its first period, now or at any later time. After `readmit`,
   have the task use the set's times from its next period, which are its old ones if it was refused.

The next request needn't wait for that period to begin. A newcomer that has yet to start is like any
other task, whose next period is its first. So it may be moved, given new times or removed.

The processor is *idle* when no admitted task has a job that's ready or under way. That includes the
time before any task has started, and the instant at which the last job ends, even if another becomes
ready just then. No job may wait for it, so have the scheduler look out for it. Read `tasks` and
`ceiling` beforehand, to keep the switch short. If it can still hold a job up, count that in its task's
jitter.

**Every wait ends.** Each job is done by its deadline. The set never needs more than the whole
processor, and whenever you wait for it to be idle, some of that work is missing: a task has been eased
or removed, or the newcomer hasn't started.

**Each job has the spare time from the latest `fits` that step 2 gave before the job ended.** But a
verdict that moves admitted tasks only counts from its switch, so jobs that end before that keep their
old spare times. A refusal or a removal leaves the old ones in force.

The waits are needed because a verdict is for the set as it stands. It counts no work that's left over
from other tasks, times, priorities or ceilings, and only an idle processor is sure to have none. Say
that a task needs 50 ticks in every 100, below one that takes 5 in every 10. It also fits if that one
takes 50 in every 100. But if the change is made at tick 90 with no wait, its job meets 45 ticks of old
work and 50 of new, and ends at 145.

### How much stack to leave
| Call | Bytes |
|-|-|
| `plan` | 12,288 |
| `check`, `admit`, `admit_with_moves`, `readmit` | 8,192 |
| `suggest_period` | 6,144 |
| `new`, `remove`, `tasks`, `ceiling` | 4,096 |

Each figure covers the whole of a function that makes one call and keeps the answer in a local
variable, whether or not it's optimized. For a function that makes several calls, add their figures
up, since the compiler may set room aside for each. Then add its other variables, any answer that it
passes on by value, its own callers, and any interrupt that runs on the same stack. In a program
that's linked dynamically, link with `-z now`, or the loader may use that stack too.

The figures are tested with gcc on x86-64. For another compiler or processor, run `test/hosts.sh`
there, which prints what each call takes.

## What's proved
These hold for all 64-bit times. "Late" and "worst case" are defined by the standard response-time
test, which core/rules.stet states in exact arithmetic, for every job of a task. That test is of a set
as it stands. So it's only tested that nobody is late while a kernel goes from one set to the next,
and the library can't check that the kernel waits as it's told.
- No task in the admitted set can be late, after any admissions, moves, changes of times and removals.
  The set never needs more than the whole processor.
- A refusal leaves the set untouched. An admission only adds the newcomer, and makes every move that
  it was given. Its verdict is right for the new priorities.
- `readmit` refuses an unknown id first, and then a flaw. Otherwise its verdict is right for the set
  with the new times, even a full set. If they fit, only that task's period and run time change.
  Asking for the times that a task already has gives the present figures, or `undecided`.
- No call overflows, panics or allocates, as long as C keeps to the rules in headroom.h.
- Every call ends. A verdict takes no more rounds than its budget, which is what `new` was given. A
  suggestion takes at most 66 verdicts. A plan takes at most 128 budgets, and works out at most 25,100
  response times.
- The analysis in `check`, `admit` and `readmit` reads a task at most 128 times for each round in the
  budget, plus 275,000 times. That counts calls of `Proposal.task_at`, and not machine instructions.
- A verdict is only `undecided` or `overloaded` once every round has been spent, and never if some
  round, even the last, has found a job late.
- If no deadline is past its period, a large enough budget decides every verdict. For each task,
  allow 2 rounds, and 1 more for each job that can preempt it in a stretch as long as its deadline.
  Then a valid task that can't make anyone late is admitted, if its id and a slot are free.
- Each response time is the exact worst case, and the spare time is the rest of the deadline. That's
  for the set as it then is: a later admission may take spare time away, and a removal never does.
- A task that's called late or overloaded really can be late. An explanation names the worst blocker
  and every task that can preempt, with the right times, each shown as UINT64_MAX if it's larger.
- `late` names the first task, in order of admission, that can be late, and `overloaded` the first
  that's overloaded. Every task before the one that `undecided` names is safe. It's only tested that
  the named one is where the rounds ran out.
- A flaw that's named is real. A newcomer is refused for a flaw first, then for a taken id, then for a
  full set, and then for the first bad id in a list.
- `overloaded` means that the named task and those that can preempt it need more than the whole
  processor. `undecided` means that this is true of no task in the set. An overload of up to 2 parts
  in 10^17 may go unseen. `load_ppm` is within 1 of the exact load, and is over a million in the
  first case and not in the second.
- A period that's suggested for a newcomer fits. It's the shortest that does, from the proposed one up,
  unless the period a tick shorter is `undecided`. If none is suggested, `admit` would take none, unless
  the longest is `undecided`.
- A plan fits, with exact figures. It moves no task that's pinned or outside the range, and keeps the
  others in the range. On the unchanged set, `admit_with_moves` admits it with the same figures.
- If a plan is `impossible`, no allowed priorities fit. A proposal that would be admitted, or called
  overloaded, is never cut short. For the others, no budget is proved to be enough, not even the one
  above.
- Unless it's cut short, a plan moves nobody if the newcomer fits as proposed, and only the newcomer
  if that's enough. Bringing any one task a step nearer its old priority wouldn't fit.
- A lock's ceiling is the priority of the most urgent task that takes it, and none if nobody does.

## What's only tested
- That the response-time test describes a real scheduler. The simulated kernel runs 15,000 random
  proposals. No run is worse than its prediction, the worst run meets it to the tick, and each task
  that's called late does miss its deadline. A separate tick-by-tick model agrees too.
- That spare times hold while tasks come, go, move and change their times, if the kernel takes the four
  steps. hosts/c/changes.c makes over 100,000 admissions, 30,000 of them with moves, 70,000 removals
  and 100,000 changes of times on the running simulated kernel. They come in random order, with steps
  taken early and late, and no job takes longer than it was promised. It also makes seventeen mistakes
  in turn, with ties, ceilings and each of the waits, and each time a deadline is missed.
- That every wait ends, in those runs, and for 1,000 series of requests on a processor that's so full
  that it was never idle.
- That ordinary sets are decided when a deadline is past its period, or the budget is smaller than
  the one above. 2,400 proposals to sets of up to 64 tasks get the textbook's verdicts within the
  default rounds.
- That other plans are only cut short when the rounds run out, and ordinary ones aren't. Thousands of
  small plans match a trial of every allowed priority, and none of 200 plans for 64 tasks is cut
  short with the default rounds.
- That a long list of pins or moves is refused quickly, and that an empty list of moves is an
  ordinary admission.
- That C can copy a set, and that `try_times` and `shortest_period`, as they're printed above, agree
  with `readmit`. hosts/c/trials.c compares them on 5,000 random sets.
- The figures for the stack. hosts/c/stack.c measures every call on 1,000 random sets, from callers
  that are built seven ways. Each figure also covers the deepest frames that Stet reports for its call,
  with three copies of the answer.
- The C interface, the first example, that no vectors wider than SSE's are used, and that nothing but
  `memmove` is needed to link.

The times above are measured by hosts/c/limits.c, and no test holds the library to them.
