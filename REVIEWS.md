# Reviews

## 2027-01-06, at 18ab16b
One bug, in the stack that a kernel is told to leave. No verdict, plan or figure was wrong.

### What was tried
All of it used the released C library on x86-64, from callers that aren't committed.
- The ticket's eight cases, and 350,000 random calls of every kind, against a separate model in exact
  arithmetic. They had ties, locks, jitters and deadlines past the period, full sets, tiny budgets,
  extreme priorities and times up to 2^64 − 1. Small plans were checked against every allowed
  priority. The model gave up on 2% of the calls, and agreed with the rest.
- A separate simulated kernel that follows README.md, and changes several tasks' times at once. It
  made 500,000 changes, 110,000 removals and 38,000 switches, and no job took longer than promised.
- Over a million small proposals with periods from 20 us to 2 s, to see when the default rounds run
  out. With no deadline past its period, no verdict was `undecided` and no plan `cut_short`.
- Small stacks, and interrupts that overwrite what's below the stack pointer, which did no harm.

### Bug
**1. A plan overflows the stack that README.md says to leave.** Call this on an empty set, with the
task `{.id = 1, .priority = 20, .period = 1000, .deadline = 800, .run_time = 300}`. `show` only reads
the plan's kind, and isn't inlined.
```c
void ask(void) {
  headroom_Plan plan = headroom_TaskSet_plan(&set, &task, 1, 40, (headroom_U32Slice){0});
  show(&plan);
}
```
- Right answer: it runs in about 6,200 bytes. README.md says to leave 4 KB, and 2.1 KB for each plan
  that the caller holds, and this caller holds one.
- What it did: with gcc 12 it used 7,504 bytes at `-O2`, 7,440 at `-Os` and 7,568 at `-O0`. On a stack
  of 7 KB above a guard page, each build crashed. A kernel with no guard would have other memory
  overwritten. If `plan` is declared and then assigned, it takes 9,616 bytes at `-O0`.

### For the owner to decide
README.md or NOTES.md names or implies each of these, but each could hurt a user. A task is written
as (priority, period, deadline, run time), and tasks are admitted in the order given.
1. **`readmit` says `fits` though a deadline is then missed, if the kernel hasn't waited.** This is
   the open question in NOTES.md, and it's real. With (2, 10, 100, 5) and (1, 100, 100, 50), give the
   first period 100 and run time 50 at tick 90. The second is promised 100, and ends at 145. A kernel
   that follows only the ticket would do this.
2. **The wait after a removal is easy to overlook.** README.md says of a heavier task that "there's
   nothing to wait for", and only an earlier sentence implies that a removal's wait still applies.
   With (3, 100, 100, 40), (2, 50, 50, 5) and (1, 100, 100, 50), remove the first at tick 40, and at
   once give the second run time 25. That fits, but the third is promised 100, and ends at 145.
3. **A plan for two tasks can be cut short with the default rounds.** Take README.md's logger: admit
   (20, 1000000, 1000000, 400000), and plan (10, 50, 1000000, 10) from 1 to 40, with no pins. It's
   `cut_short` after 3 ms, though `check` says that it fits at priority 21. With a tighter deadline of
   400000, that plan is found. NOTES.md says that an ordinary set is never cut short, so this is a
   bug if such a logger is ordinary.
4. **The rounds can run out on a nearly idle processor.** Below (50, 2000000, 2000000, 200000), the
   task (10, 20, 1000000, 1) is `undecided`, at a load of 15%.
5. **Asking for less can be refused.** Admit (30, 100, 200, 30), (10, 100, 1000000, 5),
   (10, 500000, 1000000, 250000) and (10, 100, 1000000, 10), with the default rounds. Slowing the first
   to period 101 is `undecided`. So can a task's own times be after a removal, as NOTES.md says.
6. **A suggestion doesn't say when it isn't the shortest.** Admit (30, 100, 1000000, 30),
   (40, 500000, 1000000, 200000), and (30, 50, 1000000, 1) with jitter 5. For (50, 100, 1000000, 2) it
   suggests period 244, though `check` says that 200 fits. Unlike a plan, it has no flag for that.
7. **`admit` traps on a pointer from `tasks`,** as README.md warns, where `check` gives `duplicate_id`.

## 2027-01-06, a second review, at ff01b6a
Two bugs, both in what README.md tells a kernel to do. No verdict, plan or figure was wrong for its
set. Tasks are written as above.

### What was tried
This used the released C library on x86-64, from callers that aren't committed.
- Calls made while a newcomer waits to start, on the simulated kernel in hosts/c/kernel.c.
- The stack that `check`, `admit`, `admit_with_moves`, `readmit` and `suggest_period` take.
- 18,000 plans for 64 tasks, with loads from 50% to 99.5%, periods from 20 us to 10 s, and deadlines
  of up to 20 periods. None was cut short, no verdict was `undecided`, and the slowest took 9 ms.
- 100,000 small proposals, each asked again in the reverse order of admission, with other ids and
  locks, times scaled up toward 2^64, and priorities shifted to either extreme. The answers matched.
- 50,000 random calls, here and on the library before `readmit` (456b2b3). They answer the same, and
  no slower. Four threads with a set each got those answers too, and valgrind found nothing in 3,000.
- Linking and running with no C library, under nine sets of compiler flags. With `-mno-sse` or
  `-mgeneral-regs-only` the header gives a warning. A build for ARM64, which wasn't run, also needs
  only `memmove`.

### Bugs
**1. A kernel that lowers ceilings when README.md says to can miss a deadline.** Admit
A (1, 100, 100, 40), which holds lock 0 for 40, B (2, 100, 50, 5), and C (3, 100, 100, 1), which holds
it for 1. A and C start at tick 0, and B at 1.
- At tick 50, admit D (0, 1000, 1000, 1), whose first period is to start at tick 200. Then remove C.
  README.md says "If a newcomer is waiting to start, lower them when it does", so lock 0's ceiling
  stays at 3.
- At tick 60, with the processor idle since the removal, `readmit` B with period 100 and run time 30.
- Right answer: B meets its deadline, by rules 1 and 5 of NOTES.md. README.md says how early a newcomer
  may start, but not how late, and only forbids an admission meanwhile if admitted tasks have moved.
- What it did: `readmit` said `fits`, and promised B a response of 30. A took the lock at tick 100,
  and B's next job took 69, with a deadline of 50. With the ceiling lowered at the removal, it took 30.
  A kernel that always starts a newcomer as soon as no lock is held doesn't meet this case.

**2. A suggestion also overflows the stack that README.md says to leave.** Admit (2, 100, 100, 70),
and call this for (1, 100, 100, 40). `show` only reads `is_some`, and isn't inlined.
```c
void ask(void) {
  headroom_TaskOrNone slower = headroom_TaskSet_suggest_period(&set, &task, true);
  show(&slower);
}
```
- Right answer: it runs in 4 KB, since the caller holds no verdict and no plan. So allowing more for
  each plan, for the first review's bug, wouldn't cover it.
- What it did: with gcc 12 it needed 4,352 bytes at `-O2` and `-Os`, and 4,400 at `-O0`. On a stack of
  4 KB above a guard page, each build crashed. Callers like it that hold one verdict kept within
  README.md's figure.

### For the owner to decide
1. **A second newcomer can seem to have nothing to wait for.** (1, 1000, 1000, 10) takes lock 0 for 10
   at tick 0, and (2, 1000, 1000, 100) preempts it at tick 1. At tick 2, admit (5, 1000, 1000, 1) and
   then (4, 1000, 12, 1), which each hold that lock for 1. The first raises the ceiling to 5, and so
   waits. The second leaves `ceiling` at 5, and README.md only has a newcomer wait "when an admission
   raises a ceiling". Started at once, it finds the lock held, and takes 110 where 12 was promised.
2. **`suggest_period` gives none for an admitted task, as if no period would do.** After the ticket's
   case 3 is refused, ask it about task 1 with period 400. It gives none, though `readmit` takes 416.
   `check` only says `duplicate_id`, so neither call can try new times before a task is eased.
3. **An `overloaded` explanation can show time to spare.** Below (2, 100, 100, 70), the task
   (1, 100, 1000000, 31) "may need" 1,365,924 and "has" 1,659,300. Only `load_ppm` shows the trouble,
   as headroom.h says, and the example in hosts/c/motor.c doesn't print it.

The ticket in d7f153e has already accepted `undecided` for long backlogs, a suggestion that then isn't
the shortest, and no pointers into the set. That bears on the first review's gaps 4 to 7.
