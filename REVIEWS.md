# Reviews

## 2027-01-06, at 18ab16b
One bug, in the stack that a kernel is told to leave. No verdict, plan or figure was wrong.

### What was tried
All of it used the released C library on x86-64, from callers that aren't committed.
- The ticket's eight cases, and 350,000 random calls of every kind, against a separate model in exact
  arithmetic. They had ties, locks, jitters and deadlines past the period, full sets, tiny budgets,
  extreme priorities and times up to 2^64 − 1. Small plans were checked against every allowed
  priority. The model gave up on 2% of the calls, and agreed with the rest.
- A separate simulated kernel that follows README.md, and changes several tasks' times at once. It
  made 500,000 changes, 110,000 removals and 38,000 switches, and no job took longer than promised.
- Over a million small proposals with periods from 20 us to 2 s, to see when the default rounds run
  out. With no deadline past its period, no verdict was `undecided` and no plan `cut_short`.
- Small stacks, and interrupts that overwrite what's below the stack pointer, which did no harm.

### Bug
**1. A plan overflows the stack that README.md says to leave.** Call this on an empty set, with the
task `{.id = 1, .priority = 20, .period = 1000, .deadline = 800, .run_time = 300}`. `show` only reads
the plan's kind, and isn't inlined.
```c
void ask(void) {
  headroom_Plan plan = headroom_TaskSet_plan(&set, &task, 1, 40, (headroom_U32Slice){0});
  show(&plan);
}
```
- Right answer: it runs in about 6,200 bytes. README.md says to leave 4 KB, and 2.1 KB for each plan
  that the caller holds, and this caller holds one.
- What it did: with gcc 12 it used 7,504 bytes at `-O2`, 7,440 at `-Os` and 7,568 at `-O0`. On a stack
  of 7 KB above a guard page, each build crashed. A kernel with no guard would have other memory
  overwritten. If `plan` is declared and then assigned, it takes 9,616 bytes at `-O0`.

### For the owner to decide
README.md or NOTES.md names or implies each of these, but each could hurt a user. A task is written
as (priority, period, deadline, run time), and tasks are admitted in the order given.
1. **`readmit` says `fits` though a deadline is then missed, if the kernel hasn't waited.** This is
   the open question in NOTES.md, and it's real. With (2, 10, 100, 5) and (1, 100, 100, 50), give the
   first period 100 and run time 50 at tick 90. The second is promised 100, and ends at 145. A kernel
   that follows only the ticket would do this.
2. **The wait after a removal is easy to overlook.** README.md says of a heavier task that "there's
   nothing to wait for", and only an earlier sentence implies that a removal's wait still applies.
   With (3, 100, 100, 40), (2, 50, 50, 5) and (1, 100, 100, 50), remove the first at tick 40, and at
   once give the second run time 25. That fits, but the third is promised 100, and ends at 145.
3. **A plan for two tasks can be cut short with the default rounds.** Take README.md's logger: admit
   (20, 1000000, 1000000, 400000), and plan (10, 50, 1000000, 10) from 1 to 40, with no pins. It's
   `cut_short` after 3 ms, though `check` says that it fits at priority 21. With a tighter deadline of
   400000, that plan is found. NOTES.md says that an ordinary set is never cut short, so this is a
   bug if such a logger is ordinary.
4. **The rounds can run out on a nearly idle processor.** Below (50, 2000000, 2000000, 200000), the
   task (10, 20, 1000000, 1) is `undecided`, at a load of 15%.
5. **Asking for less can be refused.** Admit (30, 100, 200, 30), (10, 100, 1000000, 5),
   (10, 500000, 1000000, 250000) and (10, 100, 1000000, 10), with the default rounds. Slowing the first
   to period 101 is `undecided`. So can a task's own times be after a removal, as NOTES.md says.
6. **A suggestion doesn't say when it isn't the shortest.** Admit (30, 100, 1000000, 30),
   (40, 500000, 1000000, 200000), and (30, 50, 1000000, 1) with jitter 5. For (50, 100, 1000000, 2) it
   suggests period 244, though `check` says that 200 fits. Unlike a plan, it has no flag for that.
7. **`admit` traps on a pointer from `tasks`,** as README.md warns, where `check` gives `duplicate_id`.
