# Notes

## Open questions
None.

## Rules that must always hold
1. No admission, move or change of times is made if anyone could then miss a deadline. Moves are all
   or none, and a change of times alters nothing but that task's period and run time.
2. Huge values never crash the kernel, and never turn a refusal into an admission.
3. A refusal leaves the admitted set untouched, so a task whose change is refused keeps its old times.
4. The answer comes in bounded time, however overloaded the proposal.
5. In a kernel that does as README.md says, each job has at least the spare time that the latest `fits`
   before its end gave for its task, which is never below 0. That holds in whatever order the requests
   come, and however early or late each step is taken. A `fits` that moves admitted tasks counts from
   the kernel's switch, and a refusal or a removal takes no spare time away.
6. Every wait that README.md asks of a kernel is sure to end, including the wait to make a call.
7. A kernel that leaves the stack that README.md asks for never overflows it in a call.
8. A task that a refusal calls late really could be, and the delays that it names add up to that.
9. A suggested period fits.
10. A plan fits, and moves no task that's pinned or outside the range. If it's said that no
    priorities would do, none would.

## Other rules
- Tasks of one priority are each assumed to wait for the others.
- A deadline or a jitter may be longer than the period.
- A lock time of 0 means that the task never takes that lock. Nobody takes a lock whose number isn't
  from 0 to 31, so it has no ceiling.
- A task is invalid if its period or run time is 0, its run time is over its period, its jitter and
  run time together are over its deadline, or it holds a lock for longer than it runs. If it has
  several of those flaws, the first is named.
- An answer lists the tasks in order of admission, with the newcomer last. A task whose times change
  keeps its place.
- With 0 rounds, nothing is admitted.
- A removal can leave a set that takes more rounds than it did, and so can a lighter change of times.
  So even a task's own times, or lighter ones, may be undecided.
- A set in which a task can have a backlog of thousands of jobs isn't what README.md calls ordinary.
  With the default rounds, its plan may be cut short.
- A range whose lowest is above its highest is empty, so nobody may move.
- A plan that has to move admitted tasks raises nobody further than every plan must. So it may move
  many tasks down below the newcomer, and pins are the way to prevent that.
- A move may give any task any priority, since pins and the range belong to one plan. The priorities
  stay when the newcomer is removed.
