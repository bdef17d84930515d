# Notes

## Open questions
None.

## Rules that must always hold
1. No task is admitted if it, or anyone already admitted, could then miss a deadline.
2. Huge values never crash the kernel, and never turn a refusal into an admission.
3. A refusal leaves the admitted set untouched.
4. The answer comes in bounded time, however overloaded the proposal.
5. Each job has at least the spare time that the latest admission before its end gave for its task.
   So a later admission may take spare time away, even from a job that's under way, but it gives
   everyone's new figure, which is never below 0. A refusal or a removal takes none away. An
   admission that moves admitted tasks counts from the kernel's switch to the new priorities.
6. A task that a refusal calls late really could be, and the delays that it names add up to that.
7. A suggested period fits.
8. A plan fits, and moves no task that's pinned or outside the range. If it's said that no
   priorities would do, none would.
9. Moves are all or none, and none is made if anyone could then miss a deadline.
10. A task whose change of times is refused stays admitted, with its old times.
11. A change of times alters nothing in the set but that task's period and run time.
12. A kernel that leaves the stack that README.md asks for never overflows it in a call.
13. A kernel that does as README.md says keeps rule 5, in whatever order its requests come, and however
    early or late it takes each step, within what README.md allows.
14. README.md may have a kernel wait, or put off a call, but every such wait is sure to end.

## Other rules
- A larger priority is more urgent. Tasks of one priority are each assumed to wait for the others.
- A deadline and a response time run from the start of the period, so jitter counts against both.
- A deadline may be longer than the period, and so may a jitter.
- A lock time of 0 means that the task never takes that lock.
- A task is invalid if its period or run time is 0, its run time is over its period, its jitter and
  run time together are over its deadline, or it holds a lock for longer than it runs.
- A flaw is reported ahead of a taken id, and that ahead of a full set. After those comes the
  first id in a list of pins or moves that's unknown, or that the list has already named.
- A change of times is an admission, so the rules above cover it. An id that's nobody's is reported
  ahead of a flaw, and a full set is no reason to refuse it.
- Tasks are examined and listed in order of admission, with the newcomer last. A task whose times
  change keeps its place. A refusal names the first that isn't found to be safe. But if the rounds
  run out and any task is overloaded, it names the first of those.
- The rounds are shared by all the tasks in one verdict. With 0 rounds, nothing is admitted.
- Asking for a task's own times takes a verdict too. A removal can leave a set that takes more rounds
  than it did, and if they then run out, even that is undecided.
- An overload of up to 2 parts in 10^17 may be refused as undecided.
- A suggestion is never faster than the proposed period, and treats an undecided period as refused.
  So if the rounds run out, a shorter period may fit too, or one may fit though none is suggested.
- A newcomer that's proposed outside the range keeps its priority, like any other task. A range whose
  lowest is above its highest is empty, so nobody may move.
- A plan that has to move admitted tasks raises nobody further than every plan must. So it may move
  many tasks down below the newcomer, where another plan would move fewer. Pins prevent that.
- Only an answer that says it was cut short may miss a plan, or move more than it must. A proposal
  that's overloaded is never cut short, and nor is an ordinary set with the default rounds.
- A set in which a task can have a backlog of thousands of jobs isn't ordinary. With the default
  rounds, its plan may be cut short, and a lighter change of times may be undecided.
- A move may give any task any priority, since pins and the range belong to one plan. The priorities
  stay when the newcomer is removed.
- Nobody takes a lock whose number isn't from 0 to 31, so it has no ceiling.
