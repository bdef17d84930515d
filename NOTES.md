# Notes

## Open questions
- **How large may a set be?** SPEC.md gives no limit, but asks for bounded time, and a kernel may
  have no heap. So a set holds up to 64 tasks, which share up to 32 locks. Each is one constant,
  though raising one also raises the bound on work in `max_reads`.
- **What should happen when bounded time isn't enough?** Exact analysis can take as many rounds as
  a deadline has ticks. So the kernel chooses how many rounds a question may take, and when they
  run out the task is refused as undecided, though it might have fitted. With the default, that
  can happen at 60% load, to a fast task with a backlog of 10,000 jobs. The alternative is an
  analysis that skips over many jobs in a round, which would need new proofs.
- **Does release jitter count against the deadline?** It's taken to: a deadline and a response
  time both run from the start of the period, and not from the late release. That's the safer
  reading.

## Rules that must always hold
1. No task is admitted if it, or anyone already admitted, could then miss a deadline.
2. Huge values never crash the kernel, and never turn a refusal into an admission.
3. A refusal leaves the admitted set untouched.
4. The answer comes in bounded time, however overloaded the proposal.
5. Each job has at least the spare time that the latest admission before its end gave for its task.
   So a later admission may take spare time away, even from a job that's under way, but it gives
   everyone's new figure, which is never below 0. A refusal or a removal takes none away.
6. A task that a refusal calls late really could be, and the delays that it names add up to that.
7. A suggested period fits.

## Other rules
- A larger priority is more urgent. Tasks of one priority are each assumed to wait for the others.
- A deadline may be longer than the period, and so may a jitter.
- A lock time of 0 means that the task never takes that lock.
- A task is invalid if its period or run time is 0, its run time is over its period, its jitter and
  run time together are over its deadline, or it holds a lock for longer than it runs.
- A flaw is reported ahead of a repeated id, and that ahead of a full set.
- Tasks are examined and listed in order of admission, with the newcomer last. A refusal names the
  first that isn't found to be safe. But if the rounds run out and any task is overloaded, it names
  the first of those.
- The rounds are shared by all the tasks in one verdict. With 0 rounds, nothing is admitted.
- An overload of up to 2 parts in 10^17 may be refused as undecided.
- A suggestion is never faster than the proposed period, and treats an undecided period as refused.
  So if the rounds run out, a shorter period may fit too, or one may fit though none is suggested.
