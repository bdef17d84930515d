# Notes

## Open questions
- **How large may a set be?** SPEC.md gives no limit, but asks for bounded time, and a kernel may
  have no heap. So a set holds up to 64 tasks, which share up to 32 locks. Each is one constant.
- **What should happen when bounded time isn't enough?** Exact analysis can take as many rounds as
  a deadline has ticks. So the kernel chooses how many rounds a question may take, and when they
  run out the task is refused as undecided, though it might have fitted.
- **Does release jitter count against the deadline?** It's taken to: a deadline and a response
  time both run from the start of the period, and not from the late release. That's the safer
  reading.

## Rules that must always hold
1. No task is admitted if it, or anyone already admitted, could then miss a deadline.
2. Huge values never crash the kernel, and never turn a refusal into an admission.
3. A refusal leaves the admitted set untouched.
4. The answer comes in bounded time, however overloaded the proposal.
5. No task ever has less spare time than it was told.
6. A task that a refusal calls late really could be, and the delays that it names add up to that.
7. A suggested period fits.
