// Tells a real-time kernel whether a new periodic task can join without making any task late.

import ./core/task { Flaw, Task }

// Says why a task couldn't be admitted even to an empty set.
export fn flaw_of(task: Task) -> Flaw? { task.flaw() }
