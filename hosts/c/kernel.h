// A simulated kernel, with one processor, fixed priorities and immediate priority ceiling locking.
// It runs tasks a tick at a time, and knows nothing of how the library makes its predictions.
#ifndef KERNEL_H
#define KERNEL_H
#include "headroom.h"

// Returns a number from 0 to bound - 1. The sequence is the same in every run.
uint64_t random_below(uint64_t bound);

// Runs the tasks with random phases, jitters, run times and nested locks, all within what they
// declare. Stores the longest response of each task, counting jobs that are still waiting.
void kernel_run_randomly(headroom_TaskSlice tasks, int64_t ticks, int64_t responses[]);

// Returns the longest response that one task shows when everything is arranged against it.
int64_t kernel_run_against(headroom_TaskSlice tasks, size_t victim, int64_t ticks);

#endif
