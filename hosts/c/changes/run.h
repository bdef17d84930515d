// Runs a controller a tick at a time, holds each job to the response time that README.md promises
// it, and counts what happens.
#ifndef RUN_H
#define RUN_H
#include "mistakes.h"

enum { TICKS = 600 };  // The usual length of a run.

typedef struct {
  int admissions, busy_admissions, put_off_starts, removals, exact_responses;
  int switches, put_off_switches, early_figures_broken;
  int readmissions, busy_readmissions, refused_readmissions;
  int broken_promises, late_ticks, clashes;
  int calls_before_a_start;  // While a newcomer has yet to begin its first period.
  int orders[KINDS][KINDS][KINDS];  // Of three requests in a row that were granted.
} Tally;

// A controller that's being watched.
typedef struct {
  Controller controller;
  Mistake mistake;
  uint64_t slowness;  // It takes a step that's allowed in one of this many ticks.
  Tally *tally;
  headroom_Margins promised;
  uint32_t next_id;
  bool was_busy;
  int64_t latest_start;
  Kind last_kinds[2];
  uint64_t longest_responses[4];  // Of the tasks with the first few ids.
} Run;

// Begins a run with no tasks, and returns its controller.
Controller *boot(Run *run, Mistake mistake, bool is_random, Tally *tally);

// Has the requests take their steps, while no time passes.
void pursue_requests(Run *run);

// Does that, and then runs the kernel for a tick.
void tick(Run *run);

void run_until(Run *run, int64_t end);

// Runs until every request is done, and checks that no wait goes on for ever.
void finish_requests(Run *run);

#endif
