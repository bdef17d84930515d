#ifndef RANDOM_REQUESTS_H
#define RANDOM_REQUESTS_H
#include "run.h"

// Makes one run, in which random requests come at random times.
void run_randomly(Mistake mistake, bool changes_times, Tally *tally);

#endif
