// Runs that were worked out by hand.
#ifndef EXAMPLES_H
#define EXAMPLES_H
#include "run.h"

// Each example is safe with no mistake, and is made to show up one or two of them.
void run_the_examples(Mistake mistake, bool changes_times, Tally *tally);

// Checks that every wait ends, even on a processor that's exactly full.
void ask_of_a_processor_that_is_never_idle(Tally *tally);

#endif
