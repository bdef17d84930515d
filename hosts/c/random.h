#ifndef RANDOM_H
#define RANDOM_H
#include <stdint.h>

// Returns a number from 0 to bound - 1. The sequence is the same in every run.
uint64_t random_below(uint64_t bound);

#endif
