// Ways for a kernel to depart from README.md, each of which can make a task late.
#ifndef MISTAKES_H
#define MISTAKES_H
#include "steps.h"

// These may be in any order.
typedef enum {
  NO_MISTAKE,
  LETS_A_HOLDER_LOSE_A_TIE,
  RAISES_A_CEILING_DURING_A_HOLD,
  BACKDATES_A_PLAIN_START,
  REMOVES_BEFORE_THE_LAST_JOB,
  KEEPS_OLD_CEILINGS,
  SWITCHES_CEILINGS_WHILE_BUSY,
  STARTS_A_NEWCOMER_OUT_OF_TURN,
  SWITCHES_PRIORITIES_WHILE_BUSY,
  BACKDATES_A_START_AFTER_MOVES,
  TAKES_CEILINGS_BEFORE_THE_SWITCH,
  SWITCHES_WITHOUT_CEILINGS,
  TRADES_TIMES_AT_ONCE,
  LIGHTENS_AT_ONCE,
  WAITS_WITHOUT_EASING,
  OVERLOOKS_A_HELD_BACK_JOB,
  READMITS_WHILE_BUSY,
  READMITS_OUT_OF_TURN,
  MISTAKES,
} Mistake;

// What a run has to ask for, to give a mistake its chance. Every run admits and removes tasks.
typedef enum { PLAIN_REQUESTS, PLANS, CHANGES_OF_TIMES } Need;

// How a kernel behaves if it makes a mistake.
typedef struct {
  const char *description;
  Step (*take_a_step)(Controller *c, Request *request);
  Need need;
} Conduct;

extern const Conduct conduct_of[MISTAKES];

#endif
