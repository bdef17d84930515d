// Admits, moves, retimes and removes tasks while others are running, as README.md tells a kernel to,
// and checks at every tick that each job keeps within the response time that README.md promises it.
// Then it leaves out each piece of that advice in turn, to show that it's needed, and that these
// runs can tell. To see how a kernel should behave, read changes/steps.c.
#include "changes/examples.h"
#include "changes/random_requests.h"
#include "check.h"

enum { RUNS = 6000 };

static Tally follow_the_advice(bool changes_times) {
  Tally tally = {0};
  run_the_examples(NO_MISTAKE, changes_times, &tally);
  if (changes_times) ask_of_a_processor_that_is_never_idle(&tally);
  for (int run = 0; run < RUNS; run++) run_randomly(NO_MISTAKE, changes_times, &tally);
  printf("%-50s %5d ticks past a deadline\n", conduct_of[NO_MISTAKE].description, tally.late_ticks);
  return tally;
}

// A mistake has to miss a deadline. The random runs have to notice it too, without the examples.
static void check_that_it_hurts(Mistake mistake, bool changes_times) {
  Tally examples = {0}, drawn = {0};
  run_the_examples(mistake, changes_times, &examples);
  for (int runs = 1;; runs++) {
    CHECK(runs <= RUNS);
    run_randomly(mistake, changes_times, &drawn);
    bool is_noticed = drawn.broken_promises > 0 || drawn.clashes > 0 ||
                      mistake == RAISES_A_CEILING_DURING_A_HOLD;  // Only an example finds this.
    if (is_noticed && examples.late_ticks + drawn.late_ticks > 0) {
      printf("%-50s misses a deadline (%d runs)\n", conduct_of[mistake].description, runs);
      return;
    }
  }
}

static void check_each_mistake(bool changes_times) {
  for (Mistake mistake = 0; mistake < MISTAKES; mistake++) {
    bool is_about_times = conduct_of[mistake].need == CHANGES_OF_TIMES;
    if (mistake != NO_MISTAKE && is_about_times == changes_times) {
      check_that_it_hurts(mistake, changes_times);
    }
  }
}

static void check_advice_at_fixed_times(void) {
  Tally good = follow_the_advice(false);
  printf("  in %d admissions, %d of them to a busy processor, and %d removals\n", good.admissions,
         good.busy_admissions, good.removals);
  printf("  with %d switches of priorities, %d of which had to wait\n", good.switches,
         good.put_off_switches);
  CHECK(good.broken_promises == 0 && good.late_ticks == 0 && good.clashes == 0);
  CHECK(good.busy_admissions > RUNS && good.put_off_starts > RUNS / 10 && good.removals > RUNS);
  CHECK(good.exact_responses > RUNS);
  CHECK(good.put_off_switches > RUNS / 2 && good.calls_before_a_start > RUNS);

  // The new figures don't hold until the switch.
  CHECK(good.early_figures_broken > 0);

  check_each_mistake(false);
}

static void check_advice_on_changing_times(void) {
  Tally good = follow_the_advice(true);
  printf("  in %d changes of times, %d of them on a busy processor, and %d that were refused\n",
         good.readmissions, good.busy_readmissions, good.refused_readmissions);
  CHECK(good.broken_promises == 0 && good.late_ticks == 0 && good.clashes == 0);
  CHECK(good.busy_readmissions > RUNS && good.refused_readmissions > RUNS);
  CHECK(good.exact_responses > RUNS && good.switches > RUNS && good.removals > RUNS);
  for (int n = 0; n < KINDS * KINDS * KINDS; n++) {
    CHECK(good.orders[n / KINDS / KINDS][n / KINDS % KINDS][n % KINDS] >= 100);
  }

  check_each_mistake(true);
}

int main(void) {
  check_advice_at_fixed_times();
  check_advice_on_changing_times();
}
