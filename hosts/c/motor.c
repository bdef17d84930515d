// An engineer adds vibration logging to a busy motor controller. A tick is a microsecond.
#include <inttypes.h>
#include <stdio.h>
#include "headroom.h"

enum { CURRENT_LOOP, SPEED_LOOP, CAN_BUS, THERMAL_MODEL, VIBRATION_LOG };
static const char *const task_names[] = {
  "current loop", "speed loop", "CAN bus", "thermal model", "vibration log",
};

enum { ADC, SPI };
static const char *const lock_names[] = {"ADC", "SPI"};

static const headroom_Task controller[] = {
  {.id = CURRENT_LOOP, .priority = 50, .period = 100, .deadline = 50, .run_time = 25,
   .lock_times.data[ADC] = 3},
  {.id = SPEED_LOOP, .priority = 40, .period = 1000, .deadline = 600, .run_time = 200,
   .jitter = 20},
  {.id = CAN_BUS, .priority = 30, .period = 2000, .deadline = 2000, .run_time = 300,
   .jitter = 100, .lock_times.data[SPI] = 40},
  {.id = THERMAL_MODEL, .priority = 10, .period = 10000, .deadline = 8000, .run_time = 900,
   .lock_times.data[SPI] = 80},
};

static void print_margins(const headroom_Margins *margins) {
  for (int i = 0; i < margins->count; i++) {
    const headroom_Margin *margin = &margins->items.data[i];
    printf("    %-13s  done within %4" PRIu64 " us, with %4" PRIu64 " us to spare\n",
           task_names[margin->task], margin->response_time, margin->spare_time);
  }
}

static void print_explanation(const char *problem, const headroom_Explanation *why) {
  printf("  Refused: the %s %s. It may need %" PRIu64 " us, and has %" PRIu64 ".\n",
         task_names[why->task], problem, why->time_needed, why->time_available);
  printf("    %4" PRIu64 " us of its own work\n", why->own_time);
  if (why->blocker.is_some) {
    const headroom_Blocker *blocker = &why->blocker.value;
    printf("    %4" PRIu64 " us while the %s holds the %s lock\n", blocker->time,
           task_names[blocker->task], lock_names[blocker->lock]);
  }
  for (int i = 0; i < why->preemptions.count; i++) {
    const headroom_Preemption *preemption = &why->preemptions.items.data[i];
    printf("    %4" PRIu64 " us for %" PRIu64 " jobs of the %s\n", preemption->time,
           preemption->jobs, task_names[preemption->task]);
  }
}

// Asks for a task to be admitted, and prints the answer.
static bool propose(headroom_TaskSet *set, const headroom_Task *task) {
  printf("Add the %s every %" PRIu64 " us, holding the ADC lock for %" PRIu64 " us?\n",
         task_names[task->id], task->period, task->lock_times.data[ADC]);

  headroom_Verdict verdict = headroom_TaskSet_admit(set, task);
  switch (verdict.kind) {
  case headroom_Verdict_fits:
    puts("  Admitted.");
    print_margins(&verdict.fits);
    break;
  case headroom_Verdict_late: print_explanation("could be late", &verdict.late); break;
  case headroom_Verdict_overloaded: print_explanation("is overloaded", &verdict.overloaded); break;
  case headroom_Verdict_undecided: print_explanation("is in doubt", &verdict.undecided); break;
  case headroom_Verdict_invalid: printf("  Refused: it has flaw %d.\n", verdict.invalid); break;
  case headroom_Verdict_duplicate_id: puts("  Refused: its id is taken."); break;
  case headroom_Verdict_full: puts("  Refused: the set is full."); break;
  default: puts("  Refused: a list has a bad id."); break;
  }
  return verdict.kind == headroom_Verdict_fits;
}

int main(void) {
  static headroom_TaskSet set;
  headroom_TaskSet_new(headroom_default_max_rounds, &set);
  for (size_t i = 0; i < sizeof controller / sizeof *controller; i++) {
    if (headroom_TaskSet_admit(&set, &controller[i]).kind != headroom_Verdict_fits) return 1;
  }

  headroom_Task logger = {
    .id = VIBRATION_LOG, .priority = 20, .period = 1500, .deadline = 1500, .run_time = 420,
    .lock_times.data[ADC] = 40,
  };
  if (propose(&set, &logger)) return 0;

  // The engineer copies the samples out, and lets go of the lock sooner.
  logger.lock_times.data[ADC] = 10;
  if (propose(&set, &logger)) return 0;

  headroom_TaskOrNone slower = headroom_TaskSet_suggest_period(&set, &logger, true);
  if (!slower.is_some) return 1;
  printf("The shortest period that fits is %" PRIu64 " us.\n", slower.value.period);
  return propose(&set, &slower.value) ? 0 : 1;
}
