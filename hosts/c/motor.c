// An engineer adds vibration logging to a busy motor controller. A tick is a microsecond.
#include <inttypes.h>
#include <stdio.h>
#include "headroom.h"

enum { CURRENT_LOOP, SPEED_LOOP, CAN_BUS, THERMAL_MODEL, VIBRATION_LOG, BRAKE_CHECK };
static const char *const task_names[] = {
  "current loop", "speed loop", "CAN bus", "thermal model", "vibration log", "brake check",
};

enum { ADC, SPI };
static const char *const lock_names[] = {"ADC", "SPI"};

static const headroom_Task controller[] = {
  {.id = CURRENT_LOOP, .priority = 50, .period = 100, .deadline = 50, .run_time = 25,
   .lock_times.data[ADC] = 3},
  {.id = SPEED_LOOP, .priority = 40, .period = 1000, .deadline = 600, .run_time = 200,
   .jitter = 20},
  {.id = CAN_BUS, .priority = 30, .period = 2000, .deadline = 2000, .run_time = 300,
   .jitter = 100, .lock_times.data[SPI] = 40},
  {.id = THERMAL_MODEL, .priority = 10, .period = 10000, .deadline = 8000, .run_time = 900,
   .lock_times.data[SPI] = 80},
};

static void print_margins(const headroom_Margins *margins) {
  for (int i = 0; i < margins->count; i++) {
    const headroom_Margin *margin = &margins->items.data[i];
    printf("    %-13s  done within %4" PRIu64 " us, with %4" PRIu64 " us to spare\n",
           task_names[margin->task], margin->response_time, margin->spare_time);
  }
}

static void print_explanation(const char *problem, const headroom_Explanation *why) {
  printf("  Refused: the %s %s. It may need %" PRIu64 " us, and has %" PRIu64 ".\n",
         task_names[why->task], problem, why->time_needed, why->time_available);
  printf("    %4" PRIu64 " us of its own work\n", why->own_time);
  if (why->blocker.is_some) {
    const headroom_Blocker *blocker = &why->blocker.value;
    printf("    %4" PRIu64 " us while the %s holds the %s lock\n", blocker->time,
           task_names[blocker->task], lock_names[blocker->lock]);
  }
  for (int i = 0; i < why->preemptions.count; i++) {
    const headroom_Preemption *preemption = &why->preemptions.items.data[i];
    printf("    %4" PRIu64 " us for %" PRIu64 " jobs of the %s\n", preemption->time,
           preemption->jobs, task_names[preemption->task]);
  }
}

// Prints a verdict, and returns whether the task was admitted.
static bool report(headroom_Verdict verdict) {
  switch (verdict.kind) {
  case headroom_Verdict_fits:
    puts("  Admitted.");
    print_margins(&verdict.fits);
    break;
  case headroom_Verdict_late: print_explanation("could be late", &verdict.late); break;
  case headroom_Verdict_overloaded: print_explanation("is overloaded", &verdict.overloaded); break;
  case headroom_Verdict_undecided: print_explanation("is in doubt", &verdict.undecided); break;
  case headroom_Verdict_invalid: printf("  Refused: it has flaw %d.\n", verdict.invalid); break;
  case headroom_Verdict_duplicate_id: puts("  Refused: its id is taken."); break;
  case headroom_Verdict_full: puts("  Refused: the set is full."); break;
  default: puts("  Refused: an id is unknown or repeated."); break;
  }
  return verdict.kind == headroom_Verdict_fits;
}

static bool propose(headroom_TaskSet *set, const headroom_Task *task) {
  printf("Add the %s every %" PRIu64 " us, holding the ADC lock for %" PRIu64 " us?\n",
         task_names[task->id], task->period, task->lock_times.data[ADC]);
  if (!report(headroom_TaskSet_admit(set, task))) return false;

  puts("When the processor is next idle, set the ceilings, and then start it.");
  return true;
}

static bool change_times(headroom_TaskSet *set, uint32_t id, uint64_t period, uint64_t run_time) {
  printf("Run the %s for %" PRIu64 " us every %" PRIu64 " us instead?\n", task_names[id], run_time,
         period);
  return report(headroom_TaskSet_readmit(set, id, period, run_time));
}

// Asks for priorities that make room for a task, and admits it with them.
static bool make_room(headroom_TaskSet *set, const headroom_Task *task) {
  // The current loop is an interrupt handler, above the range, so it needs no pin.
  puts("Would other priorities from 1 to 40 do, with the CAN bus pinned?");
  uint32_t pinned[] = {CAN_BUS};
  headroom_Plan plan = headroom_TaskSet_plan(set, task, 1, 40, (headroom_U32Slice){pinned, 1});
  if (plan.kind != headroom_Plan_found) return false;

  headroom_TaskSlice tasks = headroom_TaskSet_tasks(set);
  headroom_MoveSlice moves = {plan.found.moves.data, plan.found.margins.count};
  for (size_t at = 0; at < moves.size; at++) {
    const headroom_Task *moved = at < tasks.size ? &tasks.data[at] : task;
    if (moves.data[at].priority == moved->priority) continue;
    printf("  Move the %s from %" PRId32 " to %" PRId32 ".\n", task_names[moved->id],
           moved->priority, moves.data[at].priority);
  }
  if (!report(headroom_TaskSet_admit_with_moves(set, task, moves))) return false;

  puts("When the processor is next idle, switch to those priorities, with these ceilings:");
  for (int lock = ADC; lock <= SPI; lock++) {
    headroom_I32OrNone ceiling = headroom_TaskSet_ceiling(set, lock);
    if (ceiling.is_some) printf("    %s lock  %" PRId32 "\n", lock_names[lock], ceiling.value);
  }
  return true;
}

int main(void) {
  static headroom_TaskSet set;
  headroom_TaskSet_new(headroom_default_max_rounds, &set);
  for (size_t i = 0; i < sizeof controller / sizeof *controller; i++) {
    if (headroom_TaskSet_admit(&set, &controller[i]).kind != headroom_Verdict_fits) return 1;
  }

  headroom_Task logger = {
    .id = VIBRATION_LOG, .priority = 20, .period = 1500, .deadline = 1500, .run_time = 420,
    .lock_times.data[ADC] = 40,
  };
  if (propose(&set, &logger)) return 0;

  // The engineer copies the samples out, and lets go of the lock sooner.
  logger.lock_times.data[ADC] = 10;
  if (propose(&set, &logger)) return 0;

  headroom_TaskOrNone slower = headroom_TaskSet_suggest_period(&set, &logger, true);
  if (!slower.is_some) return 1;
  printf("The shortest period that fits is %" PRIu64 " us.\n", slower.value.period);
  if (!propose(&set, &slower.value)) return 1;

  // The motor speeds up, so the log should run twice as often. A refusal leaves it as it was.
  if (change_times(&set, VIBRATION_LOG, 800, 420)) return 0;

  // A shorter run time is only asked for once the old work has drained.
  puts("Ease the log to 200 us, and wait until its old jobs are done and the processor is idle.");
  if (!change_times(&set, VIBRATION_LOG, 800, 200)) return 1;

  // Once the logging is over, a safety check is added. It's urgent, but is prioritized by its rate.
  puts("Stop the vibration log, and remove it once its jobs are done.");
  if (!headroom_TaskSet_remove(&set, VIBRATION_LOG)) return 1;
  puts("When the processor is next idle, set the ceilings, and only then take the next request.");
  headroom_Task brake_check = {
    .id = BRAKE_CHECK, .priority = 5, .period = 20000, .deadline = 300, .run_time = 100,
    .lock_times.data = {[ADC] = 5, [SPI] = 20},
  };
  if (propose(&set, &brake_check)) return 0;
  return make_room(&set, &brake_check) ? 0 : 1;
}
