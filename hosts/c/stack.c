// Measures the stack that a plain caller takes for the whole of each call, and checks that README.md
// asks for that much. test/hosts.sh builds it both unoptimized and optimized.
#include <string.h>
#include <ucontext.h>
#include "check.h"
#include "headroom.h"

// What README.md asks for, in bytes.
enum { SUGGESTION_STACK = 4096, VERDICT_STACK = 5740, PLAN_STACK = 6200 };

// The arguments of the next call.
static headroom_TaskSet set;
static headroom_Task task, changed;
static headroom_MoveSlice moves;
static headroom_U32Slice pinned;

static __attribute__((noipa)) void use(const void *answer) { (void)answer; }

// One caller declares its variable with the answer, and the other declares it and then assigns it.
#define DEFINE_CALLERS(Answer, name, ...)                 \
  static void declare_##name(void) {                      \
    Answer answer = headroom_TaskSet_##name(__VA_ARGS__); \
    use(&answer);                                         \
  }                                                       \
  static void assign_##name(void) {                       \
    Answer answer;                                        \
    answer = headroom_TaskSet_##name(__VA_ARGS__);        \
    use(&answer);                                         \
  }

DEFINE_CALLERS(headroom_Plan, plan, &set, &task, 1, 40, pinned)
DEFINE_CALLERS(headroom_TaskOrNone, suggest_period, &set, &task, true)
DEFINE_CALLERS(headroom_Verdict, check, &set, &task)
DEFINE_CALLERS(headroom_Verdict, admit, &set, &task)
DEFINE_CALLERS(headroom_Verdict, admit_with_moves, &set, &task, moves)
DEFINE_CALLERS(headroom_Verdict, readmit, &set, changed.id, changed.period, changed.run_time)

typedef struct {
  const char *name;
  void (*callers[2])(void);
  size_t allowed, most_taken;
} Call;

#define CALL(name, allowed) {#name, {declare_##name, assign_##name}, allowed, 0}

static Call calls[] = {
  CALL(plan, PLAN_STACK), CALL(suggest_period, SUGGESTION_STACK), CALL(check, VERDICT_STACK),
  CALL(admit, VERDICT_STACK), CALL(admit_with_moves, VERDICT_STACK), CALL(readmit, VERDICT_STACK),
};

enum { CALLS = sizeof calls / sizeof *calls };

// Runs a caller on a painted stack, and returns how far down the paint was disturbed.
static size_t stack_taken_by(void (*caller)(void)) {
  enum { PAINT = 0xa5 };
  static _Alignas(16) unsigned char stack[32768];
  memset(stack, PAINT, sizeof stack);

  ucontext_t here, there;
  CHECK(getcontext(&there) == 0);
  there.uc_stack = (stack_t){.ss_sp = stack, .ss_size = sizeof stack};
  there.uc_link = &here;
  makecontext(&there, caller, 0);
  CHECK(swapcontext(&here, &there) == 0);

  size_t untouched = 0;
  while (stack[untouched] == PAINT) untouched++;
  return sizeof stack - untouched;
}

// Each caller finds the set as it is now.
static void measure_every_call(void) {
  static headroom_TaskSet before;
  before = set;
  for (Call *call = calls; call < calls + CALLS; call++) {
    for (int n = 0; n < 2; n++) {
      size_t taken = stack_taken_by(call->callers[n]);
      if (taken > call->most_taken) call->most_taken = taken;
      set = before;
    }
  }
}

static void measure_on_an_empty_set(void) {
  headroom_TaskSet_new(headroom_default_max_rounds, &set);
  task = (headroom_Task){.id = 1, .priority = 20, .period = 1000, .deadline = 800, .run_time = 300};
  measure_every_call();
  CHECK(headroom_TaskSet_plan(&set, &task, 1, 40, pinned).kind == headroom_Plan_found);
}

static void measure_with_a_newcomer_that_is_too_fast(void) {
  headroom_TaskSet_new(headroom_default_max_rounds, &set);
  changed = (headroom_Task){.id = 1, .priority = 2, .period = 100, .deadline = 100, .run_time = 70};
  CHECK(headroom_TaskSet_admit(&set, &changed).kind == headroom_Verdict_fits);
  changed.run_time = 90;
  task = (headroom_Task){.id = 2, .priority = 1, .period = 100, .deadline = 100, .run_time = 40};
  measure_every_call();
  headroom_TaskOrNone slower = headroom_TaskSet_suggest_period(&set, &task, true);
  CHECK(slower.is_some && slower.value.period == 180);
}

int main(void) {
  measure_on_an_empty_set();
  measure_with_a_newcomer_that_is_too_fast();

  int overflows = 0;
  for (const Call *call = calls; call < calls + CALLS; call++) {
    printf("  %-16s took %5zu bytes of %5zu\n", call->name, call->most_taken, call->allowed);
    overflows += call->most_taken > call->allowed;
  }
  CHECK(overflows == 0);
}
