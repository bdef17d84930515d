// Measures the stack that a plain caller takes for the whole of each call, and checks that README.md
// asks for that much. test/hosts.sh builds it both unoptimized and optimized.
#include <string.h>
#include <ucontext.h>
#include "check.h"
#include "headroom.h"
#include "random.h"
#include "stack_sizes.h"  // test/hosts.sh writes this.

// The arguments of the next call.
static headroom_TaskSet set;
static headroom_Task task, changed;
static headroom_MoveSlice moves;
static headroom_U32Slice pinned;

static __attribute__((noipa)) void use(const void *answer) { (void)answer; }

// One caller declares its variable with the answer, and the other declares it and then assigns it.
#define DEFINE_CALLERS(Answer, name, ...)                 \
  static void declare_##name(void) {                      \
    Answer answer = headroom_TaskSet_##name(__VA_ARGS__); \
    use(&answer);                                         \
  }                                                       \
  static void assign_##name(void) {                       \
    Answer answer;                                        \
    answer = headroom_TaskSet_##name(__VA_ARGS__);        \
    use(&answer);                                         \
  }

DEFINE_CALLERS(headroom_Plan, plan, &set, &task, 1, 40, pinned)
DEFINE_CALLERS(headroom_TaskOrNone, suggest_period, &set, &task, true)
DEFINE_CALLERS(headroom_Verdict, check, &set, &task)
DEFINE_CALLERS(headroom_Verdict, admit, &set, &task)
DEFINE_CALLERS(headroom_Verdict, admit_with_moves, &set, &task, moves)
DEFINE_CALLERS(headroom_Verdict, readmit, &set, changed.id, changed.period, changed.run_time)
DEFINE_CALLERS(bool, remove, &set, changed.id)
DEFINE_CALLERS(headroom_TaskSlice, tasks, &set)
DEFINE_CALLERS(headroom_I32OrNone, ceiling, &set, 0)

// A set is made in place, so there's only one way to call for it.
static void declare_new(void) { headroom_TaskSet_new(headroom_default_max_rounds, &set); }
#define assign_new declare_new

typedef struct {
  const char *name;
  void (*callers[2])(void);
  size_t allowed;
  size_t bound;  // For the deepest path through the library, which these runs might miss.
  size_t most_taken;
} Call;

// The answer can be in the wrapper's variable, a temporary and the caller's variable, all at once.
#define BOUND(Answer, name) (own_stack_of_##name + 3 * sizeof(Answer) + 512)
#define CALL(Answer, name) \
  {#name, {declare_##name, assign_##name}, stack_allowed_for_##name, BOUND(Answer, name), 0}

static Call calls[] = {
  CALL(headroom_Plan, plan),
  CALL(headroom_TaskOrNone, suggest_period),
  CALL(headroom_Verdict, check),
  CALL(headroom_Verdict, admit),
  CALL(headroom_Verdict, admit_with_moves),
  CALL(headroom_Verdict, readmit),
  CALL(bool, remove),
  CALL(headroom_TaskSlice, tasks),
  CALL(headroom_I32OrNone, ceiling),
  CALL(char, new),
};

enum { CALLS = sizeof calls / sizeof *calls };
_Static_assert(CALLS == EXPORTS, "every export has to be measured");

// Runs a caller on a painted stack, and returns how far down the paint was disturbed.
static size_t stack_taken_by(void (*caller)(void)) {
  enum { PAINT = 0xa5 };
  static _Alignas(16) unsigned char stack[32768];
  memset(stack, PAINT, sizeof stack);

  ucontext_t here, there;
  CHECK(getcontext(&there) == 0);
  there.uc_stack = (stack_t){.ss_sp = stack, .ss_size = sizeof stack};
  there.uc_link = &here;
  makecontext(&there, caller, 0);
  CHECK(swapcontext(&here, &there) == 0);

  size_t untouched = 0;
  while (stack[untouched] == PAINT) untouched++;
  return sizeof stack - untouched;
}

// Each caller finds the set as it is now.
static void measure_every_call(void) {
  static headroom_TaskSet before;
  before = set;
  for (Call *call = calls; call < calls + CALLS; call++) {
    for (int n = 0; n < 2; n++) {
      size_t taken = stack_taken_by(call->callers[n]);
      if (taken > call->most_taken) call->most_taken = taken;
      set = before;
    }
  }
}

static void measure_on_an_empty_set(void) {
  headroom_TaskSet_new(headroom_default_max_rounds, &set);
  task = (headroom_Task){.id = 1, .priority = 20, .period = 1000, .deadline = 800, .run_time = 300};
  measure_every_call();
  CHECK(headroom_TaskSet_plan(&set, &task, 1, 40, pinned).kind == headroom_Plan_found);
}

static void measure_with_a_newcomer_that_is_too_fast(void) {
  headroom_TaskSet_new(headroom_default_max_rounds, &set);
  changed = (headroom_Task){.id = 1, .priority = 2, .period = 100, .deadline = 100, .run_time = 70};
  CHECK(headroom_TaskSet_admit(&set, &changed).kind == headroom_Verdict_fits);
  changed.run_time = 90;
  task = (headroom_Task){.id = 2, .priority = 1, .period = 100, .deadline = 100, .run_time = 40};
  measure_every_call();
  headroom_TaskOrNone slower = headroom_TaskSet_suggest_period(&set, &task, true);
  CHECK(slower.is_some && slower.value.period == 180);
}

static headroom_Task random_task(uint32_t id, uint64_t sharers, int scale) {
  headroom_Task drawn = {.id = id, .priority = (int32_t)random_below(45)};
  drawn.period = (1000 + random_below(9000)) << scale;
  drawn.run_time = random_below(1000 / sharers) * (drawn.period / 1000);
  drawn.deadline = random_below(4) ? drawn.period / (1 + random_below(3)) : UINT64_MAX;
  drawn.jitter = random_below(50);
  drawn.lock_times.data[random_below(3)] = random_below(5);
  return drawn;
}

// These sets run from empty to full, and between them get every kind of verdict and of plan.
static void measure_on_random_sets(void) {
  bool has_verdict[headroom_Verdict_repeated_id + 1] = {0};
  bool has_plan[headroom_Plan_refused + 1] = {0};
  for (int n = 0; n < 1000; n++) {
    uint32_t count = n % 40 ? random_below(8) : 40 + random_below(160);
    int scale = random_below(4) ? 0 : 50;  // Huge times need longer divisions.
    headroom_TaskSet_new(random_below(4) ? 1000 : random_below(20), &set);
    for (uint32_t id = 0; id < count; id++) {
      task = random_task(id, count, scale);
      headroom_TaskSet_admit(&set, &task);
    }

    static headroom_Move some_moves[2];
    static uint32_t ids[2];
    for (int at = 0; at < 2; at++) {
      ids[at] = random_below(count + 2);
      some_moves[at] = (headroom_Move){.task = ids[at], .priority = (int32_t)random_below(45)};
    }
    moves = (headroom_MoveSlice){some_moves, random_below(3)};
    pinned = (headroom_U32Slice){ids, random_below(3)};
    task = random_task(random_below(10) ? count : 0, 1, scale);
    changed = random_task(random_below(count + 1), 1, scale);
    measure_every_call();

    has_plan[headroom_TaskSet_plan(&set, &task, 1, 40, pinned).kind] = true;
    has_verdict[headroom_TaskSet_admit_with_moves(&set, &task, moves).kind] = true;
  }
  for (int kind = 0; kind <= headroom_Verdict_repeated_id; kind++) CHECK(has_verdict[kind]);
  for (int kind = 0; kind <= headroom_Plan_refused; kind++) CHECK(has_plan[kind]);
}

int main(void) {
  measure_on_an_empty_set();
  measure_with_a_newcomer_that_is_too_fast();
  measure_on_random_sets();

  int overflows = 0;
  for (const Call *call = calls; call < calls + CALLS; call++) {
    printf("  %-16s took %5zu bytes of %5zu, and can take %5zu\n", call->name, call->most_taken,
           call->allowed, call->bound);
    CHECK(call->most_taken <= call->bound);
    overflows += call->bound > call->allowed;
  }
  CHECK(overflows == 0);
  return 0;
}
