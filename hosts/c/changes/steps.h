// A kernel's side of the four steps under "How to change the set" in README.md. It only does what's
// right. The wrong ways are in mistakes.c.
#ifndef STEPS_H
#define STEPS_H
#include "../kernel.h"

// An admission becomes a MOVE when it's found to move an admitted task. Its spare times then only
// count from its switch.
typedef enum { ADMISSION, MOVE, CHANGE, REMOVAL, KINDS } Kind;

// What a request has to do next. The numbers are README.md's.
typedef enum {
  STEP_1_TAKE_WORK_AWAY,
  STEP_1_WAIT_FOR_OLD_JOBS,
  STEP_1_WAIT_UNTIL_IDLE,
  STEP_2_MAKE_THE_CALL,
  STEP_3_SWITCH_WHILE_IDLE,
  STEP_4_ADD_WORK,
  DONE,
} Step;

typedef struct {
  Kind kind;
  Step step;
  headroom_Task task;  // A removal only needs the id, and a change the id and the two times.
  int64_t earliest_start;
  size_t move_count;
  headroom_Move moves[headroom_max_tasks];
  int64_t began_at, called_at;
  headroom_Verdict verdict;  // From step 2, unless this is a removal.
} Request;

enum { MAX_REQUESTS = 4 };

// The part of a kernel that talks to the library.
typedef struct {
  Kernel kernel;
  headroom_TaskSet set;
  size_t request_count;
  Request requests[MAX_REQUESTS];  // Those that aren't done, oldest first.
} Controller;

// Each of these puts a request at the back of the queue.
void ask_to_admit(Controller *c, headroom_Task task, int64_t earliest_start);
void ask_to_move(Controller *c, headroom_Task task, int64_t earliest_start, headroom_MoveSlice moves);
void ask_to_change(Controller *c, uint32_t id, Times wanted);
void ask_to_remove(Controller *c, uint32_t id);

// Takes a request's next step if that's allowed, and returns what it then has to do. If it has to
// wait, that's the same step again.
Step take_a_step(Controller *c, Request *request);

// Takes a request that's done out of the queue.
void drop_request(Controller *c, size_t at);

// Has the kernel forget each task that's out of the set, and has no job left.
void drop_removed_tasks(Controller *c);

// The rest are pieces of the steps, which mistakes.c puts together wrongly.

const headroom_Task *admitted_task(const Controller *c, uint32_t id);  // NULL if it's nobody's.
bool needs_easing(const headroom_Task *task, const headroom_Task *wanted);
Step take_work_away(Controller *c, Request *request);
void take_priorities(Controller *c);
void take_ceilings(Controller *c);
Step make_the_switch(Controller *c, const Request *request);
void start_the_newcomer(Controller *c, const Request *request, int64_t start);

#endif
