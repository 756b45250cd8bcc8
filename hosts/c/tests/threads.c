// Plans the same frames on each number of threads, and with helpers, and requires the same lists.
// The argument `moves` asks for moves.
// It counts the library's threads too, so link it with -Wl,--wrap=pthread_create,--wrap=pthread_join.
#define _GNU_SOURCE
#include <pthread.h>
#include <sched.h>
#include <stdatomic.h>
#include "../support/desktop.h"

enum { WIDTH = 1920, HEIGHT = 1080, CAPACITY = 16, FRAME_COUNT = 75, CALLERS = 3 };

static atomic_int started, joined;
static Planner *planner = planned;

int __real_pthread_create(pthread_t *, const pthread_attr_t *, void *(*)(void *), void *);
int __real_pthread_join(pthread_t, void **);

int __wrap_pthread_create(pthread_t *thread, const pthread_attr_t *attributes, void *(*run)(void *), void *argument) {
  int error = __real_pthread_create(thread, attributes, run, argument);
  started += !error;
  return error;
}

int __wrap_pthread_join(pthread_t thread, void **result) {
  joined++;
  return __real_pthread_join(thread, result);
}

static bool has_several_cores(void) {
  cpu_set_t cores;
  EXPECT(sched_getaffinity(0, sizeof cores, &cores) == 0);
  return CPU_COUNT(&cores) > 1;
}

// Returns a hash of the lists. If no threads are kept between calls, it checks how many each one starts.
static uint32_t plan_frames(int most_per_call, bool counts_threads) {
  size_t size = (size_t)WIDTH * HEIGHT * 4;
  Frames frames = {{WIDTH, HEIGHT, 4, WIDTH * 4}, size, calloc(size, 1), calloc(size, 1)};
  EXPECT(frames.before && frames.after);
  Desktop desktop = {.width = WIDTH, .height = HEIGHT, .scale = 1, .pixels = (uint32_t *)frames.after};

  uint32_t digest = 0;
  for (int frame = 0; frame < FRAME_COUNT; frame++) {
    if (change_desktop(&desktop, frame) != UNCHANGED) draw_desktop(&desktop);

    int earlier = started;
    repaint_StepList steps = planner(&frames, repaint_default_costs(), CAPACITY);
    int later = started;
    apply_to(frames.before, &frames, steps);
    if (counts_threads) EXPECT(later - earlier <= most_per_call && started == later && joined == later);

    EXPECT(memcmp(frames.before, frames.after, size) == 0);
    digest = digested(digest, steps);
    repaint_drop_StepList(&steps);
  }

  free(frames.before);
  free(frames.after);
  return digest;
}

static void *plan_with_helpers(void *helpers) {
  repaint_use_helpers(helpers);
  uint32_t digest = plan_frames(0, false);
  repaint_use_helpers(NULL);
  return (void *)(uintptr_t)digest;
}

// The helpers are started once, however many callers and calls there are, and last until they're ended.
static void try_helpers(int most, int caller_count, uint32_t wanted) {
  repaint_Helpers helpers = {.most = most};
  pthread_t callers[CALLERS];
  started = joined = 0;
  for (int n = 0; n < caller_count; n++) {
    EXPECT(__real_pthread_create(&callers[n], NULL, plan_with_helpers, &helpers) == 0);
  }

  for (int n = 0; n < caller_count; n++) {
    void *digest;
    EXPECT(__real_pthread_join(callers[n], &digest) == 0);
    EXPECT((uintptr_t)digest == wanted);
  }

  // Without this, a library that never shared its work would pass.
  EXPECT(started > 0 || !has_several_cores());
  EXPECT(started <= most && joined == 0);
  repaint_end_helpers(&helpers);
  EXPECT(joined == started);
  printf("helpers: %d, callers: %d\n", started, caller_count);
}

int main(int argument_count, char **arguments) {
  if (argument_count > 1 && strcmp(arguments[1], "moves") == 0) planner = planned_with_moves;
  repaint_limit_threads(1);
  uint32_t wanted = plan_frames(0, true);

  // The caller is one of the threads. A call only takes idle cores, so it may start fewer.
  for (int limit = 2; limit <= 4; limit++) {
    repaint_limit_threads(limit);
    EXPECT(plan_frames(limit - 1, true) == wanted);
  }

  repaint_limit_threads(0);
  EXPECT(plan_frames(INT32_MAX, true) == wanted);

  // Helpers are started even if the machine is busy, or has fewer cores.
  try_helpers(1, 1, wanted);
  try_helpers(2, 1, wanted);
  try_helpers(7, 1, wanted);
  try_helpers(3, CALLERS, wanted);
  printf("lists %08x\n", wanted);
}
