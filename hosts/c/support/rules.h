// Checks a list against the rules, in plain C. The tests and the benchmark share it.
#include <stdio.h>
#include <stdlib.h>
#include <string.h>
#include <time.h>
#include "repaint.h"

#define EXPECT(condition) \
  ((condition) ? (void)0 : (fprintf(stderr, "%s:%d: failed: %s\n", __FILE__, __LINE__, #condition), exit(1)))

typedef struct {
  repaint_Layout layout;
  size_t size;
  uint8_t *before, *after;
} Frames;

static inline uint32_t scramble(uint32_t n) {
  n = (n ^ n >> 16) * 0x7feb352d;
  n = (n ^ n >> 15) * 0x846ca68b;
  return n ^ n >> 16;
}

static inline int64_t below(uint32_t *seed, int64_t limit) { return scramble(++*seed) % limit; }

// Zero half of the time. C leaves the order of operands open, so the two numbers are drawn in turn.
static inline int64_t maybe_below(uint32_t *seed, int64_t limit) {
  int64_t is_drawn = below(seed, 2);
  return is_drawn * below(seed, limit);
}

static inline double now_ms(void) {
  struct timespec time;
  clock_gettime(CLOCK_MONOTONIC, &time);
  return time.tv_sec * 1e3 + time.tv_nsec / 1e6;
}

// Runs a statement `rounds` times, and sets `best` to its shortest time.
#define TIME(best, statement) \
  double best = 1e9; \
  for (int round = 0; round < rounds; round++) { \
    double start = now_ms(); \
    statement; \
    double took = now_ms() - start; \
    if (took < best) best = took; \
  }

static inline uint8_t *copy_of(const uint8_t *bytes, size_t size) {
  uint8_t *copy = malloc(size);
  EXPECT(copy);
  return memcpy(copy, bytes, size);
}

typedef repaint_StepList Planner(const Frames *frames, repaint_Costs costs, uint64_t capacity);

static inline repaint_StepList planned(const Frames *frames, repaint_Costs costs, uint64_t capacity) {
  repaint_Bytes before = {frames->before, frames->size}, after = {frames->after, frames->size};
  repaint_StepListOrProblem plan = repaint_plan(before, after, &frames->layout, &costs, capacity);
  EXPECT(plan.kind == repaint_StepListOrProblem_ok);
  return plan.ok;
}

static inline repaint_StepList planned_with_moves(const Frames *frames, repaint_Costs costs, uint64_t capacity) {
  repaint_Bytes before = {frames->before, frames->size}, after = {frames->after, frames->size};
  repaint_StepListOrProblem plan = repaint_plan_with_moves(before, after, &frames->layout, &costs, capacity);
  EXPECT(plan.kind == repaint_StepListOrProblem_ok);
  return plan.ok;
}

// It also checks that the uploads are whole blocks, but for those at the frame's edge.
static inline repaint_StepList planned_in_blocks(const Frames *frames, repaint_Costs costs, uint64_t capacity,
                                                 int64_t block_size, bool wants_moves) {
  repaint_Bytes before = {frames->before, frames->size}, after = {frames->after, frames->size};
  repaint_StepListOrProblem plan =
      repaint_plan_in_blocks(before, after, &frames->layout, &costs, capacity, block_size, wants_moves);
  EXPECT(plan.kind == repaint_StepListOrProblem_ok);
  for (size_t i = 0; i < plan.ok.size; i++) {
    if (plan.ok.data[i].kind != repaint_Step_upload) continue;
    repaint_Rect area = plan.ok.data[i].upload;
    EXPECT(area.left % block_size == 0 && (area.right % block_size == 0 || area.right == frames->layout.width));
    EXPECT(area.top % block_size == 0 && (area.bottom % block_size == 0 || area.bottom == frames->layout.height));
  }
  return plan.ok;
}

static inline void apply_to(uint8_t *buffer, const Frames *frames, repaint_StepList steps) {
  repaint_NothingOrProblem applied =
      repaint_apply((repaint_MutableBytes){buffer, frames->size}, (repaint_Bytes){frames->after, frames->size},
                    &frames->layout, (repaint_StepSlice){steps.data, steps.size});
  EXPECT(applied.kind == repaint_NothingOrProblem_ok);
}

// An upload reads the pixels that it writes, and a scroll reads the same columns.
static inline repaint_Move as_move(repaint_Step step) {
  if (step.kind == repaint_Step_upload) return (repaint_Move){step.upload, step.upload.left, step.upload.top};
  if (step.kind == repaint_Step_scroll) return (repaint_Move){step.scroll.to, step.scroll.to.left, step.scroll.from_top};
  return step.move;
}

// Adds a list to a running hash, by which two builds' answers can be compared.
static inline uint32_t digested(uint32_t digest, repaint_StepList steps) {
  for (size_t i = 0; i < steps.size; i++) {
    repaint_Move move = as_move(steps.data[i]);
    bool is_upload = steps.data[i].kind == repaint_Step_upload;
    int64_t numbers[] = {move.to.left, move.to.top, move.to.right, move.to.bottom, is_upload ? -1 : move.from_top};
    for (int n = 0; n < 5; n++) digest = scramble(digest + numbers[n]);
    if (steps.data[i].kind == repaint_Step_move) digest = scramble(digest + move.from_left);
  }
  return scramble(digest + 1);
}

static inline int64_t cost_of(repaint_StepList steps, repaint_Costs costs) {
  int64_t cost = 0;
  for (size_t i = 0; i < steps.size; i++) {
    repaint_Rect to = as_move(steps.data[i]).to;
    int64_t pixels = (to.right - to.left) * (to.bottom - to.top);
    cost += steps.data[i].kind == repaint_Step_upload ? costs.per_upload + pixels * costs.per_uploaded_pixel
                                                      : costs.per_scroll + pixels * costs.per_scrolled_pixel;
  }
  return cost;
}

// Returns the list's cost as a share of a full repaint's.
static inline double check_rules(const Frames *frames, repaint_Costs costs, uint64_t capacity,
                                 repaint_StepList steps) {
  repaint_Layout layout = frames->layout;
  EXPECT(steps.size <= capacity);

  int64_t cost = cost_of(steps, costs);
  int64_t full_cost = costs.per_upload + layout.width * layout.height * costs.per_uploaded_pixel;
  EXPECT(cost <= full_cost);

  // The new frame's pixels, with the old buffer's padding.
  uint8_t *wanted = copy_of(frames->before, frames->size);
  for (int64_t y = 0; y < layout.height; y++) {
    memcpy(wanted + y * layout.stride, frames->after + y * layout.stride, layout.width * layout.bytes_per_pixel);
  }
  EXPECT((steps.size == 0) == (memcmp(frames->before, wanted, frames->size) == 0));

  uint8_t *buffer = copy_of(frames->before, frames->size);
  apply_to(buffer, frames, steps);
  EXPECT(memcmp(buffer, wanted, frames->size) == 0);
  free(buffer);
  free(wanted);
  return (double)cost / (double)full_cost;
}
