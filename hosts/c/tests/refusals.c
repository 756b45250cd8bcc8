// Tests that the built library refuses what doesn't fit the window. The calls are made outside
// repaint_TRY, so one that stops aborts this program, as it would an application.
#include "../support/rules.h"

// How a call ended: with a repaint_Problem, or with this.
enum { OK = -1 };

static repaint_Step upload(int64_t left, int64_t top, int64_t right, int64_t bottom) {
  return (repaint_Step){.kind = repaint_Step_upload, .upload = {left, top, right, bottom}};
}

static repaint_Step copy(int64_t left, int64_t top, int64_t right, int64_t bottom, int64_t from_top) {
  return (repaint_Step){.kind = repaint_Step_scroll, .scroll = {{left, top, right, bottom}, from_top}};
}

static repaint_Step move(int64_t left, int64_t top, int64_t right, int64_t bottom, int64_t from_left, int64_t from_top) {
  return (repaint_Step){.kind = repaint_Step_move, .move = {{left, top, right, bottom}, from_left, from_top}};
}

#define STEPS(...) \
  (repaint_StepSlice){(repaint_Step[]){__VA_ARGS__}, sizeof (repaint_Step[]){__VA_ARGS__} / sizeof(repaint_Step)}

static int applying(repaint_MutableBytes buffer, repaint_Bytes after, repaint_Layout layout, repaint_StepSlice steps) {
  repaint_NothingOrProblem applied = repaint_apply(buffer, after, &layout, steps);
  return applied.kind == repaint_NothingOrProblem_ok ? OK : applied.failed;
}

// Sets `steps` to the list, which is empty if the call was refused. Asking for moves has to end the same way.
static int planning(repaint_Bytes before, repaint_Bytes after, repaint_Layout layout, uint64_t capacity,
                    repaint_StepList *steps) {
  repaint_Costs costs = repaint_default_costs();
  repaint_StepListOrProblem plan = repaint_plan(before, after, &layout, &costs, capacity);
  repaint_StepListOrProblem asked = repaint_plan_with_moves(before, after, &layout, &costs, capacity);
  EXPECT(asked.kind == plan.kind && (asked.kind == repaint_StepListOrProblem_ok || asked.failed == plan.failed));
  if (asked.kind == repaint_StepListOrProblem_ok) repaint_drop_StepList(&asked.ok);
  *steps = plan.kind == repaint_StepListOrProblem_ok ? plan.ok : (repaint_StepList){0};
  return plan.kind == repaint_StepListOrProblem_ok ? OK : plan.failed;
}

static const repaint_Layout small = {.width = 4, .height = 3, .bytes_per_pixel = 1, .stride = 4};
static const uint8_t old_pixels[12] = {1, 2, 3, 4, 5, 6, 7, 8, 9, 10, 11, 12};
static const uint8_t new_pixels[12] = {21, 22, 23, 24, 25, 26, 27, 28, 29, 30, 31, 32};
static const repaint_Bytes old_frame = {old_pixels, 12}, new_frame = {new_pixels, 12};

// Whether applying the list to the first `size` of the old pixels ends in that way, and leaves `wanted`.
static bool gives(repaint_Layout layout, size_t size, repaint_StepSlice steps, int ending, const uint8_t *wanted) {
  uint8_t buffer[12];
  memcpy(buffer, old_pixels, 12);
  return applying((repaint_MutableBytes){buffer, size}, new_frame, layout, steps) == ending &&
         memcmp(buffer, wanted, 12) == 0;
}

static bool is_outside(repaint_StepSlice steps) {
  return gives(small, 12, steps, repaint_Problem_step_outside_frame, old_pixels);
}

static void try_steps_outside(void) {
  EXPECT(is_outside(STEPS(upload(1, 0, 5, 1))));
  EXPECT(is_outside(STEPS(upload(0, 0, 2, 1), upload(-1, 0, 2, 1))));
  EXPECT(is_outside(STEPS(upload(0, 0, 2, 1), upload(3, 0, 1, 1))));
  EXPECT(is_outside(STEPS(upload(0, 0, 2, 1), copy(0, 0, 4, 2, -1))));
  EXPECT(is_outside(STEPS(upload(INT64_MIN, 0, INT64_MAX, 1))));
  EXPECT(is_outside(STEPS(upload(0, 0, 4294967298, 1))));
  EXPECT(is_outside(STEPS(copy(0, 0, 4, 2, INT64_MAX))));
  EXPECT(is_outside(STEPS(upload(0, 0, 2, 1), move(0, 0, 3, 3, 2, 0))));
  EXPECT(is_outside(STEPS(upload(0, 0, 2, 1), move(0, 0, 3, 3, INT64_MAX, 0))));
}

static void try_empty_steps(void) {
  static const uint8_t wanted[12] = {21, 22, 3, 4, 5, 6, 7, 8, 9, 10, 11, 12};
  EXPECT(gives(small, 12, STEPS(upload(4, 0, 4, 3), copy(0, 3, 4, 3, 3), upload(0, 0, 2, 1)), OK, wanted));
  EXPECT(is_outside(STEPS(upload(5, 0, 5, 3))));
  EXPECT(is_outside(STEPS(copy(1, 0, 1, 2, 2))));
  EXPECT(gives(small, 12, STEPS(copy(1, 0, 1, 2, 1)), OK, old_pixels));
  EXPECT(gives(small, 12, STEPS(move(4, 0, 4, 3, 4, 0)), OK, old_pixels));
  EXPECT(is_outside(STEPS(move(4, 0, 4, 3, 5, 0))));
}

static void try_layouts(void) {
  static const repaint_Layout bad[] = {{4, 3, 1, -4}, {4, -3, 1, 4}, {-4, 3, -1, 4}, {4, 1, 1, 2147483648}};
  repaint_StepList steps;
  for (size_t i = 0; i < sizeof bad / sizeof *bad; i++) {
    EXPECT(planning(old_frame, new_frame, bad[i], 16, &steps) == repaint_Problem_bad_layout);
    EXPECT(gives(bad[i], 12, STEPS(upload(0, 0, 2, 1)), repaint_Problem_bad_layout, old_pixels));
  }

  EXPECT(planning(old_frame, new_frame, (repaint_Layout){4, 1, 1, 2147483647}, 16, &steps) == OK);
  EXPECT(steps.size == 1 && steps.data[0].kind == repaint_Step_upload);
  EXPECT(memcmp(&steps.data[0].upload, &(repaint_Rect){0, 0, 4, 1}, sizeof(repaint_Rect)) == 0);
  repaint_drop_StepList(&steps);
}

static void try_several_mistakes(void) {
  repaint_Layout bottom_up = {4, 3, 1, -4};
  EXPECT(gives(small, 11, STEPS(upload(-1, 0, 2, 1)), repaint_Problem_buffer_too_small, old_pixels));
  EXPECT(gives(bottom_up, 11, STEPS(upload(-1, 0, 2, 1)), repaint_Problem_bad_layout, old_pixels));
}

static void try_minimized_window(void) {
  repaint_Layout layout = {.width = 0, .height = 3, .bytes_per_pixel = 4, .stride = 0};
  repaint_Bytes no_frame = {NULL, 0};
  repaint_MutableBytes no_buffer = {NULL, 0};
  repaint_StepList steps;
  EXPECT(planning(no_frame, no_frame, layout, 16, &steps) == OK && steps.size == 0);
  repaint_drop_StepList(&steps);
  EXPECT(applying(no_buffer, no_frame, layout, STEPS(upload(0, 0, 0, 3))) == OK);

  layout.height = -1;
  EXPECT(planning(no_frame, no_frame, layout, 16, &steps) == repaint_Problem_bad_layout);
  EXPECT(applying(no_buffer, no_frame, layout, STEPS(upload(0, 0, 0, 3))) == repaint_Problem_bad_layout);
}

// Passes a bottom-up bitmap as README.md says to, and carries out the list on the picture from its top.
static void try_bottom_up_bitmap(void) {
  enum { WIDTH = 256, HEIGHT = 200, TITLE = 20, SHIFT = 7 };
  static uint8_t shown[HEIGHT][WIDTH], drawn[HEIGHT][WIDTH], before[HEIGHT][WIDTH], after[HEIGHT][WIDTH];
  for (int y = 0; y < HEIGHT; y++) {
    for (int x = 0; x < WIDTH; x++) {
      before[HEIGHT - 1 - y][x] = shown[y][x] = scramble(y * WIDTH + x);
      after[HEIGHT - 1 - y][x] = drawn[y][x] = scramble((y < TITLE ? y : y + SHIFT) * WIDTH + x);
    }
  }

  repaint_StepList steps;
  EXPECT(planning((repaint_Bytes){(uint8_t *)before, sizeof before}, (repaint_Bytes){(uint8_t *)after, sizeof after},
                  (repaint_Layout){WIDTH, HEIGHT, 1, WIDTH}, 16, &steps) == OK);
  EXPECT(steps.size == 2 && steps.data[0].kind == repaint_Step_scroll && steps.data[1].kind == repaint_Step_upload);

  repaint_Rect to = steps.data[0].scroll.to, area = steps.data[1].upload;
  EXPECT(to.right - to.left == WIDTH && area.right - area.left == WIDTH);
  int64_t from_top = HEIGHT - steps.data[0].scroll.from_top - (to.bottom - to.top);
  memmove(shown + HEIGHT - to.bottom, shown + from_top, (to.bottom - to.top) * WIDTH);
  memcpy(shown + HEIGHT - area.bottom, drawn + HEIGHT - area.bottom, (area.bottom - area.top) * WIDTH);
  EXPECT(memcmp(shown, drawn, sizeof shown) == 0);
  repaint_drop_StepList(&steps);
}

// The same for a move, whose columns need no turning.
static void try_bottom_up_move(void) {
  enum { WIDTH = 400, HEIGHT = 300, TITLE = 20, ACROSS = 5, DOWN = 7 };
  static uint8_t shown[HEIGHT][WIDTH], drawn[HEIGHT][WIDTH], before[HEIGHT][WIDTH], after[HEIGHT][WIDTH];
  for (int y = 0; y < HEIGHT; y++) {
    for (int x = 0; x < WIDTH; x++) {
      before[HEIGHT - 1 - y][x] = shown[y][x] = scramble(y * 1000 + x);
      after[HEIGHT - 1 - y][x] = drawn[y][x] = scramble(y * 1000 + x + (y < TITLE ? 0 : DOWN * 1000 + ACROSS));
    }
  }

  Frames frames = {{WIDTH, HEIGHT, 1, WIDTH}, sizeof before, (uint8_t *)before, (uint8_t *)after};
  repaint_StepList steps = planned_with_moves(&frames, repaint_default_costs(), 16);
  EXPECT(steps.size > 0 && steps.data[0].kind == repaint_Step_move);
  for (size_t i = 0; i < steps.size; i++) {
    static uint8_t source[HEIGHT][WIDTH];
    memcpy(source, steps.data[i].kind == repaint_Step_upload ? drawn : shown, sizeof source);
    repaint_Move step = as_move(steps.data[i]);
    int64_t rows = step.to.bottom - step.to.top, top = HEIGHT - step.to.bottom, from_top = HEIGHT - step.from_top - rows;
    for (int64_t row = 0; row < rows; row++) {
      memcpy(&shown[top + row][step.to.left], &source[from_top + row][step.from_left], step.to.right - step.to.left);
    }
  }

  EXPECT(memcmp(shown, drawn, sizeof shown) == 0);
  repaint_drop_StepList(&steps);
}

// What follows says in plain C how any call has to end. Its sums have 128 bits, so none overflows.

static bool is_size(int64_t number) { return 0 <= number && number <= INT32_MAX; }

static int frame_problem(repaint_Layout layout, size_t buffer_size) {
  __int128 row_size = (__int128)layout.width * layout.bytes_per_pixel;
  if (!is_size(layout.width) || !is_size(layout.height) || !is_size(layout.bytes_per_pixel) ||
      !is_size(layout.stride) || layout.bytes_per_pixel == 0 || row_size > layout.stride) {
    return repaint_Problem_bad_layout;
  }

  bool has_pixels = layout.width > 0 && layout.height > 0;
  bool is_short = has_pixels && (__int128)(layout.height - 1) * layout.stride + row_size > buffer_size;
  return is_short ? repaint_Problem_buffer_too_small : OK;
}

static bool fits(repaint_Step step, repaint_Layout layout) {
  repaint_Rect to = as_move(step).to;
  int64_t from_left = as_move(step).from_left, from_top = as_move(step).from_top;
  return 0 <= to.left && to.left <= to.right && to.right <= layout.width &&
         0 <= to.top && to.top <= to.bottom && to.bottom <= layout.height &&
         0 <= from_left && from_left <= layout.width - ((__int128)to.right - to.left) &&
         0 <= from_top && from_top <= layout.height - ((__int128)to.bottom - to.top);
}

static bool is_empty(repaint_Step step) {
  repaint_Rect to = as_move(step).to;
  return to.left == to.right || to.top == to.bottom;
}

enum { ROOM = 128 };  // Each drawn buffer lies in so many bytes, which are all compared.

static void carry_out(uint8_t *buffer, const uint8_t *after, repaint_Layout layout, repaint_Step step) {
  if (is_empty(step)) return;

  uint8_t source[ROOM];
  memcpy(source, step.kind == repaint_Step_upload ? after : buffer, ROOM);
  repaint_Rect to = as_move(step).to;
  int64_t across = (as_move(step).from_left - to.left) * layout.bytes_per_pixel;
  for (int64_t y = to.top; y < to.bottom; y++) {
    for (int64_t at = to.left * layout.bytes_per_pixel; at < to.right * layout.bytes_per_pixel; at++) {
      buffer[y * layout.stride + at] = source[(y - to.top + as_move(step).from_top) * layout.stride + at + across];
    }
  }
}

// Usually from `low` to `high`. Otherwise it's near one of those, or near where 32 or 64 bits wrap.
static int64_t any_number(uint32_t *seed, int64_t low, int64_t high) {
  if (below(seed, 12)) return low + below(seed, high - low + 1);

  int64_t edges[] = {low, high, 0, INT32_MAX, INT32_MIN, (int64_t)1 << 32, (int64_t)1 << 62, INT64_MAX, INT64_MIN};
  uint64_t edge = edges[below(seed, sizeof edges / sizeof *edges)];
  return (int64_t)(edge + below(seed, 5) - 2);
}

static repaint_Step any_step(uint32_t *seed, int64_t width, int64_t height) {
  int64_t x = below(seed, width + 1), y = below(seed, height + 1);
  int64_t left = any_number(seed, 0, x), top = any_number(seed, 0, y);
  int64_t right = any_number(seed, x, width), bottom = any_number(seed, y, height);
  int64_t kind = below(seed, 3), from_left = any_number(seed, 0, x), from_top = any_number(seed, 0, y);
  if (kind == 0) return upload(left, top, right, bottom);
  return kind == 1 ? copy(left, top, right, bottom, from_top) : move(left, top, right, bottom, from_left, from_top);
}

// How planning in blocks ends.
static int planning_in_blocks(repaint_Bytes before, repaint_Bytes after, repaint_Layout layout, uint64_t capacity,
                              int64_t block_size, bool wants_moves) {
  repaint_Costs costs = repaint_default_costs();
  repaint_StepListOrProblem plan = repaint_plan_in_blocks(before, after, &layout, &costs, capacity, block_size, wants_moves);
  if (plan.kind != repaint_StepListOrProblem_ok) return plan.failed;

  for (size_t i = 0; i < plan.ok.size; i++) EXPECT(fits(plan.ok.data[i], layout) && !is_empty(plan.ok.data[i]));
  repaint_drop_StepList(&plan.ok);
  return OK;
}

// Plans and applies in a small window, with some of the numbers gone wrong. Returns how applying ended.
static int try_any_numbers(uint32_t *seed) {
  int64_t width = below(seed, 6), height = below(seed, 6), pixel_size = 1 + below(seed, 4);
  repaint_Layout layout;
  layout.width = any_number(seed, width, width);
  layout.height = any_number(seed, height, height);
  layout.bytes_per_pixel = any_number(seed, pixel_size, pixel_size);
  layout.stride = any_number(seed, width * pixel_size, width * pixel_size + 3);

  uint8_t buffer[ROOM], drawn[ROOM], wanted[ROOM];
  for (int i = 0; i < ROOM; i++) buffer[i] = wanted[i] = i, drawn[i] = ~i;
  size_t old_size = ROOM - maybe_below(seed, ROOM + 1), new_size = ROOM - maybe_below(seed, ROOM + 1);
  repaint_Bytes before = {buffer, old_size}, after = {drawn, new_size};
  int ending = frame_problem(layout, old_size < new_size ? old_size : new_size);

  repaint_StepList plan;
  uint64_t capacity = below(seed, 3);
  bool lacks_capacity = ending == OK && capacity == 0 && layout.width > 0 && layout.height > 0;
  int plan_ending = lacks_capacity ? repaint_Problem_no_capacity : ending;
  EXPECT(planning(before, after, layout, capacity, &plan) == plan_ending);
  for (size_t i = 0; i < plan.size; i++) EXPECT(fits(plan.data[i], layout) && !is_empty(plan.data[i]));
  repaint_drop_StepList(&plan);

  int64_t block_size = any_number(seed, 1, 7);
  if (block_size < 1 || block_size > INT32_MAX) plan_ending = repaint_Problem_bad_layout;
  EXPECT(planning_in_blocks(before, after, layout, capacity, block_size, below(seed, 2)) == plan_ending);

  repaint_Step steps[3];
  size_t count = below(seed, 4);
  for (size_t i = 0; i < count; i++) {
    steps[i] = any_step(seed, width, height);
    if (ending == OK && !fits(steps[i], layout)) ending = repaint_Problem_step_outside_frame;
  }

  for (size_t i = 0; ending == OK && i < count; i++) carry_out(wanted, drawn, layout, steps[i]);
  EXPECT(applying((repaint_MutableBytes){buffer, old_size}, after, layout, (repaint_StepSlice){steps, count}) == ending);
  EXPECT(memcmp(buffer, wanted, ROOM) == 0);
  return ending;
}

static void try_many_calls(void) {
  enum { CALLS = 1000000 };
  uint32_t seed = 0;
  int successes = 0, refusals[4] = {0};
  for (int n = 0; n < CALLS; n++) {
    int ending = try_any_numbers(&seed);
    if (ending == OK) successes++;
    else refusals[ending]++;
  }

  // Each way to end has to be common, or the others would hide it.
  EXPECT(successes > CALLS / 20 && refusals[repaint_Problem_bad_layout] > CALLS / 20);
  EXPECT(refusals[repaint_Problem_buffer_too_small] > CALLS / 20);
  EXPECT(refusals[repaint_Problem_step_outside_frame] > CALLS / 20);
}

int main(void) {
  try_many_calls();
  try_steps_outside();
  try_empty_steps();
  try_layouts();
  try_several_mistakes();
  try_minimized_window();
  try_bottom_up_bitmap();
  try_bottom_up_move();
}
