// Tests the built library from C: random windows on several threads at once, and bad calls.
// Arguments give the number of windows for each thread, and their largest side. With a third, `moves`,
// areas go sideways too and moves are asked for. With a fourth, `blocks`, each window is planned in blocks
// of some size. It prints a hash of the lists.
#include <pthread.h>
#include "../support/rules.h"

enum { THREADS = 4 };
static int windows_per_thread = 1500, max_side = 260;
static bool wants_moves, has_blocks;

static repaint_Rect any_area(uint32_t *seed, repaint_Layout layout) {
  // Areas reach the window's edges often, as panes do.
  int64_t left = maybe_below(seed, layout.width), top = maybe_below(seed, layout.height);
  int64_t right = layout.width - maybe_below(seed, layout.width - left);
  return (repaint_Rect){left, top, right, layout.height - maybe_below(seed, layout.height - top)};
}

// Draws noise, a flat color, stripes or sparse dots. All but the first match at many shifts.
static void paint(uint32_t *seed, uint8_t *frame, repaint_Layout layout, repaint_Rect area) {
  int64_t style = below(seed, 4), color = below(seed, 3), period = 2 + below(seed, 9);
  for (int64_t y = area.top; y < area.bottom; y++) {
    for (int64_t at = area.left * layout.bytes_per_pixel; at < area.right * layout.bytes_per_pixel; at++) {
      uint8_t *byte = &frame[y * layout.stride + at];
      if (style == 0) *byte = below(seed, 256);
      if (style == 1) *byte = color;
      if (style == 2) *byte = y % period;
      if (style == 3 && below(seed, 40 * period) == 0) *byte ^= 1;
    }
  }
}

static void scroll(uint32_t *seed, Frames *frames) {
  repaint_Layout layout = frames->layout;
  repaint_Rect area = any_area(seed, layout);
  int64_t shift = below(seed, 81) - 40, across = wants_moves && below(seed, 4) ? below(seed, 81) - 40 : 0;
  if (area.left + across < 0) area.left = -across;
  if (area.right + across > layout.width) area.right = layout.width - across;
  for (int64_t y = area.top; y < area.bottom && area.left < area.right; y++) {
    if (y + shift < 0 || y + shift >= layout.height) continue;
    memcpy(frames->after + y * layout.stride + area.left * layout.bytes_per_pixel,
           frames->before + (y + shift) * layout.stride + (area.left + across) * layout.bytes_per_pixel,
           (area.right - area.left) * layout.bytes_per_pixel);
  }
}

static Frames any_frames(uint32_t *seed) {
  repaint_Layout layout = {0};
  layout.width = 1 + below(seed, max_side);
  layout.height = 1 + below(seed, max_side);
  layout.bytes_per_pixel = 1 + below(seed, 4);
  int64_t row_size = layout.width * layout.bytes_per_pixel;
  layout.stride = row_size + maybe_below(seed, 20);

  Frames frames = {.layout = layout, .size = (layout.height - 1) * layout.stride + row_size};
  frames.before = calloc(frames.size, 1);
  for (int n = 0; n < 4; n++) paint(seed, frames.before, layout, any_area(seed, layout));
  frames.after = copy_of(frames.before, frames.size);
  for (int64_t y = 1; y < layout.height; y++) {
    memset(frames.after + (y - 1) * layout.stride + row_size, 0xee, layout.stride - row_size);
  }

  for (int64_t n = below(seed, 6); n > 0; n--) {
    if (below(seed, 4)) scroll(seed, &frames);
    else paint(seed, frames.after, layout, any_area(seed, layout));
  }
  return frames;
}

static bool has_move(repaint_StepList steps) {
  for (size_t i = 0; i < steps.size; i++) {
    if (steps.data[i].kind == repaint_Step_move) return true;
  }
  return false;
}

// Whether any pixel changed from this column and this row on.
static bool differs_from(const Frames *frames, int64_t left, int64_t top) {
  repaint_Layout layout = frames->layout;
  for (int64_t y = top; y < layout.height; y++) {
    size_t at = y * layout.stride + left * layout.bytes_per_pixel;
    if (memcmp(frames->before + at, frames->after + at, (layout.width - left) * layout.bytes_per_pixel)) return true;
  }
  return false;
}

// An upload may be cut short by the frame's edge only if something changed beyond the last whole block.
static void check_edges(const Frames *frames, int64_t block_size, repaint_StepList steps) {
  for (size_t i = 0; i < steps.size; i++) {
    if (steps.data[i].kind != repaint_Step_upload) continue;
    int64_t right = steps.data[i].upload.right, bottom = steps.data[i].upload.bottom;
    EXPECT(right % block_size == 0 || differs_from(frames, right - right % block_size, 0));
    EXPECT(bottom % block_size == 0 || differs_from(frames, 0, bottom - bottom % block_size));
  }
}

// Asking for moves has to give a cheaper list that has one, or else the list that's given without asking.
static repaint_StepList asked_again(const Frames *frames, repaint_Costs costs, uint64_t capacity, int64_t block_size,
                                    repaint_StepList unasked) {
  repaint_StepList steps = has_blocks ? planned_in_blocks(frames, costs, capacity, block_size, true)
                                      : planned_with_moves(frames, costs, capacity);
  check_rules(frames, costs, capacity, steps);
  EXPECT(has_move(steps) ? cost_of(steps, costs) < cost_of(unasked, costs) : digested(0, steps) == digested(0, unasked));
  repaint_drop_StepList(&unasked);
  return steps;
}

static void *try_random_windows(void *first_seed) {
  static const uint32_t step_prices[] = {0, 50, 2000, 40960, UINT32_MAX}, pixel_prices[] = {10, 10, 1, 0, UINT32_MAX};
  static const uint64_t capacities[] = {1, 2, 3, 5, 16, 100, UINT64_MAX};
  static const int64_t block_sizes[] = {2, 7, 10, 16, 16, 32, 48, 160, INT32_MAX};
  uint32_t seed = (uintptr_t)first_seed, digest = 0;
  int copied = 0;
  for (int n = 0; n < windows_per_thread; n++) {
    Frames frames = any_frames(&seed);
    repaint_Costs costs;
    costs.per_upload = step_prices[below(&seed, 5)];
    costs.per_uploaded_pixel = pixel_prices[below(&seed, 5)];
    costs.per_scroll = step_prices[below(&seed, 5)];
    costs.per_scrolled_pixel = pixel_prices[2 + below(&seed, 3)];
    uint64_t capacity = capacities[below(&seed, 7)];
    int64_t block_size = has_blocks ? block_sizes[below(&seed, 9)] : 1;

    repaint_StepList steps = has_blocks ? planned_in_blocks(&frames, costs, capacity, block_size, false)
                                        : planned(&frames, costs, capacity);
    check_rules(&frames, costs, capacity, steps);
    EXPECT(!has_move(steps));
    if (wants_moves) steps = asked_again(&frames, costs, capacity, block_size, steps);
    check_edges(&frames, block_size, steps);
    digest = digested(digest, steps);
    copied += wants_moves ? has_move(steps) : steps.size > 0 && steps.data[0].kind == repaint_Step_scroll;
    repaint_drop_StepList(&steps);
    free(frames.before);
    free(frames.after);
  }

  EXPECT(copied > windows_per_thread / 20);  // Uploads alone would keep every rule.
  return (void *)(uintptr_t)digest;
}

static bool apply_stops(repaint_MutableBytes buffer, repaint_Bytes after, repaint_Layout layout, repaint_Step step) {
  return repaint_TRY(NULL, repaint_apply(buffer, after, &layout, (repaint_StepSlice){&step, 1})) == repaint_PANICKED;
}

static void try_bad_calls(void) {
  uint8_t old_pixels[4] = {0}, new_pixels[4] = {1, 2, 3, 4};
  repaint_Bytes before = {old_pixels, 4}, after = {new_pixels, 4};
  repaint_Layout layout = {.width = 2, .height = 2, .bytes_per_pixel = 1, .stride = 2};
  repaint_Costs costs = repaint_default_costs();

  repaint_StepListOrProblem plan = repaint_plan(before, after, &layout, &costs, 0);
  EXPECT(plan.kind == repaint_StepListOrProblem_failed && plan.failed == repaint_Problem_no_capacity);

  repaint_Layout largest = {INT32_MAX, INT32_MAX, 1, INT32_MAX};
  plan = repaint_plan(before, after, &largest, &costs, 1);
  EXPECT(plan.kind == repaint_StepListOrProblem_failed && plan.failed == repaint_Problem_buffer_too_small);

  // A minimized window may have no buffer at all.
  repaint_Layout minimized = {.bytes_per_pixel = 4};
  plan = repaint_plan((repaint_Bytes){NULL, 0}, (repaint_Bytes){NULL, 0}, &minimized, &costs, 0);
  EXPECT(plan.kind == repaint_StepListOrProblem_ok && plan.ok.size == 0);
  repaint_drop_StepList(&plan.ok);

  repaint_MutableBytes buffer = {old_pixels, 4};
  repaint_Step step = {.kind = repaint_Step_upload, .upload = {0, 0, 3, 1}};
  repaint_StepSlice steps = {&step, 1};
  repaint_NothingOrProblem applied = repaint_apply(buffer, after, &layout, steps);
  EXPECT(applied.kind == repaint_NothingOrProblem_failed && applied.failed == repaint_Problem_step_outside_frame);

  // Overlapping buffers and a step of no known kind stop the call before it begins.
  EXPECT(apply_stops(buffer, before, layout, step));
  step.kind = 3;
  EXPECT(apply_stops(buffer, after, layout, step));
  EXPECT(memcmp(old_pixels, "\0\0\0\0", 4) == 0);
}

int main(int argument_count, char **arguments) {
  if (argument_count > 1) windows_per_thread = atoi(arguments[1]);
  if (argument_count > 2) max_side = atoi(arguments[2]);
  wants_moves = argument_count > 3 && strcmp(arguments[3], "moves") == 0;
  has_blocks = argument_count > 4 && strcmp(arguments[4], "blocks") == 0;
  try_bad_calls();

  pthread_t threads[THREADS];
  for (uintptr_t i = 0; i < THREADS; i++) {
    EXPECT(pthread_create(&threads[i], NULL, try_random_windows, (void *)(i << 30)) == 0);
  }

  uint32_t digest = 0;
  for (int i = 0; i < THREADS; i++) {
    void *its_digest;
    pthread_join(threads[i], &its_digest);
    digest = scramble(digest + (uintptr_t)its_digest);
  }
  printf("lists %08x\n", digest);
}
