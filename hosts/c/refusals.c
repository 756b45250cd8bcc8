// Tests that the built library refuses what doesn't fit the window. The calls are made outside
// repaint_TRY, so one that stops aborts this program, as it would an application.
#include "rules.h"

// How a call ended: with a repaint_Problem, or with this.
enum { OK = -1 };

static repaint_Step upload(int64_t left, int64_t top, int64_t right, int64_t bottom) {
  return (repaint_Step){.kind = repaint_Step_upload, .upload = {left, top, right, bottom}};
}

static repaint_Step copy(int64_t left, int64_t top, int64_t right, int64_t bottom, int64_t from_top) {
  return (repaint_Step){.kind = repaint_Step_scroll, .scroll = {{left, top, right, bottom}, from_top}};
}

#define STEPS(...) \
  (repaint_StepSlice){(repaint_Step[]){__VA_ARGS__}, sizeof (repaint_Step[]){__VA_ARGS__} / sizeof(repaint_Step)}

static int applying(repaint_MutableBytes buffer, repaint_Bytes after, repaint_Layout layout, repaint_StepSlice steps) {
  repaint_NothingOrProblem applied = repaint_apply(buffer, after, &layout, steps);
  return applied.kind == repaint_NothingOrProblem_ok ? OK : applied.failed;
}

// Sets `steps` to the list, which is empty if the call was refused.
static int planning(repaint_Bytes before, repaint_Bytes after, repaint_Layout layout, uint64_t capacity,
                    repaint_StepList *steps) {
  repaint_Costs costs = repaint_default_costs();
  repaint_StepListOrProblem plan = repaint_plan(before, after, &layout, &costs, capacity);
  *steps = plan.kind == repaint_StepListOrProblem_ok ? plan.ok : (repaint_StepList){0};
  return plan.kind == repaint_StepListOrProblem_ok ? OK : plan.failed;
}

static const repaint_Layout small = {.width = 4, .height = 3, .bytes_per_pixel = 1, .stride = 4};
static const uint8_t old_pixels[12] = {1, 2, 3, 4, 5, 6, 7, 8, 9, 10, 11, 12};
static const uint8_t new_pixels[12] = {21, 22, 23, 24, 25, 26, 27, 28, 29, 30, 31, 32};
static const repaint_Bytes old_frame = {old_pixels, 12}, new_frame = {new_pixels, 12};

// Whether applying the list to the first `size` of the old pixels ends in that way, and leaves `wanted`.
static bool gives(repaint_Layout layout, size_t size, repaint_StepSlice steps, int ending, const uint8_t *wanted) {
  uint8_t buffer[12];
  memcpy(buffer, old_pixels, 12);
  return applying((repaint_MutableBytes){buffer, size}, new_frame, layout, steps) == ending &&
         memcmp(buffer, wanted, 12) == 0;
}

static bool is_outside(repaint_StepSlice steps) {
  return gives(small, 12, steps, repaint_Problem_step_outside_frame, old_pixels);
}

static void try_steps_outside(void) {
  EXPECT(is_outside(STEPS(upload(1, 0, 5, 1))));
  EXPECT(is_outside(STEPS(upload(0, 0, 2, 1), upload(-1, 0, 2, 1))));
  EXPECT(is_outside(STEPS(upload(0, 0, 2, 1), upload(3, 0, 1, 1))));
  EXPECT(is_outside(STEPS(upload(0, 0, 2, 1), copy(0, 0, 4, 2, -1))));
  EXPECT(is_outside(STEPS(upload(INT64_MIN, 0, INT64_MAX, 1))));
  EXPECT(is_outside(STEPS(upload(0, 0, 4294967298, 1))));
  EXPECT(is_outside(STEPS(copy(0, 0, 4, 2, INT64_MAX))));
}

static void try_empty_steps(void) {
  static const uint8_t wanted[12] = {21, 22, 3, 4, 5, 6, 7, 8, 9, 10, 11, 12};
  EXPECT(gives(small, 12, STEPS(upload(4, 0, 4, 3), copy(0, 3, 4, 3, 3), upload(0, 0, 2, 1)), OK, wanted));
  EXPECT(is_outside(STEPS(upload(5, 0, 5, 3))));
  EXPECT(is_outside(STEPS(copy(1, 0, 1, 2, 2))));
  EXPECT(gives(small, 12, STEPS(copy(1, 0, 1, 2, 1)), OK, old_pixels));
}

static void try_layouts(void) {
  static const repaint_Layout bad[] = {{4, 3, 1, -4}, {4, -3, 1, 4}, {-4, 3, -1, 4}, {4, 1, 1, 2147483648}};
  repaint_StepList steps;
  for (size_t i = 0; i < sizeof bad / sizeof *bad; i++) {
    EXPECT(planning(old_frame, new_frame, bad[i], 16, &steps) == repaint_Problem_bad_layout);
    EXPECT(gives(bad[i], 12, STEPS(upload(0, 0, 2, 1)), repaint_Problem_bad_layout, old_pixels));
  }

  EXPECT(planning(old_frame, new_frame, (repaint_Layout){4, 1, 1, 2147483647}, 16, &steps) == OK);
  EXPECT(steps.size == 1 && steps.data[0].kind == repaint_Step_upload);
  EXPECT(memcmp(&steps.data[0].upload, &(repaint_Rect){0, 0, 4, 1}, sizeof(repaint_Rect)) == 0);
  repaint_drop_StepList(&steps);
}

static void try_several_mistakes(void) {
  repaint_Layout bottom_up = {4, 3, 1, -4};
  EXPECT(gives(small, 11, STEPS(upload(-1, 0, 2, 1)), repaint_Problem_buffer_too_small, old_pixels));
  EXPECT(gives(bottom_up, 11, STEPS(upload(-1, 0, 2, 1)), repaint_Problem_bad_layout, old_pixels));
}

static void try_minimized_window(void) {
  repaint_Layout layout = {.width = 0, .height = 3, .bytes_per_pixel = 4, .stride = 0};
  repaint_Bytes no_frame = {NULL, 0};
  repaint_MutableBytes no_buffer = {NULL, 0};
  repaint_StepList steps;
  EXPECT(planning(no_frame, no_frame, layout, 16, &steps) == OK && steps.size == 0);
  repaint_drop_StepList(&steps);
  EXPECT(applying(no_buffer, no_frame, layout, STEPS(upload(0, 0, 0, 3))) == OK);

  layout.height = -1;
  EXPECT(planning(no_frame, no_frame, layout, 16, &steps) == repaint_Problem_bad_layout);
  EXPECT(applying(no_buffer, no_frame, layout, STEPS(upload(0, 0, 0, 3))) == repaint_Problem_bad_layout);
}

int main(void) {
  try_steps_outside();
  try_empty_steps();
  try_layouts();
  try_several_mistakes();
  try_minimized_window();
}
