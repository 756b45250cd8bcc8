// Plans and applies successive frames of a desktop window, at 4K and then at 1080p, and times the two
// calls. An argument gives the number of frames at each size, and a second one, `moves`, asks for moves.
// A third gives a block size, and then the second may be `no-moves`. The last line is a hash of all the lists.
#include "../support/desktop.h"

enum { CAPACITY = 16 };
static const char *const names[CHANGE_COUNT] = {
  "unchanged", "caret, typing or status", "one pane scrolls", "two panes scroll",
  "another page", "a pane moves sideways", "a dialog is dragged", "a video plays",
};

static uint32_t digest;
static Planner *planner = planned;
static int64_t block_size;
static bool wants_moves;

static repaint_StepList planned_in_given_blocks(const Frames *frames, repaint_Costs costs, uint64_t capacity) {
  return planned_in_blocks(frames, costs, capacity, block_size, wants_moves);
}

// Returns the time that the library took.
static double run(int width, int height, int frame_count) {
  size_t size = (size_t)width * height * 4;
  Frames frames = {{width, height, 4, width * 4}, size, malloc(size), malloc(size)};
  EXPECT(frames.before && frames.after);
  memset(frames.before, 0xff, size);
  Desktop desktop = {.width = width, .height = height, .scale = height / 1080, .pixels = (uint32_t *)frames.after};

  struct { int count; double plan_ms, apply_ms; } totals[CHANGE_COUNT] = {0};
  for (int frame = 0; frame < frame_count; frame++) {
    Change change = change_desktop(&desktop, frame);
    if (change != UNCHANGED) draw_desktop(&desktop);

    double start = now_ms();
    repaint_StepList steps = planner(&frames, repaint_default_costs(), CAPACITY);
    double middle = now_ms();
    apply_to(frames.before, &frames, steps);
    totals[change].apply_ms += now_ms() - middle;
    totals[change].plan_ms += middle - start;
    totals[change].count++;

    EXPECT(steps.size <= CAPACITY && memcmp(frames.before, frames.after, size) == 0);
    digest = digested(digest, steps);
    repaint_drop_StepList(&steps);
  }

  double total_ms = 0;
  printf("%4dx%-19d %6s %8s %8s\n", width, height, "frames", "plan ms", "apply ms");
  for (Change change = 0; change < CHANGE_COUNT; change++) {
    int count = totals[change].count;
    if (count == 0) continue;
    printf("%-24s %6d %8.2f %8.2f\n", names[change], count, totals[change].plan_ms / count,
           totals[change].apply_ms / count);
    total_ms += totals[change].plan_ms + totals[change].apply_ms;
  }
  free(frames.before);
  free(frames.after);
  return total_ms;
}

int main(int argument_count, char **arguments) {
  int frame_count = argument_count > 1 ? atoi(arguments[1]) : 600;
  wants_moves = argument_count > 2 && strcmp(arguments[2], "moves") == 0;
  if (wants_moves) planner = planned_with_moves;
  if (argument_count > 3) block_size = atoi(arguments[3]), planner = planned_in_given_blocks;
  double large_ms = run(3840, 2160, frame_count), small_ms = run(1920, 1080, frame_count);
  printf("%.0f ms in all: %.0f at 4K and %.0f at 1080p\n", large_ms + small_ms, large_ms, small_ms);
  printf("lists %08x\n", digest);
}
