// Times planning with moves beside planning without them, and checks the memory that it takes. The
// arguments are the window's width and height, the pane's, and how many times to run each case.
#include "../support/counting.h"
#include "../support/documents.h"

enum { CAPACITY = 16 };
static const char *const names[LOOK_COUNT] = {"noise", "prose", "code", "numbers", "a photograph"};
static int width = 3840, height = 2160, pane_width = 3300, pane_height = 2000, rounds = 25;

int main(int argument_count, char **arguments) {
  if (argument_count == 6) {
    width = atoi(arguments[1]), height = atoi(arguments[2]), rounds = atoi(arguments[5]);
    pane_width = atoi(arguments[3]), pane_height = atoi(arguments[4]);
  }

  static const struct { const char *what; int across, down; bool has_caret; } cases[] = {
    {"nothing changes", 0, 0, false}, {"the caret blinks", 0, 0, true}, {"it scrolls down", 0, 57, false},
    {"it scrolls right", 57, 0, false}, {"it pans diagonally", 13, 57, false}, {"it jumps", 0, 70001, false},
  };

  count_memory();

  size_t size = (size_t)width * height * 4;
  Frames frames = {{width, height, 4, width * 4}, size, calloc(size, 1), calloc(size, 1)};
  uint8_t *scratch = calloc(size, 1);
  EXPECT(frames.before && frames.after && scratch);
  repaint_Rect pane = {width - pane_width, height - pane_height, width, height};
  repaint_Costs costs = repaint_default_costs();

  printf("%-33s %8s %8s %8s %7s %7s %7s\n", "", "plan ms", "w. moves", "apply ms", "cost", "w. moves", "memory");
  for (Look look = 0; look < LOOK_COUNT; look++) {
    Document document = {look, .paper = 0xffffff, .letter = 14, .line = 38, .cell = 180, .digits = 7, .filled = 7};
    fill(frames.before, frames.layout, (repaint_Rect){0, 0, width, height}, 0xe0e0e0);
    draw(frames.before, frames.layout, pane, &document, 0, 0);

    for (size_t i = 0; i < sizeof cases / sizeof *cases; i++) {
      memcpy(frames.after, frames.before, size);
      draw(frames.after, frames.layout, pane, &document, cases[i].across, cases[i].down);
      repaint_Rect caret = {pane.left + 99, pane.top + 99, pane.left + 101, pane.top + 99 + document.line};
      if (cases[i].has_caret) fill(frames.after, frames.layout, caret, 0);

      repaint_StepList steps = {0};
      TIME(plain_ms, repaint_drop_StepList(&steps); steps = planned(&frames, costs, CAPACITY));
      double plain_share = check_rules(&frames, costs, CAPACITY, steps);

      most_bytes = 0;
      TIME(plan_ms, repaint_drop_StepList(&steps); steps = planned_with_moves(&frames, costs, CAPACITY));
      TIME(apply_ms, apply_to(scratch, &frames, steps));
      printf("%-13s %-19s %8.2f %8.2f %8.2f %6.1f%% %7.1f%% %6.1f%%\n", names[look], cases[i].what, plain_ms, plan_ms,
             apply_ms, plain_share * 100, check_rules(&frames, costs, CAPACITY, steps) * 100, most_bytes * 100.0 / size);
      EXPECT(0 < most_bytes && most_bytes <= size / 4);
      repaint_drop_StepList(&steps);
    }
  }
}
