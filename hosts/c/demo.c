// A window with a sidebar and a document. It draws each frame, asks what needs repainting, and
// prints the answer where a real program would call its platform.
#include <inttypes.h>
#include <stdio.h>
#include <string.h>
#include "repaint.h"

enum { WIDTH = 800, HEIGHT = 600, SIDEBAR = 150, TITLE = 30, CAPACITY = 8 };

static uint32_t shown[HEIGHT][WIDTH], drawn[HEIGHT][WIDTH];

// Stands in for text: a pattern that differs from place to place.
static uint32_t ink(uint32_t x, uint32_t y) { return (x + 1) * (y + 1) * 2654435761u; }

static void draw(int across, int down, bool has_caret) {
  for (int y = 0; y < HEIGHT; y++) {
    for (int x = 0; x < WIDTH; x++) {
      drawn[y][x] = x >= SIDEBAR && y >= TITLE ? ink(x + across, y + down) : ink(x, y);
      if (has_caret && x >= 400 && x < 402 && y >= 200 && y < 216) drawn[y][x] = 0;
    }
  }
}

static void print_area(const char *verb, repaint_Rect to) {
  printf("  %s %" PRId64 "x%" PRId64 " at (%" PRId64 ", %" PRId64 ")", verb, to.right - to.left, to.bottom - to.top,
         to.left, to.top);
}

static void print_step(repaint_Step step) {
  switch (step.kind) {
    case repaint_Step_scroll:
      print_area("copy", step.scroll.to);
      printf(" from row %" PRId64, step.scroll.from_top);
      break;
    case repaint_Step_move:
      print_area("move", step.move.to);
      printf(" from (%" PRId64 ", %" PRId64 ")", step.move.from_left, step.move.from_top);
      break;
    case repaint_Step_upload:
      print_area("upload", step.upload);
      break;
  }
  putchar('\n');
}

// Brings `shown` up to date with `drawn`, and returns whether that worked.
static bool present(const char *what) {
  repaint_Layout layout = {.width = WIDTH, .height = HEIGHT, .bytes_per_pixel = 4, .stride = WIDTH * 4};
  repaint_Costs costs = repaint_default_costs();
  repaint_Bytes before = {(uint8_t *)shown, sizeof shown}, after = {(uint8_t *)drawn, sizeof drawn};

  // A platform that can only scroll up and down would call repaint_plan instead.
  repaint_StepListOrProblem plan = repaint_plan_with_moves(before, after, &layout, &costs, CAPACITY);
  if (plan.kind != repaint_StepListOrProblem_ok) return false;

  puts(what);
  for (size_t i = 0; i < plan.ok.size; i++) print_step(plan.ok.data[i]);

  repaint_MutableBytes buffer = {(uint8_t *)shown, sizeof shown};
  repaint_StepSlice steps = {plan.ok.data, plan.ok.size};
  repaint_NothingOrProblem applied = repaint_apply(buffer, after, &layout, steps);
  repaint_drop_StepList(&plan.ok);
  return applied.kind == repaint_NothingOrProblem_ok && memcmp(shown, drawn, sizeof shown) == 0;
}

int main(void) {
  static const struct { const char *what; int across, down; bool has_caret; } frames[] = {
    {"The first frame", 0, 0, false},
    {"Nothing changes", 0, 0, false},
    {"The caret appears", 0, 0, true},
    {"The document scrolls by 48 rows", 0, 48, true},
    {"It scrolls right by 24 columns", 24, 48, true},
  };

  for (size_t i = 0; i < sizeof frames / sizeof *frames; i++) {
    draw(frames[i].across, frames[i].down, frames[i].has_caret);
    if (!present(frames[i].what)) return 1;
  }
}
