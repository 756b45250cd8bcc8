// Times the library on a text editor's frames, and checks each list. The arguments are the window's
// width and height, and how many times to run each case.
#include "../support/rules.h"

enum { CAPACITY = 16, SIDEBAR = 301, TOOLBAR = 45, STATUS = 25, SCROLLBAR = 14, LINE = 22, LETTER = 11 };
static int width = 3840, height = 2160, rounds = 9;

typedef enum { NO_EFFECT, VIDEO, DOTS, SHUFFLE } Effect;
typedef struct { int left_top, right_top, sidebar_top, status, inserted_rows; bool has_caret; Effect effect; } View;

// Ragged lines of words, from an alphabet of 26 glyphs.
static uint32_t text(uint32_t document, int x, int y, int pane_width) {
  uint32_t line = scramble(document * 1000003 + y / LINE), letter = scramble(line + x / LETTER) % 32;
  bool is_ink = x >= 8 && x < (int)(line % pane_width) && letter < 26 && y % LINE >= 4 && y % LINE < 18;
  uint32_t shade = scramble(letter * 1024 + y % LINE * 32 + x % LETTER);
  return is_ink && shade % 3 == 0 ? 0xff000000 | (shade >> 24) * 0x010101 : 0xffffffff;
}

// A toolbar, a status line, a sidebar and two documents side by side, each with a scrollbar.
static uint32_t pixel(View view, int x, int y) {
  if (view.effect == VIDEO) return scramble(y * width + x);
  if (view.effect == DOTS && x % 32 == 0 && y % 32 == 0) return 0;
  if (view.effect == SHUFFLE) y = scramble(y / 8) % (height - 8) + y % 8;
  if (view.has_caret && x / 2 == 300 && y / LINE == 9) return 0;
  if (y < TOOLBAR) return text(1, x, y, width);
  if (y >= height - STATUS) return text(100 + view.status, x, y, width);
  if (x < SIDEBAR) return text(2, x, y + view.sidebar_top, SIDEBAR) - 0x101010;

  int pane_width = (width - SIDEBAR + 1) / 2, pane = (x - SIDEBAR) / pane_width;
  int top = pane ? view.right_top : view.left_top;
  x = (x - SIDEBAR) % pane_width;
  if (x >= pane_width - SCROLLBAR) return abs(y - 200 - top / 16 % 300) < 80 ? 0xff808080 : 0xffe0e0e0;
  return text(3 + pane, x, y + top - (!pane && y > height / 3 ? view.inserted_rows : 0), pane_width);
}

static void draw(uint8_t *frame, View view) {
  for (int y = 0; y < height; y++) {
    for (int x = 0; x < width; x++) ((uint32_t *)frame)[(size_t)y * width + x] = pixel(view, x, y);
  }
}

int main(int argument_count, char **arguments) {
  if (argument_count == 4) width = atoi(arguments[1]), height = atoi(arguments[2]), rounds = atoi(arguments[3]);

  // `max_share` is the most that a good list would cost, as a share of a full repaint.
  static const struct { const char *what; View view; double max_share; } cases[] = {
    {"nothing changes", {0}, 0},
    {"the caret blinks", {.has_caret = true}, 0.003},
    {"caret and status line", {.has_caret = true, .status = 1}, 0.02},
    {"the sidebar scrolls", {.sidebar_top = 66}, 0.04},
    {"a line is inserted", {.inserted_rows = LINE}, 0.05},
    {"a document scrolls", {.left_top = 66}, 0.08},
    {"both scroll, apart", {.left_top = 66, .right_top = 5}, 0.12},
    {"both jump far away", {.left_top = 50000, .right_top = 70000}, 0.92},
    {"full-window video", {.effect = VIDEO}, 1},
    {"a dot in every tile", {.effect = DOTS}, 1},
    {"rows are shuffled", {.effect = SHUFFLE}, 1},
  };

  size_t size = (size_t)width * height * 4;
  Frames frames = {{width, height, 4, width * 4}, size, malloc(size), malloc(size)};
  EXPECT(frames.before && frames.after);
  draw(frames.before, (View){0});
  uint8_t *scratch = copy_of(frames.before, size);
  repaint_Costs costs = repaint_default_costs();

  TIME(compare_ms, __asm__ volatile("" ::: "memory"); EXPECT(memcmp(frames.before, scratch, size) == 0));
  printf("%dx%d, where memcmp of equal frames takes %.2f ms\n", width, height, compare_ms);
  printf("%-22s %8s %8s %6s %7s %7s\n", "", "plan ms", "apply ms", "copies", "uploads", "cost");

  for (size_t i = 0; i < sizeof cases / sizeof *cases; i++) {
    draw(frames.after, cases[i].view);
    repaint_StepList steps = planned(&frames, costs, CAPACITY);
    TIME(plan_ms, repaint_drop_StepList(&steps); steps = planned(&frames, costs, CAPACITY));
    TIME(apply_ms, apply_to(scratch, &frames, steps));

    size_t copies = 0;
    for (size_t at = 0; at < steps.size; at++) copies += steps.data[at].kind == repaint_Step_scroll;
    double share = check_rules(&frames, costs, CAPACITY, steps);
    printf("%-22s %8.2f %8.2f %6zu %7zu %6.1f%%\n", cases[i].what, plan_ms, apply_ms, copies, steps.size - copies,
           share * 100);
    EXPECT(width < 1920 || height < 1080 || share <= cases[i].max_share);
    repaint_drop_StepList(&steps);
  }
}
