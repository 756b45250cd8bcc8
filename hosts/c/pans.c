// Pans panes and drags dialogs of text, numbers and photographs, and compares each list with the one
// that the application would write itself. Arguments give the window's width and height, and the
// numbers of the first and last scenes. A fifth gives a block size, to which the application widens its own
// uploads. The last line is a hash of all the lists.
#include "documents.h"

enum { CAPACITY = 16, MIN_SIDE = 256, SCROLL_BAR = 14 };

static Document any_document(uint32_t *seed, Look look) {
  int scale = 1 + below(seed, 2);
  Document document = {.look = look, .seed = scramble(++*seed)};
  document.paper = below(seed, 2) ? 0xffffff : 0xf0e8e0;
  document.letter = (6 + below(seed, 4)) * scale;
  document.line = (14 + below(seed, 9)) * scale;
  document.digits = 1 + below(seed, 7);
  document.cell = below(seed, 3) ? document.letter * (document.digits + 1) + below(seed, 40) : 128;
  document.filled = 8 - maybe_below(seed, 6);
  document.is_smooth = below(seed, 2);
  return document;
}

static int window_width, window_height, block_size = 1;

// How many rows or columns there are in the blocks that hold these.
static int64_t widened(int64_t start, int64_t end, int64_t limit) {
  end = (end + block_size - 1) / block_size * block_size;
  return (end < limit ? end : limit) - start / block_size * block_size;
}

static int64_t upload_cost(repaint_Rect area) {
  if (area.left == area.right || area.top == area.bottom) return 0;
  return 40960 + 10 * widened(area.left, area.right, window_width) * widened(area.top, area.bottom, window_height);
}

// The cost of uploading what's uncovered when an area's contents go so far left and up.
static int64_t uncovered_cost(repaint_Rect area, int across, int down) {
  if (abs(across) >= area.right - area.left || abs(down) >= area.bottom - area.top) return upload_cost(area);

  repaint_Rect rows = area, columns = area;
  if (down > 0) rows.top = columns.bottom = area.bottom - down;
  else rows.bottom = columns.top = area.top - down;
  if (across > 0) columns.left = area.right - across;
  else columns.right = area.left - across;
  return upload_cost(rows) + upload_cost(columns);
}

// Short distances are the common ones. A quarter are 0, and another quarter go as far as they may.
static int any_distance(uint32_t *seed, int most) {
  int kind = below(seed, 4), distance = kind == 0 ? 0 : kind == 1 ? most : below(seed, (most >> below(seed, 6)) + 1);
  return below(seed, 2) ? distance : -distance;
}

static int any_side(uint32_t *seed, int most) { return MIN_SIDE + maybe_below(seed, most - MIN_SIDE + 1); }

// Changes a caret in the pane, a scroll bar's thumb beside it, or neither. Returns the cost of its upload.
static int64_t add_detail(uint32_t *seed, Frames *frames, repaint_Rect pane, int line, bool has_scroll_bar) {
  int64_t kind = below(seed, 3), height = pane.bottom - pane.top;
  if (kind == 1) {
    int64_t x = pane.left + below(seed, pane.right - pane.left - 2), y = pane.top + below(seed, height - line);
    fill(below(seed, 2) ? frames->before : frames->after, frames->layout, (repaint_Rect){x, y, x + 2, y + line}, 0);
    return upload_cost((repaint_Rect){x, y, x + 2, y + line});
  }

  if (kind != 2 || !has_scroll_bar) return 0;
  int64_t y = pane.top + below(seed, height - 100), slide = 1 + below(seed, 40);
  repaint_Rect thumb = {pane.right, y, pane.right + SCROLL_BAR, y + 60};
  fill(frames->before, frames->layout, thumb, 0x808080);
  fill(frames->after, frames->layout, (repaint_Rect){thumb.left, y + slide, thumb.right, y + slide + 60}, 0x808080);
  return upload_cost((repaint_Rect){thumb.left, y, thumb.right, y + slide + 60});
}

// Shifts another document in the space left of the pane, if there's room. It often goes as far up or down as
// the pane does, as a sheet's row headings do. Returns the cost of its own steps.
static int64_t add_sidebar(uint32_t *seed, Frames *frames, repaint_Rect pane, int pane_down) {
  int64_t width = pane.left, height = pane.bottom - pane.top;
  if (width < MIN_SIDE) return 0;

  Document document = any_document(seed, below(seed, LOOK_COUNT));
  int across = maybe_below(seed, 60), down = below(seed, 2) && pane_down ? pane_down : 1 + below(seed, 60);
  repaint_Rect sidebar = {0, pane.top, width, pane.bottom};
  draw(frames->before, frames->layout, sidebar, &document, 0, 5000);
  draw(frames->after, frames->layout, sidebar, &document, across, 5000 + down);
  return 40960 + (width - across) * (height - abs(down)) + uncovered_cost(sidebar, across, down);
}

// Draws one frame after the other, and returns the cost of the application's own list.
static int64_t draw_pan(uint32_t *seed, Frames *frames, const Document *document, bool is_dialog, bool has_sidebar) {
  repaint_Layout layout = frames->layout;
  int width = any_side(seed, layout.width - SCROLL_BAR), height = any_side(seed, layout.height);
  int left = below(seed, layout.width - SCROLL_BAR - width + 1), top = below(seed, layout.height - height + 1);
  repaint_Rect pane = {left, top, left + width, top + height};

  // A dialog goes anywhere in the window, and a pane keeps at least half of its contents in view.
  // What goes straight up or down is left to the scrolls.
  int across, down;
  do {
    if (is_dialog) {
      int shortened = below(seed, 6);
      across = (left - below(seed, layout.width - width + 1)) / (1 << shortened);
      down = (top - below(seed, layout.height - height + 1)) / (1 << shortened);
    } else {
      across = any_distance(seed, width / 2);
      down = any_distance(seed, height - (width * height / 2 - 1) / (width - abs(across)) - 1);
    }
  } while (across == 0 || (!is_dialog && 2 * (width - abs(across)) * (height - abs(down)) < width * height));

  int x = across < 0 && !is_dialog ? -across : 0, y = 5000;
  draw(frames->before, layout, pane, document, x, y);
  if (is_dialog) pane = (repaint_Rect){left - across, top - down, pane.right - across, pane.bottom - down};
  draw(frames->after, layout, pane, document, is_dialog ? x : x + across, is_dialog ? y : y + down);

  int64_t kept_width = width - abs(across), kept_height = height - abs(down);
  int64_t cost = 40960 + (is_dialog ? width * height : kept_width * kept_height);
  cost += uncovered_cost((repaint_Rect){left, top, left + width, top + height}, across, down);
  cost += add_detail(seed, frames, pane, document->line, !is_dialog);
  return has_sidebar && !is_dialog ? cost + add_sidebar(seed, frames, pane, down) : cost;
}

static uint32_t digest;

// Returns the planned list's cost, as a multiple of the application's own.
static double try_scene(uint32_t number, Look look) {
  int width = window_width, height = window_height;
  uint32_t state = number << 12, *seed = &state;
  int pixel_size = below(seed, 2) ? 4 : 1 + below(seed, 4);
  repaint_Layout layout = {width, height, pixel_size, width * pixel_size + maybe_below(seed, 9)};
  size_t size = layout.height * layout.stride;
  Frames frames = {layout, size, calloc(size, 1), NULL};
  EXPECT(frames.before);
  Document behind = any_document(seed, below(seed, LOOK_COUNT + 1)), document = any_document(seed, look);
  draw(frames.before, layout, (repaint_Rect){0, 0, width, height}, &behind, 0, 0);
  frames.after = copy_of(frames.before, size);
  int64_t own_cost = draw_pan(seed, &frames, &document, below(seed, 2), number / LOOK_COUNT % 2);

  repaint_Costs costs = repaint_default_costs();
  repaint_StepList steps = block_size == 1 ? planned_with_moves(&frames, costs, CAPACITY)
                                           : planned_in_blocks(&frames, costs, CAPACITY, block_size, true);
  check_rules(&frames, costs, CAPACITY, steps);
  digest = digested(digest, steps);
  double ratio = (double)cost_of(steps, costs) / own_cost;
  if (ratio > 1.5) fprintf(stderr, "scene %u, of %s, costs %.2f times its own list\n", number, names[look], ratio);

  repaint_drop_StepList(&steps);
  free(frames.before);
  free(frames.after);
  return ratio;
}

int main(int argument_count, char **arguments) {
  EXPECT(argument_count == 5 || argument_count == 6);
  window_width = atoi(arguments[1]), window_height = atoi(arguments[2]);
  int first = atoi(arguments[3]), last = atoi(arguments[4]);
  if (argument_count == 6) block_size = atoi(arguments[5]);
  double total = 0, worst = 0;
  for (int number = first; number <= last; number++) {
    double ratio = try_scene(number, number % LOOK_COUNT);
    total += ratio;
    if (ratio > worst) worst = ratio;
  }

  printf("Lists cost %.2f times the application's own, and at worst %.2f.\n", total / (last - first + 1), worst);
  EXPECT(worst <= 1.5);
  printf("lists %08x\n", digest);
}
