// Runs numbered scenes, and requires that no list costs over 1.5 times the one that the application would
// write itself. Arguments give the window's width and height, and the numbers of the first and last scenes.
// A fifth gives a block size, to which the application widens its own uploads. The last line is a hash of all
// the lists.
#include "../support/documents.h"

enum { CAPACITY = 16 };

// The program that includes this file draws a scene here, and returns what `judged` says of it.
static double try_scene(uint32_t number);

static inline Document any_document(uint32_t *seed, Look look) {
  int scale = 1 + below(seed, 2);
  Document document = {.look = look, .seed = scramble(++*seed)};
  document.paper = below(seed, 2) ? 0xffffff : 0xf0e8e0;
  document.letter = (6 + below(seed, 4)) * scale;
  document.line = (14 + below(seed, 9)) * scale;
  document.digits = 1 + below(seed, 7);
  document.cell = below(seed, 3) ? document.letter * (document.digits + 1) + below(seed, 40) : 128;
  document.filled = 8 - maybe_below(seed, 6);
  document.is_smooth = below(seed, 2);
  return document;
}

static int window_width, window_height, block_size = 1;
static repaint_Costs prices;  // Each scene starts with the defaults, and may change the price of a step.

// How many rows or columns there are in the blocks that hold these.
static inline int64_t widened(int64_t start, int64_t end, int64_t limit) {
  end = (end + block_size - 1) / block_size * block_size;
  return (end < limit ? end : limit) - start / block_size * block_size;
}

static inline int64_t upload_cost(repaint_Rect area) {
  if (area.left == area.right || area.top == area.bottom) return 0;
  int64_t pixels = widened(area.left, area.right, window_width) * widened(area.top, area.bottom, window_height);
  return prices.per_upload + pixels * prices.per_uploaded_pixel;
}

// The cost of uploading what's uncovered when an area's contents go so far left and up.
static inline int64_t uncovered_cost(repaint_Rect area, int across, int down) {
  if (abs(across) >= area.right - area.left || abs(down) >= area.bottom - area.top) return upload_cost(area);

  repaint_Rect rows = area, columns = area;
  if (down > 0) rows.top = columns.bottom = area.bottom - down;
  else rows.bottom = columns.top = area.top - down;
  if (across > 0) columns.left = area.right - across;
  else columns.right = area.left - across;
  return upload_cost(rows) + upload_cost(columns);
}

static inline Frames blank_frames(int pixel_size) {
  size_t size = (size_t)window_width * window_height * pixel_size;
  Frames frames = {{window_width, window_height, pixel_size, window_width * pixel_size}, size, calloc(size, 1), calloc(size, 1)};
  EXPECT(frames.before && frames.after);
  return frames;
}

// Draws a pane in both frames, whose contents go so far left and up. Returns the cost of its own steps.
static inline int64_t draw_shifted(Frames *frames, repaint_Rect pane, const Document *document, int across, int down) {
  int x = across < 0 ? -across : 0, y = down < 0 ? -down : 0;
  draw(frames->before, frames->layout, pane, document, x, y);
  draw(frames->after, frames->layout, pane, document, x + across, y + down);
  int64_t kept = (pane.right - pane.left - abs(across)) * (pane.bottom - pane.top - abs(down));
  return prices.per_scroll + kept * prices.per_scrolled_pixel + uncovered_cost(pane, across, down);
}

static uint32_t digest;

// Returns the planned list's cost as a multiple of the application's own, and frees the frames.
static double judged(uint32_t number, Frames frames, uint64_t capacity, bool wants_moves, int64_t own_cost) {
  repaint_StepList steps = block_size > 1 ? planned_in_blocks(&frames, prices, capacity, block_size, wants_moves)
                                          : (wants_moves ? planned_with_moves : planned)(&frames, prices, capacity);
  check_rules(&frames, prices, capacity, steps);
  digest = digested(digest, steps);
  double ratio = (double)cost_of(steps, prices) / own_cost;
  if (ratio > 1.5) fprintf(stderr, "scene %u costs %.2f times its own list\n", number, ratio);

  repaint_drop_StepList(&steps);
  free(frames.before);
  free(frames.after);
  return ratio;
}

int main(int argument_count, char **arguments) {
  EXPECT(argument_count == 5 || argument_count == 6);
  window_width = atoi(arguments[1]), window_height = atoi(arguments[2]);
  int first = atoi(arguments[3]), last = atoi(arguments[4]);
  if (argument_count == 6) block_size = atoi(arguments[5]);
  double total = 0, worst = 0;
  for (int number = first; number <= last; number++) {
    prices = repaint_default_costs();
    double ratio = try_scene(number);
    total += ratio;
    if (ratio > worst) worst = ratio;
  }

  printf("Lists cost %.2f times the application's own, and at worst %.2f.\n", total / (last - first + 1), worst);
  EXPECT(worst <= 1.5);
  printf("lists %08x\n", digest);
}
