// Pans panes and drags dialogs of text, numbers and photographs, and compares each list with the one
// that the application would write itself. Arguments give the number of scenes of each look, and the
// window's width and height. The last line is a hash of all the lists.
#include "rules.h"

enum { CAPACITY = 16, MIN_SIDE = 256, SCROLL_BAR = 14 };

typedef enum { NOISE, PROSE, CODE, SHEET, PHOTO, LOOK_COUNT, BLANK = LOOK_COUNT } Look;

typedef struct {
  Look look;
  uint32_t seed, paper;
  int letter, line, cell, digits, filled;  // Widths, a height, and the most digits in so many cells of 8.
  bool is_smooth;
} Document;

static Document any_document(uint32_t *seed, Look look) {
  int scale = 1 + below(seed, 2);
  Document document = {.look = look, .seed = scramble(++*seed)};
  document.paper = below(seed, 2) ? 0xffffff : 0xf0e8e0;
  document.letter = (6 + below(seed, 4)) * scale;
  document.line = (14 + below(seed, 9)) * scale;
  document.digits = 1 + below(seed, 7);
  document.cell = below(seed, 3) ? document.letter * (document.digits + 1) + below(seed, 40) : 128;
  document.filled = 8 - maybe_below(seed, 6);
  document.is_smooth = below(seed, 2);
  return document;
}

// A glyph has 5 by 7 dots, and each is either on or off unless the document is smooth.
static uint32_t glyph(const Document *document, uint32_t letter, int x, int y, uint32_t paper) {
  int across = x * 6 / document->letter, down = y * 11 / document->line - 2;
  if (across >= 5 || down < 0 || down >= 7 || scramble(letter * 64 + down * 8 + across) % 5 > 1) return paper;
  return document->is_smooth ? scramble(letter * 4096 + y * 64 + x) % 128 * 0x010101 : 0x202020;
}

// A height from 0 to 255, which changes evenly between points that are `pitch` apart.
static uint32_t hills(uint32_t seed, int x, int y, int pitch) {
  uint32_t total = 0, corner = seed + y / pitch * 65537 + x / pitch;
  for (int n = 0; n < 4; n++) {
    int across = n % 2 ? x % pitch : pitch - x % pitch, down = n / 2 ? y % pitch : pitch - y % pitch;
    total += scramble(corner + n / 2 * 65537 + n % 2) % 256 * across * down;
  }
  return total / (pitch * pitch);
}

static uint32_t color_at(const Document *document, int x, int y) {
  uint32_t line = scramble(document->seed + y / document->line);
  int column = x / document->letter, down = y % document->line;
  switch (document->look) {
    case NOISE: return scramble(scramble(document->seed + y) + x);
    case PROSE:
    case CODE: {
      // Code has ragged, indented lines of a few words, and some blank ones.
      bool is_code = document->look == CODE;
      if (is_code && (column < (int)(line % 4 * 2) || column > (int)(line / 4 % 120) - 15)) return document->paper;
      uint32_t letter = is_code ? scramble(scramble(line + column / 6) % 20 * 8 + column % 6) : scramble(line + column);
      return letter % 32 < 26 ? glyph(document, letter % 32, x % document->letter, down, document->paper) : document->paper;
    }
    case SHEET: {
      uint32_t cell = scramble(line + x / document->cell), paper = document->paper - y / document->line % 2 * 0x080808;
      int from_right = document->cell - 1 - x % document->cell, place = from_right / document->letter;
      if (down == 0 || x % document->cell == 0) return 0xd0d0d0;
      if ((int)(cell % 8) >= document->filled || place > (int)(cell / 8 % document->digits)) return paper;
      return glyph(document, scramble(cell + place) % 10, from_right % document->letter, down, paper);
    }
    case PHOTO: {
      uint32_t grain = document->is_smooth ? 0 : scramble(scramble(y) + x) & 0x030303;
      return (hills(document->seed, x, y, 128) * 0x010001 + hills(~document->seed, x, y, 32) * 0x0100) ^ grain;
    }
    default: return document->paper;
  }
}

// Draws the document over an area, with its point (x, y) in the top left corner.
static void draw(uint8_t *frame, repaint_Layout layout, repaint_Rect area, const Document *document, int x, int y) {
  for (int64_t row = area.top; row < area.bottom; row++) {
    for (int64_t column = area.left; column < area.right; column++) {
      uint32_t color = 0xff000000 | color_at(document, x + column - area.left, y + row - area.top);
      memcpy(frame + row * layout.stride + column * layout.bytes_per_pixel, &color, layout.bytes_per_pixel);
    }
  }
}

static int64_t upload_cost(int64_t width, int64_t height) { return width && height ? 40960 + 10 * width * height : 0; }

// Short distances are the common ones. A quarter are 0, and another quarter go as far as they may.
static int any_distance(uint32_t *seed, int most) {
  int kind = below(seed, 4), distance = kind == 0 ? 0 : kind == 1 ? most : below(seed, (most >> below(seed, 6)) + 1);
  return below(seed, 2) ? distance : -distance;
}

static int any_side(uint32_t *seed, int most) { return MIN_SIDE + maybe_below(seed, most - MIN_SIDE + 1); }

static void fill(uint8_t *frame, repaint_Layout layout, repaint_Rect area, uint32_t color) {
  draw(frame, layout, area, &(Document){BLANK, .paper = color, .letter = 1, .line = 1}, 0, 0);
}

// Changes a caret in the pane, a scroll bar's thumb beside it, or neither. Returns the cost of its upload.
static int64_t add_detail(uint32_t *seed, Frames *frames, repaint_Rect pane, int line, bool has_scroll_bar) {
  int64_t kind = below(seed, 3), height = pane.bottom - pane.top;
  if (kind == 1) {
    int64_t x = pane.left + below(seed, pane.right - pane.left - 2), y = pane.top + below(seed, height - line);
    fill(below(seed, 2) ? frames->before : frames->after, frames->layout, (repaint_Rect){x, y, x + 2, y + line}, 0);
    return upload_cost(2, line);
  }

  if (kind != 2 || !has_scroll_bar) return 0;
  int64_t y = pane.top + below(seed, height - 100), slide = 1 + below(seed, 40);
  repaint_Rect thumb = {pane.right, y, pane.right + SCROLL_BAR, y + 60};
  fill(frames->before, frames->layout, thumb, 0x808080);
  fill(frames->after, frames->layout, (repaint_Rect){thumb.left, y + slide, thumb.right, y + slide + 60}, 0x808080);
  return upload_cost(SCROLL_BAR, slide + 60);
}

// Draws one frame after the other, and returns the cost of the application's own list.
static int64_t draw_pan(uint32_t *seed, Frames *frames, const Document *document, bool is_dialog) {
  repaint_Layout layout = frames->layout;
  int width = any_side(seed, layout.width - SCROLL_BAR), height = any_side(seed, layout.height);
  int left = below(seed, layout.width - SCROLL_BAR - width + 1), top = below(seed, layout.height - height + 1);
  repaint_Rect pane = {left, top, left + width, top + height};

  // A dialog goes anywhere in the window, and a pane keeps at least half of its contents in view.
  // What goes straight up or down is left to the scrolls.
  int across, down;
  do {
    if (is_dialog) {
      int shortened = below(seed, 6);
      across = (left - below(seed, layout.width - width + 1)) / (1 << shortened);
      down = (top - below(seed, layout.height - height + 1)) / (1 << shortened);
    } else {
      across = any_distance(seed, width / 2);
      down = any_distance(seed, height - (width * height / 2 - 1) / (width - abs(across)) - 1);
    }
  } while (across == 0 || (!is_dialog && 2 * (width - abs(across)) * (height - abs(down)) < width * height));

  int x = across < 0 && !is_dialog ? -across : 0, y = 5000;
  draw(frames->before, layout, pane, document, x, y);
  if (is_dialog) pane = (repaint_Rect){left - across, top - down, pane.right - across, pane.bottom - down};
  draw(frames->after, layout, pane, document, is_dialog ? x : x + across, is_dialog ? y : y + down);

  int64_t kept_width = width - abs(across), kept_height = height - abs(down);
  if (kept_width <= 0 || kept_height <= 0) kept_width = kept_height = 0;
  return 40960 + (is_dialog ? width * height : kept_width * kept_height) + upload_cost(width, height - kept_height) +
         upload_cost(width - kept_width, kept_height) + add_detail(seed, frames, pane, document->line, !is_dialog);
}

static uint32_t digest;

// Returns the planned list's cost, as a multiple of the application's own.
static double try_scene(uint32_t number, int width, int height, Look look) {
  uint32_t state = number << 12, *seed = &state;
  int pixel_size = below(seed, 2) ? 4 : 1 + below(seed, 4);
  repaint_Layout layout = {width, height, pixel_size, width * pixel_size + maybe_below(seed, 9)};
  size_t size = layout.height * layout.stride;
  Frames frames = {layout, size, calloc(size, 1), NULL};
  EXPECT(frames.before);
  Document behind = any_document(seed, below(seed, LOOK_COUNT + 1)), document = any_document(seed, look);
  draw(frames.before, layout, (repaint_Rect){0, 0, width, height}, &behind, 0, 0);
  frames.after = copy_of(frames.before, size);
  int64_t own_cost = draw_pan(seed, &frames, &document, below(seed, 2));

  repaint_Costs costs = repaint_default_costs();
  repaint_StepList steps = planned_with_moves(&frames, costs, CAPACITY);
  check_rules(&frames, costs, CAPACITY, steps);
  digest = digested(digest, steps);
  double ratio = (double)cost_of(steps, costs) / own_cost;
  if (ratio > 1.5) fprintf(stderr, "scene %u costs %.2f times its own list\n", number, ratio);

  repaint_drop_StepList(&steps);
  free(frames.before);
  free(frames.after);
  return ratio;
}

int main(int argument_count, char **arguments) {
  static const char *const names[LOOK_COUNT] = {"noise", "prose", "code", "numbers", "a photograph"};
  EXPECT(argument_count == 4);
  int count = atoi(arguments[1]), width = atoi(arguments[2]), height = atoi(arguments[3]), too_dear = 0;
  printf("%-14s %6s %6s\n", "", "mean", "worst");
  for (Look look = 0; look < LOOK_COUNT; look++) {
    double total = 0, worst = 0;
    for (int n = 0; n < count; n++) {
      double ratio = try_scene(n * LOOK_COUNT + look, width, height, look);
      total += ratio;
      too_dear += ratio > 1.5;
      if (ratio > worst) worst = ratio;
    }
    printf("%-14s %6.2f %6.2f\n", names[look], total / count, worst);
  }

  EXPECT(too_dear == 0);
  printf("lists %08x\n", digest);
}
