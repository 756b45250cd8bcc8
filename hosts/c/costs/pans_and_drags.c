// Pans panes and drags dialogs of text, numbers and photographs, and compares each list with the one
// that the application would write itself. scenes.h describes the arguments.
#include "scenes.h"

enum { MIN_SIDE = 256, SCROLL_BAR = 14 };

// Short distances are the common ones. A quarter are 0, and another quarter go as far as they may.
static int any_distance(uint32_t *seed, int most) {
  int kind = below(seed, 4), distance = kind == 0 ? 0 : kind == 1 ? most : below(seed, (most >> below(seed, 6)) + 1);
  return below(seed, 2) ? distance : -distance;
}

static int any_side(uint32_t *seed, int most) { return MIN_SIDE + maybe_below(seed, most - MIN_SIDE + 1); }

// Changes a caret in the pane, a scroll bar's thumb beside it, or neither. Returns the cost of its upload.
static int64_t add_detail(uint32_t *seed, Scene *scene, repaint_Rect pane, int line, bool has_scroll_bar) {
  Frames *frames = &scene->frames;
  int64_t kind = below(seed, 3), height = pane.bottom - pane.top;
  if (kind == 1) {
    int64_t x = pane.left + below(seed, pane.right - pane.left - 2), y = pane.top + below(seed, height - line);
    fill(below(seed, 2) ? frames->before : frames->after, frames->layout, (repaint_Rect){x, y, x + 2, y + line}, 0);
    return upload_cost(scene, (repaint_Rect){x, y, x + 2, y + line});
  }

  if (kind != 2 || !has_scroll_bar) return 0;
  int64_t y = pane.top + below(seed, height - 100), slide = 1 + below(seed, 40);
  repaint_Rect thumb = {pane.right, y, pane.right + SCROLL_BAR, y + 60};
  fill(frames->before, frames->layout, thumb, 0x808080);
  fill(frames->after, frames->layout, (repaint_Rect){thumb.left, y + slide, thumb.right, y + slide + 60}, 0x808080);
  return upload_cost(scene, (repaint_Rect){thumb.left, y, thumb.right, y + slide + 60});
}

// Shifts another document in the space left of the pane, if there's room. It often goes as far up or down as
// the pane does, as a sheet's row headings do. Returns the cost of its own steps.
static int64_t add_sidebar(uint32_t *seed, Scene *scene, repaint_Rect pane, int pane_down) {
  Frames *frames = &scene->frames;
  int64_t width = pane.left, height = pane.bottom - pane.top;
  if (width < MIN_SIDE) return 0;

  Document document = any_document(seed, below(seed, LOOK_COUNT));
  int across = maybe_below(seed, 60), down = below(seed, 2) && pane_down ? pane_down : 1 + below(seed, 60);
  repaint_Rect sidebar = {0, pane.top, width, pane.bottom};
  draw(frames->before, frames->layout, sidebar, &document, 0, 5000);
  draw(frames->after, frames->layout, sidebar, &document, across, 5000 + down);
  return scene->prices.per_scroll + (width - across) * (height - abs(down)) + uncovered_cost(scene, sidebar, across, down);
}

// Draws one frame after the other, and returns the cost of the application's own list.
static int64_t draw_pan(uint32_t *seed, Scene *scene, const Document *document, bool is_dialog, bool has_sidebar) {
  Frames *frames = &scene->frames;
  repaint_Layout layout = frames->layout;
  int width = any_side(seed, layout.width - SCROLL_BAR), height = any_side(seed, layout.height);
  int left = below(seed, layout.width - SCROLL_BAR - width + 1), top = below(seed, layout.height - height + 1);
  repaint_Rect pane = {left, top, left + width, top + height};

  // A dialog goes anywhere in the window, and a pane keeps at least half of its contents in view.
  // What goes straight up or down is left to the scrolls.
  int across, down;
  do {
    if (is_dialog) {
      int shortened = below(seed, 6);
      across = (left - below(seed, layout.width - width + 1)) / (1 << shortened);
      down = (top - below(seed, layout.height - height + 1)) / (1 << shortened);
    } else {
      across = any_distance(seed, width / 2);
      down = any_distance(seed, height - (width * height / 2 - 1) / (width - abs(across)) - 1);
    }
  } while (across == 0 || (!is_dialog && 2 * (width - abs(across)) * (height - abs(down)) < width * height));

  int x = across < 0 && !is_dialog ? -across : 0, y = 5000;
  draw(frames->before, layout, pane, document, x, y);
  if (is_dialog) pane = (repaint_Rect){left - across, top - down, pane.right - across, pane.bottom - down};
  draw(frames->after, layout, pane, document, is_dialog ? x : x + across, is_dialog ? y : y + down);

  int64_t kept_width = width - abs(across), kept_height = height - abs(down);
  int64_t cost = scene->prices.per_scroll + (is_dialog ? width * height : kept_width * kept_height);
  cost += uncovered_cost(scene, (repaint_Rect){left, top, left + width, top + height}, across, down);
  cost += add_detail(seed, scene, pane, document->line, !is_dialog);
  return has_sidebar && !is_dialog ? cost + add_sidebar(seed, scene, pane, down) : cost;
}

static int64_t draw_scene(uint32_t *seed, Scene *scene) {
  Look look = scene->number % LOOK_COUNT;
  int pixel_size = below(seed, 2) ? 4 : 1 + below(seed, 4);
  Frames *frames = blank_frames(scene, pixel_size, maybe_below(seed, 9));
  Document behind = any_document(seed, below(seed, LOOK_COUNT + 1)), document = any_document(seed, look);
  draw(frames->before, frames->layout, (repaint_Rect){0, 0, scene->width, scene->height}, &behind, 0, 0);
  memcpy(frames->after, frames->before, frames->size);
  scene->wants_moves = true;
  return draw_pan(seed, scene, &document, below(seed, 2), scene->number / LOOK_COUNT % 2);
}

int main(int argument_count, char **arguments) { run_scenes(argument_count, arguments, draw_scene); }
