// Scrolls two panes of text or noise, with anything at all staying still between and around them. The
// application's own list has a scroll and an upload for each. scenes.h describes the arguments.
#include "scenes.h"

enum { MIN_SIDE = 63 };

// Small numbers are the common ones.
static int64_t up_to(uint32_t *seed, int64_t most) {
  int64_t halvings = maybe_below(seed, 7);
  return below(seed, (most >> halvings) + 1);
}

static repaint_Rect transposed(repaint_Rect area) { return (repaint_Rect){area.top, area.left, area.bottom, area.right}; }

// Puts two panes side by side. Half of the time, their tops and bottoms are level.
static void place_panes(uint32_t *seed, repaint_Rect panes[2], int width, int height) {
  int64_t gap = up_to(seed, width - 2 * MIN_SIDE), spare = width - 2 * MIN_SIDE - gap;
  int64_t added = below(seed, 2) ? spare : up_to(seed, spare), left = below(seed, spare - added + 1);
  int64_t edge = left + MIN_SIDE + below(seed, added + 1);
  panes[0] = (repaint_Rect){left, 0, edge, height};
  panes[1] = (repaint_Rect){edge + gap, 0, left + 2 * MIN_SIDE + added + gap, height};
  for (int n = 0; n < 2; n++) {
    panes[n].top = up_to(seed, height - MIN_SIDE);
    panes[n].bottom -= up_to(seed, height - MIN_SIDE - panes[n].top);
  }

  if (below(seed, 2)) panes[1].top = panes[0].top, panes[1].bottom = panes[0].bottom;
}

// A document, or else paper that's blank, ruled or has a few marks.
static void draw_background(uint32_t *seed, uint8_t *frame, repaint_Layout layout) {
  int kind = below(seed, LOOK_COUNT + 3);
  Document document = any_document(seed, kind < LOOK_COUNT ? kind : BLANK);
  draw(frame, layout, (repaint_Rect){0, 0, layout.width, layout.height}, &document, 0, 0);
  if (kind <= BLANK) return;

  int pitch = 8 + below(seed, 200), length = kind == BLANK + 1 ? pitch : 1 + below(seed, pitch);
  for (int y = below(seed, pitch); y < layout.height; y += pitch) {
    for (int x = 0; x + length <= layout.width; x += pitch) fill(frame, layout, (repaint_Rect){x, y, x + length, y + 1}, 0);
  }
}

// Keeps at least half of either pane in view.
static int any_shift(uint32_t *seed, const repaint_Rect panes[2]) {
  int64_t first = panes[0].bottom - panes[0].top, second = panes[1].bottom - panes[1].top;
  int distance = 1 + up_to(seed, (first < second ? first : second) / 2 - 1);
  return below(seed, 2) ? distance : -distance;
}

static int64_t draw_scene(uint32_t *seed, Scene *scene) {
  if (scene->number % 5 == 0) scene->prices.per_upload = scene->prices.per_scroll = scene->number % 3 ? 0 : 4000;
  Frames *frames = blank_frames(scene, below(seed, 2) ? 4 : 1 + below(seed, 4), 0);
  draw_background(seed, frames->before, frames->layout);
  memcpy(frames->after, frames->before, frames->size);

  repaint_Rect panes[2];
  if (scene->number % 2) {
    place_panes(seed, panes, scene->height, scene->width);
    for (int n = 0; n < 2; n++) panes[n] = transposed(panes[n]);
  } else {
    place_panes(seed, panes, scene->width, scene->height);
  }

  // As in a diff view, the second pane usually goes as far as the first, and may show the same text.
  Document document;
  int64_t shift = 0, own_cost = 0;
  for (int n = 0; n < 2; n++) {
    if (n == 0 || below(seed, 4)) document = any_document(seed, below(seed, CODE + 1));
    if (n == 0 || below(seed, 4) == 0) shift = any_shift(seed, panes);
    own_cost += draw_shifted(scene, panes[n], &document, 0, shift);
  }

  return own_cost;
}

int main(int argument_count, char **arguments) { run_scenes(argument_count, arguments, draw_scene); }
