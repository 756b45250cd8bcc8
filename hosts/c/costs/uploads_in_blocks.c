// Plans thin lines that meet, scattered changes, or two panes that pan, in blocks of any size and at any price
// for an upload. The application's own list is the one without blocks, which it widens itself, or else a move
// and two uploads for each pane if that's cheaper. scenes.h describes the arguments.
#include "scenes.h"

enum { MIN_SIDE = 256 };

static void invert(Frames *frames, repaint_Rect area) {
  for (int64_t y = area.top; y < area.bottom; y++) {
    size_t row = y * frames->layout.stride;
    for (int64_t x = area.left; x < area.right; x++) frames->after[row + x] = ~frames->before[row + x];
  }
}

static repaint_Rect any_area(uint32_t *seed, repaint_Rect within, int min_side) {
  int64_t spare_width = within.right - within.left - min_side, spare_height = within.bottom - within.top - min_side;
  int64_t width = below(seed, spare_width + 1), height = below(seed, spare_height + 1);
  int64_t left = within.left + below(seed, spare_width - width + 1), top = within.top + below(seed, spare_height - height + 1);
  return (repaint_Rect){left, top, left + min_side + width, top + min_side + height};
}

// They make an L, a T or a cross. The upright one is often short.
static void draw_lines(uint32_t *seed, Frames *frames, repaint_Rect whole) {
  repaint_Rect box = any_area(seed, whole, 8);
  box.bottom = box.top + 8 + ((box.bottom - box.top - 8) >> below(seed, 4));
  int64_t thickness = 1 + below(seed, 4);
  int64_t x = box.left + maybe_below(seed, box.right - box.left - thickness);
  int64_t y = box.bottom - thickness - maybe_below(seed, box.bottom - box.top - thickness);
  invert(frames, (repaint_Rect){box.left, y, box.right, y + thickness});
  invert(frames, (repaint_Rect){x, box.top, x + thickness, box.bottom});
}

static void scatter(uint32_t *seed, Frames *frames) {
  for (int64_t n = below(seed, 60); n >= 0; n--) {
    int64_t left = below(seed, frames->layout.width - 100), top = below(seed, frames->layout.height - 30);
    invert(frames, any_area(seed, (repaint_Rect){left, top, left + 100, top + 30}, 1));
  }
}

// Returns the cost of the panes' own steps.
static int64_t pan_panes(uint32_t *seed, Scene *scene) {
  int64_t edge = MIN_SIDE + below(seed, scene->width - 2 * MIN_SIDE + 1), cost = 0;
  repaint_Rect halves[] = {{0, 0, edge, scene->height}, {edge, 0, scene->width, scene->height}};
  for (int n = 0; n < 2; n++) {
    Document document = any_document(seed, NOISE);
    repaint_Rect pane = any_area(seed, halves[n], MIN_SIDE);
    int across = 1 + below(seed, 40), down = below(seed, 81) - 40;
    cost += draw_shifted(scene, pane, &document, below(seed, 2) ? across : -across, down);
  }
  return cost;
}

static int64_t widened_cost(const Scene *scene) {
  Scene without_blocks = *scene;
  without_blocks.block_size = 1;
  repaint_StepList steps = planned_scene(&without_blocks);
  int64_t cost = 0;
  for (size_t i = 0; i < steps.size; i++) {
    repaint_StepList alone = {.data = &steps.data[i], .size = 1};
    bool is_upload = steps.data[i].kind == repaint_Step_upload;
    cost += is_upload ? upload_cost(scene, steps.data[i].upload) : cost_of(alone, scene->prices);
  }
  repaint_drop_StepList(&steps);
  return cost;
}

static int64_t draw_scene(uint32_t *seed, Scene *scene) {
  scene->block_size = 2 + below(seed, below(seed, 4) ? 47 : 159);
  if (below(seed, 2)) scene->prices.per_upload = below(seed, 2) ? below(seed, 40960) : below(seed, 500000);

  Frames *frames = blank_frames(scene, 1, 0);
  Document behind = any_document(seed, NOISE);
  repaint_Rect whole = {0, 0, scene->width, scene->height};
  draw(frames->before, frames->layout, whole, &behind, 0, 0);
  memcpy(frames->after, frames->before, frames->size);

  int64_t own_cost = INT64_MAX;
  scene->wants_moves = scene->number % 4 == 0;
  if (scene->wants_moves) own_cost = pan_panes(seed, scene);
  else if (scene->number % 4 == 1) scatter(seed, frames);
  else draw_lines(seed, frames, whole);

  int64_t by_hand = widened_cost(scene);
  return by_hand < own_cost ? by_hand : own_cost;
}

int main(int argument_count, char **arguments) { run_scenes(argument_count, arguments, draw_scene); }
