// Changes a table's grid lines, or just two lines that meet, with a step of capacity for each line or more.
// The application's own list has an upload for each, with the upright ones widened to their tiles.
// scenes.h describes the arguments.
#include "scenes.h"

enum { TILE = 32, MAX_LINES = 70 };

// Sets where some lines start, evenly spaced or not, and returns how many there are. Two lines in one row of
// tiles may be uploaded with all that's between them, so those that run side by side don't share any.
static int place_lines(uint32_t *seed, int places[MAX_LINES], int start, int end, int thickness) {
  int most = 1 + below(seed, below(seed, 4) ? 12 : MAX_LINES), count = 0;
  int pitch = 1 + below(seed, (end - start) / most + 1), unevenness = 1 + maybe_below(seed, 100);
  int at = start + maybe_below(seed, (end - start - thickness) / most + 1);
  while (count < most && at + thickness <= end) {
    places[count++] = at;
    int next_tile = (at + thickness + TILE - 1) / TILE * TILE;
    at += pitch + below(seed, unevenness);
    if (at < next_tile) at = next_tile + below(seed, TILE);
  }
  return count;
}

// Changes each of a line's pixels, or else two of every four.
static void draw_line(Frames *frames, repaint_Rect line, bool is_dashed) {
  for (int64_t y = line.top; y < line.bottom; y++) {
    for (int64_t x = line.left; x < line.right; x++) {
      size_t at = y * frames->layout.stride + x;
      if (!is_dashed || (x + y) % 4 < 2) frames->after[at] = ~frames->before[at];
    }
  }
}

static int64_t draw_scene(uint32_t *seed, Scene *scene) {
  if (below(seed, 4) == 0) scene->prices.per_upload = below(seed, 2) ? below(seed, 40960) : below(seed, 400000);

  Frames *frames = blank_frames(scene, 1, 0);
  Document behind = any_document(seed, below(seed, 2) ? NOISE : BLANK);
  draw(frames->before, frames->layout, (repaint_Rect){0, 0, scene->width, scene->height}, &behind, 0, 0);
  memcpy(frames->after, frames->before, frames->size);

  int left = maybe_below(seed, scene->width - TILE), top = maybe_below(seed, scene->height - TILE);
  int right = scene->width - maybe_below(seed, scene->width - TILE - left);
  int bottom = scene->height - maybe_below(seed, scene->height - TILE - top);
  int thickness = 1 + maybe_below(seed, 4), xs[MAX_LINES], ys[MAX_LINES];
  int upright_count = place_lines(seed, xs, left, right, thickness);
  int level_count = place_lines(seed, ys, top, bottom, thickness);

  // In a ragged table, some lines stop short, as they do at merged cells.
  bool is_dashed = below(seed, 8) == 0, is_ragged = below(seed, 4) == 0;
  int64_t own_cost = 0;
  for (int n = 0; n < upright_count; n++) {
    repaint_Rect line = {xs[n], top, xs[n] + thickness, bottom - is_ragged * maybe_below(seed, bottom - top)};
    draw_line(frames, line, is_dashed);
    int64_t tiles_end = (line.right + TILE - 1) / TILE * TILE;
    own_cost += upload_cost(scene, (repaint_Rect){line.left / TILE * TILE, line.top, tiles_end, line.bottom});
  }

  for (int n = 0; n < level_count; n++) {
    repaint_Rect line = {left + is_ragged * maybe_below(seed, right - left), ys[n], right, ys[n] + thickness};
    draw_line(frames, line, is_dashed);
    own_cost += upload_cost(scene, line);
  }

  scene->capacity = upright_count + level_count + maybe_below(seed, 100);
  return own_cost;
}

int main(int argument_count, char **arguments) { run_scenes(argument_count, arguments, draw_scene); }
