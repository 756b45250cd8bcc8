// Moves two panes of text sideways, usually toward each other. The application's own list has a move and an
// upload for each. scenes.h describes the arguments.
#include "scenes.h"

enum { MIN_SIDE = 256 };

// Two panes of code that fill the window. The first few pairs of seeds once cost too much at 1920 by 1080.
static int64_t draw_code(Scene *scene) {
  static const uint32_t seeds[][2] = {{140, 7917}, {5252, 23276}, {39794, 130322}};
  int64_t edge = scene->width * 1300 / 1920, cost = 0;
  repaint_Rect panes[] = {{0, 0, edge, scene->height}, {edge, 0, scene->width, scene->height}};
  for (int n = 0; n < 2; n++) {
    uint32_t seed = scene->number < 3 ? seeds[scene->number][n] : scramble(2 * scene->number + n);
    Document code = {CODE, seed, .paper = 0xffffff, .letter = 7, .line = 16};
    cost += draw_shifted(scene, panes[n], &code, n ? 8 : -8, 0);
  }
  return cost;
}

// Any two panes side by side, which may have something still between them.
static int64_t draw_any_pair(uint32_t *seed, Scene *scene) {
  Document behind = any_document(seed, below(seed, LOOK_COUNT + 1));
  int64_t gap = maybe_below(seed, 40), edge = MIN_SIDE + below(seed, scene->width - gap - 2 * MIN_SIDE + 1), cost = 0;
  draw_shifted(scene, (repaint_Rect){edge, 0, edge + gap, scene->height}, &behind, 0, 0);

  repaint_Rect panes[] = {{0, 0, edge, scene->height}, {edge + gap, 0, scene->width, scene->height}};
  Document document = any_document(seed, below(seed, 4) ? CODE : PROSE);
  int distance = 0;
  for (int n = 0; n < 2; n++) {
    document.seed = scramble(++*seed);
    if (n == 0 || below(seed, 2)) distance = 1 + below(seed, below(seed, 2) ? 16 : 128);
    bool goes_left = below(seed, 4) ? n : !n;
    cost += draw_shifted(scene, panes[n], &document, goes_left ? distance : -distance, 0);
  }
  return cost;
}

static int64_t draw_scene(uint32_t *seed, Scene *scene) {
  blank_frames(scene, 4, 0);
  scene->wants_moves = true;
  return scene->number % 8 < 3 ? draw_code(scene) : draw_any_pair(seed, scene);
}

int main(int argument_count, char **arguments) { run_scenes(argument_count, arguments, draw_scene); }
