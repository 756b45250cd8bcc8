// Moves two panes of text sideways, toward each other. The application's own list has a move and an
// upload for each. scenes.h describes the arguments.
#include "scenes.h"

// Two panes of code that fill the window. The first few pairs of seeds once cost too much at 1920 by 1080.
static int64_t draw_code(uint32_t number, Frames *frames) {
  static const uint32_t seeds[][2] = {{140, 7917}, {5252, 23276}, {39794, 130322}};
  int64_t edge = window_width * 1300 / 1920, cost = 0;
  repaint_Rect panes[] = {{0, 0, edge, window_height}, {edge, 0, window_width, window_height}};
  for (int n = 0; n < 2; n++) {
    uint32_t seed = seeds[number][n];
    Document code = {CODE, seed, .paper = 0xffffff, .letter = 7, .line = 16};
    cost += draw_shifted(frames, panes[n], &code, n ? 8 : -8, 0);
  }
  return cost;
}

static double try_scene(uint32_t number) {
  Frames frames = blank_frames(4);
  int64_t own_cost = draw_code(number, &frames);
  return judged(number, frames, CAPACITY, true, own_cost);
}
