// Requires that planning with moves takes at most a quarter of a frame's memory, on one thread and on several.
// Arguments give the window's width and height, and the numbers of the first and last scenes.
#include "counting.h"
#include "rules.h"

static int width, height;
static uint32_t *before, *after;

#define EACH_PIXEL for (int y = 0; y < height; y++) for (int x = 0; x < width; x++)
#define AT(frame, x, y) (frame)[(size_t)(y) * width + (x)]

static void pan_ruled_paper(int cell_width, int cell_height, int across, int down) {
  EACH_PIXEL {
    AT(before, x, y) = x % cell_width && y % cell_height ? 0xffffffff : 0xff808080;
    AT(after, x, y) = (x + across) % cell_width && (y + down) % cell_height ? 0xffffffff : 0xff808080;
  }
}

// Returns the most bytes that planning had at once.
static size_t try_scene(uint32_t number, const Frames *frames, repaint_Helpers *helpers) {
  repaint_Costs costs = repaint_default_costs();
  uint64_t capacity = 16;
  int64_t block_size = 1;
  if (number == 0) pan_ruled_paper(20, 20, 3, 0);
  if (number == 1) pan_ruled_paper(5, 37, 22, 6);

  most_bytes = 0;
  for (int has_helpers = 0; has_helpers < 2; has_helpers++) {
    repaint_limit_threads(has_helpers ? 0 : 1);
    repaint_use_helpers(has_helpers ? helpers : NULL);
    repaint_StepList steps = planned_in_blocks(frames, costs, capacity, block_size, true);
    check_rules(frames, costs, capacity, steps);
    repaint_drop_StepList(&steps);
  }
  return most_bytes;
}

int main(int argument_count, char **arguments) {
  EXPECT(argument_count == 5);
  width = atoi(arguments[1]), height = atoi(arguments[2]);
  size_t size = (size_t)width * height * 4, worst = 0;
  before = malloc(size), after = malloc(size);
  EXPECT(before && after);
  Frames frames = {{width, height, 4, width * 4}, size, (uint8_t *)before, (uint8_t *)after};

  count_memory();
  repaint_Helpers helpers = {.most = 7};
  for (int number = atoi(arguments[3]); number <= atoi(arguments[4]); number++) {
    size_t bytes = try_scene(number, &frames, &helpers);
    if (bytes > size / 4) fprintf(stderr, "scene %d takes %zu bytes\n", number, bytes);
    if (bytes > worst) worst = bytes;
  }

  repaint_end_helpers(&helpers);
  printf("Planning took up to %zu bytes, or %.1f%% of a frame.\n", worst, worst * 100.0 / size);
  EXPECT(0 < worst && worst <= size / 4);
}
