// Requires that planning with moves takes at most a quarter of a frame's memory, on one thread and on several.
// Arguments give the window's width and height, and the numbers of the first and last scenes.
#include "../support/counting.h"
#include "../support/documents.h"

enum { TILE = 32 };
static int width, height;
static uint32_t *before, *after;

#define EACH_PIXEL for (int y = 0; y < height; y++) for (int x = 0; x < width; x++)
#define AT(frame, x, y) (frame)[(size_t)(y) * width + (x)]

static void pan_ruled_paper(int cell_width, int cell_height, int across, int down) {
  EACH_PIXEL {
    AT(before, x, y) = x % cell_width && y % cell_height ? 0xffffffff : 0xff808080;
    AT(after, x, y) = (x + across) % cell_width && (y + down) % cell_height ? 0xffffffff : 0xff808080;
  }
}

// Each kind of frame makes the most of one of the planner's lists.
static void draw_any_scene(uint32_t *seed) {
  int cell_width = 2 + below(seed, 1 << below(seed, 8)), cell_height = 1 + below(seed, 1 << below(seed, 9));
  int across = maybe_below(seed, 60), down = maybe_below(seed, 60), run = 4 + maybe_below(seed, 30);
  uint32_t salt = scramble(++*seed);
  EACH_PIXEL AT(before, x, y) = AT(after, x, y) = scramble(scramble(salt + y) + x);

  switch (below(seed, 10)) {
    case 0: pan_ruled_paper(cell_width, cell_height, across, down); break;
    case 1:  // A texture pans, so each patch is found in many places.
      EACH_PIXEL {
        AT(before, x, y) = AT(before, x % cell_width, y % cell_height);
        AT(after, x, y) = scramble(scramble(salt + (y + down) % cell_height) + (x + across) % cell_width);
      }
      break;
    case 2:  // Stripes give way to noise, except for a little, whose few patches are found everywhere.
      EACH_PIXEL AT(before, x, y) = scramble(salt + x % cell_width);
      EACH_PIXEL if (x < 70 + across && y < 60 + down) AT(after, x, y) = AT(before, x + 1, y);
      break;
    case 3:  // Short runs of rows are shuffled within each column of tiles, by many different distances.
      EACH_PIXEL AT(after, x, y) = AT(before, x, scramble(scramble(salt + y / run) + x / TILE) % (height - run) + y % run);

      // Lines that stay still keep each tile's changes apart.
      if (salt % 2) EACH_PIXEL if (x % TILE == 0 || y % TILE == 0) AT(before, x, y) = AT(after, x, y) = 0;
      break;
    case 4:  // Patches are shuffled.
      EACH_PIXEL {
        uint32_t from = scramble(scramble(salt + y / (60 + down)) + x / (70 + across));
        AT(after, x, y) = AT(before, (x + from % width) % width, (y + from / width) % height);
      }
      break;
    case 5:  // Each tile has a small change, or every other one does.
      EACH_PIXEL AT(after, x, y) += x % TILE == run % TILE && y % TILE == 9 && (salt % 2 || (x / TILE + y / TILE) % 2);
      break;
    case 6:  // Everything pans, under dots that stay still.
      EACH_PIXEL if (x % cell_width || y % (8 * run)) AT(after, x, y) = AT(before, (x + across) % width, (y + down) % height);
      break;
    case 7:  // Each row repeats itself, and the left half scrolls while the rest is shuffled.
      EACH_PIXEL AT(before, x, y) = AT(before, x % cell_width, y);
      EACH_PIXEL {
        int shuffled = scramble(scramble(salt + y / run) + x / TILE) % (height - run) + y % run;
        AT(after, x, y) = AT(before, x, x < width / 2 ? (y + down) % height : shuffled);
      }
      break;
    default: {
      Document document = {below(seed, 2) ? SHEET : CODE, salt, .paper = 0xffffff, .letter = 7, .line = 10 + run};
      document.cell = 20 + cell_width, document.digits = 1 + salt % 3, document.filled = below(seed, 9);
      repaint_Layout layout = {width, height, 4, width * 4};
      draw((uint8_t *)before, layout, (repaint_Rect){0, 0, width, height}, &document, 0, 0);
      draw((uint8_t *)after, layout, (repaint_Rect){0, 0, width, height}, &document, across, down);
    }
  }
}

// A heap that's limited to the quarter is enough, and one that's far too small leaks nothing. This is on one
// thread, since a heap also counts what the runtime keeps in it for each other one.
static void plan_in_heap(const Frames *frames, repaint_Costs costs, uint64_t capacity, int64_t block_size) {
  repaint_Heap heap = {.limit = frames->size / 4}, tiny = {.limit = 256};
  repaint_limit_threads(1);
  size_t held = bytes_in_use;  // The helpers keep a block.
  repaint_StepList steps;
  EXPECT(repaint_TRY(&heap, steps = planned_in_blocks(frames, costs, capacity, block_size, true)) == repaint_RETURNED);
  EXPECT(steps.size <= capacity);
  repaint_free_heap(&heap);
  EXPECT(repaint_TRY(&tiny, planned_with_moves(frames, costs, capacity)) == repaint_OUT_OF_MEMORY);
  EXPECT(bytes_in_use == held);
}

// Returns the most bytes that planning had at once.
static size_t try_scene(uint32_t number, const Frames *frames, repaint_Helpers *helpers) {
  repaint_Costs costs = repaint_default_costs();
  uint64_t capacity = 16;
  int64_t block_size = 1;
  if (number == 0) pan_ruled_paper(20, 20, 3, 0);
  if (number == 1) pan_ruled_paper(5, 37, 22, 6);
  if (number > 1) {
    uint32_t seed = number << 12;
    draw_any_scene(&seed);
    if (below(&seed, 2)) costs.per_upload = costs.per_scroll = maybe_below(&seed, 1000);
    if (below(&seed, 2)) capacity = UINT64_MAX;
    block_size += maybe_below(&seed, 40);
  }

  most_bytes = 0;
  for (int has_helpers = 0; has_helpers < 2; has_helpers++) {
    repaint_limit_threads(has_helpers ? 0 : 1);
    repaint_use_helpers(has_helpers ? helpers : NULL);
    repaint_StepList steps = planned_in_blocks(frames, costs, capacity, block_size, true);
    check_rules(frames, costs, capacity, steps);
    repaint_drop_StepList(&steps);
  }
  size_t bytes = most_bytes;
  if (bytes <= frames->size / 4) plan_in_heap(frames, costs, capacity, block_size);
  return bytes;
}

int main(int argument_count, char **arguments) {
  EXPECT(argument_count == 5);
  width = atoi(arguments[1]), height = atoi(arguments[2]);
  size_t size = (size_t)width * height * 4, worst = 0;
  before = malloc(size), after = malloc(size);
  EXPECT(before && after);
  Frames frames = {{width, height, 4, width * 4}, size, (uint8_t *)before, (uint8_t *)after};

  count_memory();
  repaint_Helpers helpers = {.most = 7};
  for (int number = atoi(arguments[3]); number <= atoi(arguments[4]); number++) {
    size_t bytes = try_scene(number, &frames, &helpers);
    if (bytes > size / 4) fprintf(stderr, "scene %d takes %zu bytes\n", number, bytes);
    if (bytes > worst) worst = bytes;
  }

  repaint_end_helpers(&helpers);
  printf("Planning took up to %zu bytes, or %.1f%% of a frame.\n", worst, worst * 100.0 / size);
  EXPECT(0 < worst && worst <= size / 4);
}
