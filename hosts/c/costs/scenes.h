// Compares planned lists with the ones that the application would write itself, since it knows what it drew.
// Each program in this folder draws one kind of scene, and its `main` calls `run_scenes`.
#include "../support/documents.h"

// A scene starts with the window's size and block size, the default prices, a capacity of 16 and no moves.
typedef struct {
  uint32_t number;
  int width, height, block_size;
  repaint_Costs prices;
  uint64_t capacity;
  bool wants_moves;
  Frames frames;
} Scene;

// Draws a scene's frames, and may change how it's to be planned. Returns the cost of the application's own list.
typedef int64_t DrawScene(uint32_t *seed, Scene *scene);

static inline Document any_document(uint32_t *seed, Look look) {
  int scale = 1 + below(seed, 2);
  Document document = {.look = look, .seed = scramble(++*seed)};
  document.paper = below(seed, 2) ? 0xffffff : 0xf0e8e0;
  document.letter = (6 + below(seed, 4)) * scale;
  document.line = (14 + below(seed, 9)) * scale;
  document.digits = 1 + below(seed, 7);
  document.cell = below(seed, 3) ? document.letter * (document.digits + 1) + below(seed, 40) : 128;
  document.filled = 8 - maybe_below(seed, 6);
  document.is_smooth = below(seed, 2);
  return document;
}

// How many rows or columns there are in the blocks that hold these.
static inline int64_t widened(int64_t start, int64_t end, int64_t limit, int block_size) {
  end = (end + block_size - 1) / block_size * block_size;
  return (end < limit ? end : limit) - start / block_size * block_size;
}

static inline int64_t upload_cost(const Scene *scene, repaint_Rect area) {
  if (area.left == area.right || area.top == area.bottom) return 0;
  int64_t columns = widened(area.left, area.right, scene->width, scene->block_size);
  int64_t rows = widened(area.top, area.bottom, scene->height, scene->block_size);
  return scene->prices.per_upload + columns * rows * scene->prices.per_uploaded_pixel;
}

// The cost of uploading what's uncovered when an area's contents go so far left and up.
static inline int64_t uncovered_cost(const Scene *scene, repaint_Rect area, int across, int down) {
  if (abs(across) >= area.right - area.left || abs(down) >= area.bottom - area.top) return upload_cost(scene, area);

  repaint_Rect rows = area, columns = area;
  if (down > 0) rows.top = columns.bottom = area.bottom - down;
  else rows.bottom = columns.top = area.top - down;
  if (across > 0) columns.left = area.right - across;
  else columns.right = area.left - across;
  return upload_cost(scene, rows) + upload_cost(scene, columns);
}

// Gives the scene two blank frames, and returns them.
static inline Frames *blank_frames(Scene *scene, int pixel_size, int padding) {
  repaint_Layout layout = {scene->width, scene->height, pixel_size, scene->width * pixel_size + padding};
  size_t size = layout.height * layout.stride;
  scene->frames = (Frames){layout, size, calloc(size, 1), calloc(size, 1)};
  EXPECT(scene->frames.before && scene->frames.after);
  return &scene->frames;
}

// Draws a pane in both frames, whose contents go so far left and up. Returns the cost of its own steps.
static inline int64_t draw_shifted(Scene *scene, repaint_Rect pane, const Document *document, int across, int down) {
  Frames *frames = &scene->frames;
  int x = across < 0 ? -across : 0, y = down < 0 ? -down : 0;
  draw(frames->before, frames->layout, pane, document, x, y);
  draw(frames->after, frames->layout, pane, document, x + across, y + down);
  int64_t kept = (pane.right - pane.left - abs(across)) * (pane.bottom - pane.top - abs(down));
  return scene->prices.per_scroll + kept * scene->prices.per_scrolled_pixel + uncovered_cost(scene, pane, across, down);
}

static repaint_StepList planned_scene(const Scene *scene) {
  if (scene->block_size > 1) {
    return planned_in_blocks(&scene->frames, scene->prices, scene->capacity, scene->block_size, scene->wants_moves);
  }
  return (scene->wants_moves ? planned_with_moves : planned)(&scene->frames, scene->prices, scene->capacity);
}

// Requires that no scene's list costs over 1.5 times the application's own. The arguments give the window's width
// and height, and the numbers of the first and last scenes. A fifth gives a block size, to which the application
// widens its own uploads. The last line that it prints is a hash of all the lists.
static void run_scenes(int argument_count, char **arguments, DrawScene *draw_scene) {
  EXPECT(argument_count == 5 || argument_count == 6);
  int width = atoi(arguments[1]), height = atoi(arguments[2]), first = atoi(arguments[3]), last = atoi(arguments[4]);
  int block_size = argument_count == 6 ? atoi(arguments[5]) : 1;

  uint32_t digest = 0;
  double total = 0, worst = 0;
  for (int number = first; number <= last; number++) {
    Scene scene = {number, width, height, block_size, repaint_default_costs(), .capacity = 16};
    uint32_t seed = scene.number << 12;
    int64_t own_cost = draw_scene(&seed, &scene);

    repaint_StepList steps = planned_scene(&scene);
    check_rules(&scene.frames, scene.prices, scene.capacity, steps);
    digest = digested(digest, steps);
    double ratio = (double)cost_of(steps, scene.prices) / own_cost;
    if (ratio > 1.5) fprintf(stderr, "scene %d costs %.2f times its own list\n", number, ratio);
    total += ratio;
    if (ratio > worst) worst = ratio;

    repaint_drop_StepList(&steps);
    free(scene.frames.before);
    free(scene.frames.after);
  }

  printf("Lists cost %.2f times the application's own, and at worst %.2f.\n", total / (last - first + 1), worst);
  EXPECT(worst <= 1.5);
  printf("lists %08x\n", digest);
}
