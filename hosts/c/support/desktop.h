// Draws a desktop window for desktop_session.c, and changes it from frame to frame as a user would.
#include "rules.h"

typedef struct { int left, top, right, bottom; } Box;
typedef struct { int document, x, y; bool is_sheet; } Pane;

typedef struct {
  int width, height, scale;
  uint32_t *pixels, seed;
  Pane panes[2];
  int pane_count, status, typed, video, dialog_x, dialog_y;
  bool has_caret, has_popup, has_dialog;
} Desktop;

static int any_below(Desktop *desktop, int limit) { return scramble(++desktop->seed) % limit; }
static int least(int a, int b) { return a < b ? a : b; }
static int most(int a, int b) { return a > b ? a : b; }

static Box clipped(Box a, Box b) {
  return (Box){most(a.left, b.left), most(a.top, b.top), least(a.right, b.right), least(a.bottom, b.bottom)};
}

static void fill(Desktop *desktop, Box clip, Box box, uint32_t color) {
  box = clipped(box, clip);
  for (int y = box.top; y < box.bottom; y++) {
    for (int x = box.left; x < box.right; x++) desktop->pixels[(size_t)y * desktop->width + x] = color;
  }
}

// Draws `count` anti-aliased letters of varying widths, and stops at the clip's right edge.
static void write_text(Desktop *desktop, Box clip, int left, int top, uint32_t words, int count) {
  int scale = desktop->scale;
  for (int n = 0; n < count && left < clip.right; n++) {
    uint32_t letter = scramble(words + n) % 48, width = (5 + letter % 4) * scale;
    Box box = {left, top + (letter % 3 ? 6 : 3) * scale, left + width - scale, top + (letter % 7 ? 14 : 17) * scale};
    box = clipped(box, clip);
    for (int y = box.top; letter < 40 && y < box.bottom; y++) {
      uint32_t strokes = scramble(letter * 64 + (y - top) * 2 / 3), *row = desktop->pixels + (size_t)y * desktop->width;
      for (int x = box.left; x < box.right; x++) {
        uint32_t light = 4 - (strokes >> 2 * (x - left) & 3) * 4 / 3;
        row[x] = 0xff000000 | (row[x] >> 2 & 0x3f3f3f) * light | (light == 4 ? row[x] & 0x030303 : 0);
      }
    }
    left += width;
  }
}

static void draw_text(Desktop *desktop, Box box, Pane pane, int typed) {
  int scale = desktop->scale, line_height = 19 * scale, columns = (box.right - box.left) / (6 * scale);
  for (int line = pane.y / line_height; line * line_height < pane.y + box.bottom - box.top; line++) {
    uint32_t words = scramble(pane.document * 1000003 + line);
    int count = words % 8 == 0 ? 0 : words % 8 < 4 ? columns : (int)(words / 8 % columns);
    if (typed && line == pane.y / line_height + 9) count = typed % columns;
    write_text(desktop, box, box.left + 8 * scale - pane.x, box.top + line * line_height - pane.y, words, count);
  }
}

static void draw_sheet(Desktop *desktop, Box box, Pane pane, int typed) {
  int scale = desktop->scale, height = 21 * scale, width = 90 * scale;
  for (int row = pane.y / height; row * height < pane.y + box.bottom - box.top; row++) {
    int top = box.top + row * height - pane.y;
    fill(desktop, box, (Box){box.left, top, box.right, top + height}, row % 2 ? 0xfff4f6f8 : 0xffffffff);
    fill(desktop, box, (Box){box.left, top, box.right, top + scale}, 0xffd0d0d0);
    for (int column = pane.x / width; column * width < pane.x + box.right - box.left; column++) {
      int left = box.left + column * width - pane.x;
      uint32_t words = scramble(pane.document * 1000003 + row * 512 + column);
      int count = typed && column == 2 && row == pane.y / height + 9 ? typed % 11 : (int)(words % 11);
      fill(desktop, box, (Box){left, top, left + scale, top + height}, 0xffd0d0d0);
      write_text(desktop, box, left + 4 * scale, top + scale, words, count);
    }
  }
}

static void draw_panel(Desktop *desktop, Box box, uint32_t color, int document) {
  fill(desktop, box, box, color);
  draw_text(desktop, box, (Pane){.document = document}, 0);
}

static void draw_desktop(Desktop *desktop) {
  int width = desktop->width, height = desktop->height, scale = desktop->scale;
  Box all = {0, 0, width, height}, middle = {251 * scale, 45 * scale, width, height - 23 * scale};
  draw_panel(desktop, (Box){0, 0, width, middle.top}, 0xffe8e8e8, 1);
  draw_panel(desktop, (Box){0, middle.top, middle.left, middle.bottom}, 0xfff0f0f4, 2);
  fill(desktop, all, (Box){0, middle.bottom, width, height}, 0xffd8e0f0);
  write_text(desktop, all, 8 * scale, middle.bottom, scramble(desktop->status), 40);

  for (int n = 0; n < desktop->pane_count; n++) {
    Pane pane = desktop->panes[n];
    int room = middle.right - middle.left, right = middle.left + room * (n + 1) / desktop->pane_count;
    Box box = {middle.left + room * n / desktop->pane_count, middle.top, right - 14 * scale, middle.bottom};
    if (!pane.is_sheet) fill(desktop, all, box, 0xffffffff);
    (pane.is_sheet ? draw_sheet : draw_text)(desktop, box, pane, n == 0 ? desktop->typed : 0);

    int thumb = box.top + pane.y / 40 % (height * 3 / 4);
    fill(desktop, all, (Box){box.right, box.top, right, box.bottom}, 0xffececec);
    fill(desktop, all, (Box){box.right + 2 * scale, thumb, right - 2 * scale, thumb + 70 * scale}, 0xffa0a0a0);
  }

  int caret = middle.left + (8 + desktop->typed % 100 * 6) * scale;
  if (desktop->has_caret) fill(desktop, all, (Box){caret, 216 * scale, caret + scale, 235 * scale}, 0xff000000);
  if (desktop->has_popup) draw_panel(desktop, (Box){width / 4, height / 3, width * 2 / 5, height * 3 / 5}, 0xfffff8dc, 3);
  if (desktop->has_dialog) {
    int x = desktop->dialog_x, y = desktop->dialog_y;
    draw_panel(desktop, (Box){x, y, x + width / 4, y + height / 3}, 0xffe4e4e4, 4);
  }
  for (int y = height / 4; desktop->video && y < height * 3 / 4; y++) {
    for (int x = width / 3; x < width * 5 / 6; x++) {
      desktop->pixels[(size_t)y * width + x] = 0xff000000 | ((x + desktop->video) * (y + 7 * desktop->video) * 0x9e3779b1u) >> 8;
    }
  }
}

typedef enum { UNCHANGED, SMALL, SCROLL_ONE, SCROLL_TWO, JUMP, SIDEWAYS, DIALOG, VIDEO, CHANGE_COUNT } Change;

// Scrolls by 1 row to half a page. Half of the distances favor the short ones, as a wheel does.
static void scroll_pane(Desktop *desktop, Pane *pane) {
  int limit = desktop->height * 15 / 32;
  int rows = 1 + any_below(desktop, any_below(desktop, 2) ? limit : most(limit >> any_below(desktop, 9), 1));
  pane->y += any_below(desktop, 2) && pane->y >= rows ? -rows : rows;
}

static Change change_desktop(Desktop *desktop, int frame) {
  // Every so often the user turns to another arrangement of text and sheets.
  if (frame % 50 == 0) {
    int arrangement = frame / 50;
    desktop->pane_count = 1 + (arrangement % 3 > 0);
    for (int n = 0; n < 2; n++) desktop->panes[n] = (Pane){10 + frame + n, 0, 5000, (arrangement >> n) % 2};
    desktop->has_popup = desktop->has_dialog = false;
    desktop->video = 0;
    return JUMP;
  }

  // A drag or a video lasts for five frames, and is cleared away by the next large change.
  int step = frame % 50;
  if (step >= 20 && step < 25 && frame / 50 % 2) return desktop->video = frame, VIDEO;
  if (step >= 20 && step < 25) {
    desktop->has_dialog = true;
    desktop->dialog_x = desktop->width / 3 + any_below(desktop, 60 * desktop->scale);
    desktop->dialog_y = desktop->height / 3 + any_below(desktop, 60 * desktop->scale);
    return DIALOG;
  }

  Pane *pane = &desktop->panes[any_below(desktop, desktop->pane_count)];
  int choice = any_below(desktop, 88);
  if (choice < 10) return UNCHANGED;
  if (choice < 20) return desktop->has_caret ^= 1, SMALL;
  if (choice < 30) return desktop->typed++, SMALL;
  if (choice < 40) return desktop->status++, SMALL;

  desktop->has_popup = step >= 35;
  desktop->has_dialog = false;
  desktop->video = 0;
  if (choice >= 84) return pane->y += desktop->height * (2 + any_below(desktop, 9)), JUMP;
  if (choice >= 80) return pane->x = (pane->x + 1 + any_below(desktop, 200)) % 300, SIDEWAYS;

  scroll_pane(desktop, pane);
  if (desktop->pane_count == 1 || choice < 60) return SCROLL_ONE;
  scroll_pane(desktop, pane == desktop->panes ? pane + 1 : pane - 1);
  return SCROLL_TWO;
}
