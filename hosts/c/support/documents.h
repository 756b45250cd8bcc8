// Draws text, numbers and photographs that can be panned.
#include "rules.h"

typedef enum { NOISE, PROSE, CODE, SHEET, PHOTO, LOOK_COUNT, BLANK = LOOK_COUNT } Look;

typedef struct {
  Look look;
  uint32_t seed, paper;
  int letter, line, cell, digits, filled;  // Widths, a height, and the most digits in so many cells of 8.
  bool is_smooth;
} Document;

// A glyph has 5 by 7 dots, and each is either on or off unless the document is smooth.
static uint32_t glyph(const Document *document, uint32_t letter, int x, int y, uint32_t paper) {
  int across = x * 6 / document->letter, down = y * 11 / document->line - 2;
  if (across >= 5 || down < 0 || down >= 7 || scramble(letter * 64 + down * 8 + across) % 5 > 1) return paper;
  return document->is_smooth ? scramble(letter * 4096 + y * 64 + x) % 128 * 0x010101 : 0x202020;
}

// A height from 0 to 255, which changes evenly between points that are `pitch` apart.
static uint32_t hills(uint32_t seed, int x, int y, int pitch) {
  uint32_t total = 0, corner = seed + y / pitch * 65537 + x / pitch;
  for (int n = 0; n < 4; n++) {
    int across = n % 2 ? x % pitch : pitch - x % pitch, down = n / 2 ? y % pitch : pitch - y % pitch;
    total += scramble(corner + n / 2 * 65537 + n % 2) % 256 * across * down;
  }
  return total / (pitch * pitch);
}

static uint32_t color_at(const Document *document, int x, int y) {
  uint32_t line = scramble(document->seed + y / document->line);
  int column = x / document->letter, down = y % document->line;
  switch (document->look) {
    case NOISE: return scramble(scramble(document->seed + y) + x);
    case PROSE:
    case CODE: {
      // Code has ragged, indented lines of a few words, and some blank ones.
      bool is_code = document->look == CODE;
      if (is_code && (column < (int)(line % 4 * 2) || column > (int)(line / 4 % 120) - 15)) return document->paper;
      uint32_t letter = is_code ? scramble(scramble(line + column / 6) % 20 * 8 + column % 6) : scramble(line + column);
      return letter % 32 < 26 ? glyph(document, letter % 32, x % document->letter, down, document->paper) : document->paper;
    }
    case SHEET: {
      uint32_t cell = scramble(line + x / document->cell), paper = document->paper - y / document->line % 2 * 0x080808;
      int from_right = document->cell - 1 - x % document->cell, place = from_right / document->letter;
      if (down == 0 || x % document->cell == 0) return 0xd0d0d0;
      if ((int)(cell % 8) >= document->filled || place > (int)(cell / 8 % document->digits)) return paper;
      return glyph(document, scramble(cell + place) % 10, from_right % document->letter, down, paper);
    }
    case PHOTO: {
      uint32_t grain = document->is_smooth ? 0 : scramble(scramble(y) + x) & 0x030303;
      return (hills(document->seed, x, y, 128) * 0x010001 + hills(~document->seed, x, y, 32) * 0x0100) ^ grain;
    }
    default: return document->paper;
  }
}

// Draws the document over an area, with its point (x, y) in the top left corner.
static void draw(uint8_t *frame, repaint_Layout layout, repaint_Rect area, const Document *document, int x, int y) {
  for (int64_t row = area.top; row < area.bottom; row++) {
    for (int64_t column = area.left; column < area.right; column++) {
      uint32_t color = 0xff000000 | color_at(document, x + column - area.left, y + row - area.top);
      memcpy(frame + row * layout.stride + column * layout.bytes_per_pixel, &color, layout.bytes_per_pixel);
    }
  }
}

static inline void fill(uint8_t *frame, repaint_Layout layout, repaint_Rect area, uint32_t color) {
  draw(frame, layout, area, &(Document){BLANK, .paper = color, .letter = 1, .line = 1}, 0, 0);
}
