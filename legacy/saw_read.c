/* The old reader. It follows a file as the saw would, and reports the rectangles that result. */
#include <inttypes.h>
#include <stdio.h>
#include <stdlib.h>
#include <string.h>
#include "sawfile.h"

struct reader {
  const char *file, *at, *end;
  size_t line_number;
  long blade;
  const struct saw_visitor *visitor;

  /* What's left of the piece at each open level. One that's used up has a size of 0. */
  struct saw_rect *pieces;
  size_t depth;
};

static int eat(struct reader *r, const char *text) {
  size_t size = strlen(text);
  if ((size_t)(r->end - r->at) < size || memcmp(r->at, text, size) != 0) return 0;
  r->at += size;
  return 1;
}

static int eat_line_end(struct reader *r) {
  if (!eat(r, "\r\n")) return 0;
  r->line_number++;
  return 1;
}

static int is_at_digit(const struct reader *r) {
  return r->at < r->end && *r->at >= '0' && *r->at <= '9';
}

static int eat_measurement(struct reader *r, long least, long *value) {
  *value = 0;
  for (int digit = 0; digit < 6; digit++) {
    if (!is_at_digit(r)) return 0;
    *value = *value * 10 + (*r->at++ - '0');
  }
  return *value >= least;
}

/* Reads the number of a level that's open. */
static int eat_level(struct reader *r, size_t *level) {
  *level = 0;
  while (is_at_digit(r)) {
    *level = *level * 10 + (size_t)(*r->at++ - '0');
    if (*level == 0 || *level > r->depth) return 0;
  }
  return *level > 0;
}

static enum saw_axis other(enum saw_axis axis) { return axis == SAW_X ? SAW_Y : SAW_X; }

static long smaller(long a, long b) { return a < b ? a : b; }

/* These take `size` from one end of a piece, measured along `axis`, and return what they took. */
typedef struct saw_rect take_end(struct saw_rect *piece, enum saw_axis axis, long size);

static struct saw_rect take_low(struct saw_rect *piece, enum saw_axis axis, long size) {
  struct saw_rect taken = *piece;
  taken.size[axis] = size;
  piece->start[axis] += size;
  piece->size[axis] -= size;
  return taken;
}

static struct saw_rect take_high(struct saw_rect *piece, enum saw_axis axis, long size) {
  struct saw_rect taken = *piece;
  piece->size[axis] -= size;
  taken.start[axis] += piece->size[axis];
  taken.size[axis] = size;
  return taken;
}

/* Removes `size` from one end of a piece, including the blade's width. */
static void waste(struct reader *r, struct saw_rect *piece, take_end *take, enum saw_axis axis,
                  long size) {
  long sawdust = smaller(size, r->blade);
  struct saw_rect offcut = take(piece, axis, size - sawdust);
  r->visitor->cut(r->visitor->context, other(axis), take(piece, axis, sawdust));
  if (size > sawdust) r->visitor->offcut(r->visitor->context, offcut);
}

/* Frees exactly `size` from the low end of a piece. The blade runs just past it. */
static struct saw_rect cut_off(struct reader *r, struct saw_rect *piece, enum saw_axis axis,
                               long size) {
  struct saw_rect freed = take_low(piece, axis, size);
  long sawdust = smaller(piece->size[axis], r->blade);
  if (sawdust > 0) r->visitor->cut(r->visitor->context, other(axis), take_low(piece, axis, sawdust));
  return freed;
}

static void close_levels_below(struct reader *r, size_t level) {
  while (r->depth > level) {
    struct saw_rect rest = r->pieces[--r->depth];
    if (rest.size[SAW_X] > 0 && rest.size[SAW_Y] > 0) r->visitor->offcut(r->visitor->context, rest);
  }
}

/* Each read_ function returns NULL, or the reason that the file is bad. */
static const char *read_header(struct reader *r, struct saw_sheet *sheet) {
  if (!(eat(r, "PANELSAW 1") && eat_line_end(r))) return "this isn't a saw file";
  if (!(eat(r, "SHEET ") && eat_measurement(r, 1, &sheet->length) && eat(r, " ") &&
        eat_measurement(r, 1, &sheet->width)))
    return "expected the sheet's size";

  if (eat(r, " X")) sheet->grain = SAW_X;
  else if (eat(r, " Y")) sheet->grain = SAW_Y;
  else if (eat(r, " -")) sheet->grain = SAW_NO_AXIS;
  else return "expected the sheet's grain";
  if (!eat_line_end(r)) return "expected the end of the line";

  if (!(eat(r, "BLADE ") && eat_measurement(r, 1, &sheet->blade) && eat_line_end(r)))
    return "expected the blade's width";
  if (!(eat(r, "TRIM ") && eat_measurement(r, 0, &sheet->trim))) return "expected the trim";
  if (2 * sheet->trim >= smaller(sheet->length, sheet->width)) return "the trim leaves nothing";
  return eat_line_end(r) ? NULL : "expected the end of the line";
}

static void trim_sheet(struct reader *r, const struct saw_sheet *sheet) {
  struct saw_rect *piece = &r->pieces[r->depth++];
  *piece = (struct saw_rect){.start = {0, 0}, .size = {sheet->length, sheet->width}};
  if (sheet->trim == 0) return;

  waste(r, piece, take_low, SAW_Y, sheet->trim);
  waste(r, piece, take_high, SAW_Y, sheet->trim);
  waste(r, piece, take_low, SAW_X, sheet->trim);
  waste(r, piece, take_high, SAW_X, sheet->trim);
}

/* In UTF-8, the control characters U+0080 to U+009F take two bytes. */
static int is_at_control(const struct reader *r) {
  const unsigned char *at = (const unsigned char *)r->at;
  if (at[0] == 0xC2 && r->end - r->at > 1) return at[1] >= 0x80 && at[1] <= 0x9F;
  return at[0] < ' ' || at[0] == 0x7F;
}

/* Reads the grain and label of a part whose size was measured along `axis`. */
static const char *read_part(struct reader *r, enum saw_axis axis, struct saw_rect rect) {
  struct saw_part part = {.rect = rect};
  if (eat(r, " P ")) part.grain = other(axis);
  else if (eat(r, " A ")) part.grain = axis;
  else if (eat(r, " - ")) part.grain = SAW_NO_AXIS;
  else return "expected the part's grain and label";

  part.label = r->at;
  while (r->at < r->end && !is_at_control(r)) r->at++;
  part.label_size = (size_t)(r->at - part.label);
  if (part.label_size == 0) return "expected the part's label";

  r->visitor->part(r->visitor->context, part);
  return NULL;
}

static const char *read_record(struct reader *r) {
  size_t level;
  if (!eat_level(r, &level)) return "expected END, or a level that's open";
  close_levels_below(r, level);

  enum { STRIP, PART, WASTE } kind;
  if (eat(r, " STRIP ")) kind = STRIP;
  else if (eat(r, " PART ")) kind = PART;
  else if (eat(r, " WASTE ")) kind = WASTE;
  else return "expected STRIP, PART or WASTE";

  struct saw_rect *piece = &r->pieces[level - 1];
  enum saw_axis axis = level % 2 == 1 ? SAW_Y : SAW_X;
  long size;
  if (!eat_measurement(r, 1, &size)) return "expected a size";
  if (size > piece->size[axis]) return "this is larger than what's left of its piece";

  if (kind == STRIP) {
    struct saw_rect strip = cut_off(r, piece, axis, size);
    r->pieces[r->depth++] = strip;
  } else if (kind == PART) {
    const char *reason = read_part(r, axis, cut_off(r, piece, axis, size));
    if (reason) return reason;
  } else {
    if (size == piece->size[axis]) return "this waste leaves nothing";
    waste(r, piece, take_low, axis, size);
  }
  return eat_line_end(r) ? NULL : "expected the end of the line";
}

static const char *read_file(struct reader *r, struct saw_sheet *sheet) {
  const char *reason = read_header(r, sheet);
  if (reason) return reason;
  r->blade = sheet->blade;
  trim_sheet(r, sheet);

  const char *last_line;
  while (last_line = r->at, !eat(r, "END ")) {
    if ((reason = read_record(r))) return reason;
  }
  close_levels_below(r, 0);

  char crc[9];
  snprintf(crc, sizeof crc, "%08" PRIX32, saw_crc32(r->file, (size_t)(last_line - r->file)));
  if (!eat(r, crc)) return "the checksum doesn't match";
  if (!eat_line_end(r)) return "expected the end of the line";
  return r->at == r->end ? NULL : "nothing may follow END";
}

enum saw_status saw_read(const char *file, size_t file_size, struct saw_sheet *sheet,
                         const struct saw_visitor *visitor, struct saw_error *error) {
  /* The sheet is one level, and only a STRIP record opens another. */
  size_t max_depth = 1 + file_size / strlen("1 STRIP 000001");
  struct reader r = {.file = file, .at = file, .end = file + file_size, .line_number = 1,
                     .visitor = visitor, .pieces = calloc(max_depth, sizeof *r.pieces)};
  if (!r.pieces) return SAW_NO_MEMORY;

  error->reason = read_file(&r, sheet);
  error->line_number = r.line_number;
  free(r.pieces);
  return error->reason ? SAW_BAD_FILE : SAW_OK;
}
