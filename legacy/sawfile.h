/* Panel saw files, as FORMAT.md describes them. Measurements are in tenths of a millimetre. */
#ifndef SAWFILE_H
#define SAWFILE_H

#include <stddef.h>
#include <stdint.h>

enum saw_status { SAW_OK, SAW_NO_MEMORY, SAW_NOT_ROWS, SAW_BAD_FILE };

/* These index the arrays of a saw_rect. Only a grain can be SAW_NO_AXIS. */
enum saw_axis { SAW_X, SAW_Y, SAW_NO_AXIS };

struct saw_rect {
  long start[2], size[2];
};

struct saw_sheet {
  long length, width, blade, trim;
  enum saw_axis grain;
};

struct saw_part {
  struct saw_rect rect;
  enum saw_axis grain;
  const char *label; /* Not terminated. */
  size_t label_size;
};

/* Told of each step in order. A part or an offcut comes after the cuts that free it. */
struct saw_visitor {
  void *context;
  void (*cut)(void *context, enum saw_axis along, struct saw_rect kerf);
  void (*part)(void *context, struct saw_part part); /* The label points into the file. */
  void (*offcut)(void *context, struct saw_rect offcut);
};

struct saw_error {
  size_t line_number;
  const char *reason;
};

uint32_t saw_crc32(const char *bytes, size_t size);

/* Writes a layout of simple rows, and sorts `parts` as it does. After SAW_OK, free *file. */
enum saw_status saw_write_rows(const struct saw_sheet *sheet, struct saw_part *parts, size_t count,
                               char **file, size_t *file_size);

/* Turns a file into rectangles. After SAW_BAD_FILE, *error says why, and any steps that were
 * already visited mean nothing. */
enum saw_status saw_read(const char *file, size_t file_size, struct saw_sheet *sheet,
                         const struct saw_visitor *visitor, struct saw_error *error);

#endif
