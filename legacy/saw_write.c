/* The old writer. It rips the sheet into rows, and crosscuts each row into parts. */
#define _POSIX_C_SOURCE 200809L
#include <inttypes.h>
#include <stdio.h>
#include <stdlib.h>
#include "sawfile.h"

static int by_row_then_x(const void *left, const void *right) {
  const long *a = ((const struct saw_part *)left)->rect.start;
  const long *b = ((const struct saw_part *)right)->rect.start;
  enum saw_axis axis = a[SAW_Y] != b[SAW_Y] ? SAW_Y : SAW_X;
  return (a[axis] > b[axis]) - (a[axis] < b[axis]);
}

/* Writes a row of sorted parts. Returns 0 if they aren't a simple row. */
static int write_row(FILE *out, const struct saw_sheet *sheet, const struct saw_part *row,
                     size_t count) {
  long width = row[0].rect.size[SAW_Y], next_x = sheet->trim;
  fprintf(out, "1 STRIP %06ld\r\n", width);

  for (const struct saw_part *part = row; part < row + count; part++) {
    long x = part->rect.start[SAW_X], length = part->rect.size[SAW_X];
    if (part->rect.size[SAW_Y] != width) return 0;
    if (x < next_x || x + length > sheet->length - sheet->trim) return 0;

    if (x > next_x) fprintf(out, "2 WASTE %06ld\r\n", x - next_x);
    /* Level 2 cuts along y, so a grain along x is across its cuts. */
    fprintf(out, "2 PART %06ld %c ", length, "AP-"[part->grain]);
    fwrite(part->label, 1, part->label_size, out);
    fputs("\r\n", out);
    next_x = x + length + sheet->blade;
  }
  return 1;
}

/* Writes the rows of sorted parts. Returns 0 if they aren't simple rows. */
static int write_rows(FILE *out, const struct saw_sheet *sheet, const struct saw_part *parts,
                      size_t count) {
  long next_y = sheet->trim;
  for (size_t first = 0, end = 0; first < count; first = end) {
    long y = parts[first].rect.start[SAW_Y], width = parts[first].rect.size[SAW_Y];
    if (y < next_y || y + width > sheet->width - sheet->trim) return 0;
    while (end < count && parts[end].rect.start[SAW_Y] == y) end++;

    if (y > next_y) fprintf(out, "1 WASTE %06ld\r\n", y - next_y);
    if (!write_row(out, sheet, parts + first, end - first)) return 0;
    next_y = y + width + sheet->blade;
  }
  return 1;
}

enum saw_status saw_write_rows(const struct saw_sheet *sheet, struct saw_part *parts, size_t count,
                               char **file, size_t *file_size) {
  FILE *out = open_memstream(file, file_size);
  if (!out) return SAW_NO_MEMORY;
  if (count > 0) qsort(parts, count, sizeof *parts, by_row_then_x);

  fputs("PANELSAW 1\r\n", out);
  fprintf(out, "SHEET %06ld %06ld %c\r\n", sheet->length, sheet->width, "XY-"[sheet->grain]);
  fprintf(out, "BLADE %06ld\r\nTRIM %06ld\r\n", sheet->blade, sheet->trim);
  enum saw_status status = write_rows(out, sheet, parts, count) ? SAW_OK : SAW_NOT_ROWS;

  /* Flushing brings *file and *file_size up to date. */
  if (fflush(out) == 0) fprintf(out, "END %08" PRIX32 "\r\n", saw_crc32(*file, *file_size));
  if (ferror(out)) status = SAW_NO_MEMORY;
  if (fclose(out) != 0) status = SAW_NO_MEMORY;
  if (status != SAW_OK) free(*file);
  return status;
}
