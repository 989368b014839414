// The C side of legacy.stet. It only converts between Stet's types and those of legacy/sawfile.h.
// files: legacy
// cc: -Ilegacy legacy/saw_crc.c legacy/saw_write.c
#include <stdlib.h>
#include "sawfile.h"
#include "stet.h"

static enum saw_axis to_saw_grain(AxisOrNone grain) {
  return !grain.is_some ? SAW_NO_AXIS : grain.value == Axis_x ? SAW_X : SAW_Y;
}

static struct saw_rect to_saw_rect(Rect rect) {
  return (struct saw_rect){.start = {rect.x.start, rect.y.start}, .size = {rect.x.size, rect.y.size}};
}

static StetOutcome legacy_write_rows(Layout layout, StetOutcome ok(Bytes result)) {
  struct saw_sheet sheet = {
      .length = layout.sheet.length,
      .width = layout.sheet.width,
      .blade = layout.sheet.blade,
      .trim = layout.sheet.trim,
      .grain = to_saw_grain(layout.sheet.grain),
  };
  struct saw_part *parts = stet_allocate(layout.parts.size * sizeof *parts);
  for (size_t i = 0; i < layout.parts.size; i++) {
    Part part = layout.parts.data[i];
    parts[i] = (struct saw_part){to_saw_rect(part.rect), to_saw_grain(part.grain), part.label.data,
                                 part.label.size};
  }

  char *file;
  size_t size;
  enum saw_status status = saw_write_rows(&sheet, parts, layout.parts.size, &file, &size);
  if (status == SAW_NOT_ROWS) return fail_with_NotSimpleRows((NotSimpleRows){0});
  if (status != SAW_OK) return stet_fail("the old writer ran out of memory");

  Bytes copy = stet_bytes(file, size);
  free(file);
  return ok(copy);
}
