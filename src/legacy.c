// The C side of legacy.stet. It only converts between Stet's types and those of legacy/sawfile.h.
// files: legacy
// cc: -Ilegacy legacy/saw_crc.c legacy/saw_read.c legacy/saw_write.c
#include <stdlib.h>
#include "sawfile.h"
#include "stet.h"

static enum saw_axis to_saw_grain(AxisOrNone grain) {
  return !grain.is_some ? SAW_NO_AXIS : grain.value == Axis_x ? SAW_X : SAW_Y;
}

static struct saw_rect to_saw_rect(Rect rect) {
  return (struct saw_rect){.start = {rect.x.start, rect.y.start}, .size = {rect.x.size, rect.y.size}};
}

static StetOutcome legacy_write_rows(Layout layout, StetOutcome ok(Text result)) {
  struct saw_sheet sheet = {
      .length = layout.sheet.length,
      .width = layout.sheet.width,
      .blade = layout.sheet.blade,
      .trim = layout.sheet.trim,
      .grain = to_saw_grain(layout.sheet.grain),
  };
  struct saw_part *parts = stet_allocate(layout.parts.size * sizeof *parts);
  for (size_t i = 0; i < layout.parts.size; i++) {
    Part part = layout.parts.data[i];
    parts[i] = (struct saw_part){to_saw_rect(part.rect), to_saw_grain(part.grain), part.label.data,
                                 part.label.size};
  }

  char *file;
  size_t size;
  enum saw_status status = saw_write_rows(&sheet, parts, layout.parts.size, &file, &size);
  if (status == SAW_NOT_ROWS) return fail_with_NotSimpleRows((NotSimpleRows){0});
  if (status != SAW_OK) return stet_fail("the old writer ran out of memory");

  Text copy = stet_text(file, size);
  free(file);
  return ok(copy);
}

static Axis from_saw_axis(enum saw_axis axis) { return axis == SAW_X ? Axis_x : Axis_y; }

static AxisOrNone from_saw_grain(enum saw_axis grain) {
  return grain == SAW_NO_AXIS ? (AxisOrNone){0} : (AxisOrNone){true, from_saw_axis(grain)};
}

static Rect from_saw_rect(struct saw_rect rect) {
  return (Rect){{rect.start[SAW_X], rect.size[SAW_X]}, {rect.start[SAW_Y], rect.size[SAW_Y]}};
}

static void add_cut(void *steps, enum saw_axis along, struct saw_rect kerf) {
  Cut cut = {from_saw_axis(along), from_saw_rect(kerf)};
  stet_push((StepList *)steps, (Step){.kind = Step_cut, .cut = cut});
}

static void add_part(void *steps, struct saw_part found) {
  Part part = {{found.label, found.label_size}, from_saw_rect(found.rect), from_saw_grain(found.grain)};
  stet_push((StepList *)steps, (Step){.kind = Step_part, .part = part});
}

static void add_offcut(void *steps, struct saw_rect offcut) {
  stet_push((StepList *)steps, (Step){.kind = Step_offcut, .offcut = from_saw_rect(offcut)});
}

static StetOutcome legacy_read(Text file, StetOutcome ok(Reading result)) {
  StepList steps = {0};
  struct saw_visitor visitor = {&steps, add_cut, add_part, add_offcut};
  struct saw_sheet sheet;
  struct saw_error error;
  enum saw_status status = saw_read(file.data, file.size, &sheet, &visitor, &error);
  if (status == SAW_BAD_FILE) {
    return fail_with_BadSawFile((BadSawFile){error.line_number, stet_string(error.reason)});
  }
  if (status != SAW_OK) return stet_fail("the old reader ran out of memory");

  return ok((Reading){
      .sheet = {sheet.length, sheet.width, from_saw_grain(sheet.grain), sheet.blade, sheet.trim},
      .steps = steps,
  });
}
