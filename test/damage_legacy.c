/* Damages a saw file in many ways, and gives each to the old reader. sanitize.sh runs this. */
#undef NDEBUG
#include <assert.h>
#include <inttypes.h>
#include <stdio.h>
#include <stdlib.h>
#include <string.h>
#include "sawfile.h"

static const char sample[] =
    "PANELSAW 1\r\nSHEET 024400 012200 X\r\nBLADE 000032\r\nTRIM 000100\r\n"
    "1 WASTE 000010\r\n1 STRIP 005600\r\n2 PART 007200 A Side\r\n2 STRIP 003000\r\n"
    "3 PART 001000 P Rail\r\n3 STRIP 002000\r\n4 WASTE 000500\r\n4 PART 000800 - Block\r\n"
    "1 PART 006000 P Top\r\n";

struct findings {
  int64_t area;
  struct saw_part parts[32];
  size_t part_count;
};

static void add_area(void *findings, struct saw_rect rect) {
  assert(rect.size[SAW_X] > 0 && rect.size[SAW_Y] > 0);
  ((struct findings *)findings)->area += (int64_t)rect.size[SAW_X] * rect.size[SAW_Y];
}

static void add_cut(void *findings, enum saw_axis along, struct saw_rect kerf) {
  assert(along != SAW_NO_AXIS);
  add_area(findings, kerf);
}

static void add_part(void *context, struct saw_part part) {
  struct findings *findings = context;
  findings->parts[findings->part_count++] = part;
  add_area(findings, part.rect);
}

/* Returns 1 if the reader accepts the file, after giving its parts to the old writer. */
static int try_file(const char *bytes, size_t size) {
  char *file = malloc(size); /* With no room to spare, a read past the end is caught. */
  memcpy(file, bytes, size);
  struct findings findings = {0};
  struct saw_visitor visitor = {&findings, add_cut, add_part, add_area};
  struct saw_sheet sheet;
  struct saw_error error;
  enum saw_status status = saw_read(file, size, &sheet, &visitor, &error);
  assert(status == SAW_OK || status == SAW_BAD_FILE);

  if (status == SAW_OK) {
    assert(findings.area == (int64_t)sheet.length * sheet.width);
    char *written;
    size_t written_size;
    size_t count = (size_t)rand() % (findings.part_count + 1);
    if (saw_write_rows(&sheet, findings.parts, count, &written, &written_size) == SAW_OK) free(written);
  }
  free(file);
  return status == SAW_OK;
}

int main(void) {
  int accepted = 0;
  for (int round = 0; round < 200000; round++) {
    char file[sizeof sample + 16];
    size_t size = strlen(sample);
    memcpy(file, sample, size);
    for (int changes = rand() % 4; changes >= 0; changes--) {
      file[(size_t)rand() % size] = (char)(rand() % 4 ? '0' + rand() % 10 : rand());
    }

    /* The checksum is made to fit, or it would be all that was tested. */
    size += (size_t)sprintf(file + size, "END %08" PRIX32 "\r\n", saw_crc32(file, size));
    accepted += try_file(file, rand() % 4 ? size : (size_t)rand() % size);
  }
  assert(accepted > 1000);
  return 0;
}
