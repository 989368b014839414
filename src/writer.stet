// The new writer. It spells out a plan as a saw file (FORMAT.md).
import crc
import ./geometry { Axis, Length }
import ./layout { Sheet }
import ./planner { Record }

pub const first_line = "PANELSAW 1"

fn digits(measurement: Length) -> Text { measurement.zero_pad(6) }

table sheet_grain(grain: Axis?) -> Str {
  some(:x) => "X"
  some(:y) => "Y"
  none     => "-"
}

// A level's cuts cross the axis that it measures, so a grain along that axis is across the cuts.
fn part_grain(grain: Axis?, level: Int) -> Str {
  direction = grain else return "-"
  if direction == planner.measured_axis(level) { "A" } else { "P" }
}

fn record_line(record: Record) -> Text {
  Record { level, size, action } = record
  match action {
    :waste => "{level} WASTE {digits(size)}"
    :strip => "{level} STRIP {digits(size)}"
    :part(part) => "{level} PART {digits(size)} {part_grain(part.grain, level)} {part.label}"
  }
}

pub fn write(sheet: Sheet, records: [Record]) -> Text {
  var file = "{first_line}\r\n"
  file.add("SHEET {digits(sheet.length)} {digits(sheet.width)} {sheet_grain(sheet.grain)}\r\n")
  file.add("BLADE {digits(sheet.blade)}\r\n")
  file.add("TRIM {digits(sheet.trim)}\r\n")
  for record in records { file.add("{record_line(record)}\r\n") }

  checksum = crc.crc32(0, file)
  file.add("END {checksum.hex(8).upper_ascii()}\r\n")
  file
}
