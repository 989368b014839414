// Layouts and saw files that several modules' tests use. Measurements are in tenths of a
// millimetre.
import crc
import ./geometry { Axis, Extent, Length, Rect, Span }
import ./layout { Label, Layout, Part, Sheet }
import ./legacy { Cut, Step }

pub fn rect(x: Length, y: Length, length: Extent, width: Extent) -> Rect {
  Rect { x: Span { start: x, size: length }, y: Span { start: y, size: width } }
}

pub fn part(take label: Label, place: Rect, grain: Axis? = none) -> Part {
  Part { label, rect: place, grain }
}

pub fn rip(kerf: Rect) -> Step { :cut(Cut { along: :x, kerf }) }
pub fn crosscut(kerf: Rect) -> Step { :cut(Cut { along: :y, kerf }) }

// A sheet of 100 by 80 with a blade of 3.
pub fn small_sheet(trim: Length = 0) -> Sheet {
  Sheet { length: 100, width: 80, grain: none, blade: 3, trim }
}

pub fn small_layout(rects: [Rect], trim: Length = 0) -> Layout {
  var parts = List<Part>()
  for index, place in rects { parts.push(part("p{index}", place)) }
  Layout { sheet: small_sheet(trim), parts }
}

// Joins lines into a saw file, and ends it with the right checksum.
pub fn sealed(lines: [Str]) -> Text {
  body = lines.map(line => "{line}\r\n").join("")
  "{body}END {crc.crc32(0, body).hex(8).upper_ascii()}\r\n"
}

// A saw file for `small_sheet`.
pub fn small_file(records: [Str], trim: Length = 0) -> Text {
  trim_line = "TRIM {trim.zero_pad(6)}"
  var lines: List<Str> = ["PANELSAW 1", "SHEET 000100 000080 -", "BLADE 000003", trim_line]
  lines.extend(records)
  sealed(lines)
}

// The example in FORMAT.md: as a layout, as a saw file, and as it is drawn.
pub fn two_sides() -> Layout {
  Layout {
    sheet: Sheet { length: 24400, width: 12200, grain: :x, blade: 32, trim: 100 },
    parts: [
      part("Left side", rect(100, 100, 7200, 5600), :x),
      part("Right side", rect(7832, 100, 7200, 5600), :x),
    ],
  }
}

pub const two_sides_file = "PANELSAW 1\r\nSHEET 024400 012200 X\r\nBLADE 000032\r\nTRIM 000100\r\n"
  + "1 STRIP 005600\r\n2 PART 007200 A Left side\r\n2 WASTE 000500\r\n"
  + "2 PART 007200 A Right side\r\nEND E4ECF39C\r\n"

pub const two_sides_text = """
  # Two sides of a base cabinet
  sheet 2440 1220 x
  blade 3.2
  trim 10
  part 10 10 720 560 x Left side
  part 783.2 10 720 560 x Right side
  """
