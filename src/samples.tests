// Layouts and saw files that several modules' tests use. Measurements are in tenths of a
// millimetre.
import crc
import random
import ./geometry { Axis, Extent, Length, Rect, Span }
import ./layout { Label, Layout, Part, Sheet }
import ./legacy { Cut, Step }

pub fn rect(x: Length, y: Length, length: Extent, width: Extent) -> Rect {
  Rect { x: Span { start: x, size: length }, y: Span { start: y, size: width } }
}

pub fn part(take label: Label, place: Rect, grain: Axis? = none) -> Part {
  Part { label, rect: place, grain }
}

pub fn rip(kerf: Rect) -> Step { :cut(Cut { along: :x, kerf }) }
pub fn crosscut(kerf: Rect) -> Step { :cut(Cut { along: :y, kerf }) }

// A sheet of 100 by 80 with a blade of 3.
pub fn small_sheet(trim: Length = 0) -> Sheet {
  Sheet { length: 100, width: 80, grain: none, blade: 3, trim }
}

pub fn small_layout(rects: [Rect], trim: Length = 0) -> Layout {
  var parts = List<Part>()
  for index, place in rects { parts.push(part("p{index}", place)) }
  Layout { sheet: small_sheet(trim), parts }
}

// Joins lines into a saw file, and ends it with the right checksum.
pub fn sealed(lines: [Str]) -> Text {
  body = lines.map(line => "{line}\r\n").join("")
  "{body}END {crc.crc32(0, body).hex(8).upper_ascii()}\r\n"
}

// A saw file for `small_sheet`.
pub fn small_file(records: [Str], trim: Length = 0) -> Text {
  trim_line = "TRIM {trim.zero_pad(6)}"
  var lines: List<Str> = ["PANELSAW 1", "SHEET 000100 000080 -", "BLADE 000003", trim_line]
  lines.extend(records)
  sealed(lines)
}

// The example in FORMAT.md: as a layout, as a saw file, and as it is drawn.
pub fn two_sides() -> Layout {
  Layout {
    sheet: Sheet { length: 24400, width: 12200, grain: :x, blade: 32, trim: 100 },
    parts: [
      part("Left side", rect(100, 100, 7200, 5600), :x),
      part("Right side", rect(7832, 100, 7200, 5600), :x),
    ],
  }
}

pub const two_sides_file = "PANELSAW 1\r\nSHEET 024400 012200 X\r\nBLADE 000032\r\nTRIM 000100\r\n"
  + "1 STRIP 005600\r\n2 PART 007200 A Left side\r\n2 WASTE 000500\r\n"
  + "2 PART 007200 A Right side\r\nEND E4ECF39C\r\n"

pub const two_sides_text = """
  # Two sides of a base cabinet
  sheet 2440 1220 x
  blade 3.2
  trim 10
  part 10 10 720 560 x Left side
  part 783.2 10 720 560 x Right side
  """

// Four parts that chase each other round a square of 33, with room for the blade between them.
pub fn pinwheel(x: Length, y: Length) -> List<Rect> {
  [
    rect(x, y, 20, 10),
    rect(x + 23, y, 10, 20),
    rect(x + 13, y + 23, 20, 10),
    rect(x, y + 13, 10, 20),
  ]
}

// Scatters parts over a small sheet, a blade or more apart. Many of these layouts can't be cut.
pub fn scattered_layout(seed: u64) -> Layout {
  var rng = random.new(seed), rects = List<Rect>()
  trim = rng.below(5)
  for _ in 0..rng.below(400) {
    length = 1 + rng.below(45)
    width = 1 + rng.below(35)
    x = trim + rng.below(101 - 2 * trim - length)
    y = trim + rng.below(81 - 2 * trim - width)
    is_clear = rects.all(
      other => other.x.end() + 3 <= x
        or x + length + 3 <= other.x.start
        or other.y.end() + 3 <= y
        or y + width + 3 <= other.y.start
    )
    if is_clear and rects.size < 11 { rects.push(rect(x, y, length, width)) }
  }

  small_layout(rects, trim)
}
