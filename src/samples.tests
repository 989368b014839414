// Layouts and saw files that several modules' tests use. Measurements are in tenths of a
// millimetre.
import crc
import random
import ./geometry { Axis, Extent, Length, Rect, Span }
import ./layout { Count, CutList, Label, Layout, Need, Part, Piece, Sheet }
import ./legacy { Cut, Step }
import ./model

pub fn rect(x: Length, y: Length, length: Extent, width: Extent) -> Rect {
  Rect { x: Span { start: x, size: length }, y: Span { start: y, size: width } }
}

pub fn part(take label: Label, place: Rect, grain: Axis? = none) -> Part {
  Part { label, rect: place, grain }
}

pub fn need(count: Count, length: Extent, width: Extent, grain: Axis?, take label: Label) -> Need {
  Need { count, piece: Piece { label, length, width, grain } }
}

pub fn rip(kerf: Rect) -> Step { :cut(Cut { along: :x, kerf }) }
pub fn crosscut(kerf: Rect) -> Step { :cut(Cut { along: :y, kerf }) }

// A sheet of 100 by 80 with a blade of 3.
pub fn small_sheet(trim: Length = 0) -> Sheet {
  Sheet { length: 100, width: 80, grain: none, blade: 3, trim }
}

pub fn small_layout(rects: [Rect], trim: Length = 0) -> Layout {
  var parts = List<Part>()
  for index, place in rects { parts.push(part("p{index}", place)) }
  Layout { sheet: small_sheet(trim), parts }
}

// Joins lines into a saw file, and ends it with the right checksum.
pub fn sealed(lines: [Str]) -> Text {
  body = lines.map(line => "{line}\r\n").join("")
  "{body}END {crc.crc32(0, body).hex(8).upper_ascii()}\r\n"
}

// A saw file for `small_sheet`.
pub fn small_file(records: [Str], trim: Length = 0) -> Text {
  trim_line = "TRIM {trim.zero_pad(6)}"
  var lines: List<Str> = ["PANELSAW 1", "SHEET 000100 000080 -", "BLADE 000003", trim_line]
  lines.extend(records)
  sealed(lines)
}

// The example in FORMAT.md: as a layout, as a saw file, and as it is drawn.
pub fn two_sides() -> Layout {
  Layout {
    sheet: Sheet { length: 24400, width: 12200, grain: :x, blade: 32, trim: 100 },
    parts: [
      part("Left side", rect(100, 100, 7200, 5600), :x),
      part("Right side", rect(7832, 100, 7200, 5600), :x),
    ],
  }
}

pub const two_sides_file = "PANELSAW 1\r\nSHEET 024400 012200 X\r\nBLADE 000032\r\nTRIM 000100\r\n"
  + "1 STRIP 005600\r\n2 PART 007200 A Left side\r\n2 WASTE 000500\r\n"
  + "2 PART 007200 A Right side\r\nEND E4ECF39C\r\n"

pub const two_sides_text = """
  # Two sides of a base cabinet
  sheet 2440 1220 x
  blade 3.2
  trim 10
  part 10 10 720 560 x Left side
  part 783.2 10 720 560 x Right side
  """

fn millimetres(tenths: [Int]) -> Text { tenths.map(n => "{n / 10}.{n % 10}").join(" ") }

// A layout as its user would write it.
pub fn layout_text(layout: Layout) -> Text {
  sheet = layout.sheet
  var text = "sheet {millimetres([sheet.length, sheet.width])} {sheet.grain?.name else "none"}\n"
  text.add("blade {millimetres([sheet.blade])}\ntrim {millimetres([sheet.trim])}\n")
  for drawn in layout.parts {
    Rect { x, y } = drawn.rect
    place = millimetres([x.start, y.start, x.size, y.size])
    text.add("part {place} {drawn.grain?.name else "none"} {drawn.label}\n")
  }

  text
}

// A cut list as its user would write it.
pub fn list_text(list: CutList) -> Text {
  var text = layout_text(Layout { sheet: list.sheet, parts: [] })
  for listed in list.needs {
    Piece { label, length, width, grain } = listed.piece
    size = millimetres([length, width])
    text.add("need {listed.count} {size} {grain?.name else "none"} {label}\n")
  }

  text
}

// All that Unicode counts as the end of a line.
pub table LineEnd     | text: Str {
  lf                  | "\n"
  cr_lf               | "\r\n"
  cr                  | "\r"
  vertical_tab        | "\u{b}"
  form_feed           | "\u{c}"
  next_line           | "\u{85}"
  line_separator      | "\u{2028}"
  paragraph_separator | "\u{2029}"
}

// Every control character is among these, and so is every byte that can follow a character's first.
pub fn early_characters() -> List<Text> {
  List.filled_by(0x800, code => "{Char.of(u32(code)) else panic("it's below the surrogates")}")
}

// Four parts that chase each other round a square of 33, with room for the blade between them.
pub fn pinwheel(x: Length, y: Length) -> List<Rect> {
  [
    rect(x, y, 20, 10),
    rect(x + 23, y, 10, 20),
    rect(x + 13, y + 23, 20, 10),
    rect(x, y + 13, 10, 20),
  ]
}

// Scatters parts over a small sheet, a blade or more apart. Many of these layouts can't be cut.
pub fn scattered_layout(seed: u64) -> Layout {
  var rng = random.new(seed), rects = List<Rect>()
  trim = rng.below(5)
  for _ in 0..rng.below(400) {
    length = 1 + rng.below(45)
    width = 1 + rng.below(35)
    x = trim + rng.below(101 - 2 * trim - length)
    y = trim + rng.below(81 - 2 * trim - width)
    is_clear = rects.all(
      other => other.x.end() + 3 <= x
        or x + length + 3 <= other.x.start
        or other.y.end() + 3 <= y
        or y + width + 3 <= other.y.start
    )
    if is_clear and rects.size < 11 { rects.push(rect(x, y, length, width)) }
  }

  small_layout(rects, trim)
}

// Leans toward the awkward margins: none, a sliver, and about one or two blades.
fn random_margin(edit rng: random.Rng, blade: Int) -> Int {
  if rng.below(2) == 0 { 0 } else { rng.below(2 * blade + 3) }
}

// Fills a span with shorter ones, which are a blade or more apart.
fn random_spans(edit rng: random.Rng, room: Span, blade: Int) -> List<Span> {
  var spans = List<Span>(), start = room.start + random_margin(edit rng, blade)
  while start < room.end() and rng.below(12) > 0 {
    size = min(1 + rng.below(room.size), room.end() - start)
    spans.push(Span { start, size })
    start += size + blade + random_margin(edit rng, blade)
  }

  spans
}

fn random_grain(edit rng: random.Rng) -> Axis? { Axis.all.get(rng.below(3)) }

// With so thin a blade and trim, margins often match one of them exactly.
fn thin_blade_sheet(edit rng: random.Rng) -> Sheet {
  Sheet {
    length: 30 + rng.below(30_000),
    width: 30 + rng.below(20_000),
    grain: random_grain(edit rng),
    blade: 1 + rng.below(6),
    trim: rng.below(10),
  }
}

// Divides a sheet into strips within strips, and lists the parts in no order.
fn divided_layout(seed: u64, chosen_sheet: Sheet?, levels: Int) -> Layout {
  var rng = random.new(seed)
  sheet = chosen_sheet else thin_blade_sheet(edit rng)
  var pieces: List<Rect> = [sheet.usable()]
  for level in 0..levels {
    axis: Axis = if level % 2 == 0 { :y } else { :x }
    var divided = List<Rect>()
    for piece in pieces {
      if level >= 2 and rng.below(3) == 0 {
        divided.push(piece)
        continue
      }

      for span in random_spans(edit rng, piece.span(axis), sheet.blade) {
        divided.push(piece.with_span(axis, span))
      }
    }

    pieces = divided
  }

  rng.shuffle(edit pieces)
  var parts = List<Part>()
  for index, piece in pieces {
    grain = random_grain(edit rng).map(drawn => sheet.grain else drawn)
    parts.push(part("Part {index % 7}", piece, grain))
  }

  Layout { sheet, parts }
}

pub fn row_layout(seed: u64, sheet: Sheet? = none) -> Layout { divided_layout(seed, sheet, 2) }
pub fn nested_layout(seed: u64, sheet: Sheet? = none) -> Layout { divided_layout(seed, sheet, 9) }

// Rows or nested parts in one corner of a sheet, which leave any amount of it unused.
pub fn small_job(seed: u64, chosen_sheet: Sheet? = none) -> Layout {
  var rng = random.new(~seed)
  sheet = chosen_sheet else two_sides().sheet
  length = sheet.length - rng.below(sheet.usable().x.size)
  width = sheet.width - rng.below(sheet.usable().y.size)
  corner = divided_layout(seed, Sheet { ..sheet, length, width }, 2 + rng.below(4))
  Layout { sheet, parts: corner.parts }
}

pub type ShopBlade = Int where 1 <= it <= 200

// A scattered layout, enlarged until its narrowest gaps are about as wide as this blade.
pub fn enlarged_layout(seed: u64, blade: ShopBlade) -> Layout {
  small = scattered_layout(seed)
  scale = max((blade + 1) / 3, 1)
  parts = small.parts.map(drawn => {
    Rect { x, y } = drawn.rect
    part(drawn.label, rect(x.start * scale, y.start * scale, x.size * scale, y.size * scale))
  })

  trim = small.sheet.trim * scale
  Layout {
    sheet: Sheet { length: 100 * scale, width: 80 * scale, grain: none, blade, trim },
    parts,
  }
}

// Moves or stretches a span by the least that can be drawn.
fn nudged(edit rng: random.Rng, span: Span) -> Span {
  Span {
    start: Length.of(span.start + rng.below(3) - 1) else span.start,
    size: Extent.of(span.size + rng.below(2)) else span.size,
  }
}

// A few nested parts, after up to three slips of the pencil. Some of those do no harm.
pub fn misdrawn_layout(seed: u64, sheet: Sheet) -> Layout {
  var rng = random.new(~seed), layout = divided_layout(seed, sheet, 4)
  edit parts = layout.parts
  parts.truncate(7)
  for _ in 0..min(rng.below(4), parts.size) {
    index = rng.below(parts.size)
    match rng.below(6) {
      0 => parts.push(parts[index])
      1 => parts[index].grain = random_grain(edit rng)
      2 | 3 => parts[index].rect.x = nudged(edit rng, parts[index].rect.x)
      else => parts[index].rect.y = nudged(edit rng, parts[index].rect.y)
    }
  }

  layout
}

// On so small a sheet, pieces often fit exactly, and spaces often have the same area.
fn tiny_sheet(edit rng: random.Rng) -> Sheet {
  Sheet {
    length: 5 + rng.below(20),
    width: 5 + rng.below(20),
    grain: random_grain(edit rng),
    blade: 1 + rng.below(2),
    trim: rng.below(3),
  }
}

// A list whose pieces all fit, though some only if they're turned.
pub fn random_list(seed: u64, chosen_sheet: Sheet? = none) -> CutList {
  var rng = random.new(seed), needs = List<Need>()
  sheet = chosen_sheet else tiny_sheet(edit rng)
  room = max(sheet.length, sheet.width) - 2 * sheet.trim
  for index in 0..rng.below(30) {
    longest = room.ceil_div(1 + rng.below(5))
    length = 1 + rng.below(longest)
    width = 1 + rng.below(longest)
    listed = need(1 + rng.below(4), length, width, random_grain(edit rng), "Piece {index % 7}")
    if not model.ways_of(listed.piece, sheet).is_empty() { needs.push(listed) }
  }

  CutList { sheet, needs }
}
