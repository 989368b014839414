// What the command says to people. Measurements are shown in millimetres.
import unicode
import ./cutting { Cutting, Pass }
import ./geometry { Axis, Rect }
import ./layout { Layout, Need, Part, Piece, Sheet }
import ./obstacles { Obstacle }
import ./program { FailedCheck, Program, Writer }

type Millimetres = Decimal(1)
type SquareMillimetres = Decimal(2)

fn mm(tenths: Int) -> Text { Millimetres.units(tenths).text().without_trailing_zeros() }
fn square_mm(area: Int) -> Text { "{SquareMillimetres.units(area).text().with_commas()} mm²" }
fn size_of(rect: Rect) -> Text { "{mm(rect.x.size)} x {mm(rect.y.size)}" }
fn corner_of(rect: Rect) -> Text { "{mm(rect.x.start)}, {mm(rect.y.start)}" }

table grain_name(grain: Axis?) -> Str {
  some(:x) => "x"
  some(:y) => "y"
  none     => "none"
}

table cut_name(along: Axis) -> Str {
  :x => "rip"
  :y => "crosscut"
}

fn pass_row(number: Int, pass: Pass) -> List<Text> {
  across = pass.cut.along.other()
  kerf = pass.cut.kerf.span(across)
  sawdust = "{across.name} {mm(kerf.start)} to {mm(kerf.end())}"
  ["{number}", cut_name(pass.cut.along), size_of(pass.piece), corner_of(pass.piece), sawdust]
}

fn titled_table(take titles: List<Text>, take rows: List<List<Text>>) -> Text {
  rows.insert(0, titles)
  unicode.format_table(rows, [])
}

fn area_table(cutting: Cutting) -> Text {
  areas = cutting.areas()
  rows: List<List<Text>> = [
    ["Parts", square_mm(areas.parts)],
    ["Offcuts", square_mm(areas.offcuts)],
    ["Sawdust", square_mm(areas.sawdust)],
    ["Sheet", square_mm(cutting.sheet.whole().area())],
  ]
  unicode.format_table(rows, [:left, :right])
}

// The cuts in order, the pieces that they leave, and where the sheet's area went.
pub fn program_listing(cutting: Cutting) -> Text {
  sheet = cutting.sheet
  passes = List.filled_by(cutting.passes.size, index => pass_row(index + 1, cutting.passes[index]))
  parts = cutting.parts.map(part => {
    row: List<Text> = [part.label, size_of(part.rect), corner_of(part.rect), grain_name(part.grain)]
    row
  })

  offcuts = cutting.offcuts.map(offcut => {
    row: List<Text> = [size_of(offcut), corner_of(offcut)]
    row
  })

  sections: List<Text> = [
    "Sheet {size_of(sheet.whole())}, grain {grain_name(sheet.grain)}, "
      + "blade {mm(sheet.blade)}, trim {mm(sheet.trim)}\n",
    titled_table(["Cut", "Kind", "Piece", "At", "Sawdust"], passes),
    titled_table(["Part", "Size", "At", "Grain"], parts),
    titled_table(["Offcut", "At"], offcuts),
    area_table(cutting),
  ]
  sections.join("\n")
}

pub fn summary(program: Program) -> Text {
  cutting = program.cutting
  counts: List<Text> = [
    cutting.parts.size.with_noun("part", "parts"),
    cutting.offcuts.size.with_noun("offcut", "offcuts"),
    cutting.passes.size.with_noun("cut", "cuts"),
  ]
  comparison = if program.is_simple_rows { ", and the same as the old writer's" } else { "" }
  "{counts.join(", ")}. Read back as drawn{comparison}.\n{area_table(cutting).trim_end()}"
}

// Two parts may have the same label, so each comes with its place.
fn part_line(part: Part) -> Text {
  "  {part.label}: {size_of(part.rect)} at {corner_of(part.rect)}\n"
}

// How far apart two rectangles are, in the direction with more room. It's negative if they overlap.
fn widest_gap(a: Rect, b: Rect) -> Int {
  max(
    max(a.x.start - b.x.end(), b.x.start - a.x.end()),
    max(a.y.start - b.y.end(), b.y.start - a.y.end()),
  )
}

fn knot_heading(parts: [Part], sheet: Sheet) -> Text {
  [first, second] = parts else return "No edge-to-edge cut can separate these parts"
  gap = widest_gap(first.rect, second.rect)
  if gap < 0 { return "These parts overlap" }
  "These parts are {mm(gap)} apart, and the blade needs {mm(sheet.blade)}"
}

fn obstacle_text(obstacle: Obstacle, sheet: Sheet) -> Text {
  match obstacle {
    :outside(part) => {
      place = if sheet.whole().contains(part.rect) { "into the trim" } else { "off the sheet" }
      "This part runs {place}:\n{part_line(part)}"
    }
    :against_grain(part) => {
      (drawn, actual) = (grain_name(part.grain), grain_name(sheet.grain))
      "This part's grain is {drawn}, but the sheet's is {actual}:\n{part_line(part)}"
    }
    :knot(parts) => "{knot_heading(parts, sheet)}:\n{parts.map(part_line).join("")}"
  }
}

pub fn obstacle_list(found: [Obstacle], sheet: Sheet) -> Text {
  found.map(obstacle => obstacle_text(obstacle, sheet)).join("")
}

// As `input_file` reads it.
fn layout_text(layout: Layout) -> Text {
  sheet = layout.sheet
  var text = "sheet {mm(sheet.length)} {mm(sheet.width)} {grain_name(sheet.grain)}\n"
  text.add("blade {mm(sheet.blade)}\ntrim {mm(sheet.trim)}\n")
  for part in layout.parts {
    Rect { x, y } = part.rect
    place = "{mm(x.start)} {mm(y.start)} {mm(x.size)} {mm(y.size)}"
    text.add("part {place} {grain_name(part.grain)} {part.label}\n")
  }

  text
}

pub fn arrangement(layouts: [Layout]) -> Text {
  sheets = List.filled_by(layouts.size, index => {
    "# Sheet {index + 1} of {layouts.size}\n{layout_text(layouts[index])}"
  })

  sheets.join("\n")
}

pub fn arrangement_summary(layouts: [Layout]) -> Text {
  pieces = layouts.sum(layout => layout.parts.size)
  "{layouts.size.with_noun("sheet", "sheets")}, {pieces.with_noun("piece", "pieces")}."
}

fn misfit_line(piece: Piece) -> Text {
  size = "{mm(piece.length)} x {mm(piece.width)}"
  "{piece.label} doesn't fit: {size}, grain {grain_name(piece.grain)}"
}

pub fn misfit_list(needs: [Need]) -> Text { needs.map(need => misfit_line(need.piece)).join("\n") }

table file_of(writer: Writer) -> Str {
  :old_writer => "the old writer's file"
  :new_writer => "the new writer's file"
}

pub fn failed_check(check: FailedCheck) -> Text {
  match check {
    :unreadable(writer, e) => "{file_of(writer)} can't be read at line {e.line_number}: {e.reason}"
    :impossible(writer, e) => "{file_of(writer)} can't be sawn: {e.message}"
    :not_as_drawn(writer) => "{file_of(writer)} doesn't read back as drawn"
    :end_not_whole => "the sheet's end doesn't read back as one offcut"
    :writers_differ => "the new writer's file isn't the same as the old writer's"
  }
}
