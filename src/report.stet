// What the command says to people. Measurements are shown in millimetres.
import unicode
import ./cutting { Cutting, Pass }
import ./geometry { Axis, Millimetres, Rect }

type SquareMillimetres = Decimal(2)

fn mm(tenths: Int) -> Text { Millimetres.units(tenths).text().without_trailing_zeros() }
fn square_mm(area: Int) -> Text { "{SquareMillimetres.units(area).text().with_commas()} mm²" }
fn size_of(rect: Rect) -> Text { "{mm(rect.x.size)} x {mm(rect.y.size)}" }
fn corner_of(rect: Rect) -> Text { "{mm(rect.x.start)}, {mm(rect.y.start)}" }

table grain_name(grain: Axis?) -> Str {
  some(:x) => "x"
  some(:y) => "y"
  none     => "none"
}

table cut_name(along: Axis) -> Str {
  :x => "rip"
  :y => "crosscut"
}

fn pass_row(number: Int, pass: Pass) -> List<Text> {
  across = pass.cut.along.other()
  kerf = pass.cut.kerf.span(across)
  sawdust = "{across.name} {mm(kerf.start)} to {mm(kerf.end())}"
  ["{number}", cut_name(pass.cut.along), size_of(pass.piece), corner_of(pass.piece), sawdust]
}

fn titled_table(take titles: List<Text>, take rows: List<List<Text>>) -> Text {
  rows.insert(0, titles)
  unicode.format_table(rows, [])
}

fn area_table(cutting: Cutting) -> Text {
  areas = cutting.areas()
  rows: List<List<Text>> = [
    ["Parts", square_mm(areas.parts)],
    ["Offcuts", square_mm(areas.offcuts)],
    ["Sawdust", square_mm(areas.sawdust)],
    ["Sheet", square_mm(cutting.sheet.whole().area())],
  ]
  unicode.format_table(rows, [:left, :right])
}

// The cuts in order, the pieces that they leave, and where the sheet's area went.
pub fn cut_list(cutting: Cutting) -> Text {
  sheet = cutting.sheet
  passes = List.filled_by(cutting.passes.size, index => pass_row(index + 1, cutting.passes[index]))
  parts = cutting.parts.map(part => {
    row: List<Text> = [part.label, size_of(part.rect), corner_of(part.rect), grain_name(part.grain)]
    row
  })

  offcuts = cutting.offcuts.map(offcut => {
    row: List<Text> = [size_of(offcut), corner_of(offcut)]
    row
  })

  sections: List<Text> = [
    "Sheet {size_of(sheet.whole())}, grain {grain_name(sheet.grain)}, "
      + "blade {mm(sheet.blade)}, trim {mm(sheet.trim)}\n",
    titled_table(["Cut", "Kind", "Piece", "At", "Sawdust"], passes),
    titled_table(["Part", "Size", "At", "Grain"], parts),
    titled_table(["Offcut", "At"], offcuts),
    area_table(cutting),
  ]
  sections.join("\n")
}
