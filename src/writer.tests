// The planner and the new writer together, against the old C code.
import ./geometry { Rect }
import ./layout { Layout, Part }
import ./legacy { Legacy }
import ./obstacles
import ./samples { nested_layout, part, pinwheel, rect, row_layout, scattered_layout, small_file }
import ./samples { small_layout, small_sheet, two_sides, two_sides_file }

fn written(layout: Layout) -> Text { write(layout.sheet, planner.plan(layout)) }

test "the new writer writes the example in FORMAT.md" {
  expect written(two_sides()) == two_sides_file
}

test "simple rows match the old writer's file byte for byte" (seed: u64) {
  layout = row_layout(seed)
  expect written(layout) == Legacy.write_rows(layout)
}

test "a part that fills the sheet is written as the old writer does" {
  layout = small_layout([rect(0, 0, 100, 80)])
  expect written(layout) == Legacy.write_rows(layout)
}

test "columns are crosscut first, and the grain's letter turns at each level" {
  parts = [
    part("tall", rect(0, 0, 30, 80), :x),
    part("low", rect(33, 0, 67, 20), :x),
    part("small", rect(40, 25, 10, 10), :x),
  ]
  expect written(Layout { sheet: small_sheet(), parts }) == small_file([
    "1 STRIP 000080",
    "2 PART 000030 A tall",
    "2 STRIP 000067",
    "3 PART 000020 P low",
    "3 WASTE 000002",
    "3 STRIP 000010",
    "4 WASTE 000007",
    "4 PART 000010 A small",
  ])
}

test "a pinwheel has no plan" {
  expect written(small_layout(pinwheel(0, 0))) fails planner.Obstructed { .. }
}

fn covered_cells(rects: [Rect]) -> List<(Int, Int)> {
  var cells = List<(Int, Int)>()
  for place in rects {
    for x in place.x.start..place.x.end() {
      for y in place.y.start..place.y.end() { cells.push((x, y)) }
    }
  }

  cells
}

test "every spot of the sheet ends up in just one part, offcut or kerf" (seed: u64) {
  layout = scattered_layout(seed)
  if not obstacles.find(layout).is_empty() { return }

  rects = Legacy.read(written(layout)).steps.map(step => match step {
    :cut(cut) => cut.kerf
    :part(found) => found.rect
    :offcut(offcut) => offcut
  })

  expect covered_cells(rects).sorted() == covered_cells([rect(0, 0, 100, 80)])
}

test "nested parts read back as they were drawn, and no cut touches one" (seed: u64) {
  layout = nested_layout(seed)
  reading = Legacy.read(written(layout))
  var found = List<Part>()
  for step in reading.steps {
    if step is :part(one) { found.push(one) }
    if step is :cut(cut) {
      expect layout.parts.all(drawn => [Axis.x, :y].any(axis => {
        kerf = cut.kerf.span(axis)
        kerf.end() <= drawn.rect.span(axis).start or drawn.rect.span(axis).end() <= kerf.start
      }))
    }
  }

  expect reading.sheet == layout.sheet
  expect found.size == layout.parts.size and layout.parts.all(drawn => found.has(drawn))
}

test "the nested layouts really do nest" {
  plans = List.filled_by(20, seed => planner.plan(nested_layout(u64(seed))))
  expect plans.count(records => records.any(record => record.level >= 6)) >= 10
}
