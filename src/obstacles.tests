import ./geometry { Axis, Rect }
import ./model { can_be_cut }
import ./samples { part, pinwheel, rect, scattered_layout, small_layout, small_sheet, two_sides }

fn knot_labels(rects: [Rect]) -> List<Text> {
  find(small_layout(rects)).map(obstacle => {
    :knot(parts) = obstacle else panic("these tests only have knots")
    parts.map(part => part.label).sorted().join(" ")
  })
}

test "rows have no obstacles" { expect find(two_sides()).is_empty() }

test "a layout is refused just when no sequence of cuts exists" (seed: u64) {
  layout = scattered_layout(seed)
  expect find(layout).is_empty() == can_be_cut(layout.parts.map(part => part.rect), 3)
}

test "the scattered layouts include many that can be cut, and many that can't" {
  refused =
    List.filled_by(200, seed => find(scattered_layout(u64(seed)))).count(found => found.size > 0)
  expect 40 <= refused <= 160
}

test "each pinwheel is a knot, and the part beside them isn't named" {
  expect knot_labels(pinwheel(0, 0) + [rect(0, 50, 90, 10)] + pinwheel(40, 0))
    == ["p0 p1 p2 p3", "p5 p6 p7 p8"]
}

test "two parts are a knot if the blade doesn't fit between them" {
  first = rect(0, 0, 10, 10)
  expect knot_labels([first, rect(13, 0, 10, 10)]).is_empty()
  expect knot_labels([
    first,
    each(rect(12, 0, 10, 10), rect(12, 12, 5, 5), rect(2, 2, 2, 2), first),
  ]) == ["p0 p1"]
}

test "a part may touch the trim, but not enter it" {
  expect find(small_layout([rect(5, 5, 90, 70)], trim: 5)).is_empty()
  place = each(rect(4, 5, 9, 9), rect(5, 4, 9, 9), rect(5, 5, 91, 9), rect(5, 5, 9, 71))
  expect find(small_layout([place], trim: 5)) == [:outside(part("p0", place))]
}

test "a part's grain can't cross the sheet's" {
  grains: List<Axis?> = [:x, :y, none]
  sheet = Sheet { ..small_sheet(), grain: grains[each(0..3)] }
  door = part("Door", rect(0, 0, 10, 10), grains[each(0..3)])
  is_crossed = sheet.grain is not none and door.grain is not none and sheet.grain != door.grain
  expected: List<Obstacle> = if is_crossed { [:against_grain(door)] } else { [] }
  expect find(Layout { sheet, parts: [door] }) == expected
}

test "a part in a pinwheel's eye isn't named" {
  expect knot_labels(pinwheel(0, 0) + [rect(13, 13, 7, 7)]) == ["p0 p1 p2 p3"]
}
