import ./geometry { Rect }
import ./samples { rect, small_layout }

fn describe(rects: [Rect], axis: Axis) -> List<Text> {
  bands = split(small_layout(rects).parts, axis, 3)
  bands.map(band => "{band.start}-{band.end} {band.parts.map(part => part.label).join(" ")}")
}

test "no parts make no bands" { expect describe([], :x).is_empty() }

test "a gap has to be as wide as the blade" {
  expect describe([rect(13, 0, 5, 5), rect(0, 0, 10, 5)], :x) == ["0-10 p1", "13-18 p0"]
  expect describe([rect(12, 0, 5, 5), rect(0, 0, 10, 5)], :x) == ["0-17 p1 p0"]
}

test "a long part blocks the gap between two short ones beside it" {
  rects = [rect(0, 0, 50, 5), rect(1, 10, 5, 5), rect(30, 10, 5, 5)]
  expect describe(rects, :x) == ["0-50 p0 p1 p2"]
  expect describe(rects, :y) == ["0-5 p0", "10-15 p1 p2"]
}
