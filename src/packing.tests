import ./samples { need, part, rect, small_sheet }

// The trim leaves 90 by 70, and the blade is 3.
fn spaces_after(length: Extent, width: Extent) -> List<Rect> {
  var packing = Packing(small_sheet(5))
  packing.place(need(1, length, width, none, "a").piece, 0)
  packing.spaces
}

test spaces_after {
  40, 30 => [rect(48, 5, 47, 30), rect(5, 38, 90, 37)]
  86, 67 => [rect(94, 5, 1, 67)]
  87, 66 => [rect(5, 74, 90, 1)]
  89, 69 => []
  90, 70 => []
}

test "a layout has its parts as they lie, ordered by y and then x" {
  var packing = Packing(small_sheet())
  packing.place(need(1, 40, 30, :x, "corner").piece, 0)
  packing.place(need(1, 100, 47, :y, "above").piece, 1)
  packing.place(need(1, 10, 20, none, "beside").piece, 0)
  expect packing.layout().parts == [
    part("corner", rect(0, 0, 40, 30), :x),
    part("beside", rect(43, 0, 10, 20)),
    part("above", rect(0, 33, 100, 47), :y),
  ]
}
