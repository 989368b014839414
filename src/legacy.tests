// These tests call the real C code, in its sandbox.
import ./samples { part, rect, small_file, small_layout, small_sheet, two_sides, two_sides_file }

test "the old writer writes the example in FORMAT.md" {
  expect Legacy.write_rows(two_sides()) == two_sides_file.bytes
}

test "the old writer puts rows and parts in order, and wastes the gaps" {
  layout = small_layout([rect(5, 40, 90, 35), rect(30, 6, 10, 20), rect(7, 6, 20, 20)], trim: 5)
  expect Legacy.write_rows(layout) == small_file(
    [
      "1 WASTE 000001",
      "1 STRIP 000020",
      "2 WASTE 000002",
      "2 PART 000020 - p2",
      "2 PART 000010 - p1",
      "1 WASTE 000011",
      "1 STRIP 000035",
      "2 PART 000090 - p0",
    ],
    trim: 5,
  )
}

test "the old writer gives grain against the crosscuts" {
  parts = [part("Tür", rect(0, 0, 10, 10), :x), part("b", rect(13, 0, 10, 10), :y)]
  expect Legacy.write_rows(Layout { sheet: small_sheet(), parts })
    == small_file(["1 STRIP 000010", "2 PART 000010 A Tür", "2 PART 000010 P b"])
}

test "the old writer writes a sheet with no parts" {
  expect Legacy.write_rows(small_layout([])) == small_file([])
}

test "the old writer refuses all but simple rows" {
  other = each(
    rect(40, 10, 10, 9),   // It's narrower than its row.
    rect(40, 11, 10, 10),  // It's out of line with its row.
    rect(22, 10, 10, 10),  // It's less than a blade from its neighbour.
    rect(10, 22, 10, 10),  // Its row is less than a blade from the first.
    rect(4, 40, 10, 10),   // This and the rest reach into the trim.
    rect(86, 40, 10, 10),
    rect(10, 4, 10, 1),
    rect(10, 66, 10, 10),
  )
  expect Legacy.write_rows(
    small_layout([rect(10, 10, 10, 10), other], trim: 5)
  ) fails NotSimpleRows {}
}
