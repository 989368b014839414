// These tests call the real C code, in its sandbox.
import ./samples {
  crosscut, early_characters, part, rect, rip, small_file, small_layout, small_sheet, two_sides,
  two_sides_file,
}

test "the old writer writes the example in FORMAT.md" {
  expect Legacy.write_rows(two_sides()) == two_sides_file
}

test "the old writer puts rows and parts in order, and wastes the gaps" {
  layout = small_layout([rect(5, 40, 90, 35), rect(30, 6, 10, 20), rect(7, 6, 20, 20)], trim: 5)
  expect Legacy.write_rows(layout) == small_file(
    [
      "1 WASTE 000001",
      "1 STRIP 000020",
      "2 WASTE 000002",
      "2 PART 000020 - p2",
      "2 PART 000010 - p1",
      "1 WASTE 000011",
      "1 STRIP 000035",
      "2 PART 000090 - p0",
    ],
    trim: 5,
  )
}

test "the old writer gives grain against the crosscuts" {
  parts = [part("Tür", rect(0, 0, 10, 10), :x), part("b", rect(13, 0, 10, 10), :y)]
  expect Legacy.write_rows(Layout { sheet: small_sheet(), parts })
    == small_file(["1 STRIP 000010", "2 PART 000010 A Tür", "2 PART 000010 P b"])
}

test "the old writer writes a sheet with no parts" {
  expect Legacy.write_rows(small_layout([])) == small_file([])
}

test "the old writer refuses all but simple rows" {
  other = each(
    rect(40, 10, 10, 9),   // It's narrower than its row.
    rect(40, 11, 10, 10),  // It's out of line with its row.
    rect(22, 10, 10, 10),  // It's less than a blade from its neighbour.
    rect(10, 22, 10, 10),  // Its row is less than a blade from the first.
    rect(4, 40, 10, 10),   // This and the rest reach into the trim.
    rect(86, 40, 10, 10),
    rect(10, 4, 10, 1),
    rect(10, 66, 10, 10),
  )
  expect Legacy.write_rows(
    small_layout([rect(10, 10, 10, 10), other], trim: 5)
  ) fails NotSimpleRows {}
}

test "the old reader trims all four edges, and then cuts the rows" {
  reading = Legacy.read(two_sides_file)
  expect reading.sheet == two_sides().sheet
  expect reading.steps == [
    rip(rect(0, 68, 24400, 32)),
    :offcut(rect(0, 0, 24400, 68)),
    rip(rect(0, 12100, 24400, 32)),
    :offcut(rect(0, 12132, 24400, 68)),
    crosscut(rect(68, 100, 32, 12000)),
    :offcut(rect(0, 100, 68, 12000)),
    crosscut(rect(24300, 100, 32, 12000)),
    :offcut(rect(24332, 100, 68, 12000)),
    rip(rect(100, 5700, 24200, 32)),
    crosscut(rect(7300, 100, 32, 5600)),
    :part(two_sides().parts[0]),
    crosscut(rect(7800, 100, 32, 5600)),
    :offcut(rect(7332, 100, 468, 5600)),
    crosscut(rect(15032, 100, 32, 5600)),
    :part(two_sides().parts[1]),
    :offcut(rect(15064, 100, 9236, 5600)),
    :offcut(rect(100, 5732, 24200, 6368)),
  ]
}

test "the old reader turns the axes and the grain at each level" {
  file = small_file([
    "1 PART 000010 P a",
    "1 STRIP 000067",
    "2 PART 000020 P b",
    "2 STRIP 000077",
    "3 PART 000030 A c",
  ])
  expect Legacy.read(file).steps == [
    rip(rect(0, 10, 100, 3)),
    :part(part("a", rect(0, 0, 100, 10), :x)),
    crosscut(rect(20, 13, 3, 67)),
    :part(part("b", rect(0, 13, 20, 67), :y)),
    rip(rect(23, 43, 77, 3)),
    :part(part("c", rect(23, 13, 77, 30), :y)),
    :offcut(rect(23, 46, 77, 34)),
  ]
}

test "a sliver that's thinner than the blade is all sawdust" {
  expect Legacy.read(small_file(["1 WASTE 000002", "1 PART 000077 - a"])).steps
    == [rip(rect(0, 0, 100, 2)), rip(rect(0, 79, 100, 1)), :part(part("a", rect(0, 2, 100, 77)))]
}

fn refusal(file: Str) -> Text {
  _ = Legacy.read(file) catch e { return "{e.line_number}: {e.reason}" }
  "accepted"
}

test refusal {
  ""                                         => "1: this isn't a saw file"
  small_file([], trim: 40)                   => "4: the trim leaves nothing"
  small_file(["2 PART 000010 - a"])          => "5: expected END, or a level that's open"
  small_file(["1 PART 000010 - a", "2 WASTE 000001"]) => "6: expected END, or a level that's open"
  small_file(["1 SLICE 000010"])             => "5: expected STRIP, PART or WASTE"
  small_file(["1 STRIP 000000"])             => "5: expected a size"
  small_file(["1 STRIP 000081"])             => "5: this is larger than what's left of its piece"
  small_file(["1 WASTE 000080"])             => "5: this waste leaves nothing"
  small_file(["1 PART 000010 X a"])          => "5: expected the part's grain and label"
  small_file(["1 PART 000010 - "])           => "5: expected the part's label"
  small_file(["1 PART 000010 - a\0b"])       => "5: expected the end of the line"
  two_sides_file.replace("005600", "005601") => "9: the checksum doesn't match"
  two_sides_file + "\n"                      => "10: nothing may follow END"
}

test "the old reader refuses a file that's cut short anywhere" {
  for size in 0..two_sides_file.size {
    expect Legacy.read(two_sides_file[..size]) fails BadSawFile { .. }
  }
}

test "the old reader takes any character in a label but a control" {
  for character in early_characters() {
    file = small_file(["1 PART 000010 - ({character})"])
    expect (refusal(file) == "accepted") == not character.has_controls()
  }
}
