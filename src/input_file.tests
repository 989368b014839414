import ./samples {
  LineEnd, early_characters, layout_text, list_text, need, part, rect, two_sides, two_sides_text,
}

const heading = "sheet 100 80 none\nblade 3\ntrim 0\n"

test "a layout is read in tenths of a millimetre" {
  expect parse_layout(two_sides_text) == two_sides()
}

test "lines may come in any order, with any spacing, from any editor" {
  text = "\u{feff}\tpart 1  2\t3.0 4.50 y  Tür  #2 \r\n\r\n # note\r\n{heading}"
  expect parse_layout(text).parts == [part("Tür  #2", rect(10, 20, 30, 45), :y)]
}

test "every rectangle and grain is read as it was written" (place: Rect, grain: Axis?) {
  numbers = [place.x.start, place.y.start, place.x.size, place.y.size]
  measurements = numbers.map(n => "{n / 10}.{n % 10}").join(" ")
  grain_word = grain?.name else "none"
  expect parse_layout("{heading}part {measurements} {grain_word} 1 x").parts
    == [part("1 x", place, grain)]
}

test "every layout is read as it was written" (layout: Layout) {
  // Spaces at either end aren't part of a label, so these go between brackets.
  parts = layout.parts.map(drawn => Part { ..drawn, label: "({drawn.label})" })
  bracketed = Layout { sheet: layout.sheet, parts }
  text = layout_text(bracketed)
  if parts.any(drawn => LineEnd.all.any(line_end => drawn.label.contains(line_end.text))) {
    expect parse_layout(text) fails BadText { mistake: :bad_line_end, .. }
  } else {
    expect parse_layout(text) == bracketed
  }
}

test parse_length {
  "600"       => 6000
  "0600"      => 6000
  "3.2"       => 32
  "600.00"    => 6000
  "0"         => 0
  "099999.90" => 999_999
}

test "a measurement that's unclear, too fine or too large is refused" {
  word = each("1.200", "600.000", "3.25", "1e3", "+3", "-0", ".5", "300.", ".", "100000.0")
  expect parse_length(word) fails Mistake.bad_measurement
}

fn mistake_in(line: Str) -> Mistake? {
  _ = parse_layout("{line}\n{heading}") catch e { return e.mistake }
  none
}

test mistake_in {
  "part 0 0 99999.9 0.1 x a"            => none
  "panel 0 0 1 1 x a"                   => :unknown_layout_line
  "need 1 1 1 x a"                      => :unknown_layout_line
  "sheet 100 80"                        => :bad_sheet
  "blade 3 mm"                          => :bad_blade
  "trim"                                => :bad_trim
  "part 0 0 1 1 x"                      => :bad_part
  "part 0 0 100000 1 x a"               => :bad_measurement
  "part 0 0 99999999999999999999 1 x a" => :bad_measurement
  "part -1 0 1 1 x a"                   => :bad_measurement
  "part 0 0 1,5 1 x a"                  => :bad_measurement
  "blade 3.175"                         => :bad_measurement
  "blade 0"                             => :zero_size
  "part 0 0 1 0 x a"                    => :zero_size
  "part 0 0 1 1 Left side"              => :bad_grain
  "part 0 0 1 1 x a\tb"                 => :bad_label
  "part 0 0 1 1 x a\rb"                 => :bad_line_end
  "part 0 0 1 1 x\rpart 5 5 1 1 x a"    => :bad_line_end
  "\u{c}# A new page\r\r"               => none
  "sheet 1 1 x"                         => :repeated
  "blade 3"                             => :repeated
  "trim 0"                              => :repeated
}

test "a mistake has its line number, unless it's in the layout as a whole" {
  expect parse_layout("{heading}\npart") fails BadText { line_number: some(5), mistake: :bad_part }

  expect parse_layout("") fails BadText { line_number: none, mistake: :no_sheet }
  expect parse_layout("sheet 100 80 x\ntrim 0") fails BadText {
    line_number: none,
    mistake: :no_blade,
  }

  expect parse_layout("sheet 100 80 x\nblade 3") fails BadText {
    line_number: none,
    mistake: :no_trim,
  }

  expect parse_layout("sheet 100 80 x\nblade 3\ntrim 40") fails BadText {
    line_number: none,
    mistake: :all_trim,
  }
}

test "a part isn't lost in a comment that ends with a bare carriage return" {
  expect parse_layout("{heading}# Doors\rpart 0 0 10 10 x Door\n") fails BadText {
    line_number: some(4),
    ..,
  }
}

// Editors disagree about all but LF and CR LF, so any other is refused at the line that it ends.
test "no line is hidden in the one before it" {
  var lines = two_sides_text.lines()
  lines.insert(each(0..=lines.size), "# A\tnote")
  at = each(1..lines.size)
  line_end = each(LineEnd.all)
  text = lines[..at].join("\n") + line_end.text + lines[at..].join("\n")
  if line_end is :lf | :cr_lf {
    expect parse_layout(text) == two_sides()
  } else {
    expect parse_layout(text) fails BadText { line_number: some(at), .. }
  }
}

test "a label may have any character but a control" {
  for character in early_characters() {
    expect (mistake_in("part 0 0 1 1 x ({character})") is none) == not character.has_controls()
  }
}

// A layout with this word for one of its eight measurements, and the number of the line that has
// it.
fn text_with(word: Str, at: Size) -> (Text, Int) {
  var words: List<Str> = ["99999.9", "99999.9", "3", "0", "1", "2", "3", "4"]
  words[at] = word
  text = "sheet {words[..2].join(" ")} x\nblade {words[2]}\ntrim {words[3]}\n"
    + "part {words[4..].join(" ")} x a"
  (text, at.clamp(1, 4))
}

fn measurements_of(layout: Layout) -> List<Int> {
  Sheet { length, width, blade, trim, .. } = layout.sheet
  Rect { x, y } = layout.parts[0].rect
  [length, width, blade, trim, x.start, y.start, x.size, y.size]
}

// Any of the eight may be this large, even the trim.
type AnyMeasurement = Int where 1 <= it <= 499_999

test "on every line, a measurement is read as the size that was written" (size: AnyMeasurement) {
  (whole, tenth) = (size / 10, size % 10)
  var spellings: List<Text> = ["{whole}.{tenth}", "{whole}.{tenth}0"]
  if tenth == 0 { spellings.push("{whole}") }
  for at in 0..8 {
    for spelling in spellings {
      for zeros in [0, 1, 30] {
        (text, _) = text_with("0".repeat(zeros) + spelling, at)
        expect measurements_of(parse_layout(text))[at] == size
      }
    }
  }
}

test "on every line, any other way to write a number is refused" (size: AnyMeasurement) {
  (whole, tenth) = (size / 10, size % 10)
  spellings: List<Text> = [
    "{whole}.{tenth}00",
    "{whole},{tenth}00",
    "{whole}.{tenth}00.0",
    "{whole}_{tenth}00",
    "{whole}.{tenth}5",
    "{whole},{tenth}",
    "{whole}.",
    ".{tenth}",
    "{size}e-1",
    "{tenth}E3",
    "+{whole}",
    "{whole}.+{tenth}",
    "-0",
    "0x{tenth}",
    "{whole}mm",
    "{whole}\u{ff10}",
  ]
  for at in 0..8 {
    for spelling in spellings {
      (text, line_number) = text_with(spelling, at)
      expect parse_layout(text) fails BadText {
        line_number: some(line_number),
        mistake: :bad_measurement,
      }
    }
  }
}

test "a cut list is written like a layout" {
  text =
    "\u{feff}\tneed 02  720.00\t56.5 y  Tür  # oak \r\n\r\n # note\r\n{heading}need 1 1 1 none 1"
  expect parse_list(text).needs
    == [need(2, 7200, 565, :y, "Tür  # oak"), need(1, 10, 10, none, "1")]
  expect parse_list(heading) == CutList { sheet: parse_layout(heading).sheet, needs: [] }
}

test "every need is read as it was written" (sheet: Sheet, wanted: Need) {
  list = CutList {
    sheet,
    needs: [Need { ..wanted, piece: Piece { ..wanted.piece, label: "1 x" } }],
  }

  expect parse_list(list_text(list)) == list
}

fn list_mistake_in(line: Str) -> Mistake? {
  _ = parse_list("{line}\n{heading}") catch e { return e.mistake }
  none
}

test list_mistake_in {
  "need 10000 99999.9 0.1 x a"          => none
  "need 0000000000000000000001 1 1 x a" => none
  "part 0 0 1 1 x a"                    => :unknown_list_line
  "need 1 1 1 x"                        => :bad_need
  "need 0 1 1 x a"                      => :bad_count
  "need +1 1 1 x a"                     => :bad_count
  "need -1 1 1 x a"                     => :bad_count
  "need 1.0 1 1 x a"                    => :bad_count
  "need 1,000 1 1 x a"                  => :bad_count
  "need 1e1 1 1 x a"                    => :bad_count
  "need 10001 1 1 x a"                  => :too_many_pieces
  "need 18446744073709551617 1 1 x a"   => :too_many_pieces
  "need 1 1.200 1 x a"                  => :bad_measurement
  "need 1 1 1.200 x a"                  => :bad_measurement
  "need 1 1 0 x a"                      => :zero_size
  "need 1 1 1 Left side"                => :bad_grain
  "need 1 1 1 x a\tb"                   => :bad_label
  "need 1 1 1 x a\rneed 1 1 1 x b"      => :bad_line_end
  "trim 0"                              => :repeated
}

test "a list is refused at the line that takes it over 10,000 pieces" {
  full = "{heading}need 9999 1 1 x a\nneed 1 1 1 x b\n"
  expect parse_list(full).needs.size == 2
  expect parse_list("{full}need 1 1 1 x c\nneed") fails BadText {
    line_number: some(6),
    mistake: :too_many_pieces,
  }
}
