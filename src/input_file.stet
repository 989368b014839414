// Reads a drawn layout or a cut list from text. README.md describes the formats.
import ./geometry { Axis, Extent, Length, Rect, Span, max_length }
import ./layout { Count, CutList, Label, Layout, Need, Part, Piece, Sheet, max_pieces }

pub table Mistake     | message: Str {
  unknown_layout_line | "expected sheet, blade, trim or part"
  unknown_list_line   | "expected sheet, blade, trim or need"
  bad_line_end        | "a line has to end with LF or CR LF"
  bad_sheet           | "expected: sheet LENGTH WIDTH GRAIN"
  bad_blade           | "expected: blade WIDTH"
  bad_trim            | "expected: trim WIDTH"
  bad_part            | "expected: part X Y LENGTH WIDTH GRAIN LABEL"
  bad_need            | "expected: need COUNT LENGTH WIDTH GRAIN LABEL"
  bad_count           | "a count is digits alone, and at least 1"
  too_many_pieces     | "a list has at most 10,000 pieces"
  bad_measurement     | "a measurement is written like 1200 or 3.2, from 0 to 99999.9 mm, in steps of 0.1"
  zero_size           | "a size can't be 0"
  bad_grain           | "a grain is x, y or none"
  bad_label           | "a label can't have a tab or another control character"
  repeated            | "this was already given"
  no_sheet            | "there's no sheet line"
  no_blade            | "there's no blade line"
  no_trim             | "there's no trim line"
  all_trim            | "the trim leaves nothing of the sheet"
}

// There's no line number if the mistake is in the text as a whole.
pub data BadText { line_number: Int? = none, mistake: Mistake }

data Board { length: Extent, width: Extent, grain: Axis? }

// What the sheet, blade and trim lines have given so far.
type SheetDraft { board: Board? = none, blade: Extent? = none, trim: Length? = none }

spec fn is_digits(text: [u8]) -> Bool {
  text.size > 0 and every byte in text { '0' <= byte <= '9' }
}

// The size that a word stands for, if it's digits and then perhaps a point and one or two more.
spec fn hundredths_in(word: Str) -> Int? {
  (whole, after_point) = word.cut('.')
  if not is_digits(whole) { return none }
  decimals = after_point else return 100 * value_of_digits(whole, 10)
  if not is_digits(decimals) or decimals.size > 2 { return none }
  scale = if decimals.size == 1 { 10 } else { 1 }
  100 * value_of_digits(whole, 10) + scale * value_of_digits(decimals, 10)
}

fn parse_length(word: Str) -> Length {
  // A measurement is read as the size that was written, and only refused if that's no Length.
  claim if succeeds { hundredths_in(word) == 10 * result }
  claim every length: Length {
    if hundredths_in(word) == 10 * length { succeeds }
  }

  (whole, decimals) = word.cut('.')
  millimetres = whole.parse_digits_max(10, max_length / 10) else fail Mistake.bad_measurement

  // Even a third 0 is refused, since some people write 1200 as 1.200.
  ([digit] | [digit, '0']) = (decimals else "0").bytes else fail Mistake.bad_measurement
  tenths = digit.to_digit(10) else fail Mistake.bad_measurement
  10 * millimetres + tenths
}

fn parse_extent(word: Str) -> Extent { Extent.of(parse_length(word)) else fail Mistake.zero_size }

fn parse_grain(word: Str) -> Axis? {
  if word == "none" { return none }
  Axis.from_name(word) else fail Mistake.bad_grain
}

fn after_words(line: Str, words: [Str]) -> Str {
  var rest = line.trim()
  for word in words { rest = rest.trim_prefix(word).trim_start() }
  rest
}

fn parse_part(line: Str, words: [Str]) -> Part {
  [_, x, y, length, width, grain, _, ..] = words else fail Mistake.bad_part
  Part {
    rect: Rect {
      x: Span { start: parse_length(x), size: parse_extent(length) },
      y: Span { start: parse_length(y), size: parse_extent(width) },
    },
    grain: parse_grain(grain),
    label: Label.of(after_words(line, words[..6])) else fail Mistake.bad_label,
  }
}

fn parse_count(word: Str) -> Count {
  if not word.bytes.all(byte => byte.is_digit()) { fail Mistake.bad_count }
  number = word.parse_digits_max(10, max_pieces) else fail Mistake.too_many_pieces
  Count.of(number) else fail Mistake.bad_count
}

fn parse_need(line: Str, words: [Str]) -> Need {
  [_, count, length, width, grain, _, ..] = words else fail Mistake.bad_need
  Need {
    count: parse_count(count),
    piece: Piece {
      length: parse_extent(length),
      width: parse_extent(width),
      grain: parse_grain(grain),
      label: Label.of(after_words(line, words[..5])) else fail Mistake.bad_label,
    },
  }
}

// Some editors end a line at these. What follows one would be lost in a comment or a label.
const other_line_ends: List<Text> = ["\r", "\u{b}", "\u{c}", "\u{85}", "\u{2028}", "\u{2029}"]

fn SheetDraft.add_line(edit self, line: Str, on_other_line: fn(Str, [Str]) fails Mistake) {
  if other_line_ends.any(line_end => line.trim().contains(line_end)) { fail Mistake.bad_line_end }

  words = line.words().list()
  keyword = words.first() else return
  if keyword.starts_with("#") { return }

  match keyword {
    "sheet" => {
      [_, length, width, grain] = words else fail Mistake.bad_sheet
      if @board is not none { fail Mistake.repeated }
      @board = Board {
        length: parse_extent(length),
        width: parse_extent(width),
        grain: parse_grain(grain),
      }
    }
    "blade" => {
      [_, width] = words else fail Mistake.bad_blade
      if @blade is not none { fail Mistake.repeated }
      @blade = parse_extent(width)
    }
    "trim" => {
      [_, width] = words else fail Mistake.bad_trim
      if @trim is not none { fail Mistake.repeated }
      @trim = parse_length(width)
    }
    else => on_other_line(line, words)
  }
}

// The blade and the trim have no defaults, since a wrong guess at either would spoil a sheet.
fn SheetDraft.sheet(self) -> Sheet {
  board = @board else fail Mistake.no_sheet
  blade = @blade else fail Mistake.no_blade
  trim = @trim else fail Mistake.no_trim
  if 2 * trim >= min(board.length, board.width) { fail Mistake.all_trim }
  Sheet { length: board.length, width: board.width, grain: board.grain, blade, trim }
}

const byte_order_mark = "\u{feff}"

// Reads the lines that layouts and cut lists share. Any other is passed on, with its words, unless
// it's blank or a comment.
fn parse_sheet(text: Str, on_other_line: fn(Str, [Str]) fails Mistake) -> Sheet {
  var draft = SheetDraft {}
  for index, line in text.trim_prefix(byte_order_mark).lines() {
    draft.add_line(line, on_other_line) catch mistake {
      fail BadText { line_number: index + 1, mistake }
    }
  }

  draft.sheet() catch mistake { fail BadText { mistake } }
}

pub fn parse_layout(text: Str) -> Layout {
  var parts = List<Part>()
  sheet = parse_sheet(text, (line, words) => {
    if words is not ["part", ..] { fail Mistake.unknown_layout_line }
    parts.push(parse_part(line, words))
  })

  Layout { sheet, parts }
}

pub fn parse_list(text: Str) -> CutList {
  var needs = List<Need>(), piece_count = 0
  sheet = parse_sheet(text, (line, words) => {
    if words is not ["need", ..] { fail Mistake.unknown_list_line }
    need = parse_need(line, words)
    piece_count += need.count
    if piece_count > max_pieces { fail Mistake.too_many_pieces }
    needs.push(need)
  })

  CutList { sheet, needs }
}
