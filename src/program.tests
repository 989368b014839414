import ./layout { Sheet }
import ./model
import ./samples { nested_layout, part, rect, row_layout, small_file, small_job, small_layout }

test "simple rows go through both writers" (seed: u64) {
  expect make(row_layout(seed)).is_simple_rows
}

test "every nested layout gets a program whose areas add up" (seed: u64) {
  layout = nested_layout(seed)
  areas = make(layout).cutting.areas()
  expect areas.parts == layout.parts.sum(part => part.rect.x.size * part.rect.y.size)
  expect areas.parts + areas.offcuts + areas.sawdust == layout.sheet.length * layout.sheet.width
}

test "rows and nested layouts get a program with any sheet, blade and trim" (
  sheet: Sheet,
  seed: u64,
) {
  expect make(row_layout(seed, sheet)).is_simple_rows
  expect make(nested_layout(seed, sheet)) succeeds
}

test "every blade and every trim up to 50 mm gets a program" {
  for blade in 1..=501 {
    trim = blade * 100 % 501  // This visits each of 0 to 500 once.
    sheet = Sheet { length: 28_000, width: 20_700, grain: :x, blade, trim }
    expect make(row_layout(u64(blade), sheet)).is_simple_rows

    // These touch the trim on all four edges, and are just a blade apart.
    (length, width) = (sheet.length - 2 * trim, sheet.width - 2 * trim)
    beside = trim + 6000 + blade
    parts = [
      part("Side", rect(trim, trim, 6000, width), :x),
      part("Top", rect(beside, trim, length - 6000 - blade, 6000), :x),
      part("Door", rect(beside, beside, 7200, 4500)),
    ]
    expect make(Layout { sheet, parts }).cutting.parts == parts
  }
}

test "the smallest parts can be cut from the far corners of the largest sheet" {
  sheet = Sheet { length: 999_999, width: 999_999, grain: none, blade: each(1, 999_997), trim: 0 }
  parts = [part("Near", rect(0, 0, 1, 1)), part("Far", rect(999_998, 999_998, 1, 1))]
  expect make(Layout { sheet, parts }).cutting.parts == parts
}

test "a row of two widths is too much for the old writer, but not for the new" {
  expect not make(small_layout([rect(0, 0, 10, 10), rect(13, 0, 10, 9)])).is_simple_rows
}

test "a small job's end comes off straight after trimming, and stays whole" (
  seed: u64,
  sheet: Sheet?,
) {
  job = small_job(seed, sheet)
  sawn = make(job).cutting
  expect in_place_order(sawn.parts) == in_place_order(job.parts)

  end = model.end_to_keep(job) else return
  Sheet { blade, trim, .. } = job.sheet
  passes = if trim == 0 { sawn.passes[..] } else { sawn.passes[4..] }
  expect passes[0].piece == job.sheet.usable()
  expect passes[0].cut.kerf == rect(end.x.start - blade, trim, blade, end.y.size)
  expect passes[1..].all(pass => pass.piece.x.end() < end.x.start)
  expect sawn.offcuts.count(offcut => offcut == end) == 1
}

fn one_part() -> Layout { small_layout([rect(0, 10, 20, 30)]) }

test "a file that differs from the drawing in any way fails the check" {
  right = small_file(["1 WASTE 000010", "1 STRIP 000030", "2 PART 000020 - p0"])
  expect read_back(right, one_part(), :new_writer) succeeds

  wrong = each(
    small_file(["1 WASTE 000010", "1 STRIP 000030", "2 PART 000021 - p0"]),
    small_file(["1 WASTE 000011", "1 STRIP 000030", "2 PART 000020 - p0"]),
    small_file(["1 WASTE 000010", "1 STRIP 000030", "2 PART 000020 A p0"]),
    small_file(["1 WASTE 000010", "1 STRIP 000030", "2 PART 000020 - p1"]),
    small_file(["1 WASTE 000010", "1 STRIP 000030"]),
    small_file(["1 WASTE 000010", "1 STRIP 000030", "2 PART 000020 - p0", "2 PART 000020 - p0"]),
  )
  expect read_back(wrong, one_part(), :new_writer) fails FailedCheck.not_as_drawn(:new_writer)
}

test "a file for another blade fails the check" {
  layout = Layout { ..small_layout([]), sheet: Sheet { ..samples.small_sheet(), blade: 4 } }
  expect read_back(small_file([]), layout, :new_writer) fails FailedCheck.not_as_drawn(:new_writer)
}

test "a fault in the old writer is caught" {
  Legacy.write_rows.answer_next("rubbish")
  expect make(one_part()) fails FailedCheck.unreadable(:old_writer, _)

  Legacy.write_rows.answer_next(small_file([]))
  expect make(one_part()) fails FailedCheck.not_as_drawn(:old_writer)

  // This makes the same part, by other cuts.
  Legacy.write_rows.answer_next(small_file([
    "1 WASTE 000005", "1 WASTE 000005", "1 STRIP 000030", "2 PART 000020 - p0",
  ]))
  expect make(one_part()) fails FailedCheck.writers_differ
}

test "a fault in the old reader is caught" {
  Legacy.read.answer_next(legacy.Reading { sheet: one_part().sheet, steps: [] })
  expect make(one_part()) fails FailedCheck.impossible(:new_writer, :piece_left_over)
}
