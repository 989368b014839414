import ./geometry { Length }
import ./layout { Sheet }
import ./legacy { Legacy }
import ./model
import ./samples { part, rect, small_job }

// A sheet of 1000 by 600 mm, with a blade of 4 mm.
fn board(rects: [Rect]) -> Layout {
  sheet = Sheet { length: 10_000, width: 6000, grain: none, blade: 40, trim: 0 }
  Layout { sheet, parts: rects.map(place => part("Part", place)) }
}

// Two parts that aren't a simple row, and reach this far.
fn reaching(x: Length, y: Extent) -> Layout {
  board([rect(x - 100, 0, 100, 50), rect(0, 0, 100, y)])
}

test "an end is kept if it's at least 300 long" {
  expect kept_end(reaching(6960, 6000)) == rect(7000, 0, 3000, 6000)
  expect kept_end(reaching(each(6961, 9959, 9960, 9961, 10_000), 6000)) is none
}

test "an end is kept if it's larger than the side, but not in a tie" {
  expect kept_end(reaching(4960, 2961)) == rect(5000, 0, 5000, 6000)
  expect kept_end(reaching(4959, 2960)) == rect(4999, 0, 5001, 6000)
  expect kept_end(reaching(4960, each(2960, 2959))) is none
}

test "an end is kept where there's little or no room for a side" {
  expect kept_end(reaching(4960, each(5959, 5960, 5961, 6000))) == rect(5000, 0, 5000, 6000)
}

test "no end is kept for no parts, or for simple rows" {
  expect kept_end(board([])) is none
  expect kept_end(board([rect(0, 0, 100, 5000)])) is none
  expect kept_end(board([rect(0, 0, 100, 5000), rect(140, 0, 200, 5000)])) is none
  expect kept_end(board([rect(0, 0, 100, 5000), rect(140, 5040, 200, 500)])) is none
}

test "an end is kept for rows that are only nearly simple" {
  other = each(rect(140, 0, 200, 4999), rect(140, 1, 200, 5000), rect(140, 5039, 200, 500))
  expect kept_end(board([rect(0, 0, 100, 5000), other])) == rect(380, 0, 9620, 6000)
}

test "the end is chosen as the model does" (seed: u64, sheet: Sheet?) {
  job = small_job(seed, sheet)
  expect kept_end(job) == model.end_to_keep(job)
}

test "the parts are in rows just when the old writer takes them" (seed: u64, sheet: Sheet?) {
  job = small_job(seed, sheet)
  if are_in_rows(job.parts, job.sheet.blade) {
    expect Legacy.write_rows(job) succeeds
  } else {
    expect Legacy.write_rows(job) fails legacy.NotSimpleRows {}
  }
}

test "the small jobs often keep their end, and often don't, in rows or otherwise" {
  jobs = List.filled_by(300, seed => small_job(u64(seed))).filter(job => job.parts.size > 1)
  ripped = jobs.filter(job => kept_end(job) is none)
  expect jobs.size - ripped.size >= 30
  expect ripped.count(job => are_in_rows(job.parts, job.sheet.blade)) >= 30
  expect ripped.count(job => not are_in_rows(job.parts, job.sheet.blade)) >= 30
}
