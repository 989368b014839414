import ./model
import ./program
import ./samples { need, random_list, small_sheet }

fn misfits_in(list: CutList) -> List<Need> {
  _ = arrange(list) catch misfits { return misfits.needs }
  []
}

test "every line that has no allowed way is refused, and no other" {
  sheet = Sheet { ..small_sheet(5), grain: :x }
  fitting = [
    need(1, 90, 70, :x, "whole"),
    need(1, 70, 90, :y, "turned"),
    need(1, 70, 90, none, "a"),
  ]
  misfits = [need(2, 91, 1, none, "long"), need(1, 71, 1, :y, "crossed"), need(1, 1, 71, :x, "a")]
  expect misfits_in(CutList { sheet, needs: misfits[..1] + fitting + misfits[1..] }) == misfits
}

test "a list with no pieces has no sheets" (sheet: Sheet) {
  expect arrange(CutList { sheet, needs: [] }) == []
}

test "pieces go where the model puts them, with many ties" (seed: u64) {
  list = random_list(seed)
  expect arrange(list) == model.arranged(list)
}

test "any pieces are refused or placed as in the model" (sheet: Sheet, pieces: List<Piece>) {
  list = CutList { sheet, needs: pieces.map(piece => Need { count: 2, piece }) }
  misfits = list.needs.filter(listed => model.ways_of(listed.piece, sheet).is_empty())
  expect misfits_in(list) == misfits
  if misfits.is_empty() { expect arrange(list) == model.arranged(list) }
}

// How many sheets it takes to cut them in plain rows and columns, all lying this way.
fn sheets_in_a_grid(count: Count, way: Piece, sheet: Sheet) -> Int {
  columns = (sheet.length - 2 * sheet.trim + sheet.blade) / (way.length + sheet.blade)
  rows = (sheet.width - 2 * sheet.trim + sheet.blade) / (way.width + sheet.blade)
  count.ceil_div(columns * rows)
}

test "pieces of one size never take more sheets than a grid, either way round" (
  seed: u64,
  sheet: Sheet?,
) {
  list = random_list(seed, sheet)
  for listed in list.needs {
    count = 10 * listed.count
    layouts = arrange(CutList { sheet: list.sheet, needs: [Need { ..listed, count }] })
    for way in model.ways_of(listed.piece, list.sheet) {
      expect layouts.size <= sheets_in_a_grid(count, way, list.sheet)
    }
  }
}

// What a piece is once it's off the saw, however it lay.
fn as_sawn(piece: Piece) -> Text {
  Piece { label, length, width, grain } = piece
  match grain {
    some(:x) => "{label}: {length} along the grain, {width} across"
    some(:y) => "{label}: {width} along the grain, {length} across"
    none => "{label}: {max(length, width)} by {min(length, width)}"
  }
}

test "the saw files give just the pieces on the list" (seed: u64, sheet: Sheet?) {
  list = random_list(seed, sheet)
  sawn = arrange(list).flat_map(layout => program.make(layout).cutting.parts).map(part => {
    as_sawn(need(1, part.rect.x.size, part.rect.y.size, part.grain, part.label).piece)
  })

  asked = list.needs.flat_map(listed => List.filled(listed.count, as_sawn(listed.piece)))
  expect sawn.sorted() == asked.sorted()
}
