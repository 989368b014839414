// Decides where each piece of a cut list goes. README.md and NOTES.md have the rules.
import ./geometry { Rect }
import ./layout {
  Count, CutList, Layout, Need, Piece, Sheet, is_same_piece, times_needed, times_placed,
}
import ./obstacles { is_cuttable }
import ./packing { Packing }

// The lines whose pieces have no allowed way.
pub data Misfits { needs: List<Need> }

// The ways in which a piece is allowed to lie. It falls back where the preferred one doesn't fit.
data Ways { preferred: Piece, fallback: Piece? = none }

// Which way a try prefers if both are allowed: the one that's longer along x, or the shorter.
type Preference = longer | shorter

data Batch { count: Count, ways: Ways }

// One space of one sheet, by their indexes.
data Spot { sheet: Int, space: Int }

fn turned(piece: Piece) -> Piece {
  grain = piece.grain.map(axis => axis.other())
  Piece { label: piece.label, length: piece.width, width: piece.length, grain }
}

fn fits(way: Piece, space: Rect) -> Bool {
  way.length <= space.x.size and way.width <= space.y.size
}

fn is_allowed(way: Piece, sheet: Sheet) -> Bool {
  fits(way, sheet.usable()) and not sheet.crosses(way.grain)
}

fn has_allowed_way(piece: Piece, sheet: Sheet) -> Bool {
  is_allowed(piece, sheet) or is_allowed(turned(piece), sheet)
}

spec fn Ways.are_allowed(self, sheet: Sheet) -> Bool {
  is_allowed(@preferred, sheet)
    and if @fallback is some(way) { is_allowed(way, sheet) and is_same_piece(@preferred, way) }
}

fn allowed_ways(piece: Piece, sheet: Sheet, preference: Preference) -> Ways {
  proved require has_allowed_way(piece, sheet)

  turned_piece = turned(piece)
  if not is_allowed(turned_piece, sheet) { return Ways { preferred: piece } }
  if not is_allowed(piece, sheet) { return Ways { preferred: turned_piece } }

  is_better_turned = match preference {
    :longer => piece.width > piece.length
    :shorter => piece.width < piece.length
  }

  if is_better_turned {
    Ways { preferred: turned_piece, fallback: piece }
  } else {
    Ways { preferred: piece, fallback: turned_piece }
  }
}

fn Ways.fit(self, space: Rect) -> Bool {
  fits(@preferred, space) or (@fallback is some(way) and fits(way, space))
}

fn Ways.way_in(self, space: Rect) -> Piece {
  if @fallback is some(way) and not fits(@preferred, space) { way } else { @preferred }
}

// Whichever way it lies, it's too large for the trimmed sheet or against its grain.
spec fn is_misfit(piece: Piece, sheet: Sheet) -> Bool {
  (length, width) = (sheet.length - 2 * sheet.trim, sheet.width - 2 * sheet.trim)
  has_grains = piece.grain is not none and sheet.grain is not none
  (piece.length > length or piece.width > width or (has_grains and piece.grain != sheet.grain))
    and (piece.width > length
      or piece.length > width
      or (has_grains and piece.grain == sheet.grain))
}

pub spec fn misfits_of(list: CutList) -> [Need] {
  list.needs.filter(need => is_misfit(need.piece, list.sheet))
}

fn refuse_misfits(list: CutList) {
  claim succeeds == misfits_of(list).is_empty()
  claim if fails Misfits(refusal) { refusal.needs == misfits_of(list) }

  misfits = list.needs.filter(need => not has_allowed_way(need.piece, list.sheet))
  if not misfits.is_empty() { fail Misfits { needs: misfits } }
}

spec fn times_batched(piece: Piece, batches: [Batch]) -> Int {
  batches.sum(batch => if is_same_piece(batch.ways.preferred, piece) { batch.count } else { 0 })
}

fn in_placing_order(list: CutList, preference: Preference) -> List<Batch> {
  proved require every need in list.needs { has_allowed_way(need.piece, list.sheet) }
  claim every piece: Piece {
    times_batched(piece, result) == times_needed(piece, list.needs)
  }

  claim every batch in result { batch.ways.are_allowed(list.sheet) }

  batches = list.needs.map(need => {
    Batch { count: need.count, ways: allowed_ways(need.piece, list.sheet, preference) }
  })

  batches.sorted_by(batch => (-batch.ways.preferred.width, -batch.ways.preferred.length))
}

spec fn Spot.holds(self, ways: Ways, packings: [Packing]) -> Bool {
  packings.get(@sheet) is some(packing)
    and packing.spaces.get(@space) is some(space)
    and ways.fit(space)
}

fn smallest_space(packings: [Packing], ways: Ways) -> Spot? {
  claim if result is some(spot) { spot.holds(ways, packings) }

  var best: Spot? = none, best_rank = (0, 0, 0, 0)
  for sheet_index, packing in packings {
    for space_index, space in packing.spaces {
      if not ways.fit(space) { continue }

      rank = (space.area(), sheet_index, Int(space.y.start), Int(space.x.start))
      if best is none or rank < best_rank {
        best = Spot { sheet: sheet_index, space: space_index }
        best_rank = rank
      }
    }
  }

  best
}

spec fn times_packed(piece: Piece, packings: [Packing]) -> Int {
  packings.sum(packing => times_placed(piece, packing.parts))
}

fn add_piece(edit packings: List<Packing>, ways: Ways, sheet: Sheet) {
  proved require ways.are_allowed(sheet) and every each in packings { each.sheet == sheet }
  claim every each in packings { each.sheet == sheet }
  claim every piece: Piece {
    times_packed(piece, packings)
      == times_packed(piece, old packings) + Int(is_same_piece(ways.preferred, piece))
  }

  spot = smallest_space(packings, ways) else Spot { sheet: packings.size, space: 0 }
  if spot.sheet == packings.size { packings.push(Packing(sheet)) }

  edit packing = packings[spot.sheet]
  packing.place(ways.way_in(packing.spaces[spot.space]), spot.space)
}

fn pack(batches: [Batch], sheet: Sheet) -> List<Layout> {
  proved require every batch in batches { batch.ways.are_allowed(sheet) }
  claim every layout in result { layout.sheet == sheet and is_cuttable(layout) }
  claim every piece: Piece {
    result.sum(layout => times_placed(piece, layout.parts)) == times_batched(piece, batches)
  }

  var packings = List<Packing>()
  for index, batch in batches {
    // The sheets hold just the pieces of the earlier batches.
    invariant every piece: Piece {
      times_packed(piece, packings) == times_batched(piece, batches[..index])
    }

    for added in 0..batch.count {
      invariant every piece: Piece {
        extra = if is_same_piece(batch.ways.preferred, piece) { added } else { 0 }
        times_packed(piece, packings) == times_batched(piece, batches[..index]) + extra
      }

      add_piece(edit packings, batch.ways, sheet)
    }
  }

  packings.map(packing => packing.layout())
}

pub fn arrange(list: CutList) -> List<Layout> {
  // Every sheet is the one that the list describes, and can be cut.
  claim if succeeds {
    every layout in result { layout.sheet == list.sheet and is_cuttable(layout) }
  }

  // Each piece is there as many times as it was asked for, and nothing else is.
  claim if succeeds {
    every piece: Piece {
      result.sum(layout => times_placed(piece, layout.parts)) == times_needed(piece, list.needs)
    }
  }

  // A list is refused just if some of its lines don't fit, and then with all of those.
  claim succeeds == misfits_of(list).is_empty()
  claim if fails Misfits(refusal) { refusal.needs == misfits_of(list) }

  refuse_misfits(list)
  first_try = pack(in_placing_order(list, :longer), list.sheet)
  second_try = pack(in_placing_order(list, :shorter), list.sheet)
  if second_try.size < first_try.size { second_try } else { first_try }
}
