// One sheet as it's filled: the parts that have been placed, and the spaces that are left.
part proofs/packing

import ./bands
import ./geometry { Extent, Rect, Span, are_apart }
import ./layout { Layout, Part, Piece, Sheet, in_place_order, is_same_piece, times_placed }
import ./obstacles { has_knot, is_cuttable, is_knot, suits }

pub type Packing {
  pub readonly sheet: Sheet,
  pub readonly parts: List<Part>,
  pub readonly spaces: List<Rect>,
}
  claim every part in @parts { suits(part, @sheet) }
  claim every space in @spaces { @sheet.usable().contains(space) }
  claim are_vacant(@spaces, @parts)
  claim confines_knots(@spaces, @parts, @sheet.blade)

// No space shares any wood with a part, or with another space.
spec fn are_vacant(spaces: [Rect], parts: [Part]) -> Bool {
  every index, space in spaces {
    (every part in parts { are_apart(space, part.rect) })
      and every other in 0..spaces.size { other == index or are_apart(space, spaces[other]) }
  }
}

spec fn is_in_one_space(group: [Part], spaces: [Rect]) -> Bool {
  any space in spaces { is_within(group, space) }
}

spec fn is_within(group: [Part], space: Rect) -> Bool {
  every part in group { space.contains(part.rect) }
}

// Each of the group has been placed already, or could still be put in a space.
spec fn is_possible(group: [Part], spaces: [Rect], parts: [Part]) -> Bool {
  every part in group {
    group.count_of(part) <= parts.count_of(part)
      or any space in spaces { space.contains(part.rect) }
  }
}

// Whatever is put in the spaces, parts can only lock each other up inside one of them.
spec fn confines_knots(spaces: [Rect], parts: [Part], blade: Int) -> Bool {
  every knot: List<Part> {
    if is_knot(knot, blade) and is_possible(knot, spaces, parts) { is_in_one_space(knot, spaces) }
  }
}

pub fn Packing.new(sheet: Sheet) -> Packing {
  Packing { sheet, parts: [], spaces: [sheet.usable()] }
}

// What's left of a span, from a blade past its first `used`.
fn beyond(span: Span, used: Extent, blade: Extent) -> Span? {
  size = try Extent.of(span.size - used - blade)
  Span { start: span.start + used + blade, size }
}

// The spaces that are left of this one, once a part has taken its lowest corner.
fn leftovers(space: Rect, taken: Rect, blade: Extent) -> List<Rect> {
  proved require is_corner(taken, space)
  claim are_leftovers(result, space, taken, blade)

  var left = List<Rect>()
  if beyond(space.x, taken.x.size, blade) is some(x) { left.push(Rect { x, y: taken.y }) }
  if beyond(space.y, taken.y.size, blade) is some(y) { left.push(Rect { x: space.x, y }) }
  left
}

// Puts the piece at the lowest corner of the space that has this index.
pub fn Packing.place(edit self, piece: Piece, index: Int) {
  proved require 0 <= index < @spaces.size and not @sheet.crosses(piece.grain)
  proved require piece.length <= @spaces[index].x.size and piece.width <= @spaces[index].y.size
  claim @sheet == old @sheet
  claim every wanted: Piece {
    times_placed(wanted, @parts)
      == times_placed(wanted, old @parts) + Int(is_same_piece(piece, wanted))
  }

  space = @spaces[index]
  rect = Rect {
    x: Span { start: space.x.start, size: piece.length },
    y: Span { start: space.y.start, size: piece.width },
  }

  part = Part { label: piece.label, rect, grain: piece.grain }
  left = leftovers(space, rect, @sheet.blade)
  proof still_confined(@spaces, @parts, index, part, left, @sheet.blade)
  @parts.push(part)
  @spaces.remove(index)
  @spaces.append(left)
}

pub fn Packing.layout(self) -> Layout {
  claim result.sheet == @sheet and is_cuttable(result)
  claim every piece: Piece {
    times_placed(piece, result.parts) == times_placed(piece, @parts)
  }

  parts = in_place_order(@parts)
  proof placed_parts_have_no_knot(parts, @spaces, @parts, @sheet.blade)
  proof obstacles.knots_decide(parts, @sheet.blade)
  Layout { sheet: @sheet, parts }
}
