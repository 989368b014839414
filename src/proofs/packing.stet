// Lemmas that show that placing a part never locks up a sheet.
part of packing

spec fn is_corner(taken: Rect, space: Rect) -> Bool {
  space.contains(taken) and taken.x.start == space.x.start and taken.y.start == space.y.start
}

spec fn is_beside(rect: Rect, taken: Rect, blade: Int) -> Bool {
  rect.y == taken.y and rect.x.start >= taken.x.end() + blade
}

spec fn is_above(rect: Rect, taken: Rect, blade: Int) -> Bool {
  rect.y.start >= taken.y.end() + blade
}

// There's at most one on each side, so a rip and then a crosscut free them from each other.
spec fn are_leftovers(left: [Rect], space: Rect, taken: Rect, blade: Int) -> Bool {
  is_corner(taken, space)
    and (left.size < 2
      or (left is [low, high] and is_beside(low, taken, blade) and is_above(high, taken, blade)))
    and every rect in left {
      space.contains(rect) and (is_beside(rect, taken, blade) or is_above(rect, taken, blade))
    }
}

proof fn still_confined(
  spaces: [Rect],
  parts: [Part],
  index: Int,
  placed: Part,
  left: [Rect],
  blade: Extent,
) {
  require 0 <= index < spaces.size and are_leftovers(left, spaces[index], placed.rect, blade)
  require are_vacant(spaces, parts) and confines_knots(spaces, parts, blade)
  claim confines_knots(spaces.without(index) + left, parts + [placed], blade)

  after = spaces.without(index) + left
  prove every knot: List<Part> {
    if is_knot(knot, blade) and is_possible(knot, after, parts + [placed]) {
      is_in_one_space(knot, after)
    }
  } by {
    // The knot was possible before, so it lies in one of the old spaces.
    prove is_possible(knot, spaces, parts)
    if is_within(knot, spaces[index]) {
      knot_is_in_a_leftover(knot, spaces[index], placed, left, blade)
    }
  }
}

// The rip and the crosscut both miss the knot, and the placed part is no knot by itself.
proof fn knot_is_in_a_leftover(
  knot: [Part],
  space: Rect,
  placed: Part,
  left: [Rect],
  blade: Extent,
) {
  require are_leftovers(left, space, placed.rect, blade)
  require is_knot(knot, blade) and is_possible(knot, left, [placed])
  claim is_in_one_space(knot, left)

  bands.stays_on_one_side(knot, :y, placed.rect.y.end(), blade)
  if every part in knot { is_above(part.rect, placed.rect, blade) } { return }

  bands.stays_on_one_side(knot, :x, placed.rect.x.end(), blade)
}

// A knot of them would have to lie in a space, and the spaces are vacant.
proof fn placed_parts_have_no_knot(reordered: [Part], spaces: [Rect], parts: [Part], blade: Int) {
  require is_permutation(reordered, parts)
  require are_vacant(spaces, parts) and confines_knots(spaces, parts, blade)
  claim not has_knot(reordered, blade)
}
