// One sheet as it's filled: the parts that have been placed, and the spaces that are left.
import ./geometry { Extent, Rect, Span }
import ./layout { Layout, Part, Piece, Sheet, in_place_order }

pub type Packing {
  pub readonly sheet: Sheet,
  pub readonly parts: List<Part>,
  pub readonly spaces: List<Rect>,
}

pub fn Packing.new(sheet: Sheet) -> Packing {
  Packing { sheet, parts: [], spaces: [sheet.usable()] }
}

// What's left of a span, from a blade past its first `used`.
fn beyond(span: Span, used: Extent, blade: Extent) -> Span? {
  size = try Extent.of(span.size - used - blade)
  Span { start: span.start + used + blade, size }
}

// Puts the piece at the lowest corner of the space that has this index.
pub fn Packing.place(edit self, piece: Piece, index: Int) {
  space = @spaces.swap_remove(index)
  rect = Rect {
    x: Span { start: space.x.start, size: piece.length },
    y: Span { start: space.y.start, size: piece.width },
  }

  @parts.push(Part { label: piece.label, rect, grain: piece.grain })
  if beyond(space.x, piece.length, @sheet.blade) is some(x) { @spaces.push(Rect { x, y: rect.y }) }
  if beyond(space.y, piece.width, @sheet.blade) is some(y) { @spaces.push(Rect { x: space.x, y }) }
}

pub fn Packing.layout(self) -> Layout { Layout { sheet: @sheet, parts: in_place_order(@parts) } }
