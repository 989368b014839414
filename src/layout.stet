// What a cabinetmaker asks for: parts that are drawn on one sheet, or a list of pieces to arrange.
import ./geometry { Axis, Extent, Length, Rect, Span }

pub data Sheet {
  length: Extent,
  width: Extent,
  grain: Axis?,
  blade: Extent,  // The width that one cut turns to sawdust.
  trim: Length,   // What comes off each of the four edges, including the blade's width.
} where 2 * trim < length and 2 * trim < width

// A label ends a line of a saw file, so a line break in one would start a record of its own.
pub type Label = Text where not it.is_empty() and not it.has_controls()

pub data Part { label: Label, rect: Rect, grain: Axis? }
pub data Layout { sheet: Sheet, parts: List<Part> }

pub const max_pieces = 10_000  // In one cut list.

pub type Count = Int where 1 <= it <= max_pieces

// A part that has no place yet. Its length is along x.
pub data Piece { label: Label, length: Extent, width: Extent, grain: Axis? }

pub data Need { count: Count, piece: Piece }
pub data CutList { sheet: Sheet, needs: List<Need> }

// They have the same label and size, and the grain along the same side, though one may be turned.
pub spec fn is_same_piece(a: Piece, b: Piece) -> Bool {
  is_turned = (a.label, a.length, a.width) == (b.label, b.width, b.length)
    and (a.grain, b.grain) is (none, none) | (some(:x), some(:y)) | (some(:y), some(:x))
  a == b or is_turned
}

spec fn Part.piece(self) -> Piece {
  Piece { label: @label, length: @rect.x.size, width: @rect.y.size, grain: @grain }
}

pub spec fn times_placed(piece: Piece, parts: [Part]) -> Int {
  parts.count(part => is_same_piece(part.piece(), piece))
}

pub spec fn times_needed(piece: Piece, needs: [Need]) -> Int {
  needs.sum(need => if is_same_piece(need.piece, piece) { need.count } else { 0 })
}

pub fn Sheet.whole(self) -> Rect {
  Rect { x: Span { start: 0, size: @length }, y: Span { start: 0, size: @width } }
}

// What's left after trimming.
pub fn Sheet.usable(self) -> Rect {
  Rect {
    x: Span { start: @trim, size: @length - 2 * @trim },
    y: Span { start: @trim, size: @width - 2 * @trim },
  }
}

// Whether the sheet's grain runs across this one.
pub fn Sheet.crosses(self, grain: Axis?) -> Bool { @grain is some(own) and grain == own.other() }

pub fn in_place_order(parts: [Part]) -> List<Part> {
  parts.sorted_by(part => (part.rect.y.start, part.rect.x.start))
}
