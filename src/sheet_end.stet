// Decides whether the unused end of a sheet is cut off first, to go back on the rack in one piece.
import ./bands { high_edge, low_edge }
import ./geometry { Axis, Extent, Rect, Span }
import ./layout { Layout, Part, Sheet }

const shortest_end = 3000  // 300 mm

// The furthest edge of any part.
pub spec fn reach(parts: [Part], axis: Axis) -> Int {
  claim every part in parts { high_edge(part, axis) <= result }
  claim parts.is_empty() or any part in parts { high_edge(part, axis) == result }

  parts.map(part => high_edge(part, axis)).max() else 0
}

// Any two parts have the same y and the same width, or else a rip fits between them.
spec fn are_simple_rows(parts: [Part], blade: Int) -> Bool {
  every a in parts {
    every b in parts {
      a.rect.y == b.rect.y
        or high_edge(a, :y) + blade <= low_edge(b, :y)
        or high_edge(b, :y) + blade <= low_edge(a, :y)
    }
  }
}

// The end is at least 300 mm long, and has a larger area than the side.
spec fn has_large_end(layout: Layout) -> Bool {
  Sheet { length, width, blade, trim, .. } = layout.sheet
  end_length = length - trim - blade - reach(layout.parts, :x)
  side_width = max(width - trim - blade - reach(layout.parts, :y), 0)
  end_length >= 3000 and end_length * (width - 2 * trim) > (length - 2 * trim) * side_width
}

// All of the trimmed sheet that's a blade or more past every part along `axis`.
fn beyond_parts(layout: Layout, axis: Axis) -> Rect? {
  furthest = try layout.parts.map(part => part.rect.span(axis).end()).max()
  usable = layout.sheet.usable()
  start = furthest + layout.sheet.blade
  size = usable.span(axis).end() - start
  if size > 0 { usable.with_span(axis, Span { start, size }) } else { none }
}

// In a layout that can be cut, this is all that it takes to be simple rows (FORMAT.md).
fn are_in_rows(parts: [Part], blade: Extent) -> Bool {
  claim result == are_simple_rows(parts, blade)

  spans = parts.map(part => part.rect.y).sorted_by(span => span.start)
  for index in 1..spans.size {
    (low, high) = (spans[index - 1], spans[index])
    if high != low and high.start < low.end() + blade { return false }
  }

  true
}

// Simple rows never keep their end, since their file has to be the same as the old writer's.
pub fn kept_end(layout: Layout) -> Rect? {
  claim (result is not none)
    == (has_large_end(layout) and not are_simple_rows(layout.parts, layout.sheet.blade))

  // It starts a blade past the parts, and reaches the trim on its other three sides.
  claim if result is some(Rect { x, y }) {
    Sheet { length, width, blade, trim, .. } = layout.sheet
    x.start == reach(layout.parts, :x) + blade
      and x.start + x.size == length - trim
      and y.start == trim
      and y.start + y.size == width - trim
  }

  end = try beyond_parts(layout, :x)
  side_area = beyond_parts(layout, :y)?.area() else 0
  is_worth_keeping = end.x.size >= shortest_end and end.area() > side_area
  if is_worth_keeping and not are_in_rows(layout.parts, layout.sheet.blade) { end } else { none }
}
