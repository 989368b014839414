// Decides whether the unused end of a sheet is cut off first, to go back on the rack in one piece.
import ./geometry { Axis, Extent, Rect, Span }
import ./layout { Layout, Part }

const shortest_end = 3000  // 300 mm

// All of the trimmed sheet that's a blade or more past every part along `axis`.
fn beyond_parts(layout: Layout, axis: Axis) -> Rect? {
  furthest = try layout.parts.map(part => part.rect.span(axis).end()).max()
  usable = layout.sheet.usable()
  start = furthest + layout.sheet.blade
  size = usable.span(axis).end() - start
  if size > 0 { usable.with_span(axis, Span { start, size }) } else { none }
}

// In a layout that can be cut, this is all that it takes to be simple rows (FORMAT.md).
fn are_in_rows(parts: [Part], blade: Extent) -> Bool {
  spans = parts.map(part => part.rect.y).sorted_by(span => span.start)
  for index in 1..spans.size {
    (low, high) = (spans[index - 1], spans[index])
    if high != low and high.start < low.end() + blade { return false }
  }

  true
}

// Simple rows never keep their end, since their file has to be the same as the old writer's.
pub fn kept_end(layout: Layout) -> Rect? {
  end = try beyond_parts(layout, :x)
  side_area = beyond_parts(layout, :y)?.area() else 0
  is_worth_keeping = end.x.size >= shortest_end and end.area() > side_area
  if is_worth_keeping and not are_in_rows(layout.parts, layout.sheet.blade) { end } else { none }
}
