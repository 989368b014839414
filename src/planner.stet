// Finds an order of cuts for a layout, as the records of a saw file (FORMAT.md).
import ./bands
import ./geometry { Axis, Extent, Rect, Span }
import ./layout { Layout, Part }
import ./obstacles { Obstacle }

pub type Action = waste | strip | part(Part)
pub data Record { level: Int, size: Extent, action: Action }

pub data Obstructed { obstacles: List<Obstacle> }

// Odd levels rip, and so measure along y.
pub fn measured_axis(level: Int) -> Axis {
  if level % 2 == 1 { :y } else { :x }
}

// A strip that's still to be cut off, and the waste that comes before it.
data Strip { level: Int, waste: Int, rect: Rect, parts: List<Part> }

// Returns a piece's strips, highest first, so that the lowest is the next to be popped.
fn divide(piece: Rect, level: Int, parts: [Part], blade: Extent) -> List<Strip> {
  axis = measured_axis(level)
  var strips = List<Strip>(), edge = Int(piece.span(axis).start)
  for band in bands.split(parts, axis, blade) {
    rect = piece.with_span(axis, Span { start: band.start, size: band.end - band.start })
    strips.push(Strip { level, waste: band.start - edge, rect, parts: band.parts })
    edge = band.end + blade
  }

  strips.reverse()
  strips
}

// Level 1 never has a part, because the old writer opens a strip even for a row that is one part.
fn Strip.finished_part(self) -> Part? {
  if @level > 1 and @parts is [part] and part.rect == @rect { part } else { none }
}

// The strips wait in a list, and not on the call stack, since a saw file may nest to any depth.
pub fn plan(layout: Layout) -> List<Record> {
  found = obstacles.find(layout)
  if not found.is_empty() { fail Obstructed { obstacles: found } }

  // With no knots, each strip splits or is down to one part within two levels, so this loop ends.
  blade = layout.sheet.blade
  var records = List<Record>(), waiting = divide(layout.sheet.usable(), 1, layout.parts, blade)
  while waiting.pop() is some(strip) {
    level = strip.level
    size = strip.rect.span(measured_axis(level)).size
    if strip.waste > 0 {
      records.push(Record { level, size: strip.waste, action: :waste })
    }

    if strip.finished_part() is some(part) {
      records.push(Record { level, size, action: :part(part) })
    } else {
      records.push(Record { level, size, action: :strip })
      waiting.append(divide(strip.rect, level + 1, strip.parts, blade))
    }
  }

  records
}
