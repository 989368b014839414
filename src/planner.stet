// Finds an order of cuts for a layout, as the records of a saw file (FORMAT.md).
import ./bands { high_edge, is_inseparable }
import ./geometry { Axis, Extent, Rect, Span, max_length }
import ./layout { Layout, Part }
import ./obstacles { Obstacle, has_knot, is_cuttable }
import ./sheet_end { kept_end, reach }

pub type Action = waste | strip | part(Part)
pub data Record { level: Int, size: Extent, action: Action }

pub data Obstructed { obstacles: List<Obstacle> }

// Odd levels rip, and so measure along y.
pub fn measured_axis(level: Int) -> Axis {
  if level % 2 == 1 { :y } else { :x }
}

// A strip that's still to be cut off, and the waste that comes before it.
data Strip { level: Int, waste: Int, rect: Rect, parts: List<Part> }

// No part reaches past the largest measurement that a saw file can hold.
spec fn are_in_range(parts: [Part]) -> Bool {
  every part in parts { max(high_edge(part, :x), high_edge(part, :y)) <= max_length }
}

// The strip has been cut as narrow as it can be, and holds parts that can all be cut free.
spec fn Strip.is_workable(self, blade: Int) -> Bool {
  axis = measured_axis(@level)
  @level >= 1
    and @waste <= max_length
    and not @parts.is_empty()
    and are_in_range(@parts)
    and not has_knot(@parts, blade)
    and is_inseparable(@parts, axis, blade)
    and (@parts.size > 1 or @parts[0].rect.span(axis) == @rect.span(axis))
}

// The most strips that this one can lead to, counting itself. A strip of several parts splits at
// the next level, and a part that's alone is finished there.
spec fn Strip.most_strips(self) -> Int {
  is_finished = @level > 1 and @parts is [part] and part.rect == @rect
  if is_finished { 1 } else { 3 * @parts.size - 1 }
}

// Returns a piece's strips, highest first, so that the lowest is the next to be popped.
fn divide(piece: Rect, level: Int, parts: [Part], blade: Extent) -> List<Strip> {
  proved require level >= 1 and are_in_range(parts) and not has_knot(parts, blade)
  claim every strip in result { strip.is_workable(blade) }
  claim every strip in result {
    across = measured_axis(level).other()
    strip.level == level and strip.rect.span(across) == piece.span(across)
  }

  // These show that dividing a strip leaves less to do.
  claim result.sum(strip => strip.most_strips()) <= 3 * parts.size - result.size
  claim every strip in result {
    strip.most_strips() <= result.sum(each => each.most_strips())
  }

  claim if result.size == 1 { is_inseparable(parts, measured_axis(level), blade) }
  claim if parts.size == 1 { result.size == 1 and result[0].parts == parts }

  axis = measured_axis(level)
  separated = bands.split(parts, axis, blade)
  proof bands.sizes_add_up(separated)
  proof bands.lone_band_is_inseparable(separated, parts, axis, blade)
  prove if parts.size == 1 { separated.size == 1 and separated[0].parts == parts }
  var strips = List<Strip>(), edge = Int(piece.span(axis).start)
  for index, band in separated {
    invariant strips.size == index
      and every i, strip in strips { strip.parts == separated[i].parts }
    invariant 0 <= edge
    invariant every strip in strips { strip.is_workable(blade) }
    invariant strips.sum(strip => strip.most_strips())
      <= separated[..index].sum(done => 3 * done.parts.size - 1)

    rect = piece.with_span(axis, Span { start: band.start, size: band.end - band.start })
    strips.push(Strip { level, waste: band.start - edge, rect, parts: band.parts })
    edge = band.end + blade
  }

  strips.reverse()
  strips
}

// Level 1 never has a part, because the old writer opens a strip even for a row that is one part.
fn Strip.finished_part(self) -> Part? {
  if @level > 1 and @parts is [part] and part.rect == @rect { part } else { none }
}

spec fn sets_end_aside(records: [Record], layout: Layout) -> Bool {
  records.size >= 2
    and records[0] is Record { level: 1, action: :strip, .. }
    and records[0].size == layout.sheet.width - 2 * layout.sheet.trim
    and records[1] is Record { level: 2, action: :strip, .. }
    and records[1].size == reach(layout.parts, :x) - layout.sheet.trim
    and every index in 2..records.size { records[index].level >= 3 }
}

// The strips wait in a list, and not on the call stack, since a saw file may nest to any depth.
pub fn plan(layout: Layout) -> List<Record> {
  claim terminates
  claim never panics

  // A layout is refused just if it can't be cut, and then with the obstacles that were found.
  claim succeeds == is_cuttable(layout)
  claim if fails Obstructed(refusal) { refusal.obstacles == obstacles.find(layout) }

  // A kept end comes off first, and every later record only divides the piece that holds the parts.
  claim if succeeds and kept_end(layout) is not none { sets_end_aside(result, layout) }

  found = obstacles.find(layout)
  if not found.is_empty() { fail Obstructed { obstacles: found } }

  blade = layout.sheet.blade
  proof obstacles.knots_decide(layout.parts, blade)
  var records = List<Record>(), piece = layout.sheet.usable(), first_level = 1
  if kept_end(layout) is some(end) {
    // A strip of the whole width needs no rip, so the crosscut comes straight after trimming.
    piece.x.size = end.x.start - blade - piece.x.start
    records.push(Record { level: 1, size: piece.y.size, action: :strip })
    records.push(Record { level: 2, size: piece.x.size, action: :strip })
    first_level = 3
  }

  var waiting = divide(piece, first_level, layout.parts, blade)
  while waiting.pop() is some(strip) {
    invariant every later in waiting { later.is_workable(blade) }
    invariant every later in waiting {
      first_level <= later.level
        and later.level + later.most_strips() < first_level + 3 * layout.parts.size
    }

    decreases waiting.sum(later => later.most_strips())

    level = strip.level
    size = strip.rect.span(measured_axis(level)).size
    if strip.waste > 0 {
      records.push(Record { level, size: strip.waste, action: :waste })
    }

    if strip.finished_part() is some(part) {
      records.push(Record { level, size, action: :part(part) })
    } else {
      records.push(Record { level, size, action: :strip })
      inner = divide(strip.rect, level + 1, strip.parts, blade)
      prove inner.sum(later => later.most_strips()) < strip.most_strips() by {
        cases strip.parts.size == 1
      }

      waiting.append(inner)
    }
  }

  records
}
