// A slow model of which layouts can be cut. It shares no code with the program.
import ./geometry { Rect }
import ./layout { Part, Sheet }

pub fn is_in_bounds(part: Part, sheet: Sheet) -> Bool {
  Rect { x, y } = part.rect
  margins = [x.start, y.start, sheet.length - x.start - x.size, sheet.width - y.start - y.size]
  margins.all(margin => margin >= sheet.trim)
}

pub fn suits_the_grain(part: Part, sheet: Sheet) -> Bool {
  part.grain is none or sheet.grain is none or part.grain == sheet.grain
}

// Tries every sequence of cuts, with the blade just past each part in turn.
pub fn can_be_cut(rects: [Rect], blade: Int) -> Bool {
  if rects.size < 2 { return true }
  for is_rip in [true, false] {
    spans = rects.map(rect => if is_rip { rect.y } else { rect.x })
    for at in Set.of(spans.map(span => span.start + span.size)) {
      var low = List<Rect>(), high = List<Rect>()
      for index, span in spans {
        if span.start + span.size <= at { low.push(rects[index]) }
        if span.start >= at + blade { high.push(rects[index]) }
      }

      is_clean = not high.is_empty() and low.size + high.size == rects.size
      if is_clean and can_be_cut(low, blade) and can_be_cut(high, blade) { return true }
    }
  }

  false
}
