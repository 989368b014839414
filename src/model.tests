// A slow model of which layouts can be cut, which keep their end, and how a list is arranged. It
// shares no code with the program.
import ./geometry { Rect, Span }
import ./layout { CutList, Layout, Part, Piece, Sheet }

pub fn is_in_bounds(part: Part, sheet: Sheet) -> Bool {
  Rect { x, y } = part.rect
  margins = [x.start, y.start, sheet.length - x.start - x.size, sheet.width - y.start - y.size]
  margins.all(margin => margin >= sheet.trim)
}

pub fn suits_the_grain(part: Part, sheet: Sheet) -> Bool {
  part.grain is none or sheet.grain is none or part.grain == sheet.grain
}

// Tries every sequence of cuts, with the blade just past each part in turn.
pub fn can_be_cut(rects: [Rect], blade: Int) -> Bool {
  if rects.size < 2 { return true }
  for is_rip in [true, false] {
    spans = rects.map(rect => if is_rip { rect.y } else { rect.x })
    for at in Set.of(spans.map(span => span.start + span.size)) {
      var low = List<Rect>(), high = List<Rect>()
      for index, span in spans {
        if span.start + span.size <= at { low.push(rects[index]) }
        if span.start >= at + blade { high.push(rects[index]) }
      }

      is_clean = not high.is_empty() and low.size + high.size == rects.size
      if is_clean and can_be_cut(low, blade) and can_be_cut(high, blade) { return true }
    }
  }

  false
}

fn are_a_blade_apart(a: Span, b: Span, blade: Int) -> Bool {
  a.start + a.size + blade <= b.start or b.start + b.size + blade <= a.start
}

fn is_simple_rows(layout: Layout) -> Bool {
  Layout { sheet, parts } = layout
  for index, a in parts {
    for b in parts[..index] {
      are_neighbours = a.rect.y == b.rect.y and are_a_blade_apart(a.rect.x, b.rect.x, sheet.blade)
      if not (are_neighbours or are_a_blade_apart(a.rect.y, b.rect.y, sheet.blade)) { return false }
    }
  }

  parts.all(part => is_in_bounds(part, sheet))
}

// For a layout that can be cut. One with no parts counts as simple rows.
pub fn end_to_keep(layout: Layout) -> Rect? {
  if is_simple_rows(layout) { return none }

  Sheet { length, width, blade, trim, .. } = layout.sheet
  var end_start = 0, side_start = 0
  for part in layout.parts {
    end_start = max(end_start, part.rect.x.start + part.rect.x.size + blade)
    side_start = max(side_start, part.rect.y.start + part.rect.y.size + blade)
  }

  (end_length, end_width) = (length - trim - end_start, width - 2 * trim)
  side_area = max(width - trim - side_start, 0) * (length - 2 * trim)
  if end_length < 3000 or end_length * end_width <= side_area { return none }
  Rect { x: Span { start: end_start, size: end_length }, y: Span { start: trim, size: end_width } }
}

fn part_at(way: Piece, x: Int, y: Int) -> Part {
  rect = Rect { x: Span { start: x, size: way.length }, y: Span { start: y, size: way.width } }
  Part { label: way.label, rect, grain: way.grain }
}

// A piece's allowed ways, beginning with the one that's as listed.
pub fn ways_of(piece: Piece, sheet: Sheet) -> List<Piece> {
  var turned = Piece { ..piece, length: piece.width, width: piece.length }
  if piece.grain == :x { turned.grain = :y }
  if piece.grain == :y { turned.grain = :x }

  [piece, turned].filter(way => {
    part = part_at(way, sheet.trim, sheet.trim)
    is_in_bounds(part, sheet) and suits_the_grain(part, sheet)
  })
}

// A side may be 0 or less, and then the space holds nothing.
data Space { sheet: Int, x: Int, y: Int, length: Int, width: Int }

fn Space.holds(self, way: Piece) -> Bool { way.length <= @length and way.width <= @width }

// A piece's preferred way is the one that ranks lowest.
fn one_try(list: CutList, rank: fn(Piece) -> Int) -> List<Layout> {
  Sheet { length, width, blade, trim, .. } = list.sheet
  pieces = list.needs.flat_map(need => {
    List.filled(need.count, ways_of(need.piece, list.sheet).sorted_by(way => rank(way)))
  })

  var layouts = List<Layout>(), spaces = List<Space>()
  for ways in pieces.sorted_by(each => -each[0].length).sorted_by(each => -each[0].width) {
    var roomy = spaces.filter(space => ways.any(way => space.holds(way)))
    roomy.sort_by(space => (space.length * space.width, space.sheet, space.y, space.x))
    if roomy.is_empty() {
      roomy.push(Space {
        sheet: layouts.size,
        x: trim,
        y: trim,
        length: length - 2 * trim,
        width: width - 2 * trim,
      })

      layouts.push(Layout { sheet: list.sheet, parts: [] })
    }

    chosen = roomy[0]
    lying = ways.filter(way => chosen.holds(way))[0]
    layouts[chosen.sheet].parts.push(part_at(lying, chosen.x, chosen.y))

    (past_x, past_y) = (lying.length + blade, lying.width + blade)
    spaces.retain(space => space != chosen)
    spaces.push(Space {
      ..chosen,
      x: chosen.x + past_x,
      length: chosen.length - past_x,
      width: lying.width,
    })

    spaces.push(Space { ..chosen, y: chosen.y + past_y, width: chosen.width - past_y })
  }

  for edit layout in layouts {
    layout.parts.sort_by(part => (part.rect.y.start, part.rect.x.start))
  }

  layouts
}

pub fn arranged(list: CutList) -> List<Layout> {
  tries = [one_try(list, way => -way.length), one_try(list, way => way.length)]
  tries.sorted_by(layouts => layouts.size)[0]
}
