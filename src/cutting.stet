// Nothing can be proved about the old reader, so its steps are replayed here on a model of the
// sheet. The claims say what's then true of every Cutting.
import ./geometry { Extent, Rect, Span, are_apart }
import ./layout { Part, Sheet }
import ./legacy { Cut, Reading, Step }

// A cut, and the loose piece that was on the saw for it.
pub data Pass { piece: Rect, cut: Cut }

pub type Cutting {
  pub readonly sheet: Sheet,
  pub readonly passes: List<Pass> = [],
  pub readonly parts: List<Part> = [],
  pub readonly offcuts: List<Rect> = [],
  pub readonly loose: List<Rect>,  // Pieces that are free, and aren't yet a part or an offcut.
}
  // Parts, offcuts, sawdust and what's still loose add up to the sheet.
  claim @parts.sum(part => part.rect.area())
      + @offcuts.sum(offcut => offcut.area())
      + @passes.sum(pass => pass.cut.kerf.area())
      + @loose.sum(piece => piece.area())
    == @sheet.length * @sheet.width

  // No cut passes through a part.
  claim every pass in @passes {
    every part in @parts { are_apart(pass.cut.kerf, part.rect) }
  }

  // Nor through an offcut.
  claim every pass in @passes {
    every offcut in @offcuts { are_apart(pass.cut.kerf, offcut) }
  }

  // Every cut goes from edge to edge of its piece.
  claim every pass in @passes { goes_across(pass.cut, pass.piece, @sheet.blade) }

  // A loose piece is whole, and is nobody else's wood.
  claim every piece in @loose {
    every pass in @passes { are_apart(pass.cut.kerf, piece) }
  }
  claim every piece in @loose {
    every part in @parts { are_apart(part.rect, piece) }
  }
  claim every piece in @loose {
    every offcut in @offcuts { are_apart(offcut, piece) }
  }
  claim every i in 0..@loose.size {
    every j in 0..i { are_apart(@loose[i], @loose[j]) }
  }

// The kerf is as long as the piece, and as wide as the blade unless that overhangs an edge.
spec fn goes_across(cut: Cut, piece: Rect, blade: Int) -> Bool {
  (length, full_length, kerf, room) = match cut.along {
    :x => (cut.kerf.x, piece.x, cut.kerf.y, piece.y)
    :y => (cut.kerf.y, piece.y, cut.kerf.x, piece.x)
  }

  before = kerf.start - room.start
  after = room.size - before - kerf.size
  length == full_length
    and before >= 0
    and after >= 0
    and (kerf.size == blade or (kerf.size < blade and (before == 0 or after == 0)))
}

// Steps that no saw could take.
pub table Impossible | message: Str {
  cut                | "a cut doesn't go across a piece at the blade's width"
  piece_not_free     | "a part or an offcut hasn't been cut free"
  piece_left_over    | "a piece is neither a part nor an offcut"
}

spec fn cuts_in(steps: [Step]) -> [Cut] {
  steps.filter_map(step => if step is :cut(cut) { some(cut) } else { none })
}

spec fn parts_in(steps: [Step]) -> [Part] {
  steps.filter_map(step => if step is :part(part) { some(part) } else { none })
}

spec fn offcuts_in(steps: [Step]) -> [Rect] {
  steps.filter_map(step => if step is :offcut(offcut) { some(offcut) } else { none })
}

// It has taken all of these steps, and no others.
pub spec fn Cutting.follows(self, sheet: Sheet, steps: [Step]) -> Bool {
  @sheet == sheet
    and @passes.map(pass => pass.cut) == cuts_in(steps)
    and @parts == parts_in(steps)
    and @offcuts == offcuts_in(steps)
}

pub fn replay(reading: Reading) -> Cutting {
  claim if succeeds {
    result.follows(reading.sheet, reading.steps) and result.loose.is_empty()
  }

  var cutting = Cutting { sheet: reading.sheet, loose: [reading.sheet.whole()] }
  for index, step in reading.steps {
    invariant cutting.follows(reading.sheet, reading.steps[..index])

    match step {
      :cut(cut) => cutting.make_cut(cut)
      :part(part) => cutting.take_part(part)
      :offcut(offcut) => cutting.take_offcut(offcut)
    }
  }

  if not cutting.loose.is_empty() { fail Impossible.piece_left_over }
  cutting
}

fn can_cut(cut: Cut, piece: Rect, blade: Extent) -> Bool {
  claim result == goes_across(cut, piece, blade)

  kerf = cut.kerf.span(cut.along.other())
  room = piece.span(cut.along.other())
  is_at_edge = kerf.start == room.start or kerf.end() == room.end()
  cut.kerf.span(cut.along) == piece.span(cut.along)
    and room.contains(kerf)
    and (kerf.size == blade or (kerf.size < blade and is_at_edge))
}

// What's left of a piece on the high side of a cut, and then on the low side.
fn sides(cut: Cut, piece: Rect) -> List<Rect> {
  proved require piece.contains(cut.kerf) and cut.kerf.span(cut.along) == piece.span(cut.along)
  claim result.sum(side => side.area()) + cut.kerf.area() == piece.area()
  claim every side in result { piece.contains(side) and are_apart(cut.kerf, side) }
  claim every i in 0..result.size {
    every j in 0..i { are_apart(result[i], result[j]) }
  }

  across = cut.along.other()
  kerf = cut.kerf.span(across)
  room = piece.span(across)
  var left = List<Rect>()
  if kerf.end() < room.end() {
    left.push(piece.with_span(across, Span { start: kerf.end(), size: room.end() - kerf.end() }))
  }

  if room.start < kerf.start {
    left.push(piece.with_span(across, Span { start: room.start, size: kerf.start - room.start }))
  }

  left
}

// A saw file works on its newest pieces, at their low ends, so each search starts from the end.
fn Cutting.make_cut(edit self, cut: Cut) {
  // The piece that a cut goes across had already been cut free.
  claim if succeeds {
    @passes.last() is some(pass) and (old @loose).has(pass.piece)
  }

  index =
    @loose.find_last_where(piece => can_cut(cut, piece, @sheet.blade)) else fail Impossible.cut
  piece = @loose.remove(index)
  @loose.append(sides(cut, piece))
  @passes.push(Pass { piece, cut })
}

fn Cutting.take_part(edit self, take part: Part) {
  index = @loose.find_last_where(piece => piece == part.rect) else fail Impossible.piece_not_free
  _ = @loose.remove(index)
  @parts.push(part)
}

fn Cutting.take_offcut(edit self, offcut: Rect) {
  index = @loose.find_last_where(piece => piece == offcut) else fail Impossible.piece_not_free
  _ = @loose.remove(index)
  @offcuts.push(offcut)
}

pub data Areas { parts: Int, offcuts: Int, sawdust: Int }

pub fn Cutting.areas(self) -> Areas {
  claim if @loose.is_empty() {
    result.parts + result.offcuts + result.sawdust == @sheet.length * @sheet.width
  }

  // Each figure is the area of its own kind of wood.
  claim result.parts == @parts.sum(part => part.rect.x.size * part.rect.y.size)
  claim result.offcuts == @offcuts.sum(offcut => offcut.x.size * offcut.y.size)
  claim result.sawdust == @passes.sum(pass => pass.cut.kerf.x.size * pass.cut.kerf.y.size)

  Areas {
    parts: @parts.sum(part => part.rect.area()),
    offcuts: @offcuts.sum(offcut => offcut.area()),
    sawdust: @passes.sum(pass => pass.cut.kerf.area()),
  }
}
