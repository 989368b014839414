// Rectangles on a sheet. Every measurement is a whole number of tenths of a millimetre, as it is in
// a saw file, so nothing is ever rounded.

pub const max_length = 999_999  // A saw file has six digits for a measurement.

pub type Length = Int where 0 <= it <= max_length
pub type Extent = Int where 1 <= it <= max_length

// x runs along the sheet's length, and y across its width.
pub type Axis = x | y

pub data Span { start: Length, size: Extent }
pub data Rect { x: Span, y: Span }

pub fn Axis.other(self) -> Axis {
  if self is :x { :y } else { :x }
}

pub fn Span.end(self) -> Int { @start + @size }
pub fn Span.contains(self, inner: Span) -> Bool { @start <= inner.start and inner.end() <= @end() }

pub fn Rect.span(self, axis: Axis) -> Span {
  if axis is :x { @x } else { @y }
}

pub fn Rect.with_span(self, axis: Axis, span: Span) -> Rect {
  if axis is :x { Rect { x: span, y: @y } } else { Rect { x: @x, y: span } }
}

pub fn Rect.contains(self, inner: Rect) -> Bool { @x.contains(inner.x) and @y.contains(inner.y) }

// In hundredths of a square millimetre.
pub fn Rect.area(self) -> Int { @x.size * @y.size }

// Two rectangles share no wood, though they may touch.
pub spec fn are_apart(a: Rect, b: Rect) -> Bool {
  a.x.start + a.x.size <= b.x.start
    or b.x.start + b.x.size <= a.x.start
    or a.y.start + a.y.size <= b.y.start
    or b.y.start + b.y.size <= a.y.start
}
