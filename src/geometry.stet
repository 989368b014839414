// Rectangles on a sheet. Every measurement is a whole number of tenths of a millimetre, as it is in
// a saw file, so nothing is ever rounded.

pub const max_length = 999_999  // A saw file has six digits for a measurement.

pub type Length = Int where 0 <= it <= max_length
pub type Extent = Int where 1 <= it <= max_length

// x runs along the sheet's length, and y across its width.
pub type Axis = x | y

pub data Span { start: Length, size: Extent }
pub data Rect { x: Span, y: Span }
