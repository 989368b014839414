// The shop's older C code, which is in legacy/. legacy.c connects it to this port.
import ./geometry { Axis, Rect }
import ./layout { Layout, Part, Sheet }

// The old writer only handles simple rows, which FORMAT.md describes.
pub data NotSimpleRows {}

pub data BadSawFile { line_number: Size, reason: Text }

// One pass of the blade. The kerf is the wood that it turns to sawdust.
pub data Cut { along: Axis, kerf: Rect }

// A part or an offcut comes after the cuts that free it.
pub type Step = cut(Cut) | part(Part) | offcut(Rect)

// What a saw file does, in order.
pub data Reading { sheet: Sheet, steps: List<Step> }

pub port Legacy {
  write_rows(layout: Layout) readonly -> Text fails NotSimpleRows
  read(file: Str) readonly -> Reading fails BadSawFile
}
