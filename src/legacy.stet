// The shop's older C code, which is in legacy/. legacy.c connects it to this port.
import ./layout { Layout }

// The old writer only handles simple rows, which FORMAT.md describes.
pub data NotSimpleRows {}

pub port Legacy {
  write_rows(layout: Layout) readonly -> List<u8> fails NotSimpleRows
}
