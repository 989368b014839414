# The saw file

A saw file describes strips nested within strips. It's UTF-8, and each line ends with CR LF. A
measurement is six digits, in tenths of a millimetre. x runs along the sheet's length and y across
its width, both from one corner of the untrimmed sheet.

    PANELSAW 1
    SHEET 024400 012200 X
    BLADE 000032
    TRIM 000100
    1 STRIP 005600
    2 PART 007200 A Left side
    2 WASTE 000500
    2 PART 007200 A Right side
    END E4ECF39C

| Line | Meaning |
|-|-|
| `SHEET length width grain` | The sheet's grain runs along `X` or `Y`, or is `-` if it has none. |
| `BLADE width` | What one cut turns to sawdust. It's at least 1. |
| `TRIM width` | Wasted from each edge before anything else: low y, high y, low x, high x. Something must be left. |
| `level STRIP size` | Cuts off a strip. The records that follow at the next level divide it. |
| `level PART size grain label` | Cuts off a finished part. The label is the rest of the line, with no control characters. |
| `level WASTE size` | Removes `size`, *including* the blade's width. Something must be left. |
| `END crc` | The CRC-32 of all earlier lines, as eight upper-case hex digits. Nothing follows it. |

**Levels.** Level 1 divides the trimmed sheet, level 2 divides the latest strip of level 1, and so
on to any depth. Odd levels rip: the blade travels along x, and sizes are measured along y. Even
levels crosscut. Each record takes from the low end of what's left of its piece, and what's left at
the end is an offcut. No size is 0.

**The blade** runs just past a strip or a part, so that keeps its full size. One that takes all
that's left needs no cut. The blade may overhang the edge of a piece, and then makes less sawdust.

**A part's grain** is given against the cuts of its own level: `P` is parallel to them, `A` is
across them, and `-` means that it doesn't matter. So one direction on the sheet changes its letter
from each level to the next.

## Simple rows
The old writer handles rows that run along x, in which every part has the same y and the same
width. All parts lie inside the trim, and rows and neighbours are at least a blade apart.

It writes a `1 STRIP` for each row and a `2 PART` for each part, in rising order, even where a row
is one part as long as the sheet. It writes one `WASTE` wherever the next row or part doesn't start
straight after the blade, and none after the last.

## A kept end
Where the new writer keeps the end of a sheet (README.md), a `1 STRIP` takes the whole trimmed width,
and a `2 STRIP` runs from the trim to the parts' furthest edge. Levels 3 and on divide that. A row
that's one part, as long as that piece, is a `3 PART`.
