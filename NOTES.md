# Notes

## Open questions
- **No real saw file or old source came with the spec.** The file format, the old C writer and the
  old C reader were all written for this project. Before a real saw runs these files, compare
  FORMAT.md with one of the shop's own.

## Rules that must always hold
1. Every part comes off the saw exactly as I drew it: its size, its place and its grain direction.
2. No cut passes through a part.
3. Every cut goes all the way across a piece that's already been cut free.
4. Parts, offcuts and sawdust add up to the sheet's area.
5. A layout of simple rows that can be cut gives the same file as the old writer did, byte for byte.
6. My layout is only refused if it can't be cut, and the parts that are named really are in the way.
7. I never get a file that the old reader hasn't read back correctly.
8. A measurement is read as the size that I wrote, or the layout is refused.
9. `--out` never destroys anything but an earlier saw file.
10. I get every piece on my list exactly as many times as I asked, at its size, with its grain along
    the side that I gave.
11. Every arranged sheet can be cut.
12. An end that's cut off first is never cut again, and reads back as one offcut.
13. Keeping the end never changes a part, or whether my layout is accepted.
14. No list takes more sheets than its first try does, and one that takes as many is arranged as in
    that try.
15. If `arrange --out` succeeds, no later name in its series is left from another job. If it refuses a
    name, no file has changed.

## Other rules that a user would notice
- A measurement that's finer than 0.1 mm is refused, and never rounded. Enter a 3.175 blade as 3.2.
- Simple rows are what FORMAT.md says they are.
- The blade may overhang the edge of a piece, and shave off a sliver of any width.
- A part whose grain is drawn across the sheet's is an obstacle, in simple rows too. On a sheet with
  no grain, a part may have either, and keeps it in the file.
- Unless the layout is simple rows or has no parts, the sheet's end is crosscut off straight after
  trimming if it's at least 300 long and has a larger area than the side.
- What holds the parts is then ripped first wherever it can be, and each piece is cut at every gap,
  from its low end. No other attempt is made to leave larger offcuts, and none to save cuts.
- Every piece of waste that the blade doesn't consume counts as an offcut, however small, including
  what's trimmed off.
- Each group of parts that's locked together is reported by one obstacle. Mending that may uncover
  another in the same group.
- A label is all the rest of its line, including a `#`.
- Parts may share a label. A layout with no parts gives a program that only trims the sheet.
- `--out` replaces its file whole or not at all. If a layout is refused, an earlier file is left as
  it was.
- A file or folder that `--out` may not replace is reported after a mistake in the layout's text, and
  before any obstacles.
- A block device is reported at that point too, with exit code 3, so no file of its job is changed.
- `--out /dev/stdout` that leads to a regular file counts as that file, as does /dev/stderr. So it's
  refused even with `>> log`, if the log holds other text.
- `arrange` may lay a piece as listed or turned, if that way fits inside the trim and its grain
  doesn't cross the sheet's. Its preferred way is the allowed one that's longer along x in the first try,
  and shorter along x in the second. In a tie it's as listed. The next three rules go for both tries.
- Pieces are taken by their preferred ways: widest along y, then longest, then in the list's order.
- Each goes in the smallest space by area, on any sheet so far, that holds it in an allowed way. Ties
  go to the earlier sheet, then lower y, then lower x. If there's none, a sheet is begun, whose one
  space is everything inside the trim.
- A piece sits at its space's lowest corner, in its preferred way if that fits. It leaves up to two
  spaces, each a blade away: one beyond it along x, as wide as the piece, and one beyond it along y,
  as long as the old space.
- A list of more than 10,000 pieces is a mistake at the line that takes it over.
- `arrange` reports mistakes first, then pieces that don't fit, then each `--out` name in turn, and
  then a file left from a longer job. A refusal prints no layouts and changes no file.
- Anything at a later name in the series, up to STEM-10001.saw, counts as left from a longer job, even
  an empty file, a folder or a broken link. For a list with no pieces, those names start at STEM-1.saw.
  A name that's too long to exist counts as free.
- If links lead two of a job's names to one file, the second save fails with exit code 3.
