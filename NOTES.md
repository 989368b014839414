# Notes

## Rules that must always hold
1. Every part comes off the saw exactly as I drew it: its size, its place and its grain direction. A
   measurement is read as the size that I wrote, or it's refused.
2. Every cut goes all the way across a piece that's already been cut free, and none passes through a
   part.
3. Parts, offcuts and sawdust add up to the sheet's area.
4. A layout of simple rows that can be cut gives the same file as the old writer did, byte for byte.
5. My layout is only refused if it can't be cut, and the parts that are named really are in the way.
6. I never get a file that the old reader hasn't read back correctly.
7. An end that's cut off first is never cut again, and reads back as one offcut.
8. I get every piece on my list exactly as many times as I asked, at its size, with its grain along
   the side that I gave, on sheets that can all be cut.
9. No list takes more sheets than its first try does, and one that takes as many is arranged as in
   that try.
10. `--out` never destroys anything but an earlier saw file. If it refuses a name, no file has changed.
11. If `arrange --out` succeeds, no later name in its series is left from another job.

## Other rules that a user would notice
### Reading
- Parts may share a label.
- A list of more than 10,000 pieces is a mistake at the line that takes it over.

### Cutting
- A layout with no parts gives a program that only trims the sheet.
- On a sheet with no grain, a part may have either grain, and keeps it in the file.
- Each piece is cut at every gap, from its low end. Apart from keeping the end, no attempt is made to
  leave larger offcuts, and none to save cuts.
- The blade may overhang the edge of a piece, and shave off a sliver of any width.
- Every piece of waste that the blade doesn't consume counts as an offcut, however small, including
  what's trimmed off.

### Placing a piece, in both of `arrange`'s tries
- Pieces are taken by their preferred ways: widest along y, then longest, then in the list's order.
- Each goes in the smallest space by area, on any sheet so far, that holds it in an allowed way. Ties
  go to the earlier sheet, then lower y, then lower x. If there's none, a sheet is begun, whose one
  space is everything inside the trim.
- A piece sits at its space's lowest corner. It leaves up to two spaces, each a blade away: one beyond
  it along x, as wide as the piece, and one beyond it along y, as long as the old space.

### Refusing
- Each group of parts that's locked together is reported by one obstacle. Mending that may uncover
  another in the same group.
- `write` reports a mistake in the text first, then an `--out` name that it refuses, and then obstacles.
- `arrange` reports mistakes first, then pieces that don't fit, then each `--out` name in turn, and
  then a file left from a longer job. A refusal prints no layouts and changes no file.
