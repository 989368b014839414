# Notes

## Open questions
- **No real saw file or old source came with the spec.** The file format, the old C writer and the
  old C reader were all written for this project. Before a real saw runs these files, compare
  FORMAT.md with one of the shop's own.
- **Is `--out /dev/stdout` a device, if standard output is redirected to a regular file?** It's taken
  to be a link to that file, as is /dev/stderr, since writing there can overwrite it. So it's refused
  even with `>> log`, if the log holds other text. To append, leave `--out` off.

## Rules that must always hold
1. Every part comes off the saw exactly as I drew it: its size, its place and its grain direction.
2. No cut passes through a part.
3. Every cut goes all the way across a piece that's already been cut free.
4. Parts, offcuts and sawdust add up to the sheet's area.
5. A layout of simple rows that can be cut gives the same file as the old writer did, byte for byte.
6. My layout is only refused if it can't be cut, and the parts that are named really are in the way.
7. I never get a file that the old reader hasn't read back correctly.
8. A measurement is read as the size that I wrote, or the layout is refused.
9. `--out` never destroys anything but an earlier saw file.

## Other rules that a user would notice
- A measurement that's finer than 0.1 mm is refused, and never rounded. Enter a 3.175 blade as 3.2.
- Simple rows are what FORMAT.md says they are.
- The blade may overhang the edge of a piece, and shave off a sliver of any width.
- A part whose grain is drawn across the sheet's is an obstacle, in simple rows too. On a sheet with
  no grain, a part may have either, and keeps it in the file.
- Each piece is cut at every gap, from its low end. The sheet is ripped first wherever it can be.
  No attempt is made to save cuts or to leave larger offcuts.
- Every piece of waste that the blade doesn't consume counts as an offcut, however small, including
  what's trimmed off.
- Each group of parts that's locked together is reported by one obstacle. Mending that may uncover
  another in the same group.
- A label is all the rest of its line, including a `#`.
- Parts may share a label. A layout with no parts gives a program that only trims the sheet.
- `--out` replaces its file whole or not at all. If a layout is refused, an earlier file is left as
  it was.
- A file that `--out` may not replace is reported after a mistake in the layout's text, and before
  any obstacles.
