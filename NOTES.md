# Notes

## Open questions
- **No real saw file or old source came with the spec.** The file format, the old C writer and the
  old C reader were all written for this project. Before a real saw runs these files, compare
  FORMAT.md with one of the shop's own.
- **What are "simple rows"?** Taken to be rows that run along the sheet's length, in which every
  part starts at the same y and has the same width.
- **May the blade overhang the edge of a piece?** Taken to be yes, so a sliver that's thinner than
  the blade is shaved off as sawdust. If the saw can't do that, such layouts should be refused.

## Rules that must always hold
1. Every part comes off the saw exactly as I drew it: its size, its place and its grain direction.
2. No cut passes through a part.
3. Every cut goes all the way across a piece that's already been cut free.
4. Parts, offcuts and sawdust add up to the sheet's area.
5. A layout of simple rows gives the same file as the old writer did, byte for byte.
6. My layout is only refused if it can't be cut, and the parts that are named really are in the way.
7. I never get a file that the old reader hasn't read back correctly.
