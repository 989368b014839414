# panelsaw

Turns a cabinetmaker's sheet layout into a program for a panel saw, which can only cut all the way
across a piece. It finds the order of cuts and allows for the trim and the blade. If the layout
can't be cut, it names the parts that are in the way. It can also draw the layouts itself, from a
cut list.

It takes over from the shop's older C writer, which only handles simple rows. Before a file is
handed over, the old C reader reads it back. For simple rows the old writer runs too, and its file
has to read back and match byte for byte.

## Running it
You need Stet and a C compiler. `stet build` writes tmp/main, and tmp/main.foreign, which has to
stay beside it.

    stet build
    tmp/main write examples/cabinet.txt --out tmp/cabinet.saw
    tmp/main read tmp/cabinet.saw
    tmp/main write examples/pinwheel.txt

`write` prints the saw file unless you give `--out`, and puts a summary or the obstructing parts on
standard error. `read` lists a saw file's cuts in order, with its parts, offcuts and areas. Either
takes `-` for standard input. The last example is refused:

    No edge-to-edge cut can separate these parts:
      South: 600 x 300 at 10, 10
      East: 300 x 600 at 613.2, 10
      North: 600 x 300 at 313.2, 613.2
      West: 300 x 600 at 10, 313.2
    panelsaw: this layout can't be cut

`--out` only replaces a regular file if it's empty or its first line is just `PANELSAW 1`, followed by
a CR, an LF or nothing more. The rest may be damaged. Any other file, also one behind a link, is left
as it was, with exit code 2, or 3 if it can't be read to find out. A folder is refused in the same
way. New files, devices and pipes are simply written, also through a link, so a link to /dev/null
throws a sheet away. But a block device, such as a disk, is never written, and gives exit code 3.

**`--out /dev/stdout` with `>>` adds to an earlier saw file, and doesn't replace it.** `read` refuses
the result, so give `--out` the file's own name.

**If a layout is refused, an earlier `--out` file still holds the earlier program.** Check that
`write` succeeded before you take the file to the saw.

The exit code is 1 if the layout can't be cut or a listed piece doesn't fit, 2 for a bad input or
option, 3 if the output couldn't be written, and 4 if a check found a fault in this program.

## A layout
    # A line that starts with # is a comment.
    sheet 2440 1220 x
    blade 3.2
    trim 10
    part 10 10 720 560 x Left side

| Line | Meaning |
|-|-|
| `sheet LENGTH WIDTH GRAIN` | x runs along the length, and y across the width. A grain is `x`, `y` or `none`. |
| `blade WIDTH` | What one cut turns to sawdust. |
| `trim WIDTH` | What comes off each of the four edges, including the blade's width. It may be 0. |
| `part X Y LENGTH WIDTH GRAIN LABEL` | The finished part, placed by its lowest corner on the untrimmed sheet. Its length is along x. |

The first three are each needed once. Draw parts at least a blade apart, since nothing is moved,
turned or shrunk to fit. The text is UTF-8, and its lines end with LF or CR LF. Any other line break
is refused.

Measurements are millimetres, from 0 to 99999.9 in steps of 0.1. Write one or more of the digits 0
to 9 and then, if you like, a point and one or two digits, as in `600`, `0600`, `3.2` or `600.00`.
Anything else is refused, such as `1.200`, `600.000`, `3.25`, `1e3`, `+3`, `-0`, `.5` or `300.`.

A label is all the rest of its line, including a `#` and whatever follows it. **If you join files,
each must end with a line break,** or the next file's first line can become part of a label.

## Keeping the end of a sheet
Draw a small job at the sheet's low x, and the rest can go back on the rack in one piece. Inside the
trim:
- The *end* starts a blade past the furthest edge of any part along x, and has the whole width.
- The *side* starts a blade past the furthest edge of any part along y, and has the whole length. If
  there's no room for it, its area is 0.

If the end is at least 300 long and has a larger area than the side, it's crosscut off straight
after trimming, and `read` lists it as one offcut. The piece that holds the parts is then ripped
first wherever it can be. Otherwise, in a tie too, or with no parts, that's done to the whole trimmed
sheet. This needs no option, and goes for both `write` and `arrange --out`.

**Simple rows are the exception, and are still ripped along the whole sheet,** since their file has
to match the old writer's. That's any layout in which the parts of each row all have the same y and
the same width, even a single part. `write`'s summary then says `and the same as the old writer's`.

## From a cut list to saw files
A list is written like a layout, with `need COUNT LENGTH WIDTH GRAIN LABEL` in place of `part` lines.
COUNT is digits alone, at least 1, and a list has at most 10,000 pieces. GRAIN is `x` (along the
piece's length), `y` (along its width) or `none`. examples/kitchen.txt asks for these:

    sheet 2440 1220 x
    blade 3.2
    trim 10
    need 4 720 560 x Side
    need 2 564 560 x Bottom
    need 2 500 562 none Shelf
    need 4 297 715 y Door
    need 4 564 100 none Rail

`arrange` places the widest pieces first, each in the smallest space that holds it, and may turn
them. It arranges every list twice. In the first try, each piece's *preferred way* is the allowed one
that's longer along x. In the second it's the shorter, and in a tie it's as listed. The preferred ways
decide the order of the pieces, and each lies in its preferred way if its space allows. The second try
is kept only if it uses fewer sheets, and only the try that's kept is printed and saved. NOTES.md has
the exact rules. It searches no further, so **another arrangement may use fewer sheets.**

    tmp/main arrange examples/kitchen.txt --out tmp/kitchen
    tmp/main read tmp/kitchen-1.saw
    tmp/main read tmp/kitchen-2.saw

It takes `-` for standard input. It prints each sheet as a layout that `write` accepts, one at a
time, and puts `2 sheets, 16 pieces.` on standard error:

    # Sheet 1 of 2
    sheet 2440 1220 x
    blade 3.2
    trim 10
    part 10 10 720 560 x Side
    part 733.2 10 720 560 x Side
    ...

    # Sheet 2 of 2
    ...

If a piece is too large or against the grain whichever way it lies, the list is refused, with a line
such as `Top doesn't fit: 1200.1 x 600, grain y` for each.

`--out tmp/kitchen` also saves tmp/kitchen-1.saw, tmp/kitchen-2.saw and so on, each just as `write`
would. Nothing is saved unless every name passes `write`'s rule for `--out`. Nor is it if anything
is at a later name, here tmp/kitchen-3.saw to tmp/kitchen-10001.saw. That counts as left from a longer
job, since somebody might cut it. The exit code is 2, and the lowest is named: remove it and any after
it. Only names that are spelt this way count, so kitchen-04.saw and kitchen-b-4.saw don't.

**A stem is the start of a name, and not a folder.** `--out .` saves the hidden files `.-1.saw`,
`.-2.saw` and so on. To save in a folder, add a name, as in `--out tmp/kitchen`.

**If saving fails part way, the files may be a mix of the old job and the new.** Each is whole, and
nothing in it says which job it's from. `arrange` then names the file, prints no layouts and exits
with 3. Being stopped, or losing power, can leave the same mix. Cut none of the files until a run
has succeeded.

## How sure it is
**Checked on every run.** It's proved that `write` and `arrange` hand over no file unless the old
reader's account of it passes a check, and that the check ensures all of this:
- The parts are just those in the layout, with their size, place, grain direction and label.
- No cut passes through a part, and each goes from edge to edge of a piece that's already free.
- Parts, offcuts and sawdust add up to the sheet's area.
- An end that's kept reads back as one offcut, and no cut passes through it.
- If the old writer gives a file for this layout, the two files are the same, byte for byte.

**Proved.** A layout *can be cut* if every part is inside the trim, none has its grain across the
sheet's, and some order of edge-to-edge cuts separates them all without touching one. An *obstacle*
is a part, or a group of parts, that prevents this. For any sheet, blade, trim and parts:
- Looking for obstacles and planning the cuts always ends, and doesn't crash, given enough memory.
- A layout that can be cut gets a plan of cuts, whether or not its end is kept. Any other is refused
  with at least one obstacle.
- `write` exits with 1 for that refusal, and never for a layout that can be cut.
- The end is kept just when "Keeping the end of a sheet" says so, and at just that size. The plan then
  cuts it off first, and after that only cuts the piece that holds the parts.
- Every obstacle is real. A single part is outside the trimmed sheet or against its grain. A group
  can't be cut apart, and could be without any one of its parts.
- Every part that's outside the trimmed sheet or against its grain is found.
- An obstacle only has parts that were drawn, and none more often than it was drawn.

These are proved too:
- A word is read as a measurement just when it follows the rule in "A layout", and then as exactly the
  size that it gives.
- When `write` succeeds without `--out`, its standard output is just the checked file.
- `write` looks at the `--out` file before it saves. It doesn't save if it finds a folder, a block
  device, or a regular file that isn't empty and whose first line isn't just `PANELSAW 1`.

And of `arrange`, for any list:
- The layouts have every piece exactly as many times as it was asked for, and nothing else. Each has
  its label and its size, with its grain along the side that was given.
- Every layout is on the list's sheet, with its blade and trim, and can be cut.
- It finds that a piece doesn't fit just if it's too large or against the grain whichever way it lies.
  The list is then refused, and only then is the exit code 1.
- It saves only its sheets' checked programs, and does its checking before the first save.
- It saves nothing until every file's name has passed `write`'s rule for `--out`, and it has found
  nothing at any later name up to number 10001. A name that the system calls invalid counts as free.

Both commands look at a name once, before planning the cuts, and wouldn't notice a file that's put
there afterwards. So don't run two jobs with the same `--out` at the same time.

**Only tested.**
- That `arrange --out` saves every sheet under the right name, and that after a failed save it prints
  no layouts and exits with 3.
- That a refusal of a later name has exit code 2, and names the lowest.
- That `arrange` puts each piece just where the rules say and keeps the right try, which is compared
  with a slow model, and that a printed layout reads back as the one that was arranged.
- That pieces of one size take no more sheets than a plain grid of them would, either way round.
- That a plan becomes a file that passes the check. If it didn't, a layout that can be cut would get
  exit code 4 and no file. The tests generate sheets of any size, and try every blade and every trim
  up to 50 mm.
- The order of cuts among the parts, and that the sheet is ripped first if its end isn't kept.
- That the rule for keeping the end agrees with the old writer about which layouts are simple rows.
- That every locked group of parts is found, and not just one.
- The reports: their wording and figures, and that a refusal prints every obstacle that was found, or
  every piece that doesn't fit.
- The old C writer and reader, which run in a sandbox. The check believes the reader about what a
  file means, and the writer about which layouts are simple rows.
- The rest of reading a layout or a list, which includes its counts, putting each measurement in its
  place, and refusing a mistake with exit code 2. The other proofs start from what was read.
- That `--out` saves the checked file whole or not at all, and how it treats links, devices and pipes.
- That the rest of the program, beyond finding obstacles and planning cuts, ends and doesn't crash.

Nothing has been tried on a real saw, and there was no real saw file to compare with. Before a saw
runs these files, compare FORMAT.md with one of the shop's own.

## The code
FORMAT.md describes the saw file, and legacy/ has the old C code. In src/, `input_file` reads a
layout, `obstacles` and `planner` find its cuts with `bands`, and `writer` spells them out.
`sheet_end` tells the planner whether to keep the end.
`program` checks the result, by having `cutting` replay what the old reader reports.
`obstacles` also defines which layouts can be cut, and the lemmas for that are in src/proofs/.
`input_file` reads a list too. `arranger` chooses a space for each piece, and `packing` keeps one
sheet's parts and spaces.
