# panelsaw

panelsaw writes programs for a cabinet shop's panel saw, which can only cut all the way across a
piece. You give it a *cut list* of the pieces that you need, or a *layout*, which is a drawing of
where each part lies on one sheet. It finds the order of cuts, allows for the trim and the blade, and
writes a *saw file* for each sheet. If a layout can't be cut, it names the parts that are in the way.

It takes over from the shop's older C writer. Before a file is handed over, the shop's old C reader
reads it back as a check.

**Nothing has been tried on a real saw.** No real saw file or old source came with the spec, so the
file format and the "old" C code were written for this project. Before a saw runs these files,
compare FORMAT.md with one of the shop's own.

## From a cut list to saw files
A cut list gives the sheet, the blade and the trim, in millimetres. Each `need` line then gives a
count, a length, a width, a grain direction and a label. examples/kitchen.txt asks for these:

    sheet 2440 1220 x
    blade 3.2
    trim 10
    need 4 720 560 x Side
    need 2 564 560 x Bottom
    need 2 500 562 none Shelf
    need 4 297 715 y Door
    need 4 564 100 none Rail

You need Stet and a C compiler. From the project's folder, run:

    stet build
    tmp/main arrange examples/kitchen.txt --out tmp/kitchen
    tmp/main read tmp/kitchen-1.saw

`stet build` writes the program, tmp/main, and tmp/main.foreign, which has to stay beside it.
`arrange` fits the pieces on two sheets, and saves tmp/kitchen-1.saw and tmp/kitchen-2.saw. `read`
lists a saw file's cuts in order, with its parts, offcuts and areas.

With or without `--out`, `arrange` puts `2 sheets, 16 pieces.` on standard error, and prints each
sheet's layout:

    # Sheet 1 of 2
    sheet 2440 1220 x
    blade 3.2
    trim 10
    part 10 10 720 560 x Side
    part 733.2 10 720 560 x Side
    ...

    # Sheet 2 of 2
    ...

If a piece is too large or against the grain whichever way it lies, the list is refused, with a line
such as `Top doesn't fit: 1200.1 x 600, grain y` for each.

## From a drawing to a saw file
If you place the parts yourself, write a layout. Each `part` line gives a corner's x and y, a length,
a width, a grain direction and a label. examples/cabinet.txt has eight parts, and begins with these:

    sheet 2440 1220 x
    blade 3.2
    trim 10
    part 10 10 720 560 x Left side
    part 10 573.2 720 560 x Right side

`write` turns a layout into a saw file. It also accepts those that `arrange` prints, one at a time.

    tmp/main write examples/cabinet.txt --out tmp/cabinet.saw
    tmp/main read tmp/cabinet.saw

Without `--out`, it prints the saw file. It puts a summary on standard error, or else the parts that
are in the way. For example, `tmp/main write examples/pinwheel.txt` is refused:

    No edge-to-edge cut can separate these parts:
      South: 600 x 300 at 10, 10
      East: 300 x 600 at 613.2, 10
      North: 600 x 300 at 313.2, 613.2
      West: 300 x 600 at 10, 313.2
    panelsaw: this layout can't be cut

A contrived chain of many hundreds of interlocked parts is slow to refuse, and can take minutes.

All three commands take `-` for standard input. The exit code is 1 if the layout can't be cut or a
listed piece doesn't fit, 2 for a bad input or option, 3 if the output couldn't be written, and 4 if
a check found a fault in this program. Read "Saving with `--out`" before you take a file to the saw.

## Writing a layout or a cut list
| Line | Meaning |
|-|-|
| `sheet LENGTH WIDTH GRAIN` | x runs along the length, and y across the width. A grain is `x`, `y` or `none`. |
| `blade WIDTH` | What one cut turns to sawdust. |
| `trim WIDTH` | What comes off each of the four edges, including the blade's width. It may be 0. |
| `part X Y LENGTH WIDTH GRAIN LABEL` | The finished part, placed by its lowest corner on the untrimmed sheet. Its length is along x. |
| `need COUNT LENGTH WIDTH GRAIN LABEL` | Pieces for `arrange` to place. The grain is `x` (along the piece's length), `y` (along its width) or `none`. |

The first three are each needed once. A layout then has `part` lines, and a cut list has `need` lines.
Draw parts at least a blade apart, since `write` doesn't move, turn or shrink them to fit. COUNT is
digits alone, at least 1, and a list has at most 10,000 pieces.

The text is UTF-8, and its lines end with LF or CR LF. Any other line break is refused. A line that
starts with `#` is a comment.

Measurements are millimetres, from 0 to 99999.9 in steps of 0.1. Write one or more of the digits 0
to 9 and then, if you like, a point and one or two digits, as in `600`, `0600`, `3.2` or `600.00`.
Anything else is refused, such as `1.200`, `600.000`, `3.25`, `1e3`, `+3`, `-0`, `.5` or `300.`.
Nothing is rounded for you, so enter a 3.175 blade as 3.2.

A label is all the rest of its line, including a `#` and whatever follows it. **If you join files,
each must end with a line break,** or the next file's first line can become part of a label.

## How pieces are arranged
`arrange` places the widest pieces first, each in the smallest space that holds it. A piece may lie
as listed or turned, so long as it fits inside the trim and its grain doesn't cross the sheet's.

Every list is arranged twice. In the first try, each piece's *preferred way* is the allowed one that's
longer along x. In the second it's the shorter, and in a tie it's as listed. The preferred ways decide
the order of the pieces, and each lies that way if its space allows. The second try is kept only if
it uses fewer sheets, and only the try that's kept is printed and saved. `arrange` searches no further,
so **another arrangement may use fewer sheets.** NOTES.md has the exact rules for placing a piece.

## Simple rows
The old writer only handles *simple rows*. That's any layout of rows along x in which the parts of
each row all have the same y and the same width, even a single part. FORMAT.md has the exact rule.

For simple rows both writers run, and the old one's file has to read back and match byte for byte.
`write`'s summary then says `and the same as the old writer's`. As in any layout, a part whose grain
crosses the sheet's is refused.

## Keeping the end of a sheet
Draw a small job at the sheet's low x, and the rest can go back on the rack in one piece. Inside the
trim:
- The *end* starts a blade past the furthest edge of any part along x, and has the whole width.
- The *side* starts a blade past the furthest edge of any part along y, and has the whole length. If
  there's no room for it, its area is 0.

If the end is at least 300 long and has a larger area than the side, it's crosscut off straight
after trimming, and `read` lists it as one offcut. The piece that holds the parts is then ripped
first wherever it can be. Otherwise, in a tie too, or with no parts, that's done to the whole trimmed
sheet. This needs no option, and goes for both `write` and `arrange --out`.

**Simple rows are the exception, and are ripped along the whole sheet,** since their file has to match
the old writer's.

## Saving with `--out`
`write --out FILE` saves one saw file. `arrange --out STEM` saves a *job*: STEM-1.saw, STEM-2.saw and
so on, each just as `write` would. Each file is saved whole or not at all. What happens at a name
depends on what's there, and a link counts as whatever it leads to.

| What's there | What happens |
|-|-|
| Nothing | A new file is saved. |
| An empty file, or an earlier saw file | It's replaced. A saw file is one whose first line is just `PANELSAW 1`, followed by a CR, an LF or nothing more. The rest may be damaged. |
| Any other regular file, or a folder | It's refused and left as it was, with exit code 2. |
| A file that can't be read to find out | It's refused and left as it was, with exit code 3. |
| A block device, such as a disk | It's refused and never written, with exit code 3. |
| A pipe, or any other device | It's simply written, so a link to /dev/null throws a sheet away. |

`arrange` saves nothing if any of its names is refused. Nor does it if anything is at a later name,
even an empty file, a folder or a broken link. For two sheets, the later names are STEM-3.saw to
STEM-10001.saw, and for a list with no pieces they start at STEM-1.saw. What's there counts as left
from a longer job, since somebody might cut it. The exit code is 2, and the lowest is named: remove it
and any after it. Only names that are spelt this way count, so STEM-04.saw and STEM-b-4.saw don't, and
a name that's too long to exist counts as free.

**If a layout is refused, an earlier `--out` file still holds the earlier program.** Check that
`write` succeeded before you take the file to the saw.

**If saving fails part way, the files may be a mix of the old job and the new.** Each is whole, and
nothing in it says which job it's from. `arrange` then names the file, prints no layouts and exits
with 3. Being stopped, or losing power, can leave the same mix. Cut none of the files until a run
has succeeded. If links lead two of a job's names to one file, the second save fails in this way.

**A stem is the start of a name, and not a folder.** `--out .` saves the hidden files `.-1.saw`,
`.-2.saw` and so on. To save in a folder, add a name, as in `--out tmp/kitchen`.

**`--out /dev/stdout` with `>>` adds to an earlier saw file, and doesn't replace it.** `read` refuses
the result, so give `--out` the file's own name. If /dev/stdout or /dev/stderr leads to a regular
file, it's checked as that file. So even `>> log` is refused, if the log holds other text.

**Don't run two jobs with the same `--out` at the same time.** Both commands check a name once, before
planning the cuts, and wouldn't notice a file that's put there afterwards.

## How sure it is
**Checked on every run.** It's proved that `write` and `arrange` hand over no file unless the old
reader's account of it passes a check, and that the check ensures all of this:
- The parts are just those in the layout, with their size, place, grain direction and label.
- No cut passes through a part, and each goes from edge to edge of a piece that's already free.
- Parts, offcuts and sawdust add up to the sheet's area.
- An end that's kept reads back as one offcut, and no cut passes through it.
- If the old writer gives a file for this layout, the two files are the same, byte for byte.

**Proved.** A layout *can be cut* if every part is inside the trim, none has its grain across the
sheet's, and some order of edge-to-edge cuts separates them all without touching one. An *obstacle*
is a part, or a group of parts, that prevents this. For any sheet, blade, trim and parts:
- Looking for obstacles and planning the cuts always ends, and doesn't crash, given enough memory.
- A layout that can be cut gets a plan of cuts, whether or not its end is kept. Any other is refused
  with at least one obstacle.
- `write` exits with 1 for that refusal, and never for a layout that can be cut.
- The end is kept just when "Keeping the end of a sheet" says so, and at just that size. The plan then
  cuts it off first, and after that only cuts the piece that holds the parts.
- Every obstacle is real. A single part is outside the trimmed sheet or against its grain. A group
  can't be cut apart, and could be without any one of its parts.
- Every part that's outside the trimmed sheet or against its grain is found.
- An obstacle only has parts that were drawn, and none more often than it was drawn.

These are proved too:
- A word is read as a measurement just when it follows the rule in "Writing a layout or a cut list",
  and then as exactly the size that it gives.
- When `write` succeeds without `--out`, its standard output is just the checked file.
- `write` looks at the `--out` file before it saves. It doesn't save if it finds a folder, a block
  device, or a regular file that isn't empty and whose first line isn't just `PANELSAW 1`.

These are proved of `arrange`, for any list:
- The layouts have every piece exactly as many times as it was asked for, and nothing else. Each has
  its label and its size, with its grain along the side that was given.
- Every layout is on the list's sheet, with its blade and trim, and can be cut.
- It finds that a piece doesn't fit just if it's too large or against the grain whichever way it lies.
  The list is then refused, and only then is the exit code 1.
- It saves only its sheets' checked programs, and does its checking before the first save.
- It saves nothing until every file's name has passed `write`'s check above, and it has found
  nothing at any later name up to number 10001. A name that the system calls invalid counts as free.

**Only tested.** Tests check these, but no proof does:
- `arrange --out` saves every sheet under the right name. After a failed save, it prints no layouts
  and exits with 3.
- A refusal of a later name has exit code 2, and names the lowest.
- `--out` saves the checked file whole or not at all, and treats links, devices and pipes as described.
- `arrange` puts each piece just where the rules say and keeps the right try, which is compared with a
  slow model. A printed layout reads back as the one that was arranged.
- Pieces of one size take no more sheets than a plain grid of them would, either way round.
- A plan becomes a file that passes the check. If it didn't, a layout that can be cut would get exit
  code 4 and no file. The tests generate sheets of any size, and try every blade and every trim up to
  50 mm.
- The cuts among the parts come in the right order, and the sheet is ripped first if its end isn't kept.
- The rule for keeping the end agrees with the old writer about which layouts are simple rows.
- Every locked group of parts is found, and not just one.
- The reports have the right wording and figures. A refusal prints every obstacle that was found, or
  every piece that doesn't fit.
- The old C writer and reader, which run in a sandbox, follow FORMAT.md. The check believes the reader
  about what a file means, and the writer about which layouts are simple rows.
- The rest of a layout or a list is read rightly, which includes its counts, putting each measurement
  in its place, and refusing a mistake with exit code 2. The other proofs start from what was read.
- The rest of the program, beyond finding obstacles and planning cuts, ends and doesn't crash.

## The code
FORMAT.md describes the saw file, NOTES.md has the rules that must always hold, and legacy/ has the
old C code. These are the modules in src/, in about the order that a cut list passes through them.

| Module | Its job |
|-|-|
| `main` | It has the three commands, and the claims about the whole program. |
| `input_file` | It reads a layout or a cut list, into the types of `layout` and `geometry`. |
| `arranger`, `packing` | The first chooses a space for each piece, and the second keeps one sheet's parts and spaces. |
| `obstacles` | It defines which layouts can be cut, and finds the parts that are in the way. |
| `planner` | It finds the order of cuts. `sheet_end` tells it whether to keep the end. |
| `bands` | It finds the gaps that the blade can run through, for `obstacles` and `planner`. |
| `writer` | It spells out the cuts as a saw file. |
| `program` | It makes that file and checks it, by having `cutting` replay what the old reader reports. `legacy` calls the C code. |
| `out_file` | It has the rules for `--out`, and saves or prints the saw files. |
| `report`, `failure` | The first words the listings and summaries, and the second has the exit codes. |

The lemmas are in src/proofs/, and a module's tests are beside it. src/end_to_end/ tests whole
commands on a simulated machine, with a file for each subject and shared helpers in src/main.tests.
The scripts in test/ try the built program. To check a change, run `stet prove --thorough` and then
`stet test --thorough --scripts`.

The spec functions, src/model.tests and `layout_text` in src/samples.tests may look like copies of the
code that they check. They're separate on purpose, so that one slip can't change both.
