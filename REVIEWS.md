# Reviews

## 2027-01-07, at ba3f035
No wrong part, cut, area or refusal was found. There's one minor bug, in `--out`.

### What was tried
- 6,000 random layouts and 600 random lists, through the built program, against a separate model.
  Every saw file and arrangement matched byte for byte, and `read` gave the right parts and areas.
  About 650 layouts kept their end, 150 tied with the side and 900 were refused. They had ends of
  299.9, 300 and 300.1, slivers, no trim, and labels that look like records or comments.
- Five lists of 10,000 pieces, 90,000 touching parts, a herringbone of 11,000 and a 6 MB label. The
  slowest took 2 s.
- A saw file cut short at each byte, and with each byte changed. `read` refused them all.
- `--out` through links, hard links, loops, pipes, terminals and descriptors, onto the input, and with
  names that aren't UTF-8. Also a full or closed output, a kill while saving, two jobs at once, and
  piping the program into itself.

### Bug
**Minor: `--out` refuses some devices, and a link to /dev/null.**

    ln -s /dev/null tmp/job-2.saw
    tmp/main write examples/cabinet.txt --out tmp/job-2.saw
    tmp/main arrange examples/kitchen.txt --out tmp/job

Both should exit with 0, as `--out /dev/null` does, since README.md says that devices are simply
written. Both exit with 3, `arrange` after it has saved job-1.saw, and say:

    couldn't write the output: "/dev/null (it's a pipe or a device)": the path or the operation is invalid

`--out /dev/zero` exits with 3 too, with no link. Pipes and terminals work, also through links.

### For the owner to decide
These look deliberate, and most are documented, but each was seen and could cost wood or a file.
1. **Should simple rows keep their end?** Take the ticket's four parts, and make the Rail 236 wide
   like the Front beside it. They still reach x = 730, but leave strips 560, 297 and 236 wide and no
   1696.8 x 1200 panel, which is just what the ticket complains of. In the random lists, 179 of the
   196 sheets with a large enough end lost it this way. SPEC.md's byte-for-byte rule requires that.
2. **Should a mix of two jobs be prevented?** Two 20-sheet jobs that ran at once with one stem both
   exited with 0, and in four tries of five left some sheets of each. A kill while saving left a mix
   too, and a hidden `.saving~` file. So did a folder named STEM-2.saw, with exit code 3, though it
   was there before STEM-1.saw was replaced.
3. **Should `arrange` look past the next name?** Save a five-sheet job, remove files 1 to 3 as they're
   cut, and save a two-sheet job with that stem. It exits with 0, and the old 4 and 5 stay beside it.
4. **Should a label or comment that hides a line be refused?** If one list ends in
   `need 1 500 500 x A` with no line break, and `need 4 600 600 x B` is joined on, the four Bs are
   lost, with exit code 0. A list that's cut short between lines goes unnoticed as well.
5. **Should `--out /dev/stdout` replace an earlier saw file?** NOTES.md says that it counts as that
   file, but that only decides whether it's refused. `>> old.saw` puts the new program after the old,
   and `1<> old.saw` leaves the tail of a longer one. `--out /dev/stderr 2> new.saw` adds the summary.
   Each exits with 0, and leaves a file that `read` refuses.
6. **Should `--out` look again just before it saves?** While `arrange` waited on a pipe at STEM-1.saw,
   a text file was put at STEM-2.saw. It was replaced, with exit code 0.

There's still no real saw file to compare with, so FORMAT.md was taken as given.

### What README.md calls proved
Each sentence was read against its claims. In a scratch copy, every claim still proved with all four
of these slips, none of which is in the program. README.md now calls these things only tested.
- `arrange` carries on after a failed save, and prints its layouts.
- Sheets are saved under the wrong numbers.
- A refused layout's report shows only its first obstacle.
- A refused list's report shows only its first piece that doesn't fit.

It also now says that only finding obstacles and planning are proved to end without a crash, and that
printing just the checked file is proved of `write` alone.

## 2027-01-08, at afdc891
No new bug was found. The one above, with a link to /dev/null, is still there. This review looked
where the last one didn't, and didn't go through what README.md calls proved again.

### What was tried
- 5,000 random saw files that neither writer made, each with a right checksum. For 3,940, `read` gave
  the same cuts, parts, offcuts and areas as a separate model of FORMAT.md. The rest had a bad size or
  level, and were refused at the right line.
- 3,000 scattered layouts. Of the 1,224 that were refused, 275 had several locked groups. Each report
  named every group once, with no bystanders, and with the right words and gaps. The others gave the
  same file when their lines were shuffled.
- Every character that a label allows, other than a space, through `arrange`, `write` and `read`. All
  reached the saw file unchanged. `read`'s table hides or replaces only direction marks and 128
  private-use characters. UTF-16, Latin-1, decimal commas and huge numbers were refused.
- `--out` with `..` after a link or a missing folder, a final `/`, a name of 255 bytes, and a file or
  link already at the hidden `.saving~` name. No other file was harmed. It saved 10,000 sheets with
  only 64 descriptors.
- Closed standard streams, slow pipes that don't block, an empty environment, starting through a link
  and a 70 s pause. A killed C helper, or a limit of 100 KB on file sizes, gives exit code 101, and a
  missing main.foreign gives 2. None of those three saved a file.
- A million parts (3 s), one misplaced part in a nest 3,000 deep, and herringbones in seven orders.

Not tried: a USB stick, a network share, a full disk, or a user who lacks permission for a file.

### For the owner to decide
The six questions above are still open. Each of these was seen too, and breaks no rule as it's given.

7. **Should `arrange` try the pieces turned, and keep the better result?** README.md warns that another
   arrangement may use fewer sheets, but a plain list can take twice as many. With
   `sheet 2440 1220 none`, `blade 3.2` and `trim 10`, `need 40 1200 600 none Shelf` takes 20 sheets,
   even if it's listed as 600 by 1200. Turned, four fit on a sheet, and `write` accepts that layout.
   Giving the sheet grain `y` and the shelves grain `x` turns them, and then `arrange` takes 10.
8. **Should a refusal say that the `--out` file is out of date?** Save examples/cabinet.txt to a file,
   and then write examples/pinwheel.txt to the same one. That exits with 1, and leaves the cabinet's
   program, which `read` accepts. README.md warns of this, but the refusal doesn't.
9. **Should `--out` replace whatever begins with `PANELSAW 1`?** A text file that began
   `PANELSAW 10 service notes` was replaced, with exit code 0. That's README.md's rule, but rule 9 in
   NOTES.md promises more. A file from a later format, numbered 10 to 19, would go the same way.
10. **Should `arrange --out` refuse a folder, or name the files that it saved?** `--out .` exits with 0
    and saves `.-1.saw` and `.-2.saw`, which `ls` doesn't show. `--out d/` saves `d/-1.saw`, and
    `--out job.saw` saves `job.saw-1.saw`. Somebody could miss those, and cut an older job's files.
11. **Does it matter that a contrived layout takes minutes to refuse?** It has a chain of parts, all of
    which are in the way. With `blade 3` and `trim 0`, draw 10 x 10 parts at x = 0, 10, 20 and so on.
    Put y at x + 20 and x - 20 by turns, as in 10, 30, 0, 50, 20, 70, with the first at x + 10 and the
    last at x - 10. The answer took 3 s for 400 parts and 44 s for 1,000, and hadn't come after 200 s
    for 2,000. It isn't counted as a bug, since no layout that a shop might draw was slow.
