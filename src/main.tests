// These tests run the real main, and the real C code, on a simulated machine.
import file_details
import server/scenarios {
  CommandResult, check_all_or_nothing, main_host, read_file, read_file_bytes, run_command,
  start_command, write_file,
}
import system { FakeDisk }
import unix { FileControl, FileInfo }
import ./samples {
  LineEnd, layout_text, list_text, nested_layout, random_list, row_layout, small_file, small_sheet,
  two_sides_file, two_sides_text,
}

fn with_tool(scene: fn()) { scenarios.run(main, autostart: false, scene) }

fn refused(exit_code: u8, message: Str) -> CommandResult {
  CommandResult { exit_code, stderr: "panelsaw: {message}\n" }
}

const not_a_saw_file = "--out would replace a file that isn't a saw file"

test "read lists the cuts, parts, offcuts and areas" with scenarios {
  file = small_file(["1 STRIP 000030", "2 WASTE 000002", "2 PART 000055 P Tür"])
  expected = """
    Sheet 10 x 8, grain none, blade 0.3, trim 0

    Cut  Kind      Piece    At      Sawdust
    1    rip       10 x 8   0, 0    y 3 to 3.3
    2    crosscut  10 x 3   0, 0    x 0 to 0.2
    3    crosscut  9.8 x 3  0.2, 0  x 5.7 to 6

    Part  Size     At      Grain
    Tür   5.5 x 3  0.2, 0  y

    Offcut    At
    4 x 3     6, 0
    10 x 4.7  0, 3.3

    Parts    16.50 mm²
    Offcuts  59.00 mm²
    Sawdust   4.50 mm²
    Sheet    80.00 mm²

    """
  with_tool(() => {
    write_file("a.saw", file)
    expect run_command("read a.saw") == CommandResult { stdout: expected }
    expect run_command("read -", input: file) == CommandResult { stdout: expected }
  })
}

test "read refuses a file that's missing, damaged or not text" with scenarios {
  with_tool(() => {
    write_file("damaged", two_sides_file.replace("Left", "Loft"))
    write_file("latin1", [0xfc])
    expect run_command("read missing") == refused(2, `"missing": no such file or folder`)
    expect run_command("read damaged") == refused(2, "damaged:9: the checksum doesn't match")
    expect run_command("read latin1") == refused(2, "latin1 isn't UTF-8")
  })
}

const two_sides_summary = """
  2 parts, 7 offcuts, 8 cuts. Read back as drawn, and the same as the old writer's.
  Parts      806,400.00 mm²
  Offcuts  2,133,984.00 mm²
  Sawdust     36,416.00 mm²
  Sheet    2,976,800.00 mm²

  """

test "write prints or saves the saw file, and sums it up on standard error" with scenarios {
  with_tool(() => {
    write_file("sides", two_sides_text)
    expect run_command("write -", input: two_sides_text)
      == CommandResult { stdout: two_sides_file, stderr: two_sides_summary }
    expect run_command("write sides -o sides.saw") == CommandResult { stderr: two_sides_summary }
    expect read_file("sides.saw") == two_sides_file
  })
}

test "write gives the old writer's file for rows on any sheet" (sheet: layout.Sheet, seed: u64)
    with scenarios {
  rows = row_layout(seed, sheet)
  old_file = Legacy.write_rows(rows)
  with_tool(() => {
    outcome = run_command("write -", input: layout_text(rows))
    expect (outcome.exit_code, outcome.stdout) == (0, old_file)
  })
}

test "write names every kind of obstacle, and leaves an earlier file alone" with scenarios {
  layout = """
    sheet 1000 1000 x
    blade 3.2
    trim 10
    part 5 10 100 50 none In the trim
    part 950 10 100 50 none Too long
    part 10 100 100 50 y Crossed
    part 10 200 100 50 x Shelf
    part 112 200 100 50 x Shelf
    part 10 300 100 50 x Under
    part 50 320 100 50 x Over
    part 10 500 200 100 x South
    part 220 500 100 200 x East
    part 120 710 200 100 x North
    part 10 610 100 200 x West
    part 120 610 90 90 x Bystander
    """
  expected = """
    This part runs into the trim:
      In the trim: 100 x 50 at 5, 10
    This part runs off the sheet:
      Too long: 100 x 50 at 950, 10
    This part's grain is y, but the sheet's is x:
      Crossed: 100 x 50 at 10, 100
    These parts are 2 apart, and the blade needs 3.2:
      Shelf: 100 x 50 at 10, 200
      Shelf: 100 x 50 at 112, 200
    These parts overlap:
      Under: 100 x 50 at 10, 300
      Over: 100 x 50 at 50, 320
    No edge-to-edge cut can separate these parts:
      South: 200 x 100 at 10, 500
      East: 100 x 200 at 220, 500
      West: 100 x 200 at 10, 610
      North: 200 x 100 at 120, 710
    panelsaw: this layout can't be cut

    """
  with_tool(() => {
    write_file("a.saw", two_sides_file)
    expect run_command("write - -o a.saw", input: layout)
      == CommandResult { exit_code: 1, stderr: expected }
    expect read_file("a.saw") == two_sides_file
  })
}

test "write says where a layout has a mistake" with scenarios {
  with_tool(() => {
    write_file("a", "sheet 10 10 x\nblade 0")
    write_file("b", "sheet 10 10 x\nblade 3")
    expect run_command("write a") == refused(2, "a:2: a size can't be 0")
    expect run_command("write b") == refused(2, "b: there's no trim line")
  })
}

test "write won't replace its own layout, and reports a file that it can't save" with scenarios {
  with_tool(() => {
    write_file("sides", two_sides_text)
    expect run_command("write sides -o ./sides") == refused(2, not_a_saw_file)
    expect read_file("sides") == two_sides_text
    expect run_command("write sides -o nowhere/a.saw")
      == refused(3, `couldn't write the output: "nowhere/a.saw": no such file or folder`)
  })
}

test "whatever fails, the saw file is the old one or the whole new one" with scenarios {
  with_tool(() => {
    write_file("sides", two_sides_text)
    write_file("a.saw", small_file([]))
    check_all_or_nothing("write sides -o a.saw", reads: ["read a.saw"])
  })
}

test "if a check fails, the saw gets nothing" with scenarios {
  with_tool(() => {
    Legacy.write_rows.answer_next(small_file([]))
    expect run_command("write -", input: two_sides_text)
      == refused(4, "internal fault: the old writer's file doesn't read back as drawn")
  })
}

test "read lists nothing if the old reader loses some of the sheet" with scenarios {
  with_tool(() => {
    Legacy.read.answer_next(legacy.Reading { sheet: small_sheet(), steps: [] })
    expect run_command("read -", input: small_file([]))
      == refused(4, "the old reader went wrong: a piece is neither a part nor an offcut")
  })
}

test "read ends quietly if its output is closed, as by head" with scenarios {
  with_tool(() => {
    write_file("a.saw", two_sides_file)
    process = start_command("read a.saw")
    process.close_output()
    expect process.wait_for_exit(1m) == 141
  })
}

test "a label's control character doesn't reach the saw" with scenarios {
  with_tool(() => {
    expect run_command("write -", input: two_sides_text.replace("Left", "Left\u{9b}"))
      == refused(2, "-:5: a label can't have a tab or another control character")
  })
}

test "write won't replace a layout that reached it through a pipe" with scenarios {
  with_tool(() => {
    write_file("sides", two_sides_text)
    outcome = run_command("write - -o sides", input: two_sides_text)
    expect read_file("sides") == two_sides_text
    expect outcome.exit_code == 2
  })
}

// On its way through a pipe, a drawing may be edited, converted or joined to others.
test "no drawing is replaced, whatever was made of it" (drawing: Layout, line_end: LineEnd)
    with scenarios {
  lines = layout_text(drawing).lines().map(line => "{line}")
  with_tool(() => {
    for kept in [lines.join(line_end.text)] + lines.first_items(4) {
      for heading in ["", "\u{feff}", "# A note{line_end.text}\t"] {
        write_file("drawing", heading + kept)
        expect run_command("write - -o drawing", input: two_sides_text)
          == refused(2, not_a_saw_file)
        expect read_file("drawing") == heading + kept
      }
    }
  })
}

test "an earlier saw file is replaced, unless it was cut short in its first line" (
  seed: u64,
  size: Size,
) with scenarios {
  earlier = program.make(nested_layout(seed)).file.replace("Part", "part")
  with_tool(() => {
    for contents in [earlier[..], earlier.first_bytes(size)] {
      if 0 < contents.size < "PANELSAW 1".size {
        expect_kept(contents)
        continue
      }

      write_file("a.saw", contents)
      expect run_command("write - -o a.saw", input: two_sides_text).exit_code == 0
      expect read_file("a.saw") == two_sides_file
    }
  })
}

const bad_measurement =
  "a measurement is written like 1200 or 3.2, from 0 to 99999.9 mm, in steps of 0.1"

test "a point between the thousands doesn't make a shelf 1.2 mm long" with scenarios {
  with_tool(() => {
    write_file("a.txt", "sheet 2440 1220 x\nblade 3.2\ntrim 10\npart 10 10 1.200 300 x Shelf\n")
    expect run_command("write a.txt") == refused(2, "a.txt:4: {bad_measurement}")
  })
}

test "a piped layout may have spare zeros, but no exponent" with scenarios {
  exponent = "sheet 2440 1220 x\nblade 3.2\ntrim 1e1\npart 10 10 600 300 x Shelf\n"
  zeros = "sheet 2440.00 1220.0 x\nblade 3.20\ntrim 010\npart 10 10.00 0600 300.50 x Shelf # 2\n"
  file = "PANELSAW 1\r\nSHEET 024400 012200 X\r\nBLADE 000032\r\nTRIM 000100\r\n"
    + "1 STRIP 003005\r\n2 PART 006000 A Shelf # 2\r\nEND 3F57CE67\r\n"
  with_tool(() => {
    expect run_command("write -", input: exponent) == refused(2, "-:3: {bad_measurement}")
    outcome = run_command("write -", input: zeros)
    expect (outcome.exit_code, outcome.stdout) == (0, file)
  })
}

const cut_list = "label,length,width\nShelf,600,300\n"
const shelf = "sheet 2440 1220 x\nblade 3.2\ntrim 10\npart 10 10 600 300 x Shelf\n"

test "write won't replace the cut list that its layout was converted from" with scenarios {
  with_tool(() => {
    write_file("cuts.csv", cut_list)
    outcome = run_command("write - --out cuts.csv", input: shelf)
    expect read_file("cuts.csv") == cut_list
    expect outcome == refused(2, not_a_saw_file)
  })
}

fn expect_kept(contents: [u8]) {
  write_file("mine", contents)
  expect run_command("write - -o mine", input: two_sides_text) == refused(2, not_a_saw_file)
  expect read_file_bytes("mine") == contents
}

test "notes that begin with PANELSAW 10 are kept by both commands" with scenarios {
  notes = "PANELSAW 10 service notes\nBlade changed.\n"
  with_tool(() => {
    expect_kept(notes)
    write_file("job-1.saw", notes)
    expect_job_refused(one_sheet_list, 2, "job-1.saw: {not_a_saw_file}")
  })
}

test "a file is kept unless it's empty or begins as a saw file does" (contents: List<u8>)
    with scenarios {
  first_line = contents.cut('\n').0.cut('\r').0
  if contents.is_empty() or first_line == "PANELSAW 1".bytes { return }
  with_tool(() => {
    expect_kept(contents)
    expect_kept(concat([contents, two_sides_file]))
  })
}

test "a file is kept if its first ten bytes are only nearly a saw file's" with scenarios {
  with_tool(() => {
    for heading in [" ", "\n", "\0", "\u{feff}"] {
      expect_kept(heading)
      expect_kept(heading + two_sides_file)
    }

    for at in 0..10 {
      var changed = copy two_sides_file.bytes
      changed[at] ^= 0x20
      expect_kept(changed)
      if at > 0 { expect_kept(two_sides_file[..at]) }
    }
  })
}

test "a file is kept if its first line goes on after PANELSAW 1, with any byte" with scenarios {
  with_tool(() => {
    for byte in 0..256 {
      if u8(byte) is '\r' | '\n' { continue }
      for rest in ["", two_sides_file[10..]] {
        expect_kept(concat(["PANELSAW 1", [u8(byte)], rest]))
      }
    }
  })
}

test "an empty file is replaced, and so is a saw file with any damage" (rest: List<u8>)
    with scenarios {
  earlier_files = [
    [],
    concat(["PANELSAW 1"]),
    concat(["PANELSAW 1\r", rest]),
    concat(["PANELSAW 1\n", rest]),
    concat([two_sides_file, two_sides_text]),
  ]
  with_tool(() => {
    for contents in earlier_files {
      write_file("a.saw", contents)
      expect run_command("write - -o a.saw", input: two_sides_text).exit_code == 0
      expect read_file("a.saw") == two_sides_file
    }
  })
}

test "a saw file that was cut short gives way to one that reads back" with scenarios {
  with_tool(() => {
    write_file("a.txt", "sheet 1000 300 x\nblade 3\ntrim 0\npart 0 0 600 300 x Shelf\n")
    write_file("a.saw", "PANELSAW 1\r\nSHEET 0244")
    expected = """
      Sheet 1000 x 300, grain x, blade 3, trim 0

      Cut  Kind      Piece       At    Sawdust
      1    crosscut  1000 x 300  0, 0  x 600 to 603

      Part   Size       At    Grain
      Shelf  600 x 300  0, 0  x

      Offcut     At
      397 x 300  603, 0

      Parts    180,000.00 mm²
      Offcuts  119,100.00 mm²
      Sawdust      900.00 mm²
      Sheet    300,000.00 mm²

      """
    outcome = run_command("write a.txt --out a.saw")
    expect (outcome.exit_code, outcome.stdout) == (0, "")
    expect run_command("read a.saw") == CommandResult { stdout: expected }
  })
}

test "a wrong --out is reported after a mistake in the text, and before obstacles" with scenarios {
  out = each("cuts.csv", "folder", "folder/", "link", ".")
  with_tool(() => {
    write_file("cuts.csv", cut_list)
    io.make_folders("folder")
    file_details.make_symlink("folder", "link")
    expect run_command("write - --out {out}", input: shelf.replace("600", "1.200"))
      == refused(2, "-:4: {bad_measurement}")
    expect run_command("write - --out {out}", input: shelf.replace("x Shelf", "y Shelf"))
      == refused(2, not_a_saw_file)
    expect read_file("cuts.csv") == cut_list
  })
}

test "a file that can't be read is kept, even if it could be written" with scenarios {
  contents = each(cut_list, two_sides_file, "")
  with_tool(() => {
    write_file("mine", contents)
    file_details.chmod("mine", 0o200)
    expect run_command("write - -o mine", input: shelf)
      == refused(3, `couldn't write the output: "mine": access is denied`)
    expect read_file("mine") == contents
  })
}

test "arrange prints a cabinet's layout, and counts it on standard error" with scenarios {
  list = """
    # A base cabinet
    sheet 2440 1220 x
    blade 3.2
    trim 10
    need 2 564 100 none Rail
    need 02  720.00 560 x Side
    need 1 564 560 x Bottom
    need 1 500 562 none Shelf
    need 2 297 715 y Door # oak

    """
  expected = """
    # Sheet 1 of 1
    sheet 2440 1220 x
    blade 3.2
    trim 10
    part 10 10 720 560 x Side
    part 733.2 10 720 560 x Side
    part 1456.4 10 564 560 x Bottom
    part 10 573.2 562 500 none Shelf
    part 575.2 573.2 715 297 x Door # oak
    part 1293.4 573.2 715 297 x Door # oak
    part 10 1076.4 564 100 none Rail
    part 577.2 1076.4 564 100 none Rail

    """
  with_tool(() => {
    write_file("base.txt", list)
    expect run_command("arrange base.txt")
      == CommandResult { stdout: expected, stderr: "1 sheet, 8 pieces.\n" }
  })
}

test "on a sheet with no grain, a piece is turned to fit, and so is its grain" with scenarios {
  list = """
    sheet 1000 600 none
    blade 4
    trim 0
    need 1 300 300 y Square
    need 1 300 596 x Lid
    need 1 296 96 x Slat
    need 1 900 296 none Base

    """
  expected = """
    # Sheet 1 of 1
    sheet 1000 600 none
    blade 4
    trim 0
    part 0 0 596 300 y Lid
    part 600 0 300 300 y Square
    part 0 304 900 296 none Base
    part 904 304 96 296 y Slat

    """
  with_tool(() => {
    expect run_command("arrange -", input: list)
      == CommandResult { stdout: expected, stderr: "1 sheet, 4 pieces.\n" }
  })
}

test "pieces of one size go in the list's order, and on to a second sheet" with scenarios {
  list = """
    sheet 1020 620 y
    blade 4
    trim 10
    need 1 100 100 none Block
    need 2 298 700 x Panel B
    need 2 700 298 y Panel A
    need 2 296 200 y Front

    """
  expected = """
    # Sheet 1 of 2
    sheet 1020 620 y
    blade 4
    trim 10
    part 10 10 700 298 y Panel B
    part 714 10 296 200 y Front
    part 10 312 700 298 y Panel B
    part 714 312 296 200 y Front

    # Sheet 2 of 2
    sheet 1020 620 y
    blade 4
    trim 10
    part 10 10 700 298 y Panel A
    part 714 10 100 100 none Block
    part 10 312 700 298 y Panel A

    """
  with_tool(() => {
    expect run_command("arrange -", input: list)
      == CommandResult { stdout: expected, stderr: "2 sheets, 7 pieces.\n" }
  })
}

const plain_board = "sheet 2440 1220 none\nblade 3.2\ntrim 10\n"

test "shelves are turned if that saves a sheet" with scenarios {
  expected = """
    # Sheet 1 of 2
    sheet 2440 1220 none
    blade 3.2
    trim 10
    part 10 10 600 1200 none Shelf
    part 613.2 10 600 1200 none Shelf
    part 1216.4 10 600 1200 none Shelf
    part 1819.6 10 600 1200 none Shelf

    # Sheet 2 of 2
    sheet 2440 1220 none
    blade 3.2
    trim 10
    part 10 10 600 1200 none Shelf

    """
  with_tool(() => {
    expect run_command("arrange -", input: "{plain_board}need 5 1200 600 none Shelf\n")
      == CommandResult { stdout: expected, stderr: "2 sheets, 5 pieces.\n" }
    expect run_command("arrange -", input: "{plain_board}need 40 1200 600 none Shelf\n").stderr
      == "10 sheets, 40 pieces.\n"
  })
}

test "shelves lie along the sheet if turning them saves nothing" with scenarios {
  expected = """
    # Sheet 1 of 1
    sheet 2440 1220 none
    blade 3.2
    trim 10
    part 10 10 1200 600 none Shelf
    part 1213.2 10 1200 600 none Shelf

    """
  with_tool(() => {
    expect run_command("arrange -", input: "{plain_board}need 2 600 1200 none Shelf\n")
      == CommandResult { stdout: expected, stderr: "1 sheet, 2 pieces.\n" }
  })
}

const plywood = "sheet 2440 1220 x\nblade 3.2\ntrim 10\n"
const oversized = "{plywood}need 1 2420 1200 x Whole\nneed 2 1200.1 600 y Top\n"

test "arrange prints no sheets for no pieces" with scenarios {
  with_tool(() => {
    expect run_command("arrange -", input: plywood)
      == CommandResult { stderr: "0 sheets, 0 pieces.\n" }
  })
}

test "arrange names each line that doesn't fit, at its listed size" with scenarios {
  expected = """
    Top doesn't fit: 1200.1 x 600, grain y
    Long rail doesn't fit: 50 x 2421, grain none
    panelsaw: this list can't be arranged

    """
  with_tool(() => {
    expect run_command("arrange -", input: "{oversized}need 1 50 2421 none Long rail")
      == CommandResult { exit_code: 1, stderr: expected }
  })
}

test "a part in a list is a mistake, and so is a need in a layout" with scenarios {
  with_tool(() => {
    expect run_command("arrange -", input: "{oversized}part 10 10 600 300 x Shelf")
      == refused(2, "-:6: expected sheet, blade, trim or need")
    expect run_command("write -", input: oversized)
      == refused(2, "-:4: expected sheet, blade, trim or part")
  })
}

test "each sheet that's printed reads back as it was arranged" (seed: u64, sheet: layout.Sheet?)
    with scenarios {
  list = random_list(seed, sheet)
  with_tool(() => {
    outcome = run_command("arrange -", input: list_text(list))
    expect outcome.exit_code == 0
    expect sheets_in(outcome.stdout).map(text => layout_file.parse(text)) == arranger.arrange(list)
  })
}

fn sheets_in(printed: Str) -> List<Str> {
  if printed.is_empty() { [] } else { printed.split_text("\n\n").list() }
}

const one_sheet_list = "sheet 1000 600 x\nblade 3\ntrim 0\nneed 1 600 90 x Rail\n"

const two_sheet_list =
  one_sheet_list + "need 2 1000 400 x Side\nneed 1 700 150 x Plinth\nneed 1 1000 100 x Strip\n"

const two_sheets = """
  # Sheet 1 of 2
  sheet 1000 600 x
  blade 3
  trim 0
  part 0 0 1000 400 x Side
  part 0 403 700 150 x Plinth

  # Sheet 2 of 2
  sheet 1000 600 x
  blade 3
  trim 0
  part 0 0 1000 400 x Side
  part 0 403 1000 100 x Strip
  part 0 506 600 90 x Rail

  """

fn two_sheet_files() -> List<Text> {
  sheets_in(two_sheets).map(text => program.make(layout_file.parse(text)).file)
}

fn arrange_job(list: Str) -> CommandResult { run_command("arrange - --out job", input: list) }

test "arrange --out prints the same, and saves a saw file for each sheet" with scenarios {
  expected = """
    Sheet 1000 x 600, grain x, blade 3, trim 0

    Cut  Kind      Piece       At      Sawdust
    1    rip       1000 x 600  0, 0    y 400 to 403
    2    rip       1000 x 197  0, 403  y 503 to 506
    3    rip       1000 x 94   0, 506  y 596 to 599
    4    crosscut  1000 x 90   0, 506  x 600 to 603

    Part   Size        At      Grain
    Side   1000 x 400  0, 0    x
    Strip  1000 x 100  0, 403  x
    Rail   600 x 90    0, 506  x

    Offcut    At
    397 x 90  603, 506
    1000 x 1  0, 599

    Parts    554,000.00 mm²
    Offcuts   36,730.00 mm²
    Sawdust    9,270.00 mm²
    Sheet    600,000.00 mm²

    """
  with_tool(() => {
    write_file("job-1.saw", "PANELSAW 1\r\nSHEET 02")
    expect arrange_job(two_sheet_list)
      == CommandResult { stdout: two_sheets, stderr: "2 sheets, 5 pieces.\n" }
    expect run_command("read job-2.saw") == CommandResult { stdout: expected }
  })
}

test "the try that's kept decides what's saved, and which names are checked" with scenarios {
  list =
    "{plain_board}need 1 1300 300 none Plinth\nneed 2 700 500 y Door\nneed 5 1200 600 x Shelf\n"
  expected = """
    # Sheet 1 of 2
    sheet 2440 1220 none
    blade 3.2
    trim 10
    part 10 10 600 1200 y Shelf
    part 613.2 10 600 1200 y Shelf
    part 1216.4 10 600 1200 y Shelf
    part 1819.6 10 600 1200 y Shelf

    # Sheet 2 of 2
    sheet 2440 1220 none
    blade 3.2
    trim 10
    part 10 10 600 1200 y Shelf
    part 613.2 10 500 700 x Door
    part 1116.4 10 500 700 x Door
    part 613.2 713.2 1300 300 none Plinth

    """
  with_tool(() => {
    for name in ["job-03.saw", "job-b-3.saw", "job-0.saw", "job-3.saw.bak"] {
      write_file(name, two_sides_file)
    }

    expect arrange_job(list) == CommandResult { stdout: expected, stderr: "2 sheets, 8 pieces.\n" }
    for index, text in sheets_in(expected) {
      expect read_file("job-{index + 1}.saw") == run_command("write -", input: text).stdout
    }

    expect read_file("job-3.saw") is none
    write_file("job-3.saw", two_sides_file)
    expect_job_refused(list, 2, "job-3.saw {left_over}")
  })
}

fn all_files() -> Map<Text, List<u8>> { main_host().edit_disk(disk => copy disk.files) }

test "each file is what write gives for that sheet's layout" (seed: u64, sheet: layout.Sheet?)
    with scenarios {
  var list = random_list(seed, sheet)
  list.needs.truncate(6)
  with_tool(() => {
    outcome = arrange_job(list_text(list))
    expect outcome == run_command("arrange -", input: list_text(list))

    sheets = sheets_in(outcome.stdout)
    expect all_files().size == sheets.size
    for index, text in sheets {
      expect read_file("job-{index + 1}.saw") == run_command("write -", input: text).stdout
    }
  })
}

fn expect_job_refused(list: Str, exit_code: u8, message: Str) {
  before = all_files()
  expect arrange_job(list) == refused(exit_code, message)
  expect all_files() == before
}

const left_over = "is left from a longer job: remove it and any after it"

test "nothing is saved while a file is left from a longer job" with scenarios {
  with_tool(() => {
    expect arrange_job(plywood).exit_code == 0
    expect arrange_job(two_sheet_list).exit_code == 0
    expect_job_refused(one_sheet_list, 2, "job-2.saw {left_over}")
    expect_job_refused(plywood, 2, "job-1.saw {left_over}")
  })
}

test "the last sheets of an old job are noticed after its first ones are removed" with scenarios {
  with_tool(() => {
    for name in ["job-10.saw", "job-4.saw", "job-5.saw"] { write_file(name, two_sides_file) }
    expect_job_refused(
      "sheet 1000 600 x\nblade 3\ntrim 0\nneed 2 1000 500 x New side\n",
      2,
      "job-4.saw {left_over}",
    )
  })
}

test "anything at the next name, or a later one, counts as left over" with scenarios {
  kind = each("empty file", "folder", "broken link")
  name = each("job-2.saw", "job-3.saw", "job-10001.saw")
  with_tool(() => {
    match kind {
      "empty file" => write_file(name, "")
      "folder" => io.make_folders(system.any_path(name))
      else => file_details.make_symlink("job-1.saw", system.any_path(name))
    }

    expect_job_refused(one_sheet_list, 2, "{name} {left_over}")
  })
}

type SheetNumber = Int where 1 <= it <= 10_001

test "whatever remains of an old job is replaced, or its lowest later name is reported" (
  remaining: List<SheetNumber>,
) with scenarios {
  with_tool(() => {
    for number in remaining { write_file("job-{number}.saw", two_sides_file) }
    if remaining.filter(number => number > 2).min() is some(lowest) {
      expect_job_refused(two_sheet_list, 2, "job-{lowest}.saw {left_over}")
    } else {
      expect arrange_job(two_sheet_list).exit_code == 0
      expect all_files().values().sorted()
        == two_sheet_files().map(file => copy file.bytes).sorted()
    }
  })
}

test "names that aren't in the series are left alone" with scenarios {
  names = ["job-04.saw", "job-b-4.saw", "job-+4.saw", "job-4.SAW", "ajob-4.saw", "job-10002.saw"]
  with_tool(() => {
    for name in names { write_file(name, two_sides_file) }
    expect arrange_job(two_sheet_list).exit_code == 0
    for name in names { expect read_file(name) == two_sides_file }
  })
}

test "each name in turn has to be one that write would replace" with scenarios {
  with_tool(() => {
    write_file("job-3.saw", two_sides_file)
    write_file("job-2.saw", "label,length,width\n")
    expect_job_refused(two_sheet_list, 2, "job-2.saw: {not_a_saw_file}")

    write_file("job-1.saw", two_sides_file)
    file_details.chmod("job-1.saw", 0o200)
    expect_job_refused(
      two_sheet_list,
      3,
      `job-1.saw: couldn't write the output: "job-1.saw": access is denied`,
    )
  })
}

test "a folder at the second name doesn't leave half a job" with scenarios {
  with_tool(() => {
    write_file("job-1.saw", two_sides_file)
    write_file("job-2.saw/notes.txt", "notes\n")
    write_file("job-3.saw", two_sides_file)
    expect_job_refused(
      "sheet 1000 600 x\nblade 3\ntrim 0\nneed 3 1000 500 x New side\n",
      2,
      "job-2.saw: {not_a_saw_file}",
    )
  })
}

type Occupant = nothing | saw_file | notes | folder

data Name { occupant: Occupant, is_link: Bool }

fn Name.set_up(self, name: Str) {
  place = if @is_link { "behind-{name}" } else { name }
  if @is_link {
    file_details.make_symlink(system.any_path(place), system.any_path(name))
  }

  match @occupant {
    :nothing => {}
    :saw_file => write_file(place, two_sides_file)
    :notes => write_file(place, cut_list)
    :folder => io.make_folders(system.any_path(place))
  }
}

test "whatever is at a job's names, it's all saved or the first that's wrong is refused" (
  names: [Name; 2],
  is_left_over: Bool,
) with scenarios {
  with_tool(() => {
    for index, name in names { name.set_up("job-{index + 1}.saw") }
    if is_left_over { write_file("job-3.saw", two_sides_file) }

    if names.find_where(name => name.occupant is :notes | :folder) is some(index) {
      expect_job_refused(two_sheet_list, 2, "job-{index + 1}.saw: {not_a_saw_file}")
    } else if is_left_over {
      expect_job_refused(two_sheet_list, 2, "job-3.saw {left_over}")
    } else {
      expect arrange_job(two_sheet_list).exit_code == 0
      for index, file in two_sheet_files() {
        expect io.read_text(system.any_path("job-{index + 1}.saw")) == file
      }
    }
  })
}

test "mistakes are reported first, then pieces that don't fit, then names" with scenarios {
  misfit = "Top doesn't fit: 1200.1 x 600, grain y\npanelsaw: this list can't be arranged\n"
  with_tool(() => {
    write_file("job-1.saw", "notes\n")
    expect_job_refused(
      "{oversized}need 0 1 1 x a",
      2,
      "-:6: a count is digits alone, and at least 1",
    )
    expect arrange_job(oversized) == CommandResult { exit_code: 1, stderr: misfit }
    expect read_file("job-1.saw") == "notes\n"
  })
}

test "if a later sheet fails its check, not even the first is saved" with scenarios {
  first = two_sheet_files()[0]
  with_tool(() => {
    Legacy.write_rows.answer_next(first)
    Legacy.write_rows.answer_next(small_file([]))
    expect_job_refused(
      two_sheet_list,
      4,
      "internal fault: the old writer's file doesn't read back as drawn",
    )
  })
}

test "if saving fails part way, the file is named and no layouts are printed" with scenarios {
  with_tool(() => {
    write_file("job-2.saw", two_sides_file)
    file_details.chmod("job-2.saw", 0o400)
    expect arrange_job(two_sheet_list)
      == refused(3, `job-2.saw: couldn't write the output: "job-2.saw": access is denied`)
    expect read_file("job-1.saw") == two_sheet_files()[0]
  })
}

// A simulation only puts faults in its first 10,000 calls, which main spends on the later names.
fn main_with_short_series() -> u8 {
  options = cli.read<Options>("panelsaw") catch e { return cli.report(e) }
  run(options.command, last_number: 4) catch e { return e.report() }
  0
}

test "whatever fails, each of a job's files is the old one or the whole new one" with scenarios {
  new_files = two_sheet_files()
  scenarios.run(main_with_short_series, autostart: false, () => {
    write_file("job-1.saw", two_sides_file)
    write_file("job-2.saw", two_sides_file)
    outcome = simulate(() => arrange_job(two_sheet_list))
    is_printing_lost = outcome.stderr.contains("standard output")
    if outcome.exit_code == 3 and not is_printing_lost {
      expect outcome.stdout == "" and outcome.stderr.contains("job-")
    }

    is_finished = outcome.exit_code == 0 or outcome.stdout != "" or is_printing_lost
    for index, new_file in new_files {
      found = read_file("job-{index + 1}.saw")
      expect found == new_file or (found == two_sides_file and not is_finished)
    }
  })
}

test "no sheet is saved over another through a link" with scenarios {
  (target, link) = each(("job-1.saw", "job-2.saw"), ("job-2.saw", "job-1.saw"))
  is_broken = each(true, false)
  with_tool(() => {
    if not is_broken { write_file(target, two_sides_file) }
    file_details.make_symlink(system.any_path(target), system.any_path(link))
    expect arrange_job(two_sheet_list)
      == refused(3, "job-2.saw: an earlier sheet was saved in the same file")
    expect read_file(target) == two_sheet_files()[0]
  })
}

test "a sheet can be thrown away through a link to /dev/null" with scenarios {
  with_tool(() => {
    file_details.make_symlink("/dev/null", "job-1.saw")
    expect run_command("write - --out job-1.saw", input: two_sides_text)
      == CommandResult { stderr: two_sides_summary }
    expect arrange_job(two_sheet_list)
      == CommandResult { stdout: two_sheets, stderr: "2 sheets, 5 pieces.\n" }
    expect file_details.link_target("job-1.saw") == "/dev/null".bytes
    expect read_file("job-2.saw") == two_sheet_files()[1]
  })
}

// The simulated disk has no block devices, so an empty file is passed off as one.
test "a block device is refused as soon as its name is checked"
    with Fs, Disk, FileInfo, FileControl = FakeDisk.new() {
  Fs.files["disk"] = []
  details = file_details.metadata("disk", follow: true) else panic("it was just made")
  FileInfo.stat.answer_next(:ok(unix.Metadata { ..details, kind: :block_device }))
  expect refuse_to_replace("disk") fails Failure { trouble: :lost_output, .. }
}

test "names that were hard links to one file each get their own sheet" with scenarios {
  with_tool(() => {
    write_file("job-1.saw", two_sides_file)
    file_details.make_hard_link("job-1.saw", "job-2.saw")
    expect arrange_job(two_sheet_list).exit_code == 0
    for index, file in two_sheet_files() { expect read_file("job-{index + 1}.saw") == file }
  })
}

fn expect_written(drawing: Str, lines: Str) {
  file = "{lines}\n".replace("\n", "\r\n")
  outcome = run_command("write -", input: drawing)
  expect (outcome.exit_code, outcome.stdout) == (0, file)
}

test "write crosscuts the unused end off first" with scenarios {
  drawing = """
    sheet 2440 1220 x
    blade 3.2
    trim 10
    part 10 10 720 560 x Side
    part 10 573.2 600 297 x Door
    part 10 873.4 400 236 x Front
    part 413.2 873.4 300 100 none Rail
    """
  expected = """
    PANELSAW 1
    SHEET 024400 012200 X
    BLADE 000032
    TRIM 000100
    1 STRIP 012000
    2 STRIP 007200
    3 PART 005600 P Side
    3 STRIP 002970
    4 PART 006000 A Door
    3 STRIP 002360
    4 PART 004000 A Front
    4 STRIP 003000
    5 PART 001000 - Rail
    END 6F7157F6
    """
  with_tool(() => expect_written(drawing, expected))
}

test "write keeps an end of 300, but not one of 299.9" with scenarios {
  drawing = """
    sheet 1020 620 none
    blade 4
    trim 10
    part 50 10 400 300 x Lid
    part 454 10 252 200 y Flap
    part 50 314 500 296 y Base
    """
  kept = """
    PANELSAW 1
    SHEET 010200 006200 -
    BLADE 000040
    TRIM 000100
    1 STRIP 006000
    2 STRIP 006960
    3 STRIP 003000
    4 WASTE 000400
    4 PART 004000 A Lid
    4 STRIP 002520
    5 PART 002000 A Flap
    3 STRIP 002960
    4 WASTE 000400
    4 PART 005000 P Base
    END 9E0A2C6E
    """
  ripped = """
    PANELSAW 1
    SHEET 010199 006200 -
    BLADE 000040
    TRIM 000100
    1 STRIP 003000
    2 WASTE 000400
    2 PART 004000 A Lid
    2 STRIP 002520
    3 PART 002000 A Flap
    1 STRIP 002960
    2 WASTE 000400
    2 PART 005000 P Base
    END 6009E326
    """
  with_tool(() => {
    expect_written(drawing, kept)
    expect_written(drawing.replace("1020", "1019.9"), ripped)
  })
}

test "write keeps an end that's just larger than the side, but not in a tie" with scenarios {
  drawing = """
    sheet 1000 600 x
    blade 4
    trim 0
    part 0 0 300 150 x Lid
    part 304 0 192 100 x Flap
    part 0 154 400 142 x Base
    """
  ripped = """
    PANELSAW 1
    SHEET 010000 006000 X
    BLADE 000040
    TRIM 000000
    1 STRIP 001500
    2 PART 003000 A Lid
    2 STRIP 001920
    3 PART 001000 P Flap
    1 STRIP 001420
    2 PART 004000 A Base
    END 95464193
    """
  kept = """
    PANELSAW 1
    SHEET 010000 006000 X
    BLADE 000040
    TRIM 000000
    1 STRIP 006000
    2 STRIP 004960
    3 STRIP 001500
    4 PART 003000 A Lid
    4 STRIP 001920
    5 PART 001000 P Flap
    3 STRIP 001421
    4 PART 004000 A Base
    END CA73A64F
    """
  with_tool(() => {
    expect_written(drawing, ripped)
    expect_written(drawing.replace("142", "142.1"), kept)
  })
}

test "write keeps the end even if the parts' piece can't be ripped" with scenarios {
  drawing = """
    sheet 2440 1220 y
    blade 3.2
    trim 10
    part 10 10 400 1200 y Back
    part 413.2 10 300 700 y Door
    part 413.2 713.2 250 496.8 y Shelf
    """
  expected = """
    PANELSAW 1
    SHEET 024400 012200 Y
    BLADE 000032
    TRIM 000100
    1 STRIP 012000
    2 STRIP 007032
    3 STRIP 012000
    4 PART 004000 P Back
    4 STRIP 003000
    5 PART 007000 A Door
    5 STRIP 004968
    6 PART 002500 P Shelf
    END 29BBF1EA
    """
  with_tool(() => expect_written(drawing, expected))
}

test "simple rows still get the old writer's file, however large their end" with scenarios {
  drawing = "{plywood}part 10 10 720 560 x Side\npart 10 573.2 600 560 x Door\n"
  old_file = Legacy.write_rows(layout_file.parse(drawing))
  with_tool(() => {
    outcome = run_command("write -", input: drawing)
    expect (outcome.exit_code, outcome.stdout) == (0, old_file)
  })
}

test "arrange --out keeps the end, which reads back as one offcut" with scenarios {
  list = """
    sheet 2440 1220 x
    blade 3.2
    trim 10
    need 1 1600 600 x Top
    need 1 1300 560 x Shelf
    need 1 400 300 x Door
    """
  arranged = """
    # Sheet 1 of 1
    sheet 2440 1220 x
    blade 3.2
    trim 10
    part 10 10 1600 600 x Top
    part 1613.2 10 400 300 x Door
    part 10 613.2 1300 560 x Shelf

    """
  expected = """
    Sheet 2440 x 1220, grain x, blade 3.2, trim 10

    Cut  Kind      Piece           At          Sawdust
    1    rip       2440 x 1220     0, 0        y 6.8 to 10
    2    rip       2440 x 1210     0, 10       y 1210 to 1213.2
    3    crosscut  2440 x 1200     0, 10       x 6.8 to 10
    4    crosscut  2430 x 1200     10, 10      x 2430 to 2433.2
    5    crosscut  2420 x 1200     10, 10      x 2013.2 to 2016.4
    6    rip       2003.2 x 1200   10, 10      y 610 to 613.2
    7    crosscut  2003.2 x 600    10, 10      x 1610 to 1613.2
    8    rip       400 x 600       1613.2, 10  y 310 to 313.2
    9    rip       2003.2 x 596.8  10, 613.2   y 1173.2 to 1176.4
    10   crosscut  2003.2 x 560    10, 613.2   x 1310 to 1313.2

    Part   Size        At          Grain
    Top    1600 x 600  10, 10      x
    Door   400 x 300   1613.2, 10  x
    Shelf  1300 x 560  10, 613.2   x

    Offcut         At
    2440 x 6.8     0, 0
    2440 x 6.8     0, 1213.2
    6.8 x 1200     0, 10
    6.8 x 1200     2433.2, 10
    400 x 296.8    1613.2, 313.2
    700 x 560      1313.2, 613.2
    2003.2 x 33.6  10, 1176.4
    413.6 x 1200   2016.4, 10

    Parts    1,808,000.00 mm²
    Offcuts  1,123,851.52 mm²
    Sawdust     44,948.48 mm²
    Sheet    2,976,800.00 mm²

    """
  with_tool(() => {
    expect run_command("arrange - --out desk", input: list)
      == CommandResult { stdout: arranged, stderr: "1 sheet, 3 pieces.\n" }
    expect run_command("read desk-1.saw") == CommandResult { stdout: expected }
  })
}

test "if the end doesn't read back whole, the saw gets nothing" with scenarios {
  drawing = "sheet 1000 600 x\nblade 4\ntrim 0\npart 0 0 100 600 x A\npart 104 0 100 50 x B\n"
  halved = samples.sealed([
    "PANELSAW 1",
    "SHEET 010000 006000 X",
    "BLADE 000040",
    "TRIM 000000",
    "1 STRIP 006000",
    "2 PART 001000 A A",
    "2 STRIP 001000",
    "3 PART 000500 P B",
    "2 WASTE 004000",
  ])
  with_tool(() => {
    Legacy.read.answer_next(Legacy.read(halved))
    expect run_command("write -", input: drawing)
      == refused(4, "internal fault: the sheet's end doesn't read back as one offcut")
  })
}
