// `write`: the file that it gives, and the layouts that it refuses.
import server/scenarios { CommandResult, read_file, run_command, write_file }
import ../layout
import ../legacy { Legacy }
import ../main { bad_measurement, refused, two_sides_summary, with_tool }
import ../samples { layout_text, row_layout, small_file, two_sides_file, two_sides_text }

test "write prints or saves the saw file, and sums it up on standard error" with scenarios {
  with_tool(() => {
    write_file("sides", two_sides_text)
    expect run_command("write -", input: two_sides_text)
      == CommandResult { stdout: two_sides_file, stderr: two_sides_summary }
    expect run_command("write sides -o sides.saw") == CommandResult { stderr: two_sides_summary }
    expect read_file("sides.saw") == two_sides_file
  })
}

test "write gives the old writer's file for rows on any sheet" (sheet: layout.Sheet, seed: u64)
    with scenarios {
  rows = row_layout(seed, sheet)
  old_file = Legacy.write_rows(rows)
  with_tool(() => {
    outcome = run_command("write -", input: layout_text(rows))
    expect (outcome.exit_code, outcome.stdout) == (0, old_file)
  })
}

test "a layout with no parts only trims the sheet" with scenarios {
  drawing = "\u{feff}trim 10\r\n# Only square it up\r\nblade 3.2\r\nsheet 2440 1220 y\r\n"
  file = "PANELSAW 1\r\nSHEET 024400 012200 Y\r\nBLADE 000032\r\nTRIM 000100\r\nEND 2ABF6D5E\r\n"
  with_tool(() => {
    outcome = run_command("write -", input: drawing)
    expect (outcome.exit_code, outcome.stdout) == (0, file)
  })
}

test "write names every kind of obstacle, and leaves an earlier file alone" with scenarios {
  layout = """
    sheet 1000 1000 x
    blade 3.2
    trim 10
    part 5 10 100 50 none In the trim
    part 950 10 100 50 none Too long
    part 10 100 100 50 y Crossed
    part 10 200 100 50 x Shelf
    part 112 200 100 50 x Shelf
    part 10 300 100 50 x Under
    part 50 320 100 50 x Over
    part 10 500 200 100 x South
    part 220 500 100 200 x East
    part 120 710 200 100 x North
    part 10 610 100 200 x West
    part 120 610 90 90 x Bystander
    """
  expected = """
    This part runs into the trim:
      In the trim: 100 x 50 at 5, 10
    This part runs off the sheet:
      Too long: 100 x 50 at 950, 10
    This part's grain is y, but the sheet's is x:
      Crossed: 100 x 50 at 10, 100
    These parts are 2 apart, and the blade needs 3.2:
      Shelf: 100 x 50 at 10, 200
      Shelf: 100 x 50 at 112, 200
    These parts overlap:
      Under: 100 x 50 at 10, 300
      Over: 100 x 50 at 50, 320
    No edge-to-edge cut can separate these parts:
      South: 200 x 100 at 10, 500
      East: 100 x 200 at 220, 500
      West: 100 x 200 at 10, 610
      North: 200 x 100 at 120, 710
    panelsaw: this layout can't be cut

    """
  with_tool(() => {
    write_file("a.saw", two_sides_file)
    expect run_command("write - -o a.saw", input: layout)
      == CommandResult { exit_code: 1, stderr: expected }
    expect read_file("a.saw") == two_sides_file
  })
}

test "write says where a layout has a mistake" with scenarios {
  with_tool(() => {
    write_file("a", "sheet 10 10 x\nblade 0")
    write_file("b", "sheet 10 10 x\nblade 3")
    expect run_command("write a") == refused(2, "a:2: a size can't be 0")
    expect run_command("write b") == refused(2, "b: there's no trim line")
  })
}

test "a label's control character doesn't reach the saw" with scenarios {
  with_tool(() => {
    expect run_command("write -", input: two_sides_text.replace("Left", "Left\u{9b}"))
      == refused(2, "-:5: a label can't have a tab or another control character")
  })
}

test "a point between the thousands doesn't make a shelf 1.2 mm long" with scenarios {
  with_tool(() => {
    write_file("a.txt", "sheet 2440 1220 x\nblade 3.2\ntrim 10\npart 10 10 1.200 300 x Shelf\n")
    expect run_command("write a.txt") == refused(2, "a.txt:4: {bad_measurement}")
  })
}

test "a piped layout may have spare zeros, but no exponent" with scenarios {
  exponent = "sheet 2440 1220 x\nblade 3.2\ntrim 1e1\npart 10 10 600 300 x Shelf\n"
  zeros = "sheet 2440.00 1220.0 x\nblade 3.20\ntrim 010\npart 10 10.00 0600 300.50 x Shelf # 2\n"
  file = "PANELSAW 1\r\nSHEET 024400 012200 X\r\nBLADE 000032\r\nTRIM 000100\r\n"
    + "1 STRIP 003005\r\n2 PART 006000 A Shelf # 2\r\nEND 3F57CE67\r\n"
  with_tool(() => {
    expect run_command("write -", input: exponent) == refused(2, "-:3: {bad_measurement}")
    outcome = run_command("write -", input: zeros)
    expect (outcome.exit_code, outcome.stdout) == (0, file)
  })
}

test "if a check fails, the saw gets nothing" with scenarios {
  with_tool(() => {
    Legacy.write_rows.answer_next(small_file([]))
    expect run_command("write -", input: two_sides_text)
      == refused(4, "internal fault: the old writer's file doesn't read back as drawn")
  })
}
