// Keeping the end of a sheet, in both `write` and `arrange --out`.
import server/scenarios { CommandResult, run_command }
import ../input_file
import ../legacy { Legacy }
import ../main { plywood, refused, with_tool }
import ../samples

fn expect_written(drawing: Str, lines: Str) {
  file = "{lines}\n".replace("\n", "\r\n")
  outcome = run_command("write -", input: drawing)
  expect (outcome.exit_code, outcome.stdout) == (0, file)
}

test "write crosscuts the unused end off first" with scenarios {
  drawing = """
    sheet 2440 1220 x
    blade 3.2
    trim 10
    part 10 10 720 560 x Side
    part 10 573.2 600 297 x Door
    part 10 873.4 400 236 x Front
    part 413.2 873.4 300 100 none Rail
    """
  expected = """
    PANELSAW 1
    SHEET 024400 012200 X
    BLADE 000032
    TRIM 000100
    1 STRIP 012000
    2 STRIP 007200
    3 PART 005600 P Side
    3 STRIP 002970
    4 PART 006000 A Door
    3 STRIP 002360
    4 PART 004000 A Front
    4 STRIP 003000
    5 PART 001000 - Rail
    END 6F7157F6
    """
  with_tool(() => expect_written(drawing, expected))
}

test "write keeps an end of 300, but not one of 299.9" with scenarios {
  drawing = """
    sheet 1020 620 none
    blade 4
    trim 10
    part 50 10 400 300 x Lid
    part 454 10 252 200 y Flap
    part 50 314 500 296 y Base
    """
  kept = """
    PANELSAW 1
    SHEET 010200 006200 -
    BLADE 000040
    TRIM 000100
    1 STRIP 006000
    2 STRIP 006960
    3 STRIP 003000
    4 WASTE 000400
    4 PART 004000 A Lid
    4 STRIP 002520
    5 PART 002000 A Flap
    3 STRIP 002960
    4 WASTE 000400
    4 PART 005000 P Base
    END 9E0A2C6E
    """
  ripped = """
    PANELSAW 1
    SHEET 010199 006200 -
    BLADE 000040
    TRIM 000100
    1 STRIP 003000
    2 WASTE 000400
    2 PART 004000 A Lid
    2 STRIP 002520
    3 PART 002000 A Flap
    1 STRIP 002960
    2 WASTE 000400
    2 PART 005000 P Base
    END 6009E326
    """
  with_tool(() => {
    expect_written(drawing, kept)
    expect_written(drawing.replace("1020", "1019.9"), ripped)
  })
}

test "write keeps an end that's just larger than the side, but not in a tie" with scenarios {
  drawing = """
    sheet 1000 600 x
    blade 4
    trim 0
    part 0 0 300 150 x Lid
    part 304 0 192 100 x Flap
    part 0 154 400 142 x Base
    """
  ripped = """
    PANELSAW 1
    SHEET 010000 006000 X
    BLADE 000040
    TRIM 000000
    1 STRIP 001500
    2 PART 003000 A Lid
    2 STRIP 001920
    3 PART 001000 P Flap
    1 STRIP 001420
    2 PART 004000 A Base
    END 95464193
    """
  kept = """
    PANELSAW 1
    SHEET 010000 006000 X
    BLADE 000040
    TRIM 000000
    1 STRIP 006000
    2 STRIP 004960
    3 STRIP 001500
    4 PART 003000 A Lid
    4 STRIP 001920
    5 PART 001000 P Flap
    3 STRIP 001421
    4 PART 004000 A Base
    END CA73A64F
    """
  with_tool(() => {
    expect_written(drawing, ripped)
    expect_written(drawing.replace("142", "142.1"), kept)
  })
}

test "write keeps the end even if the parts' piece can't be ripped" with scenarios {
  drawing = """
    sheet 2440 1220 y
    blade 3.2
    trim 10
    part 10 10 400 1200 y Back
    part 413.2 10 300 700 y Door
    part 413.2 713.2 250 496.8 y Shelf
    """
  expected = """
    PANELSAW 1
    SHEET 024400 012200 Y
    BLADE 000032
    TRIM 000100
    1 STRIP 012000
    2 STRIP 007032
    3 STRIP 012000
    4 PART 004000 P Back
    4 STRIP 003000
    5 PART 007000 A Door
    5 STRIP 004968
    6 PART 002500 P Shelf
    END 29BBF1EA
    """
  with_tool(() => expect_written(drawing, expected))
}

test "simple rows still get the old writer's file, however large their end" with scenarios {
  drawing = "{plywood}part 10 10 720 560 x Side\npart 10 573.2 600 560 x Door\n"
  old_file = Legacy.write_rows(input_file.parse_layout(drawing))
  with_tool(() => {
    outcome = run_command("write -", input: drawing)
    expect (outcome.exit_code, outcome.stdout) == (0, old_file)
  })
}

test "arrange --out keeps the end, which reads back as one offcut" with scenarios {
  list = """
    sheet 2440 1220 x
    blade 3.2
    trim 10
    need 1 1600 600 x Top
    need 1 1300 560 x Shelf
    need 1 400 300 x Door
    """
  arranged = """
    # Sheet 1 of 1
    sheet 2440 1220 x
    blade 3.2
    trim 10
    part 10 10 1600 600 x Top
    part 1613.2 10 400 300 x Door
    part 10 613.2 1300 560 x Shelf

    """
  expected = """
    Sheet 2440 x 1220, grain x, blade 3.2, trim 10

    Cut  Kind      Piece           At          Sawdust
    1    rip       2440 x 1220     0, 0        y 6.8 to 10
    2    rip       2440 x 1210     0, 10       y 1210 to 1213.2
    3    crosscut  2440 x 1200     0, 10       x 6.8 to 10
    4    crosscut  2430 x 1200     10, 10      x 2430 to 2433.2
    5    crosscut  2420 x 1200     10, 10      x 2013.2 to 2016.4
    6    rip       2003.2 x 1200   10, 10      y 610 to 613.2
    7    crosscut  2003.2 x 600    10, 10      x 1610 to 1613.2
    8    rip       400 x 600       1613.2, 10  y 310 to 313.2
    9    rip       2003.2 x 596.8  10, 613.2   y 1173.2 to 1176.4
    10   crosscut  2003.2 x 560    10, 613.2   x 1310 to 1313.2

    Part   Size        At          Grain
    Top    1600 x 600  10, 10      x
    Door   400 x 300   1613.2, 10  x
    Shelf  1300 x 560  10, 613.2   x

    Offcut         At
    2440 x 6.8     0, 0
    2440 x 6.8     0, 1213.2
    6.8 x 1200     0, 10
    6.8 x 1200     2433.2, 10
    400 x 296.8    1613.2, 313.2
    700 x 560      1313.2, 613.2
    2003.2 x 33.6  10, 1176.4
    413.6 x 1200   2016.4, 10

    Parts    1,808,000.00 mm²
    Offcuts  1,123,851.52 mm²
    Sawdust     44,948.48 mm²
    Sheet    2,976,800.00 mm²

    """
  with_tool(() => {
    expect run_command("arrange - --out desk", input: list)
      == CommandResult { stdout: arranged, stderr: "1 sheet, 3 pieces.\n" }
    expect run_command("read desk-1.saw") == CommandResult { stdout: expected }
  })
}

test "if the end doesn't read back whole, the saw gets nothing" with scenarios {
  drawing = "sheet 1000 600 x\nblade 4\ntrim 0\npart 0 0 100 600 x A\npart 104 0 100 50 x B\n"
  halved = samples.sealed([
    "PANELSAW 1",
    "SHEET 010000 006000 X",
    "BLADE 000040",
    "TRIM 000000",
    "1 STRIP 006000",
    "2 PART 001000 A A",
    "2 STRIP 001000",
    "3 PART 000500 P B",
    "2 WASTE 004000",
  ])
  with_tool(() => {
    Legacy.read.answer_next(Legacy.read(halved))
    expect run_command("write -", input: drawing)
      == refused(4, "internal fault: the sheet's end doesn't read back as one offcut")
  })
}
