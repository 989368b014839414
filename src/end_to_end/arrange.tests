// `arrange`: the layouts that it prints, and the lists that it refuses.
import server/scenarios { CommandResult, run_command, write_file }
import ../arranger
import ../layout
import ../input_file
import ../main { oversized, plain_board, plywood, refused, sheets_in, with_tool }
import ../samples { list_text, random_list }

test "arrange prints a cabinet's layout, and counts it on standard error" with scenarios {
  list = """
    # A base cabinet
    sheet 2440 1220 x
    blade 3.2
    trim 10
    need 2 564 100 none Rail
    need 02  720.00 560 x Side
    need 1 564 560 x Bottom
    need 1 500 562 none Shelf
    need 2 297 715 y Door # oak

    """
  expected = """
    # Sheet 1 of 1
    sheet 2440 1220 x
    blade 3.2
    trim 10
    part 10 10 720 560 x Side
    part 733.2 10 720 560 x Side
    part 1456.4 10 564 560 x Bottom
    part 10 573.2 562 500 none Shelf
    part 575.2 573.2 715 297 x Door # oak
    part 1293.4 573.2 715 297 x Door # oak
    part 10 1076.4 564 100 none Rail
    part 577.2 1076.4 564 100 none Rail

    """
  with_tool(() => {
    write_file("base.txt", list)
    expect run_command("arrange base.txt")
      == CommandResult { stdout: expected, stderr: "1 sheet, 8 pieces.\n" }
  })
}

test "on a sheet with no grain, a piece is turned to fit, and so is its grain" with scenarios {
  list = """
    sheet 1000 600 none
    blade 4
    trim 0
    need 1 300 300 y Square
    need 1 300 596 x Lid
    need 1 296 96 x Slat
    need 1 900 296 none Base

    """
  expected = """
    # Sheet 1 of 1
    sheet 1000 600 none
    blade 4
    trim 0
    part 0 0 596 300 y Lid
    part 600 0 300 300 y Square
    part 0 304 900 296 none Base
    part 904 304 96 296 y Slat

    """
  with_tool(() => {
    expect run_command("arrange -", input: list)
      == CommandResult { stdout: expected, stderr: "1 sheet, 4 pieces.\n" }
  })
}

test "pieces of one size go in the list's order, and on to a second sheet" with scenarios {
  list = """
    sheet 1020 620 y
    blade 4
    trim 10
    need 1 100 100 none Block
    need 2 298 700 x Panel B
    need 2 700 298 y Panel A
    need 2 296 200 y Front

    """
  expected = """
    # Sheet 1 of 2
    sheet 1020 620 y
    blade 4
    trim 10
    part 10 10 700 298 y Panel B
    part 714 10 296 200 y Front
    part 10 312 700 298 y Panel B
    part 714 312 296 200 y Front

    # Sheet 2 of 2
    sheet 1020 620 y
    blade 4
    trim 10
    part 10 10 700 298 y Panel A
    part 714 10 100 100 none Block
    part 10 312 700 298 y Panel A

    """
  with_tool(() => {
    expect run_command("arrange -", input: list)
      == CommandResult { stdout: expected, stderr: "2 sheets, 7 pieces.\n" }
  })
}

test "shelves are turned if that saves a sheet" with scenarios {
  expected = """
    # Sheet 1 of 2
    sheet 2440 1220 none
    blade 3.2
    trim 10
    part 10 10 600 1200 none Shelf
    part 613.2 10 600 1200 none Shelf
    part 1216.4 10 600 1200 none Shelf
    part 1819.6 10 600 1200 none Shelf

    # Sheet 2 of 2
    sheet 2440 1220 none
    blade 3.2
    trim 10
    part 10 10 600 1200 none Shelf

    """
  with_tool(() => {
    expect run_command("arrange -", input: "{plain_board}need 5 1200 600 none Shelf\n")
      == CommandResult { stdout: expected, stderr: "2 sheets, 5 pieces.\n" }
    expect run_command("arrange -", input: "{plain_board}need 40 1200 600 none Shelf\n").stderr
      == "10 sheets, 40 pieces.\n"
  })
}

test "shelves lie along the sheet if turning them saves nothing" with scenarios {
  expected = """
    # Sheet 1 of 1
    sheet 2440 1220 none
    blade 3.2
    trim 10
    part 10 10 1200 600 none Shelf
    part 1213.2 10 1200 600 none Shelf

    """
  with_tool(() => {
    expect run_command("arrange -", input: "{plain_board}need 2 600 1200 none Shelf\n")
      == CommandResult { stdout: expected, stderr: "1 sheet, 2 pieces.\n" }
  })
}

test "arrange prints no sheets for no pieces" with scenarios {
  with_tool(() => {
    expect run_command("arrange -", input: plywood)
      == CommandResult { stderr: "0 sheets, 0 pieces.\n" }
  })
}

test "each sheet that's printed reads back as it was arranged" (seed: u64, sheet: layout.Sheet?)
    with scenarios {
  list = random_list(seed, sheet)
  with_tool(() => {
    outcome = run_command("arrange -", input: list_text(list))
    expect outcome.exit_code == 0
    expect sheets_in(outcome.stdout).map(text => input_file.parse_layout(text))
      == arranger.arrange(list)
  })
}

test "arrange names each line that doesn't fit, at its listed size" with scenarios {
  expected = """
    Top doesn't fit: 1200.1 x 600, grain y
    Long rail doesn't fit: 50 x 2421, grain none
    panelsaw: this list can't be arranged

    """
  with_tool(() => {
    expect run_command("arrange -", input: "{oversized}need 1 50 2421 none Long rail")
      == CommandResult { exit_code: 1, stderr: expected }
  })
}

test "a piece too many is a mistake, even if it wouldn't fit" with scenarios {
  list =
    "sheet 1000 600 x\nblade 3\ntrim 0\nneed 10000 100 100 none Block\nneed 1 2000 100 x Rail\n"
  with_tool(() => {
    expect run_command("arrange -", input: list)
      == refused(2, "-:5: a list has at most 10,000 pieces")
  })
}

test "a part in a list is a mistake, and so is a need in a layout" with scenarios {
  with_tool(() => {
    expect run_command("arrange -", input: "{oversized}part 10 10 600 300 x Shelf")
      == refused(2, "-:6: expected sheet, blade, trim or need")
    expect run_command("write -", input: oversized)
      == refused(2, "-:4: expected sheet, blade, trim or part")
  })
}
