// `read`, which lists what a saw file does.
import server/scenarios { CommandResult, run_command, start_command, write_file }
import ../legacy { Legacy }
import ../main { refused, with_tool }
import ../samples { small_file, small_sheet, two_sides_file }

test "read lists the cuts, parts, offcuts and areas" with scenarios {
  file = small_file(["1 STRIP 000030", "2 WASTE 000002", "2 PART 000055 P Tür"])
  expected = """
    Sheet 10 x 8, grain none, blade 0.3, trim 0

    Cut  Kind      Piece    At      Sawdust
    1    rip       10 x 8   0, 0    y 3 to 3.3
    2    crosscut  10 x 3   0, 0    x 0 to 0.2
    3    crosscut  9.8 x 3  0.2, 0  x 5.7 to 6

    Part  Size     At      Grain
    Tür   5.5 x 3  0.2, 0  y

    Offcut    At
    4 x 3     6, 0
    10 x 4.7  0, 3.3

    Parts    16.50 mm²
    Offcuts  59.00 mm²
    Sawdust   4.50 mm²
    Sheet    80.00 mm²

    """
  with_tool(() => {
    write_file("a.saw", file)
    expect run_command("read a.saw") == CommandResult { stdout: expected }
    expect run_command("read -", input: file) == CommandResult { stdout: expected }
  })
}

test "read refuses a file that's missing, damaged or not text" with scenarios {
  with_tool(() => {
    write_file("damaged", two_sides_file.replace("Left", "Loft"))
    write_file("latin1", [0xfc])
    expect run_command("read missing") == refused(2, `"missing": no such file or folder`)
    expect run_command("read damaged") == refused(2, "damaged:9: the checksum doesn't match")
    expect run_command("read latin1") == refused(2, "latin1 isn't UTF-8")
  })
}

test "read lists nothing if the old reader loses some of the sheet" with scenarios {
  with_tool(() => {
    Legacy.read.answer_next(legacy.Reading { sheet: small_sheet(), steps: [] })
    expect run_command("read -", input: small_file([]))
      == refused(4, "the old reader went wrong: a piece is neither a part nor an offcut")
  })
}

test "read ends quietly if its output is closed, as by head" with scenarios {
  with_tool(() => {
    write_file("a.saw", two_sides_file)
    process = start_command("read a.saw")
    process.close_output()
    expect process.wait_for_exit(1m) == 141
  })
}
