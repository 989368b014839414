// What `--out` replaces, keeps or refuses at one name. out_job.tests has a job's series of names.
import file_details
import io
import system { FakeDisk }
import unix { FileControl, FileInfo }
import server/scenarios {
  CommandResult, check_all_or_nothing, read_file, read_file_bytes, run_command, write_file,
}
import ../failure { Failure }
import ../layout { Layout }
import ../main {
  bad_measurement, expect_job_refused, not_a_saw_file, one_sheet_list, refused, spreadsheet,
  with_tool,
}
import ../out_file { refuse_to_replace }
import ../program
import ../samples {
  LineEnd, layout_text, nested_layout, small_file, two_sides_file, two_sides_text,
}

const shelf = "sheet 2440 1220 x\nblade 3.2\ntrim 10\npart 10 10 600 300 x Shelf\n"

fn expect_kept(contents: [u8], drawing: Str = two_sides_text) {
  write_file("mine", contents)
  expect run_command("write - -o mine", input: drawing) == refused(2, not_a_saw_file)
  expect read_file_bytes("mine") == contents
}

fn expect_replaced(contents: [u8]) {
  write_file("a.saw", contents)
  expect run_command("write - -o a.saw", input: two_sides_text).exit_code == 0
  expect read_file("a.saw") == two_sides_file
}

test "a file is kept unless it's empty or its whole first line is PANELSAW 1" (contents: List<u8>)
    with scenarios {
  first_line = contents.cut('\n').0.cut('\r').0
  if contents.is_empty() or first_line == "PANELSAW 1".bytes { return }
  with_tool(() => {
    expect_kept(contents)
    expect_kept(concat([contents, two_sides_file]))
  })
}

test "a file is kept if its first ten bytes are only nearly a saw file's" with scenarios {
  with_tool(() => {
    for heading in [" ", "\n", "\0", "\u{feff}"] {
      expect_kept(heading)
      expect_kept(heading + two_sides_file)
    }

    for at in 0..10 {
      var changed = copy two_sides_file.bytes
      changed[at] ^= 0x20
      expect_kept(changed)
      if at > 0 { expect_kept(two_sides_file[..at]) }
    }
  })
}

test "a file is kept if its first line goes on after PANELSAW 1, with any byte" with scenarios {
  with_tool(() => {
    for byte in 0..256 {
      if u8(byte) is '\r' | '\n' { continue }
      for rest in ["", two_sides_file[10..]] {
        expect_kept(concat(["PANELSAW 1", [u8(byte)], rest]))
      }
    }
  })
}

test "notes that begin with PANELSAW 10 are kept by both commands" with scenarios {
  notes = "PANELSAW 10 service notes\nBlade changed.\n"
  with_tool(() => {
    expect_kept(notes)
    write_file("job-1.saw", notes)
    expect_job_refused(one_sheet_list, 2, "job-1.saw: {not_a_saw_file}")
  })
}

test "write won't replace its own layout, and reports a file that it can't save" with scenarios {
  with_tool(() => {
    write_file("sides", two_sides_text)
    expect run_command("write sides -o ./sides") == refused(2, not_a_saw_file)
    expect read_file("sides") == two_sides_text
    expect run_command("write sides -o nowhere/a.saw")
      == refused(3, `couldn't write the output: "nowhere/a.saw": no such file or folder`)
  })
}

test "write won't replace a layout that reached it through a pipe" with scenarios {
  with_tool(() => expect_kept(two_sides_text, drawing: two_sides_text))
}

// On its way through a pipe, a drawing may be edited, converted or joined to others.
test "no drawing is replaced, whatever was made of it" (drawing: Layout, line_end: LineEnd)
    with scenarios {
  lines = layout_text(drawing).lines().map(line => "{line}")
  with_tool(() => {
    for kept in [lines.join(line_end.text)] + lines.first_items(4) {
      for heading in ["", "\u{feff}", "# A note{line_end.text}\t"] { expect_kept(heading + kept) }
    }
  })
}

test "write won't replace the spreadsheet that its layout was converted from" with scenarios {
  with_tool(() => expect_kept(spreadsheet, drawing: shelf))
}

test "a file that can't be read is kept, even if it could be written" with scenarios {
  contents = each(spreadsheet, two_sides_file, "")
  with_tool(() => {
    write_file("mine", contents)
    file_details.chmod("mine", 0o200)
    expect run_command("write - -o mine", input: shelf)
      == refused(3, `couldn't write the output: "mine": access is denied`)
    expect read_file("mine") == contents
  })
}

test "an empty file is replaced, and so is a saw file that's damaged after its first line" (
  rest: List<u8>,
) with scenarios {
  earlier_files = [
    [],
    concat(["PANELSAW 1"]),
    concat(["PANELSAW 1\r", rest]),
    concat(["PANELSAW 1\n", rest]),
    concat([two_sides_file, two_sides_text]),
  ]
  with_tool(() => {
    for contents in earlier_files { expect_replaced(contents) }
  })
}

test "an earlier saw file is replaced, unless it was cut short in its first line" (
  seed: u64,
  size: Size,
) with scenarios {
  earlier = program.make(nested_layout(seed)).file.replace("Part", "part")
  with_tool(() => {
    for contents in [earlier[..], earlier.first_bytes(size)] {
      if 0 < contents.size < "PANELSAW 1".size {
        expect_kept(contents)
      } else {
        expect_replaced(contents)
      }
    }
  })
}

test "a saw file that was cut short gives way to one that reads back" with scenarios {
  with_tool(() => {
    write_file("a.txt", "sheet 1000 300 x\nblade 3\ntrim 0\npart 0 0 600 300 x Shelf\n")
    write_file("a.saw", "PANELSAW 1\r\nSHEET 0244")
    expected = """
      Sheet 1000 x 300, grain x, blade 3, trim 0

      Cut  Kind      Piece       At    Sawdust
      1    crosscut  1000 x 300  0, 0  x 600 to 603

      Part   Size       At    Grain
      Shelf  600 x 300  0, 0  x

      Offcut     At
      397 x 300  603, 0

      Parts    180,000.00 mm²
      Offcuts  119,100.00 mm²
      Sawdust      900.00 mm²
      Sheet    300,000.00 mm²

      """
    outcome = run_command("write a.txt --out a.saw")
    expect (outcome.exit_code, outcome.stdout) == (0, "")
    expect run_command("read a.saw") == CommandResult { stdout: expected }
  })
}

test "a wrong --out is reported after a mistake in the text, and before obstacles" with scenarios {
  out = each("cuts.csv", "folder", "folder/", "link", ".")
  with_tool(() => {
    write_file("cuts.csv", spreadsheet)
    io.make_folders("folder")
    file_details.make_symlink("folder", "link")
    expect run_command("write - --out {out}", input: shelf.replace("600", "1.200"))
      == refused(2, "-:4: {bad_measurement}")
    expect run_command("write - --out {out}", input: shelf.replace("x Shelf", "y Shelf"))
      == refused(2, not_a_saw_file)
    expect read_file("cuts.csv") == spreadsheet
  })
}

// The simulated disk has no block devices, so an empty file is passed off as one.
test "a block device is refused as soon as its name is checked"
    with Fs, Disk, FileInfo, FileControl = FakeDisk.new() {
  Fs.files["disk"] = []
  details = file_details.metadata("disk", follow: true) else panic("it was just made")
  FileInfo.stat.answer_next(:ok(unix.Metadata { ..details, kind: :block_device }))
  expect refuse_to_replace("disk") fails Failure { trouble: :lost_output, .. }
}

test "whatever fails, the saw file is the old one or the whole new one" with scenarios {
  with_tool(() => {
    write_file("sides", two_sides_text)
    write_file("a.saw", small_file([]))
    check_all_or_nothing("write sides -o a.saw", reads: ["read a.saw"])
  })
}
