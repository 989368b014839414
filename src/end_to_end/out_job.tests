// How `arrange --out` checks and saves a job's series of files.
import file_details
import io
import system
import server/scenarios { CommandResult, read_file, run_command, write_file }
import ../layout
import ../input_file
import ../legacy { Legacy }
import ../main {
  all_files, arrange_job, expect_job_refused, not_a_saw_file, one_sheet_list, oversized,
  plain_board, plywood, refused, sheets_in, spreadsheet, two_sides_summary, with_short_series,
  with_tool,
}
import ../program
import ../samples { list_text, random_list, small_file, two_sides_file, two_sides_text }

const left_over = "is left from a longer job: remove it and any after it"

const two_sheet_list =
  one_sheet_list + "need 2 1000 400 x Side\nneed 1 700 150 x Plinth\nneed 1 1000 100 x Strip\n"

const two_sheets = """
  # Sheet 1 of 2
  sheet 1000 600 x
  blade 3
  trim 0
  part 0 0 1000 400 x Side
  part 0 403 700 150 x Plinth

  # Sheet 2 of 2
  sheet 1000 600 x
  blade 3
  trim 0
  part 0 0 1000 400 x Side
  part 0 403 1000 100 x Strip
  part 0 506 600 90 x Rail

  """

fn two_sheet_files() -> List<Text> {
  sheets_in(two_sheets).map(text => program.make(input_file.parse_layout(text)).file)
}

test "arrange --out prints the same, and saves a saw file for each sheet" with scenarios {
  expected = """
    Sheet 1000 x 600, grain x, blade 3, trim 0

    Cut  Kind      Piece       At      Sawdust
    1    rip       1000 x 600  0, 0    y 400 to 403
    2    rip       1000 x 197  0, 403  y 503 to 506
    3    rip       1000 x 94   0, 506  y 596 to 599
    4    crosscut  1000 x 90   0, 506  x 600 to 603

    Part   Size        At      Grain
    Side   1000 x 400  0, 0    x
    Strip  1000 x 100  0, 403  x
    Rail   600 x 90    0, 506  x

    Offcut    At
    397 x 90  603, 506
    1000 x 1  0, 599

    Parts    554,000.00 mm²
    Offcuts   36,730.00 mm²
    Sawdust    9,270.00 mm²
    Sheet    600,000.00 mm²

    """
  with_tool(() => {
    write_file("job-1.saw", "PANELSAW 1\r\nSHEET 02")
    expect arrange_job(two_sheet_list)
      == CommandResult { stdout: two_sheets, stderr: "2 sheets, 5 pieces.\n" }
    expect run_command("read job-2.saw") == CommandResult { stdout: expected }
  })
}

test "a job can be saved in a folder, but only in one that exists" with scenarios {
  list = "sheet 1000 600 x\nblade 3\ntrim 0\nneed 1 1000 500 x Side\n"
  arranged = "# Sheet 1 of 1\nsheet 1000 600 x\nblade 3\ntrim 0\npart 0 0 1000 500 x Side\n"
  no_folder = `couldn't write the output: "nowhere/job-1.saw": no such file or folder`
  with_tool(() => {
    expect run_command("arrange - --out nowhere/job", input: list)
      == refused(3, "nowhere/job-1.saw: {no_folder}")
    expect all_files().is_empty()

    write_file("saw/job-1.saw", "PANELSAW 1")
    write_file("saw/job-10002.saw", "")
    expect run_command("arrange - --out saw/job", input: list)
      == CommandResult { stdout: arranged, stderr: "1 sheet, 1 piece.\n" }
    expect read_file("saw/job-1.saw") == run_command("write -", input: arranged).stdout
    expect read_file("saw/job-10002.saw") == ""
  })
}

test "each file is what write gives for that sheet's layout" (seed: u64, sheet: layout.Sheet?)
    with scenarios {
  var list = random_list(seed, sheet)
  list.needs.truncate(6)
  with_tool(() => {
    outcome = arrange_job(list_text(list))
    expect outcome == run_command("arrange -", input: list_text(list))

    sheets = sheets_in(outcome.stdout)
    expect all_files().size == sheets.size
    for index, text in sheets {
      expect read_file("job-{index + 1}.saw") == run_command("write -", input: text).stdout
    }
  })
}

test "the try that's kept decides what's saved, and which names are checked" with scenarios {
  list =
    "{plain_board}need 1 1300 300 none Plinth\nneed 2 700 500 y Door\nneed 5 1200 600 x Shelf\n"
  expected = """
    # Sheet 1 of 2
    sheet 2440 1220 none
    blade 3.2
    trim 10
    part 10 10 600 1200 y Shelf
    part 613.2 10 600 1200 y Shelf
    part 1216.4 10 600 1200 y Shelf
    part 1819.6 10 600 1200 y Shelf

    # Sheet 2 of 2
    sheet 2440 1220 none
    blade 3.2
    trim 10
    part 10 10 600 1200 y Shelf
    part 613.2 10 500 700 x Door
    part 1116.4 10 500 700 x Door
    part 613.2 713.2 1300 300 none Plinth

    """
  with_tool(() => {
    for name in ["job-03.saw", "job-b-3.saw", "job-0.saw", "job-3.saw.bak"] {
      write_file(name, two_sides_file)
    }

    expect arrange_job(list) == CommandResult { stdout: expected, stderr: "2 sheets, 8 pieces.\n" }
    for index, text in sheets_in(expected) {
      expect read_file("job-{index + 1}.saw") == run_command("write -", input: text).stdout
    }

    expect read_file("job-3.saw") is none
    write_file("job-3.saw", two_sides_file)
    expect_job_refused(list, 2, "job-3.saw {left_over}")
  })
}

test "each name in turn has to be one that write would replace" with scenarios {
  with_tool(() => {
    write_file("job-3.saw", two_sides_file)
    write_file("job-2.saw", "label,length,width\n")
    expect_job_refused(two_sheet_list, 2, "job-2.saw: {not_a_saw_file}")

    write_file("job-1.saw", two_sides_file)
    file_details.chmod("job-1.saw", 0o200)
    expect_job_refused(
      two_sheet_list,
      3,
      `job-1.saw: couldn't write the output: "job-1.saw": access is denied`,
    )
  })
}

test "a folder at the second name doesn't leave half a job" with scenarios {
  with_tool(() => {
    write_file("job-1.saw", two_sides_file)
    write_file("job-2.saw/notes.txt", "notes\n")
    write_file("job-3.saw", two_sides_file)
    expect_job_refused(
      "sheet 1000 600 x\nblade 3\ntrim 0\nneed 3 1000 500 x New side\n",
      2,
      "job-2.saw: {not_a_saw_file}",
    )
  })
}

type Occupant = nothing | saw_file | notes | folder

data Name { occupant: Occupant, is_link: Bool }

fn Name.set_up(self, name: Str) {
  place = if @is_link { "behind-{name}" } else { name }
  if @is_link {
    file_details.make_symlink(system.any_path(place), system.any_path(name))
  }

  match @occupant {
    :nothing => {}
    :saw_file => write_file(place, two_sides_file)
    :notes => write_file(place, spreadsheet)
    :folder => io.make_folders(system.any_path(place))
  }
}

test "whatever is at a job's names, it's all saved or the first that's wrong is refused" (
  names: [Name; 2],
  is_left_over: Bool,
) with scenarios {
  with_tool(() => {
    for index, name in names { name.set_up("job-{index + 1}.saw") }
    if is_left_over { write_file("job-3.saw", two_sides_file) }

    if names.find_where(name => name.occupant is :notes | :folder) is some(index) {
      expect_job_refused(two_sheet_list, 2, "job-{index + 1}.saw: {not_a_saw_file}")
    } else if is_left_over {
      expect_job_refused(two_sheet_list, 2, "job-3.saw {left_over}")
    } else {
      expect arrange_job(two_sheet_list).exit_code == 0
      for index, file in two_sheet_files() {
        expect io.read_text(system.any_path("job-{index + 1}.saw")) == file
      }
    }
  })
}

test "mistakes are reported first, then pieces that don't fit, then names" with scenarios {
  misfit = "Top doesn't fit: 1200.1 x 600, grain y\npanelsaw: this list can't be arranged\n"
  with_tool(() => {
    write_file("job-1.saw", "notes\n")
    expect_job_refused(
      "{oversized}need 0 1 1 x a",
      2,
      "-:6: a count is digits alone, and at least 1",
    )
    expect arrange_job(oversized) == CommandResult { exit_code: 1, stderr: misfit }
    expect read_file("job-1.saw") == "notes\n"
  })
}

test "nothing is saved while a file is left from a longer job" with scenarios {
  with_tool(() => {
    expect arrange_job(plywood).exit_code == 0
    expect arrange_job(two_sheet_list).exit_code == 0
    expect_job_refused(one_sheet_list, 2, "job-2.saw {left_over}")
    expect_job_refused(plywood, 2, "job-1.saw {left_over}")
  })
}

test "the last sheets of an old job are noticed after its first ones are removed" with scenarios {
  with_tool(() => {
    for name in ["job-10.saw", "job-4.saw", "job-5.saw"] { write_file(name, two_sides_file) }
    expect_job_refused(
      "sheet 1000 600 x\nblade 3\ntrim 0\nneed 2 1000 500 x New side\n",
      2,
      "job-4.saw {left_over}",
    )
  })
}

test "anything at the next name, or a later one, counts as left over" with scenarios {
  kind = each("empty file", "folder", "broken link")
  name = each("job-2.saw", "job-3.saw", "job-10001.saw")
  with_tool(() => {
    match kind {
      "empty file" => write_file(name, "")
      "folder" => io.make_folders(system.any_path(name))
      else => file_details.make_symlink("job-1.saw", system.any_path(name))
    }

    expect_job_refused(one_sheet_list, 2, "{name} {left_over}")
  })
}

type SheetNumber = Int where 1 <= it <= 10_001

test "whatever remains of an old job is replaced, or its lowest later name is reported" (
  remaining: List<SheetNumber>,
) with scenarios {
  with_tool(() => {
    for number in remaining { write_file("job-{number}.saw", two_sides_file) }
    if remaining.filter(number => number > 2).min() is some(lowest) {
      expect_job_refused(two_sheet_list, 2, "job-{lowest}.saw {left_over}")
    } else {
      expect arrange_job(two_sheet_list).exit_code == 0
      expect all_files().values().sorted()
        == two_sheet_files().map(file => copy file.bytes).sorted()
    }
  })
}

test "names that aren't in the series are left alone" with scenarios {
  names = ["job-04.saw", "job-b-4.saw", "job-+4.saw", "job-4.SAW", "ajob-4.saw", "job-10002.saw"]
  with_tool(() => {
    for name in names { write_file(name, two_sides_file) }
    expect arrange_job(two_sheet_list).exit_code == 0
    for name in names { expect read_file(name) == two_sides_file }
  })
}

test "no sheet is saved over another through a link" with scenarios {
  (target, link) = each(("job-1.saw", "job-2.saw"), ("job-2.saw", "job-1.saw"))
  is_broken = each(true, false)
  with_tool(() => {
    if not is_broken { write_file(target, two_sides_file) }
    file_details.make_symlink(system.any_path(target), system.any_path(link))
    expect arrange_job(two_sheet_list)
      == refused(3, "job-2.saw: an earlier sheet was saved in the same file")
    expect read_file(target) == two_sheet_files()[0]
  })
}

test "names that were hard links to one file each get their own sheet" with scenarios {
  with_tool(() => {
    write_file("job-1.saw", two_sides_file)
    file_details.make_hard_link("job-1.saw", "job-2.saw")
    expect arrange_job(two_sheet_list).exit_code == 0
    for index, file in two_sheet_files() { expect read_file("job-{index + 1}.saw") == file }
  })
}

test "a sheet can be thrown away through a link to /dev/null" with scenarios {
  with_tool(() => {
    file_details.make_symlink("/dev/null", "job-1.saw")
    expect run_command("write - --out job-1.saw", input: two_sides_text)
      == CommandResult { stderr: two_sides_summary }
    expect arrange_job(two_sheet_list)
      == CommandResult { stdout: two_sheets, stderr: "2 sheets, 5 pieces.\n" }
    expect file_details.link_target("job-1.saw") == "/dev/null".bytes
    expect read_file("job-2.saw") == two_sheet_files()[1]
  })
}

test "if a later sheet fails its check, not even the first is saved" with scenarios {
  first = two_sheet_files()[0]
  with_tool(() => {
    Legacy.write_rows.answer_next(first)
    Legacy.write_rows.answer_next(small_file([]))
    expect_job_refused(
      two_sheet_list,
      4,
      "internal fault: the old writer's file doesn't read back as drawn",
    )
  })
}

test "if saving fails part way, the file is named and no layouts are printed" with scenarios {
  with_tool(() => {
    write_file("job-2.saw", two_sides_file)
    file_details.chmod("job-2.saw", 0o400)
    expect arrange_job(two_sheet_list)
      == refused(3, `job-2.saw: couldn't write the output: "job-2.saw": access is denied`)
    expect read_file("job-1.saw") == two_sheet_files()[0]
  })
}

test "whatever fails, each of a job's files is the old one or the whole new one" with scenarios {
  new_files = two_sheet_files()
  with_short_series(() => {
    write_file("job-1.saw", two_sides_file)
    write_file("job-2.saw", two_sides_file)
    outcome = simulate(() => arrange_job(two_sheet_list))
    is_printing_lost = outcome.stderr.contains("standard output")
    if outcome.exit_code == 3 and not is_printing_lost {
      expect outcome.stdout == "" and outcome.stderr.contains("job-")
    }

    is_finished = outcome.exit_code == 0 or outcome.stdout != "" or is_printing_lost
    for index, new_file in new_files {
      found = read_file("job-{index + 1}.saw")
      expect found == new_file or (found == two_sides_file and not is_finished)
    }
  })
}
