// panelsaw arrange LIST [--out STEM]
// panelsaw write LAYOUT [--out FILE]
// panelsaw read FILE
import cli
import file_changes
import io
import system
import ./arranger
import ./cutting
import ./layout { CutList, Layout, max_pieces }
import ./layout_file
import ./legacy { Legacy }
import ./obstacles { is_cuttable }
import ./planner
import ./program { Program }
import ./report
import ./writer

// Writes and reads a panel saw's programs.
data Options { command: Command }

type Command =
  | arrange(list: cli.FileOrDash, Arrange)  // turn a cut list into a layout for each sheet
  | write(layout: cli.FileOrDash, Write)    // turn a drawn layout into a saw file
  | read(file: cli.FileOrDash)              // list a saw file's cuts, parts and offcuts

data Arrange {
  out: cli.File?,  // also save the saw files, as STEM-1.saw, STEM-2.saw and so on
}

data Write {
  out: cli.File?,  // save the saw file here, and don't print it
}

Options is cli.Cli { command as "COMMAND" }
Arrange is cli.Cli { out as "-o --out STEM" }
Write is cli.Cli { out as "-o --out FILE" }

table Trouble  | exit_code: u8 {
  obstructed   | 1
  bad_input    | 2
  lost_output  | 3
  failed_check | 4
}

type Failure { trouble: Trouble, message: Text }

// A job's names are looked at as far as this number. Only a simulation passes a smaller one.
const last_sheet_number = max_pieces + 1

spec fn was_checked(file: Str, drawn: Layout) -> Bool {
  any program.make(layout) returned made { layout == drawn and made.file == file }
}

// Nothing is saved or printed for the saw, unless it was read back as it was drawn or arranged.
claim before deliver(file, _) {
  (any read_layout(_) returned drawn { was_checked(file, drawn) })
    or any make_layouts(_) returned layouts {
      any arranged in layouts { was_checked(file, arranged) }
    }
}

claim before deliver(_, target) { refuse_to_replace(target) returned _ }
claim before check_names(_, _, last_number) { last_number == 10_001 }
claim never uses files except [files.read, deliver]
claim never uses Stdout except [deliver, list_cuts, print_layouts, cli.read, cli.report]

fn read_input(file: cli.FileOrDash) -> Text {
  bytes = io.reader_or_stdin(file.path()).read_all() catch e {
    fail Failure { trouble: :bad_input, message: "{e}" }
  }

  bytes.into_text() else fail Failure { trouble: :bad_input, message: "{file.text()} isn't UTF-8" }
}

fn lost_output(reason: io.Error) -> Failure {
  Failure { trouble: :lost_output, message: "couldn't write the output: {reason}" }
}

fn print(text: Str) {
  io.with_stdout(add => add(text)) catch e { fail lost_output(e) }
}

fn bad_text(file: cli.FileOrDash, e: layout_file.BadLayout) -> Failure {
  place = if e.line_number is some(number) { "{file.text()}:{number}" } else { file.text() }
  Failure { trouble: :bad_input, message: "{place}: {e.mistake.message}" }
}

fn read_layout(file: cli.FileOrDash) -> Layout {
  // Nothing is changed between the drawing's text and the layout that's checked.
  claim if succeeds {
    any read_input(_) returned text { layout_file.parse(text) returns drawn and drawn == result }
  }

  layout_file.parse(read_input(file)) catch layout_file.BadLayout(e) { fail bad_text(file, e) }
}

fn read_list(file: cli.FileOrDash) -> CutList {
  claim if succeeds {
    any read_input(_) returned text { layout_file.parse_list(text) returns list and list == result }
  }

  layout_file.parse_list(read_input(file)) catch layout_file.BadLayout(e) { fail bad_text(file, e) }
}

fn make_program(layout: Layout) -> Program {
  // A refusal lists the obstacles that were found in this layout, and no others.
  claim (fails Failure { trouble: :obstructed, .. }) == not is_cuttable(layout)
  claim if not is_cuttable(layout) { io.print_error called }
  claim before io.print_error(text) {
    text == report.obstacle_list(obstacles.find(layout), layout.sheet).trim_end()
  }

  program.make(layout) catch e {
    match e {
      planner.Obstructed(obstructed) => {
        io.print_error(report.obstacle_list(obstructed.obstacles, layout.sheet).trim_end())
        fail Failure { trouble: :obstructed, message: "this layout can't be cut" }
      }
      program.FailedCheck(check) => fail Failure {
        trouble: :failed_check,
        message: "internal fault: {report.failed_check(check)}",
      }
    }
  }
}

spec fn was_found(kind: system.FileKind) -> Bool {
  any io.stat(_) returned stat { stat is some(found) and found.kind == kind }
}

// Standard output is printed to, whatever it leads to.
fn is_device(path: Path) -> Bool {
  if path.display() is "/dev/stdout" | "/dev/fd/1" { return false }
  io.stat(path)?.kind == :char_device
}

// `io.save_or_print` refuses most devices, and even /dev/null through a link.
fn write_device(file: Str, path: Path) {
  device = file_changes.create(path, durable: false)
  device.add(file)
  device.close()
}

fn deliver(file: Str, out: Path?) {
  claim never uses files except [io.stat, write_device, io.save_or_print]
  claim never uses Stdout except [io.save_or_print]
  claim if succeeds { write_device(file) returned _ or io.save_or_print returned _ }
  claim if succeeds and out is none { io.printed() == file.bytes }

  // Only a character device is written in place, since a file would be emptied first.
  claim before write_device(_, path) { out == path and was_found(:char_device) }

  {
    if out is some(path) and is_device(path) {
      write_device(file, path)
    } else {
      io.save_or_print(out, add => add(file))
    }
  } catch e {
    fail lost_output(e)
  }
}

// Only a regular file is read, since a pipe or a terminal would wait for input.
fn may_replace(path: Path) -> Bool {
  found = io.stat(path) else return true
  if found.kind is :block_device { fail io.error(path, :not_file) }
  if found.kind is not :file { return found.kind is not :folder }

  var file = io.reader(path)
  if file.fill(writer.first_line.size + 1) == 0 { return true }
  rest = file.buffered().strip_prefix(writer.first_line) else return false
  rest.is_empty() or rest[0] is '\r' | '\n'
}

// It's empty, or its whole first line is a saw file's.
spec fn is_expendable(contents: [u8]) -> Bool {
  contents.is_empty()
    or contents == "PANELSAW 1".bytes
    or contents.starts_with("PANELSAW 1\r")
    or contents.starts_with("PANELSAW 1\n")
}

// This goes by what the file holds, because a pipe doesn't say where its layout came from.
fn refuse_to_replace(out: Path?) {
  claim never uses files except [files.read]
  claim if succeeds and out is some(target) { io.stat(target) returned _ }
  claim if was_found(:block_device) { fails Failure { trouble: :lost_output, .. } }

  // It stops at a folder or a file that's worth keeping, and otherwise only with exit code 3.
  claim every contents: List<u8> {
    if out is some(target) and io.holds(target.display(), contents) {
      is_precious = was_found(:folder) or (was_found(:file) and not is_expendable(contents))
      if succeeds {
        not is_precious
      } else {
        is_precious or fails Failure { trouble: :lost_output, .. }
      }
    }
  }

  target = out else return
  is_allowed = may_replace(target) catch e { fail lost_output(e) }
  if not is_allowed {
    fail Failure {
      trouble: :bad_input,
      message: "--out would replace a file that isn't a saw file",
    }
  }
}

fn write_program(input: cli.FileOrDash, out: cli.File?) {
  claim never uses Stdout except [deliver]
  claim never uses files except [read_layout, refuse_to_replace, deliver]
  claim before deliver(_, target) { refuse_to_replace(target) returned _ }
  claim before deliver(file, _) {
    any read_layout(_) returned drawn { was_checked(file, drawn) }
  }

  // It reads and writes where it was asked to, and hands the file over once.
  claim before read_layout(source) { source == input }
  claim before deliver(_, target) { target == out?.path() }
  claim deliver.calls.size <= 1

  // It has no reason of its own to withhold a file.
  claim if succeeds { deliver returned _ }
  claim if fails {
    read_layout failed _ or refuse_to_replace failed _ or program.make failed _ or deliver failed _
  }

  claim if fails Failure { trouble: :obstructed, .. } {
    any read_layout(_) returned drawn { not is_cuttable(drawn) }
  }

  layout = read_layout(input)
  refuse_to_replace(out?.path())
  made = make_program(layout)
  deliver(made.file, out?.path())
  io.print_error(report.summary(made))
}

fn make_layouts(list: CutList) -> List<Layout> {
  claim if succeeds { arranger.arrange(list) returned result }
  claim (fails Failure { trouble: :obstructed, .. }) == not arranger.misfits_of(list).is_empty()

  arranger.arrange(list) catch misfits {
    io.print_error(report.misfit_list(misfits.needs))
    fail Failure { trouble: :obstructed, message: "this list can't be arranged" }
  }
}

fn print_layouts(layouts: [Layout]) {
  claim if succeeds { io.printed() == report.arrangement(layouts).bytes }

  print(report.arrangement(layouts))
  io.print_error(report.arrangement_summary(layouts))
}

// Only a number is added to what the user typed, so a link there is followed, as it is by `write`.
fn sheet_path(stem: cli.File, number: Int) -> Path { system.any_path("{stem.text()}-{number}.saw") }

// Even an I/O error needs this, since it may only name the far end of a link.
fn Failure.naming(self, path: Path) -> Failure {
  Failure { trouble: @trouble, message: "{path.display()}: {@message}" }
}

spec fn were_names_checked(stem: cli.File, sheet_count: Size) -> Bool {
  every index in 0..sheet_count { refuse_to_replace(sheet_path(stem, index + 1)) returned _ }
}

// Nothing was there, or nothing could be, as when the name is too long.
spec fn was_free(path: Path) -> Bool {
  io.exists(path) returned false
    or any io.exists(asked) failed e { asked == path and e.reason is :invalid }
}

spec fn were_later_names_free(stem: cli.File, sheet_count: Size, last_number: Size) -> Bool {
  every number in sheet_count + 1..=last_number { was_free(sheet_path(stem, number)) }
}

fn refuse_left_over(path: Path) {
  is_taken = io.exists(path) catch e {
    if e.reason is :invalid { return }  // More digits can make a name too long to exist.
    fail lost_output(e)
  }

  if is_taken {
    fail Failure {
      trouble: :bad_input,
      message: "{path.display()} is left from a longer job: remove it and any after it",
    }
  }
}

fn check_names(stem: cli.File, sheet_count: Size, last_number: Size) {
  claim if succeeds { were_names_checked(stem, sheet_count) }
  claim if succeeds { were_later_names_free(stem, sheet_count, last_number) }

  for index in 0..sheet_count {
    path = sheet_path(stem, index + 1)
    refuse_to_replace(path) catch e { fail e.naming(path) }
  }

  for number in sheet_count + 1..=last_number { refuse_left_over(sheet_path(stem, number)) }
}

// The device and inode of the regular file that a path leads to.
fn file_id(path: Path) -> (Int, Int)? {
  stat = io.stat(path) catch e { fail lost_output(e) }
  if stat is some(found) and found.kind is :file { (found.device, found.inode) } else { none }
}

// If links led two names to one file, a sheet would be cut twice and another not at all.
fn save_sheet(file: Str, path: Path, edit saved: Set<(Int, Int)>) {
  if file_id(path) is some(id) and saved.has(id) {
    fail Failure { trouble: :lost_output, message: "an earlier sheet was saved in the same file" }
  }

  deliver(file, path)
  if file_id(path) is some(id) { saved.add(id) }
}

// Every name and every program is checked before the first file is changed.
fn save_programs(layouts: [Layout], stem: cli.File, last_number: Size) {
  proved require every layout in layouts { is_cuttable(layout) }
  claim never fails Failure { trouble: :obstructed, .. }
  claim before deliver(_, _) { check_names(stem, layouts.size, last_number) returned _ }
  claim if succeeds { check_names(stem, layouts.size, last_number) returned _ }
  claim before program.make(_) { deliver never called }

  // Each sheet's program is saved under that sheet's number, and nowhere else.
  claim before deliver(file, target) {
    any index in 0..layouts.size {
      target == sheet_path(stem, index + 1) and was_checked(file, layouts[index])
    }
  }

  check_names(stem, layouts.size, last_number)
  var files = List<Text>()
  for index, layout in layouts {
    invariant files.size == index and every done, file in files { was_checked(file, layouts[done]) }

    files.push(make_program(layout).file)
  }

  var saved = Set<(Int, Int)>()
  for index, file in files {
    path = sheet_path(stem, index + 1)
    save_sheet(file, path, edit saved) catch e { fail e.naming(path) }
  }
}

fn arrange_list(input: cli.FileOrDash, out: cli.File?, last_number: Size) {
  // What's printed and saved is the arrangement of the list that was read.
  claim before make_layouts(list) { read_list(input) returned list }
  claim before save_programs(layouts, stem) { out == stem and make_layouts returned layouts }
  claim before print_layouts(layouts) { make_layouts returned layouts }

  // It only prints once every file has been saved.
  claim before print_layouts(_) { out is none or save_programs returned _ }
  claim never uses Stdout except [save_programs, print_layouts]
  claim never uses files except [read_list, save_programs]

  // A refusal is passed on as one, and only a piece that doesn't fit causes one.
  claim if make_layouts failed _ or make_program failed Failure { trouble: :obstructed, .. } {
    fails Failure { trouble: :obstructed, .. }
  }

  claim if fails Failure { trouble: :obstructed, .. } {
    any read_list(_) returned list { not arranger.misfits_of(list).is_empty() }
  }

  layouts = make_layouts(read_list(input))
  if out is some(stem) { save_programs(layouts, stem, last_number) }
  print_layouts(layouts)
}

fn list_cuts(file: cli.FileOrDash) {
  claim never fails Failure { trouble: :obstructed, .. }

  reading = Legacy.read(read_input(file)) catch legacy.BadSawFile(e) {
    fail Failure { trouble: :bad_input, message: "{file.text()}:{e.line_number}: {e.reason}" }
  }

  replayed = cutting.replay(reading) catch e {
    fail Failure { trouble: :failed_check, message: "the old reader went wrong: {e.message}" }
  }

  print(report.cut_list(replayed))
}

fn run(command: Command, last_number: Size = last_sheet_number) {
  // Asked to write, it does that once, and nothing else.
  claim if command is :write(layout, options) {
    list_cuts never called
      and arrange_list never called
      and deliver.calls.size <= 1
      and (fails or write_program(layout, options.out) returned _)
  }

  match command {
    :arrange(list, options) => arrange_list(list, options.out, last_number)
    :write(layout, options) => write_program(layout, options.out)
    :read(file) => list_cuts(file)
  }
}

fn Failure.report(self) -> u8 {
  io.report(@trouble.exit_code, "panelsaw: {system.unquoted_line(@message)}")
}

fn main() -> u8 {
  // It only exits with 1 if the layout that it read can't be cut, or a listed piece doesn't fit.
  claim if result == 1 {
    (any read_layout(_) returned drawn { not is_cuttable(drawn) })
      or any read_list(_) returned list { not arranger.misfits_of(list).is_empty() }
  }

  // A refusal is never passed off as success, or as some other trouble.
  claim if make_program failed Failure { trouble: :obstructed, .. } { result == 1 }
  claim if make_layouts failed _ { result == 1 }

  // It only exits with 0 after doing what it was asked, once.
  claim run.calls.size <= 1
  claim before run(command) {
    any cli.read<Options>(_) returned asked { asked.command == command }
  }

  claim if result == 0 { run returned _ or cli.read<Options> failed _ }
  claim cli.report never called or run never called

  options = cli.read<Options>("panelsaw") catch e { return cli.report(e) }
  run(options.command) catch e { return e.report() }
  0
}
