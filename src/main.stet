// panelsaw arrange LIST [--out STEM]
// panelsaw write LAYOUT [--out FILE]
// panelsaw read FILE
import cli
import io
import ./arranger
import ./cutting
import ./failure { Failure, lost_output }
import ./layout { CutList, Layout }
import ./input_file
import ./legacy { Legacy }
import ./obstacles { is_cuttable }
import ./out_file { check_names, deliver, refuse_to_replace, save_sheets, sheet_path }
import ./planner
import ./program { Program }
import ./report
import ./writer

// Writes and reads a panel saw's programs.
data Options { command: Command }

type Command =
  | arrange(list: cli.FileOrDash, Arrange)  // turn a cut list into a layout for each sheet
  | write(layout: cli.FileOrDash, Write)    // turn a drawn layout into a saw file
  | read(file: cli.FileOrDash)              // list a saw file's cuts, parts and offcuts

data Arrange {
  out: cli.File?,  // also save the saw files, as STEM-1.saw, STEM-2.saw and so on
}

data Write {
  out: cli.File?,  // save the saw file here, and don't print it
}

Options is cli.Cli { command as "COMMAND" }
Arrange is cli.Cli { out as "-o --out STEM" }
Write is cli.Cli { out as "-o --out FILE" }

spec fn was_checked(file: Str, drawn: Layout) -> Bool {
  any program.make(layout) returned made { layout == drawn and made.file == file }
}

// Nothing is saved or printed for the saw, unless it was read back as it was drawn or arranged.
claim before deliver(file, _) {
  (any read_layout(_) returned drawn { was_checked(file, drawn) })
    or any make_layouts(_) returned layouts {
      any arranged in layouts { was_checked(file, arranged) }
    }
}

claim before deliver(_, target) { refuse_to_replace(target) returned _ }
claim never uses files except [files.read, deliver]
claim never uses Stdout except [deliver, list_cuts, print_layouts, cli.read, cli.report]

fn read_input(file: cli.FileOrDash) -> Text {
  bytes = io.reader_or_stdin(file.path()).read_all() catch e {
    fail Failure { trouble: :bad_input, message: "{e}" }
  }

  bytes.into_text() else fail Failure { trouble: :bad_input, message: "{file.text()} isn't UTF-8" }
}

fn print(text: Str) {
  io.with_stdout(add => add(text)) catch e { fail lost_output(e) }
}

fn bad_text(file: cli.FileOrDash, e: input_file.BadText) -> Failure {
  place = if e.line_number is some(number) { "{file.text()}:{number}" } else { file.text() }
  Failure { trouble: :bad_input, message: "{place}: {e.mistake.message}" }
}

fn read_layout(file: cli.FileOrDash) -> Layout {
  // Nothing is changed between the drawing's text and the layout that's checked.
  claim if succeeds {
    any read_input(_) returned text {
      input_file.parse_layout(text) returns drawn and drawn == result
    }
  }

  input_file.parse_layout(read_input(file)) catch input_file.BadText(e) { fail bad_text(file, e) }
}

fn read_list(file: cli.FileOrDash) -> CutList {
  claim if succeeds {
    any read_input(_) returned text { input_file.parse_list(text) returns list and list == result }
  }

  input_file.parse_list(read_input(file)) catch input_file.BadText(e) { fail bad_text(file, e) }
}

fn make_program(layout: Layout) -> Program {
  // A refusal lists the obstacles that were found in this layout, and no others.
  claim (fails Failure { trouble: :obstructed, .. }) == not is_cuttable(layout)
  claim if not is_cuttable(layout) { io.print_error called }
  claim before io.print_error(text) {
    text == report.obstacle_list(obstacles.find(layout), layout.sheet).trim_end()
  }

  program.make(layout) catch e {
    match e {
      planner.Obstructed(obstructed) => {
        io.print_error(report.obstacle_list(obstructed.obstacles, layout.sheet).trim_end())
        fail Failure { trouble: :obstructed, message: "this layout can't be cut" }
      }
      program.FailedCheck(check) => fail Failure {
        trouble: :failed_check,
        message: "internal fault: {report.failed_check(check)}",
      }
    }
  }
}

fn write_program(input: cli.FileOrDash, out: cli.File?) {
  claim never uses Stdout except [deliver]
  claim never uses files except [read_layout, refuse_to_replace, deliver]
  claim before deliver(_, target) { refuse_to_replace(target) returned _ }
  claim before deliver(file, _) {
    any read_layout(_) returned drawn { was_checked(file, drawn) }
  }

  // It reads and writes where it was asked to, and hands the file over once.
  claim before read_layout(source) { source == input }
  claim before deliver(_, target) { target == out?.path() }
  claim deliver.calls.size <= 1

  // It has no reason of its own to withhold a file.
  claim if succeeds { deliver returned _ }
  claim if fails {
    read_layout failed _ or refuse_to_replace failed _ or program.make failed _ or deliver failed _
  }

  claim if fails Failure { trouble: :obstructed, .. } {
    any read_layout(_) returned drawn { not is_cuttable(drawn) }
  }

  layout = read_layout(input)
  refuse_to_replace(out?.path())
  made = make_program(layout)
  deliver(made.file, out?.path())
  io.print_error(report.summary(made))
}

fn make_layouts(list: CutList) -> List<Layout> {
  claim if succeeds { arranger.arrange(list) returned result }
  claim (fails Failure { trouble: :obstructed, .. }) == not arranger.misfits_of(list).is_empty()

  arranger.arrange(list) catch misfits {
    io.print_error(report.misfit_list(misfits.needs))
    fail Failure { trouble: :obstructed, message: "this list can't be arranged" }
  }
}

fn print_layouts(layouts: [Layout]) {
  claim if succeeds { io.printed() == report.arrangement(layouts).bytes }

  print(report.arrangement(layouts))
  io.print_error(report.arrangement_summary(layouts))
}

// Every name and every program is checked before the first file is changed.
fn save_programs(layouts: [Layout], stem: cli.File) {
  proved require every layout in layouts { is_cuttable(layout) }
  claim never fails Failure { trouble: :obstructed, .. }
  claim before deliver(_, _) { check_names(stem, layouts.size) returned _ }
  claim if succeeds { check_names(stem, layouts.size) returned _ }
  claim before program.make(_) { deliver never called }

  // Each sheet's program is saved under that sheet's number, and nowhere else.
  claim before deliver(file, target) {
    any index in 0..layouts.size {
      target == sheet_path(stem, index + 1) and was_checked(file, layouts[index])
    }
  }

  check_names(stem, layouts.size)
  var files = List<Text>()
  for index, layout in layouts {
    invariant files.size == index and every done, file in files { was_checked(file, layouts[done]) }

    files.push(make_program(layout).file)
  }

  save_sheets(files, stem)
}

fn arrange_list(input: cli.FileOrDash, out: cli.File?) {
  // What's printed and saved is the arrangement of the list that was read.
  claim before make_layouts(list) { read_list(input) returned list }
  claim before save_programs(layouts, stem) { out == stem and make_layouts returned layouts }
  claim before print_layouts(layouts) { make_layouts returned layouts }

  // It only prints once every file has been saved.
  claim before print_layouts(_) { out is none or save_programs returned _ }
  claim never uses Stdout except [save_programs, print_layouts]
  claim never uses files except [read_list, save_programs]

  // A refusal is passed on as one, and only a piece that doesn't fit causes one.
  claim if make_layouts failed _ or make_program failed Failure { trouble: :obstructed, .. } {
    fails Failure { trouble: :obstructed, .. }
  }

  claim if fails Failure { trouble: :obstructed, .. } {
    any read_list(_) returned list { not arranger.misfits_of(list).is_empty() }
  }

  layouts = make_layouts(read_list(input))
  if out is some(stem) { save_programs(layouts, stem) }
  print_layouts(layouts)
}

fn list_cuts(file: cli.FileOrDash) {
  claim never fails Failure { trouble: :obstructed, .. }

  reading = Legacy.read(read_input(file)) catch legacy.BadSawFile(e) {
    fail Failure { trouble: :bad_input, message: "{file.text()}:{e.line_number}: {e.reason}" }
  }

  replayed = cutting.replay(reading) catch e {
    fail Failure { trouble: :failed_check, message: "the old reader went wrong: {e.message}" }
  }

  print(report.program_listing(replayed))
}

fn run(command: Command) {
  // Asked to write, it does that once, and nothing else.
  claim if command is :write(layout, options) {
    list_cuts never called
      and arrange_list never called
      and deliver.calls.size <= 1
      and (fails or write_program(layout, options.out) returned _)
  }

  match command {
    :arrange(list, options) => arrange_list(list, options.out)
    :write(layout, options) => write_program(layout, options.out)
    :read(file) => list_cuts(file)
  }
}

fn main() -> u8 {
  // It only exits with 1 if the layout that it read can't be cut, or a listed piece doesn't fit.
  claim if result == 1 {
    (any read_layout(_) returned drawn { not is_cuttable(drawn) })
      or any read_list(_) returned list { not arranger.misfits_of(list).is_empty() }
  }

  // A refusal is never passed off as success, or as some other trouble.
  claim if make_program failed Failure { trouble: :obstructed, .. } { result == 1 }
  claim if make_layouts failed _ { result == 1 }

  // It only exits with 0 after doing what it was asked, once.
  claim run.calls.size <= 1
  claim before run(command) {
    any cli.read<Options>(_) returned asked { asked.command == command }
  }

  claim if result == 0 { run returned _ or cli.read<Options> failed _ }
  claim cli.report never called or run never called

  options = cli.read<Options>("panelsaw") catch e { return cli.report(e) }
  run(options.command) catch e { return e.report() }
  0
}
