// What the tests in end_to_end/ share. They run the real main, and the real C code, on a simulated
// machine.
import system
import server/scenarios { CommandResult, main_host, run_command }

pub fn with_tool(scene: fn()) { scenarios.run(main, autostart: false, scene) }

// A simulation only puts faults in the first 10,000 calls, which main would spend on later names.
// This answers for those past job-4.saw without asking the disk, so that faults reach every save.
data ShortSeries {}

ShortSeries is Fs {
  fn stat_path(self, at: system.At) -> Fs.stat_path {
    :path(path) = at else return Fs.stat_path(at)
    digits = path.display().trim_prefix("job-").trim_suffix(".saw")
    if digits.to_int() is some(number) and number > 4 { return :failed(:missing) }
    Fs.stat_path(at)
  }

  forward begin, read, write, list, list_with_stat, prefetch, mkdir, mkdir_above, rename, remove
}

pub fn with_short_series(scene: fn()) {
  scenarios.run(() => with Fs = ShortSeries {} { main() }, autostart: false, scene)
}

pub fn refused(exit_code: u8, message: Str) -> CommandResult {
  CommandResult { exit_code, stderr: "panelsaw: {message}\n" }
}

pub const not_a_saw_file = "--out would replace a file that isn't a saw file"

pub const bad_measurement =
  "a measurement is written like 1200 or 3.2, from 0 to 99999.9 mm, in steps of 0.1"

pub const two_sides_summary = """
  2 parts, 7 offcuts, 8 cuts. Read back as drawn, and the same as the old writer's.
  Parts      806,400.00 mm²
  Offcuts  2,133,984.00 mm²
  Sawdust     36,416.00 mm²
  Sheet    2,976,800.00 mm²

  """

pub const spreadsheet = "label,length,width\nShelf,600,300\n"
pub const plywood = "sheet 2440 1220 x\nblade 3.2\ntrim 10\n"
pub const plain_board = "sheet 2440 1220 none\nblade 3.2\ntrim 10\n"
pub const oversized = "{plywood}need 1 2420 1200 x Whole\nneed 2 1200.1 600 y Top\n"
pub const one_sheet_list = "sheet 1000 600 x\nblade 3\ntrim 0\nneed 1 600 90 x Rail\n"

pub fn sheets_in(printed: Str) -> List<Str> {
  if printed.is_empty() { [] } else { printed.split_text("\n\n").list() }
}

pub fn arrange_job(list: Str) -> CommandResult { run_command("arrange - --out job", input: list) }

pub fn all_files() -> Map<Text, List<u8>> { main_host().edit_disk(disk => copy disk.files) }

pub fn expect_job_refused(list: Str, exit_code: u8, message: Str) {
  before = all_files()
  expect arrange_job(list) == refused(exit_code, message)
  expect all_files() == before
}
