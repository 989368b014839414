// panelsaw read FILE
import cli
import io
import system
import ./cutting
import ./legacy { Legacy }
import ./report

// Writes and reads a panel saw's programs.
data Options { command: Command }

type Command =
  | read(file: cli.FileOrDash)  // list a saw file's cuts, parts and offcuts

Options is cli.Cli { command as "COMMAND" }

table Trouble  | exit_code: u8 {
  bad_input    | 2
  lost_output  | 3
  failed_check | 4
}

type Failure { trouble: Trouble, message: Text }

fn read_input(file: cli.FileOrDash) -> Text {
  bytes = io.reader_or_stdin(file.path()).read_all() catch e {
    fail Failure { trouble: :bad_input, message: "{e}" }
  }

  bytes.into_text() else fail Failure { trouble: :bad_input, message: "{file.text()} isn't UTF-8" }
}

fn write_output(text: Str) {
  io.with_stdout(add => add(text)) catch e {
    fail Failure { trouble: :lost_output, message: "couldn't write the output: {e}" }
  }
}

fn list_cuts(file: cli.FileOrDash) {
  reading = Legacy.read(read_input(file)) catch legacy.BadSawFile(e) {
    fail Failure { trouble: :bad_input, message: "{file.text()}:{e.line_number}: {e.reason}" }
  }

  replayed = cutting.replay(reading) catch e {
    fail Failure { trouble: :failed_check, message: "the old reader went wrong: {e.message}" }
  }

  write_output(report.cut_list(replayed))
}

fn run(command: Command) {
  match command {
    :read(file) => list_cuts(file)
  }
}

fn main() -> u8 {
  options = cli.read<Options>("panelsaw") catch e { return cli.report(e) }
  run(options.command) catch e {
    return io.report(e.trouble.exit_code, "panelsaw: {system.unquoted_line(e.message)}")
  }

  0
}
