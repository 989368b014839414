// Why a command stopped: its message and its exit code.
import io
import system

pub table Trouble | exit_code: u8 {
  obstructed      | 1
  bad_input       | 2
  lost_output     | 3
  failed_check    | 4
}

pub data Failure { trouble: Trouble, message: Text }

pub fn lost_output(reason: io.Error) -> Failure {
  Failure { trouble: :lost_output, message: "couldn't write the output: {reason}" }
}

// Even an I/O error needs this, since it may only name the far end of a link.
pub fn Failure.naming(self, path: Path) -> Failure {
  Failure { trouble: @trouble, message: "{path.display()}: {@message}" }
}

pub fn Failure.report(self) -> u8 {
  io.report(@trouble.exit_code, "panelsaw: {system.unquoted_line(@message)}")
}
