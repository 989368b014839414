// The rules for `--out`: which names may be saved to, and how a saw file gets there.
import cli
import file_changes
import io
import system
import ./failure { Failure, lost_output }
import ./layout { max_pieces }
import ./writer

type Treatment =
  | create  // A new file is saved, whole or not at all.
  | replace_if_expendable  // Only an empty file or an earlier saw file gives way to the new one.
  | stream  // It's written in order, and isn't read, which would wait for input.
  | write_in_place  // It's like a stream, but needs `write_device`.
  | refuse_as_precious  // It gets exit code 2, as a file that's worth keeping does.
  | refuse_as_unwritable  // A saw file would ruin a disk, so it gets a failed write's exit code, 3.

// What's done with each kind of file. A link counts as what it leads to, which may be nothing.
table treatment_of(kind: system.FileKind?) -> Treatment {
  none                          => :create
  some(:file)                   => :replace_if_expendable
  some(:folder)                 => :refuse_as_precious
  some(:block_device)           => :refuse_as_unwritable
  some(:char_device)            => :write_in_place
  some(:pipe) or some(:socket)  => :stream
  some(:link) or some(:unknown) => :stream
}

fn treatment_at(path: Path) -> Treatment { treatment_of(io.stat(path)?.kind) }

fn is_empty_or_saw_file(path: Path) -> Bool {
  var file = io.reader(path)
  if file.fill(writer.first_line.size + 1) == 0 { return true }
  rest = file.buffered().strip_prefix(writer.first_line) else return false
  rest.is_empty() or rest[0] is '\r' | '\n'
}

fn not_a_saw_file() -> Failure {
  Failure { trouble: :bad_input, message: "--out would replace a file that isn't a saw file" }
}

spec fn was_found(kind: system.FileKind) -> Bool {
  any io.stat(_) returned stat { stat is some(found) and found.kind == kind }
}

// It's empty, or its whole first line is a saw file's.
spec fn is_expendable(contents: [u8]) -> Bool {
  contents.is_empty()
    or contents == "PANELSAW 1".bytes
    or contents.starts_with("PANELSAW 1\r")
    or contents.starts_with("PANELSAW 1\n")
}

// This goes by what the file holds, because a pipe doesn't say where its layout came from.
pub fn refuse_to_replace(out: Path?) {
  claim never uses files except [files.read]
  claim if succeeds and out is some(target) { io.stat(target) returned _ }
  claim if was_found(:block_device) { fails Failure { trouble: :lost_output, .. } }

  // It stops at a folder or a file that's worth keeping, and otherwise only with exit code 3.
  claim every contents: List<u8> {
    if out is some(target) and io.holds(target.display(), contents) {
      is_precious = was_found(:folder) or (was_found(:file) and not is_expendable(contents))
      if succeeds {
        not is_precious
      } else {
        is_precious or fails Failure { trouble: :lost_output, .. }
      }
    }
  }

  target = out else return
  treatment = treatment_at(target) catch e { fail lost_output(e) }
  match treatment {
    :create | :stream | :write_in_place => {}
    :replace_if_expendable => {
      may_replace = is_empty_or_saw_file(target) catch e { fail lost_output(e) }
      if not may_replace { fail not_a_saw_file() }
    }
    :refuse_as_precious => fail not_a_saw_file()
    :refuse_as_unwritable => fail lost_output(io.error(target, :not_file))
  }
}

// These names are printed to, even if they lead to a device. `write_device` would open them afresh,
// and so report a closed standard output as "access is denied".
fn is_standard_output(path: Path) -> Bool { path.display() is "/dev/stdout" | "/dev/fd/1" }

// `io.save_or_print` refuses most devices, and even /dev/null through a link.
fn write_device(file: Str, path: Path) {
  device = file_changes.create(path, durable: false)
  device.add(file)
  device.close()
}

// Saves the saw file, or prints it if there's no `--out`.
pub fn deliver(file: Str, out: Path?) {
  claim never uses files except [io.stat, write_device, io.save_or_print]
  claim never uses Stdout except [io.save_or_print]
  claim if succeeds { write_device(file) returned _ or io.save_or_print returned _ }
  claim if succeeds and out is none { io.printed() == file.bytes }

  // Only a character device is written in place, since a file would be emptied first.
  claim before write_device(_, path) { out == path and was_found(:char_device) }

  {
    if out is some(path)
        and not is_standard_output(path)
        and treatment_at(path) is :write_in_place {
      write_device(file, path)
    } else {
      io.save_or_print(out, add => add(file))
    }
  } catch e {
    fail lost_output(e)
  }
}

// A job's names are looked at as far as this number, which is one past the longest job's last.
const last_sheet_number = max_pieces + 1

// Only a number is added to what the user typed, so a link there is followed, as it is by `write`.
pub fn sheet_path(stem: cli.File, number: Int) -> Path {
  system.any_path("{stem.text()}-{number}.saw")
}

spec fn were_names_checked(stem: cli.File, sheet_count: Size) -> Bool {
  every index in 0..sheet_count { refuse_to_replace(sheet_path(stem, index + 1)) returned _ }
}

// Nothing was there, or nothing could be, as when the name is too long.
spec fn was_free(path: Path) -> Bool {
  io.exists(path) returned false
    or any io.exists(asked) failed e { asked == path and e.reason is :invalid }
}

// The number is spelt out, so that a change to `last_sheet_number` can't change the claim too.
spec fn were_later_names_free(stem: cli.File, sheet_count: Size) -> Bool {
  every number in sheet_count + 1..=10_001 { was_free(sheet_path(stem, number)) }
}

fn refuse_left_over(path: Path) {
  is_taken = io.exists(path) catch e {
    if e.reason is :invalid { return }  // More digits can make a name too long to exist.
    fail lost_output(e)
  }

  if is_taken {
    fail Failure {
      trouble: :bad_input,
      message: "{path.display()} is left from a longer job: remove it and any after it",
    }
  }
}

pub fn check_names(stem: cli.File, sheet_count: Size) {
  claim if succeeds { were_names_checked(stem, sheet_count) }
  claim if succeeds { were_later_names_free(stem, sheet_count) }

  for index in 0..sheet_count {
    path = sheet_path(stem, index + 1)
    refuse_to_replace(path) catch e { fail e.naming(path) }
  }

  for number in sheet_count + 1..=last_sheet_number { refuse_left_over(sheet_path(stem, number)) }
}

// The device and inode of the file that a save at this path would replace, if there is one.
fn replaceable_file_id(path: Path) -> (Int, Int)? {
  stat = io.stat(path) catch e { fail lost_output(e) }
  found = try stat
  if treatment_of(found.kind) is :replace_if_expendable {
    (found.device, found.inode)
  } else {
    none
  }
}

// If links led two names to one file, a sheet would be cut twice and another not at all.
fn save_sheet(file: Str, path: Path, edit saved: Set<(Int, Int)>) {
  if replaceable_file_id(path) is some(id) and saved.has(id) {
    fail Failure { trouble: :lost_output, message: "an earlier sheet was saved in the same file" }
  }

  deliver(file, path)
  if replaceable_file_id(path) is some(id) { saved.add(id) }
}

pub fn save_sheets(files: [Text], stem: cli.File) {
  var saved = Set<(Int, Int)>()
  for index, file in files {
    path = sheet_path(stem, index + 1)
    save_sheet(file, path, edit saved) catch e { fail e.naming(path) }
  }
}
