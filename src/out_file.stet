// The rules for `--out`: which names may be saved to, and how a saw file gets there.
import cli
import file_changes
import io
import system
import ./failure { Failure, lost_output }
import ./layout { max_pieces }
import ./writer

// A job's names are looked at as far as this number. Only a simulation passes a smaller one.
pub const last_sheet_number = max_pieces + 1

spec fn was_found(kind: system.FileKind) -> Bool {
  any io.stat(_) returned stat { stat is some(found) and found.kind == kind }
}

// Standard output is printed to, whatever it leads to.
fn is_device(path: Path) -> Bool {
  if path.display() is "/dev/stdout" | "/dev/fd/1" { return false }
  io.stat(path)?.kind == :char_device
}

// `io.save_or_print` refuses most devices, and even /dev/null through a link.
fn write_device(file: Str, path: Path) {
  device = file_changes.create(path, durable: false)
  device.add(file)
  device.close()
}

pub fn deliver(file: Str, out: Path?) {
  claim never uses files except [io.stat, write_device, io.save_or_print]
  claim never uses Stdout except [io.save_or_print]
  claim if succeeds { write_device(file) returned _ or io.save_or_print returned _ }
  claim if succeeds and out is none { io.printed() == file.bytes }

  // Only a character device is written in place, since a file would be emptied first.
  claim before write_device(_, path) { out == path and was_found(:char_device) }

  {
    if out is some(path) and is_device(path) {
      write_device(file, path)
    } else {
      io.save_or_print(out, add => add(file))
    }
  } catch e {
    fail lost_output(e)
  }
}

// Only a regular file is read, since a pipe or a terminal would wait for input.
fn may_replace(path: Path) -> Bool {
  found = io.stat(path) else return true
  if found.kind is :block_device { fail io.error(path, :not_file) }
  if found.kind is not :file { return found.kind is not :folder }

  var file = io.reader(path)
  if file.fill(writer.first_line.size + 1) == 0 { return true }
  rest = file.buffered().strip_prefix(writer.first_line) else return false
  rest.is_empty() or rest[0] is '\r' | '\n'
}

// It's empty, or its whole first line is a saw file's.
spec fn is_expendable(contents: [u8]) -> Bool {
  contents.is_empty()
    or contents == "PANELSAW 1".bytes
    or contents.starts_with("PANELSAW 1\r")
    or contents.starts_with("PANELSAW 1\n")
}

// This goes by what the file holds, because a pipe doesn't say where its layout came from.
pub fn refuse_to_replace(out: Path?) {
  claim never uses files except [files.read]
  claim if succeeds and out is some(target) { io.stat(target) returned _ }
  claim if was_found(:block_device) { fails Failure { trouble: :lost_output, .. } }

  // It stops at a folder or a file that's worth keeping, and otherwise only with exit code 3.
  claim every contents: List<u8> {
    if out is some(target) and io.holds(target.display(), contents) {
      is_precious = was_found(:folder) or (was_found(:file) and not is_expendable(contents))
      if succeeds {
        not is_precious
      } else {
        is_precious or fails Failure { trouble: :lost_output, .. }
      }
    }
  }

  target = out else return
  is_allowed = may_replace(target) catch e { fail lost_output(e) }
  if not is_allowed {
    fail Failure {
      trouble: :bad_input,
      message: "--out would replace a file that isn't a saw file",
    }
  }
}

// Only a number is added to what the user typed, so a link there is followed, as it is by `write`.
pub fn sheet_path(stem: cli.File, number: Int) -> Path {
  system.any_path("{stem.text()}-{number}.saw")
}

spec fn were_names_checked(stem: cli.File, sheet_count: Size) -> Bool {
  every index in 0..sheet_count { refuse_to_replace(sheet_path(stem, index + 1)) returned _ }
}

// Nothing was there, or nothing could be, as when the name is too long.
spec fn was_free(path: Path) -> Bool {
  io.exists(path) returned false
    or any io.exists(asked) failed e { asked == path and e.reason is :invalid }
}

spec fn were_later_names_free(stem: cli.File, sheet_count: Size, last_number: Size) -> Bool {
  every number in sheet_count + 1..=last_number { was_free(sheet_path(stem, number)) }
}

fn refuse_left_over(path: Path) {
  is_taken = io.exists(path) catch e {
    if e.reason is :invalid { return }  // More digits can make a name too long to exist.
    fail lost_output(e)
  }

  if is_taken {
    fail Failure {
      trouble: :bad_input,
      message: "{path.display()} is left from a longer job: remove it and any after it",
    }
  }
}

pub fn check_names(stem: cli.File, sheet_count: Size, last_number: Size) {
  claim if succeeds { were_names_checked(stem, sheet_count) }
  claim if succeeds { were_later_names_free(stem, sheet_count, last_number) }

  for index in 0..sheet_count {
    path = sheet_path(stem, index + 1)
    refuse_to_replace(path) catch e { fail e.naming(path) }
  }

  for number in sheet_count + 1..=last_number { refuse_left_over(sheet_path(stem, number)) }
}

// The device and inode of the regular file that a path leads to.
fn file_id(path: Path) -> (Int, Int)? {
  stat = io.stat(path) catch e { fail lost_output(e) }
  if stat is some(found) and found.kind is :file { (found.device, found.inode) } else { none }
}

// If links led two names to one file, a sheet would be cut twice and another not at all.
fn save_sheet(file: Str, path: Path, edit saved: Set<(Int, Int)>) {
  if file_id(path) is some(id) and saved.has(id) {
    fail Failure { trouble: :lost_output, message: "an earlier sheet was saved in the same file" }
  }

  deliver(file, path)
  if file_id(path) is some(id) { saved.add(id) }
}

pub fn save_sheets(files: [Text], stem: cli.File) {
  var saved = Set<(Int, Int)>()
  for index, file in files {
    path = sheet_path(stem, index + 1)
    save_sheet(file, path, edit saved) catch e { fail e.naming(path) }
  }
}
