// Makes a layout's saw program, and checks both writers through the old reader.
import ./cutting { Cutting }
import ./geometry { are_apart }
import ./layout { Layout, in_place_order }
import ./legacy { Legacy }
import ./obstacles { is_cuttable }
import ./planner
import ./sheet_end { kept_end }
import ./writer

pub data Program {
  file: Text,
  cutting: Cutting,      // What the old reader says that the file does.
  is_simple_rows: Bool,  // If so, the old writer gave the same file.
}

pub type Writer = old_writer | new_writer

// Only a bug in one of the writers or the reader can cause one of these.
pub type FailedCheck =
  | unreadable(Writer, legacy.BadSawFile)
  | impossible(Writer, cutting.Impossible)
  | not_as_drawn(Writer)
  | end_not_whole
  | writers_differ

// The whole sheet is cut up, into the drawn parts and no others.
pub spec fn is_as_drawn(cutting: Cutting, layout: Layout) -> Bool {
  cutting.sheet == layout.sheet
    and cutting.loose.is_empty()
    and is_permutation(cutting.parts, layout.parts)
}

fn read_back(file: Str, layout: Layout, author: Writer) -> Cutting {
  claim if succeeds { is_as_drawn(result, layout) }
  claim if succeeds {
    any Legacy.read(text) returned reading {
      text == file and result.follows(reading.sheet, reading.steps)
    }
  }

  reading = Legacy.read(file) catch e { fail FailedCheck.unreadable(author, e) }
  replayed = cutting.replay(reading) catch e { fail FailedCheck.impossible(author, e) }
  if replayed.sheet != layout.sheet
      or in_place_order(replayed.parts) != in_place_order(layout.parts) {
    fail FailedCheck.not_as_drawn(author)
  }

  replayed
}

pub fn make(layout: Layout) -> Program {
  claim if succeeds { is_as_drawn(result.cutting, layout) }
  claim if succeeds {
    any Legacy.read(text) returned reading {
      text == result.file and result.cutting.follows(reading.sheet, reading.steps)
    }
  }

  // The blade never touches anything that was drawn.
  claim if succeeds {
    every pass in result.cutting.passes {
      every part in layout.parts { are_apart(pass.cut.kerf, part.rect) }
    }
  }

  // A kept end reads back as one offcut, which the blade never touches.
  claim if succeeds and kept_end(layout) is some(end) {
    result.cutting.offcuts.has(end)
      and every pass in result.cutting.passes { are_apart(pass.cut.kerf, end) }
  }

  // The old writer is always asked, and any file that it gives is the one that's used.
  claim if succeeds { Legacy.write_rows(layout) called }
  claim if succeeds {
    every Legacy.write_rows(_) returned old_file { old_file == result.file }
  }

  // Only a layout that can't be cut is said to be obstructed, and by what was found in it.
  claim (fails planner.Obstructed) == not is_cuttable(layout)
  claim if fails planner.Obstructed(refusal) { refusal.obstacles == obstacles.find(layout) }

  file = writer.write(layout.sheet, planner.plan(layout))
  replayed = read_back(file, layout, :new_writer)
  if kept_end(layout) is some(end) and not replayed.offcuts.has(end) {
    fail FailedCheck.end_not_whole
  }

  old_file = Legacy.write_rows(layout) catch legacy.NotSimpleRows(_) {
    return Program { file, cutting: replayed, is_simple_rows: false }
  }

  _ = read_back(old_file, layout, :old_writer)
  if old_file != file { fail FailedCheck.writers_differ }
  Program { file, cutting: replayed, is_simple_rows: true }
}
