import ./legacy

test failed_check {
  :unreadable(:old_writer, legacy.BadSawFile { line_number: 5, reason: "expected a size" }) =>
    "the old writer's file can't be read at line 5: expected a size"
  :impossible(:new_writer, :piece_left_over) =>
    "the new writer's file can't be sawn: a piece is neither a part nor an offcut"
  :not_as_drawn(:new_writer)                 => "the new writer's file doesn't read back as drawn"
  :writers_differ                            => "the new writer's file isn't the same as the old writer's"
}
