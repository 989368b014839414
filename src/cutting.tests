import ./legacy { Legacy, Step }
import ./samples { crosscut, part, rect, rip, small_sheet, two_sides, two_sides_file }

fn replay_small(take steps: List<Step>) -> Cutting {
  replay(Reading { sheet: small_sheet(), steps })
}

test "the old writer's file replays to its parts, and the areas add up" {
  cutting = replay(Legacy.read(two_sides_file))
  expect cutting.parts == two_sides().parts
  expect cutting.passes[5].piece == rect(100, 100, 24200, 5600)

  // Two long trims, two short ones, a rip and three crosscuts.
  sawdust = 32 * (2 * 24400 + 2 * 12000 + 24200 + 3 * 5600)
  parts = 2 * 7200 * 5600
  expect cutting.areas() == Areas { parts, sawdust, offcuts: 24400 * 12200 - parts - sawdust }
}

test "a cut that no saw could make is refused" {
  cut = each(
    rip(rect(0, 10, 99, 3)),        // It stops short.
    rip(rect(0, 10, 100, 4)),       // It's wider than the blade.
    rip(rect(0, 10, 100, 2)),       // It's narrower than the blade, and isn't at an edge.
    rip(rect(0, 78, 100, 3)),       // It makes sawdust of wood that isn't there.
    crosscut(rect(0, 10, 100, 3)),  // It runs the wrong way.
  )
  expect replay_small([cut]) fails Impossible.cut
}

test "a cut can't cross two pieces, or a part" {
  first = rip(rect(0, 10, 100, 3))
  expect replay_small([first, crosscut(rect(50, 0, 3, 80))]) fails Impossible.cut
  expect replay_small([
    first,
    :part(part("a", rect(0, 0, 100, 10))),
    crosscut(rect(50, 0, 3, 10)),
  ]) fails Impossible.cut
}

test "a piece is taken once, and only after it's free" {
  whole = rect(0, 0, 100, 80)
  expect replay_small([:part(part("a", rect(0, 0, 10, 10)))]) fails Impossible.piece_not_free
  expect replay_small([:part(part("a", whole)), :offcut(whole)]) fails Impossible.piece_not_free
}

test "no wood goes missing" {
  expect replay_small([
    rip(rect(0, 10, 100, 3)),
    :offcut(rect(0, 0, 100, 10)),
  ]) fails Impossible.piece_left_over
}

type RecordKind = strip | part | waste
type SmallSize = Int where 1 <= it <= 80
type SmallLevel = Int where 1 <= it <= 4
type SmallTrim = Int where 0 <= it <= 8

test "any file that the old reader accepts can be sawn" (
  records: List<(SmallLevel, RecordKind, SmallSize)>,
  trim: SmallTrim,
) {
  var lines = List<Text>()
  for (level, kind, size) in records {
    label = if kind is :part { " P a" } else { "" }
    lines.push("{level} {kind.name.upper_ascii()} {size.zero_pad(6)}{label}")
    reading = Legacy.read(samples.small_file(lines.map(line => line[..]), trim)) catch _ {
      _ = lines.pop()  // That record doesn't fit, so go on without it.
      continue
    }

    expect replay(reading) succeeds
  }
}
