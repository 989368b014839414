// Finds the parts that stop a layout from being cut.
part proofs/obstacles

import ./bands { high_edge, hits_a_part, is_among, is_inseparable, low_edge }
import ./geometry { Axis, Extent }
import ./layout { Layout, Part, Sheet }

pub type Obstacle =
  | outside(Part)        // It reaches into the trim, or off the sheet.
  | against_grain(Part)  // Its grain is drawn across the sheet's.
  | knot(List<Part>)     // No edge-to-edge cut can separate these parts.

// Some cut has to be the first to go between these parts, and any such cut spoils one of them.
pub spec fn is_knot(parts: [Part], blade: Int) -> Bool {
  parts.size >= 2 and is_inseparable(parts, :x, blade) and is_inseparable(parts, :y, blade)
}

spec fn is_knot_among(knot: [Part], parts: [Part], blade: Int) -> Bool {
  is_knot(knot, blade) and is_among(knot, parts)
}

pub spec fn has_knot(parts: [Part], blade: Int) -> Bool {
  any knot: List<Part> { is_knot_among(knot, parts, blade) }
}

spec fn is_outside(part: Part, sheet: Sheet) -> Bool {
  min(part.rect.x.start, part.rect.y.start) < sheet.trim
    or part.rect.x.start + part.rect.x.size > sheet.length - sheet.trim
    or part.rect.y.start + part.rect.y.size > sheet.width - sheet.trim
}

spec fn is_against_grain(part: Part, sheet: Sheet) -> Bool {
  (part.grain == :x and sheet.grain == :y) or (part.grain == :y and sheet.grain == :x)
}

pub spec fn suits(part: Part, sheet: Sheet) -> Bool {
  not is_outside(part, sheet) and not is_against_grain(part, sheet)
}

spec fn parts_below(parts: [Part], axis: Axis, at: Int) -> [Part] {
  parts.filter(part => high_edge(part, axis) <= at)
}

spec fn parts_above(parts: [Part], axis: Axis, at: Int) -> [Part] {
  parts.filter(part => at <= low_edge(part, axis))
}

// Some order of edge-to-edge cuts leaves each part on a piece of its own, and touches none of them.
// This is the saw's side of the rule, so it mentions neither bands nor knots.
spec fn can_be_cut_apart(parts: [Part], blade: Int) -> Bool {
  decreases (parts.size, 1)

  parts.size < 2 or any axis: Axis {
    any at: Int { is_good_first_cut(parts, axis, at, blade) }
  }
}

spec fn is_good_first_cut(parts: [Part], axis: Axis, at: Int, blade: Int) -> Bool {
  decreases (parts.size, 0)

  low = parts_below(parts, axis, at)
  high = parts_above(parts, axis, at + blade)
  not hits_a_part(parts, axis, at, blade)
    and low.size < parts.size
    and high.size < parts.size
    and can_be_cut_apart(low, blade)
    and can_be_cut_apart(high, blade)
}

pub spec fn is_cuttable(layout: Layout) -> Bool {
  can_be_cut_apart(layout.parts, layout.sheet.blade)
    and every part in layout.parts { suits(part, layout.sheet) }
}

// These parts can't be cut apart, and could be if any one of them were taken away.
spec fn are_all_in_the_way(parts: [Part], blade: Int) -> Bool {
  not can_be_cut_apart(parts, blade)
    and every index in 0..parts.size { can_be_cut_apart(parts.without(index), blade) }
}

spec fn is_real(obstacle: Obstacle, layout: Layout) -> Bool {
  match obstacle {
    :outside(part) => layout.parts.has(part) and is_outside(part, layout.sheet)
    :against_grain(part) => layout.parts.has(part) and is_against_grain(part, layout.sheet)
    :knot(parts) => is_knot_among(parts, layout.parts, layout.sheet.blade)
      and are_all_in_the_way(parts, layout.sheet.blade)
  }
}

// If the part is outside the trim or against the grain, one of the obstacles says so.
spec fn is_named_if_unsuited(part: Part, sheet: Sheet, obstacles: [Obstacle]) -> Bool {
  (not is_outside(part, sheet) or obstacles.has(:outside(part)))
    and (not is_against_grain(part, sheet) or obstacles.has(:against_grain(part)))
}

pub fn find(layout: Layout) -> List<Obstacle> {
  claim terminates

  // There's an obstacle just if the layout can't be cut.
  claim result.is_empty() == is_cuttable(layout)

  // No part is blamed without cause, and none that's outside or against the grain is missed.
  claim every obstacle in result { is_real(obstacle, layout) }
  claim every part in layout.parts { is_named_if_unsuited(part, layout.sheet, result) }

  sheet = layout.sheet
  var obstacles = List<Obstacle>()
  for index, part in layout.parts {
    invariant obstacles.is_empty() == every done in layout.parts[..index] { suits(done, sheet) }
    invariant every done in layout.parts[..index] { is_named_if_unsuited(done, sheet, obstacles) }

    if not sheet.usable().contains(part.rect) { obstacles.push(:outside(part)) }
    if sheet.crosses(part.grain) { obstacles.push(:against_grain(part)) }
  }

  for knot in find_knots(layout.parts, sheet.blade) {
    obstacles.push(:knot(narrow(knot, sheet.blade)))
  }

  proof knots_decide(layout.parts, sheet.blade)
  obstacles
}

// The most groups that cutting up this one can lead to, counting itself.
spec fn most_groups(group: List<Part>) -> Int { max(2 * group.size - 1, 1) }

// Makes every cut that it can, and returns the groups that are left. It never has to undo a cut,
// because any cuts that would have separated a group still separate each side of it.
fn find_knots(parts: [Part], blade: Extent) -> List<List<Part>> {
  claim every knot in result { is_knot_among(knot, parts, blade) }
  claim if result.is_empty() { not has_knot(parts, blade) }

  var knots = List<List<Part>>(), groups: List<List<Part>> = [copy parts]
  while groups.pop() is some(group) {
    decreases groups.sum(most_groups)
    invariant every waiting in groups { is_among(waiting, parts) }
    invariant every knot in knots { is_knot_among(knot, parts, blade) }
    invariant if has_knot(parts, blade) and knots.is_empty() {
      any waiting in groups { has_knot(waiting, blade) }
    }

    proof knot_takes_two(group, blade)
    if group.size < 2 { continue }

    var separated = bands.split(group, :y, blade)
    proof bands.lone_band_is_inseparable(separated, group, :y, blade)
    if separated.size == 1 {
      separated = bands.split(group, :x, blade)
      proof bands.lone_band_is_inseparable(separated, group, :x, blade)
    }

    prove if has_knot(group, blade) {
      any band in separated { has_knot(band.parts, blade) }
    }

    if separated.size == 1 {
      knots.push(group)
    } else {
      smaller = separated.map(band => band.parts).reversed()  // The lowest is popped first.
      proof bands.sizes_add_up(separated)
      proof splitting_is_progress(group, separated)
      prove smaller.sum(most_groups) < most_groups(group)
      groups.append(smaller)
    }
  }

  knots
}

// Taking away any one of the first `count` suspects would leave no knot.
spec fn are_needed(suspects: [Part], count: Int, blade: Int) -> Bool {
  every index in 0..min(count, suspects.size) { not has_knot(suspects.without(index), blade) }
}

// One misplaced part can lock up a whole sheet. This leaves out the bystanders, until what's left
// could be cut if any one of its parts were taken away. It tries long runs of them first.
fn narrow(group: [Part], blade: Extent) -> List<Part> {
  proved require is_knot(group, blade)
  claim is_knot_among(result, group, blade)
  claim are_all_in_the_way(result, blade)

  var knot = copy group, suspects = copy group, run = group.size
  while run > 1 {
    invariant is_among(suspects, group) and is_knot_among(knot, group, blade)

    // The last round tries each suspect alone, so all that it leaves are needed.
    invariant run > 1 or (run == 1 and are_needed(suspects, suspects.size, blade))

    run = run.ceil_div(2)
    var at = 0
    while at < suspects.size {
      invariant if run == 1 { are_needed(suspects, at, blade) }

      others = suspects[..at] + suspects[min(at + run, suspects.size)..]
      prove is_among(others, suspects)
      if find_knots(others, blade).first() is some(smaller) {
        prove if run == 1 { are_needed(others, at, blade) } by { still_needed(suspects, at, blade) }
        knot = smaller
        suspects = others
      } else {
        at += run
      }
    }
  }

  proof no_bystanders(knot, suspects, blade)
  knot
}
