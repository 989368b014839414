// Lemmas about knots. A limit of 1 << 48 parts only says that they fit in a List.
part of obstacles

proof fn knot_takes_two(parts: [Part], blade: Int) {
  claim if has_knot(parts, blade) { parts.size >= 2 }
}

proof fn fewer_have_no_knot(chosen: [Part], parts: [Part], blade: Int) {
  require is_among(chosen, parts) and not has_knot(parts, blade)
  claim not has_knot(chosen, blade)
}

proof fn splitting_is_progress(group: List<Part>, separated: [bands.Band]) {
  require separated.size >= 2 and separated.sum(band => band.parts.size) == group.size
  require every band in separated { not band.parts.is_empty() }
  claim separated.map(band => band.parts).sum(most_groups) < most_groups(group)
}

// Each cut leaves the knot whole on one of its sides, so the cuts never get it apart.
proof fn knot_is_never_cut_apart(knot: [Part], parts: [Part], blade: Int) {
  require is_knot_among(knot, parts, blade)
  decreases (parts.size, 1)
  claim not can_be_cut_apart(parts, blade)

  bands.among_size(knot, parts)
  prove every axis: Axis {
    every at: Int { not is_good_first_cut(parts, axis, at, blade) }
  } by {
    knot_survives_cut(knot, parts, axis, at, blade)
  }
}

proof fn knot_survives_cut(knot: [Part], parts: [Part], axis: Axis, at: Int, blade: Int) {
  require is_knot_among(knot, parts, blade)
  decreases (parts.size, 0)
  claim not is_good_first_cut(parts, axis, at, blade)

  low = parts_below(parts, axis, at)
  high = parts_above(parts, axis, at + blade)
  if hits_a_part(parts, axis, at, blade) or max(low.size, high.size) >= parts.size { return }

  bands.stays_on_one_side(knot, axis, at, blade)
  if every part in knot { high_edge(part, axis) <= at } {
    knot_is_never_cut_apart(knot, low, blade)
  } else {
    knot_is_never_cut_apart(knot, high, blade)
  }
}

// With no knot, some cut goes between the parts, and neither of its sides has a knot.
proof fn no_knot_is_cut_apart(parts: [Part], blade: Extent) {
  require parts.size <= 1 << 48 and not has_knot(parts, blade)
  decreases (parts.size, 1)
  claim can_be_cut_apart(parts, blade)

  if parts.size < 2 { return }
  axis: Axis = if is_inseparable(parts, :x, blade) { :y } else { :x }
  prove every low in parts {
    every high in parts {
      every at in high_edge(low, axis)..=low_edge(high, axis) - blade {
        if not hits_a_part(parts, axis, at, blade) { can_be_cut_apart(parts, blade) }
      }
    }
  } by {
    any_clean_cut_will_do(parts, axis, at, blade)
  }
}

proof fn any_clean_cut_will_do(parts: [Part], axis: Axis, at: Int, blade: Extent) {
  require parts.size <= 1 << 48 and not has_knot(parts, blade)
  require not hits_a_part(parts, axis, at, blade)
  require any part in parts { high_edge(part, axis) <= at }
  require any part in parts { at + blade <= low_edge(part, axis) }
  decreases (parts.size, 0)
  claim can_be_cut_apart(parts, blade)

  low = parts_below(parts, axis, at)
  high = parts_above(parts, axis, at + blade)

  prove can_be_cut_apart(low, blade) by {
    // The low side has fewer parts and no knot, so it can be cut apart.
    fewer_have_no_knot(low, parts, blade)
    no_knot_is_cut_apart(low, blade)
  }

  prove can_be_cut_apart(high, blade) by {
    fewer_have_no_knot(high, parts, blade)  // The high side has no knot either.
    no_knot_is_cut_apart(high, blade)       // So it can be cut apart too.
  }

  prove is_good_first_cut(parts, axis, at, blade)
}

pub proof fn knots_decide(parts: [Part], blade: Extent) {
  require parts.size <= 1 << 48
  claim can_be_cut_apart(parts, blade) == not has_knot(parts, blade)

  if not has_knot(parts, blade) { no_knot_is_cut_apart(parts, blade) }
  prove every knot: List<Part> {
    if is_knot_among(knot, parts, blade) { not can_be_cut_apart(parts, blade) }
  } by {
    knot_is_never_cut_apart(knot, parts, blade)
  }
}

proof fn still_needed(suspects: [Part], count: Int, blade: Int) {
  require 0 <= count < suspects.size and are_needed(suspects, count, blade)
  claim are_needed(suspects.without(count), count, blade)
}

proof fn no_bystanders(knot: [Part], suspects: [Part], blade: Extent) {
  require knot.size <= 1 << 48 and is_knot_among(knot, suspects, blade)
  require are_needed(suspects, suspects.size, blade)
  claim are_all_in_the_way(knot, blade)

  prove every index in 0..knot.size { can_be_cut_apart(knot.without(index), blade) } by {
    if suspects.find(knot[index]) is some(place) {
      bands.among_without(knot, index, suspects, place)
      no_knot_is_cut_apart(knot.without(index), blade)
    }
  }
}
