// Lemmas about knots.
part of obstacles

proof fn knot_takes_two(parts: [Part], blade: Int) {
  claim if has_knot(parts, blade) { parts.size >= 2 }

  prove every knot: List<Part> {
    if is_among(knot, parts) { knot.size <= parts.size }
  } by {
    bands.among_size(knot, parts)
  }
}

pub proof fn fewer_have_no_knot(chosen: [Part], parts: [Part], blade: Int) {
  require is_among(chosen, parts) and not has_knot(parts, blade)
  claim not has_knot(chosen, blade)
}

pub proof fn some_cut_separates(parts: List<Part>, blade: Int) {
  require 2 <= parts.size <= 1 << 48 and not has_knot(parts, blade)
  claim not (is_inseparable(parts, :x, blade) and is_inseparable(parts, :y, blade))

  prove not is_knot_among(parts, parts, blade)
}

proof fn splitting_is_progress(group: List<Part>, separated: [bands.Band]) {
  require separated.size >= 2 and separated.sum(band => band.parts.size) == group.size
  require every band in separated { not band.parts.is_empty() }
  claim separated.map(band => band.parts).sum(most_groups) < most_groups(group)

  bands.sum_of_weights(separated, 2)
  prove separated.map(band => band.parts).sum(most_groups)
    == separated.sum(band => 2 * band.parts.size - 1)
}

proof fn filter_count(parts: [Part], keep: fn(Part) -> Bool, part: Part) {
  claim parts.filter(keep).count_of(part) == if keep(part) { parts.count_of(part) } else { 0 }
}

// Each cut leaves the knot whole on one of its sides, so the cuts never get it apart.
proof fn knot_is_never_cut_apart(knot: [Part], parts: [Part], blade: Int) {
  require is_knot_among(knot, parts, blade)
  decreases (parts.size, 1)
  claim not can_be_cut_apart(parts, blade)

  bands.among_size(knot, parts)
  prove every axis: Axis {
    every at: Int { not is_good_first_cut(parts, axis, at, blade) }
  } by {
    knot_survives_cut(knot, parts, axis, at, blade)
  }
}

proof fn knot_survives_cut(knot: [Part], parts: [Part], axis: Axis, at: Int, blade: Int) {
  require is_knot_among(knot, parts, blade)
  decreases (parts.size, 0)
  claim not is_good_first_cut(parts, axis, at, blade)

  low = parts_below(parts, axis, at)
  high = parts_above(parts, axis, at + blade)
  if hits_a_part(parts, axis, at, blade) or max(low.size, high.size) >= parts.size { return }

  prove every part in knot { parts.has(part) } by { count_of_positive(knot, part) }
  bands.stays_on_one_side(knot, axis, at, blade)
  if every part in knot { high_edge(part, axis) <= at } {
    prove every part in knot { low.count_of(part) == parts.count_of(part) } by {
      filter_count(parts, other => high_edge(other, axis) <= at, part)
    }

    knot_is_never_cut_apart(knot, low, blade)
  } else {
    prove every part in knot { high.count_of(part) == parts.count_of(part) } by {
      filter_count(parts, other => at + blade <= low_edge(other, axis), part)
    }

    knot_is_never_cut_apart(knot, high, blade)
  }
}

// With no knot, some cut goes between the parts, and neither of its sides has a knot.
proof fn no_knot_is_cut_apart(parts: [Part], blade: Extent) {
  require parts.size <= 1 << 48 and not has_knot(parts, blade)
  decreases (parts.size, 1)
  claim can_be_cut_apart(parts, blade)

  if parts.size < 2 { return }
  some_cut_separates(parts, blade)
  axis: Axis = if is_inseparable(parts, :x, blade) { :y } else { :x }
  prove every low in parts {
    every high in parts {
      every at in high_edge(low, axis)..=low_edge(high, axis) - blade {
        if not hits_a_part(parts, axis, at, blade) { can_be_cut_apart(parts, blade) }
      }
    }
  } by {
    any_clean_cut_will_do(parts, axis, at, blade)
  }
}

proof fn any_clean_cut_will_do(parts: [Part], axis: Axis, at: Int, blade: Extent) {
  require parts.size <= 1 << 48 and not has_knot(parts, blade)
  require not hits_a_part(parts, axis, at, blade)
  require any part in parts { high_edge(part, axis) <= at }
  require any part in parts { at + blade <= low_edge(part, axis) }
  decreases (parts.size, 0)
  claim can_be_cut_apart(parts, blade)

  low = parts_below(parts, axis, at)
  high = parts_above(parts, axis, at + blade)
  prove low.size < parts.size and high.size < parts.size
  prove every part in low { low.count_of(part) <= parts.count_of(part) } by {
    filter_count(parts, other => high_edge(other, axis) <= at, part)
  }

  prove every part in high { high.count_of(part) <= parts.count_of(part) } by {
    filter_count(parts, other => at + blade <= low_edge(other, axis), part)
  }

  fewer_have_no_knot(low, parts, blade)
  fewer_have_no_knot(high, parts, blade)
  no_knot_is_cut_apart(low, blade)
  no_knot_is_cut_apart(high, blade)
  prove is_good_first_cut(parts, axis, at, blade)
}

proof fn knots_decide(parts: [Part], blade: Extent) {
  require parts.size <= 1 << 48
  claim can_be_cut_apart(parts, blade) == not has_knot(parts, blade)

  if not has_knot(parts, blade) { no_knot_is_cut_apart(parts, blade) }
  prove every knot: List<Part> {
    if is_knot_among(knot, parts, blade) { not can_be_cut_apart(parts, blade) }
  } by {
    knot_is_never_cut_apart(knot, parts, blade)
  }
}

proof fn still_needed(suspects: [Part], count: Int, blade: Int) {
  require 0 <= count < suspects.size and are_needed(suspects, count, blade)
  claim are_needed(suspects.without(count), count, blade)

  fewer = suspects.without(count)
  prove every index in 0..count { not has_knot(fewer.without(index), blade) } by {
    bands.among_without(fewer, index, suspects, index)
    fewer_have_no_knot(fewer.without(index), suspects.without(index), blade)
  }
}

proof fn no_bystanders(knot: [Part], suspects: [Part], blade: Extent) {
  require knot.size <= 1 << 48 and is_knot_among(knot, suspects, blade)
  require are_needed(suspects, suspects.size, blade)
  claim are_all_in_the_way(knot, blade)

  knot_is_never_cut_apart(knot, knot, blade)
  prove every index in 0..knot.size { can_be_cut_apart(knot.without(index), blade) } by {
    count_of_positive(knot, knot[index])
    if suspects.find(knot[index]) is some(place) {
      bands.among_without(knot, index, suspects, place)
      fewer_have_no_knot(knot.without(index), suspects.without(place), blade)
      no_knot_is_cut_apart(knot.without(index), blade)
    }
  }
}
