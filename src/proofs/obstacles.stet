// Lemmas about knots.
part of obstacles

proof fn knot_takes_two(parts: [Part], blade: Int) {
  claim if has_knot(parts, blade) { parts.size >= 2 }

  prove every knot: List<Part> {
    if is_among(knot, parts) { knot.size <= parts.size }
  } by {
    bands.among_size(knot, parts)
  }
}

pub proof fn fewer_have_no_knot(chosen: [Part], parts: [Part], blade: Int) {
  require is_among(chosen, parts) and not has_knot(parts, blade)
  claim not has_knot(chosen, blade)
}

pub proof fn some_cut_separates(parts: List<Part>, blade: Int) {
  require 2 <= parts.size <= 1 << 48 and not has_knot(parts, blade)
  claim not (is_inseparable(parts, :x, blade) and is_inseparable(parts, :y, blade))

  prove not is_knot_among(parts, parts, blade)
}

proof fn splitting_is_progress(group: List<Part>, separated: [bands.Band]) {
  require separated.size >= 2 and separated.sum(band => band.parts.size) == group.size
  require every band in separated { not band.parts.is_empty() }
  claim separated.map(band => band.parts).sum(most_groups) < most_groups(group)

  bands.sum_of_weights(separated, 2)
  prove separated.map(band => band.parts).sum(most_groups)
    == separated.sum(band => 2 * band.parts.size - 1)
}
