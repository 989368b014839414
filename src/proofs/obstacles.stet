// Lemmas about knots.
part of obstacles

proof fn knot_takes_two(parts: [Part], blade: Int) {
  claim if has_knot(parts, blade) { parts.size >= 2 }

  prove every knot: List<Part> {
    if is_among(knot, parts) { knot.size <= parts.size }
  } by {
    bands.among_size(knot, parts)
  }
}
