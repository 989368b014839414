// Finds every gap in a group of parts that the blade can run through, in one direction.
part proofs/bands

import ./geometry { Axis, Extent, Length }
import ./layout { Part }

// Parts that no cut in this direction can separate, and how far they reach.
pub data Band { start: Length, end: Int, parts: List<Part> }

pub spec fn low_edge(part: Part, axis: Axis) -> Int {
  if axis is :x { part.rect.x.start } else { part.rect.y.start }
}

pub spec fn high_edge(part: Part, axis: Axis) -> Int {
  low_edge(part, axis) + if axis is :x { part.rect.x.size } else { part.rect.y.size }
}

// Each chosen part is one of `parts`, and none is chosen more often than it's there.
pub spec fn is_among(chosen: [Part], parts: [Part]) -> Bool {
  every part in chosen { chosen.count_of(part) <= parts.count_of(part) }
}

// A cut that takes the wood from `at` to `at + blade` would take some of a part.
pub spec fn hits_a_part(parts: [Part], axis: Axis, at: Int, blade: Int) -> Bool {
  any part in parts {
    low_edge(part, axis) < at + blade and at < high_edge(part, axis)
  }
}

// Any cut that goes between two of the parts passes through another.
pub spec fn is_inseparable(parts: [Part], axis: Axis, blade: Int) -> Bool {
  every low in parts {
    every high in parts {
      every at in high_edge(low, axis)..=low_edge(high, axis) - blade {
        hits_a_part(parts, axis, at, blade)
      }
    }
  }
}

spec fn holds_its_parts(band: Band, axis: Axis) -> Bool {
  every part in band.parts {
    band.start <= low_edge(part, axis) and high_edge(part, axis) <= band.end
  }
}

spec fn is_snug(band: Band, axis: Axis) -> Bool {
  (any part in band.parts { band.start == low_edge(part, axis) })
    and (any part in band.parts { band.end == high_edge(part, axis) })
}

// Any cut that starts in the band hits one of its parts.
spec fn is_solid(band: Band, axis: Axis, blade: Int) -> Bool {
  every at in band.start..band.end { hits_a_part(band.parts, axis, at, blade) }
}

spec fn are_a_blade_apart(bands: [Band], blade: Int) -> Bool {
  every high in 0..bands.size {
    every low in 0..high { bands[low].end + blade <= bands[high].start }
  }
}

// Any of the parts that no cut can separate are all in one band.
spec fn keeps_groups_whole(bands: [Band], parts: [Part], axis: Axis, blade: Int) -> Bool {
  every group: List<Part> {
    if not group.is_empty() and is_among(group, parts) and is_inseparable(group, axis, blade) {
      any band in bands { is_among(group, band.parts) }
    }
  }
}

// Returns the bands in rising order along `axis`.
pub fn split(parts: [Part], axis: Axis, blade: Extent) -> List<Band> {
  // No part is lost or made up.
  claim is_permutation(result.flat_map(band => band.parts), parts)

  // The blade fits between each band and the next, without touching a part.
  claim every band in result { holds_its_parts(band, axis) }
  claim are_a_blade_apart(result, blade)

  // A band reaches no further than its parts do.
  claim every band in result { is_snug(band, axis) }

  // If there's a gap, it's found.
  claim every band in result {
    not band.parts.is_empty() and is_inseparable(band.parts, axis, blade)
  }

  // These follow from the rules above. The proofs in `obstacles` and `planner` need them.
  claim every band in result { is_among(band.parts, parts) }
  claim keeps_groups_whole(result, parts, axis, blade)

  sorted = parts.sorted_by(part => part.rect.span(axis).start)
  var bands = List<Band>()
  for index, part in sorted {
    invariant if bands.last() is some(band) {
      every later in sorted[index..] { band.start <= low_edge(later, axis) }
    }

    invariant bands.flat_map(band => band.parts) == sorted[..index]
    invariant bands.is_empty() == (index == 0)
    invariant every band in bands { not band.parts.is_empty() and holds_its_parts(band, axis) }
    invariant every band in bands { is_solid(band, axis, blade) and is_snug(band, axis) }
    invariant are_a_blade_apart(bands, blade)

    span = part.rect.span(axis)
    if edit bands.last() is some(band) and span.start < band.end + blade {
      band.end = max(band.end, span.end())
      band.parts.push(part)
    } else {
      bands.push(Band { start: span.start, end: span.end(), parts: [part] })
    }
  }

  proof bands_are_among(bands, parts)
  prove every band in bands { is_inseparable(band.parts, axis, blade) } by {
    solid_is_inseparable(band, axis, blade)
  }

  proof all_stay_together(bands, parts, axis, blade)
  bands
}
