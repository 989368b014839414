// Lemmas about bands, and about choosing some of a group's parts.
part of bands

pub proof fn among_is_transitive(few: [Part], more: [Part], most: [Part]) {
  about is_among(few, more), is_among(more, most)
  claim if is_among(few, more) and is_among(more, most) { is_among(few, most) }
}

proof fn band_count(bands: [Band], index: Int, part: Part) {
  require 0 <= index < bands.size
  claim bands[index].parts.count_of(part) <= bands.flat_map(band => band.parts).count_of(part)

  if index < bands.size - 1 { band_count(bands[..bands.size - 1], index, part) }
}

proof fn bands_are_among(bands: [Band], parts: [Part]) {
  require is_permutation(bands.flat_map(band => band.parts), parts)
  claim every band in bands { is_among(band.parts, parts) }

  prove every index, band in bands {
    every part in band.parts { band.parts.count_of(part) <= parts.count_of(part) }
  } by {
    band_count(bands, index, part)
  }
}

proof fn solid_is_inseparable(band: Band, axis: Axis, blade: Int) {
  require blade > 0 and holds_its_parts(band, axis) and is_solid(band, axis, blade)
  claim is_inseparable(band.parts, axis, blade)
}

pub proof fn sizes_add_up(bands: [Band]) {
  claim bands.sum(band => band.parts.size) == bands.flat_map(band => band.parts).size

  if not bands.is_empty() { sizes_add_up(bands[..bands.size - 1]) }
}

// A lone band has all of the parts, though perhaps in another order.
pub proof fn lone_band_is_inseparable(bands: [Band], parts: [Part], axis: Axis, blade: Int) {
  require is_permutation(bands.flat_map(band => band.parts), parts)
  require every band in bands { is_inseparable(band.parts, axis, blade) }
  claim if bands.size == 1 { is_inseparable(parts, axis, blade) }

  prove if bands.size == 1 { is_permutation(bands[0].parts, parts) }
}

// A cut that misses an inseparable group leaves all of it on one side.
pub proof fn stays_on_one_side(group: [Part], axis: Axis, at: Int, blade: Int) {
  require is_inseparable(group, axis, blade) and not hits_a_part(group, axis, at, blade)
  claim (every part in group { high_edge(part, axis) <= at })
    or (every part in group { at + blade <= low_edge(part, axis) })
}

// A part that only one band has is there as often as it's anywhere.
proof fn only_band_count(bands: [Band], index: Int, part: Part) {
  require every other, band in bands { other == index or not band.parts.has(part) }
  claim bands.flat_map(band => band.parts).count_of(part)
    == if 0 <= index < bands.size { bands[index].parts.count_of(part) } else { 0 }

  if not bands.is_empty() { only_band_count(bands[..bands.size - 1], index, part) }
}

spec fn is_banding(bands: [Band], parts: [Part], axis: Axis, blade: Int) -> Bool {
  is_permutation(bands.flat_map(band => band.parts), parts)
    and are_a_blade_apart(bands, blade)
    and every band in bands { not band.parts.is_empty() and holds_its_parts(band, axis) }
}

proof fn stays_together(group: [Part], parts: [Part], bands: [Band], axis: Axis, blade: Int) {
  require blade > 0 and is_banding(bands, parts, axis, blade)
  require not group.is_empty() and is_among(group, parts) and is_inseparable(group, axis, blade)
  claim any band in bands { is_among(group, band.parts) }

  prove every part in group {
    any band in bands { band.parts.has(part) }
  }

  // The cuts on either side of the first part's band miss the group.
  index = bands.find_where(band => band.parts.has(group[0])) else return
  home = bands[index]

  stays_on_one_side(group, axis, home.start - blade, blade)
  stays_on_one_side(group, axis, home.end, blade)
  prove every part in group { group.count_of(part) <= home.parts.count_of(part) } by {
    only_band_count(bands, index, part)
  }
}

proof fn all_stay_together(bands: [Band], parts: [Part], axis: Axis, blade: Int) {
  require blade > 0 and is_banding(bands, parts, axis, blade)
  claim keeps_groups_whole(bands, parts, axis, blade)

  prove every group: List<Part> {
    if not group.is_empty() and is_among(group, parts) and is_inseparable(group, axis, blade) {
      any band in bands { is_among(group, band.parts) }
    }
  } by {
    stays_together(group, parts, bands, axis, blade)
  }
}

pub proof fn among_size(chosen: [Part], parts: [Part]) {
  require is_among(chosen, parts)
  claim chosen.size <= parts.size

  last = chosen.last() else return
  if parts.find(last) is some(index) { among_size(chosen[..chosen.size - 1], parts.without(index)) }
}

pub proof fn among_without(chosen: [Part], index: Int, parts: [Part], place: Int) {
  require 0 <= index < chosen.size and 0 <= place < parts.size
  require is_among(chosen, parts) and chosen[index] == parts[place]
  claim is_among(chosen.without(index), parts.without(place))
}
