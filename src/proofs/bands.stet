// Lemmas about bands, and about choosing some of a group's parts.
part of bands

pub proof fn among_is_transitive(few: [Part], more: [Part], most: [Part]) {
  about is_among(few, more), is_among(more, most)
  claim if is_among(few, more) and is_among(more, most) { is_among(few, most) }
}

proof fn band_count(bands: [Band], index: Int, part: Part) {
  require 0 <= index < bands.size
  claim bands[index].parts.count_of(part) <= bands.flat_map(band => band.parts).count_of(part)

  if index < bands.size - 1 { band_count(bands[..bands.size - 1], index, part) }
}

proof fn bands_are_among(bands: [Band], parts: [Part]) {
  require is_permutation(bands.flat_map(band => band.parts), parts)
  claim every band in bands { is_among(band.parts, parts) }

  prove every index, band in bands {
    every part in band.parts { band.parts.count_of(part) <= parts.count_of(part) }
  } by {
    band_count(bands, index, part)
    permutation_count_of(bands.flat_map(each => each.parts), parts, part)
  }
}
