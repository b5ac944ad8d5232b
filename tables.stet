// Upkeep of a map's tables, which single calls and updates share. Nothing here recounts a key, so
// it's for the caller to keep the lists current.

part of agreement

// Adds or replaces a source, or with none removes it. Every change to `sources` is made here, so
// that `copy_group_sizes` keeps up.
fn store_source(
  edit sources: Map<Text, Source>,
  edit copy_group_sizes: Map<Text, Int>,
  name: Str,
  take source: Source?,
) {
  proved require are_counted(copy_group_sizes, sources)
  claim are_counted(copy_group_sizes, sources)
  claim sources.get(name) == old source
  claim every other: Text {
    other == name or sources.get(other) == (old sources).get(other)
  }

  if source?.group is some(joined) and joined.contains(copies_suffix) {
    copy_group_sizes.increment(joined)
  }

  if sources.get(name)?.group is some(left) and edit copy_group_sizes.get(left) is some(size) {
    if size > 1 { size -= 1 } else { copy_group_sizes.swap_remove(left) }
  }

  if take source is some(added) { sources.set(name, added) } else { sources.swap_remove(name) }
}

// A table that had fewer claims than this is too small to matter.
const smallest_crowd = 8

// A Map's table stays as large as it's ever been, and so does the copy that each update makes of
// it. Shrinking it takes a pass over the claims, so that waits until they fall below a power of
// two.
fn free_spare_room<V: Key + Copy + Owned>(edit claims: Map<Text, V>, earlier_size: Size) {
  claim are_same_claims(claims, old claims)

  if earlier_size >= smallest_crowd and claims.size.bit_width() < earlier_size.bit_width() {
    claims.shrink_to_fit()
  }
}
