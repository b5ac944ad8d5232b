// Upkeep of a map's tables, which single calls and updates share. Nothing here recounts a key, so
// it's for the caller to keep the lists current.

part of agreement

// A table that had fewer claims than this is too small to matter.
const smallest_crowd = 8

// A Map's table stays as large as it's ever been, and so does the copy that each update makes of
// it. Shrinking it takes a pass over the claims, so that waits until they fall below a power of
// two.
fn free_spare_room<V: Key + Copy + Owned>(edit claims: Map<Text, V>, earlier_size: Size) {
  claim are_same_claims(claims, old claims)

  if earlier_size >= smallest_crowd and claims.size.bit_width() < earlier_size.bit_width() {
    claims.shrink_to_fit()
  }
}
