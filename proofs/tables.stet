// Terms for what a map's tables hold, which the helpers' claims and the proofs share.

part of agreement

// Each group that has a source and the suffix is there with its number of sources, and no other is.
spec fn are_counted(copy_group_sizes: Map<Text, Int>, sources: Map<Text, Source>) -> Bool {
  every group: Text {
    spec size = sources.entry_list().count(entry => entry.value.group == group)
    copy_group_sizes.get(group)
      == if size > 0 and group.contains(copies_suffix) { some(size) } else { none }
  }
}

// What `claim_by` returns, for a table of claims by itself. A `proved require` uses this, since one
// that calls compiled code keeps an importer from proving `must not panic`.
spec fn claim_in<K: Key + Copy + Owned, V: Key + Copy + Owned>(
  stored: Map<K, Map<Text, V>>,
  name: Str,
  key: K,
) -> V? {
  (try stored.get(key)).get(name)
}

// They have the same entries in the same order, though their tables may differ in size.
spec fn are_same_claims<V: Key + Copy + Owned>(a: Map<Text, V>?, b: Map<Text, V>?) -> Bool {
  left = a else return b is none
  b is some(right) and identical(left.entry_list(), right.entry_list())
}
