// Terms for what a map's tables hold, which the helpers' claims and the proofs share.

part of agreement

// Each group that has a source and the suffix is there with its number of sources, and no other is.
spec fn are_counted(copy_group_sizes: Map<Text, Int>, sources: Map<Text, Source>) -> Bool {
  every group: Text {
    spec size = sources.entry_list().count(entry => entry.value.group == group)
    copy_group_sizes.get(group)
      == if size > 0 and group.contains(copies_suffix) { some(size) } else { none }
  }
}
