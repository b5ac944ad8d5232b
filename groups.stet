// Counts the sources in the groups that are named like a copy's.

part of agreement

// Adds or replaces a source, or with none removes it. Every change to `sources` is made here.
fn set_source(
  edit sources: Map<Text, Source>,
  edit group_sizes: Map<Text, Int>,
  name: Str,
  take source: Source?,
) {
  proved require are_counted(group_sizes, sources)
  claim are_counted(group_sizes, sources)
  claim sources.get(name) == old source
  claim every other: Text {
    other == name or sources.get(other) == (old sources).get(other)
  }

  if source?.group is some(joined) and joined.contains(copies_suffix) {
    group_sizes.increment(joined)
  }

  if sources.get(name)?.group is some(left) and edit group_sizes.get(left) is some(size) {
    if size > 1 { size -= 1 } else { group_sizes.swap_remove(left) }
  }

  if take source is some(added) { sources.set(name, added) } else { sources.swap_remove(name) }
}

// Each group that has a source and the suffix is there with its number of sources, and no other is.
spec fn are_counted(group_sizes: Map<Text, Int>, sources: Map<Text, Source>) -> Bool {
  every group: Text {
    spec size = sources.entry_list().count(entry => entry.value.group == group)
    group_sizes.get(group)
      == if size > 0 and group.contains(copies_suffix) { some(size) } else { none }
  }
}
