// Names the group for a source and its copies, without looking through the other sources.

part of agreement

// Every name that new_group tries has these words in it. So only groups that have them are counted,
// and the others cost nothing.
const copies_suffix = " and copies"

// No source may be in the new group already, or that one would stop counting for itself.
fn Agreement.new_group(self, original: Str, copy_name: Str) -> Text {
  claim is_new_group(result, original, @sources)

  var group = "{original}{copies_suffix}"
  spec plain = group
  prove appears_at(plain.bytes, copies_suffix.bytes, original.size)

  // The name grows at each try, so no group can be in its way twice.
  for tries in 0..@group_sizes.size {
    invariant group.starts_with(plain) and (group == plain or @group_sizes.has(plain))
    invariant @group_sizes.count((taken, _) => taken.size >= group.size)
      <= @group_sizes.size - tries

    if not @group_sizes.has(group) { break }

    // Counting up from 2 would pass every group that this source's earlier copies are still in.
    // Those had other names, or were made when there were fewer groups.
    group += " ({copy_name}, {@group_sizes.size})"
  }

  prove appears_at(group.bytes, copies_suffix.bytes, original.size)
  group
}

// Adds or replaces a source, or with none removes it. Every change to `sources` is made here.
fn set_source(
  edit sources: Map<Text, Source>,
  edit group_sizes: Map<Text, Int>,
  name: Str,
  take source: Source?,
) {
  proved require are_counted(group_sizes, sources)
  claim are_counted(group_sizes, sources)
  claim sources.get(name) == old source
  claim every other: Text {
    other == name or sources.get(other) == (old sources).get(other)
  }

  if source?.group is some(joined) and joined.contains(copies_suffix) {
    group_sizes.increment(joined)
  }

  if sources.get(name)?.group is some(left) and edit group_sizes.get(left) is some(size) {
    if size > 1 { size -= 1 } else { group_sizes.swap_remove(left) }
  }

  if take source is some(added) { sources.set(name, added) } else { sources.swap_remove(name) }
}

// Each group that has a source and the suffix is there with its number of sources, and no other is.
spec fn are_counted(group_sizes: Map<Text, Int>, sources: Map<Text, Source>) -> Bool {
  every group: Text {
    spec size = sources.entry_list().count(entry => entry.value.group == group)
    group_sizes.get(group)
      == if size > 0 and group.contains(copies_suffix) { some(size) } else { none }
  }
}
