// Adds a source as a copy of another, in one group with it so that the two can't add up.

part of agreement

// Adds a source that starts with the original's claims, in the original's group. If that has no
// group, the two are put in a new one, or else they'd add up. The copy doesn't follow the original
// after that. Returns the keys whose answer changed, in no particular order.
pub fn Agreement.copy_source(
  edit self,
  original: Str,
  name: Str,
  weight: Weight,
) -> List<Change<K, V>> fails SourceError {
  claim if not (old @sources).has(original) {
    fails :unknown(original)
  } else if (old @sources).has(name) {
    fails :duplicate(name)
  } else {
    succeeds
  }

  claim if succeeds {
    sources_are_copied(old self, self, original, name, weight)
      and claims_are_copied(old self, self, original, name)
      and are_the_changes(result, old self, self)
  } else {
    identical(self, old self)
  }

  claim if succeeds and (old @sources)[original].group is none {
    @sources[name].group is some(group) and is_new_group(group, original, old @sources)
  }

  // Nothing is ever settled or disputed just by saying it twice, whether or not there was a group.
  claim if succeeds and weight <= (old @sources)[original].weight { result.is_empty() }

  // So there's nothing to recount, however many other sources have those keys.
  claim if succeeds and weight <= (old @sources)[original].weight { votes.tally.calls.size == 0 }

  // Only the copy's keys are recounted, which are the original's.
  claim before votes_for<K, V>(claims, _, _) { claims.has(name) }
  claim votes.tally.calls.size <= (old self).key_count(original)

  current = @sources.get(original) else fail :unknown(original)
  if @sources.has(name) { fail :duplicate(name) }
  if current.group is none { @give_group(original, @new_group(original, name)) }
  group = @sources[original].group

  // Up to the original's weight, a copy changes no answer. Any more is a change of weight.
  @add_source(name, min(weight, current.weight), group)
  @copy_claims(original, name)
  if weight <= current.weight { return [] }
  @replace_and_recount(name, Source { weight, group })
}

// Every name that new_group tries has these words in it. So only groups that have them are counted,
// and the others cost nothing.
const copies_suffix = " and copies"

// Names the group for an original and its copy. No source may be in it already, or that one would
// stop counting for itself.
fn Agreement.new_group(self, original: Str, copy_name: Str) -> Text {
  claim is_new_group(result, original, @sources)

  var group = "{original}{copies_suffix}"
  spec plain = group
  prove appears_at(plain.bytes, copies_suffix.bytes, original.size)

  // The name grows at each try, so no group can be in its way twice.
  for tries in 0..@copy_group_sizes.size {
    invariant group.starts_with(plain) and (group == plain or @copy_group_sizes.has(plain))
    invariant @copy_group_sizes.count((taken, _) => taken.size >= group.size)
      <= @copy_group_sizes.size - tries

    if not @copy_group_sizes.has(group) { break }

    // This is nearly always free at once, however often the original has been copied. Its earlier
    // copies had other names, or were made when the number of such groups was different.
    group += " ({copy_name}, {@copy_group_sizes.size})"
  }

  prove appears_at(group.bytes, copies_suffix.bytes, original.size)
  group
}

// Puts a source in a new group. Alone there, it counts just as it did, so nothing is recounted.
fn Agreement.give_group(edit self, name: Str, take group: Text) {
  proved require @sources.get(name) is some(source) and source.group is none
  proved require every _, source in @sources { source.group != group }
  claim @source(name) == Source { weight: (old @sources)[name].weight, group: old group }
  claim only_source_changed(old self, self, name) and identical(@lists, old @lists)

  spec earlier = @sources
  store_source(edit @sources, edit @copy_group_sizes, name, Source { ..@sources[name], group })
  prove every key: K {
    is_current(@lists.get(key), @claims.get(key), @sources, @rule)
  } by {
    lone_group_keeps_answer(@lists.get(key), @claims.get(key), earlier, @sources, @rule, name)
  }
}

// Gives a source its original's claims. Their group already counts for as much on each of those
// values, so nothing is recounted.
fn Agreement.copy_claims(edit self, original: Str, name: Str) {
  proved require @sources.get(original) is some(was)
    and @sources.get(name) is some(added)
    and was.group is not none
    and added.group == was.group
    and added.weight <= was.weight
  proved require name != original and every key: K { claim_in(@claims, name, key) is none }
  claim claims_are_copied(old self, self, original, name)
  claim identical(@sources, old @sources) and identical(@lists, old @lists)
  claim @key_count(name) == (old self).key_count(original)

  // A plain copy of the original's Set would be as large as that has ever been.
  keys = @keys_by_source[original]
  var copied = Set<K>()
  copied.reserve(keys.size)
  for key in keys {
    invariant copied.size + _rest.size() == keys.size
    invariant every other: K {
      copied.has(other) == (keys.has(other) and not _rest.has(other))
    }

    invariant every source: Text {
      every other: K {
        claim_in(@claims, source, other) == claim_in(
          old @claims,
          if source == name and copied.has(other) { original } else { source },
          other,
        )
      }
    }

    invariant every other: K {
      is_current(@lists.get(other), @claims.get(other), @sources, @rule)
    }

    prove claim_in(@claims, original, key) is not none and claim_in(@claims, name, key) is none
    edit claims = @claims[key]
    spec earlier = claims
    claims.set(name, claims[original])
    proof echo_keeps_answer(@lists.get(key), earlier, claims, @sources, @rule, original, name)
    copied.add(key)
  }

  @keys_by_source[name] = copied
}
