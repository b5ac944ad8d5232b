// Works out a key's answer afresh, from its claims and their sources' weights and groups.

part of agreement

// An update passes its revisions, so as to count with the sources that it hasn't stored yet.
fn answer_for<K: Key + Copy + Owned, V: Key + Copy + Owned>(
  claims: Map<Text, V>,
  sources: Map<Text, Source>,
  rule: Rule,
  revisions: Map<Text, Revision<K, V>> = Map(),
) -> Answer<V> {
  proved require every name, _ in claims { revised_source(revisions, sources, name) is not none }
  claim verdict.is_right(result, revised_votes(claims, revisions, sources), rule)
  claim if revisions.is_empty() {
    verdict.is_right(result, current_votes(claims, sources), rule)
  }

  verdict.decide(votes_for(claims, sources, revisions), rule)
}

fn votes_for<K: Key + Copy + Owned, V: Key + Copy + Owned>(
  claims: Map<Text, V>,
  sources: Map<Text, Source>,
  revisions: Map<Text, Revision<K, V>> = Map(),
) -> List<Vote<V>> {
  proved require every name, _ in claims { revised_source(revisions, sources, name) is not none }
  claim identical(result, revised_votes(claims, revisions, sources))
  claim if revisions.is_empty() { identical(result, current_votes(claims, sources)) }

  claims.map((name, value) => {
    found = if revisions.get(name) is some(revision) { revision.source } else { sources.get(name) }
    source = found else panic("a source that's removed has no claims")
    Vote { value, weight: source.weight, group: source.group }
  })
}

// Gives a source a new weight or group, recounts its keys, and returns those whose answer changed.
// Its group's other members may count for more or less now, but only for a value that this source
// claims too. So no other key's answer can change.
fn Agreement.replace_and_recount(edit self, name: Str, take source: Source) -> List<Change<K, V>> {
  proved require @sources.has(name)
  claim @source(name) == old source and only_source_changed(old self, self, name)
  claim are_the_changes(result, old self, self)
  claim before votes_for<K, V>(claims, _, _) { claims.has(name) }
  claim votes.tally.calls.size <= (old self).key_count(name)

  keys = @keys_by_source[name]
  spec earlier = @sources
  store_source(edit @sources, edit @copy_group_sizes, name, source)
  prove every _, claims in @claims {
    if not claims.has(name) {
      identical(current_votes(claims, @sources), current_votes(claims, earlier))
    }
  } by {
    other_sources_are_ignored(claims, earlier, @sources)
  }

  var changes = List<Change<K, V>>()
  for key in keys {
    invariant every other: K {
      if _rest.has(other) {
        @lists.get(other) == (old @lists).get(other)
      } else {
        is_current(@lists.get(other), @claims.get(other), @sources, @rule)
      }
    }

    invariant every other: K {
      keys.has(other) or @lists.get(other) == (old @lists).get(other)
    }

    invariant every change in changes {
      not _rest.has(change.key)
        and change.before != change.after
        and (old @lists).get(change.key) == change.before
        and @lists.get(change.key) == change.after
    }

    invariant every other: K {
      @lists.get(other) == (old @lists).get(other) or changes.any(change => change.key == other)
    }

    invariant every i in 0..changes.size {
      every j in 0..i { changes[i].key != changes[j].key }
    }

    before = @lists.get(key) else panic("a key that has a claim is in a list")
    after = answer_for<K, V>(@claims[key], @sources, @rule)
    if after != before {
      @lists.set(key, after)
      changes.push(Change { key, before, after })
    }
  }

  changes
}
