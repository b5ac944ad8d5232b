// Works out a key's answer afresh, from its claims and their sources' weights and groups.

part of agreement

// `source_of` looks up a source by its name. An update's are those that it will leave, which aren't
// stored yet.
fn answer_for<V: Key + Copy + Owned>(
  claims: Map<Text, V>,
  rule: Rule,
  source_of: pure fn(Str) -> read Source?,
) -> Answer<V> {
  proved require every name, _ in claims { source_of(name) is not none }
  claim verdict.is_right(result, votes_with(claims, source_of), rule)

  verdict.decide(votes_for(claims, source_of), rule)
}

fn votes_for<V: Key + Copy + Owned>(
  claims: Map<Text, V>,
  source_of: pure fn(Str) -> read Source?,
) -> List<Vote<V>> {
  proved require every name, _ in claims { source_of(name) is not none }
  claim identical(result, votes_with(claims, source_of))

  claims.map((name, value) => {
    source = source_of(name) else panic("a source that has a claim is known")
    Vote { value, weight: source.weight, group: source.group }
  })
}

// Gives a source a new weight or group, recounts its keys, and returns those whose answer changed.
// Its group's other members may count for more or less now, but only for a value that this source
// claims too. So no other key's answer can change.
fn Agreement.replace_and_recount(edit self, name: Str, take source: Source) -> List<Change<K, V>> {
  proved require @sources.has(name)
  claim @source(name) == old source and only_source_changed(old self, self, name)
  claim are_the_changes(result, old self, self)
  claim before votes_for<V>(claims, _) { claims.has(name) }
  claim votes.tally.calls.size <= (old self).key_count(name)

  keys = @keys_by_source[name]
  spec earlier = @sources
  store_source(edit @sources, edit @copy_group_sizes, name, source)
  prove every _, claims in @claims {
    if not claims.has(name) {
      identical(current_votes(claims, @sources), current_votes(claims, earlier))
    }
  } by {
    other_sources_are_ignored(claims, earlier, @sources)
  }

  var changes = List<Change<K, V>>()
  for key in keys {
    invariant every other: K {
      if _rest.has(other) {
        @lists.get(other) == (old @lists).get(other)
      } else {
        is_current(@lists.get(other), @claims.get(other), @sources, @rule)
      }
    }

    invariant every other: K {
      keys.has(other) or @lists.get(other) == (old @lists).get(other)
    }

    invariant every change in changes {
      not _rest.has(change.key)
        and change.before != change.after
        and (old @lists).get(change.key) == change.before
        and @lists.get(change.key) == change.after
    }

    invariant every other: K {
      @lists.get(other) == (old @lists).get(other) or changes.any(change => change.key == other)
    }

    invariant every i in 0..changes.size {
      every j in 0..i { changes[i].key != changes[j].key }
    }

    before = @lists.get(key) else panic("a key that has a claim is in a list")
    after = answer_for(@claims[key], @rule, voter => @sources.get(voter))
    prove verdict.is_right(after, current_votes(@claims[key], @sources), @rule)
    if after != before {
      @lists.set(key, after)
      changes.push(Change { key, before, after })
    }
  }

  changes
}
