// The terms that agreement.stet's claims are written in, and the laws that every map obeys. None
// of this is compiled.

part of agreement

spec fn only_source_changed<K: Key + Copy + Owned, V: Key + Copy + Owned>(
  before: Agreement<K, V>,
  after: Agreement<K, V>,
  name: Str,
) -> Bool {
  after.rule == before.rule
    and identical(after.claims, before.claims)
    and every other: Text { other == name or after.source(other) == before.source(other) }
}

spec fn only_claim_changed<K: Key + Copy + Owned, V: Key + Copy + Owned>(
  before: Agreement<K, V>,
  after: Agreement<K, V>,
  source: Str,
  key: K,
) -> Bool {
  after.rule == before.rule and identical(after.sources, before.sources) and every name: Text {
    every other: K {
      (name == source and other == key)
        or after.claim_by(name, other) == before.claim_by(name, other)
    }
  }
}

// The copy has its own weight, and shares a group with its original. That's the original's group,
// or if it had none, one that no source was in. Nothing else about any source has changed.
spec fn sources_are_copied<K: Key + Copy + Owned, V: Key + Copy + Owned>(
  before: Agreement<K, V>,
  after: Agreement<K, V>,
  original: Str,
  name: Str,
  weight: Weight,
) -> Bool {
  was = before.source(original) else return false
  group = after.source(original)?.group else return false
  after.source(original) == Source { weight: was.weight, group }
    and after.source(name) == Source { weight, group }
    and (was.group == group
      or (was.group is none and every _, source in before.sources { source.group != group }))
    and every other: Text {
      other == original or other == name or after.source(other) == before.source(other)
    }
}

// No source is in the group. It's named for the original, with more added only if that's taken.
spec fn is_new_group(group: Str, original: Str, sources: Map<Text, Source>) -> Bool {
  plain = "{original} and copies"
  group.starts_with(plain)
    and (every _, source in sources { source.group != group })
    and (group == plain or any _, source in sources { source.group == plain })
}

// The copy has exactly the claims that its original had, and every other source has those it had.
spec fn claims_are_copied<K: Key + Copy + Owned, V: Key + Copy + Owned>(
  before: Agreement<K, V>,
  after: Agreement<K, V>,
  original: Str,
  name: Str,
) -> Bool {
  after.rule == before.rule and every key: K {
    after.claim_by(name, key) == before.claim_by(original, key) and every other: Text {
      other == name or after.claim_by(other, key) == before.claim_by(other, key)
    }
  }
}

// Each key whose answer changed is there once, with both its answers, and no other key is there.
spec fn are_the_changes<K: Key + Copy + Owned, V: Key + Copy + Owned>(
  changes: [Change<K, V>],
  before: Agreement<K, V>,
  after: Agreement<K, V>,
) -> Bool {
  (every key: K {
    changes.any(change => change.key == key) == (after.answer(key) != before.answer(key))
  })
    and (every change in changes {
      change.before == before.answer(change.key) and change.after == after.answer(change.key)
    })
    and every i in 0..changes.size {
      every j in 0..i { changes[i].key != changes[j].key }
    }
}

// How many keys a source has a claim about.
spec fn Agreement.key_count(self, source: Str) -> Int { @keys_by_source.get(source)?.size else 0 }

spec fn is_current<V: Key + Copy + Owned>(
  listed: Answer<V>?,
  claims: Map<Text, V>?,
  sources: Map<Text, Source>,
  rule: Rule,
) -> Bool {
  made = claims else return listed is none
  not made.is_empty()
    and listed is some(answer)
    and verdict.is_right(answer, current_votes(made, sources), rule)
}

// The current claims about a key, each with its source's current weight and group.
spec fn Agreement.votes_about(self, key: K) -> [Vote<V>] {
  claims = @claims.get(key) else return []
  current_votes(claims, @sources)
}

spec fn current_votes<V: Key + Copy + Owned>(
  claims: Map<Text, V>,
  sources: Map<Text, Source>,
) -> [Vote<V>] {
  claims.entry_list().map(entry => vote_by(sources.get(entry.key), entry.value))
}

spec fn vote_by<V: Key + Copy + Owned>(source: Source?, value: V) -> Vote<V> {
  known = source else return Vote { value, weight: 0 }
  Vote { value, weight: known.weight, group: known.group }
}

// Two maps give the same answer for a key if they have the same rule, the same claims about that
// key, and the same weights and groups for the sources of those claims, however each came to be.
pub proof fn history_is_ignored<K: Key + Copy + Owned, V: Key + Copy + Owned>(
  a: Agreement<K, V>,
  b: Agreement<K, V>,
  key: K,
) {
  require a.rule == b.rule
  require every name: Text { a.claim_by(name, key) == b.claim_by(name, key) }
  require every name: Text {
    a.claim_by(name, key) is none or a.source(name) == b.source(name)
  }

  claim a.answer(key) == b.answer(key)

  same_claims_give_same_support(a, b, key)
  verdict.one_right_answer(
    a.votes_about(key),
    b.votes_about(key),
    a.rule,
    a.answer(key),
    b.answer(key),
  )
}

// A value only stands on the word of a source that counts for something, and ahead of every rival.
pub proof fn settled_values_are_backed<K: Key + Copy + Owned, V: Key + Copy + Owned>(
  map: Agreement<K, V>,
  key: K,
) {
  claim if map.answer(key) is :settled(chosen) {
    any name: Text {
      map.claim_by(name, key) == chosen and map.source(name) is some(source) and source.weight > 0
    }
  }

  claim if map.answer(key) is :settled(chosen) {
    every rival, support in map.support(key) {
      rival == chosen or support < (map.support(key).get(chosen) else 0)
    }
  }

  if map.answer(key) is :settled(chosen) and map.claims.get(key) is some(claims) {
    each_vote_is_a_claim(claims, map.sources)
    votes.support_needs_weight(map.votes_about(key), chosen)
  }
}

// However many sources of one group claim a value, they can't give it more than their highest
// weight, nor settle it if that's too little.
pub proof fn copies_count_once<K: Key + Copy + Owned, V: Key + Copy + Owned>(
  map: Agreement<K, V>,
  key: K,
  value: V,
  group: Text,
  most: Weight,
) {
  spec are_copies = every name: Text {
    if map.claim_by(name, key) == value {
      map.source(name) is some(source) and source.group == group and source.weight <= most
    }
  }

  claim if are_copies { (map.support(key).get(value) else 0) <= most }
  claim if are_copies and most < map.rule.support { map.answer(key) != :settled(value) }

  if are_copies {
    if map.claims.get(key) is some(claims) { each_vote_is_a_claim(claims, map.sources) }
    votes.copies_never_add_up(map.votes_about(key), value, group, most)
  }
}
