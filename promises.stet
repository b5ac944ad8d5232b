// The terms that the package's promises are written in, and the laws that every map obeys, under
// the headings of README.md's "What's proved". None of this is compiled.
//
// The promises themselves are the claims on Agreement's `pub` functions, that type's claim about
// its lists, the laws here, and `preview_agrees` in proved.stet. `votes.support` defines a value's
// support, and `verdict.is_right` the answer that follows from it. All that's in proofs/ is
// scaffolding, which no promise is written in.

part of agreement

// ---- Answers ----

// A key's place in the lists is the one that its claims call for, with their sources' weights and
// groups as they are now. A key that has no claims is in no list, and has no table of claims, not
// even an empty one. Agreement claims this of every key, and since `answer` only reads the lists,
// that's what makes each answer right.
spec fn is_current<V: Key + Copy + Owned>(
  listed: Answer<V>?,
  claims: Map<Text, V>?,
  sources: Map<Text, Source>,
  rule: Rule,
) -> Bool {
  made = claims else return listed is none
  not made.is_empty()
    and listed is some(answer)
    and verdict.is_right(answer, current_votes(made, sources), rule)
}

// The current claims about a key, each with its source's current weight and group.
spec fn Agreement.votes_about(self, key: K) -> [Vote<V>] {
  claims = @claims.get(key) else return []
  current_votes(claims, @sources)
}

spec fn current_votes<V: Key + Copy + Owned>(
  claims: Map<Text, V>,
  sources: Map<Text, Source>,
) -> [Vote<V>] {
  claims.entry_list().map(entry => vote_by(sources.get(entry.key), entry.value))
}

// An unknown source would count for nothing, though no map has a claim by one.
spec fn vote_by<V: Key + Copy + Owned>(source: Source?, value: V) -> Vote<V> {
  known = source else return Vote { value, weight: 0 }
  Vote { value, weight: known.weight, group: known.group }
}

// Two maps give the same answer for a key if they have the same rule, the same claims about that
// key, and the same weights and groups for the sources of those claims, however each came to be.
pub proof fn history_is_ignored<K: Key + Copy + Owned, V: Key + Copy + Owned>(
  a: Agreement<K, V>,
  b: Agreement<K, V>,
  key: K,
) {
  require a.rule == b.rule
  require every name: Text { a.claim_by(name, key) == b.claim_by(name, key) }
  require every name: Text {
    a.claim_by(name, key) is none or a.source(name) == b.source(name)
  }

  claim a.answer(key) == b.answer(key)

  same_claims_give_same_support(a, b, key)

  // The same support leaves only one right answer.
  verdict.one_right_answer(
    a.votes_about(key),
    b.votes_about(key),
    a.rule,
    a.answer(key),
    b.answer(key),
  )
}

// A value only stands on the word of a source that counts for something, and ahead of every rival.
pub proof fn settled_values_are_backed<K: Key + Copy + Owned, V: Key + Copy + Owned>(
  map: Agreement<K, V>,
  key: K,
) {
  claim if map.answer(key) is :settled(chosen) {
    any name: Text {
      map.claim_by(name, key) == chosen and map.source(name) is some(source) and source.weight > 0
    }
  }

  claim if map.answer(key) is :settled(chosen) {
    every rival, support in map.support(key) {
      rival == chosen or support < (map.support(key).get(chosen) else 0)
    }
  }

  if map.answer(key) is :settled(chosen) and map.claims.get(key) is some(claims) {
    each_vote_is_a_claim(claims, map.sources)
    votes.support_needs_weight(map.votes_about(key), chosen)
  }
}

// However many sources of one group claim a value, they can't give it more than their highest
// weight, nor settle it if that's too little. `votes.copies_never_add_up` adds that they give it
// exactly that.
pub proof fn copies_count_once<K: Key + Copy + Owned, V: Key + Copy + Owned>(
  map: Agreement<K, V>,
  key: K,
  value: V,
  group: Text,
  most: Weight,
) {
  spec are_copies = every name: Text {
    if map.claim_by(name, key) == value {
      map.source(name) is some(source) and source.group == group and source.weight <= most
    }
  }

  claim if are_copies { (map.support(key).get(value) else 0) <= most }
  claim if are_copies and most < map.rule.support { map.answer(key) != :settled(value) }

  if are_copies {
    if map.claims.get(key) is some(claims) { each_vote_is_a_claim(claims, map.sources) }
    votes.copies_never_add_up(map.votes_about(key), value, group, most)
  }
}

// ---- Changes ----

// The rule, the claims and every other source are as they were.
spec fn only_source_changed<K: Key + Copy + Owned, V: Key + Copy + Owned>(
  before: Agreement<K, V>,
  after: Agreement<K, V>,
  name: Str,
) -> Bool {
  after.rule == before.rule
    and identical(after.claims, before.claims)
    and every other: Text { other == name or after.source(other) == before.source(other) }
}

// The rule, the sources and every other claim are as they were.
spec fn only_claim_changed<K: Key + Copy + Owned, V: Key + Copy + Owned>(
  before: Agreement<K, V>,
  after: Agreement<K, V>,
  source: Str,
  key: K,
) -> Bool {
  after.rule == before.rule and identical(after.sources, before.sources) and every name: Text {
    every other: K {
      (name == source and other == key)
        or after.claim_by(name, other) == before.claim_by(name, other)
    }
  }
}

// Each key whose answer changed is there once, with both its answers, and no other key is there.
spec fn are_the_changes<K: Key + Copy + Owned, V: Key + Copy + Owned>(
  changes: [Change<K, V>],
  before: Agreement<K, V>,
  after: Agreement<K, V>,
) -> Bool {
  (every key: K {
    changes.any(change => change.key == key) == (after.answer(key) != before.answer(key))
  })
    and (every change in changes {
      change.before == before.answer(change.key) and change.after == after.answer(change.key)
    })
    and every i in 0..changes.size {
      every j in 0..i { changes[i].key != changes[j].key }
    }
}

// ---- Copies ----

// The copy has its own weight, and shares a group with its original. That's the original's group,
// or if it had none, one that no source was in. Nothing else about any source has changed.
spec fn sources_are_copied<K: Key + Copy + Owned, V: Key + Copy + Owned>(
  before: Agreement<K, V>,
  after: Agreement<K, V>,
  original: Str,
  name: Str,
  weight: Weight,
) -> Bool {
  was = before.source(original) else return false
  group = after.source(original)?.group else return false
  after.source(original) == Source { weight: was.weight, group }
    and after.source(name) == Source { weight, group }
    and (was.group == group
      or (was.group is none and every _, source in before.sources { source.group != group }))
    and every other: Text {
      other == original or other == name or after.source(other) == before.source(other)
    }
}

// No source is in the group. It's named for the original, with more added only if that's taken.
spec fn is_new_group(group: Str, original: Str, sources: Map<Text, Source>) -> Bool {
  plain = "{original} and copies"
  group.starts_with(plain)
    and (every _, source in sources { source.group != group })
    and (group == plain or any _, source in sources { source.group == plain })
}

// The copy has exactly the claims that its original had, and every other source has those it had.
spec fn claims_are_copied<K: Key + Copy + Owned, V: Key + Copy + Owned>(
  before: Agreement<K, V>,
  after: Agreement<K, V>,
  original: Str,
  name: Str,
) -> Bool {
  after.rule == before.rule and every key: K {
    after.claim_by(name, key) == before.claim_by(original, key) and every other: Text {
      other == name or after.claim_by(other, key) == before.claim_by(other, key)
    }
  }
}

// ---- Updates ----
// These say what steps do when they're taken one by one.

// The second map has the sources and the claims that the steps leave in the first, and no others.
spec fn is_updated<K: Key + Copy + Owned, V: Key + Copy + Owned>(
  before: Agreement<K, V>,
  after: Agreement<K, V>,
  steps: [Step<K, V>],
) -> Bool {
  after.rule == before.rule
    and (every name: Text {
      after.source(name) == source_after(steps, name, before.source(name))
    })
    and every name: Text {
      every key: K {
        after.claim_by(name, key) == claim_after(steps, name, key, before.claim_by(name, key))
      }
    }
}

// A source's weight and group after some steps, or none if it's unknown then.
spec fn source_after<K: Key + Copy + Owned, V: Key + Copy + Owned>(
  steps: [Step<K, V>],
  name: Str,
  start: Source?,
) -> Source? {
  last = steps.last() else return start
  before = source_after(steps[..steps.size - 1], name, start)
  if last.source() == name { last.leaves_source(before) } else { before }
}

spec fn Step.leaves_source(self, before: Source?) -> Source? {
  match self {
    :add_source(_, weight, group) => Source { weight, group }
    :set_weight(_, weight) => before.map(source => Source { ..source, weight })
    :set_group(_, group) => before.map(source => Source { ..source, group })
    :remove_source(_) => none
    :submit(_, _, _) | :withdraw(_, _) | :edition(_, _) => before
  }
}

// The value that a source claims for a key after some steps.
spec fn claim_after<K: Key + Copy + Owned, V: Key + Copy + Owned>(
  steps: [Step<K, V>],
  name: Str,
  key: K,
  start: V?,
) -> V? {
  last = steps.last() else return start
  before = claim_after(steps[..steps.size - 1], name, key, start)
  if last.source() == name { last.leaves_claim(key, before) } else { before }
}

spec fn Step.leaves_claim(self, key: K, before: V?) -> V? {
  match self {
    :submit(_, named, value) => if named == key { some(value) } else { before }
    :withdraw(_, named) => if named == key { none } else { before }
    :edition(_, entries) => value_in(entries, key)
    :remove_source(_) => none
    :add_source(_, _, _) | :set_weight(_, _) | :set_group(_, _) => before
  }
}

spec fn value_in<K: Key + Copy + Owned, V: Key + Copy + Owned>(entries: [(K, V)], key: K) -> V? {
  claim if result is some(value) {
    any entry in entries { entry.0 == key and entry.1 == value }
  } else {
    every entry in entries { entry.0 != key }
  }

  last = entries.last() else return none
  if last.0 == key { some(last.1) } else { value_in(entries[..entries.size - 1], key) }
}

// None of the first `count` steps is bad at its turn.
spec fn are_good<K: Key + Copy + Owned, V: Key + Copy + Owned>(
  steps: [Step<K, V>],
  count: Int,
  sources: Map<Text, Source>,
) -> Bool {
  0 <= count <= steps.size
    and every at in 0..count { steps[at].is_good(source_at(steps, at, sources)) }
}

// The error gives the first bad step's position, its source, and why it's bad.
spec fn is_the_refusal<K: Key + Copy + Owned, V: Key + Copy + Owned>(
  error: UpdateError<K>,
  steps: [Step<K, V>],
  sources: Map<Text, Source>,
) -> Bool {
  at = error.position
  0 <= at < steps.size
    and are_good(steps, at, sources)
    and steps[at].source() == error.source
    and steps[at].is_bad_for(error.reason, source_at(steps, at, sources))
}

// The source that a step names, as the steps before it have left it.
spec fn source_at<K: Key + Copy + Owned, V: Key + Copy + Owned>(
  steps: [Step<K, V>],
  at: Int,
  sources: Map<Text, Source>,
) -> Source? {
  require 0 <= at < steps.size

  name = steps[at].source()
  source_after(steps[..at], name, sources.get(name))
}

spec fn Step.is_good(self, source: Source?) -> Bool {
  match self {
    :add_source(_, _, _) => source is none
    :edition(_, entries) => source is not none and agree(entries, entries.size)
    else => source is not none
  }
}

spec fn Step.is_bad_for(self, reason: Reason<K>, source: Source?) -> Bool {
  match reason {
    :unknown => source is none and self is not :add_source(_, _, _)
    :duplicate => source is not none and self is :add_source(_, _, _)
    :two_values(key) =>
      source is not none and self is :edition(_, entries) and first_disagree_on(entries, key)
  }
}

// The first `count` entries give no key two values.
spec fn agree<K: Key + Copy + Owned, V: Key + Copy + Owned>(entries: [(K, V)], count: Int) -> Bool {
  count <= entries.size and every i in 0..count {
    every j in 0..count { entries[i].0 != entries[j].0 or entries[i].1 == entries[j].1 }
  }
}

spec fn first_disagree_on<K: Key + Copy + Owned, V: Key + Copy + Owned>(
  entries: [(K, V)],
  key: K,
) -> Bool {
  any at in 0..entries.size {
    entries[at].0 == key and agree(entries, at) and not agree(entries, at + 1)
  }
}

// ---- Which keys are visited ----
// A recount is a call of `votes.tally`, which the claims count.

// How many keys a source has a claim about.
spec fn Agreement.key_count(self, source: Str) -> Int { @keys_by_source.get(source)?.size else 0 }

// A step names the key, or reweighs, regroups, replaces or removes a source that has a claim on it.
spec fn concern<K: Key + Copy + Owned, V: Key + Copy + Owned>(
  steps: [Step<K, V>],
  map: Agreement<K, V>,
  key: K,
) -> Bool {
  any step in steps {
    step.names(key) or (step.reworks_source() and map.claim_by(step.source(), key) is not none)
  }
}

spec fn Step.names(self, key: K) -> Bool {
  match self {
    :submit(_, named, _) | :withdraw(_, named) => named == key
    :edition(_, entries) => value_in(entries, key) is not none
    else => false
  }
}

spec fn Step.reworks_source(self) -> Bool {
  self is :set_weight(_, _) | :set_group(_, _) | :edition(_, _) | :remove_source(_)
}
