// The terms that the claims about updates are written in. They say what steps do when they're taken
// one by one. None of this is compiled.

part of agreement

// A source's weight and group after some steps, or none if it's unknown then.
spec fn source_after<K: Key + Copy + Owned, V: Key + Copy + Owned>(
  steps: [Step<K, V>],
  name: Str,
  start: Source?,
) -> Source? {
  last = steps.last() else return start
  before = source_after(steps[..steps.size - 1], name, start)
  if last.source() == name { last.leaves_source(before) } else { before }
}

spec fn Step.leaves_source(self, before: Source?) -> Source? {
  match self {
    :add_source(_, weight, group) => Source { weight, group }
    :set_weight(_, weight) => before.map(source => Source { ..source, weight })
    :set_group(_, group) => before.map(source => Source { ..source, group })
    :remove_source(_) => none
    :submit(_, _, _) | :withdraw(_, _) | :edition(_, _) => before
  }
}

// The value that a source claims for a key after some steps.
spec fn claim_after<K: Key + Copy + Owned, V: Key + Copy + Owned>(
  steps: [Step<K, V>],
  name: Str,
  key: K,
  start: V?,
) -> V? {
  last = steps.last() else return start
  before = claim_after(steps[..steps.size - 1], name, key, start)
  if last.source() == name { last.leaves_claim(key, before) } else { before }
}

spec fn Step.leaves_claim(self, key: K, before: V?) -> V? {
  match self {
    :submit(_, named, value) => if named == key { some(value) } else { before }
    :withdraw(_, named) => if named == key { none } else { before }
    :edition(_, entries) => value_in(entries, key)
    :remove_source(_) => none
    :add_source(_, _, _) | :set_weight(_, _) | :set_group(_, _) => before
  }
}

spec fn value_in<K: Key + Copy + Owned, V: Key + Copy + Owned>(entries: [(K, V)], key: K) -> V? {
  claim if result is some(value) {
    any entry in entries { entry.0 == key and entry.1 == value }
  } else {
    every entry in entries { entry.0 != key }
  }

  last = entries.last() else return none
  if last.0 == key { some(last.1) } else { value_in(entries[..entries.size - 1], key) }
}

// None of the first `count` steps is bad at its turn.
spec fn are_good<K: Key + Copy + Owned, V: Key + Copy + Owned>(
  steps: [Step<K, V>],
  count: Int,
  sources: Map<Text, Source>,
) -> Bool {
  0 <= count <= steps.size
    and every at in 0..count { steps[at].is_good(source_at(steps, at, sources)) }
}

// The error gives the first bad step's position, its source, and why it's bad.
spec fn is_the_refusal<K: Key + Copy + Owned, V: Key + Copy + Owned>(
  error: UpdateError<K>,
  steps: [Step<K, V>],
  sources: Map<Text, Source>,
) -> Bool {
  at = error.position
  0 <= at < steps.size
    and are_good(steps, at, sources)
    and steps[at].source() == error.source
    and steps[at].is_bad_for(error.reason, source_at(steps, at, sources))
}

// The source that a step names, as the steps before it have left it.
spec fn source_at<K: Key + Copy + Owned, V: Key + Copy + Owned>(
  steps: [Step<K, V>],
  at: Int,
  sources: Map<Text, Source>,
) -> Source? {
  require 0 <= at < steps.size

  name = steps[at].source()
  source_after(steps[..at], name, sources.get(name))
}

spec fn Step.is_good(self, source: Source?) -> Bool {
  match self {
    :add_source(_, _, _) => source is none
    :edition(_, entries) => source is not none and agree(entries, entries.size)
    else => source is not none
  }
}

spec fn Step.is_bad_for(self, reason: Reason<K>, source: Source?) -> Bool {
  match reason {
    :unknown => source is none and self is not :add_source(_, _, _)
    :duplicate => source is not none and self is :add_source(_, _, _)
    :two_values(key) =>
      source is not none and self is :edition(_, entries) and first_disagree_on(entries, key)
  }
}

// The first `count` entries give no key two values.
spec fn agree<K: Key + Copy + Owned, V: Key + Copy + Owned>(entries: [(K, V)], count: Int) -> Bool {
  count <= entries.size and every i in 0..count {
    every j in 0..count { entries[i].0 != entries[j].0 or entries[i].1 == entries[j].1 }
  }
}

spec fn first_disagree_on<K: Key + Copy + Owned, V: Key + Copy + Owned>(
  entries: [(K, V)],
  key: K,
) -> Bool {
  any at in 0..entries.size {
    entries[at].0 == key and agree(entries, at) and not agree(entries, at + 1)
  }
}

// The second map has the sources and the claims that the steps leave in the first, and no others.
spec fn is_updated<K: Key + Copy + Owned, V: Key + Copy + Owned>(
  before: Agreement<K, V>,
  after: Agreement<K, V>,
  steps: [Step<K, V>],
) -> Bool {
  after.rule == before.rule
    and (every name: Text {
      after.source(name) == source_after(steps, name, before.source(name))
    })
    and every name: Text {
      every key: K {
        after.claim_by(name, key) == claim_after(steps, name, key, before.claim_by(name, key))
      }
    }
}

// A step names the key, or reweighs, regroups, replaces or removes a source that has a claim on it.
spec fn concern<K: Key + Copy + Owned, V: Key + Copy + Owned>(
  steps: [Step<K, V>],
  map: Agreement<K, V>,
  key: K,
) -> Bool {
  any step in steps {
    step.names(key) or (step.reworks_source() and map.claim_by(step.source(), key) is not none)
  }
}

spec fn Step.names(self, key: K) -> Bool {
  match self {
    :submit(_, named, _) | :withdraw(_, named) => named == key
    :edition(_, entries) => value_in(entries, key) is not none
    else => false
  }
}

spec fn Step.reworks_source(self) -> Bool {
  self is :set_weight(_, _) | :set_group(_, _) | :edition(_, _) | :remove_source(_)
}
