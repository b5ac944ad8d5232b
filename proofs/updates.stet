// What an update's helpers promise one another.

part of agreement

// The source's claim about a key, given the one that's stored in the map.
spec fn Revision.claim_about(self, key: K, stored: V?) -> V? {
  if @edits.get(key) is some(edited) { edited } else if @keeps_claims { stored } else { none }
}

// A source that's been removed has no claims.
spec fn Revision.is_sound(self) -> Bool {
  @source is not none or (not @keeps_claims and @edits.is_empty())
}

spec fn revised_claim<K: Key + Copy + Owned, V: Key + Copy + Owned>(
  revisions: Map<Text, Revision<K, V>>,
  name: Str,
  key: K,
  stored: V?,
) -> V? {
  if revisions.get(name) is some(revision) { revision.claim_about(key, stored) } else { stored }
}

spec fn revises_sources<K: Key + Copy + Owned, V: Key + Copy + Owned>(
  revisions: Map<Text, Revision<K, V>>,
  steps: [Step<K, V>],
  sources: Map<Text, Source>,
) -> Bool {
  every name: Text {
    revised_source(revisions, sources, name) == source_after(steps, name, sources.get(name))
  }
}

spec fn revises_claims<K: Key + Copy + Owned, V: Key + Copy + Owned>(
  revisions: Map<Text, Revision<K, V>>,
  steps: [Step<K, V>],
) -> Bool {
  every name: Text {
    every key: K {
      every stored: V? {
        revised_claim(revisions, name, key, stored) == claim_after(steps, name, key, stored)
      }
    }
  }
}

spec fn are_edits_of<K: Key + Copy + Owned, V: Key + Copy + Owned>(
  edits: Map<K, V?>,
  entries: [(K, V)],
) -> Bool {
  every key: K {
    if edits.get(key) is some(edited) {
      edited is not none and edited == value_in(entries, key)
    } else {
      value_in(entries, key) is none
    }
  }
}
