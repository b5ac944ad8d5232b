// What an update's helpers promise one another.

part of agreement

// The source's claim about a key, given the one that's stored in the map.
spec fn Revision.claim_about(self, key: K, stored: V?) -> V? {
  if @edits.get(key) is some(edited) { edited } else if @keeps_claims { stored } else { none }
}

// A source that's been removed has no claims.
spec fn Revision.is_sound(self) -> Bool {
  @source is not none or (not @keeps_claims and @edits.is_empty())
}

spec fn revised_source<K: Key + Copy + Owned, V: Key + Copy + Owned>(
  revisions: Map<Text, Revision<K, V>>,
  sources: Map<Text, Source>,
  name: Str,
) -> Source? {
  if revisions.get(name) is some(revision) { revision.source } else { sources.get(name) }
}

spec fn revised_claim<K: Key + Copy + Owned, V: Key + Copy + Owned>(
  revisions: Map<Text, Revision<K, V>>,
  name: Str,
  key: K,
  stored: V?,
) -> V? {
  if revisions.get(name) is some(revision) { revision.claim_about(key, stored) } else { stored }
}

spec fn revises_sources<K: Key + Copy + Owned, V: Key + Copy + Owned>(
  revisions: Map<Text, Revision<K, V>>,
  steps: [Step<K, V>],
  sources: Map<Text, Source>,
) -> Bool {
  every name: Text {
    revised_source(revisions, sources, name) == source_after(steps, name, sources.get(name))
  }
}

spec fn revises_claims<K: Key + Copy + Owned, V: Key + Copy + Owned>(
  revisions: Map<Text, Revision<K, V>>,
  steps: [Step<K, V>],
) -> Bool {
  every name: Text {
    every key: K {
      every stored: V? {
        revised_claim(revisions, name, key, stored) == claim_after(steps, name, key, stored)
      }
    }
  }
}

spec fn are_edits_of<K: Key + Copy + Owned, V: Key + Copy + Owned>(
  edits: Map<K, V?>,
  entries: [(K, V)],
) -> Bool {
  every key: K {
    if edits.get(key) is some(edited) {
      edited is not none and edited == value_in(entries, key)
    } else {
      value_in(entries, key) is none
    }
  }
}

// A source's claim about a key, if the claims in `touched` took the place of the stored ones.
spec fn touched_claim<K: Key + Copy + Owned, V: Key + Copy + Owned>(
  touched: Map<K, Map<Text, V>>,
  map: Agreement<K, V>,
  name: Str,
  key: K,
) -> V? {
  if touched.get(key) is some(claims) { claims.get(name) } else { claim_in(map.claims, name, key) }
}

// Whether a source's revision makes a key one of those that are recounted.
spec fn Revision.touches(self, map: Agreement<K, V>, name: Str, key: K) -> Bool {
  @edits.has(key)
    or (claim_in(map.claims, name, key) is not none
      and (not @keeps_claims or @source != map.sources.get(name)))
}

spec fn revised_votes<K: Key + Copy + Owned, V: Key + Copy + Owned>(
  claims: Map<Text, V>,
  revisions: Map<Text, Revision<K, V>>,
  sources: Map<Text, Source>,
) -> [Vote<V>] {
  claims.entry_list()
    .map(entry => vote_by(revised_source(revisions, sources, entry.key), entry.value))
}

spec fn is_recounted<K: Key + Copy + Owned, V: Key + Copy + Owned>(
  listed: Answer<V>?,
  claims: Map<Text, V>,
  revisions: Map<Text, Revision<K, V>>,
  sources: Map<Text, Source>,
  rule: Rule,
) -> Bool {
  answer = listed else return claims.is_empty()
  not claims.is_empty()
    and verdict.is_right(answer, revised_votes(claims, revisions, sources), rule)
}

proof fn stored_sources_vote_alike<K: Key + Copy + Owned, V: Key + Copy + Owned>(
  claims: Map<Text, V>,
  revisions: Map<Text, Revision<K, V>>,
  before: Map<Text, Source>,
  after: Map<Text, Source>,
) {
  require every name: Text { after.get(name) == revised_source(revisions, before, name) }
  claim identical(current_votes(claims, after), revised_votes(claims, revisions, before))
}

spec fn answer_in<K: Key + Copy + Owned, V: Key + Copy + Owned>(
  answers: Map<K, Answer<V>?>,
  map: Agreement<K, V>,
  key: K,
) -> Answer<V> {
  listed = answers.get(key) else return map.answer(key)
  listed else :short_of_evidence
}

spec fn claims_to_store<K: Key + Copy + Owned, V: Key + Copy + Owned>(
  touched: Map<K, Map<Text, V>>,
  stored: Map<K, Map<Text, V>>,
  key: K,
) -> Map<Text, V>? {
  claims = touched.get(key) else return stored.get(key)
  if claims.is_empty() { none } else { claims }
}

spec fn Revision.has_claim(self, key: K, had_claim: Bool) -> Bool {
  if @edits.get(key) is some(edited) { edited is not none } else { @keeps_claims and had_claim }
}

spec fn is_indexed<K: Key + Copy + Owned>(
  keys_by_source: Map<Text, Set<K>>,
  name: Str,
  key: K,
) -> Bool {
  keys_by_source.get(name) is some(keys) and keys.has(key)
}

spec fn stays_indexed<K: Key + Copy + Owned, V: Key + Copy + Owned>(
  revisions: Map<Text, Revision<K, V>>,
  keys_by_source: Map<Text, Set<K>>,
  name: Str,
  key: K,
) -> Bool {
  before = is_indexed(keys_by_source, name, key)
  revision = revisions.get(name) else return before
  revision.source is not none and revision.has_claim(key, before)
}

spec fn are_revised<K: Key + Copy + Owned, V: Key + Copy + Owned>(
  stored: Map<K, Map<Text, V>>,
  map: Agreement<K, V>,
  revisions: Map<Text, Revision<K, V>>,
) -> Bool {
  every name: Text {
    every key: K {
      claim_in(stored, name, key)
        == revised_claim(revisions, name, key, claim_in(map.claims, name, key))
    }
  }
}

// The plan's claims and answers are those that its revisions make of this map.
spec fn Plan.fits(self, map: Agreement<K, V>) -> Bool {
  (every _, revision in @revisions { revision.is_sound() })
    and are_touched(@claims, map, @revisions)
    and (every key: K { @answers.has(key) == @claims.has(key) })
    and every key, listed in @answers {
      @claims.get(key) is some(claims)
        and is_recounted(listed, claims, @revisions, map.sources, map.rule)
    }
}

// `touched` has just the keys that the revisions touch, each with the claims that they leave it.
spec fn are_touched<K: Key + Copy + Owned, V: Key + Copy + Owned>(
  touched: Map<K, Map<Text, V>>,
  map: Agreement<K, V>,
  revisions: Map<Text, Revision<K, V>>,
) -> Bool {
  (every key: K {
    touched.has(key) == any name, revision in revisions { revision.touches(map, name, key) }
  })
    and every name: Text {
      every key: K {
        touched_claim(touched, map, name, key)
          == revised_claim(revisions, name, key, claim_in(map.claims, name, key))
      }
    }
}

// Once the sources are stored, a touched key's planned answer is right. So is any other key's old
// one, since none of its sources has changed.
proof fn planned_answer_is_current<K: Key + Copy + Owned, V: Key + Copy + Owned>(
  plan: Plan<K, V>,
  map: Agreement<K, V>,
  sources: Map<Text, Source>,
  key: K,
) {
  require plan.fits(map)
  require every name: Text {
    sources.get(name) == revised_source(plan.revisions, map.sources, name)
  }

  claim is_current(
    answer_to_store(plan.answers, map.lists, key),
    claims_to_store(plan.claims, map.claims, key),
    sources,
    map.rule,
  )

  if plan.claims.get(key) is some(claims) {
    stored_sources_vote_alike(claims, plan.revisions, map.sources, sources)
  } else if map.claims.get(key) is some(claims) {
    other_sources_are_ignored(claims, map.sources, sources)
  }
}

spec fn answer_to_store<K: Key + Copy + Owned, V: Key + Copy + Owned>(
  answers: Map<K, Answer<V>?>,
  lists: Lists<K, V>,
  key: K,
) -> Answer<V>? {
  if answers.get(key) is some(listed) { listed } else { lists.get(key) }
}

// One of the first `count` steps is behind each reason that a revision has to touch a key.
spec fn are_called_for<K: Key + Copy + Owned, V: Key + Copy + Owned>(
  revisions: Map<Text, Revision<K, V>>,
  steps: [Step<K, V>],
  count: Int,
  sources: Map<Text, Source>,
) -> Bool {
  count <= steps.size and every name, revision in revisions {
    (every key: K {
      if revision.edits.has(key) {
        any at in 0..count { steps[at].names(key) }
      }
    })
      and if sources.has(name)
          and (not revision.keeps_claims or revision.source != sources.get(name)) {
            any at in 0..count { steps[at].source() == name and steps[at].reworks_source() }
          }
  }
}
