// Takes a list of steps as one update. All of its effect is worked out before anything is changed.

part of agreement

// Takes all the steps in order, or none of them if one is bad. Returns the keys whose answer at the
// end differs from that at the start, in no particular order.
pub fn Agreement.apply(edit self, steps: [Step<K, V>]) -> List<Change<K, V>> fails UpdateError<K> {
  plan = @plan(steps)
  changes = @changes_to(plan.answers)
  store_sources(edit @sources, edit @keys_by_source, plan.revisions)
  store_answers(edit @lists, plan.answers)
  store_claims(edit @claims, take plan.claims)
  changes
}

// Returns what `apply` would, and changes nothing.
pub fn Agreement.preview(self, steps: [Step<K, V>]) -> List<Change<K, V>> fails UpdateError<K> {
  @changes_to(@plan(steps).answers)
}

// What an update leaves of each source and key that it touches.
type Plan<K: Key + Copy + Owned, V: Key + Copy + Owned> {
  revisions: Map<Text, Revision<K, V>>,

  // A key that's left with no claims has an empty Map here, and an answer of none.
  claims: Map<K, Map<Text, V>>,
  answers: Map<K, Answer<V>?>,
}

fn Agreement.plan(self, steps: [Step<K, V>]) -> Plan<K, V> fails UpdateError<K> {
  revisions = revise(@sources, steps)
  var claims = Map<K, Map<Text, V>>()
  for name, revision in revisions { @revise_claims(edit claims, name, revision) }
  answers = recount(claims, revisions, @sources, @rule)
  Plan { revisions, claims, answers }
}

// Brings one source's claims up to date in `touched`. That starts with a copy of the map's claims
// about a key, once the key's answer may have changed.
fn Agreement.revise_claims(
  self,
  edit touched: Map<K, Map<Text, V>>,
  name: Str,
  revision: Revision<K, V>,
) {
  touches_all = not revision.keeps_claims or revision.source != @source(name)
  if touches_all and @keys_by_source.get(name) is some(keys) {
    for key in keys {
      edit claims = touched.get_or_insert_by(key, () => @claims_about(key))
      if not revision.keeps_claims { claims.swap_remove(name) }
    }
  }

  for key, edited in revision.edits {
    edit claims = touched.get_or_insert_by(key, () => @claims_about(key))
    if edited is some(value) { claims.set(name, value) } else { claims.swap_remove(name) }
  }
}

// Counts each key once, with the weights and groups that the update leaves.
fn recount<K: Key + Copy + Owned, V: Key + Copy + Owned>(
  touched: Map<K, Map<Text, V>>,
  revisions: Map<Text, Revision<K, V>>,
  sources: Map<Text, Source>,
  rule: Rule,
) -> Map<K, Answer<V>?> {
  var answers = Map<K, Answer<V>?>()
  for key, claims in touched {
    cast = claims.map((name, value) => {
      source =
        revised_source(revisions, sources, name) else panic("a source that's removed has no claims")
      Vote { value, weight: source.weight, group: source.group }
    })

    answers.set(key, if claims.is_empty() { none } else { verdict.decide(cast, rule) })
  }

  answers
}

fn revised_source<K: Key + Copy + Owned, V: Key + Copy + Owned>(
  revisions: Map<Text, Revision<K, V>>,
  sources: Map<Text, Source>,
  name: Str,
) -> read Source? {
  if revisions.get(name) is some(revision) { revision.source } else { sources.get(name) }
}

// A key that's in no list is short of evidence, so joining or leaving that list isn't a change.
fn Agreement.changes_to(self, answers: Map<K, Answer<V>?>) -> List<Change<K, V>> {
  var changes = List<Change<K, V>>()
  for key, listed in answers {
    before = @answer(key)
    after = listed else :short_of_evidence
    if after != before { changes.push(Change { key, before, after }) }
  }

  changes
}

fn store_sources<K: Key + Copy + Owned, V: Key + Copy + Owned>(
  edit sources: Map<Text, Source>,
  edit keys_by_source: Map<Text, Set<K>>,
  revisions: Map<Text, Revision<K, V>>,
) {
  for name, revision in revisions {
    if revision.source is some(source) {
      sources.set(name, source)
      revision.revise_keys(edit keys_by_source.get_or_insert(name, Set()))
    } else {
      sources.swap_remove(name)
      keys_by_source.swap_remove(name)
    }
  }
}

fn Revision.revise_keys(self, edit keys: Set<K>) {
  if not @keeps_claims { keys = Set() }
  for key, edited in @edits {
    if edited is none { keys.swap_remove(key) } else { keys.add(key) }
  }
}

fn store_answers<K: Key + Copy + Owned, V: Key + Copy + Owned>(
  edit lists: Lists<K, V>,
  answers: Map<K, Answer<V>?>,
) {
  for key, answer in answers { lists.set(key, answer) }
}

fn store_claims<K: Key + Copy + Owned, V: Key + Copy + Owned>(
  edit stored: Map<K, Map<Text, V>>,
  take touched: Map<K, Map<Text, V>>,
) {
  for key, claims in take touched {
    if claims.is_empty() { stored.swap_remove(key) } else { stored.set(key, claims) }
  }
}
