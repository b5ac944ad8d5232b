// Takes a list of steps as one update. All of its effect is worked out before anything is changed.

part of agreement

// Takes all the steps in order, or none of them if one is bad. Returns the keys whose answer at the
// end differs from that at the start, in no particular order.
pub fn Agreement.apply(edit self, steps: [Step<K, V>]) -> List<Change<K, V>> fails UpdateError<K> {
  claim succeeds == are_good(steps, steps.size, old @sources)
  claim if fails error {
    is_the_refusal(error, steps, old @sources) and identical(self, old self)
  }

  claim if succeeds { is_updated(old self, self, steps) }
  claim if succeeds { are_the_changes(result, old self, self) }

  // Nothing is counted but what the plan counts, and that's only keys that the steps concern.
  claim if succeeds {
    last Agreement<K, V>.plan returned made
      and votes.tally.calls.size <= made.claims.size
      and every key, _ in made.claims { concern(steps, old self, key) }
  }

  plan = @plan(steps)
  changes = @changes_to(plan.answers)
  spec planned = plan

  // The map hasn't changed so far, and nothing can fail from here on.
  store_sources(edit @sources, edit @copy_group_sizes, edit @keys_by_source, plan.revisions)
  store_answers(edit @lists, plan.answers)
  store_claims(edit @claims, take plan.claims)

  prove are_revised(@claims, old self, planned.revisions)
  prove every key: K {
    is_current(@lists.get(key), @claims.get(key), @sources, @rule)
  } by {
    planned_answer_is_current(planned, old self, @sources, key)
  }

  changes
}

// Returns what `apply` would, and changes nothing. The claim that they agree is in proved.stet.
pub fn Agreement.preview(self, steps: [Step<K, V>]) -> List<Change<K, V>> fails UpdateError<K> {
  claim if succeeds {
    last Agreement<K, V>.plan returned made and votes.tally.calls.size <= made.claims.size
  }

  @changes_to(@plan(steps).answers)
}

// What an update leaves of each source and key that it touches.
type Plan<K: Key + Copy + Owned, V: Key + Copy + Owned> {
  revisions: Map<Text, Revision<K, V>>,

  // A key that's left with no claims has an empty Map here, and an answer of none.
  claims: Map<K, Map<Text, V>>,
  answers: Map<K, Answer<V>?>,
}

fn Agreement.plan(self, steps: [Step<K, V>]) -> Plan<K, V> fails UpdateError<K> {
  claim succeeds == are_good(steps, steps.size, @sources)
  claim if fails error { is_the_refusal(error, steps, @sources) }
  claim if succeeds { result.fits(self) }
  claim if succeeds { revises_sources(result.revisions, steps, @sources) }
  claim if succeeds { revises_claims(result.revisions, steps) }

  // It takes up only the keys that the steps concern, and makes no more counts than it has keys.
  claim if succeeds {
    every key, _ in result.claims { concern(steps, self, key) }
  }

  claim votes.tally.calls.size <= if succeeds { result.claims.size } else { 0 }

  revisions = revise(@sources, steps)
  claims = @touched_by(revisions)
  answers = recount(claims, revisions, @sources, @rule)
  Plan { revisions, claims, answers }
}

// Returns each key whose answer may have changed, with all the claims that it's left with.
fn Agreement.touched_by(self, revisions: Map<Text, Revision<K, V>>) -> Map<K, Map<Text, V>> {
  claim are_touched(result, self, revisions)

  var touched = Map<K, Map<Text, V>>()
  for name, revision in revisions {
    invariant every other: Text {
      every key: K {
        touched_claim(touched, self, other, key)
          == if _rest.has(other) {
            @claim_by(other, key)
          } else {
            revised_claim(revisions, other, key, @claim_by(other, key))
          }
      }
    }

    invariant every key: K {
      touched.has(key)
        == any other, done in revisions { not _rest.has(other) and done.touches(self, other, key) }
    }

    @revise_claims(edit touched, name, revision)
  }

  touched
}

// Brings one source's claims up to date in `touched`. That starts with a copy of the map's claims
// about a key, once the key's answer may have changed.
fn Agreement.revise_claims(
  self,
  edit touched: Map<K, Map<Text, V>>,
  name: Str,
  revision: Revision<K, V>,
) {
  proved require every key: K {
    touched_claim(touched, self, name, key) == claim_in(@claims, name, key)
  }

  claim every other: Text {
    every key: K {
      spec before = touched_claim(old touched, self, other, key)
      touched_claim(touched, self, other, key)
        == if other == name { revision.claim_about(key, before) } else { before }
    }
  }

  claim every key: K {
    touched.has(key) == ((old touched).has(key) or revision.touches(self, name, key))
  }

  touches_all = not revision.keeps_claims or revision.source != @source(name)
  if touches_all and @keys_by_source.get(name) is some(keys) {
    for key in keys {
      invariant every done: K {
        touched.has(done) == ((old touched).has(done) or (keys.has(done) and not _rest.has(done)))
      }

      invariant every other: Text {
        every done: K {
          touched_claim(touched, self, other, done)
            == if other == name and not revision.keeps_claims and not _rest.has(done) {
              none
            } else {
              touched_claim(old touched, self, other, done)
            }
        }
      }

      edit claims = touched.get_or_insert_by(key, () => @claims_about(key))
      if not revision.keeps_claims { claims.swap_remove(name) }
    }
  }

  spec unedited = touched
  for key, edited in revision.edits {
    invariant every done: K {
      touched.has(done)
        == (unedited.has(done) or (revision.edits.has(done) and not _rest.has(done)))
    }

    invariant every other: Text {
      every done: K {
        touched_claim(touched, self, other, done)
          == if other == name and not _rest.has(done) and revision.edits.get(done) is some(made) {
            made
          } else {
            touched_claim(unedited, self, other, done)
          }
      }
    }

    edit claims = touched.get_or_insert_by(key, () => @claims_about(key))
    if edited is some(value) { claims.set(name, value) } else { claims.swap_remove(name) }
  }
}

// Counts each key once, with the weights and groups that the update leaves.
fn recount<K: Key + Copy + Owned, V: Key + Copy + Owned>(
  touched: Map<K, Map<Text, V>>,
  revisions: Map<Text, Revision<K, V>>,
  sources: Map<Text, Source>,
  rule: Rule,
) -> Map<K, Answer<V>?> {
  proved require every _, claims in touched {
    every name, _ in claims { revised_source(revisions, sources, name) is not none }
  }

  claim votes.tally.calls.size <= touched.size
  claim every key: K { result.has(key) == touched.has(key) }
  claim every key, listed in result { is_recounted(listed, touched[key], revisions, sources, rule) }

  var answers = Map<K, Answer<V>?>()
  for key, claims in touched {
    answers.set(
      key,
      if claims.is_empty() { none } else { answer_for(claims, sources, rule, revisions) },
    )
  }

  answers
}

// A key that's in no list is short of evidence, so joining or leaving that list isn't a change.
fn Agreement.changes_to(self, answers: Map<K, Answer<V>?>) -> List<Change<K, V>> {
  claim every key: K {
    result.any(change => change.key == key) == (answer_in(answers, self, key) != @answer(key))
  }

  claim every change in result {
    change.before == @answer(change.key) and change.after == answer_in(answers, self, change.key)
  }

  claim every i in 0..result.size {
    every j in 0..i { result[i].key != result[j].key }
  }

  var changes = List<Change<K, V>>()
  for key, listed in answers {
    invariant every change in changes {
      not _rest.has(change.key)
        and change.before != change.after
        and change.before == @answer(change.key)
        and change.after == answer_in(answers, self, change.key)
    }

    invariant every done: K {
      _rest.has(done)
        or answer_in(answers, self, done) == @answer(done)
        or changes.any(change => change.key == done)
    }

    before = @answer(key)
    after = listed else :short_of_evidence
    if after != before { changes.push(Change { key, before, after }) }
  }

  changes
}

fn store_sources<K: Key + Copy + Owned, V: Key + Copy + Owned>(
  edit sources: Map<Text, Source>,
  edit copy_group_sizes: Map<Text, Int>,
  edit keys_by_source: Map<Text, Set<K>>,
  revisions: Map<Text, Revision<K, V>>,
) {
  proved require every name: Text { sources.has(name) == keys_by_source.has(name) }
  proved require are_counted(copy_group_sizes, sources)
  claim every name: Text { sources.has(name) == keys_by_source.has(name) }
  claim are_counted(copy_group_sizes, sources)
  claim every name: Text {
    sources.get(name) == revised_source(revisions, old sources, name)
  }

  claim every name: Text {
    every key: K {
      is_indexed(keys_by_source, name, key)
        == stays_indexed(revisions, old keys_by_source, name, key)
    }
  }

  for name, revision in revisions {
    invariant every other: Text { sources.has(other) == keys_by_source.has(other) }
    invariant are_counted(copy_group_sizes, sources)
    invariant every other: Text {
      sources.get(other)
        == if _rest.has(other) {
          (old sources).get(other)
        } else {
          revised_source(revisions, old sources, other)
        }
    }

    invariant every other: Text {
      every key: K {
        is_indexed(keys_by_source, other, key)
          == if _rest.has(other) {
            is_indexed(old keys_by_source, other, key)
          } else {
            stays_indexed(revisions, old keys_by_source, other, key)
          }
      }
    }

    store_source(edit sources, edit copy_group_sizes, name, revision.source)
    if revision.source is not none {
      revision.revise_keys(edit keys_by_source.get_or_insert(name, Set()))
    } else {
      keys_by_source.swap_remove(name)
    }
  }
}

fn Revision.revise_keys(self, edit keys: Set<K>) {
  claim every key: K { keys.has(key) == @has_claim(key, (old keys).has(key)) }

  if not @keeps_claims { keys = Set() }
  for key, edited in @edits {
    if edited is none { keys.swap_remove(key) } else { keys.add(key) }
  }
}

fn store_answers<K: Key + Copy + Owned, V: Key + Copy + Owned>(
  edit lists: Lists<K, V>,
  answers: Map<K, Answer<V>?>,
) {
  claim every key: K { lists.get(key) == answer_to_store(answers, old lists, key) }

  for key, answer in answers { lists.set(key, answer) }
}

fn store_claims<K: Key + Copy + Owned, V: Key + Copy + Owned>(
  edit stored: Map<K, Map<Text, V>>,
  take touched: Map<K, Map<Text, V>>,
) {
  claim every key: K {
    are_same_claims(stored.get(key), claims_to_store(old touched, old stored, key))
  }

  for at, (key, claims) in take touched.into_list() {
    invariant every other: K {
      are_same_claims(
        stored.get(other),
        if (old touched).position(other) is some(turn) and turn >= at {
          (old stored).get(other)
        } else {
          claims_to_store(old touched, old stored, other)
        },
      )
    }

    if claims.is_empty() {
      stored.swap_remove(key)
    } else {
      edit kept = stored.get_or_insert(key, Map())
      earlier_size = kept.size
      kept = claims
      free_spare_room(edit kept, earlier_size)
    }
  }
}
