// A map where several weighted sources each make a claim about a key, and a value stands only while
// it has enough support and a clear lead.

pub module

part copies, promises, recounts, steps, tables, updates
part proofs/answers, proofs/copies, proofs/tables, proofs/updates

must not panic

import ./lists { Lists }
import ./verdict
import ./votes { Vote }

pub type Weight = votes.Weight
pub type Support = votes.Support
pub type Threshold = verdict.Threshold
pub type Rule = verdict.Rule
pub type Answer<V> = verdict.Answer<V>

// Sources that name the same group aren't independent. One with no group stands alone.
pub data Source { weight: Weight, group: Text? }

// A key whose answer has changed. A change in support alone doesn't count.
pub data Change<K, V> { key: K, before: Answer<V>, after: Answer<V> }

// Each case holds the source's name.
pub type SourceError = unknown(Text) | duplicate(Text)

SourceError is Shown {
  fn text(self) -> Text {
    match self {
      :unknown(name) => "there's no source named {name}"
      :duplicate(name) => "there's already a source named {name}"
    }
  }
}

pub type Agreement<K: Key + Copy + Owned, V: Key + Copy + Owned> {
  pub readonly rule: Rule,
  sources: Map<Text, Source>,

  // How many sources are in each group that has " and copies" in its name, whoever named it. It
  // lets a copy find a free name for a group without looking through the sources.
  copy_group_sizes: Map<Text, Int>,

  // The value that each source claims for each key. A key is removed with its last claim.
  claims: Map<K, Map<Text, V>>,

  // The keys that each source has a claim about, so that a change to it can skip all the others.
  keys_by_source: Map<Text, Set<K>>,
  lists: Lists<K, V>,
}
  claim every name: Text { @sources.has(name) == @keys_by_source.has(name) }
  claim are_counted(@copy_group_sizes, @sources)

  // A source is indexed under exactly the keys that it has a claim about.
  claim every name: Text {
    every key: K {
      (@claims.get(key) is some(claims) and claims.has(name))
        == (@keys_by_source.get(name) is some(keys) and keys.has(key))
    }
  }

  // The lists are never out of date.
  claim every key: K {
    is_current(@lists.get(key), @claims.get(key), @sources, @rule)
  }

pub fn Agreement.new(rule: Rule) -> Agreement<K, V> {
  claim result.rule == rule and result.sources.is_empty() and result.claims.is_empty()
  claim every name: Text { result.source(name) is none }

  Agreement {
    rule,
    sources: Map(),
    copy_group_sizes: Map(),
    claims: Map(),
    keys_by_source: Map(),
    lists: Lists.new(),
  }
}

// A source has to be added before it's used, so that a misspelled name can't become a second voice.
pub fn Agreement.add_source(edit self, name: Str, weight: Weight, group: Str? = none)
    fails SourceError {
  claim if (old @sources).has(name) { fails :duplicate(name) } else { succeeds }
  claim if succeeds {
    @source(name) is some(added) and added.weight == weight and added.group == group
  } else {
    identical(self, old self)
  }

  claim only_source_changed(old self, self, name)

  if @sources.has(name) { fail :duplicate(name) }
  spec earlier = @sources
  @keys_by_source[name] = Set()
  store_source(edit @sources, edit @copy_group_sizes, name, Source { weight, group })
  prove every _, claims in @claims {
    identical(current_votes(claims, @sources), current_votes(claims, earlier))
  } by {
    other_sources_are_ignored(claims, earlier, @sources)
  }
}

// Changes a source's weight, and returns the keys whose answer changed, in no particular order.
pub fn Agreement.set_weight(edit self, source: Str, weight: Weight) -> List<Change<K, V>>
    fails SourceError {
  claim if (old @sources).has(source) { succeeds } else { fails :unknown(source) }
  claim if succeeds {
    @sources[source].weight == weight
      and @sources[source].group == (old @sources)[source].group
      and are_the_changes(result, old self, self)
  } else {
    identical(self, old self)
  }

  claim only_source_changed(old self, self, source)

  // Only this source's keys are recounted.
  claim before votes_for<K, V>(claims, _, _) { claims.has(source) }
  claim votes.tally.calls.size <= (old self).key_count(source)

  current = @sources.get(source) else fail :unknown(source)
  @replace_and_recount(source, Source { ..current, weight })
}

// Moves a source to a group, or with none makes it independent. It returns what set_weight does.
pub fn Agreement.set_group(edit self, source: Str, group: Str?) -> List<Change<K, V>>
    fails SourceError {
  claim if (old @sources).has(source) { succeeds } else { fails :unknown(source) }
  claim if succeeds {
    @sources[source].group == group
      and @sources[source].weight == (old @sources)[source].weight
      and are_the_changes(result, old self, self)
  } else {
    identical(self, old self)
  }

  claim only_source_changed(old self, self, source)

  // Only this source's keys are recounted.
  claim before votes_for<K, V>(claims, _, _) { claims.has(source) }
  claim votes.tally.calls.size <= (old self).key_count(source)

  current = @sources.get(source) else fail :unknown(source)
  @replace_and_recount(source, Source { ..current, group })
}

// Records a source's claim about a key, in place of any that it made before.
pub fn Agreement.submit(edit self, source: Str, key: K, take value: V) fails SourceError {
  claim if (old @sources).has(source) { succeeds } else { fails :unknown(source) }
  claim if succeeds { @claim_by(source, key) == old value } else { identical(self, old self) }
  claim only_claim_changed(old self, self, source, key)

  if not @sources.has(source) { fail :unknown(source) }
  @claims.get_or_insert(key, Map()).set(source, value)
  @keys_by_source[source].add(key)
  @lists.set(key, answer_for<K, V>(@claims[key], @sources, @rule))
}

// Takes back a source's claim about a key, if it has one.
pub fn Agreement.withdraw(edit self, source: Str, key: K) fails SourceError {
  claim if (old @sources).has(source) { succeeds } else { fails :unknown(source) }
  claim if succeeds { @claim_by(source, key) is none } else { identical(self, old self) }
  claim only_claim_changed(old self, self, source, key)

  if not @sources.has(source) { fail :unknown(source) }
  edit claims = @claims.get(key) else return
  if claims.swap_remove(source) is none { return }
  @keys_by_source[source].swap_remove(key)
  if claims.is_empty() {
    @claims.swap_remove(key)
    @lists.set(key, none)
  } else {
    free_spare_room(edit claims, claims.size + 1)
    @lists.set(key, answer_for<K, V>(claims, @sources, @rule))
  }
}

// A key that has no claims is short of evidence, though it isn't in that list.
pub fn Agreement.answer(self, key: K) -> Answer<V> {
  claim verdict.is_right(result, @votes_about(key), @rule)

  @lists.get(key) else :short_of_evidence
}

// Each key that has a claim is in one of these three lists, which are in no particular order.
pub fn Agreement.settled(self) -> read Map<K, V> {
  claim every key: K {
    if @answer(key) is :settled(value) { result.get(key) == value } else { not result.has(key) }
  }

  @lists.settled
}

pub fn Agreement.disputed(self) -> read Set<K> {
  claim every key: K { result.has(key) == (@answer(key) is :disputed) }

  @lists.disputed
}

pub fn Agreement.short_of_evidence(self) -> read Set<K> {
  claim every key: K {
    result.has(key) == (@answer(key) is :short_of_evidence and @votes_about(key).size > 0)
  }

  @lists.short_of_evidence
}

pub fn Agreement.source(self, name: Str) -> read Source? { @sources.get(name) }

// Lends every source's weight and group, by its name.
pub fn Agreement.sources(self) -> read Map<Text, Source> {
  claim every name: Text { result.get(name) == @source(name) }

  @sources
}

// Returns the value that a source claims for each of its keys, or none if the source is unknown.
pub fn Agreement.claims_by(self, source: Str) -> Map<K, V>? {
  claim (result is none) == (@source(source) is none)
  claim if result is some(claims) {
    every key: K { claims.get(key) == @claim_by(source, key) }
  }

  keys = try @keys_by_source.get(source)
  var claims = Map<K, V>()
  for key in keys {
    invariant every other: K {
      if _rest.has(other) {
        not claims.has(other)
      } else {
        claims.get(other) == @claim_by(source, other)
      }
    }

    claims.set(key, @claims[key][source])
  }

  claims
}

// Returns the value that a source claims for a key.
pub fn Agreement.claim_by(self, source: Str, key: K) -> read V? {
  (try @claims.get(key)).get(source)
}

// Returns the value that each source claims for a key, by the source's name.
pub fn Agreement.claims_about(self, key: K) -> Map<Text, V> {
  claim every source: Text { result.get(source) == @claim_by(source, key) }

  @claims.get(key) else Map()
}

// Returns the support of each value that's claimed for a key, which is what its answer rests on.
pub fn Agreement.support(self, key: K) -> Map<V, Support> {
  claim every value: V {
    (result.get(value) else 0) == votes.support(@votes_about(key), value)
  }

  claim every value: V {
    result.has(value) == any source: Text { @claim_by(source, key) == value }
  }

  claims = @claims.get(key) else return Map()
  prove every vote in @votes_about(key) {
    any source: Text { @claim_by(source, key) == vote.value }
  } by {
    each_vote_is_a_claim(claims, @sources)
  }

  votes.tally(votes_for<K, V>(claims, @sources))
}
