// Why a copy that's no heavier than its original changes no answer.

part of agreement

proof fn light_copy_is_ignored<K: Key + Copy + Owned, V: Key + Copy + Owned>(
  before: Agreement<K, V>,
  after: Agreement<K, V>,
  original: Str,
  name: Str,
  weight: Weight,
  key: K,
) {
  require before.source(name) is none
  require before.source(original) is some(was) and weight <= was.weight
  require sources_are_copied(before, after, original, name, weight)
  require claims_are_copied(before, after, original, name)
  claim after.answer(key) == before.answer(key)

  if before.claim_by(original, key) is some(copied) {
    claims = before.claims[key]
    at = claims.position(original) else 0
    group = after.sources[original].group else ""
    earlier = current_votes(claims, before.sources)
    regrouped = current_votes(claims, after.sources)
    later = after.votes_about(key)
    echo = Vote<V> { value: copied, weight, group }

    // The original's vote may have gained a group.
    prove every value: V {
      votes.support(earlier, value) == votes.support(regrouped, value)
    } by {
      each_vote_is_a_claim(claims, before.sources)
      each_vote_is_a_claim(claims, after.sources)
      if before.sources[original].group is none {
        votes.lone_group_is_ignored(earlier, regrouped, at, group, value)
      } else {
        other_sources_are_ignored(claims, before.sources, after.sources)
      }
    }

    // The copy's vote has joined it, somewhere among the others.
    prove after.claim_by(name, key) == copied
    one_more_claim<V>(claims, after.claims[key], after.sources, name, copied)
    prove every value: V {
      votes.support(regrouped, value) == votes.support(later, value)
    } by {
      votes.echo_is_ignored(regrouped, at, echo, value)
      votes.order_is_ignored(regrouped + [echo], later, value)
    }

    verdict.one_right_answer(earlier, later, before.rule, before.answer(key), after.answer(key))
  } else {
    history_is_ignored(before, after, key)
  }
}

proof fn one_more_claim<V: Key + Copy + Owned>(
  before: Map<Text, V>,
  after: Map<Text, V>,
  sources: Map<Text, Source>,
  name: Text,
  value: V,
) {
  require not before.has(name) and after.get(name) == some(value)
  require every other: Text { other == name or after.get(other) == before.get(other) }
  claim is_permutation(
    current_votes(before, sources) + [vote_by(sources.get(name), value)],
    current_votes(after, sources),
  )

  added = MapEntry<Text, V> { key: name, value }
  grown = before.entry_list() + [added]
  prove every entry in grown + after.entry_list() {
    grown.count_of(entry) == after.entry_list().count_of(entry)
  } by {
    listed_once(before, entry, before.size)
    listed_once(after, entry, after.size)
  }

  permutation_map(grown, after.entry_list(), entry => vote_by(sources.get(entry.key), entry.value))
}

// Among a Map's first `count` entries, each is there once.
proof fn listed_once<V: Key + Copy + Owned>(
  claims: Map<Text, V>,
  entry: MapEntry<Text, V>,
  count: Int,
) {
  require 0 <= count <= claims.size
  claim claims.entry_list()[..count].count_of(entry)
    == if claims.position(entry.key) is some(at)
        and at < count
        and claims[entry.key] == entry.value {
          1
        } else {
          0
        }

  if count > 0 { listed_once(claims, entry, count - 1) }
}
