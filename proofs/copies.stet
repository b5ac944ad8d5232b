// Why a copy that's no heavier than its original changes no answer.

part of agreement

// A source counts the same in a group of its own as it did in none.
proof fn lone_group_keeps_answer<V: Key + Copy + Owned>(
  listed: Answer<V>?,
  made: Map<Text, V>?,
  before: Map<Text, Source>,
  after: Map<Text, Source>,
  rule: Rule,
  name: Str,
) {
  require is_current(listed, made, before, rule)
  require before.get(name) is some(was)
    and after.get(name) is some(now)
    and was.group is none
    and now.group is not none
    and now.weight == was.weight
    and every _, source in before { source.group != now.group }
  require every other: Text { other == name or after.get(other) == before.get(other) }
  claim is_current(listed, made, after, rule)

  if made is some(claims) {
    if claims.position(name) is some(at) {
      earlier = current_votes(claims, before)
      regrouped = current_votes(claims, after)
      prove every value: V {
        votes.support(earlier, value) == votes.support(regrouped, value)
      } by {
        votes.lone_group_is_ignored(earlier, regrouped, at, after[name].group else "", value)
      }
    }
  }
}

// A claim adds nothing if it repeats one by a source of the same group, with as much weight.
proof fn echo_keeps_answer<V: Key + Copy + Owned>(
  listed: Answer<V>?,
  before: Map<Text, V>,
  after: Map<Text, V>,
  sources: Map<Text, Source>,
  rule: Rule,
  original: Str,
  name: Str,
) {
  require is_current(listed, before, sources, rule)
  require sources.get(original) is some(was)
    and sources.get(name) is some(added)
    and was.group is not none
    and added.group == was.group
    and added.weight <= was.weight
  require before.has(original) and not before.has(name) and after.get(name) == before.get(original)
  require every other: Text { other == name or after.get(other) == before.get(other) }
  claim is_current(listed, after, sources, rule)

  at = before.position(original) else 0
  earlier = current_votes(before, sources)
  later = current_votes(after, sources)
  echo = vote_by(sources.get(name), before[original])

  // The copy's vote has joined the others, somewhere among them.
  one_more_claim<V>(before, after, sources, name, before[original])
  prove every value: V { votes.support(earlier, value) == votes.support(later, value) } by {
    votes.echo_is_ignored(earlier, at, echo, value)
    votes.order_is_ignored(earlier + [echo], later, value)
  }
}

proof fn one_more_claim<V: Key + Copy + Owned>(
  before: Map<Text, V>,
  after: Map<Text, V>,
  sources: Map<Text, Source>,
  name: Text,
  value: V,
) {
  require not before.has(name) and after.get(name) == some(value)
  require every other: Text { other == name or after.get(other) == before.get(other) }
  claim is_permutation(
    current_votes(before, sources) + [vote_by(sources.get(name), value)],
    current_votes(after, sources),
  )

  added = MapEntry<Text, V> { key: name, value }
  grown = before.entry_list() + [added]
  prove every entry in grown + after.entry_list() {
    grown.count_of(entry) == after.entry_list().count_of(entry)
  } by {
    listed_once(before, entry, before.size)
    listed_once(after, entry, after.size)
  }

  permutation_map(grown, after.entry_list(), entry => vote_by(sources.get(entry.key), entry.value))
}

// Among a Map's first `count` entries, each is there once.
proof fn listed_once<V: Key + Copy + Owned>(
  claims: Map<Text, V>,
  entry: MapEntry<Text, V>,
  count: Int,
) {
  require 0 <= count <= claims.size
  claim claims.entry_list()[..count].count_of(entry)
    == if claims.position(entry.key) is some(at)
        and at < count
        and claims[entry.key] == entry.value {
          1
        } else {
          0
        }

  if count > 0 { listed_once(claims, entry, count - 1) }
}
