// Lemmas about how one vote more, or another order or group, bears on a value's support.

part of votes

spec fn added_by<V: Key + Copy + Owned>(vote: Vote<V>, earlier: [Vote<V>], value: V) -> Int {
  if vote.value != value { return 0 }
  group = vote.group else return vote.weight
  max(vote.weight - highest_weight(earlier, value, group), 0)
}

proof fn one_more_vote<V: Key + Copy + Owned>(votes: [Vote<V>], vote: Vote<V>, value: V) {
  claim support(votes + [vote], value) == support(votes, value) + added_by(vote, votes, value)

  all = votes + [vote]
  prove all[..all.size - 1] == votes
  if vote.group is some(named) and groups(votes).find(named) is some(at) {
    sum_differs_at(
      groups(votes),
      at,
      group => highest_weight(all, value, group),
      group => highest_weight(votes, value, group),
    )
  } else {
    sum_same(
      groups(votes),
      group => highest_weight(all, value, group),
      group => highest_weight(votes, value, group),
    )
  }
}

pub proof fn order_is_ignored<V: Key + Copy + Owned>(a: [Vote<V>], b: [Vote<V>], value: V) {
  require is_permutation(a, b)
  claim support(a, value) == support(b, value)

  // Both name the same groups once each, so one's groups are a reordering of the other's.
  prove every group: Text { groups(a).count_of(group) == groups(b).count_of(group) } by {
    named_once(a, group)  // Each group is in a's list once or not at all,
    named_once(b, group)  // and likewise in b's.
  }

  permutation_sum(groups(a), groups(b), group => highest_weight(a, value, group))
  sum_same(
    groups(b),
    group => highest_weight(a, value, group),
    group => highest_weight(b, value, group),
  )
}

proof fn named_once<V: Key + Copy + Owned>(votes: [Vote<V>], group: Text) {
  claim groups(votes).count_of(group) == if groups(votes).has(group) { 1 } else { 0 }

  if votes.size > 0 { named_once(votes[..votes.size - 1], group) }
}

pub proof fn support_needs_weight<V: Key + Copy + Owned>(votes: [Vote<V>], value: V) {
  claim support(votes, value) == 0 or any vote in votes { vote.value == value and vote.weight > 0 }

  if votes.last() is some(last) {
    earlier = votes[..votes.size - 1]
    support_needs_weight(earlier, value)
  }
}

// A vote counts the same in a group that has no other vote as it does with no group.
pub proof fn lone_group_is_ignored<V: Key + Copy + Owned>(
  a: [Vote<V>],
  b: [Vote<V>],
  at: Int,
  group: Text,
  value: V,
) {
  require a.size == b.size and every i, vote in a {
    vote.group != group
      and if i == at { vote.group is none and b[i] == Vote { ..vote, group } } else { b[i] == vote }
  }

  claim support(a, value) == support(b, value)

  if a.size > 0 {
    last = a.size - 1
    lone_group_is_ignored(a[..last], b[..last], at, group, value)
    one_more_vote(a[..last], a[last], value)
    one_more_vote(b[..last], b[last], value)
  }
}

// A vote adds nothing if its group already has one for the same value, with as much weight.
pub proof fn echo_is_ignored<V: Key + Copy + Owned>(
  votes: [Vote<V>],
  at: Int,
  echo: Vote<V>,
  value: V,
) {
  require 0 <= at < votes.size and echo.group is not none and echo.group == votes[at].group
  require echo.value == votes[at].value and echo.weight <= votes[at].weight
  claim support(votes + [echo], value) == support(votes, value)
}
