// Adds up the support for each value that's claimed about one key.

part proofs/votes

// How much a source's word counts. At 0 it counts for nothing.
pub type Weight = Int where it >= 0

// A sum of weights. It's wider than an Int so that no choice of weights can overflow it.
pub type Support = i128

// A claim, with the weight and the group that its source has now.
pub data Vote<V: Key + Copy + Owned> { value: V, weight: Weight, group: Text? = none }

// Returns the support of each value that has a vote. A group counts once for a value, at the
// highest weight among its votes for that value.
pub fn tally<V: Key + Copy + Owned>(votes: [Vote<V>]) -> Map<V, Support> {
  claim every value: V { result.has(value) == votes.any(vote => vote.value == value) }
  claim every value: V { (result.get(value) else 0) == support(votes, value) }

  var totals = Map<V, Support>(), counted = Map<(V, Text), Weight>()
  for at, vote in votes {
    invariant every value: V {
      totals.has(value) == votes[..at].any(done => done.value == value)
    }

    invariant every value: V { (totals.get(value) else 0) == support(votes[..at], value) }
    invariant every _, total in totals { total <= at * Int.max_value() }
    invariant every value: V {
      every group: Text {
        (counted.get((value, group)) else 0) == highest_weight(votes[..at], value, group)
      }
    }

    prove votes[..at + 1] == votes[..at] + [vote]
    prove every value: V {
      support(votes[..at + 1], value)
        == support(votes[..at], value) + added_by(vote, votes[..at], value)
    } by {
      one_more_vote(votes[..at], vote, value)
    }

    var gain = vote.weight
    if vote.group is some(group) {
      edit highest = counted.get_or_insert((vote.value, group), 0)
      gain = max(vote.weight - highest, 0)
      highest += gain
    }

    // The sum can't overflow, since no list has enough votes for that.
    prove (totals.get(vote.value) else 0) + gain < 1 << 127
    totals.get_or_insert(vote.value, 0) += gain
  }

  totals
}

// The claims are written in terms of these definitions, which are never compiled.

// The weights of a value's independent votes, plus each group's highest weight for it.
pub spec fn support<V: Key + Copy + Owned>(votes: [Vote<V>], value: V) -> Int {
  opaque

  claim result >= 0

  votes.sum(vote => if vote.value == value and vote.group is none { vote.weight } else { 0 })
    + groups(votes).sum(group => highest_weight(votes, value, group))
}

// The groups that the votes name, once each.
spec fn groups<V: Key + Copy + Owned>(votes: [Vote<V>]) -> [Text] {
  claim every group: Text { result.has(group) == votes.any(vote => vote.group == group) }
  claim every i in 0..result.size {
    every j in 0..i { result[i] != result[j] }
  }

  last = votes.last() else return []
  earlier = groups(votes[..votes.size - 1])
  if last.group is some(group) and not earlier.has(group) { earlier + [group] } else { earlier }
}

spec fn highest_weight<V: Key + Copy + Owned>(votes: [Vote<V>], value: V, group: Text) -> Int {
  claim result >= 0
  claim every vote in votes {
    if vote.value == value and vote.group == group { vote.weight <= result }
  }

  claim result == 0 or any vote in votes {
    vote.value == value and vote.group == group and vote.weight == result
  }

  last = votes.last() else return 0
  earlier = highest_weight(votes[..votes.size - 1], value, group)
  if last.value == value and last.group == group { max(earlier, last.weight) } else { earlier }
}

// However many sources copy one another, they can't give a value more than one of them could.
pub proof fn copies_never_add_up<V: Key + Copy + Owned>(
  votes: [Vote<V>],
  value: V,
  group: Text,
  most: Weight,
) {
  require every vote in votes {
    if vote.value == value { vote.group == group and vote.weight <= most }
  }

  claim support(votes, value) == highest_weight(votes, value, group)
  claim support(votes, value) <= most

  if votes.last() is some(last) {
    earlier = votes[..votes.size - 1]
    copies_never_add_up(earlier, value, group, most)
    one_more_vote(earlier, last, value)
  }
}
