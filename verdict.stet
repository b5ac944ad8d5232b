// Decides a key's answer from its votes.

import ./votes { Support, Vote, support, tally }

// This starts at 1, since a lead of 0 would let a tie settle.
pub type Threshold = Int where it >= 1

// What a value needs in order to stand: at least this much support, and at least this much more
// than any other value has.
pub data Rule { support: Threshold, lead: Threshold }

// A key is disputed if a value has the required support, but a rival with some support of its own
// is too close. It's short of evidence if it's neither settled nor disputed.
pub type Answer<V> = settled(V) | disputed | short_of_evidence

pub fn decide<V: Key + Copy + Owned>(votes: [Vote<V>], rule: Rule) -> Answer<V> {
  claim is_right(result, votes, rule)

  // Whatever the rule asks for, no value is chosen over one that has as much behind it.
  claim if result is :settled(chosen) {
    votes.any(vote => vote.value == chosen) and every other: V {
      other == chosen or support(votes, other) < support(votes, chosen)
    }
  }

  totals = tally(votes)
  var leader: V? = none
  var best: Support = 0, second: Support = 0
  for value, total in totals {
    invariant 0 <= second <= best
    invariant if leader is some(first) {
      totals.get(first) == best and not _rest.has(first)
    } else {
      best == 0
    }

    invariant every other, rival in totals {
      _rest.has(other) or leader == other or rival <= second
    }

    invariant second == 0 or any other, rival in totals { leader != other and rival == second }

    if total > best {
      leader = value
      second = best
      best = total
    } else if total > second {
      second = total
    }
  }

  value = leader else return :short_of_evidence
  if best < rule.support { return :short_of_evidence }
  if best - second >= rule.lead { return :settled(value) }
  if second > 0 { :disputed } else { :short_of_evidence }
}

// The claims are written in terms of these definitions, which are never compiled.

pub spec fn is_right<V: Key + Copy + Owned>(
  answer: Answer<V>,
  votes: [Vote<V>],
  rule: Rule,
) -> Bool {
  spec none_stands = every value: V { not stands(value, votes, rule) }
  match answer {
    :settled(value) => stands(value, votes, rule)
    :disputed => none_stands and is_contested(votes, rule)
    :short_of_evidence => none_stands and not is_contested(votes, rule)
  }
}

// A value has the required support, and the required lead over each rival, or over nothing.
pub spec fn stands<V: Key + Copy + Owned>(value: V, votes: [Vote<V>], rule: Rule) -> Bool {
  support(votes, value) >= rule.support and support(votes, value) >= rule.lead and every rival: V {
    rival == value or support(votes, value) - support(votes, rival) >= rule.lead
  }
}

// Some value has the required support, and another has some support too.
spec fn is_contested<V: Key + Copy + Owned>(votes: [Vote<V>], rule: Rule) -> Bool {
  any value: V {
    support(votes, value) >= rule.support
      and any rival: V { rival != value and support(votes, rival) > 0 }
  }
}

// Votes that give each value the same support have only one right answer between them.
pub proof fn one_right_answer<V: Key + Copy + Owned>(
  a: [Vote<V>],
  b: [Vote<V>],
  rule: Rule,
  first: Answer<V>,
  second: Answer<V>,
) {
  require every value: V { support(a, value) == support(b, value) }
  require is_right(first, a, rule), is_right(second, b, rule)
  claim first == second
}
