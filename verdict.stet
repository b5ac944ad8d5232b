// Decides a key's answer from the support that each of its values has.

import ./votes { Support }

// This starts at 1, since a lead of 0 would let a tie settle.
pub type Threshold = Int where it >= 1

// What a value needs in order to stand: at least this much support, and at least this much more
// than any other value has.
pub data Rule { support: Threshold, lead: Threshold }

// A key is disputed if a value has the required support, but a rival with some support of its own
// is too close. It's short of evidence if it's neither settled nor disputed.
pub type Answer<V> = settled(V) | disputed | short_of_evidence

pub fn decide<V: Key + Copy + Owned>(totals: Map<V, Support>, rule: Rule) -> Answer<V> {
  var leader: V? = none
  var best: Support = 0, second: Support = 0
  for value, support in totals {
    if support > best {
      leader = value
      second = best
      best = support
    } else if support > second {
      second = support
    }
  }

  value = leader else return :short_of_evidence
  if best < rule.support { return :short_of_evidence }
  if best - second >= rule.lead { return :settled(value) }
  if second > 0 { :disputed } else { :short_of_evidence }
}
