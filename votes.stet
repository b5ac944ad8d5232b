// Adds up the support for each value that's claimed about one key.

// How much a source's word counts. At 0 it counts for nothing.
pub type Weight = Int where it >= 0

// A sum of weights. It's wider than an Int so that no choice of weights can overflow it.
pub type Support = i128

// A claim, with the weight and the group that its source has now.
pub data Vote<V: Key + Copy + Owned> { value: V, weight: Weight, group: Text? = none }

// Returns the support of each value that has a vote. A group counts once for a value, at the
// highest weight among its votes for that value.
pub fn tally<V: Key + Copy + Owned>(votes: [Vote<V>]) -> Map<V, Support> {
  var totals = Map<V, Support>(), counted = Map<(V, Text), Weight>()
  for vote in votes {
    var gain = vote.weight
    if vote.group is some(group) {
      edit highest = counted.get_or_insert((vote.value, group), 0)
      gain = max(vote.weight - highest, 0)
      highest += gain
    }

    totals.get_or_insert(vote.value, 0) += gain
  }

  totals
}
