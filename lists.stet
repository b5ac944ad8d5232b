// Keeps each key in the list for its answer. The lists are the only record of the answers.

import ./verdict { Answer }

pub type Lists<K: Key + Copy + Owned, V: Key + Copy + Owned> {
  pub readonly settled: Map<K, V>,
  pub readonly disputed: Set<K>,
  pub readonly short_of_evidence: Set<K>,
}
  // No key is in two lists.
  claim every key, _ in @settled { not @disputed.has(key) and not @short_of_evidence.has(key) }
  claim every key in @disputed { not @short_of_evidence.has(key) }

pub fn Lists.new() -> Lists<K, V> {
  Lists { settled: Map(), disputed: Set(), short_of_evidence: Set() }
}

// Returns none if the key is in no list.
pub fn Lists.get(self, key: K) -> Answer<V>? {
  claim if result is some(:settled(value)) {
    @settled.get(key) == value
  } else {
    not @settled.has(key)
  }

  claim (result is some(:disputed)) == @disputed.has(key)
  claim (result is some(:short_of_evidence)) == @short_of_evidence.has(key)

  if @settled.get(key) is some(value) { return :settled(value) }
  if @disputed.has(key) { return :disputed }
  if @short_of_evidence.has(key) { :short_of_evidence } else { none }
}

// Moves a key to the list for an answer, or with none takes it out of the lists.
pub fn Lists.set(edit self, key: K, answer: Answer<V>?) {
  claim @get(key) == answer
  claim every other: K { other == key or @get(other) == (old self).get(other) }

  if answer is some(:settled(value)) { @settled.set(key, value) } else { @settled.swap_remove(key) }
  if answer is some(:disputed) { @disputed.add(key) } else { @disputed.swap_remove(key) }
  if answer is some(:short_of_evidence) {
    @short_of_evidence.add(key)
  } else {
    @short_of_evidence.swap_remove(key)
  }
}
