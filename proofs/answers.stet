// Lemmas about the votes that a key's claims make.

part of agreement

proof fn other_sources_are_ignored<V: Key + Copy + Owned>(
  claims: Map<Text, V>,
  a: Map<Text, Source>,
  b: Map<Text, Source>,
) {
  require every name, _ in claims { a.get(name) == b.get(name) }
  claim identical(current_votes(claims, a), current_votes(claims, b))
}

proof fn each_vote_is_a_claim<V: Key + Copy + Owned>(
  claims: Map<Text, V>,
  sources: Map<Text, Source>,
) {
  claim every at, vote in current_votes(claims, sources) {
    claims.get(claims.key_at(at)) == vote.value
      and vote == vote_by(sources.get(claims.key_at(at)), vote.value)
  }
}

proof fn same_claims_give_same_support<K: Key + Copy + Owned, V: Key + Copy + Owned>(
  a: Agreement<K, V>,
  b: Agreement<K, V>,
  key: K,
) {
  require every name: Text { a.claim_by(name, key) == b.claim_by(name, key) }
  require every name: Text {
    a.claim_by(name, key) is none or a.source(name) == b.source(name)
  }

  claim every value: V {
    votes.support(a.votes_about(key), value) == votes.support(b.votes_about(key), value)
  }

  // If either map has the key, it has a first claim about it, which the other has too.
  prove if a.claims.get(key) is some(left) { b.claim_by(left.key_at(0), key) is not none }
  prove if b.claims.get(key) is some(right) { a.claim_by(right.key_at(0), key) is not none }

  if a.claims.get(key) is some(left) and b.claims.get(key) is some(right) {
    // The claims differ only in their order, and so the votes do too.
    prove left == right
    other_sources_are_ignored(right, a.sources, b.sources)
    permutation_of_equal_maps(left, right)
    ours = current_votes(left, a.sources)
    theirs = current_votes(right, b.sources)
    prove every value: V { votes.support(ours, value) == votes.support(theirs, value) } by {
      votes.order_is_ignored(ours, theirs, value)
    }
  }
}
