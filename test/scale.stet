// Runs the package at a real size: a million keys with three claims each, and one key that
// thousands of sources make a claim about.

import agreement { Agreement, Rule }

const key_count = 1_000_000
const crowd_size = 3_000

data WrongResult { stage: Text }

fn stage(name: Str, run: fn() -> Bool fails agreement.SourceError) {
  start = Clock.monotonic()
  if not run() { fail WrongResult { stage: name } }
  Console.print("{name}: {Clock.monotonic() - start}")
}

fn many_keys() {
  var map = Agreement<Int, Int>.new(Rule { support: 4, lead: 2 })
  map.add_source("acme", 3, group: "feed")
  map.add_source("bolton", 2, group: "feed")
  map.add_source("corey", 2)
  map.add_source("scale", 0)

  stage("three claims on each key", () => {
    for key in 0..key_count {
      map.submit("acme", key, 40)
      map.submit("bolton", key, 40)
      map.submit("corey", key, if key % 4 == 0 { 42 } else { 40 })
    }

    map.short_of_evidence().size == key_count / 4
  })

  stage("a new weight for a source with every key", () => {
    map.set_weight("corey", 4).size == key_count / 4 and map.disputed().size == key_count / 4
  })

  // This would take hours if each change looked at every key.
  stage("100,000 new weights for a source with one key", () => {
    map.submit("scale", 0, 40)
    for _ in 0..50_000 {
      if map.set_weight("scale", 9).size != 1 or map.set_weight("scale", 0).size != 1 {
        return false
      }
    }

    true
  })

  stage("withdrawing every claim", () => {
    for source in ["acme", "bolton", "corey", "scale"] {
      for key in 0..key_count { map.withdraw(source, key) }
    }

    map.settled().is_empty() and map.disputed().is_empty() and map.short_of_evidence().is_empty()
  })
}

fn many_sources() {
  var map = Agreement<Int, Int>.new(Rule { support: crowd_size / 2, lead: 1 })
  stage("a crowd's claims on one key, in groups of two", () => {
    for n in 0..crowd_size {
      map.add_source("source {n}", 1, group: "pair {n / 2}")
      map.submit("source {n}", 0, 40)
    }

    map.answer(0) == :settled(40) and map.support(0)[40] == crowd_size / 2
  })
}

fn main() {
  many_keys()
  many_sources()
}
