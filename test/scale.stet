// Runs the package at a real size: a million keys with three claims each, and one key that
// thousands of sources make a claim about.

import agreement { Agreement, Rule }

const key_count = 1_000_000
const crowd_size = 3_000

// Small calls get through this many rounds in well under a second. If each looked at every key or
// every source, they'd take minutes.
const round_count = 200_000
const time_limit = 10s

data WrongResult { stage: Text }
data TooSlow { stage: Text, rounds_done: Int }

fn stage(name: Str, run: fn() -> Bool fails agreement.SourceError) {
  start = Clock.monotonic()
  if not run() { fail WrongResult { stage: name } }
  Console.print("{name}: {Clock.monotonic() - start}")
}

fn quick_stage(name: Str, round: fn(Int) -> Bool fails agreement.SourceError) {
  start = Clock.monotonic()
  for n in 0..round_count {
    if not round(n) { fail WrongResult { stage: name } }
    if Clock.monotonic() - start > time_limit { fail TooSlow { stage: name, rounds_done: n } }
  }

  Console.print("{name}, {round_count} times: {Clock.monotonic() - start}")
}

fn many_keys() {
  var map = Agreement<Int, Int>.new(Rule { support: 4, lead: 2 })
  map.add_source("acme", 3, group: "feed")
  map.add_source("bolton", 2, group: "feed")
  map.add_source("corey", 2)
  map.add_source("scale", 0)

  stage("three claims on each key", () => {
    for key in 0..key_count {
      map.submit("acme", key, 40)
      map.submit("bolton", key, 40)
      map.submit("corey", key, if key % 4 == 0 { 42 } else { 40 })
    }

    map.short_of_evidence().size == key_count / 4
  })

  stage("a new weight for a source with every key", () => {
    map.set_weight("corey", 4).size == key_count / 4 and map.disputed().size == key_count / 4
  })

  small_calls(edit map)

  stage("withdrawing every claim", () => {
    for source in ["acme", "bolton", "corey", "scale"] {
      for key in 0..key_count { map.withdraw(source, key) }
    }

    map.settled().is_empty() and map.disputed().is_empty() and map.short_of_evidence().is_empty()
  })
}

// None of these may take longer because the map is large. Key 0 starts disputed, at 3 against 4.
fn small_calls(edit map: Agreement<Int, Int>) {
  quick_stage("adding a source", n => {
    map.add_source("idle {n}", 1, group: "feed")
    map.source("idle {n}") is not none
  })

  map.submit("scale", 0, 40)
  quick_stage("new weights for a source with one key", _ => {
    map.set_weight("scale", 9).size == 1 and map.set_weight("scale", 0).size == 1
  })

  _ = map.set_weight("scale", 3)
  quick_stage("new groups for a source with one key", _ => {
    map.set_group("scale", "feed").size == 1 and map.set_group("scale", none).size == 1
  })

  // Taking out the oldest key would move all the others, if the tables kept their order.
  quick_stage("withdrawing a key's claims, and making them again", key => {
    claims = map.claims_about(key)
    before = map.answer(key)
    for source, _ in claims { map.withdraw(source, key) }
    if not map.support(key).is_empty() { return false }
    for source, value in claims { map.submit(source, key, value) }
    map.answer(key) == before and map.claim_by("acme", key) == 40
  })

  quick_stage("reading the lists", key => {
    lists = [map.settled().has(key), map.disputed().has(key), map.short_of_evidence().has(key)]
    lists.count(is_listed => is_listed) == 1
  })
}

fn many_sources() {
  var map = Agreement<Int, Int>.new(Rule { support: crowd_size / 2, lead: 1 })
  stage("a crowd's claims on one key, in groups of two", () => {
    for n in 0..crowd_size {
      map.add_source("source {n}", 1, group: "pair {n / 2}")
      map.submit("source {n}", 0, 40)
    }

    map.answer(0) == :settled(40)
      and map.support(0)[40] == crowd_size / 2
      and map.claims_about(0).size == crowd_size
  })
}

fn main() {
  many_keys()
  many_sources()
}
