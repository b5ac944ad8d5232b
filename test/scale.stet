// Runs the package at a real size: a million keys with three claims each, one key that thousands of
// sources make a claim about, and updates and copies of a million claims.

import agreement { Agreement, Change, Rule, SourceError, Step, UpdateError }

const key_count = 1_000_000
const crowd_size = 3_000

// Small calls get through this many rounds in well under a second. If each looked at every key or
// every source, they'd take minutes.
const round_count = 200_000
const time_limit = 10s

// A large update takes a second or two. If it recounted a key at each step, it would take half a
// minute or more.
const update_time_limit = 15s

// A million claims are copied in well under a second. If each copy looked at the other sources, it
// would take 20 s or more.
const copy_time_limit = 8s

data WrongResult { stage: Text }
data TooSlow { stage: Text, took: Duration, limit: Duration }
data OutOfTime { stage: Text, rounds_done: Int }

fn stage(name: Str, run: fn() -> Bool fails SourceError | UpdateError<Int>) {
  start = Clock.monotonic()
  if not run() { fail WrongResult { stage: name } }
  Console.print("{name}: {Clock.monotonic() - start}")
}

fn limited_stage(
  name: Str,
  limit: Duration,
  run: fn() -> Bool fails SourceError | UpdateError<Int>,
) {
  start = Clock.monotonic()
  stage(name, run)
  took = Clock.monotonic() - start
  if took > limit { fail TooSlow { stage: name, took, limit } }
}

fn quick_stage(name: Str, round: fn(Int) -> Bool fails SourceError | UpdateError<Int>) {
  start = Clock.monotonic()
  for n in 0..round_count {
    if not round(n) { fail WrongResult { stage: name } }
    if Clock.monotonic() - start > time_limit { fail OutOfTime { stage: name, rounds_done: n } }
  }

  Console.print("{name}, {round_count} times: {Clock.monotonic() - start}")
}

// Previews an update, and then applies it.
fn large_update(
  name: Str,
  edit map: Agreement<Int, Int>,
  steps: [Step<Int, Int>],
  change_count: Int,
) {
  for call in ["previewing", "applying"] {
    limited_stage("{call} {name}", update_time_limit, () => {
      changes = if call == "applying" { map.apply(steps) } else { map.preview(steps) }
      changes.size == change_count
    })
  }
}

// Makes a map with a million keys and 200,000 idle sources. The multiples of 4 are disputed, at 3
// against 4, and the others are settled on 40. "scale" has a weight of 0, and claims only key 0.
fn large_map() -> Agreement<Int, Int> {
  var map = Agreement<Int, Int>.new(Rule { support: 4, lead: 2 })
  map.add_source("acme", 3, group: "feed")
  map.add_source("bolton", 2, group: "feed")
  map.add_source("corey", 2)
  map.add_source("scale", 0)

  stage("three claims on each key", () => {
    for key in 0..key_count {
      map.submit("acme", key, 40)
      map.submit("bolton", key, 40)
      map.submit("corey", key, if key % 4 == 0 { 42 } else { 40 })
    }

    map.short_of_evidence().size == key_count / 4
  })

  stage("a new weight for a source with every key", () => {
    map.set_weight("corey", 4).size == key_count / 4 and map.disputed().size == key_count / 4
  })

  quick_stage("adding a source", n => {
    map.add_source("idle {n}", 1, group: "feed")
    map.source("idle {n}") is not none
  })

  map.submit("scale", 0, 40)
  map
}

fn withdraw_every_claim(take map: Agreement<Int, Int>) {
  stage("withdrawing every claim", () => {
    for source in ["acme", "bolton", "corey", "scale"] {
      for key in 0..key_count { map.withdraw(source, key) }
    }

    map.settled().is_empty() and map.disputed().is_empty() and map.short_of_evidence().is_empty()
  })
}

// None of these may take longer because the map is large.
fn small_calls() {
  var map = large_map()
  quick_stage("new weights for a source with one key", _ => {
    map.set_weight("scale", 9).size == 1 and map.set_weight("scale", 0).size == 1
  })

  _ = map.set_weight("scale", 3)
  quick_stage("new groups for a source with one key", _ => {
    map.set_group("scale", "feed").size == 1 and map.set_group("scale", none).size == 1
  })

  // Taking out the oldest key would move all the others, if the tables kept their order.
  quick_stage("withdrawing a key's claims, and making them again", key => {
    claims = map.claims_about(key)
    before = map.answer(key)
    for source, _ in claims { map.withdraw(source, key) }
    if not map.support(key).is_empty() { return false }
    for source, value in claims { map.submit(source, key, value) }
    map.answer(key) == before and map.claim_by("acme", key) == 40
  })

  quick_stage("reading the lists", key => {
    lists = [map.settled().has(key), map.disputed().has(key), map.short_of_evidence().has(key)]
    lists.count(is_listed => is_listed) == 1
  })

  withdraw_every_claim(map)
}

fn updates() {
  var map = large_map()
  _ = map.set_weight("scale", 3)  // Key 0 is now settled, with its help.

  leave: List<Step<Int, Int>> = [:remove_source("scale"), :withdraw("acme", 1)]
  come_back: List<Step<Int, Int>> = [
    :add_source("scale", 0, "feed"),
    :edition("scale", [(0, 40)]),
    :set_weight("scale", 3),
    :set_group("scale", none),
    :submit("acme", 1, 40),
  ]

  quick_stage("small updates, with every kind of step", _ => {
    map.preview(leave).size == 1 and map.apply(leave).size == 1 and map.apply(come_back).size == 1
  })

  quick_stage("listing the sources, and the claims of one with one key", _ => {
    map.sources().has("scale") and map.claims_by("scale")?.size == 1
  })

  weights: List<Step<Int, Int>> = List.filled_by(1_000, n => :set_weight("corey", n))
  large_update("1,000 weights for a source with every key", edit map, weights, key_count / 4)

  edition: Step<Int, Int> = :edition("corey", List.filled_by(key_count, key => (key, 41)))
  large_update("an edition with every key", edit map, [edition], key_count)
  withdraw_every_claim(map)
}

fn copies() {
  var map = large_map()

  // "corey" now settles every key on a value of its own, which a heavier copy of another overturns.
  entries = List.filled_by(key_count, key => (key, 41))
  _ = map.apply([:set_weight("scale", 3), :set_weight("corey", 999), :edition("corey", entries)])

  remove: List<Step<Int, Int>> = [:remove_source("reseller")]

  // Only the first round has to find a name for a new group.
  quick_stage("copying a source with one key, and removing the copy", _ => {
    map.copy_source("scale", "reseller", 2_000).size == 1 and map.apply(remove).size == 1
  })

  limited_stage("copying a source with every key", update_time_limit, () => {
    map.copy_source("acme", "reseller", 2_000).size == key_count
  })

  stage("removing that copy", () => map.apply(remove).size == key_count)
  withdraw_every_claim(map)
}

// A million claims from 1,000 sources in groups of two, which all cover the same keys.
fn many_catalogs() {
  names = List.filled_by(1_000, n => "source {n}")
  var submissions = List<Step<Int, Int>>()
  for n, name in names {
    submissions.push(:add_source(name, 1, "pair {n / 2}"))
    for key in 0..1_000 { submissions.push(:submit(name, key, 40)) }
  }

  var map = Agreement<Int, Int>.new(Rule { support: 500, lead: 1 })
  large_update("a million submissions from 1,000 sources", edit map, submissions, 1_000)

  entries = List.filled_by(1_000, key => (key, 42))
  editions: List<Step<Int, Int>> = names.map(name => :edition(name, entries))
  large_update("an edition from each of them", edit map, editions, 1_000)

  removals: List<Step<Int, Int>> = names.map(name => :remove_source(name))
  large_update("the removal of them all", edit map, removals, 1_000)
}

fn many_sources() {
  var map = Agreement<Int, Int>.new(Rule { support: crowd_size / 2, lead: 1 })
  stage("a crowd's claims on one key, in groups of two", () => {
    for n in 0..crowd_size {
      map.add_source("source {n}", 1, group: "pair {n / 2}")
      map.submit("source {n}", 0, 40)
    }

    map.answer(0) == :settled(40)
      and map.support(0)[40] == crowd_size / 2
      and map.claims_about(0).size == crowd_size
  })
}

fn many_resellers() {
  var map = Agreement<Int, Int>.new(Rule { support: 3, lead: 2 })
  map.add_source("Acme", 3, group: "feed")
  map.add_source("Corey", 2)
  for key in 0..1_000 { map.submit("Acme", key, 40) }
  map.submit("Corey", 0, 42)

  limited_stage("1,000 copies of one catalog", copy_time_limit, () => {
    for n in 0..1_000 {
      if not map.copy_source("Acme", "reseller {n}", 2 + n % 2).is_empty() { return false }
    }

    map.answer(0) == :disputed
      and map.claims_about(0).size == 1_002
      and map.settled().size == 999
      and map.settled().all((key, value) => value == 40 and map.support(key)[40] == 3)
  })

  limited_stage("one more, that's heavier", copy_time_limit, () => {
    map.copy_source("Acme", "Dunn", 4)
      == [Change { key: 0, before: :disputed, after: :settled(40) }]
  })
}

fn many_originals() {
  count = 100_000
  var map = Agreement<Int, Int>.new(Rule { support: 3, lead: 2 })
  for n in 0..count {
    map.add_source("source {n}", 2)
    map.submit("source {n}", n, 40)
  }

  limited_stage("copying 100,000 sources that have no group", copy_time_limit, () => {
    for n in 0..count {
      if not map.copy_source("source {n}", "reseller {n}", 2).is_empty() { return false }
    }

    groups = map.sources().values().group_by(source => source.group)
    map.short_of_evidence().size == count
      and map.short_of_evidence().all(key => map.support(key)[40] == 2)
      and groups.size == count
      and groups.all((group, members) => group is not none and members.size == 2)
  })
}

// Returns how long 1,000 previews take for the one source that's left on 1,000 keys.
fn previews_after(crowd: Int, leaves_by_edition: Bool) -> Duration {
  var map = Agreement<Int, Int>.new(Rule { support: 3, lead: 2 })
  entries = List.filled_by(1_000, key => (key, 40))
  var arrivals = List<Step<Int, Int>>(), departures = List<Step<Int, Int>>()
  for n in 0..crowd {
    name = "source {n}"
    arrivals.push(:add_source(name, 3, none))
    arrivals.push(:edition(name, entries))
    if n > 0 {
      departures.push(if leaves_by_edition { :edition(name, []) } else { :remove_source(name) })
    }
  }

  _ = (map.apply(arrivals), map.apply(departures))
  start = Clock.monotonic()
  stage("1,000 previews on keys that {crowd - 1} sources have left", () => {
    for _ in 0..1_000 {
      changes = map.preview([:set_weight("source 0", 1)])
      lost = changes.count(
        change => change.before == :settled(40) and change.after == :short_of_evidence
      )
      if changes.size != 1_000 or lost != 1_000 { return false }
    }

    true
  })

  Clock.monotonic() - start
}

// A preview that paid for the crowd would take 80 times as long. The margin is for a busy machine.
fn once_crowded_keys() {
  limit = previews_after(1, false) * 10 + 1s
  for leaves_by_edition in [false, true] {
    took = previews_after(5_000, leaves_by_edition)
    if took > limit {
      fail TooSlow { stage: "previews on keys that were once crowded", took, limit }
    }
  }
}

type Company = no_groups | one_group | own_groups | groups_named_like_copies

// A copy mustn't slow down with the sources that don't have its keys, whatever their groups, nor
// with the groups that earlier copies made. Each round leaves the map with one more of those.
fn copies_in(company: Company) {
  var map = Agreement<Int, Int>.new(Rule { support: 3, lead: 2 })
  for n in 0..round_count {
    group: Text? = match company {
      :no_groups => none
      :one_group => "Corey and copies"
      :own_groups => "group {n}"
      :groups_named_like_copies => "Corey and copies {round_count + n}"
    }

    map.add_source("idle {n}", 2, group)
  }

  map.add_source("Corey", 2)
  quick_stage("copying a source that keeps leaving its group, among {company}", n => {
    _ = map.set_group("Corey", none)
    map.copy_source("Corey", "reseller {n}", n % 4).is_empty()
  })

  quick_stage("copying it under one name, while others take its groups, among {company}", n => {
    _ = map.set_group("Corey", none)
    _ = map.copy_source("Corey", "Dunn", n % 4)
    group = map.sources()["Dunn"].group
    map.apply([:remove_source("Dunn"), :add_source("lodger {n}", 1, group)]).is_empty()
  })
}

fn main() {
  small_calls()
  updates()
  copies()
  many_sources()
  many_catalogs()
  many_resellers()
  many_originals()
  for company in Company.all { copies_in(company) }
  once_crowded_keys()
}
