// What calls cost, by the bytes that they allocate. Unlike a time, that's the same on every run.
// Copying or recounting a key's claims allocates in proportion to them, so it shows here.

import agreement { Agreement, Rule, Step }
import sim

type CrowdSize = Int where 0 <= it <= 150
type KeyCount = Int where 1 <= it <= 4

fn new_map() -> Agreement<Int, Int> { Agreement<Int, Int>.new(Rule { support: 3, lead: 2 }) }

fn add_catalog(edit map: Agreement<Int, Int>, name: Str, group: Str?, key_count: Int) {
  map.add_source(name, 3, group)
  _ = map.apply([:edition(name, List.filled_by(key_count, key => (key, 40)))])
}

// Now and then a table is full and has to grow, so this takes the cheapest of a few copies.
fn light_copy_cost(map: Agreement<Int, Int>, group: Str?, key_count: Int, weight: Int) -> Int {
  var copied = copy map
  for n in 0..8 { add_catalog(edit copied, "original {n}", group, key_count) }
  var costs = List<Int>()
  for n in 0..8 {
    costs.push(sim.bytes_allocated(() => {
      _ = copied.copy_source("original {n}", "copy {n}", weight)
    }))
  }

  costs.sorted()[0]
}

type Grouping = alone | with_the_original | in_pairs
type LightWeight = Int where 0 <= it <= 3

test "a copy that's no heavier than its original costs no more if others have its keys" (
  crowd_size: CrowdSize,
  grouping: Grouping,
  key_count: KeyCount,
  has_group: Bool,
  weight: LightWeight,
) {
  var crowded = new_map()
  for n in 0..crowd_size {
    group: Text? = match grouping {
      :alone => none
      :with_the_original => "feed"
      :in_pairs => "pair {n / 2}"
    }

    add_catalog(edit crowded, "other {n}", group, key_count)
  }

  group: Text? = if has_group { "feed" } else { none }
  expect light_copy_cost(crowded, group, key_count, weight)
    <= light_copy_cost(new_map(), group, key_count, weight)
}

type Exit = withdrawal | withdrawing_step | empty_edition | removal

// Sources come or go until the key has this many claims, in updates that each take a batch of them.
data Wave { size: WaveSize, exit: Exit, batch: Batch }
type WaveSize = Int where 1 <= it <= 300
type Batch = Int where 1 <= it <= 300
type Waves = List<Wave> where it.size <= 4

// The key is 0, and its claims are always those of the first few sources.
fn Wave.run(self, edit map: Agreement<Int, Int>) {
  var steps = List<Step<Int, Int>>()
  before = map.claims_about(0).size
  for n in before..@size {
    name = "source {n}"
    if map.source(name) is none { map.add_source(name, 3) }
    steps.push(:submit(name, 0, 40))
  }

  for n in @size..before {
    name = "source {n}"
    match @exit {
      :withdrawal => map.withdraw(name, 0)
      :withdrawing_step => steps.push(:withdraw(name, 0))
      :empty_edition => steps.push(:edition(name, []))
      :removal => steps.push(:remove_source(name))
    }
  }

  for update in steps.chunks(@batch) { _ = map.apply(update) }
}

// A table may be a few times too large, but no more than that.
fn expect_no_cost_from(waves: [Wave]) {
  var used = new_map(), fresh = new_map()
  for wave in waves { wave.run(edit used) }
  Wave { ..waves[waves.size - 1], batch: 300 }.run(edit fresh)

  update: List<Step<Int, Int>> = [:set_weight("source 0", 1)]
  expect sim.bytes_allocated(() => { _ = used.preview(update) })
    <= 2 * sim.bytes_allocated(() => { _ = fresh.preview(update) })
  expect sim.bytes_allocated(() => { _ = used.apply(update) })
    <= 2 * sim.bytes_allocated(() => { _ = fresh.apply(update) })
}

test "an update costs what its keys' claims do now, however many came and went" (
  earlier: Waves,
  last: Wave,
) {
  expect_no_cost_from(earlier + [last])
}

test "an update costs what its keys' claims do now, however a crowd left" {
  wave = Wave { size: each(1, 7, 8, 20), exit: each(Exit.all), batch: each(1, 7, 300) }
  expect_no_cost_from([Wave { ..wave, size: 300, batch: 300 }, wave])
}

test "a copy costs what its original's claims do now, however many it once had" {
  var used = new_map(), fresh = new_map()
  add_catalog(edit used, "Acme", "feed", 1_000)
  for key in 1..1_000 { used.withdraw("Acme", key) }
  add_catalog(edit fresh, "Acme", "feed", 1)
  weight = each(3, 4)
  expect sim.bytes_allocated(() => { _ = used.copy_source("Acme", "Dunn", weight) })
    <= sim.bytes_allocated(() => { _ = fresh.copy_source("Acme", "Dunn", weight) })
}
