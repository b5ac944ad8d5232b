// What calls cost, by the bytes that they allocate. Unlike a time, that's the same on every run.
// Copying or recounting a key's claims allocates in proportion to them, so it shows here.

import agreement { Agreement, Rule }
import sim

type CrowdSize = Int where 0 <= it <= 150
type KeyCount = Int where 1 <= it <= 4

fn new_map() -> Agreement<Int, Int> { Agreement<Int, Int>.new(Rule { support: 3, lead: 2 }) }

fn add_catalog(edit map: Agreement<Int, Int>, name: Str, group: Str?, key_count: Int) {
  map.add_source(name, 3, group)
  _ = map.apply([:edition(name, List.filled_by(key_count, key => (key, 40)))])
}

// Now and then a table is full and has to grow, so this takes the cheapest of a few copies.
fn light_copy_cost(map: Agreement<Int, Int>, group: Str?, key_count: Int, weight: Int) -> Int {
  var copied = copy map
  for n in 0..8 { add_catalog(edit copied, "original {n}", group, key_count) }
  var costs = List<Int>()
  for n in 0..8 {
    costs.push(sim.bytes_allocated(() => {
      _ = copied.copy_source("original {n}", "copy {n}", weight)
    }))
  }

  costs.sorted()[0]
}

type Grouping = alone | with_the_original | in_pairs
type LightWeight = Int where 0 <= it <= 3

test "a copy that's no heavier than its original costs no more if others have its keys" (
  crowd_size: CrowdSize,
  grouping: Grouping,
  key_count: KeyCount,
  has_group: Bool,
  weight: LightWeight,
) {
  var crowded = new_map()
  for n in 0..crowd_size {
    group: Text? = match grouping {
      :alone => none
      :with_the_original => "feed"
      :in_pairs => "pair {n / 2}"
    }

    add_catalog(edit crowded, "other {n}", group, key_count)
  }

  group: Text? = if has_group { "feed" } else { none }
  expect light_copy_cost(crowded, group, key_count, weight)
    <= light_copy_cost(new_map(), group, key_count, weight)
}
