// This file is only here for its proofs. A generic function is proved for the types that it's
// called with, so this makes every call with each pair of types that README.md lists.

must not panic
must terminate

import ./agreement { Agreement, Step }

pub type Grams = Decimal(2)

pub data Sample<K: Key + Copy + Owned, V: Key + Copy + Owned> {
  map: Agreement<K, V>,
  source: Text,
  key: K,
  value: V,
  steps: List<Step<K, V>>,
}

pub fn text_to_text(edit sample: Sample<Text, Text>) { call_each(edit sample) }
pub fn text_to_int(edit sample: Sample<Text, Int>) { call_each(edit sample) }
pub fn text_to_decimal(edit sample: Sample<Text, Grams>) { call_each(edit sample) }
pub fn text_to_optional(edit sample: Sample<Text, Int?>) { call_each(edit sample) }
pub fn int_to_int(edit sample: Sample<Int, Int>) { call_each(edit sample) }

fn call_each<K: Key + Copy + Owned, V: Key + Copy + Owned>(edit sample: Sample<K, V>) {
  Sample { source, key, value, steps, .. } = sample
  edit map = sample.map

  // A law is proved for the types that it's cited with.
  proof {
    agreement.history_is_ignored(map, map, key)
    agreement.settled_values_are_backed(map, key)
    agreement.copies_count_once(map, key, value, source, 0)
  }

  _ = Agreement<K, V>.new(map.rule)
  map.add_source(source, 1)
  map.submit(source, key, value)
  _ = map.set_weight(source, 2)
  _ = map.set_group(source, source)
  _ = (map.answer(key), map.support(key), map.claims_about(key))
  _ = (map.source(source), map.claim_by(source, key), map.sources().size, map.claims_by(source))
  _ = (map.settled().size, map.disputed().size, map.short_of_evidence().size)
  _ = map.copy_source(source, "reseller", 1)
  map.withdraw(source, key)
  _ = preview_agrees(edit map, steps)
}

// A preview returns the same changes as applying does, or fails with the same error.
fn preview_agrees<K: Key + Copy + Owned, V: Key + Copy + Owned>(
  edit map: Agreement<K, V>,
  steps: [Step<K, V>],
) -> Bool {
  claim result

  foreseen = map.preview(steps) catch refusal {
    _ = map.apply(steps) catch error { return error == refusal }
    return false
  }

  changes = map.apply(steps) catch _ { return false }
  changes == foreseen
}
