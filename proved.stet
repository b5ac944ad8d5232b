// This file is only here for its proofs. A generic function is proved for the types that it's
// called with, so this makes every call with Text keys and values, beside the default of Int.

import ./agreement { Agreement, Rule }

pub fn new_map(rule: Rule) -> Agreement<Text, Text> { Agreement.new(rule) }

pub fn call_each(edit map: Agreement<Text, Text>, source: Str, key: Text, value: Text) {
  map.add_source(source, 1)
  map.submit(source, key, value)
  _ = map.set_weight(source, 2)
  _ = map.set_group(source, source)
  _ = (map.answer(key), map.support(key))
  _ = (map.settled().size, map.disputed().size, map.short_of_evidence().size)
  map.withdraw(source, key)
}

pub proof fn history_is_ignored(a: Agreement<Text, Text>, b: Agreement<Text, Text>, key: Text) {
  require a.rule == b.rule
  require every name: Text { a.claim_by(name, key) == b.claim_by(name, key) }
  require every name: Text {
    a.claim_by(name, key) is none or a.source(name) == b.source(name)
  }

  claim a.answer(key) == b.answer(key)

  agreement.history_is_ignored(a, b, key)
}
