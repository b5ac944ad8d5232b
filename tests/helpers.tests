// What the tests in this folder share.

import agreement { Agreement, Rule, UpdateError }

pub fn empty_map() -> Agreement<Text, Int> {
  Agreement<Text, Int>.new(Rule { support: 3, lead: 2 })
}

// Bolt is disputed, nut is settled on 10, and pin is settled on 5.
pub fn catalogs() -> Agreement<Text, Int> {
  var grams = empty_map()
  grams.add_source("Acme", 3, group: "feed")
  grams.add_source("Bolton", 2, group: "feed")
  grams.add_source("Corey", 2)
  for source in ["Acme", "Bolton"] { grams.submit(source, "bolt", 40) }
  grams.submit("Corey", "bolt", 42)
  for source in ["Acme", "Bolton", "Corey"] { grams.submit(source, "nut", 10) }
  grams.submit("Acme", "pin", 5)
  grams
}

// Returns an update's error, or none if it's taken.
pub fn failure_of<T, K: Owned>(run: fn() -> T fails UpdateError<K>) -> UpdateError<K>? {
  _ = run() catch error { return error }
  none
}
