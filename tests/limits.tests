// Behavior that could surprise a user, most of which README.md lists under Limits. Each test starts
// from `two_catalogs`.

import agreement { Agreement, Change, Source, Step }
import ./helpers { empty_map }

// Bolt and nut are both settled on 40, and either source alone would settle them.
fn two_catalogs() -> Agreement<Text, Int> {
  var grams = empty_map()
  for source in ["Acme", "Corey"] {
    grams.add_source(source, 3)
    for key in ["bolt", "nut"] { grams.submit(source, key, 40) }
  }

  grams
}

fn expect_settled(grams: Agreement<Text, Int>, key: Str, value: Int, support: Int) {
  expect grams.answer(key) == :settled(value) and grams.support(key)[value] == support
}

test "an edition can wipe a catalog without changing an answer" {
  var grams = two_catalogs()
  update: List<Step<Text, Int>> = [:edition("Acme", [])]
  expect grams.preview(update).is_empty()
  expect grams.apply(update).is_empty()
  expect grams.claims_by("Acme") == Map<Text, Int>()
  for key in ["bolt", "nut"] { expect_settled(grams, key, 40, support: 3) }
}

test "the changes don't say which keys join the list of those that are short of evidence" {
  var grams = two_catalogs()
  update: List<Step<Text, Int>> = [
    :remove_source("Acme"),
    :edition("Corey", [("pin", 5)]),
    :set_weight("Corey", 1),
  ]

  expect grams.apply(update).sorted_by(change => change.key) == [
    Change { key: "bolt", before: :settled(40), after: :short_of_evidence },
    Change { key: "nut", before: :settled(40), after: :short_of_evidence },
  ]

  expect grams.short_of_evidence().keys() == ["pin"]
  expect grams.settled().is_empty() and grams.disputed().is_empty()
}

test "a conflict isn't disputed while no value has the required support" {
  var grams = two_catalogs()
  for source in ["Acme", "Corey"] { _ = grams.set_weight(source, 2) }
  grams.submit("Corey", "bolt", 4000)
  expect grams.answer("bolt") == :short_of_evidence and grams.disputed().is_empty()
  expect_settled(grams, "nut", 40, support: 4)
}

test "a slip in a key settles both sides of a conflict" {
  var grams = two_catalogs()
  grams.submit("Acme", "pin", 5)
  grams.submit("Corey", "Pin", 6)
  expect grams.answer("pin") == :settled(5) and grams.answer("Pin") == :settled(6)
  expect grams.disputed().is_empty()
}

test "sources that join one group can still dispute a key between them" {
  var grams = two_catalogs()
  update: List<Step<Text, Int>> = [
    :set_group("Acme", "feed"),
    :set_group("Corey", "feed"),
    :submit("Corey", "bolt", 42),
  ]

  expect grams.apply(update) == [Change { key: "bolt", before: :settled(40), after: :disputed }]
  expect grams.support("bolt") == Map.of_pairs([(40, 3), (42, 3)])
  expect_settled(grams, "nut", 40, support: 3)
}

test "a copy of a silenced source gives its claims weight" {
  var grams = two_catalogs()
  _ = grams.set_weight("Acme", 0)
  grams.submit("Acme", "washer", 3)
  expect grams.copy_source("Acme", "Dunn", 3)
    == [Change { key: "washer", before: :short_of_evidence, after: :settled(3) }]
  expect grams.source("Acme") == Source { weight: 0, group: "Acme and copies" }
  expect grams.source("Dunn") == Source { weight: 3, group: "Acme and copies" }
  expect_settled(grams, "bolt", 40, support: 6)
}

test "an original that leaves its copy's group and is copied again adds up with the first copy" {
  var grams = two_catalogs()
  expect grams.copy_source("Corey", "Dunn", 2).is_empty()
  expect grams.set_group("Corey", none).is_empty()
  expect grams.copy_source("Corey", "Eaton", 2).is_empty()
  expect grams.sources() == Map.of_pairs([
    ("Acme", Source { weight: 3, group: none }),
    ("Corey", Source { weight: 3, group: "Corey and copies (Eaton, 1)" }),
    ("Dunn", Source { weight: 2, group: "Corey and copies" }),
    ("Eaton", Source { weight: 2, group: "Corey and copies (Eaton, 1)" }),
  ])

  expect_settled(grams, "bolt", 40, support: 8)
}
