// Uses the package with the kinds of value that could be mistaken for one another, or for no value.

import agreement { Agreement, Change, Rule }

fn catalogs<V: Key + Copy + Owned>() -> Agreement<Text, V> {
  var map = Agreement<Text, V>.new(Rule { support: 3, lead: 2 })
  map.add_source("acme", 3)
  map.add_source("bolton", 2)
  map.add_source("corey", 2)
  map
}

type Grams = Decimal(2)

fn grams(text: Str) -> Grams { Grams.read(text) else panic("that's a weight") }

test "a Decimal is one value however it was written" {
  var parts = catalogs<Grams>()
  parts.submit("bolton", "bolt", grams("40.5"))
  parts.submit("corey", "bolt", grams("40.50"))
  expect parts.answer("bolt") == :settled(40.5) and parts.support("bolt").values() == [4]
}

test "Decimals that differ in the last place are rivals" {
  var parts = catalogs<Grams>()
  parts.submit("acme", "bolt", 40.50)
  parts.submit("corey", "bolt", 40.51)
  expect parts.answer("bolt") == :disputed
}

test "a claim of none is a claim, and can settle" {
  var parts = catalogs<Int?>()
  parts.submit("acme", "bolt", none)
  expect parts.answer("bolt") == :settled(none) and parts.settled().get("bolt") == some(none)
  expect parts.claim_by("acme", "bolt") == some(none)
  expect parts.claim_by("corey", "bolt") is none
}

test "a claim of none disputes another value, and can overturn it" {
  var parts = catalogs<Int?>()
  parts.submit("acme", "bolt", 0)
  parts.submit("corey", "bolt", none)
  expect parts.set_weight("corey", 5)
    == [Change<Text, Int?> { key: "bolt", before: :disputed, after: :settled(none) }]
}

test "a claim of none can be withdrawn" {
  var parts = catalogs<Int?>()
  parts.submit("acme", "bolt", none)
  parts.withdraw("acme", "bolt")
  expect parts.settled().is_empty() and parts.claims_about("bolt").is_empty()
  expect parts.set_weight("acme", 0).is_empty()
}
