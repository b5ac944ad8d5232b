// Acme and Bolton copy each other. Corey and Dunn are independent.
fn catalogs() -> Agreement<Text, Int> {
  var grams = Agreement<Text, Int>.new(Rule { support: 4, lead: 2 })
  grams.add_source("acme", 3, group: "feed")
  grams.add_source("bolton", 2, group: "feed")
  grams.add_source("corey", 2)
  grams.add_source("dunn", 4)
  grams
}

test "a key moves between the lists as claims come and go" {
  var grams = catalogs()
  grams.submit("acme", "bolt", 40)
  expect grams.answer("bolt") == :short_of_evidence
  expect grams.short_of_evidence().keys() == ["bolt"]

  grams.submit("corey", "bolt", 40)
  expect grams.answer("bolt") == :settled(40)
  expect grams.settled()["bolt"] == 40 and grams.short_of_evidence().is_empty()

  grams.submit("dunn", "bolt", 42)
  expect grams.answer("bolt") == :disputed
  expect grams.disputed().keys() == ["bolt"] and grams.settled().is_empty()

  grams.withdraw("acme", "bolt")
  expect grams.answer("bolt") == :settled(42)
  expect grams.settled()["bolt"] == 42 and grams.disputed().is_empty()
}

test "sources that copy each other can't settle a key between them" {
  var grams = catalogs()
  grams.submit("acme", "bolt", 40)
  grams.submit("bolton", "bolt", 40)
  expect grams.answer("bolt") == :short_of_evidence
}

test "a group that has a source's name doesn't include that source" {
  var grams = catalogs()
  grams.add_source("feed", 1)
  grams.submit("acme", "bolt", 40)
  grams.submit("feed", "bolt", 40)
  expect grams.answer("bolt") == :settled(40)
}

test "repeating a claim adds no support" {
  var grams = catalogs()
  for _ in 0..3 { grams.submit("corey", "bolt", 40) }
  expect grams.answer("bolt") == :short_of_evidence
}

test "a source's new claim replaces its old one" {
  var grams = catalogs()
  grams.submit("dunn", "bolt", 40)
  grams.submit("dunn", "bolt", 42)
  expect grams.claim_by("dunn", "bolt") == 42 and grams.answer("bolt") == :settled(42)
}

test "withdrawing a key's last claim leaves no trace of it" {
  var grams = catalogs()
  grams.submit("dunn", "bolt", 40)
  grams.withdraw("dunn", "bolt")
  expect grams.answer("bolt") == :short_of_evidence
  expect grams == catalogs()
}

test "withdrawing a claim that wasn't made changes nothing" {
  var grams = catalogs()
  grams.submit("dunn", "bolt", 40)
  before = grams
  grams.withdraw("acme", each("bolt", "nut"))
  expect grams == before
}

test "an unknown or duplicate source is refused, and changes nothing" {
  var grams = catalogs()
  expect grams.submit("acne", "bolt", 40) fails :unknown("acne")
  expect grams.withdraw("acne", "bolt") fails :unknown("acne")
  expect grams.add_source("acme", 9) fails :duplicate("acme")
  expect grams == catalogs()
}

expect "{SourceError.unknown("acne")}" == "there's no source named acne"
expect "{SourceError.duplicate("acme")}" == "there's already a source named acme"
