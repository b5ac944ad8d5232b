// Acme and Bolton copy each other. Corey and Dunn are independent.
fn catalogs() -> Agreement<Text, Int> {
  var grams = Agreement<Text, Int>.new(Rule { support: 4, lead: 2 })
  grams.add_source("acme", 3, group: "feed")
  grams.add_source("bolton", 2, group: "feed")
  grams.add_source("corey", 2)
  grams.add_source("dunn", 4)
  grams
}

test "a key moves between the lists as claims come and go" {
  var grams = catalogs()
  grams.submit("acme", "bolt", 40)
  expect grams.answer("bolt") == :short_of_evidence
  expect grams.short_of_evidence().keys() == ["bolt"]

  grams.submit("corey", "bolt", 40)
  expect grams.answer("bolt") == :settled(40)
  expect grams.settled()["bolt"] == 40 and grams.short_of_evidence().is_empty()

  grams.submit("dunn", "bolt", 42)
  expect grams.answer("bolt") == :disputed
  expect grams.disputed().keys() == ["bolt"] and grams.settled().is_empty()

  grams.withdraw("acme", "bolt")
  expect grams.answer("bolt") == :settled(42)
  expect grams.settled()["bolt"] == 42 and grams.disputed().is_empty()
}

test "sources that copy each other can't settle a key between them" {
  var grams = catalogs()
  grams.submit("acme", "bolt", 40)
  grams.submit("bolton", "bolt", 40)
  expect grams.answer("bolt") == :short_of_evidence
}

test "a group that has a source's name doesn't include that source" {
  var grams = catalogs()
  grams.add_source("feed", 1)
  grams.submit("acme", "bolt", 40)
  grams.submit("feed", "bolt", 40)
  expect grams.answer("bolt") == :settled(40)
}

test "an empty group name is a group, and another spelling is another group" {
  var grams = catalogs()
  for source in ["ewing", "finch"] {
    grams.add_source(source, 2, group: "")
    grams.submit(source, "bolt", 40)
  }

  expect grams.support("bolt")[40] == 2
  grams.add_source("grant", 2, group: "Feed")
  for source in ["acme", "grant"] { grams.submit(source, "nut", 12) }
  expect grams.support("nut")[12] == 5
}

test "repeating a claim adds no support" {
  var grams = catalogs()
  for _ in 0..3 { grams.submit("corey", "bolt", 40) }
  expect grams.answer("bolt") == :short_of_evidence
}

test "a source's new claim replaces its old one" {
  var grams = catalogs()
  grams.submit("dunn", "bolt", 40)
  grams.submit("dunn", "bolt", 42)
  expect grams.claim_by("dunn", "bolt") == 42 and grams.answer("bolt") == :settled(42)
}

test "withdrawing a key's last claim leaves no trace of it" {
  var grams = catalogs()
  grams.submit("dunn", "bolt", 40)
  grams.withdraw("dunn", "bolt")
  expect grams.answer("bolt") == :short_of_evidence
  expect grams == catalogs()
}

test "withdrawing a claim that wasn't made changes nothing" {
  var grams = catalogs()
  grams.submit("dunn", "bolt", 40)
  before = grams
  grams.withdraw("acme", each("bolt", "nut"))
  expect grams == before
}

test "a new weight returns the keys whose answer changed, and not those whose support did" {
  var grams = catalogs()
  for key in ["bolt", "nut"] { grams.submit("corey", key, 40) }
  grams.submit("dunn", "nut", 40)
  grams.submit("acme", "washer", 2)
  expect grams.set_weight("corey", 4)
    == [Change { key: "bolt", before: :short_of_evidence, after: :settled(40) }]
  expect grams.set_weight("corey", 4).is_empty()
}

test "settling on another value is a change" {
  var grams = catalogs()
  grams.submit("dunn", "bolt", 40)
  grams.submit("corey", "bolt", 42)
  expect grams.set_weight("corey", 6)
    == [Change { key: "bolt", before: :settled(40), after: :settled(42) }]
}

test "when a group's strongest member is lowered, the next one counts" {
  var grams = catalogs()
  for source in ["acme", "bolton", "corey"] { grams.submit(source, "bolt", 40) }
  expect grams.set_weight("acme", 0).is_empty()
  expect grams.set_weight("bolton", 1)
    == [Change { key: "bolt", before: :settled(40), after: :short_of_evidence }]
}

test "a source that leaves its group counts for itself, until it joins again" {
  var grams = catalogs()
  for source in ["acme", "bolton"] { grams.submit(source, "bolt", 40) }
  expect grams.set_group("bolton", none)
    == [Change { key: "bolt", before: :short_of_evidence, after: :settled(40) }]
  expect grams.set_group("bolton", "feed")
    == [Change { key: "bolt", before: :settled(40), after: :short_of_evidence }]
}

// Revisiting a key would correct the wrong answer that's planted here.
test "a new weight or group doesn't revisit a key that the source has no claim about" {
  var grams = catalogs()
  for key in ["bolt", "nut"] { grams.submit("bolton", key, 40) }
  grams.submit("acme", "bolt", 40)
  grams.withdraw("acme", "bolt")
  for key in ["bolt", "nut"] { grams.lists.set(key, :disputed) }
  expect grams.set_weight("acme", 9).is_empty()
  expect grams.set_group("acme", none).is_empty()
  expect grams.disputed().size == 2
}

test "a copy doesn't visit a key that its original has no claim about" {
  var grams = catalogs()
  grams.submit("acme", "bolt", 40)
  grams.submit("bolton", "nut", 12)
  grams.lists.set("nut", :disputed)
  expect grams.copy_source("acme", "ewing", 9).map(change => change.key) == ["bolt"]
  expect grams.disputed().keys() == ["nut"]
}

test "a dispute can be explained by its claims and their support" {
  var grams = catalogs()
  for source in ["acme", "bolton"] { grams.submit(source, "bolt", 40) }
  grams.submit("dunn", "bolt", 42)
  expect grams.claims_about("bolt") == Map.of_pairs([("acme", 40), ("bolton", 40), ("dunn", 42)])
  expect grams.support("bolt") == Map.of_pairs([(40, 3), (42, 4)])
  expect grams.claims_about("nut").is_empty() and grams.support("nut").is_empty()
}

test "an unknown or duplicate source is refused, and changes nothing" {
  var grams = catalogs()
  expect grams.submit("acne", "bolt", 40) fails :unknown("acne")
  expect grams.withdraw("acne", "bolt") fails :unknown("acne")
  expect grams.set_weight("acne", 9) fails :unknown("acne")
  expect grams.set_group("acne", "feed") fails :unknown("acne")
  expect grams.add_source("acme", 9) fails :duplicate("acme")
  expect grams == catalogs()
}

test "a source is only found by the exact name that it was added under" {
  grams = catalogs()
  expect grams.source("acme") == Source { weight: 3, group: "feed" }
  expect grams.source(each("acne", "Acme", "acme ", "feed", "")) is none
}

test "the sources are listed with their current weights and groups" {
  var grams = catalogs()
  _ = grams.set_weight("corey", 0)
  _ = grams.set_group("bolton", none)
  expect grams.sources() == Map.of_pairs([
    ("acme", Source { weight: 3, group: "feed" }),
    ("bolton", Source { weight: 2, group: none }),
    ("corey", Source { weight: 0, group: none }),
    ("dunn", Source { weight: 4, group: none }),
  ])
}

test "a source's claims are listed, and having none isn't being unknown" {
  var grams = catalogs()
  for key in ["bolt", "nut", "pin"] { grams.submit("acme", key, 40) }
  grams.submit("acme", "nut", 12)
  grams.withdraw("acme", "pin")
  grams.submit("dunn", "washer", 2)
  expect grams.claims_by("acme") == Map.of_pairs([("bolt", 40), ("nut", 12)])
  expect grams.claims_by("corey") == Map<Text, Int>()
  expect grams.claims_by("acne") is none
}

expect Weight.of(-1) is none and Weight.of(0) == 0

expect "{SourceError.unknown("acne")}" == "there's no source named acne"
expect "{SourceError.duplicate("acme")}" == "there's already a source named acme"
