// Copies of sources, as a user sees them. Each test starts from one of the three maps that come
// first here, and names it in its first line.

import agreement { Agreement, Change, Source }
import ./helpers { catalogs, empty_map }

// Bolt is disputed, nut is settled on 10, pin is settled on 5, and clip is short of evidence.
fn catalogs_with_clip() -> Agreement<Text, Int> {
  var grams = catalogs()
  grams.submit("Bolton", "clip", 7)
  grams
}

// Acme is in the group that a copy of Corey would make, and they agree on the nut.
fn name_taken() -> Agreement<Text, Int> {
  var grams = empty_map()
  grams.add_source("Acme", 3, group: "Corey and copies")
  grams.add_source("Corey", 2)
  for source in ["Acme", "Corey"] { grams.submit(source, "nut", 10) }
  grams
}

// The washer is short of evidence, on the word of Corey and its copy.
fn resold_washer() -> Agreement<Text, Int> {
  var grams = empty_map()
  grams.add_source("Corey", 2)
  grams.submit("Corey", "washer", 3)
  _ = grams.copy_source("Corey", "Dunn", 2)
  grams
}

fn acme_claims() -> Map<Text, Int> { Map.of_pairs([("bolt", 40), ("nut", 10), ("pin", 5)]) }

fn washer_settles() -> List<Change<Text, Int>> {
  [Change { key: "washer", before: :short_of_evidence, after: :settled(3) }]
}

test "a copy has its own weight, and its original's group and claims" {
  var grams = catalogs_with_clip()
  expect grams.copy_source("Acme", "Dunn", 1).is_empty()
  expect grams.sources()["Dunn"] == Source { weight: 1, group: "feed" }
  expect grams.claims_by("Dunn") == acme_claims()
  expect grams.source("Acme") == Source { weight: 3, group: "feed" }
  expect grams.claims_by("Acme") == acme_claims()
}

test "a copy returns the keys whose answer changed, and not those whose support did" {
  var grams = catalogs_with_clip()
  expect grams.copy_source("Bolton", "Dunn", 4).sorted_by(change => change.key) == [
    Change { key: "bolt", before: :disputed, after: :settled(40) },
    Change { key: "clip", before: :short_of_evidence, after: :settled(7) },
  ]

  expect grams.answer("nut") == :settled(10) and grams.support("nut")[10] == 6
  expect grams.disputed().is_empty() and grams.short_of_evidence().is_empty()
}

test "a copy and its original don't follow each other's claims or weights" {
  var grams = catalogs_with_clip()
  _ = grams.copy_source("Bolton", "Dunn", 4)
  grams.submit("Bolton", "clip", 8)
  grams.withdraw("Dunn", "nut")
  expect grams.claims_by("Bolton") == Map.of_pairs([("bolt", 40), ("nut", 10), ("clip", 8)])
  expect grams.claims_by("Dunn") == Map.of_pairs([("bolt", 40), ("clip", 7)])
  expect grams.answer("clip") == :settled(7)

  _ = grams.set_weight("Bolton", 1)
  expect grams.source("Dunn")?.weight == 4
  _ = grams.set_weight("Dunn", 9)
  expect grams.source("Bolton")?.weight == 1
}

test "a copy outlives its original, and can be copied in its turn" {
  var grams = catalogs_with_clip()
  _ = grams.copy_source("Acme", "Dunn", 3)
  expect grams.apply([:remove_source("Acme")]).is_empty()
  expect grams.claims_by("Dunn") == acme_claims()
  expect grams.copy_source("Dunn", "Acme", 5)
    == [Change { key: "bolt", before: :disputed, after: :settled(40) }]
}

test "an unknown original is refused ahead of a name that's taken, and neither changes anything" {
  var grams = catalogs_with_clip()
  expect grams.copy_source("Nobody", "Dunn", 4) fails :unknown("Nobody")
  expect grams.copy_source("Nobody", "Corey", 4) fails :unknown("Nobody")
  expect grams.copy_source("Acme", "Corey", 4) fails :duplicate("Corey")
  expect grams.copy_source("Acme", "Acme", 4) fails :duplicate("Acme")
  expect grams == catalogs_with_clip()
}

test "an original with no claims gives a copy with none" {
  var grams = catalogs_with_clip()
  grams.add_source("Eaton", 2, group: "web")
  expect grams.copy_source("Eaton", "Dunn", 0).is_empty()
  expect grams.sources()["Dunn"] == Source { weight: 0, group: "web" }
  expect grams.claims_by("Dunn") == Map<Text, Int>()
}

test "a source with no group can't settle a key by being copied" {
  var grams = catalogs_with_clip()
  grams.submit("Corey", "washer", 2)
  expect grams.copy_source("Corey", "Dunn", 2).is_empty()
  expect grams.copy_source(each("Corey", "Dunn"), "Eaton", 2).is_empty()
  expect grams.support("washer")[2] == 2 and grams.support("bolt")[42] == 2
  for name in ["Corey", "Dunn", "Eaton"] {
    expect grams.source(name) == Source { weight: 2, group: "Corey and copies" }
  }
}

test "a heavier copy of a source with no group counts in its place" {
  var grams = catalogs_with_clip()
  expect grams.copy_source("Corey", "Dunn", 5)
    == [Change { key: "bolt", before: :disputed, after: :settled(42) }]
  expect grams.support("bolt")[42] == 5 and grams.source("Corey")?.weight == 2
}

test "the group that's made for a copy takes in no other source" {
  var grams = catalogs_with_clip()
  _ = grams.set_group("Acme", "Corey and copies (Dunn, 2)")
  _ = grams.set_group("Bolton", "Corey and copies")
  expect grams.copy_source("Corey", "Dunn", 2).is_empty()
  expect grams.support("nut")[10] == 7
  for name in ["Corey", "Dunn"] {
    expect grams.source(name)?.group == "Corey and copies (Dunn, 2) (Dunn, 2)"
  }
}

test "a copy's group gets a longer name while a source is in one with the plain name" {
  var grams = name_taken()
  _ = grams.copy_source("Corey", "Dunn", 2)
  group = grams.sources()["Corey"].group else ""
  expect group.starts_with("Corey and copies") and group != "Corey and copies"
  expect grams.source("Dunn")?.group == group and grams.support("nut")[10] == 5
}

test "a copy's group gets the plain name once the source that had it has moved" {
  var grams = name_taken()
  _ = grams.set_group("Acme", each(some("Corey and copies 2"), none))
  _ = grams.copy_source("Corey", "Dunn", 2)
  for name in ["Corey", "Dunn"] { expect grams.source(name)?.group == "Corey and copies" }
  expect grams.support("nut")[10] == 5
}

test "a copy's group gets the plain name once the source that had it is removed" {
  var grams = name_taken()
  _ = grams.apply([:remove_source("Acme")])
  _ = grams.copy_source("Corey", "Dunn", 2)
  for name in ["Corey", "Dunn"] { expect grams.source(name)?.group == "Corey and copies" }
  expect grams.support("nut")[10] == 2
}

test "the group that's made for a copy can be left, and outlasts the copy" {
  var grams = catalogs_with_clip()
  _ = grams.copy_source("Corey", "Dunn", 2)
  _ = grams.set_group("Dunn", none)
  expect grams.support("bolt")[42] == 4
  _ = grams.apply([:remove_source("Dunn")])
  expect grams.source("Corey")?.group == "Corey and copies"
}

test "an empty group name is a group that a copy joins" {
  var grams = catalogs_with_clip()
  _ = grams.set_group("Corey", "")
  _ = grams.copy_source("Corey", "Dunn", 2)
  for name in ["Corey", "Dunn"] { expect grams.source(name)?.group == "" }
}

test "a refused copy gives its original no group" {
  var grams = catalogs_with_clip()
  expect grams.copy_source("Corey", "Acme", 2) fails :duplicate("Acme")
  expect grams == catalogs_with_clip()
}

test "an original that's moved leaves its copy behind, and then they add up" {
  var grams = resold_washer()
  expect grams.set_group("Corey", "feed") == washer_settles()
  expect grams.source("Dunn")?.group == "Corey and copies"
}

test "an original and its copy that are moved in one update never add up" {
  var grams = resold_washer()
  expect grams.apply([:set_group("Corey", "feed"), :set_group("Dunn", "feed")]).is_empty()
  expect grams.support("washer")[3] == 2
}

test "an original that's added again adds up with its copy, unless it's given their group" {
  var grams = resold_washer()
  expect grams.apply([:remove_source("Corey")]).is_empty()
  expect grams.preview([:add_source("Corey", 2, none), :submit("Corey", "washer", 3)])
    == washer_settles()

  group = grams.sources()["Dunn"].group
  expect grams.apply([:add_source("Corey", 2, group), :submit("Corey", "washer", 3)]).is_empty()
  expect grams.support("washer")[3] == 2
}
