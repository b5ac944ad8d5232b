// Updates, as a user sees them. Each test starts from `catalogs`, in helpers.tests.

import agreement { Agreement, Answer, Change, Source, Step, UpdateError }
import ./helpers { catalogs, failure_of }

fn change(key: Str, before: Answer<Int>, after: Answer<Int>) -> Change<Text, Int> {
  Change { key, before, after }
}

// Previews an update, and then applies it. The expected changes are in order of their keys.
fn expect_changes(
  edit grams: Agreement<Text, Int>,
  steps: [Step<Text, Int>],
  expected: [Change<Text, Int>],
) {
  expect grams.preview(steps).sorted_by(made => made.key) == expected
  expect grams.apply(steps).sorted_by(made => made.key) == expected
}

fn expect_refusal(steps: [Step<Text, Int>], expected: UpdateError<Text>) {
  var grams = catalogs()
  expect failure_of(() => grams.preview(steps)) == expected
  expect failure_of(() => grams.apply(steps)) == expected
  expect grams == catalogs()
}

fn lists_with(grams: Agreement<Text, Int>, key: Str) -> Int {
  lists = [grams.settled().has(key), grams.disputed().has(key), grams.short_of_evidence().has(key)]
  lists.count(is_listed => is_listed)
}

test "an edition becomes all of its source's claims" {
  var grams = catalogs()
  edition: Step<Text, Int> = :edition("Acme", [("bolt", 42), ("nut", 10), ("washer", 2)])
  expect_changes(
    edit grams,
    [edition],
    [
      change("bolt", :disputed, :settled(42)),
      change("pin", :settled(5), :short_of_evidence),
      change("washer", :short_of_evidence, :settled(2)),
    ],
  )

  expect lists_with(grams, "pin") == 0
  expect grams.claims_by("Acme") == Map.of_pairs([("bolt", 42), ("nut", 10), ("washer", 2)])
  expect_changes(edit grams, [edition], [])
}

test "what a key passes through in between isn't a change" {
  var grams = catalogs()
  steps: List<Step<Text, Int>> = [
    :withdraw("Acme", "pin"),
    :set_weight("Corey", 9),
    :submit("Acme", "pin", 5),
    :set_weight("Corey", 2),
  ]

  expect_changes(edit grams, steps, [])
  expect grams == catalogs()
}

test "an empty update succeeds" {
  var grams = catalogs()
  expect_changes(edit grams, [], [])
  expect grams == catalogs()
}

test "a removed source takes its claims with it, and comes back with none" {
  var grams = catalogs()
  expect_changes(
    edit grams,
    [:remove_source("Acme")],
    [change("bolt", :disputed, :short_of_evidence), change("pin", :settled(5), :short_of_evidence)],
  )

  expect grams.short_of_evidence().has("bolt") and lists_with(grams, "pin") == 0
  expect grams.answer("nut") == :settled(10) and grams.support("nut")[10] == 4
  expect grams.sources() == Map.of_pairs([
    ("Bolton", Source { weight: 2, group: "feed" }),
    ("Corey", Source { weight: 2, group: none }),
  ])

  expect grams.claims_by("Acme") is none
  expect_changes(edit grams, [:add_source("Acme", 3, none)], [])
  expect grams.claims_by("Acme") == Map<Text, Int>()
}

test "a source that's removed and added back in one update has only its new claims" {
  var grams = catalogs()
  steps: List<Step<Text, Int>> = [
    :submit("Acme", "clip", 7),
    :remove_source("Acme"),
    :add_source("Acme", 3, "feed"),
    :submit("Acme", "bolt", 40),
  ]

  expect_changes(edit grams, steps, [change("pin", :settled(5), :short_of_evidence)])
  expect grams.claims_by("Acme") == Map.of_pairs([("bolt", 40)])
}

test "the rest of a removed source's group stay grouped" {
  var grams = catalogs()
  _ = grams.apply([:set_group("Corey", "feed"), :remove_source("Acme")])
  expect grams.support("nut")[10] == 2
}

test "a repeated entry counts once, and a new key that's short of evidence isn't a change" {
  var grams = catalogs()
  steps: List<Step<Text, Int>> = [
    :add_source("Dunn", 2, none),
    :edition("Dunn", [("bolt", 40), ("clip", 7), ("bolt", 40)]),
  ]

  expect_changes(edit grams, steps, [change("bolt", :disputed, :settled(40))])
  expect grams.support("bolt")[40] == 5 and grams.short_of_evidence().has("clip")
}

test "an empty edition leaves its source there, to make new claims" {
  var grams = catalogs()
  steps: List<Step<Text, Int>> = [
    :set_group("Bolton", none),
    :edition("Corey", []),
    :submit("Corey", "pin", 6),
  ]

  expect_changes(edit grams, steps, [
    change("bolt", :disputed, :settled(40)),
    change("pin", :settled(5), :disputed),
  ])

  expect grams.answer("nut") == :settled(10)
  expect grams.claims_by("Corey") == Map.of_pairs([("pin", 6)])
}

test "the first bad step refuses the whole update" {
  steps: List<Step<Text, Int>> = [
    :submit("Corey", "bolt", 40),
    :remove_source("Bolton"),
    :submit("Bolton", "nut", 11),
    :set_weight("Nobody", 1),
  ]

  expect_refusal(steps, UpdateError { position: 2, source: "Bolton", reason: :unknown })
}

test "an edition is refused at the first entry that contradicts an earlier one" {
  steps: List<Step<Text, Int>> = [
    :set_weight("Corey", 5),
    :edition("Acme", [("bolt", 42), ("nut", 10), ("nut", 11), ("bolt", 40)]),
  ]

  expect_refusal(steps, UpdateError { position: 1, source: "Acme", reason: :two_values("nut") })
}

test "an unknown source is refused in any step, and ahead of a contradiction" {
  step: Step<Text, Int> = each(
    :submit("acme", "bolt", 40),
    :withdraw("acme", "bolt"),
    :set_weight("acme", 1),
    :set_group("acme", none),
    :edition("acme", []),
    :edition("acme", [("nut", 10), ("nut", 11)]),
    :remove_source("acme"),
  )

  expect_refusal([step], UpdateError { position: 0, source: "acme", reason: :unknown })
}

test "a source can't be added if the map or an earlier step has it" {
  name = each("Acme", "Dunn")
  steps: List<Step<Text, Int>> = [:add_source("Dunn", 2, none), :add_source(name, 2, none)]
  expect_refusal(steps, UpdateError { position: 1, source: name, reason: :duplicate })
}

expect "{UpdateError<Text> { position: 2, source: "Bolton", reason: :unknown }}"
  == "the update is refused at position 2: there's no source named Bolton"

expect "{UpdateError<Text> { position: 0, source: "Acme", reason: :duplicate }}"
  == "the update is refused at position 0: there's already a source named Acme"

expect "{UpdateError<Text> { position: 1, source: "Acme", reason: :two_values("nut") }}"
  == "the update is refused at position 1: Acme gives nut two values"
