// Updates, as a user sees them. Each test starts from the same three catalogs.

import agreement { Agreement, Answer, Change, Rule, Step, UpdateError }

// Bolt is disputed, nut is settled on 10, and pin is settled on 5.
fn catalogs() -> Agreement<Text, Int> {
  var grams = Agreement<Text, Int>.new(Rule { support: 3, lead: 2 })
  grams.add_source("Acme", 3, group: "feed")
  grams.add_source("Bolton", 2, group: "feed")
  grams.add_source("Corey", 2)
  for source in ["Acme", "Bolton"] { grams.submit(source, "bolt", 40) }
  grams.submit("Corey", "bolt", 42)
  for source in ["Acme", "Bolton", "Corey"] { grams.submit(source, "nut", 10) }
  grams.submit("Acme", "pin", 5)
  grams
}

fn change(key: Str, before: Answer<Int>, after: Answer<Int>) -> Change<Text, Int> {
  Change { key, before, after }
}

// The expected changes are in order of their keys.
fn expect_changes(
  grams: Agreement<Text, Int>,
  steps: [Step<Text, Int>],
  expected: [Change<Text, Int>],
) {
  expect grams.preview(steps).sorted_by(made => made.key) == expected
}

fn expect_refusal(steps: [Step<Text, Int>], expected: UpdateError<Text>) {
  expect catalogs().preview(steps) fails expected
}

test "an edition becomes all of its source's claims" {
  grams = catalogs()
  edition: Step<Text, Int> = :edition("Acme", [("bolt", 42), ("nut", 10), ("washer", 2)])
  expect_changes(
    grams,
    [edition],
    [
      change("bolt", :disputed, :settled(42)),
      change("pin", :settled(5), :short_of_evidence),
      change("washer", :short_of_evidence, :settled(2)),
    ],
  )
}

test "what a key passes through in between isn't a change" {
  grams = catalogs()
  steps: List<Step<Text, Int>> = [
    :withdraw("Acme", "pin"),
    :set_weight("Corey", 9),
    :submit("Acme", "pin", 5),
    :set_weight("Corey", 2),
  ]

  expect_changes(grams, steps, [])
}

test "an empty update succeeds" {
  grams = catalogs()
  expect_changes(grams, [], [])
}

test "the first bad step refuses the whole update" {
  steps: List<Step<Text, Int>> = [
    :submit("Corey", "bolt", 40),
    :remove_source("Bolton"),
    :submit("Bolton", "nut", 11),
    :set_weight("Nobody", 1),
  ]

  expect_refusal(steps, UpdateError { position: 2, source: "Bolton", reason: :unknown })
}

test "an edition is refused at the first entry that contradicts an earlier one" {
  steps: List<Step<Text, Int>> = [
    :set_weight("Corey", 5),
    :edition("Acme", [("bolt", 42), ("nut", 10), ("nut", 11), ("bolt", 40)]),
  ]

  expect_refusal(steps, UpdateError { position: 1, source: "Acme", reason: :two_values("nut") })
}

test "an unknown source is refused in any step, and ahead of a contradiction" {
  step: Step<Text, Int> = each(
    :submit("acme", "bolt", 40),
    :withdraw("acme", "bolt"),
    :set_weight("acme", 1),
    :set_group("acme", none),
    :edition("acme", []),
    :edition("acme", [("nut", 10), ("nut", 11)]),
    :remove_source("acme"),
  )

  expect_refusal([step], UpdateError { position: 0, source: "acme", reason: :unknown })
}

test "a source can't be added if the map or an earlier step has it" {
  name = each("Acme", "Dunn")
  steps: List<Step<Text, Int>> = [:add_source("Dunn", 2, none), :add_source(name, 2, none)]
  expect_refusal(steps, UpdateError { position: 1, source: name, reason: :duplicate })
}

expect "{UpdateError<Text> { position: 2, source: "Bolton", reason: :unknown }}"
  == "the update is refused at position 2: there's no source named Bolton"

expect "{UpdateError<Text> { position: 0, source: "Acme", reason: :duplicate }}"
  == "the update is refused at position 0: there's already a source named Acme"

expect "{UpdateError<Text> { position: 1, source: "Acme", reason: :two_values("nut") }}"
  == "the update is refused at position 1: Acme gives nut two values"
