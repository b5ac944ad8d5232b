// Compares the package with a model that's written from SPEC.md, and shares no logic with it. The
// model keeps only the claims and the sources, and works out each answer when it's asked.

import agreement { Agreement, Answer, Change, Reason, Rule, Source, Step, UpdateError, Weight }
import ./draws { CallDraw, Draw, Round, World }
import ./draws { large_world, long_run, many_rounds, many_updates, pick, small_world }
import ./helpers { failure_of }

data Claim<K: Key + Copy + Owned, V: Key + Copy + Owned> { source: Text, key: K, value: V }

type Model<K: Key + Copy + Owned, V: Key + Copy + Owned> {
  rule: Rule,
  sources: Map<Text, Source>,
  claims: List<Claim<K, V>>,
}

// Takes the steps one by one, on a copy.
fn Model.after(self, steps: [Step<K, V>]) -> Model<K, V> fails UpdateError<K> {
  var model = self
  for position, step in steps {
    source = source_of(step)
    model.take_step(source, step) catch reason { fail UpdateError { position, source, reason } }
  }

  model
}

fn source_of<K: Key + Copy + Owned, V: Key + Copy + Owned>(step: Step<K, V>) -> Str {
  match step {
    :add_source(name, _, _) | :submit(name, _, _) | :withdraw(name, _) => name
    :set_weight(name, _) | :set_group(name, _) | :edition(name, _) | :remove_source(name) => name
  }
}

fn Model.take_step(edit self, source: Str, step: Step<K, V>) fails Reason<K> {
  if step is :add_source(_, _, _) {
    if @sources.has(source) { fail :duplicate }
  } else if not @sources.has(source) {
    fail :unknown
  }

  match step {
    :add_source(_, weight, group) => @sources[source] = Source { weight, group }
    :submit(_, key, value) => {
      @claims.retain(made => made.source != source or made.key != key)
      @claims.push(Claim { source, key, value })
    }
    :withdraw(_, key) => @claims.retain(made => made.source != source or made.key != key)
    :set_weight(_, weight) => @sources[source].weight = weight
    :set_group(_, group) => @sources[source].group = group
    :edition(_, entries) => {
      @claims.retain(made => made.source != source)
      for at, (key, value) in entries {
        if entries[..at].any(earlier => earlier.0 == key and earlier.1 != value) {
          fail :two_values(key)
        }

        @claims.push_unique(Claim { source, key, value })
      }
    }
    :remove_source(_) => {
      @claims.retain(made => made.source != source)
      @sources.swap_remove(source)
    }
  }
}

fn Model.support(self, key: K, value: V) -> i128 {
  backers = @claims
    .filter(made => made.key == key and made.value == value)
    .map(made => @sources[made.source])
  var total: i128 = 0
  for group, members in backers.group_by(backer => backer.group) {
    weights = members.map(member => i128(member.weight))
    total += if group is none { weights.sum() } else { weights.max() else 0 }
  }

  total
}

fn Model.answer(self, key: K, values: [V]) -> Answer<V> {
  supports = values.map(value => @support(key, value))
  for at, support in supports {
    rivals = supports[..at] + supports[at + 1..]
    if support >= @rule.support and rivals.all(rival => support - rival >= @rule.lead) {
      return :settled(values[at])
    }
  }

  has_rivals = supports.count(support => support > 0) > 1
  is_supported = supports.any(support => support >= @rule.support)
  if has_rivals and is_supported { :disputed } else { :short_of_evidence }
}

fn Model.has_group(self, group: Str) -> Bool { @sources.any((_, source) => source.group == group) }

// Makes a new map from what the model has now, adding everything in reverse.
fn Model.rebuilt(self) -> Agreement<K, V> {
  var map = Agreement<K, V>.new(@rule)
  for name in reverse @sources.keys() {
    map.add_source(name, @sources[name].weight, @sources[name].group)
  }

  for made in reverse @claims { map.submit(made.source, made.key, made.value) }
  map
}

// A map and the model, which are given the same calls and compared after each.
type Trial<K: Key + Copy + Owned, V: Key + Copy + Owned> {
  world: World<K, V>,
  model: Model<K, V>,
  map: Agreement<K, V>,
}

// Both start with the world's sources, and no claims.
fn Trial.new(world: World<K, V>, rule: Rule) -> Trial<K, V> {
  model = Model<K, V> { rule, sources: world.named_sources(), claims: [] }
  Trial { world, model, map: model.rebuilt() }
}

fn Trial.expect_calls(take self, calls: [CallDraw]) {
  for call in calls { @expect_call(@world.step(call)) }

  // A map with another history gives the same answers.
  @map = @model.rebuilt()
  @expect_same()
}

fn Trial.expect_updates(take self, updates: [List<Draw>]) {
  for update in updates { @expect_update(update) }
}

fn Trial.expect_copies(take self, rounds: [Round]) {
  for round in rounds {
    @expect_update(round.update)
    weight = pick(@world.weights, round.weight)
    @expect_copy(@world.name(round.original), @world.name(round.name), weight)
  }
}

fn Trial.expect_call(edit self, step: Step<K, V>) {
  earlier = @model
  @model = earlier.after([step])
  match step {
    :submit(name, key, value) => @map.submit(name, key, value)
    :withdraw(name, key) => @map.withdraw(name, key)
    :set_weight(name, weight) => {
      changes = @map.set_weight(name, weight)
      @expect_changes(changes, earlier)
    }
    :set_group(name, group) => {
      changes = @map.set_group(name, group)
      @expect_changes(changes, earlier)
    }
    else => panic("a CallDraw is one of those four")
  }

  @expect_same()
}

fn Trial.expect_update(edit self, update: [Draw]) {
  var steps = update.map(draw => @world.step(draw))

  // Most long updates have a bad step, so each is sent again without it, until it's taken.
  while failure_of(() => @model.after(steps)) is some(error) {
    expect failure_of(() => @map.preview(steps)) == error
    expect failure_of(() => @map.apply(steps)) == error
    expect @map == @model.rebuilt()
    _ = steps.remove(error.position)
  }

  earlier = @model
  @model = earlier.after(steps)
  changes = @map.preview(steps)
  expect @map.apply(steps) == changes
  @expect_changes(changes, earlier)
  @expect_same()
}

fn Trial.expect_copy(edit self, original: Str, name: Str, weight: Weight) {
  if not @model.sources.has(original) {
    expect @map.copy_source(original, name, weight) fails :unknown(original)
  } else if @model.sources.has(name) {
    expect @map.copy_source(original, name, weight) fails :duplicate(name)
  } else {
    earlier = @model
    changes = @map.copy_source(original, name, weight)

    // An original with no group is given one that no source was in, by the plain name if it can be.
    if @model.sources[original].group is none {
      plain = "{original} and copies"
      group = @map.sources()[original].group else ""
      expect group.starts_with(plain) and not @model.has_group(group)
      expect group == plain or @model.has_group(plain)
      @model.sources[original].group = group
    }

    @model.sources[name] = Source { ..@model.sources[original], weight }
    for made in earlier.claims {
      if made.source == original { @model.claims.push(Claim { ..made, source: name }) }
    }

    @expect_changes(changes, earlier)
    if weight <= @model.sources[original].weight { expect changes.is_empty() }
  }

  @expect_same()
}

fn Trial.expect_changes(self, changes: [Change<K, V>], earlier: Model<K, V>) {
  expected = @world.keys.map(key => Change {
    key,
    before: earlier.answer(key, @world.values),
    after: @model.answer(key, @world.values),
  })

  expect changes.sorted_by(change => @world.keys.find(change.key) else -1)
    == expected.filter(change => change.before != change.after)
}

fn Trial.expect_same(self) {
  Trial { world, model, map } = self
  names = world.named_sources().keys()
  expect map.sources() == model.sources
  for name in names {
    if model.sources.get(name) is some(source) {
      claims = model.claims.filter(made => made.source == name)
      expect map.source(name) == source
      expect map.claims_by(name) == Map.of(claims, made => (made.key, made.value))
    } else {
      expect map.source(name) is none and map.claims_by(name) is none
    }
  }

  for key in world.keys {
    claims = model.claims.filter(made => made.key == key)
    answer = model.answer(key, world.values)
    expect map.answer(key) == answer
    expect map.settled().get(key) == if answer is :settled(value) { some(value) } else { none }
    expect map.disputed().has(key) == (answer == :disputed)
    expect map.short_of_evidence().has(key) == (answer == :short_of_evidence and claims.size > 0)
    expect map.claims_about(key) == Map.of(claims, made => (made.source, made.value))
    expect map.support(key) == Map.of(claims, made => (made.value, model.support(key, made.value)))
    for name in names {
      expect map.claim_by(name, key)
        == claims.first_where(made => made.source == name).map(made => made.value)
    }
  }

  // Single calls that only add what the model has now would have made the very same map.
  expect map == model.rebuilt()
}

type Part = bolt | nut | washer
type Grams = light | medium | heavy
type Price = Decimal(2)
type SmallThreshold = Int where 1 <= it <= 6

test "it agrees with the model" (
  support: SmallThreshold,
  lead: SmallThreshold,
  calls: List<CallDraw>,
) {
  Trial(small_world(Part.all, Grams.all), Rule { support, lead }).expect_calls(calls)
}

test "it agrees with the model over a run from a generated seed" (
  support: SmallThreshold,
  lead: SmallThreshold,
  seed: u64,
) {
  Trial(small_world(Part.all, Grams.all), Rule { support, lead }).expect_calls(long_run(50, seed))
}

test "it agrees with the model over a long run" {
  rule = Rule { support: each(1, 4, 7), lead: each(1, 2, 5) }
  Trial(small_world(Part.all, Grams.all), rule).expect_calls(long_run(500))
}

test "it agrees with the model on Decimal values" {
  world = small_world<Text, Price>(["bolt", "nut", ""], [0.00, 0.01, -0.01])
  Trial(world, Rule { support: 4, lead: 2 }).expect_calls(long_run(500))
}

test "it agrees with the model on keys and values that may be none" {
  world = small_world<Text?, Int?>(["bolt", "", none], [none, 0, 1])
  Trial(world, Rule { support: 4, lead: 2 }).expect_calls(long_run(500))
}

test "it agrees with the model on keys that many sources have claims about" {
  world = large_world(key_count: 2, source_count: 70)
  Trial(world, Rule { support: 20, lead: 4 }).expect_calls(long_run(800))
}

test "it agrees with the model on sources that have claims about many keys" {
  world = large_world(key_count: 70, source_count: 3)
  Trial(world, Rule { support: 3, lead: 2 }).expect_calls(long_run(800))
}

test "it agrees with the model on the largest weights and rules" {
  most = Int.max_value()
  world = World { ..small_world(Part.all, Grams.all), weights: [0, 1, most - 1, most] }
  rule = Rule { support: each(1, most), lead: each(1, most) }
  Trial(world, rule).expect_calls(long_run(500))
}

test "updates agree with the model" (
  support: SmallThreshold,
  lead: SmallThreshold,
  updates: List<List<Draw>>,
) {
  Trial(small_world(Part.all, Grams.all), Rule { support, lead }).expect_updates(updates)
}

test "updates agree with the model over a long run" {
  rule = Rule { support: each(1, 4, 7), lead: each(1, 2, 5) }
  Trial(small_world(Part.all, Grams.all), rule).expect_updates(many_updates(300))
}

test "updates agree with the model on keys and values that may be none" {
  world = small_world<Text?, Int?>(["bolt", "", none], [none, 0, 1])
  Trial(world, Rule { support: 4, lead: 2 }).expect_updates(many_updates(300))
}

test "updates agree with the model on keys that many sources have claims about" {
  world = large_world(key_count: 2, source_count: 70)
  Trial(world, Rule { support: 20, lead: 4 }).expect_updates(many_updates(60, longest: 60))
}

test "updates agree with the model on the largest weights and rules" {
  most = Int.max_value()
  world = World { ..small_world(Part.all, Grams.all), weights: [0, 1, most - 1, most] }
  Trial(world, Rule { support: each(1, most), lead: each(1, most) })
    .expect_updates(many_updates(300))
}

test "copies agree with the model" (
  support: SmallThreshold,
  lead: SmallThreshold,
  rounds: List<Round>,
) {
  Trial(small_world(Part.all, Grams.all), Rule { support, lead }).expect_copies(rounds)
}

test "copies agree with the model over a long run" {
  rule = Rule { support: each(1, 4, 7), lead: each(1, 2, 5) }
  Trial(small_world(Part.all, Grams.all), rule).expect_copies(many_rounds(300))
}

test "copies agree with the model on keys and values that may be none" {
  world = small_world<Text?, Int?>(["bolt", "", none], [none, 0, 1])
  Trial(world, Rule { support: 4, lead: 2 }).expect_copies(many_rounds(300))
}

test "copies agree with the model on the largest weights and rules" {
  most = Int.max_value()
  world = World { ..small_world(Part.all, Grams.all), weights: [0, 1, most - 1, most] }
  Trial(world, Rule { support: each(1, most), lead: each(1, most) }).expect_copies(many_rounds(300))
}

test "copies agree with the model where groups have the names that copies would be given" {
  // The last is tried when source 3 is copied as source 1, if its plain name is one of two in use.
  groups: List<Text?> = [
    none,
    none,
    "source 2 and copies",
    "source 3 and copies",
    "source 3 and copies (source 1, 2)",
  ]
  world = World { ..small_world(Part.all, Grams.all), groups }
  rule = Rule { support: 4, lead: 2 }
  Trial(world, rule).expect_copies(many_rounds(1_000))

  // Few of those rounds get as far as that name, so these all make that copy, from no group.
  setup = [Draw { source: 1, action: :remove_source }, Draw { source: 3, action: :set_group(0) }]
  rounds = many_rounds(1_000)
    .map(round => Round { ..round, update: round.update + setup, original: 3, name: 1 })
  Trial(world, rule).expect_copies(rounds)
}
