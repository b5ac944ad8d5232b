// Compares the package with a model that's written from SPEC.md, and shares no logic with it. The
// model keeps only the claims and the sources, and works out each answer when it's asked.

import agreement { Agreement, Answer, Change, Reason, Rule, Source, UpdateError, Weight }
import random

// What a run's steps choose from.
data World<K: Key + Copy + Owned, V: Key + Copy + Owned> {
  keys: List<K>,
  values: List<V>,
  sources: List<Source>,
  weights: List<Weight>,
  groups: List<Text?>,
}

// There are few of everything, so that steps often meet.
fn small_world<K: Key + Copy + Owned, V: Key + Copy + Owned>(
  keys: [K],
  values: [V],
) -> World<K, V> {
  sources: List<Source> = [
    Source { weight: 1, group: "feed" },
    Source { weight: 2, group: "feed" },
    Source { weight: 2, group: none },
    Source { weight: 3, group: none },
    Source { weight: 4, group: none },
  ]

  World { keys, values, sources, weights: [0, 1, 2, 3, 4, 5], groups: ["feed", "mirror", none] }
}

// A position in one of a world's lists. It wraps around, so a step makes sense in any world.
type Pick = u16

fn pick<T: Copy + Owned>(choices: [T], at: Pick) -> T { choices[Int(at) % choices.size] }

// A step is taken by one source, on a key, a value, a weight or a group.
data Step { source: Pick, action: Action }
type Action = submit(Pick, Pick) | withdraw(Pick) | set_weight(Pick) | set_group(Pick)

fn name_of(source: Int) -> Text { "source {source}" }

data Claim<K: Key + Copy + Owned, V: Key + Copy + Owned> { source: Int, key: K, value: V }

type Model<K: Key + Copy + Owned, V: Key + Copy + Owned> {
  rule: Rule,
  sources: List<Source>,
  removed: Set<Int> = Set(),
  claims: List<Claim<K, V>>,
}

fn Model.apply(edit self, step: Step, world: World<K, V>) {
  source = Int(step.source) % @sources.size
  match step.action {
    :submit(key, value) => {
      @apply(Step { ..step, action: :withdraw(key) }, world)
      @claims.push(Claim { source, key: pick(world.keys, key), value: pick(world.values, value) })
    }
    :withdraw(key) =>
      @claims.retain(made => made.source != source or made.key != pick(world.keys, key))
    :set_weight(weight) => @sources[source].weight = pick(world.weights, weight)
    :set_group(group) => @sources[source].group = pick(world.groups, group)
  }
}

fn Model.support(self, key: K, value: V) -> i128 {
  backers = @claims
    .filter(made => made.key == key and made.value == value)
    .map(made => @sources[made.source])
  var total: i128 = 0
  for group, members in backers.group_by(backer => backer.group) {
    weights = members.map(member => i128(member.weight))
    total += if group is none { weights.sum() } else { weights.max() else 0 }
  }

  total
}

fn Model.answer(self, key: K, values: [V]) -> Answer<V> {
  supports = values.map(value => @support(key, value))
  for at, support in supports {
    rivals = supports[..at] + supports[at + 1..]
    if support >= @rule.support and rivals.all(rival => support - rival >= @rule.lead) {
      return :settled(values[at])
    }
  }

  has_rivals = supports.count(support => support > 0) > 1
  is_supported = supports.any(support => support >= @rule.support)
  if has_rivals and is_supported { :disputed } else { :short_of_evidence }
}

// Makes a new map from what the model has now, adding everything in reverse.
fn Model.rebuilt(self) -> Agreement<K, V> {
  var map = Agreement<K, V>.new(@rule)
  for at, source in reverse @sources {
    if not @removed.has(at) { map.add_source(name_of(at), source.weight, source.group) }
  }

  for made in reverse @claims { map.submit(name_of(made.source), made.key, made.value) }
  map
}

// Returns the changes that the step reported, if it's of a kind that reports them.
fn apply<K: Key + Copy + Owned, V: Key + Copy + Owned>(
  edit map: Agreement<K, V>,
  step: Step,
  world: World<K, V>,
) -> List<Change<K, V>>? {
  name = name_of(Int(step.source) % world.sources.size)
  match step.action {
    :submit(key, value) => map.submit(name, pick(world.keys, key), pick(world.values, value))
    :withdraw(key) => map.withdraw(name, pick(world.keys, key))
    :set_weight(weight) => return map.set_weight(name, pick(world.weights, weight))
    :set_group(group) => return map.set_group(name, pick(world.groups, group))
  }

  none
}

fn expect_same<K: Key + Copy + Owned, V: Key + Copy + Owned>(
  map: Agreement<K, V>,
  model: Model<K, V>,
  world: World<K, V>,
) {
  expect map.sources().size == model.sources.size - model.removed.size
  for at, source in model.sources {
    name = name_of(at)
    if model.removed.has(at) {
      expect map.source(name) is none and map.claims_by(name) is none
    } else {
      claims = model.claims.filter(made => made.source == at)
      expect map.source(name) == source and map.sources().get(name) == source
      expect map.claims_by(name) == Map.of(claims, made => (made.key, made.value))
    }
  }

  for key in world.keys {
    claims = model.claims.filter(made => made.key == key)
    answer = model.answer(key, world.values)
    expect map.answer(key) == answer
    expect map.settled().get(key) == if answer is :settled(value) { some(value) } else { none }
    expect map.disputed().has(key) == (answer == :disputed)
    expect map.short_of_evidence().has(key) == (answer == :short_of_evidence and claims.size > 0)
    expect map.claims_about(key) == Map.of(claims, made => (name_of(made.source), made.value))
    expect map.support(key) == Map.of(claims, made => (made.value, model.support(key, made.value)))
    for source in 0..model.sources.size {
      expect map.claim_by(name_of(source), key)
        == claims.first_where(made => made.source == source).map(made => made.value)
    }
  }
}

fn expect_changes<K: Key + Copy + Owned, V: Key + Copy + Owned>(
  changes: [Change<K, V>],
  earlier: Model<K, V>,
  model: Model<K, V>,
  world: World<K, V>,
) {
  expected = world.keys.map(key => Change {
    key,
    before: earlier.answer(key, world.values),
    after: model.answer(key, world.values),
  })

  expect changes.sorted_by(change => world.keys.find(change.key) else -1)
    == expected.filter(change => change.before != change.after)
}

fn expect_agreement<K: Key + Copy + Owned, V: Key + Copy + Owned>(
  world: World<K, V>,
  rule: Rule,
  steps: [Step],
) {
  var model = Model<K, V> { rule, sources: world.sources, claims: [] }
  var map = model.rebuilt()
  for step in steps {
    earlier = model
    model.apply(step, world)
    if apply(edit map, step, world) is some(changes) {
      expect_changes(changes, earlier, model, world)
    }

    expect_same(map, model, world)
  }

  expect_same(model.rebuilt(), model, world)
}

type Part = bolt | nut | washer
type Grams = light | medium | heavy
type SmallThreshold = Int where 1 <= it <= 6

test "it agrees with the model" (support: SmallThreshold, lead: SmallThreshold, steps: List<Step>) {
  expect_agreement(small_world(Part.all, Grams.all), Rule { support, lead }, steps)
}

// Generated lists tend to be short, so their keys seldom gather many claims.
fn long_run(size: Size) -> List<Step> {
  var rng = random.new(7)
  List.filled_by(size, _ => {
    (source, first, second) = (random_pick(edit rng), random_pick(edit rng), random_pick(edit rng))
    action: Action = match rng.below(7) {
      0..=2 => :submit(first, second)
      3 => :withdraw(first)
      4 | 5 => :set_weight(first)
      else => :set_group(first)
    }

    Step { source, action }
  })
}

fn random_pick(edit rng: random.Rng) -> Pick { u16(rng.below(1 << 16)) }

test "it agrees with the model over a long run" {
  rule = Rule { support: each(1, 4, 7), lead: each(1, 2, 5) }
  expect_agreement(small_world(Part.all, Grams.all), rule, long_run(500))
}

type Price = Decimal(2)

test "it agrees with the model on Decimal values" {
  world = small_world<Text, Price>(["bolt", "nut", ""], [0.00, 0.01, -0.01])
  expect_agreement(world, Rule { support: 4, lead: 2 }, long_run(500))
}

test "it agrees with the model on keys and values that may be none" {
  world = small_world<Text?, Int?>(["bolt", "", none], [none, 0, 1])
  expect_agreement(world, Rule { support: 4, lead: 2 }, long_run(500))
}

// Enough of everything that a key gathers dozens of claims, and a source dozens of keys.
fn large_world(key_count: Size, source_count: Size) -> World<Int, Int> {
  groups = List.filled_by(20, at => if at < 12 { some("group {at}") } else { none })
  World {
    keys: List.filled_by(key_count, key => key),
    values: List.filled_by(12, value => value),
    sources: List.filled_by(source_count, at => Source { weight: 1, group: groups[at % 20] }),
    weights: [0, 1, 2, 3, 5, 20],
    groups,
  }
}

test "it agrees with the model on keys that many sources have claims about" {
  world = large_world(key_count: 2, source_count: 70)
  expect_agreement(world, Rule { support: 20, lead: 4 }, long_run(800))
}

test "it agrees with the model on sources that have claims about many keys" {
  world = large_world(key_count: 70, source_count: 3)
  expect_agreement(world, Rule { support: 3, lead: 2 }, long_run(800))
}

test "it agrees with the model on the largest weights and rules" {
  most = Int.max_value()
  world = World { ..small_world(Part.all, Grams.all), weights: [0, 1, most - 1, most] }
  rule = Rule { support: each(1, most), lead: each(1, most) }
  expect_agreement(world, rule, long_run(500))
}

// An update can take the steps above, and three more. The model takes them one by one, on a copy.
data UpdateStep { source: Pick, action: UpdateAction }
type UpdateAction = single(Action) | add(Pick, Pick) | edition(List<(Pick, Pick)>) | remove

fn World.entries(self, picks: [(Pick, Pick)]) -> List<(K, V)> {
  picks.map(((key, value)) => (pick(@keys, key), pick(@values, value)))
}

fn World.step(self, step: UpdateStep) -> agreement.Step<K, V> {
  name = name_of(Int(step.source) % @sources.size)
  match step.action {
    :single(:submit(key, value)) => :submit(name, pick(@keys, key), pick(@values, value))
    :single(:withdraw(key)) => :withdraw(name, pick(@keys, key))
    :single(:set_weight(weight)) => :set_weight(name, pick(@weights, weight))
    :single(:set_group(group)) => :set_group(name, pick(@groups, group))
    :add(weight, group) => :add_source(name, pick(@weights, weight), pick(@groups, group))
    :edition(picks) => :edition(name, @entries(picks))
    :remove => :remove_source(name)
  }
}

fn Model.take_step(edit self, step: UpdateStep, world: World<K, V>) fails Reason<K> {
  source = Int(step.source) % @sources.size
  if step.action is :add(_, _) {
    if not @removed.has(source) { fail :duplicate }
  } else if @removed.has(source) {
    fail :unknown
  }

  match step.action {
    :single(action) => @apply(Step { source: step.source, action }, world)
    :add(weight, group) => {
      @removed.swap_remove(source)
      @sources[source] = Source {
        weight: pick(world.weights, weight),
        group: pick(world.groups, group),
      }
    }
    :edition(picks) => {
      @claims.retain(made => made.source != source)
      entries = world.entries(picks)
      for at, (key, value) in entries {
        if entries[..at].any(earlier => earlier.0 == key and earlier.1 != value) {
          fail :two_values(key)
        }

        @claims.push_unique(Claim { source, key, value })
      }
    }
    :remove => {
      @claims.retain(made => made.source != source)
      @removed.add(source)
    }
  }
}

fn Model.updated(self, steps: [UpdateStep], world: World<K, V>) -> Model<K, V>
    fails UpdateError<K> {
  var model = self
  for position, step in steps {
    model.take_step(step, world) catch reason {
      fail UpdateError { position, source: name_of(Int(step.source) % @sources.size), reason }
    }
  }

  model
}

fn failure_of<T, K: Owned>(run: fn() -> T fails UpdateError<K>) -> UpdateError<K>? {
  _ = run() catch error { return error }
  none
}

fn expect_update<K: Key + Copy + Owned, V: Key + Copy + Owned>(
  edit map: Agreement<K, V>,
  edit model: Model<K, V>,
  update: [UpdateStep],
  world: World<K, V>,
) {
  var steps = copy update, sent = update.map(step => world.step(step))

  // Most long updates have a bad step, so each is sent again without it, until it's taken.
  while failure_of(() => model.updated(steps, world)) is some(error) {
    expect failure_of(() => map.preview(sent)) == error
    expect failure_of(() => map.apply(sent)) == error
    expect map == model.rebuilt()
    _ = (steps.remove(error.position), sent.remove(error.position))
  }

  earlier = model
  model = earlier.updated(steps, world)
  changes = map.preview(sent)
  expect map.apply(sent) == changes
  expect_changes(changes, earlier, model, world)
  expect_same(map, model, world)

  // Single calls can carry on from here, since they'd have made the very same map.
  expect map == model.rebuilt()
}

fn expect_updates<K: Key + Copy + Owned, V: Key + Copy + Owned>(
  world: World<K, V>,
  rule: Rule,
  updates: [List<UpdateStep>],
) {
  var model = Model<K, V> { rule, sources: world.sources, claims: [] }
  var map = model.rebuilt()
  for update in updates { expect_update(edit map, edit model, update, world) }
}

test "updates agree with the model" (
  support: SmallThreshold,
  lead: SmallThreshold,
  updates: List<List<UpdateStep>>,
) {
  expect_updates(small_world(Part.all, Grams.all), Rule { support, lead }, updates)
}

fn many_updates(count: Size, longest: Size = 12) -> List<List<UpdateStep>> {
  var rng = random.new(11)
  singles = long_run(1_000)
  List.filled_by(count, _ => List.filled_by(rng.below(longest + 1), _ => {
    action: UpdateAction = match rng.below(16) {
      0 => :remove
      1..=3 => :add(random_pick(edit rng), random_pick(edit rng))
      4..=6 =>
        :edition(List.filled_by(rng.below(5), _ => (random_pick(edit rng), random_pick(edit rng))))
      else => :single(pick(singles, random_pick(edit rng)).action)
    }

    UpdateStep { source: random_pick(edit rng), action }
  }))
}

test "updates agree with the model over a long run" {
  rule = Rule { support: each(1, 4, 7), lead: each(1, 2, 5) }
  expect_updates(small_world(Part.all, Grams.all), rule, many_updates(300))
}

test "updates agree with the model on keys and values that may be none" {
  world = small_world<Text?, Int?>(["bolt", "", none], [none, 0, 1])
  expect_updates(world, Rule { support: 4, lead: 2 }, many_updates(300))
}

test "updates agree with the model on keys that many sources have claims about" {
  world = large_world(key_count: 2, source_count: 70)
  expect_updates(world, Rule { support: 20, lead: 4 }, many_updates(60, longest: 60))
}

test "updates agree with the model on the largest weights and rules" {
  most = Int.max_value()
  world = World { ..small_world(Part.all, Grams.all), weights: [0, 1, most - 1, most] }
  expect_updates(world, Rule { support: each(1, most), lead: each(1, most) }, many_updates(300))
}

// Each copy follows an update, which lets the sources drift apart, and may free a name for it.
data Round { update: List<UpdateStep>, original: Pick, name: Pick, weight: Pick }

fn Model.has_group(self, group: Str) -> Bool {
  for at, source in @sources {
    if not @removed.has(at) and source.group == group { return true }
  }

  false
}

fn expect_copy<K: Key + Copy + Owned, V: Key + Copy + Owned>(
  edit map: Agreement<K, V>,
  edit model: Model<K, V>,
  round: Round,
  world: World<K, V>,
) {
  original = Int(round.original) % model.sources.size
  added = Int(round.name) % model.sources.size
  (from, to, weight) = (name_of(original), name_of(added), pick(world.weights, round.weight))
  if model.removed.has(original) {
    expect map.copy_source(from, to, weight) fails :unknown(from)
  } else if not model.removed.has(added) {
    expect map.copy_source(from, to, weight) fails :duplicate(to)
  } else {
    earlier = model
    changes = map.copy_source(from, to, weight)

    // An original with no group is given one that no source was in, by the plain name if it can be.
    if model.sources[original].group is none {
      plain = "{from} and copies"
      group = map.sources()[from].group else ""
      expect group.starts_with(plain) and not model.has_group(group)
      expect group == plain or model.has_group(plain)
      model.sources[original].group = group
    }

    model.removed.swap_remove(added)
    model.sources[added] = Source { ..model.sources[original], weight }
    for made in earlier.claims {
      if made.source == original { model.claims.push(Claim { ..made, source: added }) }
    }

    expect_changes(changes, earlier, model, world)
    if weight <= model.sources[original].weight { expect changes.is_empty() }
  }

  expect_same(map, model, world)
  expect map == model.rebuilt()
}

fn expect_copies<K: Key + Copy + Owned, V: Key + Copy + Owned>(
  world: World<K, V>,
  rule: Rule,
  rounds: [Round],
) {
  var model = Model<K, V> { rule, sources: world.sources, claims: [] }
  var map = model.rebuilt()
  for round in rounds {
    expect_update(edit map, edit model, round.update, world)
    expect_copy(edit map, edit model, round, world)
  }
}

test "copies agree with the model" (
  support: SmallThreshold,
  lead: SmallThreshold,
  rounds: List<Round>,
) {
  expect_copies(small_world(Part.all, Grams.all), Rule { support, lead }, rounds)
}

// Most of these updates end by removing the source that has the copy's name.
fn many_rounds(count: Size) -> List<Round> {
  var rng = random.new(13)
  many_updates(count).map(steps => {
    var update = copy steps
    (original, name, weight) = (random_pick(edit rng), random_pick(edit rng), random_pick(edit rng))
    if rng.below(4) > 0 { update.push(UpdateStep { source: name, action: :remove }) }
    Round { update, original, name, weight }
  })
}

test "copies agree with the model over a long run" {
  rule = Rule { support: each(1, 4, 7), lead: each(1, 2, 5) }
  expect_copies(small_world(Part.all, Grams.all), rule, many_rounds(300))
}

test "copies agree with the model on keys and values that may be none" {
  world = small_world<Text?, Int?>(["bolt", "", none], [none, 0, 1])
  expect_copies(world, Rule { support: 4, lead: 2 }, many_rounds(300))
}

test "copies agree with the model on the largest weights and rules" {
  most = Int.max_value()
  world = World { ..small_world(Part.all, Grams.all), weights: [0, 1, most - 1, most] }
  expect_copies(world, Rule { support: each(1, most), lead: each(1, most) }, many_rounds(300))
}

test "copies agree with the model where groups have the names that copies would be given" {
  groups: List<Text?> = [
    "source 2 and copies",
    "source 3 and copies",
    "source 3 and copies 2",
    none,
    none,
  ]
  world = World { ..small_world(Part.all, Grams.all), groups }
  expect_copies(world, Rule { support: 4, lead: 2 }, many_rounds(1_000))
}
