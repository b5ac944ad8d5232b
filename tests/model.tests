// Compares the package with a model that's written from SPEC.md, and shares no logic with it. The
// model keeps only the claims and the sources, and works out each answer when it's asked.

import agreement { Agreement, Answer, Change, Rule, Source }
import random

// There are few of everything, so that steps often meet.
type Name = acme | bolton | corey | dunn | eddy
type Group = feed | mirror
type Part = bolt | nut | washer
type Grams = light | medium | heavy
type SmallWeight = Int where 0 <= it <= 5
type SmallThreshold = Int where 1 <= it <= 6

type Step =
  | submit(Name, Part, Grams)
  | withdraw(Name, Part)
  | set_weight(Name, SmallWeight)
  | set_group(Name, Group?)

data Claim { name: Name, part: Part, grams: Grams }

type Model {
  rule: Rule,
  claims: List<Claim> = [],
  weights: [SmallWeight; 5] = [1, 2, 2, 3, 4],
  groups: [Group?; 5] = [:feed, :feed, none, none, none],
}

fn Model.apply(edit self, step: Step) {
  match step {
    :submit(name, part, grams) => {
      @apply(:withdraw(name, part))
      @claims.push(Claim { name, part, grams })
    }
    :withdraw(name, part) => @claims.retain(made => made.name != name or made.part != part)
    :set_weight(name, weight) => @weights[Int(name)] = weight
    :set_group(name, group) => @groups[Int(name)] = group
  }
}

fn Model.support(self, part: Part, grams: Grams) -> Int {
  backers = Name.all.filter(name => @claims.has(Claim { name, part, grams }))
  weights_in = Group.all.map(group => @weights_of(backers, group).max() else 0)
  @weights_of(backers, none).sum() + weights_in.sum()
}

fn Model.weights_of(self, names: [Name], group: Group?) -> List<Int> {
  names.filter(name => @groups[Int(name)] == group).map(name => Int(@weights[Int(name)]))
}

fn Model.answer(self, part: Part) -> Answer<Grams> {
  supported = Grams.all.filter(grams => @support(part, grams) >= @rule.support)
  for grams in supported {
    rivals = Grams.all.filter(other => other != grams)
    if rivals.all(other => @support(part, grams) - @support(part, other) >= @rule.lead) {
      return :settled(grams)
    }
  }

  has_rivals = Grams.all.count(grams => @support(part, grams) > 0) > 1
  if has_rivals and not supported.is_empty() { :disputed } else { :short_of_evidence }
}

// Makes a new map from what the model has now, adding everything in reverse.
fn Model.rebuilt(self) -> Agreement<Part, Grams> {
  var map = Agreement<Part, Grams>.new(@rule)
  for at, name in reverse Name.all { map.add_source(name.name, @weights[at], @groups[at]?.name) }
  for made in reverse @claims { map.submit(made.name.name, made.part, made.grams) }
  map
}

// Returns the changes that the step reported, if it's of a kind that reports them.
fn apply(edit map: Agreement<Part, Grams>, step: Step) -> List<Change<Part, Grams>>? {
  match step {
    :submit(name, part, grams) => map.submit(name.name, part, grams)
    :withdraw(name, part) => map.withdraw(name.name, part)
    :set_weight(name, weight) => return map.set_weight(name.name, weight)
    :set_group(name, group) => return map.set_group(name.name, group?.name)
  }

  none
}

fn expect_same(map: Agreement<Part, Grams>, model: Model) {
  for at, name in Name.all {
    expect map.source(name.name)
      == Source { weight: model.weights[at], group: model.groups[at]?.name }
  }

  for part in Part.all {
    claims = model.claims.filter(made => made.part == part)
    answer = model.answer(part)
    expect map.answer(part) == answer
    expect map.settled().get(part) == if answer is :settled(grams) { some(grams) } else { none }
    expect map.disputed().has(part) == (answer == :disputed)
    expect map.short_of_evidence().has(part) == (answer == :short_of_evidence and claims.size > 0)
    expect map.claims_about(part) == Map.of(claims, made => (Text(made.name.name), made.grams))
    expect map.support(part)
      == Map.of(claims, made => (made.grams, i128(model.support(part, made.grams))))
  }
}

fn expect_agreement(rule: Rule, steps: [Step]) {
  var model = Model { rule }
  var map = model.rebuilt()
  for step in steps {
    earlier = model
    model.apply(step)
    if apply(edit map, step) is some(changes) {
      expected =
        Part.all.map(key => Change { key, before: earlier.answer(key), after: model.answer(key) })
      expect changes.sorted_by(change => Int(change.key))
        == expected.filter(change => change.before != change.after)
    }

    expect_same(map, model)
  }

  expect_same(model.rebuilt(), model)
}

test "it agrees with the model" (support: SmallThreshold, lead: SmallThreshold, steps: List<Step>) {
  expect_agreement(Rule { support, lead }, steps)
}

fn random_step(edit rng: random.Rng) -> Step {
  name = Name.all[rng.below(5)]
  part = Part.all[rng.below(3)]
  match rng.below(7) {
    0..=2 => :submit(name, part, Grams.all[rng.below(3)])
    3 => :withdraw(name, part)
    4 | 5 => :set_weight(name, rng.below(6))
    else => :set_group(name, Group.all.get(rng.below(3)))
  }
}

// Generated lists tend to be short, so their keys seldom gather many claims.
test "it agrees with the model over a long run" {
  var rng = random.new(7)
  rule = Rule { support: each(1, 4, 7), lead: each(1, 2, 5) }
  expect_agreement(rule, List.filled_by(500, _ => random_step(edit rng)))
}
