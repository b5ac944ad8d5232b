// What model.tests sends to a map: worlds of keys, values and sources, and steps drawn from them.

import agreement { Source, Step, Weight }
import random

// What a run's steps choose from.
pub data World<K: Key + Copy + Owned, V: Key + Copy + Owned> {
  keys: List<K>,
  values: List<V>,
  sources: List<Source>,
  weights: List<Weight>,
  groups: List<Text?>,
}

// There are few of everything, so that steps often meet.
pub fn small_world<K: Key + Copy + Owned, V: Key + Copy + Owned>(
  keys: [K],
  values: [V],
) -> World<K, V> {
  sources: List<Source> = [
    Source { weight: 1, group: "feed" },
    Source { weight: 2, group: "feed" },
    Source { weight: 2, group: none },
    Source { weight: 3, group: none },
    Source { weight: 4, group: none },
  ]

  World { keys, values, sources, weights: [0, 1, 2, 3, 4, 5], groups: ["feed", "mirror", none] }
}

// Enough of everything that a key gathers dozens of claims, and a source dozens of keys.
pub fn large_world(key_count: Size, source_count: Size) -> World<Int, Int> {
  groups = List.filled_by(20, at => if at < 12 { some("group {at}") } else { none })
  World {
    keys: List.filled_by(key_count, key => key),
    values: List.filled_by(12, value => value),
    sources: List.filled_by(source_count, at => Source { weight: 1, group: groups[at % 20] }),
    weights: [0, 1, 2, 3, 5, 20],
    groups,
  }
}

// A position in one of a world's lists. It wraps around, so a step makes sense in any world.
pub type Pick = u16

pub fn pick<T: Copy + Owned>(choices: [T], at: Pick) -> T { choices[Int(at) % choices.size] }

// The package's Step, with a pick in place of each source, key, value, weight and group.
pub data Draw { source: Pick, action: Action }

pub type Action =
  | add_source(Pick, Pick)
  | submit(Pick, Pick)
  | withdraw(Pick)
  | set_weight(Pick)
  | set_group(Pick)
  | edition(List<(Pick, Pick)>)
  | remove_source

// One that's made as a single call. None adds or removes a source, so none is refused.
pub type CallDraw = Draw
  where it.action is :submit(_, _) | :withdraw(_) | :set_weight(_) | :set_group(_)

// Each copy follows an update, which lets the sources drift apart, and may free a name for it.
pub data Round { update: List<Draw>, original: Pick, name: Pick, weight: Pick }

pub fn World.name(self, source: Int) -> Text { "source {source % @sources.size}" }

pub fn World.step(self, draw: Draw) -> Step<K, V> {
  name = @name(draw.source)
  match draw.action {
    :add_source(weight, group) => :add_source(name, pick(@weights, weight), pick(@groups, group))
    :submit(key, value) => :submit(name, pick(@keys, key), pick(@values, value))
    :withdraw(key) => :withdraw(name, pick(@keys, key))
    :set_weight(weight) => :set_weight(name, pick(@weights, weight))
    :set_group(group) => :set_group(name, pick(@groups, group))
    :edition(picks) =>
      :edition(name, picks.map(((key, value)) => (pick(@keys, key), pick(@values, value))))
    :remove_source => :remove_source(name)
  }
}

pub fn World.named_sources(self) -> Map<Text, Source> {
  Map.of_pairs(List.filled_by(@sources.size, at => (@name(at), @sources[at])))
}

// Generated lists tend to be short, so their keys seldom gather many claims.
pub fn long_run(size: Size, seed: u64 = 7) -> List<CallDraw> {
  var rng = random.new(seed)
  List.filled_by(size, _ => {
    (source, first, second) = (random_pick(edit rng), random_pick(edit rng), random_pick(edit rng))
    action: Action = match rng.below(7) {
      0..=2 => :submit(first, second)
      3 => :withdraw(first)
      4 | 5 => :set_weight(first)
      else => :set_group(first)
    }

    Draw { source, action }
  })
}

pub fn many_updates(count: Size, longest: Size = 12) -> List<List<Draw>> {
  var rng = random.new(11)
  singles = long_run(1_000)
  List.filled_by(count, _ => List.filled_by(rng.below(longest + 1), _ => {
    action: Action = match rng.below(16) {
      0 => :remove_source
      1..=3 => :add_source(random_pick(edit rng), random_pick(edit rng))
      4..=6 =>
        :edition(List.filled_by(rng.below(5), _ => (random_pick(edit rng), random_pick(edit rng))))
      else => pick(singles, random_pick(edit rng)).action
    }

    Draw { source: random_pick(edit rng), action }
  }))
}

// Most of these updates end by removing the source that has the copy's name.
pub fn many_rounds(count: Size) -> List<Round> {
  var rng = random.new(13)
  many_updates(count).map(steps => {
    var update = copy steps
    (original, name, weight) = (random_pick(edit rng), random_pick(edit rng), random_pick(edit rng))
    if rng.below(4) > 0 { update.push(Draw { source: name, action: :remove_source }) }
    Round { update, original, name, weight }
  })
}

fn random_pick(edit rng: random.Rng) -> Pick { u16(rng.below(1 << 16)) }
