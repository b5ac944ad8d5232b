// The steps of an update, and what they make of each source. Nothing here changes a map.

part of agreement

// Each case starts with the name of the source that it's about.
pub type Step<K: Key + Copy + Owned, V: Key + Copy + Owned> =
  | add_source(Text, Weight, Text?)
  | submit(Text, K, V)
  | withdraw(Text, K)
  | set_weight(Text, Weight)
  | set_group(Text, Text?)
  | edition(Text, List<(K, V)>)  // These become all of the source's claims.
  | remove_source(Text)

// The first bad step of an update, counting from 0.
pub data UpdateError<K> { position: Int, source: Text, reason: Reason<K> }

// An edition that gives a key two values is reported at the first entry that contradicts another
// before it.
pub type Reason<K> = unknown | duplicate | two_values(K)

UpdateError<K: Shown> is Shown {
  fn text(self) -> Text {
    why = match @reason {
      :unknown => "{SourceError.unknown(@source)}"
      :duplicate => "{SourceError.duplicate(@source)}"
      :two_values(key) => "{@source} gives {key} two values"
    }

    "the update is refused at position {@position}: {why}"
  }
}

fn Step.source(self) -> Str {
  match self {
    :add_source(name, _, _) | :submit(name, _, _) | :withdraw(name, _) => name
    :set_weight(name, _) | :set_group(name, _) | :edition(name, _) | :remove_source(name) => name
  }
}

// The net effect of some steps on one source. It holds no copy of the claims that are in the map,
// so a step costs the same however many of those there are.
type Revision<K: Key + Copy + Owned, V: Key + Copy + Owned> {
  // This is none if the source is unknown.
  source: Source?,

  // Whether its claims in the map still stand, apart from those in `edits`.
  keeps_claims: Bool = true,

  // The value that it now claims for a key, or none if that claim is withdrawn.
  edits: Map<K, V?> = Map(),
}

// Returns a revision for each source that the steps name.
fn revise<K: Key + Copy + Owned, V: Key + Copy + Owned>(
  sources: Map<Text, Source>,
  steps: [Step<K, V>],
) -> Map<Text, Revision<K, V>> fails UpdateError<K> {
  claim succeeds == are_good(steps, steps.size, sources)
  claim if fails error { is_the_refusal(error, steps, sources) }
  claim if succeeds {
    every _, revision in result { revision.is_sound() }
  }

  claim if succeeds { revises_sources(result, steps, sources) }
  claim if succeeds { revises_claims(result, steps) }
  claim if succeeds { are_called_for(result, steps, steps.size, sources) }

  var revisions = Map<Text, Revision<K, V>>()
  for position, step in steps {
    invariant are_good(steps, position, sources)
    invariant every _, made in revisions { made.is_sound() }
    invariant revises_sources(revisions, steps[..position], sources)
    invariant revises_claims(revisions, steps[..position])
    invariant are_called_for(revisions, steps, position, sources)

    prove identical(steps[..position + 1][..position], steps[..position])
    name = step.source()
    edit revision =
      revisions.get_or_insert_by(name, () => Revision<K, V> { source: sources.get(name) })
    revision.take_step(step) catch reason { fail UpdateError { position, source: name, reason } }
  }

  revisions
}

fn Revision.take_step(edit self, step: Step<K, V>) fails Reason<K> {
  claim succeeds == step.is_good(old @source)
  claim if fails reason { step.is_bad_for(reason, old @source) }
  claim if succeeds { @is_sound() and @source == step.leaves_source(old @source) }
  claim if succeeds {
    every key: K {
      every stored: V? {
        @claim_about(key, stored) == step.leaves_claim(key, (old self).claim_about(key, stored))
      }
    }
  }

  claim every key, _ in @edits { (old @edits).has(key) or step.names(key) }
  claim step.reworks_source() or @keeps_claims == old @keeps_claims

  current = @source else {
    :add_source(_, weight, group) = step else fail :unknown
    @source = Source { weight, group }
    return
  }

  match step {
    :add_source(_, _, _) => fail :duplicate
    :submit(_, key, value) => @edits.set(key, some(value))
    :withdraw(_, key) => @edits.set(key, none)
    :set_weight(_, weight) => @source = Source { ..current, weight }
    :set_group(_, group) => @source = Source { ..current, group }
    :edition(_, entries) => {
      @edits = read_edition(entries)
      @keeps_claims = false
    }
    :remove_source(_) => self = Revision { source: none, keeps_claims: false }
  }
}

fn read_edition<K: Key + Copy + Owned, V: Key + Copy + Owned>(entries: [(K, V)]) -> Map<K, V?>
    fails Reason<K> {
  claim succeeds == agree(entries, entries.size)
  claim if fails reason {
    reason is :two_values(key) and first_disagree_on(entries, key)
  }

  claim if succeeds { are_edits_of(result, entries) }

  var edits = Map<K, V?>()
  for at, (key, value) in entries {
    invariant agree(entries, at)
    invariant are_edits_of(edits, entries[..at])

    if edits.get_or_insert(key, some(value)) != some(value) { fail :two_values(key) }
  }

  edits
}
