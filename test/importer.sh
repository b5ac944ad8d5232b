#!/bin/sh
# Adds the package to a new program with types of its own, and proves that program's
# `must not panic`. That can fail while the package's own proofs pass, as it does if a
# `proved require` here calls code that isn't known to return. Then does the same for a library,
# which README.md says works for a map of Int to Int.
set -e
package=$(cd "$(dirname "$0")/.." && pwd)
work=$(mktemp -d)
trap 'rm -rf "$work"' EXIT
cd "$work"
stet new app tool empty
cd app
stet add "$package" local/agreement
rm -f src/*.tests
cat > src/main.stet <<'END'
must not panic

import local/agreement { Agreement, Rule, Step }

data Part { maker: Text, number: u32 }

fn main() {
  var colors = Agreement<Part, List<Text>>.new(Rule { support: 3, lead: 2 })
  bolt = Part { maker: "Acme", number: 1 }
  colors.add_source("Acme", 2)
  colors.submit("Acme", bolt, ["red"])
  _ = colors.set_weight("Acme", 3)
  update: List<Step<Part, List<Text>>> = [:edition("Acme", [(bolt, ["red", "blue"])])]
  Console.print("{colors.preview(update).size} foreseen")
  Console.print("{colors.apply(update).size} changed")
  Console.print("{colors.copy_source("Acme", "Dunn", 4).size} changed by a copy")
  Console.print("{colors.claims_by("Acme")?.size else 0} listed")
}
END
stet prove --thorough

cd "$work"
stet new counts package empty
cd counts
stet add "$package" local/agreement
rm -f ./*.tests
cat > counts.stet <<'END'
pub module

must not panic

import local/agreement { Agreement, SourceError, Step, UpdateError }

pub fn revise(edit counts: Agreement<Int, Int>, steps: [Step<Int, Int>]) -> Int
    fails SourceError | UpdateError<Int> {
  counts.submit("Acme", 1, 40)
  counts.withdraw("Acme", 2)
  _ = counts.set_weight("Acme", 2)
  _ = counts.copy_source("Acme", "Dunn", 3)
  _ = counts.apply(steps)
  counts.support(1).size
}
END
stet prove --thorough
