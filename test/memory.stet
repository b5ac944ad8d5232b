// Compares the peak memory of a large copy with that of submitting the same claims one by one.
// A process has only one peak, so this runs itself once for each.

import agreement { Agreement, Rule }
import exec
import unix { Process }

// The original has a weight of 1. So a copy at 2 is heavier, and one at 3 settles every key.
data Case { key_count: Int, weight: Int, group: Text?, other_sources: Int }

// A returned change takes 40 bytes, and its list may have as much room to spare.
const bytes_per_change = 80

data WrongResult {}
data TooLarge { copied: Int, allowed: Int }

fn all_cases() -> List<Case> {
  var cases: List<Case> = [
    Case { key_count: 1_000_000, weight: 1, group: "feed", other_sources: 0 },
  ]
  groups: List<Text?> = ["feed", none]
  for weight in 0..=3 {
    for group in groups {
      for other_sources in [0, 2] {
        cases.push(Case { key_count: 120_000, weight, group, other_sources })
      }
    }
  }

  cases
}

fn Case.change_count(self) -> Int {
  if @weight >= 3 { @key_count } else { 0 }
}

fn Case.add_catalog(self, edit map: Agreement<Int, Int>, name: Str, weight: Int, group: Str?) {
  map.add_source(name, weight, group)
  for key in 0..@key_count { map.submit(name, key, 40) }
}

fn Case.peak(self, is_copy: Bool) -> Int {
  var map = Agreement<Int, Int>.new(Rule { support: 3, lead: 2 })
  for n in 0..@other_sources { @add_catalog(edit map, "other {n}", 0, none) }

  if is_copy {
    @add_catalog(edit map, "Acme", 1, @group)
    if map.copy_source("Acme", "Dunn", @weight).size != @change_count() { fail WrongResult {} }
  } else {
    @add_catalog(edit map, "Acme", 1, "feed")
    @add_catalog(edit map, "Dunn", @weight, "feed")
  }

  if map.short_of_evidence().size != @key_count - @change_count() { fail WrongResult {} }
  :ok(_, _, bytes) = Process.resource_usage() else panic("this system reports no peak memory")
  bytes
}

fn peak_of_child(position: Int, is_copy: Bool) -> Int {
  printed = exec.output("/proc/self/exe {position} {Int(is_copy)}", timeout: 2m)
  printed.trim().to_int() else fail WrongResult {}
}

fn main() {
  cases = all_cases()
  if Env.args() is [position, is_copy] and position.to_int() is some(at) {
    Console.print("{cases[at].peak(is_copy.to_int() == 1)}")
    return
  }

  for position, case in cases {
    (copied, submitted) = (peak_of_child(position, true), peak_of_child(position, false))
    Console.print("{case}: {copied >> 20} MB for a copy, and {submitted >> 20} MB for submissions")
    allowed = submitted + submitted / 4 + case.change_count() * bytes_per_change
    if copied > allowed { fail TooLarge { copied, allowed } }
  }
}
