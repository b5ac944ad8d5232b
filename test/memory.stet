// Compares the peak memory of a large copy with that of submitting the same claims one by one.
// A process has only one peak, so this runs itself once for each.

import agreement { Agreement, Rule }
import exec
import unix { Process }

const key_count = 1_000_000

data WrongResult {}
data TooLarge { copied: Int, submitted: Int }

fn peak(is_copy: Bool) -> Int {
  var map = Agreement<Int, Int>.new(Rule { support: 3, lead: 2 })
  map.add_source("Acme", 2, group: "feed")
  for key in 0..key_count { map.submit("Acme", key, 40) }

  if is_copy {
    if not map.copy_source("Acme", "Dunn", 2).is_empty() { fail WrongResult {} }
  } else {
    map.add_source("Dunn", 2, group: "feed")
    for key in 0..key_count { map.submit("Dunn", key, 40) }
  }

  if map.short_of_evidence().size != key_count { fail WrongResult {} }
  :ok(_, _, bytes) = Process.resource_usage() else panic("this system reports no peak memory")
  bytes
}

fn peak_of_child(is_copy: Bool) -> Int {
  printed = exec.output("/proc/self/exe {Int(is_copy)}", timeout: 2m)
  printed.trim().to_int() else fail WrongResult {}
}

fn main() {
  if Env.args() is [is_copy] {
    Console.print("{peak(is_copy.to_int() == 1)}")
    return
  }

  (copied, submitted) = (peak_of_child(true), peak_of_child(false))
  Console.print("{copied >> 20} MB for a copy, and {submitted >> 20} MB for submissions")
  if copied > submitted + submitted / 4 { fail TooLarge { copied, submitted } }
}
