// A program that uses the package. Three suppliers' catalogs give the weights of parts in grams,
// and two of them turn out to be copying each other.

import agreement { Agreement, Answer, Change, Rule, Step }

fn describe(answer: Answer<Int>) -> Text {
  match answer {
    :settled(grams) => "{grams} g"
    :disputed => "disputed"
    :short_of_evidence => "short of evidence"
  }
}

fn print_lists(title: Str, parts: Agreement<Text, Int>) {
  Console.print(title)
  for part, grams in parts.settled() { Console.print("  {part}: {grams} g") }
  for part in parts.disputed() {
    rivals = parts.support(part).map((grams, support) => "{grams} g has {support}")
    Console.print("  {part}: disputed ({rivals.join(", ")})")
  }

  for part in parts.short_of_evidence() { Console.print("  {part}: short of evidence") }
}

fn print_changes(title: Str, changes: [Change<Text, Int>]) {
  Console.print(title)
  for change in changes {
    Console.print("  {change.key}: {describe(change.before)} -> {describe(change.after)}")
  }
}

fn main() {
  var parts = Agreement<Text, Int>.new(Rule { support: 3, lead: 2 })
  parts.add_source("Acme", 3)
  parts.add_source("Bolton", 2)
  parts.add_source("Corey", 2)

  parts.submit("Acme", "bolt", 40)
  parts.submit("Bolton", "bolt", 40)
  parts.submit("Corey", "bolt", 42)
  parts.submit("Acme", "nut", 12)
  parts.submit("Corey", "nut", 12)
  parts.submit("Corey", "washer", 3)
  print_lists("From the three catalogs:", parts)

  copied = parts.set_group("Acme", "one feed") + parts.set_group("Bolton", "one feed")
  print_changes("Bolton copies Acme:", copied)
  print_lists("That leaves:", parts)

  print_changes("Corey weighs its own parts:", parts.set_weight("Corey", 5))

  parts.withdraw("Corey", "bolt")
  print_lists("Corey withdraws its bolt:", parts)

  update: List<Step<Text, Int>> = [:edition("Corey", [("nut", 12), ("pin", 5)])]
  print_changes("Corey's new edition would change:", parts.preview(update))
  _ = parts.apply(update)
  print_lists("With that edition:", parts)
  if parts.claims_by("Corey") is some(claims) {
    Console.print("Corey now lists {claims.keys().sorted().join(" and ")}.")
  }

  parts.submit("Bolton", "clip", 7)
  print_changes(
    "Dunn resells Bolton's parts, and checks them:",
    parts.copy_source("Bolton", "Dunn", 4),
  )
}
