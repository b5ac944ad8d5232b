test "a key is only in the list for its latest answer, whatever it had before" {
  answers: List<Answer<Int>?> = [none, :settled(1), :settled(2), :disputed, :short_of_evidence]
  latest = answers[each(0..5)]
  var lists = Lists<Text, Int>.new()
  lists.set("bolt", answers[each(0..5)])
  lists.set("bolt", latest)
  expect lists.get("bolt") == latest

  listed = lists.settled.size + lists.disputed.size + lists.short_of_evidence.size
  expect listed == if latest is none { 0 } else { 1 }
}

test "moving a key leaves the others where they are" {
  var lists = Lists<Text, Int>.new()
  for key in ["bolt", "nut", "washer"] { lists.set(key, :disputed) }
  lists.set("bolt", :settled(40))
  expect lists.settled == Map.of_pairs([("bolt", 40)])
  expect lists.disputed == Set.of(["nut", "washer"])
}
