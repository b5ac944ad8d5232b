// Each value is the position of its support in the list.
fn answer(supports: [Int], support: Threshold, lead: Threshold) -> Answer<Int> {
  ballots = List.filled_by(supports.size, value => Vote { value, weight: supports[value] })
  decide(ballots, Rule { support, lead })
}

test "a value settles with exactly the required support and lead" {
  expect answer([3, 5], support: 5, lead: 2) == :settled(1)
}

test "one less than the required support is short of evidence, however clear the lead" {
  expect answer([4, 1], support: 5, lead: 2) == :short_of_evidence
}

test "one less than the required lead is disputed, even by a rival that lacks the support" {
  expect answer([5, 4], support: 5, lead: 2) == :disputed
}

test "a tie never settles" {
  expect answer([9, 9], support: 1, lead: 1) == :disputed
  expect answer([4, 4], support: 5, lead: 1) == :short_of_evidence
}

test "the lead is over the strongest rival, and not over all of them together" {
  expect answer([3, 5, 3, 3], support: 5, lead: 2) == :settled(1)
}

test "the strongest rival is found wherever it comes" {
  supports = each([6, 5, 1], [6, 1, 5], [5, 6, 1], [1, 6, 5], [5, 1, 6], [1, 5, 6])
  expect answer(supports, support: 5, lead: 2) == :disputed
}

test "a value with no rival still needs the lead, and isn't disputed without it" {
  expect answer([3], support: 1, lead: 4) == :short_of_evidence
  expect answer([3, 0], support: 1, lead: 4) == :short_of_evidence
  expect answer([4], support: 1, lead: 4) == :settled(0)
}

test "nothing settles without support" {
  expect answer([], support: 1, lead: 1) == :short_of_evidence
  expect answer([0], support: 1, lead: 1) == :short_of_evidence
}

expect Threshold.of(0) is none
