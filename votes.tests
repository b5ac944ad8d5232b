fn alone(value: Int, weight: Weight) -> Vote<Int> { Vote { value, weight } }

fn grouped(value: Int, weight: Weight, group: Str) -> Vote<Int> { Vote { value, weight, group } }

test "independent sources add up" {
  expect tally([alone(40, 2), alone(42, 1), alone(40, 2)]) == Map.of_pairs([(40, 4), (42, 1)])
}

test "a group counts once, at its highest weight, wherever that comes" {
  (a, b, c) = each((5, 2, 3), (2, 5, 3), (2, 3, 5), (5, 5, 5))
  expect tally([grouped(40, a, "feed"), grouped(40, b, "feed"), grouped(40, c, "feed")])[40] == 5
}

test "different groups add up, with each other and with independent sources" {
  expect tally([grouped(40, 2, "feed"), grouped(40, 3, ""), alone(40, 4)])[40] == 9
}

test "a group that disagrees counts for each value, at the weight of those who claim it" {
  totals = tally([grouped(40, 9, "feed"), grouped(42, 2, "feed"), grouped(42, 1, "feed")])
  expect totals == Map.of_pairs([(40, 9), (42, 2)])
}

test "a weightless vote names its value, and gives it no support" {
  expect tally([alone(40, 0), grouped(42, 0, "feed")]) == Map.of_pairs([(40, 0), (42, 0)])
}

test "the largest weights add up exactly" {
  most = Int.max_value()
  expect tally([alone(40, most), alone(40, most), grouped(40, most, "feed")])[40] == i128(most) * 3
}
