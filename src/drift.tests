fn normal(size: Pages, reserve: Pages = 0) -> Zone { Zone { name: "Normal", size, min: reserve } }

test "a size may be off by the fraction of the machine's, and no further" {
  machine = [normal(1_000_000)]
  expect is_near([normal(each(990_000, 1_000_001, 1_010_000))], machine, 0.01)
  expect not is_near([normal(each(989_999, 1_010_001))], machine, 0.01)
  expect not is_near(machine, [normal(990_000)], 0.01)
}

test "a MIN's allowance isn't rounded" {
  (reserve, allowance) = each((0, 0), (51, 0), (99, 0), (100, 1), (199, 1))
  drifted = each(0..300)
  expect is_near([normal(9000, drifted)], [normal(9000, reserve)], 0.01)
    == ((drifted - reserve).abs() <= allowance)
}

test "every zone has to be near, under the same name and in the same order" {
  (first, second) = (normal(500), Zone { name: "Movable", size: 500, min: 0 })
  expect is_near([normal(501), Zone { ..second, size: 499 }], [first, second], 0.01)
  expect not is_near([first, Zone { ..second, size: 506 }], [first, second], 0.01)

  others: List<List<Zone>> = [[], [first], [second, first], [first, second, second]]
  expect not is_near(each(others), [first, second], 1)
  expect not may_share_machine(each(others), [first, second], 1)
}

test "the largest zones are compared exactly" {
  largest = normal(1 << 40, 1 << 40)
  expect not is_near([normal(1 << 40, (1 << 40) - 1)], [largest], 0)
  expect is_near([normal(1)], [largest], 1) and not is_near([largest], [normal(1)], 1)
  expect may_share_machine([largest], [largest], 1)
}

test "neighbours may have drifted from one machine in opposite directions" {
  (least, most) = ([normal(990_000, 3960)], [normal(1_010_000, 4040)])
  expect may_share_machine(least, most, 0.01) and may_share_machine(most, least, 0.01)
  expect not may_share_machine(least, [normal(1_010_001, 4040)], 0.01)
  expect not may_share_machine(least, [normal(1_010_000, 4041)], 0.01)
}
