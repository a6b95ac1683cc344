import ./snapshot { Node }
import ./zones { Zone }

fn zone(node: Node, kind: Kind?, size: Pages) -> ZoneState {
  ZoneState { zone: Zone { name: "z", size, min: 0 }, node, kind, free: size / 2 }
}

const two_nodes: List<ZoneState> = [
  zone(0, :dma32, 100),
  zone(0, :normal, 300),
  zone(1, :normal, 300),
  zone(1, :movable, 600),
]

fn with_totals(totals: [(Counter, u64)], states: [ZoneState] = two_nodes) -> Snapshot {
  Snapshot { scale: 10, states, counters: Map.of_pairs(totals.list()) }
}

// Returns the samples for counters that grew by these amounts.
fn grown(amounts: [(Counter, u64)], states: [ZoneState] = two_nodes) -> List<Sample> {
  samples_between(
    with_totals(amounts.map(((counter, _)) => (counter, u64(5))), states),
    with_totals(amounts.map(((counter, amount)) => (counter, 5 + amount)), states),
  )
}

test "shares go by size, and what's left goes to the first of the largest" {
  expect split(10, [1, 3, 0, 3]) == [1, 5, 0, 4]
  expect split(2, [5, 5, 6]) == [0, 0, 2]
  expect split(0, [7]) == [0]
  expect split(Int.max_value(), [1 << 40, 1 << 40]) == [1 << 62, (1 << 62) - 1]
}

test "FREE and SCALE are from the earlier snapshot" {
  earlier = with_totals([(:allocations(:normal), 7)], [zone(0, :normal, 300)])
  later = Snapshot {
    scale: 20,
    states: [ZoneState { ..earlier.states[0], free: 1 }],
    counters: Map.of_pairs([(Counter.allocations(:normal), u64(9))]),
  }

  expect samples_between(earlier, later)
    == [Sample { free: 150, burst: 2, refaults: 0, stalls: 0, scale: 10 }]
}

test "allocations and stalls stay within their kind, and refaults within their node" {
  samples = grown([
    (:allocations(:dma32), 8),
    (:allocations(:normal), 21),
    (:stalls(:movable), 3),
    (:anon_refaults(0), 2),
    (:file_refaults(0), 2),
    (:file_refaults(1), 30),
  ])

  expect samples.map(each => each.burst) == [8, 11, 10, 0]
  expect samples.map(each => each.stalls) == [0, 0, 0, 3]
  expect samples.map(each => each.refaults) == [1, 3, 10, 20]
}

test "a kind with no zone adds to the nearest lower, or else higher, before that's shared" {
  samples = grown([(:stalls(:dma), 4), (:stalls(:normal), 1), (:stalls(:high), 1)])
  expect samples.map(each => each.stalls) == [4, 1, 1, 0]
}

test "growth that no zone has a claim on is shared among them all" {
  expect grown([(:file_refaults(2), 13)]).map(each => each.refaults) == [1, 3, 3, 6]
  expect grown([(:stalls(:normal), 4)], [zone(0, none, 1), zone(1, none, 3)])
      .map(each => each.stalls)
    == [1, 3]
  expect grown([(:stalls(:dma), 4)], [zone(0, none, 1), zone(0, :normal, 3)])
      .map(each => each.stalls)
    == [0, 4]
}

test "there are no samples if only one snapshot has a counter" (counter: Counter) {
  (has, lacks) = (with_totals([(counter, 900)]), with_totals([]))
  expect samples_between(has, lacks) fails Break.counter_missing
  expect samples_between(lacks, has) fails Break.counter_missing
}

test "a fall is given as the reason, even if a counter is missing too" {
  earlier = with_totals([(:stalls(:high), 1), (:stalls(:normal), 5)])
  later = with_totals([(:stalls(:dma), 1), (:stalls(:normal), 4)])
  expect samples_between(earlier, later) fails Break.counter_fell
}

test "there are no samples if any one counter fell" (counter: Counter) {
  other = Counter.anon_refaults(0)
  earlier = with_totals([(other, 0), (counter, 5)])
  later = with_totals([(other, 100), (counter, 4)])
  expect samples_between(earlier, later) fails Break.counter_fell
}

test "growth can be as large as a trace's counts, and no larger" {
  most = u64(Int.max_value())
  expect grown([(:stalls(:dma), most - 1), (:stalls(:dma32), 1)])[0].stalls == Int.max_value()
  expect grown([(:stalls(:dma), most), (:stalls(:dma32), 1)]) fails ImpossibleGrowth {}
}
