// Turns the growth of the kernel's counters between two snapshots into a sample for each zone.
import ./snapshot { Counter, Kind, Snapshot, ZoneState }
import ./trace { Count, Sample }
import ./zones { Pages }

// Why two snapshots give no samples.
pub type Break = counter_fell | too_much_growth

type Measure = allocations | refaults | stalls

table measure_of(counter: Counter) -> Measure {
  :allocations(_)                        => :allocations
  :anon_refaults(_) or :file_refaults(_) => :refaults
  :stalls(_)                             => :stalls
}

data Growth { counter: Counter, amount: u64 }

// Returns the samples in the order of the zones, which have to be the same in both snapshots.
pub fn samples_between(earlier: Snapshot, later: Snapshot) -> List<Sample> {
  var growths = List<Growth>()
  for counter, before in earlier.counters {
    // Only a counter that no zone needs can be missing.
    now = later.counters.get(counter) else continue
    if now < before { fail Break.counter_fell }
    growths.push(Growth { counter, amount: now - before })
  }

  states = earlier.states
  bursts = share_out(growths, :allocations, states)
  refaults = share_out(growths, :refaults, states)
  stalls = share_out(growths, :stalls, states)
  List.filled_by(states.size, at => Sample {
    free: states[at].free,
    burst: bursts[at],
    refaults: refaults[at],
    stalls: stalls[at],
    scale: earlier.scale,
  })
}

// Returns each zone's count of one measure.
fn share_out(growths: [Growth], measure: Measure, states: [ZoneState]) -> List<Count> {
  // Counters that go to the same zones are added up first, so that they're rounded just once.
  var pools = Map<List<Pages>, Count>(), total: Count = 0
  for growth in growths {
    if measure_of(growth.counter) != measure { continue }
    total = Count.of(i128(total) + growth.amount) else fail Break.too_much_growth
    pools.get_or_insert(weights_for(growth.counter, states), 0) += Int(growth.amount)
  }

  var counts = List.filled(states.size, Count(0))
  for weights, amount in pools {
    for at, share in split(amount, weights) { counts[at] += share }
  }

  counts
}

// Returns the size of each zone that shares in the counter, and 0 for each that doesn't.
fn weights_for(counter: Counter, states: [ZoneState]) -> List<Pages> {
  is_sharing = match counter {
    :allocations(kind) | :stalls(kind) => {
      nearest = nearest_kind(kind, states)
      states.map(state => state.kind == nearest)
    }
    :anon_refaults(node) | :file_refaults(node) => states.map(state => state.node == node)
  }

  // What would otherwise be lost goes to all of the zones.
  is_unclaimed = not is_sharing.has(true)
  List.filled_by(states.size, at => if is_sharing[at] or is_unclaimed {
    states[at].zone.size
  } else {
    0
  })
}

// Returns this kind if it has a zone, or else the nearest lower that has, or else the nearest
// higher.
fn nearest_kind(kind: Kind, states: [ZoneState]) -> Kind? {
  kinds = Kind.all.filter(each => states.any(state => state.kind == each))
  kinds.last_where(each => Int(each) <= Int(kind)) else kinds.first()
}

// Shares go by weight, rounded down. What's left goes to the largest, or the first on a tie.
fn split(amount: Count, weights: [Pages]) -> List<Count> {
  require weights.any(weight => weight > 0)

  whole = weights.sum(weight => Int(weight))
  var shares = weights.map(weight => Count(i128(amount) * weight / whole))
  largest = weights.find_max_by(weight => weight) else panic("some weight is above 0")
  shares[largest] += amount - shares.sum(share => Int(share))
  shares
}
