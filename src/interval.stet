// Turns the growth of the kernel's counters between two snapshots into a sample for each zone.
import ./input_lines { Break }
import ./snapshot { Counter, Kind, Snapshot, ZoneState }
import ./trace { Count, Sample }
import ./zones { Pages }

// The counters of one measure grew by more than a sample can hold, so one of them can't be right.
pub type ImpossibleGrowth {}

type Measure = allocations | refaults | stalls

table measure_of(counter: Counter) -> Measure {
  :allocations(_) => :allocations
  :anon_refaults(_) or :file_refaults(_) or :undivided_refaults(_) => :refaults
  :stalls(_)      => :stalls
}

data Growth { counter: Counter, amount: u64 }

// What the kernel counted between two snapshots, over all of the counters of one measure.
spec fn counted(earlier: Snapshot, later: Snapshot, measure: Measure) -> Int {
  earlier.counters.entry_list().sum(entry => {
    is_wanted = match measure {
      :allocations => entry.key is :allocations(_)
      :refaults => entry.key is :anon_refaults(_) | :file_refaults(_) | :undivided_refaults(_)
      :stalls => entry.key is :stalls(_)
    }

    if is_wanted and later.counters.get(entry.key) is some(now) {
      Int(now) - entry.value
    } else {
      0
    }
  })
}

spec fn has_fallen(earlier: Snapshot, later: Snapshot) -> Bool {
  any counter, before in earlier.counters {
    later.counters.get(counter) is some(now) and now < before
  }
}

spec fn has_same_counters(earlier: Snapshot, later: Snapshot) -> Bool {
  (every counter, _ in earlier.counters { later.counters.has(counter) })
    and every counter, _ in later.counters { earlier.counters.has(counter) }
}

spec fn total_of(growths: [Growth], measure: Measure) -> Int {
  growths.sum(growth => if measure_of(growth.counter) == measure { Int(growth.amount) } else { 0 })
}

// Returns a sample for each of the earlier snapshot's zones, in order, with shares by their sizes.
pub fn samples_between(earlier: Snapshot, later: Snapshot) -> List<Sample> {
  // Nothing that the kernel counted is lost, and nothing is made up.
  claim if succeeds {
    result.sum(sample => sample.burst) == counted(earlier, later, :allocations)
      and result.sum(sample => sample.refaults) == counted(earlier, later, :refaults)
      and result.sum(sample => sample.stalls) == counted(earlier, later, :stalls)
  }

  // No counter is left out of those totals for having been read at only one end.
  claim if succeeds { has_same_counters(earlier, later) }

  claim if succeeds {
    result.size == earlier.states.size and every at, state in earlier.states {
      result[at].free == state.free and result[at].scale == earlier.scale
    }
  }

  claim (fails Break.counter_fell) == has_fallen(earlier, later)
  claim if fails Break.counter_missing { not has_same_counters(earlier, later) }
  claim if fails ImpossibleGrowth {} {
    any measure: Measure { counted(earlier, later, measure) > Int.max_value() }
  }

  // A fall is looked for first, since it's the one that's listed if there are both.
  growths = growths_between(earlier, later)
  if not (has_all_counters(later, earlier) and has_all_counters(earlier, later)) {
    fail Break.counter_missing
  }

  states = earlier.states
  bursts = share_out(growths, :allocations, states)
  refaults = share_out(growths, :refaults, states)
  stalls = share_out(growths, :stalls, states)
  List.filled_by(states.size, at => Sample {
    free: states[at].free,
    burst: bursts[at],
    refaults: refaults[at],
    stalls: stalls[at],
    scale: earlier.scale,
  })
}

fn has_all_counters(snapshot: Snapshot, other: Snapshot) -> Bool {
  other.counters.all((counter, _) => snapshot.counters.has(counter))
}

// Returns the growth of each counter that both snapshots have.
fn growths_between(earlier: Snapshot, later: Snapshot) -> List<Growth> {
  claim fails == has_fallen(earlier, later)
  claim if succeeds {
    every measure: Measure {
      total_of(result, measure) == counted(earlier, later, measure)
    }
  }

  var growths = List<Growth>()
  for counter, before in earlier.counters {
    now = later.counters.get(counter) else continue
    if now < before { fail Break.counter_fell }
    growths.push(Growth { counter, amount: now - before })
  }

  growths
}

// Returns each zone's count of one measure.
fn share_out(growths: [Growth], measure: Measure, states: [ZoneState]) -> List<Count> {
  claim if succeeds {
    result.size == states.size and result.sum() == total_of(growths, measure)
  }

  claim fails == (total_of(growths, measure) > Int.max_value())

  // Counters that go to the same zones are added up first, so that they're rounded just once.
  var pools = Map<List<Pages>, Count>(), total: Count = 0
  for growth in growths {
    if measure_of(growth.counter) != measure { continue }
    total = Count.of(i128(total) + growth.amount) else fail ImpossibleGrowth {}
    pools.get_or_insert(weights_for(growth.counter, states), 0) += Int(growth.amount)
  }

  var counts = List.filled(states.size, Count(0))
  entries = pools.entry_list()
  for at, pool in entries {
    invariant counts.sum() == entries[..at].sum(each => each.value)

    add_to_each(edit counts, split(pool.value, pool.key))
  }

  counts
}

fn add_to_each(edit counts: List<Count>, shares: [Count]) {
  require shares.size == counts.size
  claim counts.size == shares.size and counts.sum() == (old counts).sum() + shares.sum()

  for at, share in shares { counts[at] += share }
}

// Returns the size of each zone that shares in the counter, and 0 for each that doesn't.
fn weights_for(counter: Counter, states: [ZoneState]) -> List<Pages> {
  is_sharing = match counter {
    :allocations(kind) | :stalls(kind) => {
      nearest = nearest_kind(kind, states)
      states.map(state => state.kind == nearest)
    }
    :anon_refaults(node) | :file_refaults(node) | :undivided_refaults(node) =>
      states.map(state => state.node == node)
  }

  // What would otherwise be lost goes to all of the zones.
  is_unclaimed = not is_sharing.has(true)
  List.filled_by(states.size, at => if is_sharing[at] or is_unclaimed {
    states[at].zone.size
  } else {
    0
  })
}

// Returns this kind if it has a zone, or else the nearest lower that has, or else the nearest
// higher.
fn nearest_kind(kind: Kind, states: [ZoneState]) -> Kind? {
  kinds = Kind.all.filter(each => states.any(state => state.kind == each))
  kinds.last_where(each => Int(each) <= Int(kind)) else kinds.first()
}

// Shares go by weight, rounded down. What's left goes to the largest, or the first on a tie.
fn split(amount: Count, weights: [Pages]) -> List<Count> {
  require weights.any(weight => weight > 0)
  claim result.size == weights.size and result.sum() == amount

  // Only the first of the largest gets other than its share.
  claim every at, weight in weights {
    result[at] == amount * weight / weights.sum()
      or ((every other in weights { other <= weight })
        and every other in weights[..at] { other < weight })
  }

  whole = weights.sum(weight => Int(weight))
  var shares = weights.map(weight => Count(i128(amount) * weight / whole))
  largest = weights.find_max_by(weight => weight) else panic("some weight is above 0")
  shares[largest] += amount - shares.sum(share => Int(share))
  shares
}
