// Keeps a zone's samples in order of their bursts, so that those on one side of a burst can be
// found without a pass over the rest. Only this module can make these types.
import ./fits { Demand, Fit }
import ./trace { Count, Sample }
import ./zones { Pages, Zone }

pub type SortedSamples { pub readonly samples: List<Sample> }

pub fn SortedSamples.new(samples: [Sample]) -> SortedSamples {
  SortedSamples { samples: samples.sorted_by(sample => sample.burst) }
}

// Returns the samples that were recorded at each gap.
pub fn SortedSamples.by_gap(self, zone: Zone) -> Map<Pages, SortedSamples> {
  var groups = Map<Pages, SortedSamples>()
  for sample in @samples {
    groups.get_or_insert(zone.gap(sample.scale), SortedSamples { samples: [] }).samples.push(sample)
  }

  groups
}

// Returns the samples whose bursts are at most this one, and then those whose bursts are larger.
pub fn SortedSamples.split_above(self, burst: Count) -> ([Sample], [Sample]) {
  end = @samples.partition_point(sample => sample.burst <= burst)
  (@samples[..end], @samples[end..])
}

// A fit whose demands are in that order too.
pub type SortedFit { pub readonly fit: Fit }

pub fn SortedFit.new(zone: Zone, sorted: SortedSamples) -> SortedFit {
  SortedFit { fit: Fit(zone, sorted.samples) }
}

// Returns the demands that have the `count` largest bursts.
pub fn SortedFit.largest_demands(self, count: Size) -> [Demand] { @fit.demands.last_items(count) }
