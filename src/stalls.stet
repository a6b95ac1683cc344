// Divides stalls into two kinds. Every stall is of just one, whether it's recorded or predicted.
//
// The gap may have caused a *savable* stall, so a curve predicts those. No gap is predicted to save
// an *unsavable* one, unless a measured gap shows that it does.
import ./trace { Count, Sample }
import ./zones { Zone }

// If a burst left the zone above high, the watermarks didn't cause its stalls. Those may have been
// for a huge page in fragmented memory.
pub fn unsavable_stalls(zone: Zone, sample: Sample) -> Count {
  if sample.free - sample.burst > zone.watermarks(sample.scale).high { sample.stalls } else { 0 }
}

pub fn savable_stalls(zone: Zone, sample: Sample) -> Count {
  sample.stalls - unsavable_stalls(zone, sample)
}

pub fn total_unsavable(zone: Zone, samples: [Sample]) -> F64 {
  samples.sum(sample => F64(unsavable_stalls(zone, sample)))
}
