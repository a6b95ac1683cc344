// Random traces of one zone, with a plain account of what they show. That's taken from README.md,
// and shares no code with the model.
import random
import ./trace { Sample, ZoneTrace }
import ./zones { Scale, Zone }

// Each factor gives this zone a gap of 100 pages, but never less than 500 in all.
pub const zone = Zone { name: "Normal", size: 1_000_000, min: 2000 }

pub fn gap_at(scale: Int) -> Int { max(500, 100 * scale) }

// Low factors are the likeliest, so that some share a gap.
pub fn random_scale(edit rng: random.Rng) -> Scale { rng.between(1, 1 << rng.between(1, 10)) }

// Returns bursts that are multiples of one number, so that they often repeat or tie.
pub fn random_bursts(edit rng: random.Rng, count: Int) -> List<Int> {
  (unit, most) = ([1, 500, 4000][rng.below(3)], rng.between(1, 40))
  List.filled_by(count, _ => unit * rng.between(0, most))
}

// Returns a sample for each burst. The counts needn't follow from the gap or the free pages, and
// the bursts often end just at high, or just above it.
pub fn random_run(edit rng: random.Rng, scale: Scale, bursts: [Int]) -> List<Sample> {
  high = zone.min + 2 * gap_at(scale)
  (above_high_share, stray_share) = ([0.0, 0.3, 1.0][rng.below(3)], [0.0, 0.1, 1.0][rng.below(3)])
  (refaults, pages_per_stall) = ([0, 50, 1000, 20_000][rng.below(4)], rng.between(8, 300))
  bursts.map(burst => {
    free = if rng.chance(above_high_share) {
      high + burst + [0, 1, rng.below(300_000)][rng.below(3)]
    } else {
      rng.between(zone.min, high)
    }

    Sample {
      free,
      burst,
      refaults: rng.between(refaults / 2, refaults),
      stalls: max(burst - free + zone.min, 0) / pages_per_stall
        + if rng.chance(stray_share) { rng.below(20) } else { 0 },
      scale,
    }
  })
}

// Returns a run of each size, under any factor and with any bursts.
pub fn random_trace(edit rng: random.Rng, sizes: [Int]) -> ZoneTrace {
  samples = sizes.flat_map(size => {
    scale = random_scale(edit rng)
    bursts = random_bursts(edit rng, size)
    random_run(edit rng, scale, bursts)
  })

  ZoneTrace { zone, samples }
}

// Returns the sample's stalls if its burst left the zone above high, and otherwise 0.
pub fn unsavable_stalls(sample: Sample) -> Int {
  if sample.free - sample.burst > zone.min + 2 * gap_at(sample.scale) { sample.stalls } else { 0 }
}

// Returns a trace with one or more measured gaps, and often some that aren't quite.
pub fn measured_trace(edit rng: random.Rng) -> ZoneTrace {
  loop {
    sizes = List.filled_by(rng.between(2, 5), _ => [1, 29, 30, 30, 70][rng.below(5)])
    zone_trace = random_trace(edit rng, sizes)
    if not measured_scales(zone_trace).is_empty() { return zone_trace }
  }
}

pub fn samples_at(zone_trace: ZoneTrace, scale: Scale) -> List<Sample> {
  zone_trace.samples.filter(sample => gap_at(sample.scale) == gap_at(scale))
}

// Returns the highest factor that gives each measured gap, in order.
pub fn measured_scales(zone_trace: ZoneTrace) -> List<Scale> {
  scales = Set.of(zone_trace.samples.map(sample => Scale(gap_at(sample.scale) / 100)))
  scales.keys().filter(scale => samples_at(zone_trace, scale).size >= 30).sorted()
}

// Returns the refaults of all of the samples, at a measured gap.
pub fn refaults_at(zone_trace: ZoneTrace, scale: Scale) -> F64 {
  there = samples_at(zone_trace, scale)
  F64(there.sum(sample => sample.refaults) * zone_trace.samples.size) / F64(there.size)
}

// Returns the stalls that a sample gets at a measured gap, or none if its burst is above them all.
pub fn nearest_stalls(sample: Sample, there: [Sample]) -> F64? {
  if there.all(other => other.burst < sample.burst) { return none }
  least = there.map(other => (other.burst - sample.burst).abs()).min()
  nearest = there.filter(other => (other.burst - sample.burst).abs() == least)
  F64(nearest.sum(other => other.stalls)) / F64(nearest.size)
}
