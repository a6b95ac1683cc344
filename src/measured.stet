// Predicts a zone's events from what its trace measured, which outranks any curve. Each measured
// gap has its own prediction, and this module joins them up.
import extra/dual { Elementary }
import ./by_burst { SortedFit, SortedSamples }
import ./projection { Projection }
import ./trace { Sample, ZoneTrace }
import ./zones { Pages, Scale, Zone }

const samples_to_measure = 30

// Returns the gaps at which the zone has enough samples to count as measured, narrowest first.
fn measured_gaps(zone: Zone, samples: [Sample]) -> List<Pages> {
  claim every gap: Pages {
    result.has(gap) == (samples.count(sample => zone.gap(sample.scale) == gap) >= 30)
  }

  var counts = Map<Pages, Int>()
  for at, sample in samples {
    invariant every gap: Pages {
      (counts.get(gap) else 0) == samples[..at].count(each => zone.gap(each.scale) == gap)
    }

    counts.increment(zone.gap(sample.scale))
  }

  counts.keys().filter(gap => counts[gap] >= samples_to_measure).sorted()
}

// Returns the factor of each sample that counts as traced. They all do if no gap is measured.
pub fn traced_scales(zone_trace: ZoneTrace) -> List<Scale> {
  ZoneTrace { zone, samples } = zone_trace
  gaps = Set.of(measured_gaps(zone, samples))
  samples.map(sample => sample.scale).filter(scale => gaps.is_empty() or gaps.has(zone.gap(scale)))
}

// `sample_count` is how many samples were recorded at this gap. `refaults` and `stalls` are what
// all of the zone's samples would have there.
data MeasuredGap {
  scale: Scale,
  gap: F64,
  sample_count: F64,
  refaults: F64,
  stalls: F64,
  projection: Projection,
}

fn MeasuredGap.new(
  zone: Zone,
  at_gap: SortedSamples,
  all: SortedSamples,
  zone_fit: Frozen<SortedFit>,
) -> MeasuredGap {
  (scale, sample_count) = (at_gap.samples[0].scale, F64(at_gap.samples.size))
  gap = zone.gap(scale)
  mean_refaults = at_gap.samples.sum(sample => F64(sample.refaults)) / sample_count
  projection = Projection(zone, gap, at_gap, all, zone_fit)
  MeasuredGap {
    scale,
    gap: F64(gap),
    sample_count,
    refaults: mean_refaults * F64(all.samples.size),
    stalls: projection.stalls_under(F64(gap)),
    projection,
  }
}

// The straight line that best fits the measured refaults. It never falls.
data Trend { mean: F64, per_page: F64 }

fn Trend.fit(gaps: [MeasuredGap]) -> Trend? {
  if gaps.size < 2 { return none }

  sample_count = gaps.sum(each => each.sample_count)
  mean_gap = gaps.sum(each => each.sample_count * each.gap) / sample_count

  // Taking the counts from one of them leaves a level trend at exactly 0.
  rise =
    gaps.sum(each => each.sample_count * (each.gap - mean_gap) * (each.refaults - gaps[0].refaults))
  spread = gaps.sum(each => each.sample_count * (each.gap - mean_gap).powi(2))
  Trend {
    mean: gaps.sum(each => each.sample_count * each.refaults) / sample_count,
    per_page: max(rise / spread, 0.0),
  }
}

// Towards narrower gaps the refaults fade, since a steep line would soon promise to save them all.
fn Trend.refaults_beyond<T: Elementary>(self, end: MeasuredGap, gap: T) -> T {
  change = (gap - end.gap) * @per_page
  if change.real() >= 0.0 { return change + end.refaults }
  (change / @mean).exp() * end.refaults
}

pub type Measurements { gaps: List<MeasuredGap>, trend: Trend?, zone_fit: Frozen<SortedFit> }

// Returns none if no gap is measured, or if all of the samples are at one, since the zone's curves
// then give what was recorded there.
pub fn Measurements.of(zone: Zone, samples: [Sample]) -> Measurements? {
  claim if result is some(measurements) { measurements.sample_count() == samples.size }

  widths = measured_gaps(zone, samples)
  first = try widths.first()
  if samples.all(sample => zone.gap(sample.scale) == first) { return none }

  all = SortedSamples(samples)
  zone_fit = Frozen.of(SortedFit(zone, all))
  by_gap = all.by_gap(zone)
  gaps = widths.map(gap => MeasuredGap(zone, by_gap[gap], all, zone_fit))
  Measurements { trend: Trend.fit(gaps), gaps, zone_fit }
}

pub spec fn Measurements.sample_count(self) -> Int { @zone_fit.fit.sample_count() }

pub fn Measurements.scales(self) -> List<Scale> { @gaps.map(each => each.scale) }

type Place = outside(end: read MeasuredGap) | between(read MeasuredGap, read MeasuredGap)

fn Measurements.place_of(self, gap: F64) -> Place {
  wider = @gaps.partition_point(each => each.gap <= gap)
  if wider == 0 { return :outside(@gaps[0]) }
  if wider == @gaps.size {
    :outside(@gaps[wider - 1])
  } else {
    :between(@gaps[wider - 1], @gaps[wider])
  }
}

// Returns how far a gap is on the way from one measured gap to the next, from 0 to 1.
fn progress<T: Elementary>(gap: T, narrow: MeasuredGap, wide: MeasuredGap) -> T {
  (gap - narrow.gap) / (wide.gap - narrow.gap)
}

// Rounding mustn't take a prediction past either measurement, since any lower cost is a saving.
fn keep_between<T: Elementary>(count: T, a: F64, b: F64) -> T {
  count.max(T(min(a, b))).min(T(max(a, b)))
}

pub fn Measurements.refaults_under<T: Elementary>(self, gap: T) -> T {
  match @place_of(gap.real()) {
    :outside(end) => match @trend {
      some(trend) => trend.refaults_beyond(end, gap)
      none => end.projection.refaults_under(gap)
    }
    :between(narrow, wide) => {
      // Refaults grow faster as the cache shrinks, so it's their square root that grows evenly.
      (first, last) = (narrow.refaults.sqrt(), wide.refaults.sqrt())
      root = progress(gap, narrow, wide) * (last - first) + first
      keep_between(root.powi(2), narrow.refaults, wide.refaults)
    }
  }
}

pub fn Measurements.stalls_under<T: Elementary>(self, gap: T) -> T {
  match @place_of(gap.real()) {
    :outside(end) => end.projection.stalls_under(gap)
    :between(narrow, wide) => stalls_between(narrow, wide, gap)
  }
}

// The stalls follow the narrower gap's curve for as much of the measured fall as that explains. Any
// other change is spread evenly, since nothing shows where it comes.
fn stalls_between<T: Elementary>(narrow: MeasuredGap, wide: MeasuredGap, gap: T) -> T {
  fall = narrow.stalls - wide.stalls
  expected_fall = narrow.stalls - narrow.projection.stalls_under(wide.gap)
  explained = max(min(fall, expected_fall), 0.0)

  var stalls = progress(gap, narrow, wide) * (explained - fall) + narrow.stalls
  if explained > 0.0 {
    stalls += (narrow.projection.stalls_under(gap) - narrow.stalls) * (explained / expected_fall)
  }

  keep_between(stalls, narrow.stalls, wide.stalls)
}
