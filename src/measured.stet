// Predicts a zone's events from what its trace measured, which outranks any curve.
import extra/dual { Elementary }
import ./fits { Fit }
import ./nearest { Tally }
import ./trace { Sample, ZoneTrace }
import ./zones { Pages, Scale, Zone }

const samples_to_measure = 30

// Returns the gaps at which the zone has enough samples to count as measured, narrowest first.
fn measured_gaps(zone: Zone, samples: [Sample]) -> List<Pages> {
  claim every gap: Pages {
    result.has(gap) == (samples.count(sample => zone.gap(sample.scale) == gap) >= 30)
  }

  var counts = Map<Pages, Int>()
  for at, sample in samples {
    invariant every gap: Pages {
      (counts.get(gap) else 0) == samples[..at].count(each => zone.gap(each.scale) == gap)
    }

    counts.increment(zone.gap(sample.scale))
  }

  counts.keys().filter(gap => counts[gap] >= samples_to_measure).sorted()
}

// Returns the factor of each sample that counts as traced. They all do if no gap is measured.
pub fn traced_scales(zone_trace: ZoneTrace) -> List<Scale> {
  ZoneTrace { zone, samples } = zone_trace
  gaps = Set.of(measured_gaps(zone, samples))
  samples.map(sample => sample.scale).filter(scale => gaps.is_empty() or gaps.has(zone.gap(scale)))
}

// Predicts the stalls of all of a zone's samples, going on from those at one measured gap. `own` is
// fitted to that gap's samples alone, and `weight` scales it up to the samples that they cover. The
// stalls of larger bursts are modelled, and scaled by `trust`.
data Onward { tally: Tally, own: Fit, weight: F64, trust: F64 }

// `whole` is fitted to all of the zone's samples, in order of their bursts.
fn Onward.stalls_under<T: Elementary>(self, gap: T, whole: Fit) -> T {
  @own.savable_stalls_under(gap) * @weight
    + whole.savable_stalls_under(gap, skipped: @tally.covered) * @trust
    + @tally.unsavable
}

// The zone's curve also has to fit other gaps, and may charge even the largest burst at this one
// for stalls that it didn't have. Returns the share of the larger bursts' stalls that's left
// without those.
fn trust_in(whole: Fit, tally: Tally, gap: F64) -> F64 {
  overcharge = whole.savable_stalls_of_burst(tally.largest_burst, gap, skipped: tally.covered)
    - tally.stalls_of_largest * F64(whole.sample_count() - tally.covered)
  if overcharge <= 0.0 { return 1.0 }
  1.0 - overcharge / max(whole.savable_stalls_under(gap, skipped: tally.covered), overcharge)
}

// `sample_count` is how many samples were recorded at this gap. The events are for all of the
// zone's.
data MeasuredGap {
  scale: Scale,
  gap: F64,
  sample_count: F64,
  refaults: F64,
  stalls: F64,
  onward: Onward,
}

fn MeasuredGap.new(zone: Zone, own: [Sample], all: [Sample], whole: Fit) -> MeasuredGap {
  (scale, sample_count) = (own[0].scale, F64(own.size))
  gap = zone.gap(scale)
  tally = nearest.tally(zone, gap, own, all)
  curves = whole.refit(zone, own)

  // With no stalls to match, the curve still says how many a narrower gap would bring.
  weight = if tally.savable > 0.0 {
    tally.savable / curves.savable_stalls_under(F64(gap))
  } else {
    F64(tally.covered) / sample_count
  }

  onward = Onward { tally, own: curves, weight, trust: trust_in(whole, tally, F64(gap)) }
  MeasuredGap {
    scale,
    gap: F64(gap),
    sample_count,
    refaults: own.sum(sample => F64(sample.refaults)) / sample_count * F64(all.size),
    stalls: onward.stalls_under(F64(gap), whole),
    onward,
  }
}

// The straight line that best fits the measured refaults. It never falls.
data Trend { mean: F64, per_page: F64 }

fn Trend.fit(gaps: [MeasuredGap]) -> Trend? {
  if gaps.size < 2 { return none }

  sample_count = gaps.sum(each => each.sample_count)
  mean_gap = gaps.sum(each => each.sample_count * each.gap) / sample_count

  // Taking the counts from one of them leaves a level trend at exactly 0.
  rise =
    gaps.sum(each => each.sample_count * (each.gap - mean_gap) * (each.refaults - gaps[0].refaults))
  spread = gaps.sum(each => each.sample_count * (each.gap - mean_gap).powi(2))
  Trend {
    mean: gaps.sum(each => each.sample_count * each.refaults) / sample_count,
    per_page: max(rise / spread, 0.0),
  }
}

// Towards narrower gaps the refaults fade, since a steep line would soon promise to save them all.
fn Trend.refaults_beyond<T: Elementary>(self, end: MeasuredGap, gap: T) -> T {
  change = (gap - end.gap) * @per_page
  if change.real() >= 0.0 { return change + end.refaults }
  (change / @mean).exp() * end.refaults
}

pub type Measurements { gaps: List<MeasuredGap>, trend: Trend?, whole: Fit }

// Returns none if no gap is measured, or if all of the samples are at one, since the zone's curves
// then give what was recorded there.
pub fn Measurements.of(zone: Zone, samples: [Sample]) -> Measurements? {
  claim if result is some(measurements) { measurements.sample_count() == samples.size }

  widths = measured_gaps(zone, samples)
  first = try widths.first()
  if samples.all(sample => zone.gap(sample.scale) == first) { return none }

  all = samples.sorted_by(sample => sample.burst)
  whole = Fit(zone, all)
  by_gap = all.group_by(sample => zone.gap(sample.scale))
  gaps = widths.map(gap => MeasuredGap(zone, by_gap[gap], all, whole))
  Measurements { trend: Trend.fit(gaps), gaps, whole }
}

pub spec fn Measurements.sample_count(self) -> Int { @whole.sample_count() }

pub fn Measurements.scales(self) -> List<Scale> { @gaps.map(each => each.scale) }

type Place = outside(end: read MeasuredGap) | between(read MeasuredGap, read MeasuredGap)

fn Measurements.place_of(self, gap: F64) -> Place {
  wider = @gaps.partition_point(each => each.gap <= gap)
  if wider == 0 { return :outside(@gaps[0]) }
  if wider == @gaps.size {
    :outside(@gaps[wider - 1])
  } else {
    :between(@gaps[wider - 1], @gaps[wider])
  }
}

// Returns how far a gap is on the way from one measured gap to the next, from 0 to 1.
fn progress<T: Elementary>(gap: T, narrow: MeasuredGap, wide: MeasuredGap) -> T {
  (gap - narrow.gap) / (wide.gap - narrow.gap)
}

// Rounding mustn't take a prediction past either measurement, since any lower cost is a saving.
fn keep_between<T: Elementary>(count: T, a: F64, b: F64) -> T {
  count.max(T(min(a, b))).min(T(max(a, b)))
}

pub fn Measurements.refaults_under<T: Elementary>(self, gap: T) -> T {
  match @place_of(gap.real()) {
    :outside(end) => match @trend {
      some(trend) => trend.refaults_beyond(end, gap)

      // A curve that's fitted to one gap has the growth that's assumed.
      none => end.onward.own.refaults_under(gap) * (F64(@whole.sample_count()) / end.sample_count)
    }
    :between(narrow, wide) => {
      // Refaults grow faster as the cache shrinks, so it's their square root that grows evenly.
      (first, last) = (narrow.refaults.sqrt(), wide.refaults.sqrt())
      root = progress(gap, narrow, wide) * (last - first) + first
      keep_between(root.powi(2), narrow.refaults, wide.refaults)
    }
  }
}

pub fn Measurements.stalls_under<T: Elementary>(self, gap: T) -> T {
  match @place_of(gap.real()) {
    :outside(end) => end.onward.stalls_under(gap, @whole)
    :between(narrow, wide) => @stalls_between(narrow, wide, gap)
  }
}

// The stalls follow the narrower gap's curve for as much of the measured fall as that explains. Any
// other change is spread evenly, since nothing shows where it comes.
fn Measurements.stalls_between<T: Elementary>(
  self,
  narrow: MeasuredGap,
  wide: MeasuredGap,
  gap: T,
) -> T {
  fall = narrow.stalls - wide.stalls
  expected_fall = narrow.stalls - narrow.onward.stalls_under(wide.gap, @whole)
  explained = max(min(fall, expected_fall), 0.0)

  var stalls = progress(gap, narrow, wide) * (explained - fall) + narrow.stalls
  if explained > 0.0 {
    stalls += (narrow.onward.stalls_under(gap, @whole) - narrow.stalls)
      * (explained / expected_fall)
  }

  keep_between(stalls, narrow.stalls, wide.stalls)
}
