// Predicts a zone's events from what its trace measured, which outranks any curve.
import extra/dual { Elementary }
import ./trace { Sample }
import ./zones { Pages, Zone }

const samples_to_measure = 30

// Returns the gaps at which the zone has enough samples to count as measured, narrowest first.
pub fn measured_gaps(zone: Zone, samples: [Sample]) -> List<Pages> {
  var counts = Map<Pages, Int>()
  for sample in samples { counts.increment(zone.gap(sample.scale)) }
  counts.keys().filter(gap => counts[gap] >= samples_to_measure).sorted()
}

// `size` is how many samples were recorded at this gap. The events are for all of the zone's.
data MeasuredGap { gap: F64, size: F64, refaults: F64 }

fn MeasuredGap.new(gap: Pages, own: [Sample], all: [Sample]) -> MeasuredGap {
  size = F64(own.size)
  refaults = own.sum(sample => F64(sample.refaults)) / size * F64(all.size)
  MeasuredGap { gap: F64(gap), size, refaults }
}

// The straight line that best fits the measured refaults. It never falls.
data Trend { mean: F64, per_page: F64 }

fn Trend.fit(gaps: [MeasuredGap]) -> Trend {
  size = gaps.sum(each => each.size)
  mean_gap = gaps.sum(each => each.size * each.gap) / size

  // Taking the counts from one of them leaves a level trend at exactly 0.
  rise = gaps.sum(each => each.size * (each.gap - mean_gap) * (each.refaults - gaps[0].refaults))
  spread = gaps.sum(each => each.size * (each.gap - mean_gap).powi(2))
  Trend {
    mean: gaps.sum(each => each.size * each.refaults) / size,
    per_page: max(rise / spread, 0.0),
  }
}

// Towards narrower gaps the refaults fade, since a steep line would soon promise to save them all.
fn Trend.refaults_beyond<T: Elementary>(self, nearest: MeasuredGap, gap: T) -> T {
  change = (gap - nearest.gap) * @per_page
  if change.real() >= 0.0 { return change + nearest.refaults }
  (change / @mean).exp() * nearest.refaults
}

pub type Measurements { gaps: List<MeasuredGap>, trend: Trend }

// Returns none unless the zone has several measured gaps.
pub fn Measurements.of(zone: Zone, samples: [Sample]) -> Measurements? {
  widths = measured_gaps(zone, samples)
  if widths.size < 2 { return none }

  by_gap = samples.group_by(sample => zone.gap(sample.scale))
  gaps = widths.map(gap => MeasuredGap(gap, by_gap[gap], samples))
  Measurements { trend: Trend.fit(gaps), gaps }
}

type Place = outside(nearest: read MeasuredGap) | between(read MeasuredGap, read MeasuredGap)

fn Measurements.place_of(self, gap: F64) -> Place {
  wider = @gaps.partition_point(each => each.gap <= gap)
  if wider == 0 { return :outside(@gaps[0]) }
  if wider == @gaps.size {
    :outside(@gaps[wider - 1])
  } else {
    :between(@gaps[wider - 1], @gaps[wider])
  }
}

// Returns how far a gap is on the way from one measured gap to the next, from 0 to 1.
fn progress<T: Elementary>(gap: T, narrow: MeasuredGap, wide: MeasuredGap) -> T {
  (gap - narrow.gap) / (wide.gap - narrow.gap)
}

// Rounding mustn't take a prediction past either measurement, since any lower cost is a saving.
fn keep_between<T: Elementary>(count: T, a: F64, b: F64) -> T {
  count.max(T(min(a, b))).min(T(max(a, b)))
}

pub fn Measurements.refaults_under<T: Elementary>(self, gap: T) -> T {
  match @place_of(gap.real()) {
    :outside(nearest) => @trend.refaults_beyond(nearest, gap)
    :between(narrow, wide) => {
      // Refaults grow faster as the cache shrinks, so it's their square root that grows evenly.
      (first, last) = (narrow.refaults.sqrt(), wide.refaults.sqrt())
      root = progress(gap, narrow, wide) * (last - first) + first
      keep_between(root.powi(2), narrow.refaults, wide.refaults)
    }
  }
}
