// Predicts what a recorded workload would have cost under another scale factor.
import extra/dual { Dual, Elementary }
import ./fits { Fit }
import ./measured { Measurements }
import ./trace { Sample, ZoneTrace }
import ./zones { Scale, Zone, scale_unit }

// Microseconds of waiting. It's rounded to a whole number, so costs that print alike are equal.
pub type Cost = F64 where it >= 0.0

// How long each event makes a task wait.
pub data Prices { refault: Duration, stall: Duration }

// The first two derivatives of the cost with respect to the scale factor.
pub data Derivatives { slope: F64, curvature: F64 }

// What a zone's predictions rest on.
type Basis = curves(Fit) | measurements(Measurements)

spec fn Basis.sample_count(self) -> Int {
  match self {
    :curves(curves) => curves.sample_count()
    :measurements(measurements) => measurements.sample_count()
  }
}

pub type ZoneModel { pub readonly zone: Zone, prices: Prices, basis: Basis }

// Returns none if there are no samples to fit.
pub fn ZoneModel.fit(zone_trace: ZoneTrace, prices: Prices) -> ZoneModel? {
  claim (result is none) == zone_trace.samples.is_empty()
  claim if result is some(model) { model.zone == zone_trace.zone and model.prices == prices }
  claim if result is some(model) { model.basis.sample_count() == zone_trace.samples.size }

  if zone_trace.samples.is_empty() { return none }

  // A sum of floats depends on their order, and the fit can magnify the difference.
  fit_in_order(zone_trace.zone, zone_trace.samples.sorted(), prices)
}

pub proof fn order_is_ignored(a: ZoneTrace, b: ZoneTrace, prices: Prices) {
  require a.zone == b.zone, is_permutation(a.samples, b.samples)
  claim identical(ZoneModel.fit(a, prices), ZoneModel.fit(b, prices))
}

fn fit_in_order(zone: Zone, samples: [Sample], prices: Prices) -> ZoneModel {
  basis: Basis = match Measurements.of(zone, samples) {
    some(measurements) => :measurements(measurements)
    none => :curves(Fit(zone, samples))
  }

  ZoneModel { zone, prices, basis }
}

fn ZoneModel.cost_of_gap<T: Elementary>(self, gap: T) -> T {
  (refaults, stalls) = match @basis {
    :curves(curves) => (curves.refaults_under(gap), curves.stalls_under(gap))
    :measurements(known) => (known.refaults_under(gap), known.stalls_under(gap))
  }

  refaults * F64(@prices.refault.micros()) + stalls * F64(@prices.stall.micros())
}

// This uses the kernel's own gap, so factors that give the same watermarks cost the same.
pub fn ZoneModel.cost(self, scale: Scale) -> Cost { @cost_of_gap(F64(@zone.gap(scale))).round() }

// Returns a factor for each measured gap that the predictions go on from.
pub fn ZoneModel.measured_scales(self) -> List<Scale> {
  if @basis is :measurements(known) { known.scales() } else { [] }
}

// These are for a gap that isn't rounded to whole pages, since a staircase has no slope.
pub fn ZoneModel.derivatives(self, scale: Scale) -> Derivatives {
  [variable] = Dual.variables(Dual.variables([F64(scale)]))
  share = variable * (F64(@zone.size) / F64(scale_unit))
  if share.real() < F64(@zone.gap_floor()) { return Derivatives { slope: 0.0, curvature: 0.0 } }

  cost = @cost_of_gap(share)
  Derivatives { slope: cost.d[0].v, curvature: cost.d[0].d[0] }
}
