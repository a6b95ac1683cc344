// Fits a curve to the refaults in a zone's samples, and another to their savable stalls.
//
// A wider gap leaves more pages free when a burst arrives, so fewer allocations stall. It takes
// those pages from the cache, so more of them are faulted back in.
import extra/dual { Elementary }
import ./curve { Curve, Point, Prior }
import ./stalls { savable_stalls, total_unsavable }
import ./trace { Count, Sample }
import ./zones { Pages, Zone }

// Direct reclaim frees this many pages at a time (the kernel's SWAP_CLUSTER_MAX).
const pages_per_stall = 32.0

// What one sample asked of its zone. `headroom` is the pages that were free above min, under `gap`.
pub type Demand { headroom: F64, burst: F64, gap: F64 }

// Returns what the headroom would have been under another gap.
fn Demand.headroom_under<T: Elementary>(self, gap: T) -> T {
  // Below low, the zone had fallen some way since kswapd woke, and would fall as far from any low.
  if @headroom <= @gap { return gap + (@headroom - @gap) }

  // Between low and high, it was some fraction of the way through kswapd's cycle. Having filled one
  // gap doesn't show that kswapd would keep a very different one as full, so the part of the gap
  // that's counted on falls from all of it to half, which is a whole cycle's average.
  ratio = (gap + 1.0) / (@gap + 1.0)
  filled = gap * (0.5 + ratio / (1.0 + ratio * ratio))
  if @headroom <= 2.0 * @gap { return gap + filled * (@headroom / @gap - 1.0) }

  // Above high, it had pages to spare, and the watermarks matter only as they come up to those.
  ((gap + filled).powi(2) + (@headroom - 2.0 * @gap) * (@headroom + 2.0 * @gap)).sqrt()
}

// A curve that's been adjusted to give the recorded total. No curve gives a total of zero, so
// `excess` is then what it gives instead. Otherwise a quiet trace would seem to have events to
// save.
data Forecast { curve: Curve, excess: F64 = 0.0 }

// Returns none if there are no events to fit.
fn Forecast.fit(points: [Point], prior: Prior) -> Forecast? {
  recorded = points.sum(point => point.count)
  if recorded == 0.0 { return none }

  var fitted = curve.fit(points, prior)
  predicted = fitted.total(points, point => point.x)
  fitted.log_height += (recorded / predicted).ln()
  Forecast { curve: fitted }
}

// A trace with no stalls shows how far bursts can go without one, and nothing of what lies beyond.
// A fit would explain it by moving the whole curve away, and so make a narrower gap look safe. This
// keeps the usual slope, starts it where the evidence ends, and only sharpens the bend.
fn Forecast.without_stalls(demands: [Demand], axes: Axes, narrowest_gap: F64) -> Forecast {
  var shape = stall_prior(axes).center
  for demand in demands {
    shape.knee = max(shape.knee, axes.shortfall(demand, demand.gap))
  }

  // Under any gap that was traced, only what goes past the knee counts as a stall.
  harmless = demands.map(demand => min(axes.shortfall(demand, narrowest_gap), shape.knee))
  while shape.total(harmless, x => x) > 1.0 { shape = shape.sharpened() }
  Forecast { curve: shape, excess: shape.total(harmless, x => x) }
}

fn Forecast.total<T: Elementary>(self, demands: [Demand], position: fn(Demand) -> T) -> T {
  (@curve.total(demands, position) - @excess).max(T(0))
}

// What a zone's curves are functions of, in units that make one prior suit zones of any size.
data Axes { zone_size: F64, mean_gap: F64, typical_burst: F64 }

fn Axes.new(zone: Zone, demands: [Demand]) -> Axes {
  count = F64(demands.size)
  mean_square_burst = demands.sum(demand => demand.burst.powi(2)) / count
  Axes {
    zone_size: F64(zone.size),
    mean_gap: demands.sum(demand => demand.gap) / count,
    typical_burst: max(mean_square_burst.sqrt(), pages_per_stall),
  }
}

// Stalls follow how far a burst would take the zone below min.
fn Axes.shortfall<T: Elementary>(self, demand: Demand, gap: T) -> T {
  (demand.burst - demand.headroom_under(gap)) / @typical_burst
}

// Refaults follow the share of the zone that the gap keeps from the cache. They aren't fitted to
// the free pages, since a busy spell lowers those as it raises refaults, and would make free pages
// look like a cure.
fn Axes.extra_reserve<T: Elementary>(self, gap: T) -> T { (gap - @mean_gap) / @zone_size }

// Stalls begin about where a burst reaches min, and each then makes up one batch of the shortfall.
fn stall_prior(axes: Axes) -> Prior {
  sharpness = 4.0
  height = axes.typical_burst / pages_per_stall / sharpness
  Prior {
    center: Curve { log_height: height.ln(), knee: 0.0, log_sharpness: sharpness.ln() },
    spread: Curve { log_height: 3.0, knee: 2.0, log_sharpness: 1.5 },
  }
}

// Widening the gap by 1% of the zone adds about 1.5% to the refaults, since on average kswapd keeps
// a gap and a half free. A trace from a single factor has nothing to say against that.
fn refault_prior(points: [Point]) -> Prior {
  height = max(points.sum(point => point.count), 1.0) / F64(points.size) / F64(2).ln()
  Prior {
    center: Curve { log_height: height.ln(), knee: 0.0, log_sharpness: F64(2).ln() },
    spread: Curve { log_height: 3.0, knee: 0.05, log_sharpness: 1.5 },
  }
}

pub type Fit {
  pub readonly demands: List<Demand>,  // one for each sample, in the same order
  axes: Axes,
  narrowest_gap: Pages,  // of all of the zone's samples, even after a refit
  refaults: Forecast?,   // none if there were none, since they grow in proportion
  savable_stalls: Forecast,
  unsavable_stalls: F64,
}

// Fits all of a zone's samples.
pub fn Fit.new(zone: Zone, samples: [Sample]) -> Fit {
  claim result.sample_count() == samples.size

  lowest = samples.min_by(sample => sample.scale) else panic("there are samples")
  fit_curves(zone, samples, zone.gap(lowest.scale))
}

// Fits new curves to just some of the same samples.
pub fn Fit.refit(self, zone: Zone, samples: [Sample]) -> Fit {
  claim result.sample_count() == samples.size

  fit_curves(zone, samples, @narrowest_gap)
}

fn fit_curves(zone: Zone, samples: [Sample], narrowest_gap: Pages) -> Fit {
  // Each curve is fitted to as many points as there are samples.
  claim before curve.fit(points, _) { points.size == samples.size }
  claim result.sample_count() == samples.size

  demands = samples.map(sample => Demand {
    headroom: F64(sample.free - zone.min),
    burst: F64(sample.burst),
    gap: F64(zone.gap(sample.scale)),
  })

  axes = Axes(zone, demands)
  var refault_points = List<Point>(), stall_points = List<Point>()
  for at, demand in demands {
    refault_points.push(Point {
      x: axes.extra_reserve(demand.gap),
      count: F64(samples[at].refaults),
    })

    stall_points.push(Point {
      x: axes.shortfall(demand, demand.gap),
      count: F64(savable_stalls(zone, samples[at])),
    })
  }

  refaults = Forecast.fit(refault_points, refault_prior(refault_points))
  stalls = Forecast.fit(stall_points, stall_prior(axes))
    else Forecast.without_stalls(demands, axes, F64(narrowest_gap))
  Fit {
    demands,
    axes,
    narrowest_gap,
    refaults,
    savable_stalls: stalls,
    unsavable_stalls: total_unsavable(zone, samples),
  }
}

pub fn Fit.sample_count(self) -> Int { @demands.size }

pub fn Fit.refaults_under<T: Elementary>(self, gap: T) -> T {
  @refaults?.total(@demands, _ => @axes.extra_reserve(gap)) else T(0)
}

pub fn Fit.stalls_under<T: Elementary>(self, gap: T) -> T {
  @savable_stalls_under(gap) + @unsavable_stalls
}

pub fn Fit.savable_stalls_under<T: Elementary>(self, gap: T) -> T {
  @savable_stalls_of(@demands, gap)
}

// This is for just some of the fit's demands.
pub fn Fit.savable_stalls_of<T: Elementary>(self, demands: [Demand], gap: T) -> T {
  @savable_stalls.total(demands, demand => @axes.shortfall(demand, gap))
}

// Returns what that would be if each of them had this burst.
pub fn Fit.savable_stalls_with_burst(self, demands: [Demand], burst: Count, gap: F64) -> F64 {
  @savable_stalls.total(demands, demand => {
    @axes.shortfall(Demand { ..demand, burst: F64(burst) }, gap)
  })
}
