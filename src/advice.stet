// Decides what to recommend, and what to call it.
import ./descent { Candidate }
import ./limits { Limits, ScaleRange }
import ./model { Prices, ZoneModel }
import ./trace { ZoneTrace }
import ./zones { Pages, Scale, Zone }

pub table Refusal  | message: Str {
  no_allowed_scale | "no scale factor in the allowed range keeps every gap within its bounds"
  no_samples       | "the trace has no samples to fit"
}

// `keep` means that nothing cheaper was found. `forced` means that the current factor breaks the
// limits, and that keeping to them saves nothing.
pub type Verdict = improvement | keep | forced

pub data Advice {
  models: List<ZoneModel>,
  allowed: ScaleRange,
  current: Candidate,
  best: Candidate,
}

pub fn Advice.verdict(self) -> Verdict {
  claim (result == :improvement) == (@best.cost < @current.cost)

  if @best.cost < @current.cost { return :improvement }
  if @best.scale == @current.scale { :keep } else { :forced }
}

pub fn zones_of(zone_traces: [ZoneTrace]) -> List<Zone> {
  // Other claims use this list, so they wouldn't notice if it left a zone out.
  claim result.size == zone_traces.size
  claim every at, zone_trace in zone_traces { result[at] == zone_trace.zone }

  zone_traces.map(each => each.zone)
}

// A gap is safe to advise if it holds every burst that was recorded, or is no narrower than one
// that the zone has already run with.
spec fn is_safe_gap(zone_trace: ZoneTrace, current_scale: Scale, gap: Int) -> Bool {
  (every sample in zone_trace.samples { sample.burst <= gap })
    or zone_trace.zone.gap(current_scale) <= gap
    or any sample in zone_trace.samples { zone_trace.zone.gap(sample.scale) <= gap }
}

spec fn is_safe_scale(zone_traces: [ZoneTrace], current_scale: Scale, scale: Scale) -> Bool {
  every zone_trace in zone_traces {
    is_safe_gap(zone_trace, current_scale, zone_trace.zone.gap(scale))
  }
}

// Returns the narrowest gap that's safe to advise, or none if the zone has no samples. The model
// can't be trusted below it, since it takes each burst to come at the same point in kswapd's cycle
// under any factor.
pub fn margin(zone_trace: ZoneTrace, current_scale: Scale) -> Pages? {
  claim (result is none) == zone_trace.samples.is_empty()
  claim if result is some(pages) {
    every gap: Int {
      is_safe_gap(zone_trace, current_scale, gap) == (gap >= pages)
    }
  }

  ZoneTrace { zone, samples } = zone_trace
  largest_burst = try samples.map(sample => sample.burst).max()
  narrowest_traced = try samples.map(sample => zone.gap(sample.scale)).min()
  min(largest_burst, min(zone.gap(current_scale), narrowest_traced))
}

// Returns the allowed factors that give every zone its margin, or else just the highest.
fn scales_to_try(
  zone_traces: [ZoneTrace],
  current_scale: Scale,
  allowed: ScaleRange,
) -> ScaleRange {
  // No more is ruled out than the margins call for.
  claim every scale: Scale {
    result.has(scale)
      == (scale == allowed.last
        or (allowed.has(scale) and is_safe_scale(zone_traces, current_scale, scale)))
  }

  var first: Int = allowed.first
  for zone_trace in zone_traces {
    pages = margin(zone_trace, current_scale) else continue
    first = max(first, zone_trace.zone.first_scale_reaching(pages))
  }

  ScaleRange { first: min(first, allowed.last), last: allowed.last }
}

// A zone that has no samples adds nothing to the cost, but its gaps are still kept within bounds.
pub fn advise(
  zone_traces: [ZoneTrace],
  limits: Limits,
  prices: Prices,
  current_scale: Scale,
) -> Advice {
  spec zones = zones_of(zone_traces)
  claim if succeeds { limits.allows(zones, result.best.scale) }
  claim if succeeds {
    result.current.scale == current_scale
      and result.current.cost == descent.total_cost(result.models, current_scale)
      and result.best.cost == descent.total_cost(result.models, result.best.scale)
  }

  // Both costs are of the whole machine. Each zone that has samples counts once, by its own model.
  claim if succeeds {
    identical(result.models, zone_traces.filter_map(each => ZoneModel.fit(each, prices)))
  }

  claim if succeeds {
    result.models.map(model => model.zone)
      == zone_traces.filter(each => not each.samples.is_empty()).map(each => each.zone)
  }

  // The range that's reported is exactly what the limits allow.
  claim if succeeds {
    every scale: Scale { result.allowed.has(scale) == limits.allows(zones, scale) }
  }

  // A zone is left short of room only at the highest factor that the limits allow.
  claim if succeeds {
    is_safe_scale(zone_traces, current_scale, result.best.scale)
      or result.best.scale == result.allowed.last
  }

  // The descent is only ever given factors that the limits allow.
  claim before descent.descend(_, range, _) {
    every scale: Scale {
      if range.has(scale) { limits.allows(zones_of(zone_traces), scale) }
    }
  }

  // It's given all of those that are safe.
  claim before descent.descend(_, range, _) {
    every scale: Scale {
      if limits.allows(zones_of(zone_traces), scale)
          and is_safe_scale(zone_traces, current_scale, scale) {
        range.has(scale)
      }
    }
  }

  // Apart from the current factor, which is there to compare with, no other is even priced.
  claim before ZoneModel.cost(_, scale) {
    scale == current_scale or limits.allows(zones_of(zone_traces), scale)
  }

  claim before ZoneModel.derivatives(_, scale) { limits.allows(zones_of(zone_traces), scale) }

  // Nobody whose setting is within the limits is told to change it for nothing.
  claim if succeeds and limits.allows(zones, current_scale) { result.verdict() != :forced }

  // It's refused only if there's nothing to choose from, or nothing to go on.
  claim fails
    == (zone_traces.all(each => each.samples.is_empty())
      or every scale: Scale { not limits.allows(zones, scale) })

  allowed = limits.allowed_scales(zones_of(zone_traces)) else fail Refusal.no_allowed_scale
  if zone_traces.all(each => each.samples.is_empty()) { fail Refusal.no_samples }
  models = zone_traces.filter_map(each => ZoneModel.fit(each, prices))

  current = descent.price(models, current_scale)
  range = scales_to_try(zone_traces, current_scale, allowed)
  start = descent.price(models, current_scale.clamp(range.first, range.last))
  Advice { best: descent.descend(models, range, start), models, allowed, current }
}
