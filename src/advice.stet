// Decides what to recommend, and what to call it.
import ./descent { Candidate }
import ./limits { Limits, ScaleRange }
import ./model { Prices, ZoneModel }
import ./trace { Recording }
import ./zones { Pages, Scale, Zone }

pub table Refusal  | message: Str {
  no_allowed_scale | "no scale factor in the allowed range keeps every gap within its bounds"
  no_samples       | "the trace has no samples to fit"
}

// `keep` means that nothing cheaper was found. `forced` means that the current factor breaks the
// limits, and that keeping to them saves nothing.
pub type Verdict = improvement | keep | forced

pub data Advice {
  models: List<ZoneModel>,
  allowed: ScaleRange,
  current: Candidate,
  best: Candidate,
}

pub fn Advice.verdict(self) -> Verdict {
  claim (result == :improvement) == (@best.cost < @current.cost)

  if @best.cost < @current.cost { return :improvement }
  if @best.scale == @current.scale { :keep } else { :forced }
}

pub fn zones_of(recordings: [Recording]) -> List<Zone> {
  // Other claims use this list, so they wouldn't notice if it left a zone out.
  claim result.size == recordings.size
  claim every at, recording in recordings { result[at] == recording.zone }

  recordings.map(recording => recording.zone)
}

// A gap is safe to advise if it holds every burst that was recorded, or is no narrower than one
// that the zone has already run with.
spec fn is_safe_gap(recording: Recording, current_scale: Scale, gap: Int) -> Bool {
  (every sample in recording.samples { sample.burst <= gap })
    or recording.zone.gap(current_scale) <= gap
    or any sample in recording.samples { recording.zone.gap(sample.scale) <= gap }
}

spec fn is_safe_scale(recordings: [Recording], current_scale: Scale, scale: Scale) -> Bool {
  every recording in recordings {
    is_safe_gap(recording, current_scale, recording.zone.gap(scale))
  }
}

// Returns the narrowest gap that's safe to advise, or none if the zone has no samples. The model
// can't be trusted below it, since it takes each burst to come at the same point in kswapd's cycle
// under any factor.
pub fn margin(recording: Recording, current_scale: Scale) -> Pages? {
  claim (result is none) == recording.samples.is_empty()
  claim if result is some(pages) {
    every gap: Int { is_safe_gap(recording, current_scale, gap) == (gap >= pages) }
  }

  Recording { zone, samples } = recording
  largest_burst = try samples.map(sample => sample.burst).max()
  narrowest_traced = try samples.map(sample => zone.gap(sample.scale)).min()
  min(largest_burst, min(zone.gap(current_scale), narrowest_traced))
}

// Returns the allowed factors that give every zone its margin, or else just the highest.
fn scales_to_try(recordings: [Recording], current_scale: Scale, allowed: ScaleRange) -> ScaleRange {
  // No more is ruled out than the margins call for.
  claim every scale: Scale {
    result.has(scale)
      == (scale == allowed.last
        or (allowed.has(scale) and is_safe_scale(recordings, current_scale, scale)))
  }

  var first: Int = allowed.first
  for recording in recordings {
    pages = margin(recording, current_scale) else continue
    first = max(first, recording.zone.first_scale_reaching(pages))
  }

  ScaleRange { first: min(first, allowed.last), last: allowed.last }
}

// A zone that has no samples adds nothing to the cost, but its gaps are still kept within bounds.
pub fn advise(
  recordings: [Recording],
  limits: Limits,
  prices: Prices,
  current_scale: Scale,
) -> Advice {
  spec zones = zones_of(recordings)
  claim if succeeds { limits.allows(zones, result.best.scale) }
  claim if succeeds {
    result.current.scale == current_scale
      and result.current.cost == descent.total_cost(result.models, current_scale)
      and result.best.cost == descent.total_cost(result.models, result.best.scale)
  }

  // Both costs are of the whole machine. Each zone that has samples counts once, by its own model.
  claim if succeeds {
    identical(result.models, recordings.filter_map(recording => ZoneModel.fit(recording, prices)))
  }

  claim if succeeds {
    result.models.map(model => model.zone)
      == recordings.filter(recording => not recording.samples.is_empty()).map(each => each.zone)
  }

  // The range that's reported is exactly what the limits allow.
  claim if succeeds {
    every scale: Scale { result.allowed.has(scale) == limits.allows(zones, scale) }
  }

  // A zone is left short of room only at the highest factor that the limits allow.
  claim if succeeds {
    is_safe_scale(recordings, current_scale, result.best.scale)
      or result.best.scale == result.allowed.last
  }

  // The descent is only ever given factors that the limits allow.
  claim before descent.descend(_, range, _) {
    every scale: Scale {
      if range.has(scale) { limits.allows(zones_of(recordings), scale) }
    }
  }

  // It's given all of those that are safe.
  claim before descent.descend(_, range, _) {
    every scale: Scale {
      if limits.allows(zones_of(recordings), scale)
          and is_safe_scale(recordings, current_scale, scale) {
        range.has(scale)
      }
    }
  }

  // Apart from the current factor, which is there to compare with, no other is even priced.
  claim before ZoneModel.cost(_, scale) {
    scale == current_scale or limits.allows(zones_of(recordings), scale)
  }

  claim before ZoneModel.derivatives(_, scale) { limits.allows(zones_of(recordings), scale) }

  // Nobody whose setting is within the limits is told to change it for nothing.
  claim if succeeds and limits.allows(zones, current_scale) { result.verdict() != :forced }

  // It's refused only if there's nothing to choose from, or nothing to go on.
  claim fails
    == (recordings.all(recording => recording.samples.is_empty())
      or every scale: Scale { not limits.allows(zones, scale) })

  allowed = limits.allowed_scales(zones_of(recordings)) else fail Refusal.no_allowed_scale
  if recordings.all(recording => recording.samples.is_empty()) { fail Refusal.no_samples }
  models = recordings.filter_map(recording => ZoneModel.fit(recording, prices))

  current = descent.price(models, current_scale)
  range = scales_to_try(recordings, current_scale, allowed)
  start = descent.price(models, current_scale.clamp(range.first, range.last))
  Advice { best: descent.descend(models, range, start), models, allowed, current }
}
