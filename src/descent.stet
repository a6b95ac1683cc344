// Searches a range of scale factors for the one that costs least over all zones.
import ./limits { ScaleRange }
import ./model { Cost, ZoneModel }
import ./zones { Scale }

// A scale factor and its predicted cost.
pub data Candidate { scale: Scale, cost: Cost }

pub fn total_cost(models: [ZoneModel], scale: Scale) -> Cost {
  // Other claims use this total, so they wouldn't notice if it left a zone out.
  claim ZoneModel.cost.calls.size == models.size

  models.sum(model => model.cost(scale))
}

pub fn price(models: [ZoneModel], scale: Scale) -> Candidate {
  Candidate { scale, cost: total_cost(models, scale) }
}

// Takes Newton steps until nothing nearby is cheaper. It leaves `start` only for a lower cost.
pub fn descend(models: [ZoneModel], range: ScaleRange, start: Candidate) -> Candidate {
  require range.has(start.scale)
  claim range.has(result.scale)
  claim before ZoneModel.cost(_, scale) { range.has(scale) }
  claim before ZoneModel.derivatives(_, scale) { range.has(scale) }
  claim if start.cost == total_cost(models, start.scale) {
    result.cost == total_cost(models, result.scale)
  }

  claim result.cost < start.cost or identical(result, start)

  var best = survey(models, range, start)
  loop {
    best = newton_step(models, range, best) else neighbor_step(models, range, best) else return best
  }
}

// Each zone's gap starts to grow at a factor of its own, so the cost can have several dips. This
// looks across the whole range, to start the descent in the deepest that it sees. A measured gap
// may be a dip of its own, however narrow.
fn survey(models: [ZoneModel], range: ScaleRange, start: Candidate) -> Candidate {
  var best = start, scale = range.first
  loop {
    best = cheaper(models, scale, best) else best
    if scale == range.last { break }
    scale = min(scale + scale / 2 + 1, range.last)
  }

  for measured in Set.of(models.flat_map(model => model.measured_scales())).keys().sorted() {
    invariant best.cost < start.cost or identical(best, start)

    if range.has(measured) { best = cheaper(models, measured, best) else best }
  }

  best
}

// A step that would leave the range stops at its end, and one that doesn't help is halved.
fn newton_step(models: [ZoneModel], range: ScaleRange, here: Candidate) -> Candidate? {
  require range.has(here.scale)

  var slope = 0.0, curvature = 0.0
  for model in models {
    derivatives = model.derivatives(here.scale)
    slope += derivatives.slope
    curvature += derivatives.curvature
  }

  // Newton's step would go uphill where the cost curves down. On level ground it's NaN.
  wanted = (-slope / curvature.abs()).round()
  if wanted.is_nan() { return none }
  var step = wanted.to_int_clamped(range.first - here.scale, range.last - here.scale)
  while step != 0 {
    if cheaper(models, here.scale + step, here) is some(found) { return found }
    step /= 2
  }

  none
}

// Tries the nearest factor on each side that changes a zone's gap. That gets off the stretches
// where the kernel's floor or its rounding holds the cost level. Every zone has its turn, since the
// gap that changes first may be one that makes no difference.
fn neighbor_step(models: [ZoneModel], range: ScaleRange, here: Candidate) -> Candidate? {
  var neighbors = Set<Int>()
  for model in models {
    gap = model.zone.gap(here.scale)
    neighbors.add(model.zone.first_scale_reaching(gap) - 1)
    neighbors.add(model.zone.first_scale_reaching(gap + 1))
  }

  // They're sorted so that the order of the zones doesn't decide which is taken.
  for scale in neighbors.keys().sorted() {
    if range.has(scale) and cheaper(models, scale, here) is some(found) { return found }
  }

  none
}

fn cheaper(models: [ZoneModel], scale: Scale, best: Candidate) -> Candidate? {
  candidate = price(models, scale)
  if candidate.cost < best.cost { candidate } else { none }
}
