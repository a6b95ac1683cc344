import ./simulated_zone { Workload, prices, recorded_cost }
import ./trace { Sample }

const open = Limits { min_scale: 1, max_scale: 3000, min_gap: 0, max_gap: 1 }
const unsampled = ZoneTrace { zone: Zone { name: "DMA", size: 10_000, min: 80 } }

fn busy() -> ZoneTrace { Workload {}.record(10, 300) }

test "a stalling zone gets a wider gap, and is then told to keep it" {
  first = advise([busy()], open, prices, 10)
  expect first.verdict() == :improvement and first.best.scale > 10

  again = advise([busy()], open, prices, first.best.scale)
  expect again.verdict() == :keep and again.best == first.best
}

test "a zone that keeps too much free gets a narrower gap" {
  advice = advise([Workload {}.record(2000, 300)], open, prices, 2000)
  expect advice.verdict() == :improvement and advice.best.scale < 1000
}

test "free stalls make the narrowest gap that was traced the best, and free refaults a wide one" {
  traced = each(1, 8, 10)
  zone_trace = Workload {}.record(traced, 300)
  expect advise([zone_trace], open, Prices { ..prices, stall: 0s }, 10).best.scale == traced
  expect advise([busy()], open, Prices { ..prices, refault: 0s }, 10).best.cost == 0.0
}

test "limits that force a dearer factor aren't an improvement" {
  advice = advise([busy()], Limits { ..open, max_gap: 0.0008 }, prices, 10)
  expect advice.best.scale == 8 and advice.best.cost > advice.current.cost
  expect advice.verdict() == :forced
}

test "a tie isn't an improvement" {
  advice = advise([busy()], Limits { ..open, max_scale: 4 }, prices, 5)
  expect advice.best.cost == advice.current.cost and advice.verdict() == :forced
}

test "a zone with no samples still limits the factor" {
  limits = Limits { ..open, max_gap: 0.002 }
  expect advise([busy(), unsampled], limits, prices, 10).best.scale == 20
  expect advise(
    [busy(), unsampled],
    Limits { ..limits, max_gap: 0.0019 },
    prices,
    10,
  ) fails :no_allowed_scale
}

test "nothing is recommended without samples" {
  expect advise([unsampled], open, prices, 10) fails :no_samples
}

test "any samples give advice within the range" (
  size: u32,
  first: Sample,
  rest: List<Sample>,
  range: ScaleRange,
  current: Scale,
) {
  zone = Zone { name: "a", size: Int(size) + 1, min: Int(size) / 100 }
  samples = ([first] + rest.first_items(50)).map(sample => Sample {
    ..sample,
    free: sample.free % (zone.size + 1),
  })

  limits = Limits { ..open, min_scale: range.first, max_scale: range.last }
  advice = advise([ZoneTrace { zone, samples }], limits, prices, current)
  expect range.has(advice.best.scale) and advice.best.cost < F64.infinity()
}

test "a dear zone counts wherever it comes among quiet ones" {
  quiet = Workload { zone: Zone { name: "quiet", size: 100_000, min: 100 }, mean_burst: 0.0 }
  var zone_traces = List.filled(each(2, 3, 40), quiet.record(10, 3))
  zone_traces.insert(each(0, 1, zone_traces.size), unsampled)
  zone_traces.insert(each(0, 2, zone_traces.size), busy())

  advice = advise(zone_traces, open, prices, 10)
  expect advice.current.cost == zone_traces.sum(zone_trace => recorded_cost(zone_trace))
  expect advice.verdict() == :improvement and advice.best.scale > 20
}

test "a zone whose gap just holds its bursts isn't told to narrow it until they stall" {
  workload = Workload { mean_burst: 5000.0, bursts: :even, base_refaults: 50.0 }
  zone_trace = workload.record(100, 2000)
  expect zone_trace.samples.all(sample => sample.stalls == 0)

  advice = advise([zone_trace], open, prices, 100)
  expect recorded_cost(workload.record(advice.best.scale, 2000)) <= recorded_cost(zone_trace)
}

test "advice costs no more than the setting that it replaces, when even bursts are run again" {
  scale = each(20, 100, 600)
  gap = F64(Workload {}.zone.gap(scale))
  workload = Workload {
    mean_burst: gap * each(0.05, 0.3, 0.45, 0.5, 0.6, 2.0),
    bursts: :even,
    base_refaults: each(50.0, 3000.0),
  }

  zone_trace = workload.record(scale, 600)
  advice = advise([zone_trace], open, prices, scale)
  expect recorded_cost(workload.record(advice.best.scale, 600)) <= recorded_cost(zone_trace)
}

test "a trace from two factors with no refaults or stalls has nothing to save" {
  quiet = Workload { mean_burst: 100.0, bursts: :even, base_refaults: 0.0 }
  samples = quiet.record(10, 300).samples + quiet.record(400, 300).samples
  zone_trace = ZoneTrace { zone: quiet.zone, samples }
  expect recorded_cost(zone_trace) == 0.0

  advice = advise([zone_trace], open, prices, 400)
  expect advice.current.cost == 0.0 and advice.verdict() == :keep
}

// Each factor gives this zone a gap of 100 pages, but never less than 500 in all.
fn traced(bursts: [(Int, Scale)]) -> ZoneTrace {
  samples = bursts.map(((burst, scale)) => Sample {
    free: 900_000,
    burst,
    refaults: 1000,
    stalls: 0,
    scale,
  })

  ZoneTrace { zone: Workload {}.zone, samples }
}

test "a margin is the least of the largest burst, the current gap and the narrowest traced" {
  expect margin(traced([(700, 50), (3000, 50), (0, 90)]), 40) == 3000
  expect margin(traced([(700, 50), (Int.max_value(), 50)]), 40) == 4000
  expect margin(traced([(0, 90), (0, 20), (3000, 50)]), 40) == 2000
  expect margin(traced([(3000, 1)]), 40) == 500
  expect margin(traced([(0, 50)]), 40) == 0
  expect margin(unsampled, 40) is none
}

test "a gap that's just as large as the burst is enough" {
  (burst, first) = each((0, 1), (500, 1), (501, 6), (3000, 30), (3001, 31))
  expect scales_to_try([unsampled, traced([(burst, 50)])], 50, ScaleRange { first: 1, last: 90 })
    == ScaleRange { first, last: 90 }
}

test "the limits outrank a margin, which never causes a refusal" {
  zone_traces = [traced([(3000, 50)])]
  expect advise(zone_traces, open, prices, 50).best.scale == 30
  expect advise(zone_traces, Limits { ..open, min_scale: 60 }, prices, 50).best.scale == 60
  expect advise(zone_traces, Limits { ..open, max_scale: 20 }, prices, 50).best.scale == 20
  expect advise(zone_traces, Limits { ..open, max_gap: 0.0029 }, prices, 50).best.scale == 29
}
