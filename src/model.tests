import random
import ./prediction_account as account
import ./simulated_zone { Workload, prices, recorded_cost }

const normal = Workload {}.zone

pub fn fitted(zone_trace: ZoneTrace, charged: Prices = prices) -> ZoneModel {
  ZoneModel.fit(zone_trace, charged) else panic("the trace has samples")
}

// Returns 30 samples at each factor, with these refaults, which never stall.
pub fn with_refaults(runs: [(Scale, Int)]) -> ZoneTrace {
  samples = runs.flat_map(((scale, refaults)) => {
    List.filled(30, Sample { free: 900_000, burst: 0, refaults, stalls: 0, scale })
  })

  ZoneTrace { zone: normal, samples }
}

fn is_near(value: F64, expected: F64, tolerance: F64) -> Bool {
  (value - expected).abs() <= tolerance * expected.abs()
}

test "a zone with no samples has no model" {
  expect ZoneModel.fit(ZoneTrace { zone: normal }, prices) is none
}

test "the cost at the recorded factor is the recorded cost" {
  scale = each(10, 60, 2000)
  zone_trace = Workload {}.record(scale, 1000)
  expect fitted(zone_trace).cost(scale) == recorded_cost(zone_trace)
}

test "a trace from one factor predicts the cost of others" {
  model = fitted(Workload {}.record(10, 3000))
  for scale in [20, 40, 200, 1000] {
    expect is_near(model.cost(scale), recorded_cost(Workload {}.record(scale, 3000)), 0.25)
  }
}

test "a gap that's far smaller than the bursts doesn't make wider ones look too good" {
  workload = Workload { mean_burst: 8000.0 }
  model = fitted(workload.record(10, 5000))
  for scale in [80, 160, 320] {
    expect model.cost(scale) >= 0.95 * recorded_cost(workload.record(scale, 5000))
  }
}

test "a trace from two factors shows how fast refaults grow" {
  workload = Workload { refault_growth: 10.0 }
  samples = workload.record(10, 2000).samples + workload.record(400, 2000).samples
  model = fitted(ZoneTrace { zone: normal, samples })
  expect is_near(model.cost(200), recorded_cost(workload.record(200, 4000)), 0.05)
}

test "with one factor, widening the gap by 1% of the zone adds about 1.5% to the refaults" {
  model = fitted(Workload {}.record(10, 300), Prices { ..prices, stall: 0s })
  expect is_near(model.cost(110) / model.cost(10) - 1.0, 0.015, 0.05)
}

test "a trace with no stalls has none to save, but a narrower gap would bring some" {
  zone_trace = Workload { base_refaults: 0.0 }.record(300, 1000)
  expect recorded_cost(zone_trace) == 0.0
  model = fitted(zone_trace)
  expect model.cost(300) == 0.0
  expect model.cost(10) > recorded_cost(Workload { base_refaults: 0.0 }.record(10, 1000)) / 4.0
}

// A zone that's at most at high has two gaps above min. A trace can show that bursts go some way
// below min without a stall, but one with no stalls can't show that they'd go any further.
test "a trace with no stalls doesn't excuse bursts that go deeper than any in it" (seed: u64) {
  var rng = random.new(seed)
  traced = rng.between(20, 1000)
  gap = normal.gap(traced)
  largest_burst = gap * rng.between(1, 30) / 10
  samples = List.filled_by(rng.between(1, 300), _ => Sample {
    free: normal.min + rng.between(gap, 2 * gap),
    burst: rng.between(0, largest_burst),
    refaults: 0,
    stalls: 0,
    scale: traced,
  })

  var excused = 0
  for sample in samples {
    excused = max(excused, sample.burst - (sample.free - normal.min))
  }

  scale = rng.between(1, traced)
  pages = samples.sum(sample => max(sample.burst - 2 * normal.gap(scale) - excused, 0))

  // Each stall frees 32 pages. One stall is allowed for the smoothing.
  stalls = fitted(ZoneTrace { zone: normal, samples }).cost(scale) / 5000.0
  expect stalls >= F64(pages) / 32.0 - 1.0
}

test "a trace with no stalls predicts next to none for a narrower gap that holds every burst" {
  workload = Workload { mean_burst: 4000.0, bursts: :even, base_refaults: 0.0 }
  expect recorded_cost(workload.record(90, 2000)) == 0.0
  expect fitted(workload.record(100, 2000)).cost(90) < 5000.0  // That is one stall.
}

// Each sample is at or above low, and its burst fits in the narrowest gap. So none of them would
// reach min under any factor that was traced.
test "events that never happened cost nothing at any factor that was traced" (seed: u64) {
  var rng = random.new(seed)
  scales = List.filled_by(rng.between(1, 4), _ => rng.between(1, 1 << rng.between(1, 11)))
  narrowest = normal.gap(scales.min() else panic("there's a factor"))
  has_refaults = each(false, true)
  var samples = List<Sample>()
  for scale in scales {
    for _ in 0..rng.between(1, 50) {
      samples.push(Sample {
        free: normal.min + rng.between(normal.gap(scale), 3 * normal.gap(scale)),
        burst: rng.between(0, narrowest),
        refaults: if has_refaults { rng.below(100) } else { 0 },
        stalls: 0,
        scale,
      })
    }
  }

  charged = Prices { refault: if has_refaults { 0s } else { 1s }, stall: 1s }
  model = fitted(ZoneTrace { zone: normal, samples }, charged)
  for scale in scales { expect model.cost(scale) == 0.0 }
}

test "a zone that stalls but never refaults has no refaults to save" {
  quiet = Workload { base_refaults: 0.0 }
  samples = quiet.record(10, 100).samples + quiet.record(each(11, 900), 100).samples
  model = fitted(ZoneTrace { zone: normal, samples }, Prices { refault: 1s, stall: 0s })
  expect model.cost(each(1, 11, 900, 3000)) == 0.0
}

test "factors that give the same watermarks cost the same" {
  model = fitted(Workload {}.record(10, 200))
  expect model.cost(1) == model.cost(5) > model.cost(6)
  expect model.derivatives(4) == Derivatives { slope: 0.0, curvature: 0.0 }
}

test "the slope and the curvature agree with the costs on either side" {
  model = fitted(Workload {}.record(10, 1000))
  scale = each(15, 30, 50)

  // One page is a hundredth of a factor here. A whole factor would step over the curve's knee.
  gap = F64(normal.gap(scale))
  below = model.cost_of_gap(gap - 1.0)
  here = model.cost_of_gap(gap)
  above = model.cost_of_gap(gap + 1.0)
  expect is_near(model.derivatives(scale).slope, (above - below) / 0.02, 1e-3)
  expect is_near(model.derivatives(scale).curvature, (above - 2.0 * here + below) / 1e-4, 1e-3)
}

test "any samples at all give a finite cost" (
  zone: Zone,
  first: Sample,
  rest: List<Sample>,
  scale: Scale,
) {
  samples = ([first] + rest).map(sample => Sample { ..sample, free: sample.free % (zone.size + 1) })
  expect fitted(ZoneTrace { zone, samples }).cost(scale) < F64.infinity()
}

// Floats that are added in another order round differently, and here the fit magnified that.
test "the order of the samples doesn't change a cost" {
  zone = Zone { name: "a", size: 11_132_183, min: 4156 }
  var samples: List<Sample> = [
    Sample { free: zone.size, burst: 0, refaults: 1_061_355, stalls: 0, scale: 3000 },
    Sample { free: zone.size, burst: 0, refaults: 298_775, stalls: 0, scale: 10 },
    Sample { free: 5_730_482, burst: 100_457_070_454_542_515, refaults: 0, stalls: 0, scale: 3000 },
  ]

  cost = fitted(ZoneTrace { zone, samples }).cost(10)
  samples.swap(0, each(0..3))
  samples.swap(1, each(1..3))
  expect fitted(ZoneTrace { zone, samples }).cost(10) == cost
}

// At these prices, a cost is a count in millionths.
const stalls_alone = Prices { refault: 0s, stall: 1s }
const refaults_alone = Prices { refault: 1s, stall: 0s }

fn ZoneModel.events(self, scale: Scale) -> F64 { @cost(scale) / 1e6 }

// The zone has one gap alone, or too few samples to measure any.
test "no factor saves the stalls of a burst that left the zone above high" {
  var rng = random.new(each(0..200))
  sizes = if rng.chance(0.5) { [rng.between(1, 200)].list() } else { [rng.between(1, 9), 10, 10] }
  zone_trace = account.random_trace(edit rng, sizes)
  model = fitted(zone_trace, stalls_alone)
  unsaved = F64(zone_trace.samples.sum(sample => account.unsavable_stalls(sample)))
  for scale in [1, 10, 30, 100, 300, 1000, 3000] { expect model.events(scale) >= unsaved }
}

test "a burst that ends just at high may have its stalls saved" {
  (free, stalls) = each((5000, 0.0), (5001, 7.0))
  samples = [Sample { free, burst: 1000, refaults: 0, stalls: 7, scale: 10 }]
  model = fitted(ZoneTrace { zone: normal, samples }, stalls_alone)
  expect model.events(10) == 7.0 and model.events(3000) == stalls
}

// A cost is rounded to a microsecond, which is a millionth of an event.
fn is_same_count(count: F64, expected: F64) -> Bool { (count - expected).abs() < 2e-6 }

test "at a measured gap, every sample has the mean refaults that were recorded there" {
  var rng = random.new(each(0..300))
  zone_trace = account.measured_trace(edit rng)
  model = fitted(zone_trace, refaults_alone)
  for scale in account.measured_scales(zone_trace) {
    expect is_same_count(model.events(scale), account.refaults_at(zone_trace, scale))
  }
}

fn expect_between_measured_gaps(zone_trace: ZoneTrace, charged: Prices, edit rng: random.Rng) {
  model = fitted(zone_trace, charged)
  scales = account.measured_scales(zone_trace)
  for at in 1..scales.size {
    (narrow, wide) = (scales[at - 1], scales[at])
    (here, there) = (model.cost(narrow), model.cost(wide))
    for scale in [narrow + 1, rng.between(narrow, wide), wide - 1] {
      expect min(here, there) <= model.cost(scale) <= max(here, there)
    }
  }
}

// A jump would show as a change in cost over a billionth of a page.
fn expect_no_jump(zone_trace: ZoneTrace, charged: Prices) {
  model = fitted(zone_trace, charged)
  for scale in account.measured_scales(zone_trace) {
    for nudge in [-1e-9, 1e-9] {
      gap = F64(account.gap_at(scale)) + nudge
      expect (model.cost_of_gap(gap) / 1e6 - model.events(scale)).abs() < 0.01
    }
  }
}

test "refaults go on from the measured gaps, and outside them never fall as the gap widens" {
  var rng = random.new(each(0..300))
  zone_trace = account.measured_trace(edit rng)
  expect_between_measured_gaps(zone_trace, refaults_alone, edit rng)
  expect_no_jump(zone_trace, refaults_alone)

  model = fitted(zone_trace, refaults_alone)
  scales = account.measured_scales(zone_trace)
  for scale in 1..3000 by 7 {
    if scale < scales[0] or scale >= scales[scales.size - 1] {
      expect model.cost(scale) <= model.cost(scale + 1)
    }
  }
}

test "beyond the measured gaps, refaults grow by the trend, however steep it is" {
  rise = each(0, 10, 9000)
  model = fitted(with_refaults([(50, 1000), (60, 1000 + rise)]), refaults_alone)
  expect is_same_count(model.events(80), 60.0 * F64(1000 + 3 * rise))
  expect 0.0 < model.events(40) <= 60_000.0 and (model.events(40) == 60_000.0) == (rise == 0)
}

test "the trend is that of all of the measured gaps, and one that falls counts as level" {
  uneven = fitted(with_refaults([(10, 100), (20, 600), (30, 500)]), refaults_alone)
  expect is_same_count(uneven.events(40), 90.0 * 700.0)

  falling = fitted(with_refaults([(10, 500), (20, 100)]), refaults_alone)
  expect falling.events(6) == 60.0 * 500.0 and falling.events(3000) == 60.0 * 100.0
}

test "at a measured gap, a sample has the stalls of the nearest bursts, unless it's above them" {
  var rng = random.new(each(0..300))
  zone_trace = account.measured_trace(edit rng)
  model = fitted(zone_trace, stalls_alone)
  for scale in account.measured_scales(zone_trace) {
    there = account.samples_at(zone_trace, scale)
    known = zone_trace.samples.filter_map(sample => account.nearest_stalls(sample, there))
    expect model.events(scale) >= known.sum() - 2e-6
    if known.size == zone_trace.samples.size {
      expect is_same_count(model.events(scale), known.sum())
    }
  }
}

test "the same bursts at several measured gaps are each priced at what they cost per sample" {
  var rng = random.new(each(0..200))
  count = rng.between(30, 60)
  bursts = account.random_bursts(edit rng, count)
  scales = Set.of(List.filled_by(4, _ => max(account.random_scale(edit rng), 5))).keys()
  runs = scales.map(scale => {
    repeated = List.filled(rng.between(1, 3), bursts).flat_map(each => each)
    account.random_run(edit rng, scale, repeated)
  })

  samples = runs.flat_map(run => run)
  model = fitted(ZoneTrace { zone: normal, samples })
  for run in runs {
    per_sample = recorded_cost(ZoneTrace { zone: normal, samples: run }) / F64(run.size)
    expect (model.cost(run[0].scale) - per_sample * F64(samples.size)).abs() <= 0.501
  }
}

test "stalls go on from the measured gaps, and stay between those of two neighbours" {
  var rng = random.new(each(0..300))
  zone_trace = account.measured_trace(edit rng)
  expect_between_measured_gaps(zone_trace, stalls_alone, edit rng)
  expect_no_jump(zone_trace, stalls_alone)
}

test "outside the measured gaps, a stall from above high is saved only as far as they show" {
  var rng = random.new(each(0..300))
  zone_trace = account.measured_trace(edit rng)
  model = fitted(zone_trace, stalls_alone)
  scales = account.measured_scales(zone_trace)
  for (nearest, scale) in [(scales[0], 1), (scales[scales.size - 1], 3000)] {
    there = account.samples_at(zone_trace, nearest)
    unsaved = zone_trace.samples.sum(sample => {
      recorded = F64(account.unsavable_stalls(sample))
      min(recorded, account.nearest_stalls(sample, there) else recorded)
    })

    expect model.events(scale) >= unsaved - 2e-6
  }
}

test "bursts that are above all of those at a measured gap still stall there" {
  (small, large) = (Workload { mean_burst: 200.0 }, Workload { mean_burst: 3000.0 })
  samples = large.record(10, 500).samples + small.record(30, 500).samples
  model = fitted(ZoneTrace { zone: normal, samples }, stalls_alone)
  truth = F64(large.record(30, 500).samples.sum(sample => sample.stalls))
  expect is_near(model.events(30), truth, 0.25)
}

// Real bursts don't repeat, so the largest of all is as likely to come under either factor.
test "a burst that's only just above those at a measured gap doesn't bring cured stalls back" {
  var rng = random.new(each(0..40))
  samples = [10, 400].flat_map(scale => List.filled_by(100, _ => {
    burst = rng.between(100_000, 300_000)
    stalls = if scale == 10 { burst / 200 } else { 0 }
    Sample { free: 2000 + 2 * account.gap_at(scale), burst, refaults: 0, stalls, scale }
  }))

  largest = samples[100..].map(sample => sample.burst).max() else panic("there are samples")
  pages_above = samples.sum(sample => max(sample.burst - largest, 0))
  stalls = fitted(ZoneTrace { zone: normal, samples }, stalls_alone).events(400)

  // The largest had none, and each stall frees 32 pages.
  expect stalls <= F64(pages_above) / 32.0 and (stalls > 0.0) == (pages_above > 0)
}

test "between a gap that stalled and one that didn't, the stalls end where the bursts fit" {
  workload = Workload { bursts: :even }
  samples = workload.record(10, 300).samples + workload.record(400, 300).samples
  model = fitted(ZoneTrace { zone: normal, samples }, stalls_alone)
  expect model.events(400) == 0.0 and model.events(60) < model.events(10) / 100.0
}

test "with one measured gap, refaults grow as if the other samples had been like its own" {
  var rng = random.new(each(0..100))
  (own, strays) = (account.random_trace(edit rng, [30]), account.random_trace(edit rng, [9, 20]))
  if not account.samples_at(strays, own.samples[0].scale).is_empty() { return }

  alone = fitted(own, refaults_alone)
  model = fitted(ZoneTrace { ..own, samples: own.samples + strays.samples }, refaults_alone)
  for scale in [1, 30, 300, 3000] {
    expect is_near(model.cost(scale), alone.cost(scale) * 59.0 / 30.0, 1e-6)
  }
}

// A burst that's above all of a measured gap's, or that ends above high, has rules of its own.
test "what stray samples counted makes no difference to any cost" {
  var rng = random.new(each(0..50))
  bursts = account.random_bursts(edit rng, 30)
  samples = [10, 50, 400].first_items(rng.between(1, 3))
    .flat_map(scale => { account.random_run(edit rng, scale, bursts) })

  quiet = Sample { free: 2000, burst: bursts[0], refaults: 0, stalls: 0, scale: each(1, 30, 999) }
  stormy = Sample { ..quiet, free: 0, refaults: 1_000_000, stalls: 90_000 }
  with_quiet = fitted(ZoneTrace { zone: normal, samples: samples + List.filled(29, quiet) })
  with_stormy = fitted(ZoneTrace { zone: normal, samples: samples + List.filled(29, stormy) })
  for scale in [1, 10, 30, 300, 3000] { expect with_quiet.cost(scale) == with_stormy.cost(scale) }
}
