import random
import ./model { fitted, with_refaults }
import ./simulated_zone { Workload, recorded_cost }
import ./zones { Zone }

const everything = ScaleRange { first: 1, last: 3000 }

fn model_of(workload: Workload, intervals: Int = 300) -> ZoneModel {
  fitted(workload.record(10, intervals))
}

fn descend_from(models: [ZoneModel], range: ScaleRange, start: Scale) -> Candidate {
  descend(models, range, price(models, start))
}

fn lowest_cost(models: [ZoneModel], range: ScaleRange) -> F64 {
  var lowest = F64.infinity()
  for scale in range.first..=range.last {
    lowest = min(lowest, models.sum(model => model.cost(scale)))
  }

  lowest
}

test "the descent finds the cheapest factor from any start" {
  models = [model_of(Workload {})]
  lowest = lowest_cost(models, everything)
  for start in [1, 10, 100, 3000] {
    expect descend_from(models, everything, start).cost == lowest
  }
}

test "a step that would leave the range stops at its end" {
  models = [model_of(Workload {})]
  low = ScaleRange { first: 8, last: 14 }
  high = ScaleRange { first: 900, last: 2000 }
  expect newton_step(models, low, price(models, 10))?.scale == 14
  expect newton_step(models, high, price(models, 1500))?.scale == 900
  expect descend_from(models, low, 10).scale == 14
  expect descend_from(models, high, 1500).scale == 900
  expect descend_from(models, ScaleRange { first: 7, last: 7 }, 7).scale == 7
}

test "the descent gets off the stretch that the kernel's floor holds level" {
  models = [model_of(Workload { zone: Zone { name: "a", size: 1_000_000, min: 8000 } })]
  expect newton_step(models, everything, price(models, 10)) is none
  expect neighbor_step(models, everything, price(models, 10))?.scale == 21
}

test "the nearest factor that changes a gap may be any zone's" {
  level = model_of(Workload { zone: Zone { name: "level", size: 1_000_000, min: 40_000 } }, 20)
  var models = List.filled(4, level)
  models[each(0..4)] = model_of(Workload { zone: Zone { name: "a", size: 1_000_000, min: 8000 } })
  expect neighbor_step(models, everything, price(models, 10))?.scale == 21
}

test "the start is kept when nothing is cheaper" {
  models = [model_of(Workload { mean_burst: 0.0, base_refaults: 0.0 })]
  expect descend_from(models, everything, 10) == Candidate { scale: 10, cost: 0.0 }
}

// Returns up to four zones with unrelated workloads, whose sizes are multiples of `unit`.
fn mixed_zones(seed: Int, unit: Int) -> List<ZoneModel> {
  var rng = random.new(seed), models = List<ZoneModel>()
  for _ in 0..rng.between(1, 4) {
    size = (1 << rng.between(8, 25)).round_up(unit)
    workload = Workload {
      zone: Zone { name: "a", size, min: size / rng.between(20, 2000) },
      mean_burst: F64(size) * 0.02 * rng.float().powi(2),
      base_refaults: 5000.0 * rng.float().powi(3),
      seed: rng.below(1000),
    }

    models.push(model_of(workload, intervals: 40))
  }

  models
}

test "the descent matches a search of every factor, over zones that disagree" {
  models = mixed_zones(each(0..40), unit: 10_000)
  expect descend_from(models, everything, 10).cost == lowest_cost(models, everything)
}

// A tiny zone's gap grows by a page every few factors, which puts shallow dips along the bottom.
test "where gaps are rounded, the descent ends in a dip within 0.1% of the lowest" {
  models = mixed_zones(each(0..40), unit: 1)
  found = descend_from(models, everything, 10)
  around = ScaleRange { first: max(found.scale - 1, 1), last: min(found.scale + 1, 3000) }
  expect found.cost == lowest_cost(models, around)
  expect found.cost <= 1.001 * lowest_cost(models, everything)
}

test "when the workload is run again, the factor that's found costs close to the least" {
  workload = Workload { mean_burst: each(300.0, 1500.0, 8000.0) }
  found = descend_from([model_of(workload, intervals: 5000)], everything, 10)
  cost = recorded_cost(workload.record(found.scale, 5000))
  for other in 10..1000 by 10 {
    expect cost <= 1.02 * recorded_cost(workload.record(other, 5000))
  }

  // New bursts may be larger than any that were traced, so the best factor for them can't be known.
  later = Workload { ..workload, seed: 2 }
  expect recorded_cost(later.record(found.scale, 5000)) < recorded_cost(later.record(10, 5000))
}

// The zone's floor holds its cost level up to some factor, and its bursts only just pass that
// floor. So the cost dips there, for a stretch that's short or long according to the refaults.
test "zones that cost nothing don't keep the descent from the cheapest factor" {
  reserve = each(5600, 10_600, 16_400, 25_000)
  busy = Workload {
    zone: Zone { name: "a", size: 1_000_000, min: reserve },
    mean_burst: F64(reserve) / 4.0 * 0.6,
    bursts: :even,
    base_refaults: each(1000.0, 4000.0, 16_000.0, 64_000.0),
  }

  var models = [3840, 500, 4_000_000].first_items(each(1, 3)).map(
    size => model_of(
      Workload { zone: Zone { name: "idle", size, min: 8 }, mean_burst: 0.0, base_refaults: 0.0 },
      intervals: 1,
    )
  )

  models.insert(each(0, 1), model_of(busy, intervals: 100))
  range = ScaleRange { first: 10, last: 200 }
  expect descend_from(models, range, 10).cost == lowest_cost(models, range)
}

test "the descent finds a measured gap that's cheaper than those around it" {
  cheap = each(101, 110, 777)
  model = fitted(with_refaults([(10, 1000), (cheap - 1, 1000), (cheap, 900), (cheap + 1, 1000)]))
  expect descend_from([model], everything, 10).scale == cheap
}

test "of the factors that give the narrowest gap, the lowest is found, whichever was measured" {
  model = fitted(with_refaults([(4, 900), (50, 1000)]))
  expect descend_from([model], everything, 50).scale == 1
}
