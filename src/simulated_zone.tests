// A simulated zone, which gives the tests traces, and the true cost of a factor that wasn't traced.
// It shares no formula with the model.
import random
import ./model { Prices }
import ./trace { Sample, ZoneTrace }
import ./zones { Scale, Zone }

pub const prices = Prices { refault: 100us, stall: 5ms }

// Even bursts are anything up to twice the mean. Otherwise a few are many times the mean.
pub type Bursts = long_tailed | even

pub data Workload {
  zone: Zone = Zone { name: "Normal", size: 1_000_000, min: 2000 },
  mean_burst: F64 = 1500.0,
  bursts: Bursts = :long_tailed,
  base_refaults: F64 = 400.0,
  refault_growth: F64 = 1.0,  // the percent more refaults for each percent of the zone that's free
  seed: Int = 1,
}

// The same seed gives the same bursts under every factor.
pub fn Workload.record(self, scale: Scale, intervals: Int) -> ZoneTrace {
  marks = @zone.watermarks(scale)
  var rng = random.new(@seed), samples = List<Sample>()
  var free = (marks.low + marks.high) / 2, is_kswapd_awake = false
  for _ in 0..intervals {
    multiple = match @bursts {
      :long_tailed => -(1.0 - rng.float()).ln()
      :even => 2.0 * rng.float()
    }

    burst = (@mean_burst * multiple).to_int() else panic("a burst is finite")
    pressure = (@refault_growth * F64(free) / F64(@zone.size)).exp()
    refaults = (@base_refaults * pressure * (0.5 + rng.float())).to_int() else panic("so is this")
    stalls = max(burst - (free - marks.min), 0).ceil_div(32)
    samples.push(Sample { free, burst, refaults, stalls, scale })

    // kswapd wakes below low, frees pages three times as fast as they go, and sleeps at high.
    free = max(free - burst, marks.min)
    if free < marks.low { is_kswapd_awake = true }
    if is_kswapd_awake {
      free = min(free + (3.0 * @mean_burst).to_int_clamped(), marks.high)
    }

    if free == marks.high { is_kswapd_awake = false }
  }

  ZoneTrace { zone: @zone, samples }
}

// In microseconds.
pub fn recorded_cost(zone_trace: ZoneTrace) -> F64 {
  zone_trace.samples.sum(sample => 100.0 * F64(sample.refaults) + 5000.0 * F64(sample.stalls))
}
