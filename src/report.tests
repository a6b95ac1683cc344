import random
import ./descent { Candidate }
import ./input_lines { SavedLine }
import ./limits { ScaleRange }
import ./simulated_zone { Workload, prices }
import ./trace { Sample }

const open = Limits { min_scale: 1, max_scale: 3000, min_gap: 0, max_gap: 1 }
const dma = Zone { name: "DMA", size: 3840, min: 8 }

fn advice_for(
  best: Candidate,
  current: Candidate = Candidate { scale: 10, cost: 8000.0 },
) -> Advice {
  Advice { models: [], allowed: ScaleRange { first: 5, last: 500 }, current, best }
}

fn recorded_at(scales: [Scale]) -> List<ZoneTrace> {
  samples = scales.map(scale => Sample { free: 0, burst: 0, refaults: 0, stalls: 0, scale })
  [ZoneTrace { zone: dma, samples }]
}

test "the headline sets the two costs side by side" {
  expect headline(advice_for(Candidate { scale: 50, cost: 2000.0 })) == """
    Improvement: change vm.watermark_scale_factor from 10 to 50.
    The predicted cost is 2.000 ms, against 8.000 ms now, which saves 75.0%.
    """
  expect headline(advice_for(Candidate { scale: 10, cost: 8000.0 })) == """
    No change: keep vm.watermark_scale_factor at 10.
    The predicted cost is 8.000 ms, and no cheaper factor was found.
    """
  expect headline(advice_for(Candidate { scale: 50, cost: 8001.0 })) == """
    No saving: vm.watermark_scale_factor 10 breaks the limits, and 50 is the best found within them.
    The predicted cost is 8.001 ms, against 8.000 ms now.
    """
  expect saving(advice_for(Candidate { scale: 50, cost: 7999.0 })) == "under 0.1%"
  expect saving(advice_for(Candidate { scale: 50, cost: 7991.0 })) == "0.1%"
}

test "the table has every zone, and its costs add up to the headline's" {
  zone_traces = [Workload {}.record(10, 300), ZoneTrace { zone: dma }]
  given = advice.advise(zone_traces, Limits { ..open, max_scale: 50 }, prices, 10)
  rows = zone_table(given, zone_traces).lines().map(line => line.words().list().join(" "))
  expect rows == [
    "zone samples min low high cost (ms) cost now (ms)",
    "Normal 300 2000 7000 12000 {milliseconds(given.best.cost)} {milliseconds(given.current.cost)}",
    "DMA 0 8 27 46 unknown unknown",
  ]
}

test "the cautions say where the advice goes beyond the trace, or meets a limit" {
  limits = "Watermarks are in pages. The limits allow factors from 5 to 500.\n"
  middle = advice_for(Candidate { scale: 50, cost: 0.0 })
  expect cautions(middle, recorded_at([50, 10])) == limits
  expect cautions(middle, recorded_at([10, 10]))
    == limits + "The trace is from factor 10 alone, so how refaults grow with the gap is assumed.\n"
  expect cautions(middle, recorded_at([49, 10]))
    == limits + "Zone DMA was traced at factors 10 to 49, so its cost at 50 is extrapolated.\n"

  expect cautions(middle, recorded_at([10]) + recorded_at([]) + recorded_at([20, 49]))
    == limits
      + "Zone DMA was traced at one gap alone, so how its refaults grow is assumed.\n"
      + "Zone DMA was traced at factors 20 to 49, so its cost at 50 is extrapolated.\n"
      + "Zone DMA was traced at factors 20 to 49, so its cost at 10 is extrapolated.\n"

  end = each(5, 500)
  expect cautions(advice_for(Candidate { scale: end, cost: 0.0 }), recorded_at([1, 900]))
    == limits + "{end} is at the end of that range.\n"
}

test "each zone gets at most one line on its margin, between the range and the trace's cautions" {
  // At factors 499, 500 and 900, the gaps are 49,900, 50,000 and 90,000 pages.
  zone_traces = [("a", 50_000), ("b", 49_900), ("c", 95_000), ("d", 49_901), ("e", 50_001)].map(
    ((name, burst)) => ZoneTrace {
      zone: Zone { name, size: 1_000_000, min: 0 },
      samples: [Sample { free: 0, burst, refaults: 0, stalls: 0, scale: 900 }],
    }
  )

  advice = advice_for(Candidate { scale: 500, cost: 0.0 }, Candidate { scale: 900, cost: 0.0 })
  expect cautions(advice, zone_traces + recorded_at([])) == """
    Watermarks are in pages. The limits allow factors from 5 to 500.
    500 is at the end of that range.
    Zone a keeps a margin of 50000 pages, so no lower factor was tried.
    Zone c needs a margin of 90000 pages, and the limits don't allow it.
    Zone d keeps a margin of 49901 pages, so no lower factor was tried.
    Zone e needs a margin of 50001 pages, and the limits don't allow it.
    The trace is from factor 900 alone, so how refaults grow with the gap is assumed.

    """

  // If the limits rule out the next factor down, no margin is what stopped the descent.
  only_one = Advice { ..advice, allowed: ScaleRange { first: 500, last: 500 } }
  expect not cautions(only_one, zone_traces).contains("keeps")
  expect cautions(only_one, zone_traces).count("needs") == 2
}

test "the cautions name just the zones and costs that the trace doesn't cover" (seed: u64) {
  var rng = random.new(seed)
  factors: List<Scale> = [6, 10, 20, 50, 400]
  (best, current) = (factors[rng.below(5)], factors[rng.below(5)])

  // The floor holds a zone's gap level up to a factor of 0, 10, 20 or 50.
  zone_traces = List.filled_by(rng.between(1, 4), at => ZoneTrace {
    zone: Zone { name: "z{at}", size: 1_000_000, min: [0, 4000, 8000, 20_000][rng.below(4)] },
    samples: List.filled_by(rng.below(4), _ => factors[rng.below(5)]).flat_map(scale => {
      recorded_at(List.filled([1, 1, 15, 29, 30][rng.below(5)], scale))[0].samples
    }),
  })

  // The last zone makes it a trace from several factors, and needs no caution itself.
  advice = advice_for(Candidate { scale: best, cost: 0.0 }, Candidate { scale: current, cost: 0.0 })
  text = cautions(advice, zone_traces + recorded_at([1, 900]))
  expect not text.contains("DMA")
  for zone_trace in zone_traces {
    zone = zone_trace.zone
    remarks = text.lines().filter(line => line.contains(" {zone.name} "))
    all_gaps = zone_trace.samples.map(sample => max(zone.min / 4, 100 * sample.scale))
    measured = all_gaps.filter(gap => all_gaps.count(each => each == gap) >= 30)
    gaps = Set.of(if measured.is_empty() { all_gaps } else { measured })
    expect remarks.count(line => line.ends_with("is assumed."))
      == if gaps.size == 1 { 1 } else { 0 }
    for scale in factors {
      gap = max(zone.min / 4, 100 * scale)
      is_covered = gaps.any(each => each <= gap) and gaps.any(each => each >= gap)
      is_guess = gaps.size > 1 and (scale == best or scale == current) and not is_covered
      expect remarks.count(line => line.ends_with(" at {scale} is extrapolated."))
        == if is_guess { 1 } else { 0 }
    }
  }
}

test "where a gap is measured, the cautions leave out the factors of those that aren't" {
  scales =
    List.filled(30, Scale(20)) + List.filled(30, Scale(40)) + List.filled(29, Scale(10)) + [90]
  expect cautions(advice_for(Candidate { scale: 30, cost: 0.0 }), recorded_at(scales)).ends_with(
    "500.\nZone DMA was traced at factors 20 to 40, so its cost at 10 is extrapolated.\n"
  )
}

test "an unread line can't control the terminal" {
  line = SavedLine { file: "a\nb", number: 7, text: "x\t\u{1b}[2J" }
  expect unread_lines([line.unread(:bad_sample(:unknown_zone))])
    == "1 trace line could not be read:\na\u{fffd}b:7: no --zone has this name: x \u{fffd}[2J\n"
}

test "a refusal names the zones that the limits don't suit" {
  limits = Limits { ..open, min_gap: 0.002, max_gap: 0.05 }
  expect refusal(:no_allowed_scale, limits, [dma, Zone { name: "full", size: 100, min: 90 }])
    .ends_with("its bounds (DMA allows 21 to 502, full allows none)")
  expect refusal(:no_allowed_scale, limits, List.filled(20, dma)).count("DMA allows") == 20
}

test "zones that differ only in their names each show their own costs" {
  zone_traces = [("a", 1), ("b", 0), ("c", 3)].map(((name, refaults)) => ZoneTrace {
    zone: Zone { ..dma, name },
    samples: List.filled(refaults, Sample {
      free: 100,
      burst: 0,
      refaults: 1,
      stalls: 0,
      scale: 10,
    }),
  })

  given = advice.advise(zone_traces, Limits { ..open, min_scale: 10, max_scale: 10 }, prices, 10)
  rows = zone_table(given, zone_traces).lines().map(line => line.words().list().join(" "))
  expect rows[1..]
    == ["a 1 8 11 14 0.100 0.100", "b 0 8 11 14 unknown unknown", "c 3 8 11 14 0.300 0.300"]
}
