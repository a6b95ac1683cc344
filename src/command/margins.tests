// The margin that each zone keeps for its bursts.
import random
import server/scenarios { CommandResult, run_command }
import ../main { expect_advice, file_text, lucky_trace, recommended_scale, with_tool }
import ../report_account

test "a zone isn't told to narrow its gap below a burst that it holds now" with scenarios {
  expected = """
    Improvement: change vm.watermark_scale_factor from 400 to 225.
    The predicted cost is 14630.021 ms, against 15000.000 ms now, which saves 2.5%.

    zone    samples    min     low    high  cost (ms)  cost now (ms)
    Normal        3  16000  106000  196000  14630.021      15000.000

    Watermarks are in pages. The limits allow factors from 1 to 1000.
    Zone Normal keeps a margin of 90000 pages, so no lower factor was tried.
    The trace is from factor 400 alone, so how refaults grow with the gap is assumed.

    """

  expect_advice("--current 400", lucky_trace, expected)
}

test "a burst that's larger than the gap keeps the gap from narrowing, but doesn't widen it"
    with scenarios {
  trace = "Normal 95000 2000 500000 0\nNormal 96000 41000 500000 0\nNormal 60000 2000 500000 0\n"
  expected = """
    No change: keep vm.watermark_scale_factor at 100.
    The predicted cost is 150000.000 ms, and no cheaper factor was found.

    zone    samples    min    low   high   cost (ms)  cost now (ms)
    Normal        3  16000  56000  96000  150000.000     150000.000

    Watermarks are in pages. The limits allow factors from 1 to 1000.
    Zone Normal keeps a margin of 40000 pages, so no lower factor was tried.
    The trace is from factor 100 alone, so how refaults grow with the gap is assumed.

    """

  expect_advice("--current 100", trace, expected)
}

test "recording under a lower factor lowers the margin" with scenarios {
  trace = lucky_trace + "Normal 170000 2000 20000 0 200\nNormal 100000 3000 20000 0 200\n"
  expected = """
    Improvement: change vm.watermark_scale_factor from 400 to 200.
    The predicted cost is 18097.516 ms, against 19601.656 ms now, which saves 7.7%.

    zone    samples    min    low    high  cost (ms)  cost now (ms)
    Normal        5  16000  96000  176000  18097.516      19601.656

    Watermarks are in pages. The limits allow factors from 1 to 1000.
    Zone Normal keeps a margin of 80000 pages, so no lower factor was tried.

    """

  expect_advice("--current 400", trace, expected)
}

test "the report says when the limits don't allow a margin" with scenarios {
  expected = """
    Improvement: change vm.watermark_scale_factor from 400 to 200.
    The predicted cost is 14593.650 ms, against 15000.000 ms now, which saves 2.7%.

    zone    samples    min    low    high  cost (ms)  cost now (ms)
    Normal        3  16000  96000  176000  14593.650      15000.000

    Watermarks are in pages. The limits allow factors from 1 to 200.
    200 is at the end of that range.
    Zone Normal needs a margin of 90000 pages, and the limits don't allow it.
    The trace is from factor 400 alone, so how refaults grow with the gap is assumed.

    """

  expect_advice("--current 400 --max-scale 200", lucky_trace, expected)
}

test "the report names only the zone whose margin stopped the descent" with scenarios {
  trace = lucky_trace + "DMA32 40000 14410 600 0\nDMA32 22000 300 600 0\n"
  expected = """
    Improvement: change vm.watermark_scale_factor from 400 to 301.
    The predicted cost is 14907.981 ms, against 15120.000 ms now, which saves 1.4%.

    zone    samples    min     low    high  cost (ms)  cost now (ms)
    DMA           0     15     130     245    unknown        unknown
    DMA32         2   1960   16408   30856    120.966        120.000
    Normal        3  16000  136400  256800  14787.015      15000.000

    Watermarks are in pages. The limits allow factors from 1 to 1000.
    Zone DMA32 keeps a margin of 14410 pages, so no lower factor was tried.
    The trace is from factor 400 alone, so how refaults grow with the gap is assumed.

    """

  with_tool(() => {
    options = "-z DMA=3840:15 -z DMA32=480000:1960 -z Normal=4000000:16000 --current 400"
    expect run_command(options, input: trace) == CommandResult { stdout: expected }
  })
}

test "on any quiet machine, each zone keeps its margin, or the report says that it can't"
    with scenarios {
  set_time_limit(120s)
  var rng = random.new(each(0..150))
  machine = report_account.quiet_machine(edit rng)
  trace = file_text(machine.zones.flat_map(zone => zone.lines()))
  with_tool(() => {
    outcome = run_command(machine.arguments(), input: trace)
    is_refused = machine.allowed_scales().is_empty() or trace == ""
    expect outcome.exit_code == if is_refused { 2 } else { 0 }
    if is_refused { return }

    lines = outcome.stdout.lines()
    scale = recommended_scale(lines)
    expect machine.considered_scales().has(scale)

    // The remarks on margins follow the range, and all that comes after them is about the trace.
    remarks = machine.range_remarks(scale)
    after_range = lines[6 + machine.zones.size..]
    expect after_range.first_items(remarks.size).join("\n") == remarks.join("\n")
    expect after_range[remarks.size..].all(line => line.contains(" trace"))
  })
}
