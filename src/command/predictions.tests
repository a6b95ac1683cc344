// Advice that rests on measured gaps, or on stalls that no factor can save.
import server/scenarios { run_command }
import ../main { answered, expect_advice, with_tool }

test "stalls with ample free pages aren't saved" with scenarios {
  trace = "Normal 100000 2000 100 0\nNormal 100000 3000 100 2\n".repeat(30)
  expected = """
    No change: keep vm.watermark_scale_factor at 10.
    The predicted cost is 900.000 ms, and no cheaper factor was found.

    zone    samples    min    low   high  cost (ms)  cost now (ms)
    Normal       60  16000  20000  24000    900.000        900.000

    Watermarks are in pages. The limits allow factors from 1 to 1000.
    The trace is from factor 10 alone, so how refaults grow with the gap is assumed.

    """

  expect_advice("", trace, expected)
}

test "a steep rise in refaults isn't called a saving" with scenarios {
  trace = "Normal 22000 9000 1000 20 10\n".repeat(30) + "Normal 28000 9000 10000 0 20\n".repeat(30)
  forced = """
    No saving: vm.watermark_scale_factor 10 breaks the limits, and 20 is the best found within them.
    The predicted cost is 60000.000 ms, against 12000.000 ms now.

    zone    samples    min    low   high  cost (ms)  cost now (ms)
    Normal       60  16000  24000  32000  60000.000      12000.000

    Watermarks are in pages. The limits allow factors from 20 to 20.
    20 is at the end of that range.

    """
  free = """
    No change: keep vm.watermark_scale_factor at 10.
    The predicted cost is 12000.000 ms, and no cheaper factor was found.

    zone    samples    min    low   high  cost (ms)  cost now (ms)
    Normal       60  16000  20000  24000  12000.000      12000.000

    Watermarks are in pages. The limits allow factors from 1 to 1000.

    """

  (options, expected) = each(("--min-scale 20 --max-scale 20", forced), ("", free))
  expect_advice(options, trace, expected)
}

test "stalls that a wider gap has cured aren't saved again" with scenarios {
  trace = "Normal 24000 100000 1000 500 10\nNormal 24000 300000 1000 1500 10\n".repeat(30)
    + "Normal 96000 100000 1000 0 100\nNormal 96000 300000 1000 0 100\n".repeat(30)
  expected = """
    No change: keep vm.watermark_scale_factor at 100.
    The predicted cost is 12000.000 ms, and no cheaper factor was found.

    zone    samples    min    low   high  cost (ms)  cost now (ms)
    Normal      120  16000  56000  96000  12000.000      12000.000

    Watermarks are in pages. The limits allow factors from 1 to 1000.

    """

  expect_advice("--current 100", trace, expected)
}

test "nobody is sent back to the watermarks that stalled" with scenarios {
  stalled = "Normal 22000 100000 10000 10 10\nNormal 22000 300000 10000 10 10\n"
  cured = "Normal 46000 100000 10000 0 50\nNormal 46000 300000 10000 0 50\n"
  expected = """
    No change: keep vm.watermark_scale_factor at 50.
    The predicted cost is 120000.000 ms, and no cheaper factor was found.

    zone    samples    min    low   high   cost (ms)  cost now (ms)
    Normal      120  16000  36000  56000  120000.000     120000.000

    Watermarks are in pages. The limits allow factors from 1 to 1000.

    """

  expect_advice("--current 50", (stalled + cured).repeat(30), expected)
}

// At factor 10, a burst of 12,000 is as near to 4,000 as to 20,000, and one of 13,000 isn't.
test "a sample has the stalls of the nearest bursts at a measured gap" with scenarios {
  trace = "Normal 22000 4000 1000 0 10\nNormal 22000 20000 1000 40 10\n".repeat(15)
    + "Normal 37000 4000 1100 0 50\nNormal 26000 12000 1100 1 50\n".repeat(20)
    + "Normal 26000 13000 1100 2 50\nNormal 30000 20000 1100 6 50\n".repeat(10)
  expected = """
    Improvement: change vm.watermark_scale_factor from 10 to 50.
    The predicted cost is 10850.000 ms, against 18000.000 ms now, which saves 39.7%.

    zone    samples    min    low   high  cost (ms)  cost now (ms)
    Normal       90  16000  36000  56000  10850.000      18000.000

    Watermarks are in pages. The limits allow factors from 50 to 50.
    50 is at the end of that range.

    """

  expect_advice("--min-scale 50 --max-scale 50", trace, expected)
}

const rising_refaults =
  "Normal 100000 2000 400 0 20\n".repeat(30) + "Normal 100000 2000 1600 0 40\n".repeat(30)

test "the square root of the refaults goes evenly from one measured gap to the next"
    with scenarios {
  expected = """
    Improvement: change vm.watermark_scale_factor from 30 to 20.
    The predicted cost is 2400.000 ms, against 5400.000 ms now, which saves 55.6%.

    zone    samples    min    low   high  cost (ms)  cost now (ms)
    Normal       60  16000  24000  32000   2400.000       5400.000

    Watermarks are in pages. The limits allow factors from 20 to 1000.
    20 is at the end of that range.

    """

  expect_advice("--current 30 --min-scale 20", rising_refaults, expected)
}

test "beyond the measured gaps, refaults that rose go on rising, and those that fell stay level"
    with scenarios {
  falling_refaults =
    "DMA32 30000 200 500 0 20\n".repeat(30) + "DMA32 30000 200 100 0 40\n".repeat(30)
  options =
    "-z DMA32=480000:1960 -z Normal=4000000:16000 --current 20 --min-scale 60 --max-scale 60"
  expected = """
    No saving: vm.watermark_scale_factor 20 breaks the limits, and 60 is the best found within them.
    The predicted cost is 17400.000 ms, against 5400.000 ms now.

    zone    samples    min    low   high  cost (ms)  cost now (ms)
    DMA32        60   1960   4840   7720    600.000       3000.000
    Normal       60  16000  40000  64000  16800.000       2400.000

    Watermarks are in pages. The limits allow factors from 60 to 60.
    60 is at the end of that range.
    Zone DMA32 was traced at factors 20 to 40, so its cost at 60 is extrapolated.
    Zone Normal was traced at factors 20 to 40, so its cost at 60 is extrapolated.

    """

  with_tool(() => {
    expect run_command(options, input: falling_refaults + rising_refaults) == answered(expected)
  })
}

const steady_load = "Normal 22000 2000 400 0\nNormal 22000 12000 400 20\n"
const stray_sample = "Normal 22000 2000 2000 0 30\n"

test "a stray sample at another factor is priced like the rest, and isn't a second gap"
    with scenarios {
  expected = """
    No change: keep vm.watermark_scale_factor at 10.
    The predicted cost is 5440.000 ms, and no cheaper factor was found.

    zone    samples    min    low   high  cost (ms)  cost now (ms)
    Normal       61  16000  20000  24000   5440.000       5440.000

    Watermarks are in pages. The limits allow factors from 1 to 10.
    10 is at the end of that range.
    Zone Normal was traced at one gap alone, so how its refaults grow is assumed.

    """

  expect_advice("--max-scale 10", steady_load.repeat(30) + stray_sample, expected)
}

test "a stray sample doesn't move an hour's advice, or take its warning away" with scenarios {
  trace = steady_load.repeat(1800) + each("", stray_sample, "Normal 16000 2000 0 90000 1000\n")
  with_tool(() => {
    output = run_command("-z Normal=4000000:16000", input: trace).stdout
    expect output.starts_with("Improvement: change vm.watermark_scale_factor from 10 to 24.")
    expect output.ends_with(" is assumed.\n")
  })
}
