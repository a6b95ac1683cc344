// The options, their defaults, and those that are refused.
import server/scenarios { run_command, write_file }
import ../main { answered, expect_wrong_option, numbers_in, recommended_scale, with_tool }
import ../simulated_zone { Workload }
import ../zones { Scale }

test "the defaults are those in README.md" with scenarios {
  given = "--current 10 --min-scale 1 --max-scale 3000 --min-gap 0 --max-gap 0.1 "
    + "--refault-cost 100us --stall-cost 5ms"
  with_tool(() => {
    // Each factor adds 1,000 pages to this zone's gaps, so the range shows either bound on them.
    zone = "-z a=10000000:100"
    expect run_command("{zone} small") == run_command("{zone} {given} small")
    expect run_command("{zone} small").stdout.contains("factors from 1 to 1000.")

    // The default --max-gap is met first, and hides the default --max-scale.
    expect run_command("{zone} --max-gap 1 small").stdout.contains("factors from 1 to 3000.")

    // In this zone the lowest factors give no gap at all, which only a --min-gap of 0 allows.
    expect run_command("-z a=300:0 small").stdout.contains("factors from 1 to 1033.")
  })
}

test "the prices, the current factor and the default min all reach the report" with scenarios {
  with_tool(() => {
    output = run_command("-z a=262144 --current 77 --refault-cost 1ms --stall-cost 1s small").stdout
    expect output.contains("against 2100.000 ms now") and output.contains("from 77 to ")
    expect output.lines()[4].words().get(2) == "1024"
    expect output.ends_with("Where --zone gave no MIN, the kernel's default at boot is assumed.\n")
  })
}

test "the limits may leave just the current factor, which is priced at the given costs"
    with scenarios {
  options = "-z Normal=262144 --current 77 --min-gap 0.0076 --max-scale 77 "
    + "--refault-cost 1ms --stall-cost 1s"
  expected = """
    No change: keep vm.watermark_scale_factor at 77.
    The predicted cost is 2100.000 ms, and no cheaper factor was found.

    zone    samples   min   low  high  cost (ms)  cost now (ms)
    Normal        2  1024  3042  5060   2100.000       2100.000

    Watermarks are in pages. The limits allow factors from 77 to 77.
    77 is at the end of that range.
    The trace is from factor 77 alone, so how refaults grow with the gap is assumed.
    Where --zone gave no MIN, the kernel's default at boot is assumed.

    """

  with_tool(() => {
    expect run_command(options, input: "Normal 4000 900 60 0\nNormal 3100 2500 40 2\n")
      == answered(expected)
  })
}

test "the report says that a min was assumed, whichever zone lacks one" with scenarios {
  zones = each("-z a=9000 -z b=9000:9", "-z a=9000:9 -z b=9000:9 -z c=9000")
  with_tool(() => {
    expect run_command("{zones} small").stdout.contains("Where --zone gave no MIN")
  })
}

fn trace_text(workload: Workload, scale: Scale) -> Text {
  lines = workload.record(scale, 200).samples.map(sample => {
    "{workload.zone.name} {sample.free} {sample.burst} {sample.refaults} {sample.stalls}\n"
  })

  lines.join("")
}

// This checks the spec's rules on the printed numbers alone.
test "what's printed keeps to the options" with scenarios {
  current = each(1, 10, 400)
  (min_scale, max_scale) = each((1, 3000), (30, 40), (200, 3000))
  max_percent = each(2, 3, 30)
  with_tool(() => {
    write_file("trace", trace_text(Workload {}, current))
    outcome = run_command(
      "-z Normal=1000000:2000 -z DMA=3840:8 --current {current} --min-scale {min_scale} "
        + "--max-scale {max_scale} --min-gap 0.002 --max-gap {max_percent}e-2 trace"
    )

    expect outcome.exit_code == 0
    lines = outcome.stdout.lines()
    scale = F64(recommended_scale(lines))
    expect F64(min_scale) <= scale <= F64(max_scale)
    if lines[0].starts_with("Improvement") {
      expect numbers_in(lines[1])[0] < numbers_in(lines[1])[1]
    }

    for (line, size) in [(lines[4], 1e6), (lines[5], 3840.0)] {
      [_, least, low, high, ..] = numbers_in(line) else panic("a row has its watermarks")
      for gap in [low - least, high - low] {
        expect gap == (size * scale / 1e4).floor()
        expect 2.0 * size <= 1000.0 * gap <= 10.0 * F64(max_percent) * size
      }
    }
  })
}

table Mistake    | arguments: Str                         | complaint: Str {
  no_zone        | ""                                     | "at least one --zone is needed"
  with_snapshots | "--snapshots --zone 0/Normal=900:9"    | "--zone can't be used with --snapshots"
  no_snapshots   | "-z a=900 --print-trace"               | "--print-trace needs --snapshots"
  drift_alone    | "-z a=900 --max-drift 0.01"            | "--max-drift needs --snapshots"
  bad_drift      | "--snapshots --max-drift 1.5"          | "--max-drift"
  same_name      | "-z a=900 -z a=800"                    | "two zones have the same name"
  bad_zone       | "-z a=5:6"                             | "MIN at most PAGES"
  bad_current    | "-z a=900 --current 0"                 | "--current"
  bad_scale      | "-z a=900 --max-scale 3001"            | "--max-scale"
  bad_gap        | "-z a=900 --max-gap 1.5"               | "--max-gap"
  bad_price      | "-z a=900 --stall-cost=-1ms"           | "--stall-cost"
  crossed_scales | "-z a=900 --min-scale 9 --max-scale 8" | "--min-scale is above --max-scale"
  crossed_gaps   | "-z a=900 --min-gap 0.2"               | "--min-gap is above --max-gap"
}

test "a wrong option is refused" (mistake: Mistake) with scenarios {
  with_tool(() => expect_wrong_option(run_command("{mistake.arguments} small"), mistake.complaint))
}

test "--max-drift is refused without --snapshots, even if there are no zones" with scenarios {
  options = each("--zone Normal=1000000:4000 --max-drift 0.02", "--max-drift 0")
  with_tool(() => {
    outcome = run_command(options, input: "Normal 9500 8000 300 40\n")
    expect_wrong_option(outcome, "--max-drift needs --snapshots")
  })
}
