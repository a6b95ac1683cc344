// These tests run the real main on a simulated machine.
import random
import server/scenarios { CommandResult, run_command, write_file }
import ./kernel_text { KernelZone, Node, empty_zone, one_zone }
import ./report_account { Machine, MachineZone }
import ./simulated_zone { Workload }
import ./snapshot_account { Account, RecordingFile }

// 100 refaults at 0.1 ms and 2 stalls at 5 ms cost 20 ms.
const small_trace = "a 300 50 60 0\na 220 180 40 2\n"

// At factor 400, the large burst came just after kswapd had run, and so didn't stall.
const lucky_trace =
  "Normal 330000 2000 50000 0\nNormal 335000 90000 50000 0\nNormal 180000 2000 50000 0\n"

const readme: Str = embed "../README.md"
const example_trace: Str = embed "../examples/trace.txt"

fn with_tool(scene: fn()) {
  scenarios.run(main, autostart: false, files: [("small", small_trace)], scene)
}

fn trace_text(workload: Workload, scale: Scale) -> Text {
  lines = workload.record(scale, 200).samples.map(sample => {
    "{workload.zone.name} {sample.free} {sample.burst} {sample.refaults} {sample.stalls}\n"
  })

  lines.join("")
}

fn file_text(lines: [Text], ending: Str = "\n") -> Text {
  lines.map(line => line + ending).join("")
}

// Returns the list of unread lines that has these entries, which is nothing if there are none.
fn listing(unread: [Text]) -> Text {
  if unread.is_empty() { return "" }
  "{unread.size.with_noun("trace line", "trace lines")} could not be read:\n{file_text(unread)}"
}

fn as_comments(text: Str) -> Text { file_text(text.lines().map(line => "# {line}")) }

fn answered(report: Str, unread: [Text] = []) -> CommandResult {
  if unread.is_empty() { return CommandResult { stdout: report } }
  CommandResult { exit_code: 1, stdout: "{report}\n{listing(unread)}" }
}

fn refused(message: Str, stdout: Str = "") -> CommandResult {
  CommandResult { exit_code: 2, stdout, stderr: "wmtune: {message}\n" }
}

fn no_samples(stdout: Str = "") -> CommandResult {
  refused("the trace has no samples to fit", stdout)
}

// Runs the tool on one zone, whose gap is 400 pages for each factor, but at least 4,000.
fn expect_advice(options: Str, trace: Str, report: Str, unread: [Text] = []) {
  with_tool(() => {
    expect run_command("-z Normal=4000000:16000 {options}", input: trace)
      == answered(report, unread)
  })
}

// Runs --print-trace on these snapshots, in a file that's named rec.
fn expect_printed(options: Str, recording: [Text], trace: [Text], unread: [Text] = []) {
  with_tool(() => {
    write_file("rec", recording.join(""))
    expect run_command("--snapshots --print-trace {options} rec") == CommandResult {
      exit_code: if unread.is_empty() { 0 } else { 1 },
      stdout: file_text(trace) + as_comments(listing(unread)),
    }
  })
}

fn expect_wrong_option(outcome: CommandResult, complaint: Str) {
  expect outcome.exit_code == 2 and outcome.stdout == "" and outcome.stderr.contains(complaint)
}

fn numbers_in(line: Str) -> List<F64> {
  line.words().filter_map(word => word.trim_suffix(".").to_float())
}

fn recommended_scale(report: [Str]) -> Int {
  numbers_in(report[0]).last()?.to_int() else panic("the headline names a factor")
}

test "the whole report, for a factor that can't move" with scenarios {
  expected = """
    No change: keep vm.watermark_scale_factor at 10.
    The predicted cost is 20.000 ms, and no cheaper factor was found.

    zone  samples  min  low  high  cost (ms)  cost now (ms)
    a           2  100  200   300     20.000         20.000
    b           0   40   50    60    unknown        unknown

    Watermarks are in pages. The limits allow factors from 10 to 10.
    10 is at the end of that range.
    The trace is from factor 10 alone, so how refaults grow with the gap is assumed.

    """

  with_tool(() => {
    options = "-z a=100000:100 -z b=4000:40 --min-scale 10 --max-scale 10"
    expect run_command("{options} small") == CommandResult { stdout: expected }
    expect run_command(options, input: small_trace) == CommandResult { stdout: expected }
    expect run_command("{options} -", input: small_trace) == CommandResult { stdout: expected }
  })
}

test "the example in README.md prints what it says there" with scenarios {
  arguments =
    "--zone DMA32=480000:1960 --zone Normal=3600000:14700 --max-gap 0.02 examples/trace.txt"
  scenarios.run(main, autostart: false, files: [("examples/trace.txt", example_trace)], () => {
    outcome = run_command(arguments)
    expect outcome.exit_code == 1 and outcome.stderr == ""
    shown =
      outcome.stdout.lines().map(line => if line == "" { "" } else { "    {line}" }).join("\n")
    expect readme.contains("out/wmtune {arguments}\n\nThat prints:\n\n{shown}\n\n")
  })
}

test "the defaults are those in README.md" with scenarios {
  given = "--current 10 --min-scale 1 --max-scale 3000 --min-gap 0 --max-gap 0.1 "
    + "--refault-cost 100us --stall-cost 5ms"
  with_tool(() => {
    // Each factor adds 1,000 pages to this zone's gaps, so the range shows either bound on them.
    zone = "-z a=10000000:100"
    expect run_command("{zone} small") == run_command("{zone} {given} small")
    expect run_command("{zone} small").stdout.contains("factors from 1 to 1000.")

    // The default --max-gap is met first, and hides the default --max-scale.
    expect run_command("{zone} --max-gap 1 small").stdout.contains("factors from 1 to 3000.")

    // In this zone the lowest factors give no gap at all, which only a --min-gap of 0 allows.
    expect run_command("-z a=300:0 small").stdout.contains("factors from 1 to 1033.")
  })
}

test "the prices, the current factor and the default min all reach the report" with scenarios {
  with_tool(() => {
    output = run_command("-z a=262144 --current 77 --refault-cost 1ms --stall-cost 1s small").stdout
    expect output.contains("against 2100.000 ms now") and output.contains("from 77 to ")
    expect output.lines()[4].words().get(2) == "1024"
    expect output.ends_with("Where --zone gave no MIN, the kernel's default at boot is assumed.\n")
  })
}

test "the report says that a min was assumed, whichever zone lacks one" with scenarios {
  zones = each("-z a=9000 -z b=9000:9", "-z a=9000:9 -z b=9000:9 -z c=9000")
  with_tool(() => {
    expect run_command("{zones} small").stdout.contains("Where --zone gave no MIN")
  })
}

// In the first, a quarter of min is above either factor's share, so both give the same gap.
table Guess    | trace: Str                          | word: Str {
  same_gap     | "a 9000 0 5 0 10\na 9000 0 5 0 20"  | "assumed"
  one_zone     | "a 9000 0 5 0 10\na 9000 0 5 0 900\nb 9000 0 5 0 10" | "assumed"
  untraced_now | "a 9000 0 5 0 50\na 9000 0 5 0 900" | "extrapolated"
}

test "a trace from several factors still says what it can't show" (guess: Guess) with scenarios {
  with_tool(() => {
    options = "-z a=1000000:8000 -z b=1000000:8000 --min-scale 60 --max-scale 60"
    expect run_command(options, input: "{guess.trace}\n").stdout.contains(guess.word)
  })
}

test "an idle DMA zone doesn't hide another zone's saving" with scenarios {
  trace = "a 13250 2800 40000 5\na 14000 1000 40000 0\na 15000 2000 40000 0\na 13400 2000 40000 0\n"
  with_tool(() => {
    idle = each("", "DMA 3800 0 0 0\n")
    output = run_command("-z a=1000000:10600 -z DMA=3840:8", input: trace + idle).stdout
    expect output.starts_with("Improvement: change vm.watermark_scale_factor from 10 to 31.")
  })
}

test "a zone isn't told to narrow its gap below a burst that it holds now" with scenarios {
  expected = """
    Improvement: change vm.watermark_scale_factor from 400 to 225.
    The predicted cost is 14630.021 ms, against 15000.000 ms now, which saves 2.5%.

    zone    samples    min     low    high  cost (ms)  cost now (ms)
    Normal        3  16000  106000  196000  14630.021      15000.000

    Watermarks are in pages. The limits allow factors from 1 to 1000.
    Zone Normal keeps a margin of 90000 pages, so no lower factor was tried.
    The trace is from factor 400 alone, so how refaults grow with the gap is assumed.

    """

  expect_advice("--current 400", lucky_trace, expected)
}

test "a burst that's larger than the gap keeps the gap from narrowing, but doesn't widen it"
    with scenarios {
  trace = "Normal 95000 2000 500000 0\nNormal 96000 41000 500000 0\nNormal 60000 2000 500000 0\n"
  expected = """
    No change: keep vm.watermark_scale_factor at 100.
    The predicted cost is 150000.000 ms, and no cheaper factor was found.

    zone    samples    min    low   high   cost (ms)  cost now (ms)
    Normal        3  16000  56000  96000  150000.000     150000.000

    Watermarks are in pages. The limits allow factors from 1 to 1000.
    Zone Normal keeps a margin of 40000 pages, so no lower factor was tried.
    The trace is from factor 100 alone, so how refaults grow with the gap is assumed.

    """

  expect_advice("--current 100", trace, expected)
}

test "recording under a lower factor lowers the margin" with scenarios {
  trace = lucky_trace + "Normal 170000 2000 20000 0 200\nNormal 100000 3000 20000 0 200\n"
  expected = """
    Improvement: change vm.watermark_scale_factor from 400 to 200.
    The predicted cost is 18097.516 ms, against 19601.656 ms now, which saves 7.7%.

    zone    samples    min    low    high  cost (ms)  cost now (ms)
    Normal        5  16000  96000  176000  18097.516      19601.656

    Watermarks are in pages. The limits allow factors from 1 to 1000.
    Zone Normal keeps a margin of 80000 pages, so no lower factor was tried.

    """

  expect_advice("--current 400", trace, expected)
}

test "the report says when the limits don't allow a margin" with scenarios {
  expected = """
    Improvement: change vm.watermark_scale_factor from 400 to 200.
    The predicted cost is 14593.650 ms, against 15000.000 ms now, which saves 2.7%.

    zone    samples    min    low    high  cost (ms)  cost now (ms)
    Normal        3  16000  96000  176000  14593.650      15000.000

    Watermarks are in pages. The limits allow factors from 1 to 200.
    200 is at the end of that range.
    Zone Normal needs a margin of 90000 pages, and the limits don't allow it.
    The trace is from factor 400 alone, so how refaults grow with the gap is assumed.

    """

  expect_advice("--current 400 --max-scale 200", lucky_trace, expected)
}

test "the report names only the zone whose margin stopped the descent" with scenarios {
  trace = lucky_trace + "DMA32 40000 14410 600 0\nDMA32 22000 300 600 0\n"
  expected = """
    Improvement: change vm.watermark_scale_factor from 400 to 301.
    The predicted cost is 14907.981 ms, against 15120.000 ms now, which saves 1.4%.

    zone    samples    min     low    high  cost (ms)  cost now (ms)
    DMA           0     15     130     245    unknown        unknown
    DMA32         2   1960   16408   30856    120.966        120.000
    Normal        3  16000  136400  256800  14787.015      15000.000

    Watermarks are in pages. The limits allow factors from 1 to 1000.
    Zone DMA32 keeps a margin of 14410 pages, so no lower factor was tried.
    The trace is from factor 400 alone, so how refaults grow with the gap is assumed.

    """

  with_tool(() => {
    options = "-z DMA=3840:15 -z DMA32=480000:1960 -z Normal=4000000:16000 --current 400"
    expect run_command(options, input: trace) == CommandResult { stdout: expected }
  })
}

test "unread lines are listed by file and line, and don't change the advice" with scenarios {
  with_tool(() => {
    write_file("damaged", "# from the second run\r\n\r\nb 1 2 3 4\r\na 1 2")
    clean = run_command("-z a=100000:100 small").stdout
    unread: List<Text> = [
      "damaged:3: no --zone has this name: b 1 2 3 4",
      "damaged:4: expected ZONE FREE BURST REFAULTS STALLS [SCALE]: a 1 2",
    ]

    expect run_command("-z a=100000:100 small damaged") == answered(clean, unread)
  })
}

test "a file whose lines end in CR alone isn't passed over as one comment" with scenarios {
  with_tool(() => {
    write_file("old", "# ZONE FREE BURST REFAULTS STALLS\ra 100 9000 60 900\ra 100 8000 40 700\r")
    outcome = run_command("-z a=100000:100 small old")
    expect outcome.exit_code == 1 and outcome.stdout.contains("a 100 9000 60 900")
  })
}

test "a line that was cut off inside its SCALE isn't a sample from another factor" with scenarios {
  trace = """
    Normal 170000 2000 500 0 200
    Normal 150000 3000 500 0 200
    Normal 120000 6000 500 0 200
    Normal 140000 2500 500 0 2
    """
  expected = """
    Improvement: change vm.watermark_scale_factor from 200 to 30.
    The predicted cost is 146.394 ms, against 150.000 ms now, which saves 2.4%.

    zone    samples    min    low   high  cost (ms)  cost now (ms)
    Normal        3  16000  28000  40000    146.394        150.000

    Watermarks are in pages. The limits allow factors from 1 to 1000.
    The trace is from factor 200 alone, so how refaults grow with the gap is assumed.

    """

  unread = "-:4: the line has no ending, so it may be cut short: Normal 140000 2500 500 0 2"
  expect_advice("--current 200", trace, expected, [unread])
}

test "each file's last line is judged by itself" with scenarios {
  expected = """
    Improvement: change vm.watermark_scale_factor from 400 to 225.
    The predicted cost is 14630.021 ms, against 15000.000 ms now, which saves 2.5%.

    zone    samples    min     low    high  cost (ms)  cost now (ms)
    Normal        3  16000  106000  196000  14630.021      15000.000

    Watermarks are in pages. The limits allow factors from 1 to 1000.
    Zone Normal keeps a margin of 90000 pages, so no lower factor was tried.
    The trace is from factor 400 alone, so how refaults grow with the gap is assumed.

    2 trace lines could not be read:
    a.txt:4: the line has no ending, so it may be cut short: Normal 200000 150000 50000 1
    c.txt:1: expected ZONE FREE BURST REFAULTS STALLS [SCALE]: Normal 2000

    """

  with_tool(() => {
    write_file("a.txt", lucky_trace + "Normal 200000 150000 50000 1")
    write_file("b.txt", "# stopped")
    write_file("c.txt", "Normal 2000")
    expect run_command("-z Normal=4000000:16000 --current 400 a.txt b.txt c.txt")
      == CommandResult { exit_code: 1, stdout: expected }
  })
}

test "there's no advice if the only sample has no ending, however long its line is" with scenarios {
  line = " ".repeat(each(0, 200_000)) + "Normal 22000 9000 500 12"
  with_tool(() => {
    expect run_command("-z Normal=4000000:16000 --current 10", input: line)
      == no_samples(listing(["-:1: the line has no ending, so it may be cut short: {line}"]))
  })
}

table Ending | text: Str {
  lf         | "\n"
  cr_lf      | "\r\n"
  cr         | "\r"
  lf_cr      | "\n\r"
}

type Content = sample | comment | indented_comment | blank

test "however its lines end, each sample is counted or shown" (lines: List<(Content, Ending)>)
    with scenarios {
  var trace = "", samples = List<Text>()
  for at, (content, ending) in lines.first_items(20) {
    sample = "a 300 50 {100 + at} 0"
    if content is :sample { samples.push(sample) }
    trace += match content {
      :sample => sample
      :comment => "# a note"
      :indented_comment => " \t#"
      :blank => ""
    }

    trace += ending.text
  }

  with_tool(() => {
    output = run_command("-z a=100000:100 small -", input: trace).stdout
    used = samples.count(sample => not output.contains(sample))
    expect output.lines()[4].words().get(1) == "{2 + used}"
  })
}

test "wherever a trace is cut off, only its whole lines are used, and the rest isn't lost"
    with scenarios {
  set_time_limit(120s)
  lines = ["a 310 55 61 12", "# a 1 2 3 4", "", " a\t250 170 44 10 200 "]
  whole = lines.join(each("\n", "\r\n")) + "\r\n"
  trace = whole.first_bytes(each(0..=whole.size))
  rest = trace.cut_last('\n').1 else trace
  ended = trace.trim_suffix(rest)
  number = ended.count("\n") + 1

  // The next file mustn't be taken to finish the line.
  (operands, name) = each(("small -", "-"), ("cut small", "cut"))
  with_tool(() => {
    write_file("cut", ended)
    clean = run_command("-z a=100000:100 {operands}", input: ended)
    write_file("cut", trace)
    outcome = run_command("-z a=100000:100 {operands}", input: trace)
    if rest.is_blank() or rest.starts_with("#") {
      expect outcome == clean
      return
    }

    reason = if rest.words().count() >= 5 {
      "the line has no ending, so it may be cut short"
    } else {
      "expected ZONE FREE BURST REFAULTS STALLS [SCALE]"
    }

    shown = rest.replace("\t", " ").replace("\r", "\u{fffd}")
    expect outcome == answered(clean.stdout, ["{name}:{number}: {reason}: {shown}"])
  })
}

test "a byte-order mark is passed over at the start of each file, and nowhere else" with scenarios {
  with_tool(() => {
    write_file("marked", "\u{feff}{small_trace}")
    expect run_command("-z a=100000:100 marked -", input: "\u{feff}{small_trace}")
      == run_command("-z a=100000:100 small small")
    expect run_command("-z a=100000:100 small -", input: "\n\u{feff}a 1 2 3 4\n").stdout
      .contains("-:2: no --zone has this name")
  })
}

// The longest is more than the reader takes from a file at once.
test "a line of any length is used, or listed in full" with scenarios {
  size = each(1, 200, 4096, 200_000)
  (padding, damage) = (" ".repeat(size), "x".repeat(size))
  trace = "a 300 50 60{padding}0\n{damage}\n#{damage}\n{padding}a 220 180 40 2\n"
  (operand, name) = each(("long", "long"), ("", "-"))
  with_tool(() => {
    write_file("long", trace)
    clean = run_command("-z a=100000:100 small").stdout
    unread = "{name}:2: expected ZONE FREE BURST REFAULTS STALLS [SCALE]: {damage}"
    expect run_command("-z a=100000:100 {operand}", input: trace) == answered(clean, [unread])
  })
}

test "there's no advice without a trace, samples or an allowed factor" with scenarios {
  with_tool(() => {
    expect run_command("-z a=1000 small x") == refused("\"x\": no such file or folder")
    expect run_command("-z a=1000", input: "") == no_samples()
    expect run_command("-z a=1000", input: "b 1 2 3 4")
      == no_samples(listing(["-:1: no --zone has this name: b 1 2 3 4"]))

    expect run_command("-z a=1000:800 small") == refused(
      "no scale factor in the allowed range keeps every gap within its bounds (a allows none)"
    )
  })
}

table Mistake    | arguments: Str                         | complaint: Str {
  no_zone        | ""                                     | "at least one --zone is needed"
  with_snapshots | "--snapshots --zone 0/Normal=900:9"    | "--zone can't be used with --snapshots"
  no_snapshots   | "-z a=900 --print-trace"               | "--print-trace needs --snapshots"
  drift_alone    | "-z a=900 --max-drift 0.01"            | "--max-drift needs --snapshots"
  bad_drift      | "--snapshots --max-drift 1.5"          | "--max-drift"
  same_name      | "-z a=900 -z a=800"                    | "two zones have the same name"
  bad_zone       | "-z a=5:6"                             | "MIN at most PAGES"
  bad_current    | "-z a=900 --current 0"                 | "--current"
  bad_scale      | "-z a=900 --max-scale 3001"            | "--max-scale"
  bad_gap        | "-z a=900 --max-gap 1.5"               | "--max-gap"
  bad_price      | "-z a=900 --stall-cost=-1ms"           | "--stall-cost"
  crossed_scales | "-z a=900 --min-scale 9 --max-scale 8" | "--min-scale is above --max-scale"
  crossed_gaps   | "-z a=900 --min-gap 0.2"               | "--min-gap is above --max-gap"
}

test "a wrong option is refused" (mistake: Mistake) with scenarios {
  with_tool(() => expect_wrong_option(run_command("{mistake.arguments} small"), mistake.complaint))
}

// This checks the spec's rules on the printed numbers alone.
test "what's printed keeps to the options" with scenarios {
  current = each(1, 10, 400)
  (min_scale, max_scale) = each((1, 3000), (30, 40), (200, 3000))
  max_percent = each(2, 3, 30)
  with_tool(() => {
    write_file("trace", trace_text(Workload {}, current))
    outcome = run_command(
      "-z Normal=1000000:2000 -z DMA=3840:8 --current {current} --min-scale {min_scale} "
        + "--max-scale {max_scale} --min-gap 0.002 --max-gap {max_percent}e-2 trace"
    )

    expect outcome.exit_code == 0
    lines = outcome.stdout.lines()
    scale = F64(recommended_scale(lines))
    expect F64(min_scale) <= scale <= F64(max_scale)
    if lines[0].starts_with("Improvement") {
      expect numbers_in(lines[1])[0] < numbers_in(lines[1])[1]
    }

    for (line, size) in [(lines[4], 1e6), (lines[5], 3840.0)] {
      [_, least, low, high, ..] = numbers_in(line) else panic("a row has its watermarks")
      for gap in [low - least, high - low] {
        expect gap == (size * scale / 1e4).floor()
        expect 2.0 * size <= 1000.0 * gap <= 10.0 * F64(max_percent) * size
      }
    }
  })
}

test "on any machine, the output agrees with a plain account of the rules" with scenarios {
  set_time_limit(120s)
  var rng = random.new(each(0..150))
  machine = report_account.random_machine(edit rng)
  var lines = machine.zones.flat_map(zone => zone.lines()) + ["", "# zone0 1 2 3 4"]
  for _ in 0..max(rng.between(-30, 30), 0) { lines.push("stray 1 2 3 {rng.below(9)}") }
  rng.shuffle(edit lines)

  // The lines are dealt out among standard input and several files.
  names = ["-", "b", "c", "d", "e"].first_items(rng.between(1, 5)).list()
  var files = List.filled(names.size, List<Text>())
  for line in lines { files[rng.below(files.size)].push(line) }
  var unread = List<Text>()
  for at, file in files {
    for index, line in file {
      if line.starts_with("stray") {
        unread.push("{names[at]}:{index + 1}: no --zone has this name: {line}")
      }
    }
  }

  with_tool(() => {
    for at in 1..files.size { write_file(names[at], file_text(files[at], "\r\n")) }
    outcome = run_command("{machine.arguments()} {names.join(" ")}", input: file_text(files[0]))
    listed = listing(unread)
    if machine.allowed_scales().is_empty() or machine.zones.all(zone => zone.intervals.is_empty()) {
      expect outcome.exit_code == 2 and outcome.stdout == listed and outcome.stderr != ""
      return
    }

    expect outcome.exit_code == (if unread.is_empty() { 0 } else { 1 }) and outcome.stderr == ""
    expect outcome.stdout.ends_with(if unread.is_empty() { "assumed.\n" } else { "\n\n{listed}" })
    expect_report(machine, outcome.stdout.lines())
  })
}

test "on any quiet machine, each zone keeps its margin, or the report says that it can't"
    with scenarios {
  set_time_limit(120s)
  var rng = random.new(each(0..150))
  machine = report_account.quiet_machine(edit rng)
  trace = file_text(machine.zones.flat_map(zone => zone.lines()))
  with_tool(() => {
    outcome = run_command(machine.arguments(), input: trace)
    is_refused = machine.allowed_scales().is_empty() or trace == ""
    expect outcome.exit_code == if is_refused { 2 } else { 0 }
    if is_refused { return }

    lines = outcome.stdout.lines()
    scale = recommended_scale(lines)
    expect machine.considered_scales().has(scale)

    // The remarks on margins follow the range, and all that comes after them is about the trace.
    remarks = machine.range_remarks(scale)
    after_range = lines[6 + machine.zones.size..]
    expect after_range.first_items(remarks.size).join("\n") == remarks.join("\n")
    expect after_range[remarks.size..].all(line => line.contains(" trace"))
  })
}

fn expect_report(machine: Machine, lines: [Str]) {
  allowed = machine.allowed_scales()
  scale = recommended_scale(lines)
  expect machine.considered_scales().has(scale)
  expect lines[5 + machine.zones.size].ends_with(
    "from {allowed[0]} to {allowed[allowed.size - 1]}."
  )

  var cost = 0, cost_now = 0
  for at, zone in machine.zones {
    row = lines[4 + at].words().list()
    (low, high) = (zone.min + zone.gap(scale), zone.min + 2 * zone.gap(scale))
    expect row[..5].join(" ") == "{zone.name} {zone.intervals.size} {zone.min} {low} {high}"
    if zone.intervals.is_empty() {
      expect row[5..].join(" ") == "unknown unknown"
    } else {
      expect row[5..].join(" ")
        == "{cost_alone(machine, zone, scale)} {in_ms(machine.recorded_cost(zone))}"
      cost += row[5].replace(".", "").to_int() else panic("a cost has three decimal places")
      cost_now += machine.recorded_cost(zone)
    }
  }

  expect lines[1].starts_with("The predicted cost is {in_ms(cost)} ms, ")
  if cost >= cost_now and allowed.has(machine.current) {
    expect lines[0].starts_with("No change") and scale == machine.current and cost == cost_now
  } else {
    expect lines[0].starts_with(if cost < cost_now { "Improvement" } else { "No saving" })
    expect lines[1].contains("against {in_ms(cost_now)} ms now")
  }
}

// Returns what the tool predicts for a zone at this factor, when it's told of no other zone.
fn cost_alone(machine: Machine, zone: MachineZone, scale: Int) -> Text {
  alone = Machine { ..machine, zones: [zone], min_scale: scale, max_scale: scale }
  output = run_command(alone.arguments(), input: file_text(zone.lines())).stdout
  output.lines()[4].words().list()[5]
}

fn in_ms(microseconds: Int) -> Text { "{microseconds / 1000}.{(microseconds % 1000).zero_pad(3)}" }

test "the advice from snapshots is for the zones and the factor that they give" with scenarios {
  expected = """
    Improvement: change vm.watermark_scale_factor from 50 to 157.
    The predicted cost is 457.943 ms, against 1855.100 ms now, which saves 75.3%.

    zone      samples    min    low    high  cost (ms)  cost now (ms)
    0/DMA           2     16     78     140      0.406          0.400
    0/DMA32         2   1984   9771   17558     56.666         55.800
    0/Normal        2  14000  68950  123900    400.871       1798.900

    Watermarks are in pages. The limits allow factors from 1 to 1000.
    The trace is from factor 50 alone, so how refaults grow with the gap is assumed.

    """

  with_tool(() => {
    write_file("rec", kernel_text.server_recording())
    expect run_command("--snapshots rec") == CommandResult { stdout: expected }
    expect run_command("--snapshots --current 60 rec").stdout.contains("from 60 to ")
  })
}

test "snapshots that have other zones or lack a counter are listed after the advice"
    with scenarios {
  recording = [
    one_zone(400, 200_000, 0, 0, 0, reserve: 8000),
    one_zone(400, 330_000, 1000, 50_000, 0),
    one_zone(400, 335_000, 3000, 100_000, 0),
    one_zone(400, 180_000, 93_000, 150_000, 0),
    one_zone(400, 190_000, 95_000, 200_000, 0),
    one_zone(400, 200_000, 97_000, 250_000, 0).replace("allocstall_normal 0\n", ""),
    one_zone(400, 210_000, 900_000, 300_000, 0),
  ]

  expected = """
    Improvement: change vm.watermark_scale_factor from 400 to 225.
    The predicted cost is 14630.021 ms, against 15000.000 ms now, which saves 2.5%.

    zone      samples    min     low    high  cost (ms)  cost now (ms)
    0/Normal        3  16000  106000  196000  14630.021      15000.000

    Watermarks are in pages. The limits allow factors from 1 to 1000.
    Zone 0/Normal keeps a margin of 90000 pages, so no lower factor was tried.
    The trace is from factor 400 alone, so how refaults grow with the gap is assumed.

    2 trace lines could not be read:
    rec:1: the zones differ from the last snapshot's: snapshot 400
    rec:71: the snapshot is incomplete: snapshot 400

    """

  with_tool(() => {
    write_file("rec", recording.join(""))
    expect run_command("--snapshots rec") == CommandResult { exit_code: 1, stdout: expected }
  })
}

test "there's no advice from snapshots without an interval, or if a file is missing"
    with scenarios {
  recording = one_zone(10, 23_000, 1000, 100, 0)
    + one_zone(10, 21_000, 4000, 600, 0).trim_suffix("end\n")
    + one_zone(10, 22_000, 6000, 900, 0)
  with_tool(() => {
    expect run_command("--snapshots", input: recording)
      == no_samples(listing(["-:15: the snapshot is incomplete: snapshot 10"]))

    expect run_command("--snapshots", input: "") == no_samples()
    expect run_command("--snapshots - x", input: recording)
      == refused("\"x\": no such file or folder")
  })
}

test "the printed trace has the options, and then each interval's samples" with scenarios {
  trace: List<Text> = [
    "# --zone 0/DMA=4000:16 --zone 0/DMA32=496000:1984 --zone 0/Normal=3500000:14000 --current 50",
    "0/DMA 3900 0 2 0 50",
    "0/DMA32 6500 1000 248 0 50",
    "0/Normal 45000 9000 1750 0 50",
    "0/DMA 3900 0 2 0 50",
    "0/DMA32 5000 2500 310 0 50",
    "0/Normal 33000 28000 2189 281 50",
  ]

  expect_printed("", [kernel_text.server_recording()], trace)
}

test "an older kernel's counters are shared among the zones of two nodes" with scenarios {
  expected = """
    # --zone 0/DMA32=500000:2000 --zone 0/Normal=2000000:8000 --zone 1/Normal=2000000:8000 --current 10
    0/DMA32 2900 300 20 2 10
    0/Normal 11000 3501 84 4 10
    1/Normal 11500 3500 30 4 10
    0/DMA32 2800 0 0 0 10
    0/Normal 10500 2 0 1 10
    1/Normal 10200 1 1 0 10

    """

  with_tool(() => {
    expect run_command("--snapshots --print-trace", input: kernel_text.two_node_recording())
      == CommandResult { stdout: expected }
  })
}

test "the trace of several files is printed whatever the limits allow" with scenarios {
  monday = one_zone(10, 23_000, 1000, 100, 0)
    + one_zone(10, 21_000, 4000, 600, 0, boost: 5000)
    + one_zone(100, 90_000, 13_000, 1300, 120)
  tuesday = one_zone(100, 80_000, 500_000, 9000, 400) + one_zone(100, 70_000, 507_000, 9900, 400)
  expected = """
    # --zone 0/Normal=4000000:16000 --current 60
    0/Normal 23000 3000 500 0 10
    0/Normal 21000 9000 700 120 10
    0/Normal 80000 7000 900 0 100

    """

  with_tool(() => {
    write_file("mon", monday)
    write_file("tue", tuesday)
    expect run_command("--snapshots --print-trace --max-gap 0.0001 --current 60 mon tue")
      == CommandResult { stdout: expected }
  })
}

test "the printed trace ends with the unread lines, as comments" with scenarios {
  recording: List<Text> = [
    "# web tier\nnohup: ignoring input\n",
    one_zone(10, 23_000, 1000, 100, 5),
    one_zone(10, 21_000, 4000, 600, 7),
    one_zone(10, 3_000_000, 90_000, 0, 0),
    one_zone(10, 2_900_000, 190_000, 20, 0),
    one_zone(200, 2_800_000, 290_000, 50, 0).trim_suffix("\n"),
  ]

  trace: List<Text> = [
    "# --zone 0/Normal=4000000:16000 --current 10",
    "0/Normal 23000 3000 500 2 10",
    "0/Normal 3000000 100000 20 0 10",
  ]

  unread: List<Text> = [
    "rec:2: the line is outside any snapshot: nohup: ignoring input",
    "rec:31: a counter fell, so no interval ends here: snapshot 10",
    "rec:59: the snapshot is incomplete: snapshot 200",
  ]

  expect_printed("", recording, trace, unread)
}

test "with no interval, only the unread lines are printed" with scenarios {
  with_tool(() => {
    expect run_command("--snapshots --print-trace", input: one_zone(10, 1, 1, 1, 1) + "a\rb\n")
      == no_samples(as_comments(listing(["-:15: the line is outside any snapshot: a\u{fffd}b"])))

    expect run_command("--snapshots --print-trace x") == refused("\"x\": no such file or folder")
  })
}

test "any recordings give the trace of a plain account, and that trace's advice" with scenarios {
  set_time_limit(120s)
  var rng = random.new(each(0..200))
  files = snapshot_account.random_files(edit rng)
  expect_account("--snapshots", files, snapshot_account.account_of(files, per_mille: 10), edit rng)
}

test "so do recordings whose zones drift, whatever --max-drift is" with scenarios {
  set_time_limit(120s)
  var rng = random.new(each(0..200))
  var files = snapshot_account.random_files(edit rng)
  per_mille = [0, 1, 10, 250][rng.below(4)]
  snapshot_account.add_drift(edit files, per_mille, edit rng)
  account = snapshot_account.account_of(files, per_mille)
  expect_account("--snapshots --max-drift {per_mille}e-3", files, account, edit rng)
}

test "so do recordings that garble, repeat or lack any kind's counter" with scenarios {
  set_time_limit(120s)
  var rng = random.new(each(0..200))
  var files = snapshot_account.random_files(edit rng)
  snapshot_account.spoil_counters(edit files, edit rng)
  expect_account("--snapshots", files, snapshot_account.account_of(files, per_mille: 10), edit rng)
}

fn expect_account(options: Str, files: [RecordingFile], account: Account, edit rng: random.Rng) {
  listed = listing(account.unread)
  trace = if account.samples.is_empty() { [] } else { ["# {account.options}"] + account.samples }
  exit_code: u8 = if trace.is_empty() { 2 } else if listed.is_empty() { 0 } else { 1 }

  operands = files.map(file => file.name).join(" ")
  input = file_text(files[0].lines())
  limits = ["", "--max-scale 40 --stall-cost 1s", "--max-gap 0.0001"][rng.below(3)]
  with_tool(() => {
    for file in files[1..] { write_file(file.name, file_text(file.lines(), "\r\n")) }
    printed = run_command("{options} --print-trace {limits} {operands}", input: input)
    expect printed.stdout == file_text(trace) + as_comments(listed)
    expect printed.exit_code == exit_code

    direct = run_command("{options} {limits} {operands}", input: input)
    if trace.is_empty() {
      expect direct.exit_code == 2 and direct.stdout == listed
      return
    }

    // The two differ only in the unread lines, which the trace has as comments.
    replayed = run_command("{account.options} {limits}", input: printed.stdout)
    is_refused = replayed.exit_code == 2
    expect direct == CommandResult {
      exit_code: if is_refused { 2 } else { exit_code },
      stdout: replayed.stdout + (if is_refused or listed.is_empty() { "" } else { "\n" }) + listed,
      stderr: replayed.stderr,
    }
  })
}

fn too_far(line_numbers: [Int]) -> List<Text> {
  line_numbers.map(number => "rec:{number}: the zones differ from the last snapshot's: snapshot 50")
}

// Returns a node that has one zone.
fn node(free: Int, size: Int, refaults: Int, reserve: Int = 4000, boost: Int = 0) -> Node {
  Node { refaults, zones: [KernelZone { free, size, reserve, boost }] }
}

// Returns a snapshot at factor 50. With one node, it has 15 lines.
fn snapshot_of(nodes: [Node], allocations: Int, stalls: Int) -> Text {
  counters: List<Text> = [
    "pgalloc_normal {allocations}",
    "allocstall_normal 0",
    "allocstall_movable {stalls}",
  ]

  kernel_text.snapshot(50, nodes, counters)
}

// Returns a snapshot of one zone, whose free pages and counters follow from the time.
fn at_second(second: Int, size: Int, reserve: Int = 4000, boost: Int = 0) -> Text {
  only = node(9000 + 100 * second, size, 10 * second, reserve, boost)
  snapshot_of([only], allocations: 1000 * second * second, stalls: second)
}

test "a zone that gains a page keeps its recording, unless no drift is allowed" with scenarios {
  recording = [
    snapshot_of([node(free: 9500, size: 1_000_000, refaults: 0)], 0, 0),
    snapshot_of([node(free: 9200, size: 1_000_000, refaults: 300)], 8000, 40),
    snapshot_of([node(free: 11_000, size: 1_000_000, refaults: 700)], 17_000, 100),
    snapshot_of([node(free: 10_000, size: 1_000_001, refaults: 900)], 18_000, 100),
    snapshot_of([node(free: 12_000, size: 1_000_001, refaults: 1000)], 18_500, 100),
  ]

  expected = """
    Improvement: change vm.watermark_scale_factor from 50 to 168.
    The predicted cost is 101.905 ms, against 600.000 ms now, which saves 83.0%.

    zone      samples   min    low   high  cost (ms)  cost now (ms)
    0/Normal        4  4000  20800  37600    101.905        600.000

    Watermarks are in pages. The limits allow factors from 1 to 1000.
    The trace is from factor 50 alone, so how refaults grow with the gap is assumed.

    """

  with_tool(() => {
    expect run_command("--snapshots", input: recording.join(""))
      == CommandResult { stdout: expected }
  })

  trace: List<Text> = ["# --zone 0/Normal=1000001:4000 --current 50", "0/Normal 10000 500 100 0 50"]
  expect_printed("--max-drift 0", recording, trace, too_far([1, 16, 31]))
}

test "by default, a size or a MIN may be off by exactly 1%" with scenarios {
  recording = [
    at_second(0, 989_999),
    at_second(1, 990_000),
    at_second(2, 1_010_000),
    at_second(3, 1_010_001),
    at_second(4, 1_000_000, reserve: 3959),
    at_second(5, 1_000_000, reserve: 3960),
    at_second(6, 1_000_000, reserve: 4040, boost: 900),
    at_second(7, 1_000_000, reserve: 4041),
    at_second(8, 1_000_000),
  ]

  trace: List<Text> = [
    "# --zone 0/Normal=1000000:4000 --current 50",
    "0/Normal 9100 3000 10 1 50",
    "0/Normal 9500 11000 10 1 50",
  ]

  expect_printed("", recording, trace, too_far([1, 46, 61, 106]))
}

test "slow drift doesn't add up" with scenarios {
  recording = List.filled_by(5, second => at_second(second, 976_000 + 6000 * second))
  trace: List<Text> = ["# --zone 0/Normal=1000000:4000 --current 50", "0/Normal 9300 7000 10 1 50"]
  expect_printed("", recording, trace, too_far([1, 16, 31]))
}

test "a larger drift can be allowed" with scenarios {
  recording = [
    at_second(0, 425_984, reserve: 5680),
    at_second(1, 458_752, reserve: 6116),
    at_second(2, 458_752, reserve: 6116),
    at_second(3, 491_520, reserve: 6553),
  ]

  trace: List<Text> = [
    "# --zone 0/Normal=491520:6553 --current 50",
    "0/Normal 9100 3000 10 1 50",
    "0/Normal 9200 5000 10 1 50",
  ]

  expect_printed("--max-drift 0.1", recording, trace, too_far([1]))
}

test "shares go by the earlier snapshot's sizes" with scenarios {
  sizes = [(1_005_000, 995_000), (996_000, 1_004_000), (1_000_000, 1_000_000)]
  recording = List.filled_by(3, second => {
    first = node(free: 9000 + 100 * second, size: sizes[second].0, refaults: 10 * second)
    other = node(free: 8000 + 100 * second, size: sizes[second].1, refaults: 10 * second)
    snapshot_of([first, other], allocations: 10_001 * second, stalls: 3 * second)
  })

  trace: List<Text> = [
    "# --zone 0/Normal=1000000:4000 --zone 1/Normal=1000000:4000 --current 50",
    "0/Normal 9000 5026 10 2 50",
    "1/Normal 8000 4975 10 1 50",
    "0/Normal 9100 4980 10 1 50",
    "1/Normal 8100 5021 10 2 50",
  ]

  expect_printed("", recording, trace)
}

test "a reboot that changes a zone a little is listed as a fall" with scenarios {
  recording = [
    snapshot_of([node(free: 9000, size: 1_000_200, refaults: 700, reserve: 4001)], 50_000, 20),
    snapshot_of([node(free: 9100, size: 1_000_200, refaults: 760, reserve: 4001)], 53_000, 22),
    snapshot_of([node(free: 30_000, size: 1_000_000, refaults: 0)], 400, 0),
    snapshot_of([node(free: 9300, size: 1_000_000, refaults: 90)], 25_400, 7),
  ]

  trace: List<Text> = [
    "# --zone 0/Normal=1000000:4000 --current 50",
    "0/Normal 9000 3000 60 2 50",
    "0/Normal 30000 25000 90 7 50",
  ]

  fall = "rec:31: a counter fell, so no interval ends here: snapshot 50"
  expect_printed("", recording, trace, [fall])
}

test "--max-drift is refused without --snapshots, even if there are no zones" with scenarios {
  options = each("--zone Normal=1000000:4000 --max-drift 0.02", "--max-drift 0")
  with_tool(() => {
    outcome = run_command(options, input: "Normal 9500 8000 300 40\n")
    expect_wrong_option(outcome, "--max-drift needs --snapshots")
  })
}

test "a wholly free zone that shrinks still gives a trace that can be read back" with scenarios {
  recording = List.filled_by(4, second => {
    size = 1_000_002 - second / 2 * 2
    snapshot_of([node(size - second % 2 * 3, size, refaults: 10 * second)], 900 * second, 0)
  })

  options = "--zone 0/Normal=1000000:4000 --current 50"
  trace: List<Text> = [
    "# {options}",
    "0/Normal 1000000 900 10 0 50",
    "0/Normal 999999 900 10 0 50",
    "0/Normal 1000000 900 10 0 50",
  ]

  with_tool(() => {
    direct = run_command("--snapshots", input: recording.join(""))
    printed = run_command("--snapshots --print-trace", input: recording.join(""))
    expect direct.exit_code == 0 and run_command(options, input: printed.stdout) == direct
  })

  expect_printed("", recording, trace)
}

// Returns a snapshot of a machine whose Movable zone is empty. Its other numbers follow from the
// time. It has 20 lines, and one for each of `movable_stalls`.
fn with_empty_movable(second: Int, movable_stalls: [Text]) -> Text {
  normal = KernelZone { free: 22_000 + 100 * second, size: 4_000_000, reserve: 16_000 }
  only = Node { refaults: 500 * second, zones: [normal, empty_zone("Movable")] }
  counters: List<Text> = [
    "pgalloc_normal {9000 * second}",
    "pgalloc_movable 0",
    "allocstall_normal {second}",
  ]

  movable_counters = movable_stalls.map(total => "allocstall_movable {total}")
  kernel_text.snapshot(10, [only], counters + movable_counters)
}

test "an empty zone's stalls aren't lost when a snapshot garbles or lacks their counter"
    with scenarios {
  missing = "a counter is missing, so no interval ends here: snapshot 10"
  is_garbled = each(true, false)
  damaged: List<Text> = if is_garbled { ["1x"] } else { [] }
  unread: List<Text> = if is_garbled {
    ["rec:22: the snapshot is incomplete: snapshot 10"]
  } else {
    ["rec:22: {missing}", "rec:42: {missing}"]
  }

  recording = [
    with_empty_movable(0, ["0"]),
    with_empty_movable(1, damaged),
    with_empty_movable(2, ["200"]),
    with_empty_movable(3, ["300"]),
  ]

  trace: List<Text> = [
    "# --zone 0/Normal=4000000:16000 --current 10",
    "0/Normal 22200 9000 500 101 10",
  ]

  expect_printed("", recording, trace, unread)
}

test "stalls with ample free pages aren't saved" with scenarios {
  trace = "Normal 100000 2000 100 0\nNormal 100000 3000 100 2\n".repeat(30)
  expected = """
    No change: keep vm.watermark_scale_factor at 10.
    The predicted cost is 900.000 ms, and no cheaper factor was found.

    zone    samples    min    low   high  cost (ms)  cost now (ms)
    Normal       60  16000  20000  24000    900.000        900.000

    Watermarks are in pages. The limits allow factors from 1 to 1000.
    The trace is from factor 10 alone, so how refaults grow with the gap is assumed.

    """

  expect_advice("", trace, expected)
}

test "a steep rise in refaults isn't called a saving" with scenarios {
  trace = "Normal 22000 9000 1000 20 10\n".repeat(30) + "Normal 28000 9000 10000 0 20\n".repeat(30)
  forced = """
    No saving: vm.watermark_scale_factor 10 breaks the limits, and 20 is the best found within them.
    The predicted cost is 60000.000 ms, against 12000.000 ms now.

    zone    samples    min    low   high  cost (ms)  cost now (ms)
    Normal       60  16000  24000  32000  60000.000      12000.000

    Watermarks are in pages. The limits allow factors from 20 to 20.
    20 is at the end of that range.

    """
  free = """
    No change: keep vm.watermark_scale_factor at 10.
    The predicted cost is 12000.000 ms, and no cheaper factor was found.

    zone    samples    min    low   high  cost (ms)  cost now (ms)
    Normal       60  16000  20000  24000  12000.000      12000.000

    Watermarks are in pages. The limits allow factors from 1 to 1000.

    """

  (options, expected) = each(("--min-scale 20 --max-scale 20", forced), ("", free))
  expect_advice(options, trace, expected)
}

test "stalls that a wider gap has cured aren't saved again" with scenarios {
  trace = "Normal 24000 100000 1000 500 10\nNormal 24000 300000 1000 1500 10\n".repeat(30)
    + "Normal 96000 100000 1000 0 100\nNormal 96000 300000 1000 0 100\n".repeat(30)
  expected = """
    No change: keep vm.watermark_scale_factor at 100.
    The predicted cost is 12000.000 ms, and no cheaper factor was found.

    zone    samples    min    low   high  cost (ms)  cost now (ms)
    Normal      120  16000  56000  96000  12000.000      12000.000

    Watermarks are in pages. The limits allow factors from 1 to 1000.

    """

  expect_advice("--current 100", trace, expected)
}

test "nobody is sent back to the watermarks that stalled" with scenarios {
  stalled = "Normal 22000 100000 10000 10 10\nNormal 22000 300000 10000 10 10\n"
  cured = "Normal 46000 100000 10000 0 50\nNormal 46000 300000 10000 0 50\n"
  expected = """
    No change: keep vm.watermark_scale_factor at 50.
    The predicted cost is 120000.000 ms, and no cheaper factor was found.

    zone    samples    min    low   high   cost (ms)  cost now (ms)
    Normal      120  16000  36000  56000  120000.000     120000.000

    Watermarks are in pages. The limits allow factors from 1 to 1000.

    """

  expect_advice("--current 50", (stalled + cured).repeat(30), expected)
}

// At factor 10, a burst of 12,000 is as near to 4,000 as to 20,000, and one of 13,000 isn't.
test "a sample has the stalls of the nearest bursts at a measured gap" with scenarios {
  trace = "Normal 22000 4000 1000 0 10\nNormal 22000 20000 1000 40 10\n".repeat(15)
    + "Normal 37000 4000 1100 0 50\nNormal 26000 12000 1100 1 50\n".repeat(20)
    + "Normal 26000 13000 1100 2 50\nNormal 30000 20000 1100 6 50\n".repeat(10)
  expected = """
    Improvement: change vm.watermark_scale_factor from 10 to 50.
    The predicted cost is 10850.000 ms, against 18000.000 ms now, which saves 39.7%.

    zone    samples    min    low   high  cost (ms)  cost now (ms)
    Normal       90  16000  36000  56000  10850.000      18000.000

    Watermarks are in pages. The limits allow factors from 50 to 50.
    50 is at the end of that range.

    """

  expect_advice("--min-scale 50 --max-scale 50", trace, expected)
}

const steady_load = "Normal 22000 2000 400 0\nNormal 22000 12000 400 20\n"
const stray_sample = "Normal 22000 2000 2000 0 30\n"

test "a stray sample at another factor is priced like the rest, and isn't a second gap"
    with scenarios {
  expected = """
    No change: keep vm.watermark_scale_factor at 10.
    The predicted cost is 5440.000 ms, and no cheaper factor was found.

    zone    samples    min    low   high  cost (ms)  cost now (ms)
    Normal       61  16000  20000  24000   5440.000       5440.000

    Watermarks are in pages. The limits allow factors from 1 to 10.
    10 is at the end of that range.
    Zone Normal was traced at one gap alone, so how its refaults grow is assumed.

    """

  expect_advice("--max-scale 10", steady_load.repeat(30) + stray_sample, expected)
}

test "a stray sample doesn't move an hour's advice, or take its warning away" with scenarios {
  trace = steady_load.repeat(1800) + each("", stray_sample, "Normal 16000 2000 0 90000 1000\n")
  with_tool(() => {
    output = run_command("-z Normal=4000000:16000", input: trace).stdout
    expect output.starts_with("Improvement: change vm.watermark_scale_factor from 10 to 24.")
    expect output.ends_with(" is assumed.\n")
  })
}
