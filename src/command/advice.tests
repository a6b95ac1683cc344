// The report on a trace, and the refusal to give one.
import random
import server/scenarios { CommandResult, run_command, write_file }
import ../main {
  file_text, listing, no_samples, recommended_scale, refused, small_trace, with_tool,
}
import ../report_account { Machine, MachineZone }

test "the whole report, for a factor that can't move" with scenarios {
  expected = """
    No change: keep vm.watermark_scale_factor at 10.
    The predicted cost is 20.000 ms, and no cheaper factor was found.

    zone  samples  min  low  high  cost (ms)  cost now (ms)
    a           2  100  200   300     20.000         20.000
    b           0   40   50    60    unknown        unknown

    Watermarks are in pages. The limits allow factors from 10 to 10.
    10 is at the end of that range.
    The trace is from factor 10 alone, so how refaults grow with the gap is assumed.

    """

  with_tool(() => {
    options = "-z a=100000:100 -z b=4000:40 --min-scale 10 --max-scale 10"
    expect run_command("{options} small") == CommandResult { stdout: expected }
    expect run_command(options, input: small_trace) == CommandResult { stdout: expected }
    expect run_command("{options} -", input: small_trace) == CommandResult { stdout: expected }
  })
}

// In the first, a quarter of min is above either factor's share, so both give the same gap.
table Guess    | trace: Str                          | word: Str {
  same_gap     | "a 9000 0 5 0 10\na 9000 0 5 0 20"  | "assumed"
  one_zone     | "a 9000 0 5 0 10\na 9000 0 5 0 900\nb 9000 0 5 0 10" | "assumed"
  untraced_now | "a 9000 0 5 0 50\na 9000 0 5 0 900" | "extrapolated"
}

test "a trace from several factors still says what it can't show" (guess: Guess) with scenarios {
  with_tool(() => {
    options = "-z a=1000000:8000 -z b=1000000:8000 --min-scale 60 --max-scale 60"
    expect run_command(options, input: "{guess.trace}\n").stdout.contains(guess.word)
  })
}

test "an idle DMA zone doesn't hide another zone's saving" with scenarios {
  trace = "a 13250 2800 40000 5\na 14000 1000 40000 0\na 15000 2000 40000 0\na 13400 2000 40000 0\n"
  with_tool(() => {
    idle = each("", "DMA 3800 0 0 0\n")
    output = run_command("-z a=1000000:10600 -z DMA=3840:8", input: trace + idle).stdout
    expect output.starts_with("Improvement: change vm.watermark_scale_factor from 10 to 31.")
  })
}

test "there's no advice without a trace, samples or an allowed factor" with scenarios {
  with_tool(() => {
    expect run_command("-z a=1000 small x") == refused("\"x\": no such file or folder")
    expect run_command("-z a=1000", input: "") == no_samples()
    expect run_command("-z a=1000", input: "b 1 2 3 4")
      == no_samples(listing(["-:1: no --zone has this name: b 1 2 3 4"]))

    expect run_command("-z a=1000:800 small") == refused(
      "no scale factor in the allowed range keeps every gap within its bounds (a allows none)"
    )
  })
}

test "on any machine, the output agrees with a plain account of the rules" with scenarios {
  set_time_limit(120s)
  var rng = random.new(each(0..150))
  machine = report_account.random_machine(edit rng)
  var lines = machine.zones.flat_map(zone => zone.lines()) + ["", "# zone0 1 2 3 4"]
  for _ in 0..max(rng.between(-30, 30), 0) { lines.push("stray 1 2 3 {rng.below(9)}") }
  rng.shuffle(edit lines)

  // The lines are dealt out among standard input and several files.
  names = ["-", "b", "c", "d", "e"].first_items(rng.between(1, 5)).list()
  var files = List.filled(names.size, List<Text>())
  for line in lines { files[rng.below(files.size)].push(line) }
  var unread = List<Text>()
  for at, file in files {
    for index, line in file {
      if line.starts_with("stray") {
        unread.push("{names[at]}:{index + 1}: no --zone has this name: {line}")
      }
    }
  }

  with_tool(() => {
    for at in 1..files.size { write_file(names[at], file_text(files[at], "\r\n")) }
    outcome = run_command("{machine.arguments()} {names.join(" ")}", input: file_text(files[0]))
    listed = listing(unread)
    if machine.allowed_scales().is_empty() or machine.zones.all(zone => zone.samples.is_empty()) {
      expect outcome.exit_code == 2 and outcome.stdout == listed and outcome.stderr != ""
      return
    }

    expect outcome.exit_code == (if unread.is_empty() { 0 } else { 1 }) and outcome.stderr == ""
    expect outcome.stdout.ends_with(if unread.is_empty() { "assumed.\n" } else { "\n\n{listed}" })
    expect_report(machine, outcome.stdout.lines())
  })
}

fn expect_report(machine: Machine, lines: [Str]) {
  allowed = machine.allowed_scales()
  scale = recommended_scale(lines)
  expect machine.considered_scales().has(scale)
  expect lines[5 + machine.zones.size].ends_with(
    "from {allowed[0]} to {allowed[allowed.size - 1]}."
  )

  var cost = 0, cost_now = 0
  for at, zone in machine.zones {
    row = lines[4 + at].words().list()
    (low, high) = (zone.min + zone.gap(scale), zone.min + 2 * zone.gap(scale))
    expect row[..5].join(" ") == "{zone.name} {zone.samples.size} {zone.min} {low} {high}"
    if zone.samples.is_empty() {
      expect row[5..].join(" ") == "unknown unknown"
    } else {
      expect row[5..].join(" ")
        == "{cost_alone(machine, zone, scale)} {in_ms(machine.recorded_cost(zone))}"
      cost += row[5].replace(".", "").to_int() else panic("a cost has three decimal places")
      cost_now += machine.recorded_cost(zone)
    }
  }

  expect lines[1].starts_with("The predicted cost is {in_ms(cost)} ms, ")
  if cost >= cost_now and allowed.has(machine.current) {
    expect lines[0].starts_with("No change") and scale == machine.current and cost == cost_now
  } else {
    expect lines[0].starts_with(if cost < cost_now { "Improvement" } else { "No saving" })
    expect lines[1].contains("against {in_ms(cost_now)} ms now")
  }
}

// Returns what the tool predicts for a zone at this factor, when it's told of no other zone.
fn cost_alone(machine: Machine, zone: MachineZone, scale: Int) -> Text {
  alone = Machine { ..machine, zones: [zone], min_scale: scale, max_scale: scale }
  output = run_command(alone.arguments(), input: file_text(zone.lines())).stdout
  output.lines()[4].words().list()[5]
}

fn in_ms(microseconds: Int) -> Text { "{microseconds / 1000}.{(microseconds % 1000).zero_pad(3)}" }
