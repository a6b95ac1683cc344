// Runs the real main on a simulated machine. The tests in command/ do that through these helpers,
// with a file for each subject.
import server/scenarios { CommandResult, run_command, write_file }

// 100 refaults at 0.1 ms and 2 stalls at 5 ms cost 20 ms.
pub const small_trace = "a 300 50 60 0\na 220 180 40 2\n"

// At factor 400, the large burst came just after kswapd had run, and so didn't stall.
pub const lucky_trace =
  "Normal 330000 2000 50000 0\nNormal 335000 90000 50000 0\nNormal 180000 2000 50000 0\n"

pub fn with_tool(scene: fn()) {
  scenarios.run(main, autostart: false, files: [("small", small_trace)], scene)
}

pub fn file_text(lines: [Text], ending: Str = "\n") -> Text {
  lines.map(line => line + ending).join("")
}

// Returns the list of unread lines that has these entries, which is nothing if there are none.
pub fn listing(unread: [Text]) -> Text {
  if unread.is_empty() { return "" }
  "{unread.size.with_noun("trace line", "trace lines")} could not be read:\n{file_text(unread)}"
}

pub fn as_comments(text: Str) -> Text { file_text(text.lines().map(line => "# {line}")) }

pub fn answered(report: Str, unread: [Text] = []) -> CommandResult {
  if unread.is_empty() { return CommandResult { stdout: report } }
  CommandResult { exit_code: 1, stdout: "{report}\n{listing(unread)}" }
}

pub fn refused(message: Str, stdout: Str = "") -> CommandResult {
  CommandResult { exit_code: 2, stdout, stderr: "wmtune: {message}\n" }
}

pub fn no_samples(stdout: Str = "") -> CommandResult {
  refused("the trace has no samples to fit", stdout)
}

// Runs the tool on one zone, whose gap is 400 pages for each factor, but at least 4,000.
pub fn expect_advice(options: Str, trace: Str, report: Str, unread: [Text] = []) {
  with_tool(() => {
    expect run_command("-z Normal=4000000:16000 {options}", input: trace)
      == answered(report, unread)
  })
}

// Runs --print-trace on these snapshots, in a file that's named rec.
pub fn expect_printed(options: Str, recording: [Text], trace: [Text], unread: [Text] = []) {
  with_tool(() => {
    write_file("rec", recording.join(""))
    expect run_command("--snapshots --print-trace {options} rec") == CommandResult {
      exit_code: if unread.is_empty() { 0 } else { 1 },
      stdout: file_text(trace) + as_comments(listing(unread)),
    }
  })
}

pub fn expect_wrong_option(outcome: CommandResult, complaint: Str) {
  expect outcome.exit_code == 2 and outcome.stdout == "" and outcome.stderr.contains(complaint)
}

pub fn numbers_in(line: Str) -> List<F64> {
  line.words().filter_map(word => word.trim_suffix(".").to_float())
}

pub fn recommended_scale(report: [Str]) -> Int {
  numbers_in(report[0]).last()?.to_int() else panic("the headline names a factor")
}

const readme: Str = embed "../README.md"
const example_recording: [u8] = embed "../examples/recording.txt"
const example_trace: [u8] = embed "../examples/trace.txt"

test "each example in README.md prints what it says there" with scenarios {
  (arguments, exit_code) = each(
    ("--snapshots examples/recording.txt", 0),
    ("--zone DMA32=480000:1960 --zone Normal=3600000:14700 --max-gap 0.02 examples/trace.txt", 1),
  )

  files = [("examples/recording.txt", example_recording), ("examples/trace.txt", example_trace)]
  scenarios.run(main, autostart: false, files: files, () => {
    outcome = run_command(arguments)
    expect outcome.exit_code == exit_code and outcome.stderr == ""
    shown =
      outcome.stdout.lines().map(line => if line == "" { "" } else { "    {line}" }).join("\n")
    expect readme.contains("out/wmtune {arguments}\n\nThat prints:\n\n{shown}\n\n")
  })
}
