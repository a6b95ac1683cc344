// The command: reads the options and the traces, and prints the report.
import cli
import io
import streams
import system
import ./advice { Refusal }
import ./collector { Collector }
import ./history { History }
import ./input_lines { Line, UnreadLine }
import ./limits { Fraction, Limits }
import ./model { Prices }
import ./printed_trace
import ./report
import ./trace { Trace }
import ./zone_argument { ZoneArgument }
import ./zones { Scale }

const byte_order_mark = "\u{feff}"

const kernel_default_scale: Scale = 10

const default_max_drift: Fraction = 0.01

type Price = Duration where it >= 0s, "can't be negative"

// Recommends vm.watermark_scale_factor, and each zone's watermarks, from a recorded trace.
data Options {
  // lines of ZONE FREE BURST REFAULTS STALLS [SCALE]; standard input if there's none
  traces: List<cli.FileOrDash>,
  zones: List<ZoneArgument>,    // a zone's size and its min watermark, in pages
  snapshots: Bool,              // each TRACE is a recording of /proc/zoneinfo and /proc/vmstat
  print_trace: Bool,            // print the samples from --snapshots in place of the report
  max_drift: Fraction?,         // the fraction by which a snapshot's zones may be off (0.01)
  current: Scale?,              // the scale factor in use now (10, or the last snapshot's)
  min_scale: Scale = 1,         // the lowest factor to consider
  max_scale: Scale = 3000,      // the highest factor to consider
  min_gap: Fraction = 0,        // the narrowest gap, as a fraction of its zone
  max_gap: Fraction = 0.1,      // the widest gap, as a fraction of its zone
  refault_cost: Price = 100us,  // how long a refault makes a task wait
  stall_cost: Price = 5ms,      // how long a direct-reclaim stall does
}
  where snapshots or not print_trace, "--print-trace needs --snapshots",
    snapshots or max_drift is none, "--max-drift needs --snapshots",
    snapshots or not zones.is_empty(), "at least one --zone is needed",
    not snapshots or zones.is_empty(), "--zone can't be used with --snapshots",
    Set.of(zones.map(zone => zone.name)).size == zones.size, "two zones have the same name",
    min_scale <= max_scale, "--min-scale is above --max-scale",
    min_gap <= max_gap, "--min-gap is above --max-gap"

Options is cli.Cli { traces as "TRACE", zones as "-z --zone NAME=PAGES[:MIN]" }

// The answer is a recommendation, or with --print-trace a trace.
table Outcome          | exit_code: u8 {
  answered             | 0
  answered_with_unread | 1
  no_answer            | 2
  output_lost          | 3
}

fn outcome_of_answer(unread: [UnreadLine]) -> Outcome {
  if unread.is_empty() { :answered } else { :answered_with_unread }
}

// This is like io.Reader.each_line, but also tells `handle` whether the line ended in an LF.
fn each_line(take reader: io.Reader, handle: fn([u8], Bool)) {
  claim if succeeds { io.Reader.next never failed }

  var lines = streams.LineReader.new(system.no_limit)
  while lines.next(() => reader.next()) {
    var bytes = lines.line()
    if lines.number == 1 { bytes = bytes.strip_prefix(byte_order_mark) else bytes }
    handle(bytes, lines.line_with_ending().ends_with("\n"))
  }
}

fn read_file(edit collector: Collector, take reader: io.Reader, file: Str) {
  claim collector.has_settings_of(old collector)
  claim if succeeds { each_line returned _ and Collector.end_file returned _ }

  var number = 0
  each_line(reader, (bytes, has_ending) => {
    // Every line reaches the collector once, whole, and under its own number.
    claim Collector.add.calls.size == 1 and number == old number + 1
    claim any Collector.add(_, line) returned _ {
      line.bytes == bytes
        and line.file == file
        and line.number == number
        and line.has_ending == has_ending
    }

    number += 1
    collector.add(Line { file, number, bytes, has_ending })
  })

  collector.end_file()
}

fn collector_for(options: Options) -> Collector {
  claim before Trace.new(_, scale) { scale == (options.current else 10) }

  if options.snapshots {
    return :recordings(History(options.max_drift else default_max_drift))
  }

  :traces(Trace(zone_argument.to_zones(options.zones), options.current else kernel_default_scale))
}

fn read_input(options: Options) -> Trace {
  // Every file is read to its end, or else the run stops, and nothing else stops it.
  claim fails == (io.reader_or_stdin failed _ or read_file failed _)
  claim if succeeds { read_file.calls.size == max(options.traces.size, 1) }
  claim if succeeds {
    every file in options.traces { read_file(file: file.text()) returned _ }
  }

  // The files are read as what the options say that they are.
  claim before History.to_trace(made, _) {
    options.snapshots and made.max_drift == (options.max_drift else 0.01)
  }

  claim if succeeds and options.snapshots {
    last History.to_trace returned made and identical(result, made)
  }

  claim if succeeds and not options.snapshots {
    result.zones() == zone_argument.to_zones(options.zones)
      and result.current_scale == (options.current else 10)
  }

  claim if succeeds and options.current is some(given) { result.current_scale == given }

  var collector = collector_for(options)
  if options.traces.is_empty() { read_file(edit collector, io.stdin(), "-") }
  for file in options.traces {
    read_file(edit collector, io.reader_or_stdin(file.path()), file.text())
  }

  match take collector {
    :traces(trace) => trace
    :recordings(history) =>
      history.to_trace(options.current else history.last_scale() else kernel_default_scale)
  }
}

fn complain(outcome: Outcome, message: Str) -> Outcome {
  Log.line("wmtune: {system.unquoted_line(message)}")
  outcome
}

// This is for the claims alone. If `run` used it too, a slip here would change both.
spec fn Options.limits(self) -> Limits {
  Limits { min_scale: @min_scale, max_scale: @max_scale, min_gap: @min_gap, max_gap: @max_gap }
}

fn run(options: Options) -> Outcome {
  // The advice is for just what the operator gave.
  claim before read_input(asked) { identical(asked, options) }
  claim before advice.advise(zone_traces, bounds, prices, current) {
    bounds == options.limits()
      and prices.refault == options.refault_cost
      and prices.stall == options.stall_cost
      and (options.snapshots or current == (options.current else 10))
      and (options.current is none or options.current == current)
      and last read_input returned recorded
      and current == recorded.current_scale
      and zone_traces == recorded.zone_traces
  }

  // Whatever comes between, no report is made for a factor that breaks the operator's limits.
  claim before report.recommendation(given, zone_traces) {
    zones = advice.zones_of(zone_traces)
    (options.snapshots or zones == zone_argument.to_zones(options.zones))
      and options.limits().allows(zones, given.best.scale)
  }

  claim before report.recommendation(given, zone_traces) {
    last advice.advise(advised_on) returned advised
      and identical(given, advised)
      and zone_traces == advised_on
  }

  // The output begins with that report, unless a file couldn't be read or the advice was refused.
  claim if succeeds {
    (result == :no_answer) == (read_input failed _ or advice.advise failed _)
  }

  claim if succeeds and result != :no_answer {
    last report.recommendation returned text
      and io.printed() is some(output)
      and output.starts_with(text)
  }

  // The output ends with the unread lines, even if there's no advice.
  claim if succeeds and last read_input returned recorded {
    if recorded.unread.is_empty() {
      result is :answered | :no_answer
    } else {
      result is :answered_with_unread | :no_answer
        and io.printed() is some(output)
        and output.ends_with(report.unread_lines(recorded.unread))
    }
  }

  recorded = read_input(options) catch e { return complain(:no_answer, "{e}") }
  Options { min_scale, max_scale, min_gap, max_gap, .. } = options
  bounds = Limits { min_scale, max_scale, min_gap, max_gap }
  prices = Prices { refault: options.refault_cost, stall: options.stall_cost }

  given = advice.advise(recorded.zone_traces, bounds, prices, recorded.current_scale) catch reason {
    // The unread lines may be why there are no samples.
    if not recorded.unread.is_empty() { io.write_stdout(report.unread_lines(recorded.unread)) }
    return complain(
      :no_answer,
      report.refusal(reason, bounds, advice.zones_of(recorded.zone_traces)),
    )
  }

  io.write_stdout(report.recommendation(given, recorded.zone_traces))
  if options.zones.any(zone => zone.min is none) {
    io.write_stdout("Where --zone gave no MIN, the kernel's default at boot is assumed.\n")
  }

  if not recorded.unread.is_empty() { io.write_stdout("\n{report.unread_lines(recorded.unread)}") }
  outcome_of_answer(recorded.unread)
}

fn print_trace(options: Options) -> Outcome {
  // What's printed is the trace that the advice would be given.
  claim before read_input(asked) { identical(asked, options) }
  claim before printed_trace.options_and_samples(shown) {
    last read_input returned recorded and identical(shown, recorded)
  }

  // The output ends with the unread lines, even if there are no samples.
  claim if succeeds and last read_input returned recorded {
    if recorded.unread.is_empty() {
      result is :answered | :no_answer
    } else {
      result is :answered_with_unread | :no_answer
        and io.printed() is some(output)
        and output.ends_with(printed_trace.unread_lines(recorded.unread))
    }
  }

  recorded = read_input(options) catch e { return complain(:no_answer, "{e}") }
  has_samples = recorded.zone_traces.any(zone_trace => not zone_trace.samples.is_empty())
  if has_samples { io.write_stdout(printed_trace.options_and_samples(recorded)) }
  if not recorded.unread.is_empty() { io.write_stdout(printed_trace.unread_lines(recorded.unread)) }

  if not has_samples { return complain(:no_answer, Refusal.no_samples.message) }
  outcome_of_answer(recorded.unread)
}

fn main() -> u8 {
  claim before run(options) {
    last cli.read<Options> returned asked and identical(options, asked)
  }

  claim before print_trace(options) {
    last cli.read<Options> returned asked and identical(options, asked) and asked.print_trace
  }

  claim never uses Stdout except [cli.read, cli.report, run, print_trace]

  options = cli.read<Options>("wmtune") catch e { return cli.report(e) }
  outcome = (if options.print_trace { print_trace(options) } else { run(options) }) catch e {
    complain(:output_lost, "the output is incomplete: {e}")
  }

  outcome.exit_code
}
