// How a trace is split into lines, and how those that can't be read are listed.
import server/scenarios { CommandResult, run_command, write_file }
import ../main {
  answered, expect_advice, file_text, listing, lucky_trace, no_samples, refused, small_trace,
  with_tool,
}

test "unread lines are listed by file and line, and don't change the advice" with scenarios {
  with_tool(() => {
    write_file("damaged", "# from the second run\r\n\r\nb 1 2 3 4\r\na 1 2")
    clean = run_command("-z a=100000:100 small").stdout
    unread: List<Text> = [
      "damaged:3: no --zone has this name: b 1 2 3 4",
      "damaged:4: expected ZONE FREE BURST REFAULTS STALLS [SCALE]: a 1 2",
    ]

    expect run_command("-z a=100000:100 small damaged") == answered(clean, unread)
  })
}

test "a line is listed for the field that's wrong, and is made safe to show" with scenarios {
  damaged: List<Text> = [
    "\u{feff}Normal\t22000 9000 500 12",
    "Normal 4000001 1 1 1",
    "Normal 1 2.5 1 1",
    "Normal 1 1\t-3 1",
    "Normal 1 1 1 \u{1b}[2J",
    "Normal 1 1 1 1 3001",
  ]

  expected = """
    No change: keep vm.watermark_scale_factor at 10.
    The predicted cost is 140.000 ms, and no cheaper factor was found.

    zone    samples    min    low   high  cost (ms)  cost now (ms)
    Normal        2  16000  20000  24000    140.000        140.000

    Watermarks are in pages. The limits allow factors from 10 to 10.
    10 is at the end of that range.
    The trace is from factor 10 alone, so how refaults grow with the gap is assumed.

    5 trace lines could not be read:
    a.txt:2: FREE isn't a whole number from 0 to the zone's size: Normal 4000001 1 1 1
    a.txt:3: BURST isn't a count: Normal 1 2.5 1 1
    a.txt:4: REFAULTS isn't a count: Normal 1 1 -3 1
    a.txt:5: STALLS isn't a count: Normal 1 1 1 \u{fffd}[2J
    a.txt:6: SCALE isn't a whole number from 1 to 3000: Normal 1 1 1 1 3001

    """

  with_tool(() => {
    write_file("a.txt", file_text(damaged, "\r\n"))
    arguments = "-z Normal=4000000:16000 --min-scale 10 --max-scale 10 a.txt -"
    expect run_command(arguments, input: "\u{feff}Normal 23000 100 300 0\n")
      == CommandResult { exit_code: 1, stdout: expected }
  })
}

test "unread lines are listed even if the limits allow no factor" with scenarios {
  options = "-z DMA=3840:15 -z Normal=4000000:16000 --min-gap 0.001 --max-gap 0.00103"
  complaint = "no scale factor in the allowed range keeps every gap within its bounds "
    + "(DMA allows none, Normal allows 1 to 10)"
  with_tool(() => {
    expect run_command(options, input: "Normal 22000 9000 500 12\nMovable 1 2 3 4\n")
      == refused(complaint, listing(["-:2: no --zone has this name: Movable 1 2 3 4"]))
  })
}

test "a file whose lines end in CR alone isn't passed over as one comment" with scenarios {
  with_tool(() => {
    write_file("old", "# ZONE FREE BURST REFAULTS STALLS\ra 100 9000 60 900\ra 100 8000 40 700\r")
    outcome = run_command("-z a=100000:100 small old")
    expect outcome.exit_code == 1 and outcome.stdout.contains("a 100 9000 60 900")
  })
}

test "a line that was cut off inside its SCALE isn't a sample from another factor" with scenarios {
  trace = """
    Normal 170000 2000 500 0 200
    Normal 150000 3000 500 0 200
    Normal 120000 6000 500 0 200
    Normal 140000 2500 500 0 2
    """
  expected = """
    Improvement: change vm.watermark_scale_factor from 200 to 30.
    The predicted cost is 146.394 ms, against 150.000 ms now, which saves 2.4%.

    zone    samples    min    low   high  cost (ms)  cost now (ms)
    Normal        3  16000  28000  40000    146.394        150.000

    Watermarks are in pages. The limits allow factors from 1 to 1000.
    The trace is from factor 200 alone, so how refaults grow with the gap is assumed.

    """

  unread = "-:4: the line has no ending, so it may be cut short: Normal 140000 2500 500 0 2"
  expect_advice("--current 200", trace, expected, [unread])
}

test "each file's last line is judged by itself" with scenarios {
  expected = """
    Improvement: change vm.watermark_scale_factor from 400 to 225.
    The predicted cost is 14630.021 ms, against 15000.000 ms now, which saves 2.5%.

    zone    samples    min     low    high  cost (ms)  cost now (ms)
    Normal        3  16000  106000  196000  14630.021      15000.000

    Watermarks are in pages. The limits allow factors from 1 to 1000.
    Zone Normal keeps a margin of 90000 pages, so no lower factor was tried.
    The trace is from factor 400 alone, so how refaults grow with the gap is assumed.

    2 trace lines could not be read:
    a.txt:4: the line has no ending, so it may be cut short: Normal 200000 150000 50000 1
    c.txt:1: expected ZONE FREE BURST REFAULTS STALLS [SCALE]: Normal 2000

    """

  with_tool(() => {
    write_file("a.txt", lucky_trace + "Normal 200000 150000 50000 1")
    write_file("b.txt", "# stopped")
    write_file("c.txt", "Normal 2000")
    expect run_command("-z Normal=4000000:16000 --current 400 a.txt b.txt c.txt")
      == CommandResult { exit_code: 1, stdout: expected }
  })
}

test "there's no advice if the only sample has no ending, however long its line is" with scenarios {
  line = " ".repeat(each(0, 200_000)) + "Normal 22000 9000 500 12"
  with_tool(() => {
    expect run_command("-z Normal=4000000:16000 --current 10", input: line)
      == no_samples(listing(["-:1: the line has no ending, so it may be cut short: {line}"]))
  })
}

table Ending | text: Str {
  lf         | "\n"
  cr_lf      | "\r\n"
  cr         | "\r"
  lf_cr      | "\n\r"
}

type Content = sample | comment | indented_comment | blank

test "however its lines end, each sample is counted or shown" (lines: List<(Content, Ending)>)
    with scenarios {
  var trace = "", samples = List<Text>()
  for at, (content, ending) in lines.first_items(20) {
    sample = "a 300 50 {100 + at} 0"
    if content is :sample { samples.push(sample) }
    trace += match content {
      :sample => sample
      :comment => "# a note"
      :indented_comment => " \t#"
      :blank => ""
    }

    trace += ending.text
  }

  with_tool(() => {
    output = run_command("-z a=100000:100 small -", input: trace).stdout
    used = samples.count(sample => not output.contains(sample))
    expect output.lines()[4].words().get(1) == "{2 + used}"
  })
}

test "wherever a trace is cut off, only its whole lines are used, and the rest isn't lost"
    with scenarios {
  set_time_limit(120s)
  lines = ["a 310 55 61 12", "# a 1 2 3 4", "", " a\t250 170 44 10 200 "]
  whole = lines.join(each("\n", "\r\n")) + "\r\n"
  trace = whole.first_bytes(each(0..=whole.size))
  rest = trace.cut_last('\n').1 else trace
  ended = trace.trim_suffix(rest)
  number = ended.count("\n") + 1

  // The next file mustn't be taken to finish the line.
  (operands, name) = each(("small -", "-"), ("cut small", "cut"))
  with_tool(() => {
    write_file("cut", ended)
    clean = run_command("-z a=100000:100 {operands}", input: ended)
    write_file("cut", trace)
    outcome = run_command("-z a=100000:100 {operands}", input: trace)
    if rest.is_blank() or rest.starts_with("#") {
      expect outcome == clean
      return
    }

    reason = if rest.words().count() >= 5 {
      "the line has no ending, so it may be cut short"
    } else {
      "expected ZONE FREE BURST REFAULTS STALLS [SCALE]"
    }

    shown = rest.replace("\t", " ").replace("\r", "\u{fffd}")
    expect outcome == answered(clean.stdout, ["{name}:{number}: {reason}: {shown}"])
  })
}

test "a byte-order mark is passed over at the start of each file, and nowhere else" with scenarios {
  with_tool(() => {
    write_file("marked", "\u{feff}{small_trace}")
    expect run_command("-z a=100000:100 marked -", input: "\u{feff}{small_trace}")
      == run_command("-z a=100000:100 small small")
    expect run_command("-z a=100000:100 small -", input: "\n\u{feff}a 1 2 3 4\n").stdout
      .contains("-:2: no --zone has this name")
  })
}

// The longest is more than the reader takes from a file at once.
test "a line of any length is used, or listed in full" with scenarios {
  size = each(1, 200, 4096, 200_000)
  (padding, damage) = (" ".repeat(size), "x".repeat(size))
  trace = "a 300 50 60{padding}0\n{damage}\n#{damage}\n{padding}a 220 180 40 2\n"
  (operand, name) = each(("long", "long"), ("", "-"))
  with_tool(() => {
    write_file("long", trace)
    clean = run_command("-z a=100000:100 small").stdout
    unread = "{name}:2: expected ZONE FREE BURST REFAULTS STALLS [SCALE]: {damage}"
    expect run_command("-z a=100000:100 {operand}", input: trace) == answered(clean, [unread])
  })
}
