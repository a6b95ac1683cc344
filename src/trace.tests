const two_zones: List<Zone> = [
  Zone { name: "DMA", size: 4000, min: 10 },
  Zone { name: "Normal", size: 1 << 40, min: 100 },
]

fn read_lines(lines: [List<u8>]) -> Trace {
  var trace = Trace.new(two_zones, current_scale: 10)
  for at, bytes in lines {
    trace.add(Line { file: "t", number: at + 1, bytes, has_ending: true })
  }

  trace
}

fn read_text(text: Str) -> Trace { read_lines(text.lines().map(line => copy line.bytes)) }

fn Trace.first_fault(self) -> BadSample? {
  :bad_sample(fault) = (try @unread.first()).problem else panic("a trace has no other problems")
  fault
}

fn problem_in(line: Str) -> BadSample? { read_text(line).first_fault() }

test "each sample goes to its zone, and has the default factor unless it gives one" {
  trace = read_text("Normal 1 2 3 4\n\tDMA  4000\t6 7 8 3000 \nNormal 0 0 0 0")
  expect trace.unread.is_empty()
  expect trace.zone_traces[0].samples
    == [Sample { free: 4000, burst: 6, refaults: 7, stalls: 8, scale: 3000 }]
  expect trace.zone_traces[1].samples == [
    Sample { free: 1, burst: 2, refaults: 3, stalls: 4, scale: 10 },
    Sample { free: 0, burst: 0, refaults: 0, stalls: 0, scale: 10 },
  ]
}

test "blank lines and comments are passed over" {
  trace = read_text("\n  \n# DMA 1 2 3 4\n  #\n")
  expect trace.unread.is_empty() and trace.zone_traces.all(each => each.samples.is_empty())
}

test "a line that can't be read says why" {
  expect problem_in(each("DMA 1 2 3", "DMA 1 2 3 4 5 6", "DMA,1,2,3,4")) == :field_count
  expect problem_in("dma 1 2 3 4") == :unknown_zone
  expect problem_in(each("DMA 4001 2 3 4", "DMA -1 2 3 4")) == :bad_free
  expect problem_in("DMA 1 2.5 3 4") == :bad_burst
  expect problem_in("DMA 1 2 -3 4") == :bad_refaults
  expect problem_in("DMA 1 2 3 9223372036854775808") == :bad_stalls
  expect problem_in(each("DMA 1 2 3 4 0", "DMA 1 2 3 4 3001", "DMA 1 2 3 4 #")) == :bad_scale
}

test "a line with no ending is listed for that only if it would have been a sample" {
  (text, problem) = each(
    ("DMA 1 2 3 4", some(BadSample.no_ending)),
    ("DMA 1 2 3 4 5 \r", some(BadSample.no_ending)),
    ("DMA 1 2 3", some(BadSample.field_count)),
    ("dma 1 2 3 4", some(BadSample.unknown_zone)),
    ("DMA 1 2 3 4 0", some(BadSample.bad_scale)),
    ("# DMA 1 2 3 4", none),
    (" ", none),
  )

  var trace = Trace.new(two_zones, current_scale: 10)
  trace.add(Line { file: "t", number: 1, bytes: text, has_ending: false })
  expect trace.first_fault() == problem and trace.zone_traces[0].samples.is_empty()
}

test "reading goes on after a line that can't be read" {
  trace = read_lines([[0xff, 'x'], copy "DMA 1 2 3 4".bytes])
  line = input_lines.SavedLine { file: "t", number: 1, text: "\u{fffd}x" }
  expect trace.unread == [UnreadLine { line, problem: :bad_sample(:field_count) }]
  expect trace.zone_traces[0].samples.size == 1
}

test "any sample reads back as it was written" (sample: Sample) {
  line = "Normal {sample.free} {sample.burst} {sample.refaults} {sample.stalls} {sample.scale}"
  expect read_text(line).zone_traces[1].samples == [sample]
}

test "a damaged line is used or listed" (position: u8, byte: u8) {
  var line = copy "DMA 100 20 3 4 50".bytes
  line[1 + Int(position) % (line.size - 1)] = byte
  trace = read_lines([line])
  expect trace.zone_traces[0].samples.size + trace.unread.size == 1
}
