// Snapshots whose zones differ a little from the machine's.
import server/scenarios { CommandResult, run_command }
import ../kernel_text { Node, node_of, normal_counters, snapshot }
import ../main { expect_printed, with_tool }

// Returns a snapshot at factor 50. With one node, it has 15 lines.
fn snapshot_of(nodes: [Node], allocations: Int, stalls: Int) -> Text {
  snapshot(50, nodes, normal_counters(allocations, 0) + ["allocstall_movable {stalls}"])
}

// Returns a snapshot of one zone, whose free pages and counters follow from the time.
fn at_second(second: Int, size: Int, reserve: Int = 4000, boost: Int = 0) -> Text {
  only = node_of(9000 + 100 * second, size, 10 * second, reserve, boost)
  snapshot_of([only], allocations: 1000 * second * second, stalls: second)
}

fn too_far(line_numbers: [Int]) -> List<Text> {
  line_numbers.map(number => "rec:{number}: the zones differ from the last snapshot's: snapshot 50")
}

test "a zone that gains a page keeps its recording, unless no drift is allowed" with scenarios {
  recording = [
    snapshot_of([node_of(free: 9500, size: 1_000_000, refaults: 0)], 0, 0),
    snapshot_of([node_of(free: 9200, size: 1_000_000, refaults: 300)], 8000, 40),
    snapshot_of([node_of(free: 11_000, size: 1_000_000, refaults: 700)], 17_000, 100),
    snapshot_of([node_of(free: 10_000, size: 1_000_001, refaults: 900)], 18_000, 100),
    snapshot_of([node_of(free: 12_000, size: 1_000_001, refaults: 1000)], 18_500, 100),
  ]

  expected = """
    Improvement: change vm.watermark_scale_factor from 50 to 168.
    The predicted cost is 101.905 ms, against 600.000 ms now, which saves 83.0%.

    zone      samples   min    low   high  cost (ms)  cost now (ms)
    0/Normal        4  4000  20800  37600    101.905        600.000

    Watermarks are in pages. The limits allow factors from 1 to 1000.
    The trace is from factor 50 alone, so how refaults grow with the gap is assumed.

    """

  with_tool(() => {
    expect run_command("--snapshots", input: recording.join(""))
      == CommandResult { stdout: expected }
  })

  trace: List<Text> = ["# --zone 0/Normal=1000001:4000 --current 50", "0/Normal 10000 500 100 0 50"]
  expect_printed("--max-drift 0", recording, trace, too_far([1, 16, 31]))
}

test "by default, a size or a MIN may be off by exactly 1%" with scenarios {
  recording = [
    at_second(0, 989_999),
    at_second(1, 990_000),
    at_second(2, 1_010_000),
    at_second(3, 1_010_001),
    at_second(4, 1_000_000, reserve: 3959),
    at_second(5, 1_000_000, reserve: 3960),
    at_second(6, 1_000_000, reserve: 4040, boost: 900),
    at_second(7, 1_000_000, reserve: 4041),
    at_second(8, 1_000_000),
  ]

  trace: List<Text> = [
    "# --zone 0/Normal=1000000:4000 --current 50",
    "0/Normal 9100 3000 10 1 50",
    "0/Normal 9500 11000 10 1 50",
  ]

  expect_printed("", recording, trace, too_far([1, 46, 61, 106]))
}

test "slow drift doesn't add up" with scenarios {
  recording = List.filled_by(5, second => at_second(second, 976_000 + 6000 * second))
  trace: List<Text> = ["# --zone 0/Normal=1000000:4000 --current 50", "0/Normal 9300 7000 10 1 50"]
  expect_printed("", recording, trace, too_far([1, 16, 31]))
}

test "a larger drift can be allowed" with scenarios {
  recording = [
    at_second(0, 425_984, reserve: 5680),
    at_second(1, 458_752, reserve: 6116),
    at_second(2, 458_752, reserve: 6116),
    at_second(3, 491_520, reserve: 6553),
  ]

  trace: List<Text> = [
    "# --zone 0/Normal=491520:6553 --current 50",
    "0/Normal 9100 3000 10 1 50",
    "0/Normal 9200 5000 10 1 50",
  ]

  expect_printed("--max-drift 0.1", recording, trace, too_far([1]))
}

test "shares go by the earlier snapshot's sizes" with scenarios {
  sizes = [(1_005_000, 995_000), (996_000, 1_004_000), (1_000_000, 1_000_000)]
  recording = List.filled_by(3, second => {
    first = node_of(free: 9000 + 100 * second, size: sizes[second].0, refaults: 10 * second)
    other = node_of(free: 8000 + 100 * second, size: sizes[second].1, refaults: 10 * second)
    snapshot_of([first, other], allocations: 10_001 * second, stalls: 3 * second)
  })

  trace: List<Text> = [
    "# --zone 0/Normal=1000000:4000 --zone 1/Normal=1000000:4000 --current 50",
    "0/Normal 9000 5026 10 2 50",
    "1/Normal 8000 4975 10 1 50",
    "0/Normal 9100 4980 10 1 50",
    "1/Normal 8100 5021 10 2 50",
  ]

  expect_printed("", recording, trace)
}

test "a reboot that changes a zone a little is listed as a fall" with scenarios {
  recording = [
    snapshot_of([node_of(free: 9000, size: 1_000_200, refaults: 700, reserve: 4001)], 50_000, 20),
    snapshot_of([node_of(free: 9100, size: 1_000_200, refaults: 760, reserve: 4001)], 53_000, 22),
    snapshot_of([node_of(free: 30_000, size: 1_000_000, refaults: 0)], 400, 0),
    snapshot_of([node_of(free: 9300, size: 1_000_000, refaults: 90)], 25_400, 7),
  ]

  trace: List<Text> = [
    "# --zone 0/Normal=1000000:4000 --current 50",
    "0/Normal 9000 3000 60 2 50",
    "0/Normal 30000 25000 90 7 50",
  ]

  fall = "rec:31: a counter fell, so no interval ends here: snapshot 50"
  expect_printed("", recording, trace, [fall])
}

test "a wholly free zone that shrinks still gives a trace that can be read back" with scenarios {
  recording = List.filled_by(4, second => {
    size = 1_000_002 - second / 2 * 2
    snapshot_of([node_of(size - second % 2 * 3, size, refaults: 10 * second)], 900 * second, 0)
  })

  options = "--zone 0/Normal=1000000:4000 --current 50"
  trace: List<Text> = [
    "# {options}",
    "0/Normal 1000000 900 10 0 50",
    "0/Normal 999999 900 10 0 50",
    "0/Normal 1000000 900 10 0 50",
  ]

  with_tool(() => {
    direct = run_command("--snapshots", input: recording.join(""))
    printed = run_command("--snapshots --print-trace", input: recording.join(""))
    expect direct.exit_code == 0 and run_command(options, input: printed.stdout) == direct
  })

  expect_printed("", recording, trace)
}
