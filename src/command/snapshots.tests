// The advice and the printed trace from the kernel's own snapshots.
import server/scenarios { CommandResult, run_command, write_file }
import ../kernel_text { KernelZone, Node, empty_zone, node_of, normal_counters, one_zone, snapshot }
import ../main { as_comments, expect_printed, listing, no_samples, refused, with_tool }

test "the advice from snapshots is for the zones and the factor that they give" with scenarios {
  expected = """
    Improvement: change vm.watermark_scale_factor from 50 to 157.
    The predicted cost is 457.943 ms, against 1855.100 ms now, which saves 75.3%.

    zone      samples    min    low    high  cost (ms)  cost now (ms)
    0/DMA           2     16     78     140      0.406          0.400
    0/DMA32         2   1984   9771   17558     56.666         55.800
    0/Normal        2  14000  68950  123900    400.871       1798.900

    Watermarks are in pages. The limits allow factors from 1 to 1000.
    The trace is from factor 50 alone, so how refaults grow with the gap is assumed.

    """

  with_tool(() => {
    write_file("rec", kernel_text.server_recording())
    expect run_command("--snapshots rec") == CommandResult { stdout: expected }
    expect run_command("--snapshots --current 60 rec").stdout.contains("from 60 to ")
  })
}

test "snapshots that have other zones or lack a counter are listed after the advice"
    with scenarios {
  recording = [
    one_zone(400, 200_000, 0, 0, 0, reserve: 8000),
    one_zone(400, 330_000, 1000, 50_000, 0),
    one_zone(400, 335_000, 3000, 100_000, 0),
    one_zone(400, 180_000, 93_000, 150_000, 0),
    one_zone(400, 190_000, 95_000, 200_000, 0),
    one_zone(400, 200_000, 97_000, 250_000, 0).replace("allocstall_normal 0\n", ""),
    one_zone(400, 210_000, 900_000, 300_000, 0),
  ]

  expected = """
    Improvement: change vm.watermark_scale_factor from 400 to 225.
    The predicted cost is 14630.021 ms, against 15000.000 ms now, which saves 2.5%.

    zone      samples    min     low    high  cost (ms)  cost now (ms)
    0/Normal        3  16000  106000  196000  14630.021      15000.000

    Watermarks are in pages. The limits allow factors from 1 to 1000.
    Zone 0/Normal keeps a margin of 90000 pages, so no lower factor was tried.
    The trace is from factor 400 alone, so how refaults grow with the gap is assumed.

    2 trace lines could not be read:
    rec:1: the zones differ from the last snapshot's: snapshot 400
    rec:71: the snapshot is incomplete: snapshot 400

    """

  with_tool(() => {
    write_file("rec", recording.join(""))
    expect run_command("--snapshots rec") == CommandResult { exit_code: 1, stdout: expected }
  })
}

test "there's no advice from snapshots without an interval, or if a file is missing"
    with scenarios {
  recording = one_zone(10, 23_000, 1000, 100, 0)
    + one_zone(10, 21_000, 4000, 600, 0).trim_suffix("end\n")
    + one_zone(10, 22_000, 6000, 900, 0)
  with_tool(() => {
    expect run_command("--snapshots", input: recording)
      == no_samples(listing(["-:15: the snapshot is incomplete: snapshot 10"]))

    expect run_command("--snapshots", input: "") == no_samples()
    expect run_command("--snapshots - x", input: recording)
      == refused("\"x\": no such file or folder")
  })
}

test "the printed trace has the options, and then each interval's samples" with scenarios {
  trace: List<Text> = [
    "# --zone 0/DMA=4000:16 --zone 0/DMA32=496000:1984 --zone 0/Normal=3500000:14000 --current 50",
    "0/DMA 3900 0 2 0 50",
    "0/DMA32 6500 1000 248 0 50",
    "0/Normal 45000 9000 1750 0 50",
    "0/DMA 3900 0 2 0 50",
    "0/DMA32 5000 2500 310 0 50",
    "0/Normal 33000 28000 2189 281 50",
  ]

  expect_printed("", [kernel_text.server_recording()], trace)
}

test "an older kernel's counters are shared among the zones of two nodes" with scenarios {
  expected = """
    # --zone 0/DMA32=500000:2000 --zone 0/Normal=2000000:8000 --zone 1/Normal=2000000:8000 --current 10
    0/DMA32 2900 300 20 2 10
    0/Normal 11000 3501 84 4 10
    1/Normal 11500 3500 30 4 10
    0/DMA32 2800 0 0 0 10
    0/Normal 10500 2 0 1 10
    1/Normal 10200 1 1 0 10

    """

  with_tool(() => {
    expect run_command("--snapshots --print-trace", input: kernel_text.two_node_recording())
      == CommandResult { stdout: expected }
  })
}

test "a Device zone shares the refaults, and so do all zones for a node with no memory"
    with scenarios {
  normal = KernelZone { free: 17_000, size: 3_000_000, reserve: 12_000 }
  device = KernelZone { name: "Device", free: 700, size: 1_000_000, reserve: 0 }
  before = [
    Node { refaults: 100, zones: [normal, device] },
    Node { refaults: 5, zones: [empty_zone("Normal")] },
  ]

  after = [
    Node { refaults: 501, zones: [KernelZone { ..normal, free: 16_000 }, device] },
    Node { refaults: 15, zones: [empty_zone("Normal")] },
  ]

  recording =
    snapshot(10, before, normal_counters(1000, 0)) + snapshot(10, after, normal_counters(8000, 9))
  expected = """
    # --zone 0/Normal=3000000:12000 --zone 0/Device=1000000:0 --current 10
    0/Normal 17000 7000 309 9 10
    0/Device 700 0 102 0 10

    """

  with_tool(() => {
    expect run_command("--snapshots --print-trace", input: recording)
      == CommandResult { stdout: expected }
  })
}

test "the trace of several files is printed whatever the limits allow" with scenarios {
  monday = one_zone(10, 23_000, 1000, 100, 0)
    + one_zone(10, 21_000, 4000, 600, 0, boost: 5000)
    + one_zone(100, 90_000, 13_000, 1300, 120)
  tuesday = one_zone(100, 80_000, 500_000, 9000, 400) + one_zone(100, 70_000, 507_000, 9900, 400)
  expected = """
    # --zone 0/Normal=4000000:16000 --current 60
    0/Normal 23000 3000 500 0 10
    0/Normal 21000 9000 700 120 10
    0/Normal 80000 7000 900 0 100

    """

  with_tool(() => {
    write_file("mon", monday)
    write_file("tue", tuesday)
    expect run_command("--snapshots --print-trace --max-gap 0.0001 --current 60 mon tue")
      == CommandResult { stdout: expected }
  })
}

test "the printed trace ends with the unread lines, as comments" with scenarios {
  recording: List<Text> = [
    "# web tier\nnohup: ignoring input\n",
    one_zone(10, 23_000, 1000, 100, 5),
    one_zone(10, 21_000, 4000, 600, 7),
    one_zone(10, 3_000_000, 90_000, 0, 0),
    one_zone(10, 2_900_000, 190_000, 20, 0),
    one_zone(200, 2_800_000, 290_000, 50, 0).trim_suffix("\n"),
  ]

  trace: List<Text> = [
    "# --zone 0/Normal=4000000:16000 --current 10",
    "0/Normal 23000 3000 500 2 10",
    "0/Normal 3000000 100000 20 0 10",
  ]

  unread: List<Text> = [
    "rec:2: the line is outside any snapshot: nohup: ignoring input",
    "rec:31: a counter fell, so no interval ends here: snapshot 10",
    "rec:59: the snapshot is incomplete: snapshot 200",
  ]

  expect_printed("", recording, trace, unread)
}

test "with no interval, only the unread lines are printed" with scenarios {
  with_tool(() => {
    expect run_command("--snapshots --print-trace", input: one_zone(10, 1, 1, 1, 1) + "a\rb\n")
      == no_samples(as_comments(listing(["-:15: the line is outside any snapshot: a\u{fffd}b"])))

    expect run_command("--snapshots --print-trace x") == refused("\"x\": no such file or folder")
  })
}

test "the last snapshot of one file makes no interval with the first of the next" with scenarios {
  (monday, tuesday) = (
    snapshot(50, [node_of(9000, 1_000_000, 0)], normal_counters(100, 0)),
    snapshot(50, [node_of(9100, 1_000_000, 10)], normal_counters(900, 1)),
  )

  with_tool(() => {
    write_file("mon", monday + "Terminated\n")
    write_file("tue", tuesday)
    expect run_command("--snapshots --print-trace mon tue")
      == no_samples(as_comments(listing(["mon:15: the line is outside any snapshot: Terminated"])))
  })
}

test "a fall is listed before a missing counter, and an older kernel's counter is another one"
    with scenarios {
  wholly_free = node_of(free: 1_000_150, size: 1_000_200, refaults: 0)
  recording = [
    snapshot(50, [wholly_free], normal_counters(100, 0) + ["allocstall_movable 0"]),
    snapshot(
      50,
      [node_of(900_000, 1_000_000, 10)],
      normal_counters(1000, 0) + ["allocstall_movable 3"],
    ),
    snapshot(50, [node_of(9000, 1_000_000, 20)], normal_counters(50, 0)),
    snapshot(50, [node_of(9100, 1_000_000, 30)], normal_counters(950, 0), :older),
    snapshot(50, [node_of(9200, 1_000_000, 70)], normal_counters(2950, 4), :older),
  ]

  trace: List<Text> = [
    "# --zone 0/Normal=1000000:4000 --current 50",
    "0/Normal 1000000 900 10 3 50",
    "0/Normal 9100 2000 40 4 50",
  ]

  unread: List<Text> = [
    "rec:31: a counter fell, so no interval ends here: snapshot 50",
    "rec:45: a counter is missing, so no interval ends here: snapshot 50",
  ]

  expect_printed("", recording, trace, unread)
}

// Returns a snapshot of a machine whose Movable zone is empty. Its other numbers follow from the
// time. It has 20 lines, and one for each of `movable_stalls`.
fn with_empty_movable(second: Int, movable_stalls: [Text]) -> Text {
  normal = KernelZone { free: 22_000 + 100 * second, size: 4_000_000, reserve: 16_000 }
  only = Node { refaults: 500 * second, zones: [normal, empty_zone("Movable")] }
  counters: List<Text> = [
    "pgalloc_normal {9000 * second}",
    "pgalloc_movable 0",
    "allocstall_normal {second}",
  ]

  movable_counters = movable_stalls.map(total => "allocstall_movable {total}")
  snapshot(10, [only], counters + movable_counters)
}

test "an empty zone's stalls aren't lost when a snapshot garbles or lacks their counter"
    with scenarios {
  missing = "a counter is missing, so no interval ends here: snapshot 10"
  is_garbled = each(true, false)
  damaged: List<Text> = if is_garbled { ["1x"] } else { [] }
  unread: List<Text> = if is_garbled {
    ["rec:22: the snapshot is incomplete: snapshot 10"]
  } else {
    ["rec:22: {missing}", "rec:42: {missing}"]
  }

  recording = [
    with_empty_movable(0, ["0"]),
    with_empty_movable(1, damaged),
    with_empty_movable(2, ["200"]),
    with_empty_movable(3, ["300"]),
  ]

  trace: List<Text> = [
    "# --zone 0/Normal=4000000:16000 --current 10",
    "0/Normal 22200 9000 500 101 10",
  ]

  expect_printed("", recording, trace, unread)
}
