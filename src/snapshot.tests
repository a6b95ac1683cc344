const zoneinfo = """
  Node 0, zone      DMA
    per-node stats
        workingset_nodes 17
        workingset_refault_anon 100
        workingset_refault_file 900
    pages free     0
          min      32
          managed  0
  Node 0, zone   Normal
    pages free     450
          boost    50
          min      190
          low      315
          managed  35000
        nr_free_pages 451
    pagesets
      cpu: 0
                high_min: 3586
  """

const vmstat = """
  workingset_refault_anon 7
  workingset_refault_file 8
  pgalloc_normal 5200
  pgalloc_device 3
  allocstall_normal 40
  allocstall_movable 90
  """

const whole = "{zoneinfo}\n{vmstat}"

fn read(text: Str, factor: Str = " 50") -> Snapshot? {
  var draft = Draft(factor)
  for line in text.lines() { draft.add(line) }
  draft.finish()
}

fn read_with(part: Str, replacement: Str) -> Snapshot? {
  expect whole.count(part) == 1
  read(whole.replace(part, replacement))
}

test "a snapshot has its zones that aren't empty, and the counters that matter" {
  zone = Zone { name: "0/Normal", size: 35000, min: 140 }
  expect read(whole) == Snapshot {
    scale: 50,
    states: [ZoneState { zone, node: 0, kind: :normal, free: 450 }],
    counters: Map.of_pairs([
      (Counter.anon_refaults(0), u64(100)),
      (Counter.file_refaults(0), u64(900)),
      (Counter.allocations(:normal), u64(5200)),
      (Counter.stalls(:normal), u64(40)),
      (Counter.stalls(:movable), u64(90)),
    ]),
  }
}

test "an older kernel has no boost, and one counter of refaults" {
  expect read_with("boost    50", "")?.states.first()?.zone.min == 190

  older = whole.replace("refault_anon 100", "x").replace("refault_file 900", "refault 1000")
  expect read(older)?.states == read(whole)?.states
  expect read(older)?.counters == Map.of_pairs([
    (Counter.undivided_refaults(0), u64(1000)),
    (Counter.allocations(:normal), u64(5200)),
    (Counter.stalls(:normal), u64(40)),
    (Counter.stalls(:movable), u64(90)),
  ])
}

test "what isn't needed makes no difference" {
  (part, replacement) = each(
    ("pages free     0", ""),
    ("min      32", "min x"),
    ("low      315", "pages scanned 3"),
    ("workingset_nodes 17", "workingset_refault 5"),
    ("workingset_nodes 17", "workingset_refault x"),
    ("workingset_refault_anon 7", "workingset_refault_anon x"),
    ("pgalloc_device 3", "pgalloc_device many"),
    ("pgalloc_device 3", "Node 0, zone   Normal  12  7  0"),
    ("managed  35000", "managed\t35000 \r"),
  )

  expect read_with(part, replacement) == read(whole)
}

test "a snapshot is no use without each number that's needed" {
  line = each(
    "workingset_refault_anon 100",
    "workingset_refault_file 900",
    "managed  0",
    "pages free     450",
    "min      190",
    "managed  35000",
    "pgalloc_normal 5200",
    "allocstall_normal 40",
  )

  name = line.cut_last(' ').0
  damaged = each("", "{name}", "{name} -1", "{name} 1.5", "{line} 1", "{line}\n {line}")
  expect read_with(line, damaged) is none
  expect read_with(line, "{name} 18446744073709551616") is none
}

test "a snapshot is no use if it garbles or repeats a counter, even one that no zone needs" {
  name = each(
    "pgalloc_dma",
    "allocstall_high",
    " workingset_refault_anon",
    " workingset_refault_file",
    " workingset_refault",
  )

  with_empty_node = "{whole}\nNode 1, zone Normal\n  managed 0\n{name}"
  expect read("{with_empty_node} 1") is not none
  expect read(with_empty_node + each("", " many", " -1", " 1 1", " 1\n{name} 1")) is none
}

test "a number is possible up to its limit, and no further" {
  (line, limit) = each(
    ("pages free     450", 35000),
    ("boost    50", 190),
    ("min      190", 35050),
    ("managed  35000", 1 << 40),
  )

  name = line.cut_last(' ').0
  expect read_with(line, "{name} {limit}") is not none
  expect read_with(line, "{name} {limit + 1}") is none
  expect read_with("5200", "18446744073709551615") is not none
  expect read_with("boost    50", "boost x") is none
}

test "the factor is one that the kernel accepts" {
  expect read(whole, " 3000 ")?.scale == 3000
  expect read(whole, each("", " 0", " 3001", " ten", " 10 20")) is none
}

test "there has to be a zone, and each has a name of its own that --zone would take" {
  expect read(vmstat) is none and read_with("managed  35000", "managed 0") is none
  expect read("{whole}\nNode 0, zone Normal\n  pages free 1\n  min 1\n  managed 9") is none
  heading = each("Node x, zone DMA", "Node 0 zone DMA", "Node 0, zone a=b", "Node 0, zone \u{1b}c")
  expect read("{heading}\n  managed 0\n{whole}") is none
}

test "each node needs its own refaults, unless it has no memory" {
  expect read("{whole}\nNode 1, zone Normal\n  managed 0") == read(whole)
  expect read("{whole}\nNode 1, zone Normal\n  pages free 1\n  min 1\n  managed 9") is none
}

test "a zone's name gives its kind" {
  expect read_with("Normal", "HighMem") is none
  expect read(whole.replace("Normal", "HighMem").replace("_normal", "_high"))?.states.first()?.kind
    == :high
  expect read_with("Normal", "Device")?.states.map(state => state.kind is none) == [true]
}
