// Snapshots in the kernel's own layout, for the tests of the whole command.

// `reserve` is the zone's MIN, which the kernel shows with the boost added.
pub data KernelZone { name: Text = "Normal", free: Int, size: Int, reserve: Int, boost: Int = 0 }

pub fn empty_zone(name: Str) -> KernelZone { KernelZone { name, free: 0, size: 0, reserve: 0 } }

// `refaults` is a running total.
pub data Node { refaults: Int, zones: List<KernelZone> }

// Returns a node that has one zone.
pub fn node_of(free: Int, size: Int, refaults: Int, reserve: Int = 4000, boost: Int = 0) -> Node {
  Node { refaults, zones: [KernelZone { free, size, reserve, boost }] }
}

// An older kernel has no boost, and one counter of refaults.
pub type Kernel = newer | older

// Returns a snapshot with just the lines that are read. `counters` are those of /proc/vmstat.
pub fn snapshot(scale: Int, nodes: [Node], counters: [Text], kernel: Kernel = :newer) -> Text {
  var lines: List<Text> = ["snapshot {scale}"]
  for number, node in nodes {
    for at, zone in node.zones {
      lines.push("Node {number}, zone {zone.name.pad_start(8)}")
      if at == 0 {
        lines.push("  per-node stats")
        lines += refault_lines(node.refaults, kernel).map(line => "      {line}")
      }

      lines.push("  pages free     {zone.free}")
      if kernel is :newer { lines.push("        boost    {zone.boost}") }
      lines += ["        min      {zone.reserve + zone.boost}", "        managed  {zone.size}"]
    }
  }

  lines += refault_lines(nodes.sum(node => node.refaults), kernel)
  lines.extend(counters)
  "{lines.join("\n")}\nend\n"
}

fn refault_lines(total: Int, kernel: Kernel) -> List<Text> {
  match kernel {
    :newer => ["workingset_refault_anon 0", "workingset_refault_file {total}"]
    :older => ["workingset_refault {total}"]
  }
}

pub fn normal_counters(allocations: Int, stalls: Int) -> List<Text> {
  ["pgalloc_normal {allocations}", "allocstall_normal {stalls}"]
}

// Returns the 14 lines of a snapshot of a machine with one zone. The counts are running totals.
pub fn one_zone(
  scale: Int,
  free: Int,
  allocations: Int,
  refaults: Int,
  stalls: Int,
  reserve: Int = 16_000,
  boost: Int = 0,
) -> Text {
  only = node_of(free, 4_000_000, refaults, reserve, boost)
  snapshot(scale, [only], normal_counters(allocations, stalls))
}

// Returns three snapshots of a server whose Movable zone is empty, with all of a zone's lines.
pub fn server_recording() -> Text {
  server(
    free: (6500, 45_000),
    refaults: (100, 90_000),
    allocations: (700_000, 52_000_000),
    stalls: (40, 900),
  )
    + server((5000, 33_000), (300, 91_800), (701_000, 52_009_000), (40, 900))
    + server((6000, 47_000), (300, 94_301), (703_500, 52_037_000), (43, 1178))
}

fn server(
  free: (Int, Int),
  refaults: (Int, Int),
  allocations: (Int, Int),
  stalls: (Int, Int),
) -> Text {
  """
    snapshot 50
    Node 0, zone      DMA
      per-node stats
          workingset_nodes 17
          workingset_refault_anon {refaults.0}
          workingset_refault_file {refaults.1}
    {zone_body(3900, 16, 4000)}
    Node 0, zone    DMA32
    {zone_body(free.0, 1984, 496_000)}
    Node 0, zone   Normal
    {zone_body(free.1, 14_000, 3_500_000)}
    Node 0, zone  Movable
    {zone_body(0, 32, 0)}
    nr_free_pages {3900 + free.0 + free.1}
    workingset_refault_anon {refaults.0}
    workingset_refault_file {refaults.1}
    pgalloc_dma 512
    pgalloc_dma32 {allocations.0}
    pgalloc_normal {allocations.1}
    pgalloc_movable 0
    allocstall_dma 0
    allocstall_dma32 0
    allocstall_normal {stalls.0}
    allocstall_movable {stalls.1}
    pgalloc_device 0
    allocstall_device 0
    compact_stall 9
    end

    """
}

fn zone_body(free: Int, reserve: Int, size: Int) -> Text {
  gap = max(reserve / 4, size / 200)
  watermarks = """
      pages free     {free}
            boost    0
            min      {reserve}
            low      {reserve + gap}
            high     {reserve + 2 * gap}
            spanned  {size + size / 50}
            present  {size + size / 50}
            managed  {size}
            protection: (0, 0, 0, 0, 0)
    """

  if size == 0 { return watermarks }
  """
    {watermarks}
          nr_free_pages {free}
      pagesets
        cpu: 0
                  count:    305
                  high:     3586
                  high_min: 3586
      vm stats threshold: 36
      start_pfn:           4096
    """
}

// Returns three snapshots of two nodes, from a kernel that has one counter of refaults.
pub fn two_node_recording() -> Text {
  two_nodes(
    free: [2900, 11_000, 11_500],
    refaults: [1000, 5000],
    allocations: [100, 9000],
    stalls: [0, 10, 20],
  )
    + two_nodes([2800, 10_500, 10_200], [1104, 5030], [400, 16_001], [2, 13, 25])
    + two_nodes([2700, 10_000, 9000], [1104, 5031], [400, 16_004], [2, 13, 26])
}

fn two_nodes(free: [Int; 3], refaults: [Int; 2], allocations: [Int; 2], stalls: [Int; 3]) -> Text {
  dma32 = KernelZone { name: "DMA32", free: free[0], size: 500_000, reserve: 2000 }
  normal = KernelZone { free: free[1], size: 2_000_000, reserve: 8000 }
  other_normal = KernelZone { ..normal, free: free[2] }
  nodes = [
    Node { refaults: refaults[0], zones: [empty_zone("DMA"), dma32, normal] },
    Node { refaults: refaults[1], zones: [other_normal, empty_zone("Movable")] },
  ]

  counters: List<Text> = [
    "pgalloc_dma 0",
    "pgalloc_dma32 {allocations[0]}",
    "pgalloc_normal {allocations[1]}",
    "pgalloc_movable 0",
    "allocstall_dma {stalls[0]}",
    "allocstall_dma32 0",
    "allocstall_normal {stalls[1]}",
    "allocstall_movable {stalls[2]}",
  ]

  snapshot(10, nodes, counters, :older)
}
