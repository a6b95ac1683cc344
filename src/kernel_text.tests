// Snapshots in the kernel's own layout, for the tests of the whole command.

// Returns the 14 lines of a snapshot of a machine with one zone. The counts are running totals.
pub fn one_zone(
  scale: Int,
  free: Int,
  allocations: Int,
  refaults: Int,
  stalls: Int,
  reserve: Int = 16_000,
  boost: Int = 0,
) -> Text {
  """
    snapshot {scale}
    Node 0, zone   Normal
      per-node stats
          workingset_refault_anon 0
          workingset_refault_file {refaults}
      pages free     {free}
            boost    {boost}
            min      {reserve + boost}
            managed  4000000
    workingset_refault_anon 0
    workingset_refault_file {refaults}
    pgalloc_normal {allocations}
    allocstall_normal {stalls}
    end

    """
}

// Returns a snapshot of a machine whose Movable zone is empty. Its other numbers follow from the
// time. It has 20 lines, and one for each of `movable_stalls`.
pub fn with_empty_movable(second: Int, movable_stalls: [Text]) -> Text {
  movable = "Node 0, zone  Movable\n  pages free     0\n        boost    0\n"
    + "        min      0\n        managed  0\n"
  counters = movable_stalls.map(total => "allocstall_movable {total}\n").join("")
  one_zone(10, 22_000 + 100 * second, 9000 * second, 500 * second, second)
    .replace("managed  4000000\n", "managed  4000000\n{movable}")
    .replace("allocstall_normal", "pgalloc_movable 0\nallocstall_normal")
    .replace("end\n", "{counters}end\n")
}

// One zone's numbers in a snapshot. `refaults` is its node's running total.
pub data Normal { free: Int, size: Int, refaults: Int, reserve: Int = 4000, boost: Int = 0 }

// Returns a snapshot at factor 50, with one zone on each node. With one node, it has 15 lines.
pub fn of_nodes(zones: [Normal], allocations: Int, stalls: Int) -> Text {
  var text = "snapshot 50\n"
  for node, zone in zones {
    text += """
      Node {node}, zone   Normal
        per-node stats
            workingset_refault_anon 0
            workingset_refault_file {zone.refaults}
        pages free     {zone.free}
              boost    {zone.boost}
              min      {zone.reserve + zone.boost}
              managed  {zone.size}

      """
  }

  text + """
    workingset_refault_anon 0
    workingset_refault_file {zones.sum(zone => zone.refaults)}
    pgalloc_normal {allocations}
    allocstall_normal 0
    allocstall_movable {stalls}
    end

    """
}

// Returns three snapshots of a server whose Movable zone is empty, with all of a zone's lines.
pub fn server_recording() -> Text {
  server(
    free: (6500, 45_000),
    refaults: (100, 90_000),
    allocations: (700_000, 52_000_000),
    stalls: (40, 900),
  )
    + server((5000, 33_000), (300, 91_800), (701_000, 52_009_000), (40, 900))
    + server((6000, 47_000), (300, 94_301), (703_500, 52_037_000), (43, 1178))
}

fn server(
  free: (Int, Int),
  refaults: (Int, Int),
  allocations: (Int, Int),
  stalls: (Int, Int),
) -> Text {
  """
    snapshot 50
    Node 0, zone      DMA
      per-node stats
          workingset_nodes 17
          workingset_refault_anon {refaults.0}
          workingset_refault_file {refaults.1}
    {zone_body(3900, 16, 4000)}
    Node 0, zone    DMA32
    {zone_body(free.0, 1984, 496_000)}
    Node 0, zone   Normal
    {zone_body(free.1, 14_000, 3_500_000)}
    Node 0, zone  Movable
    {zone_body(0, 32, 0)}
    nr_free_pages {3900 + free.0 + free.1}
    workingset_refault_anon {refaults.0}
    workingset_refault_file {refaults.1}
    pgalloc_dma 512
    pgalloc_dma32 {allocations.0}
    pgalloc_normal {allocations.1}
    pgalloc_movable 0
    allocstall_dma 0
    allocstall_dma32 0
    allocstall_normal {stalls.0}
    allocstall_movable {stalls.1}
    pgalloc_device 0
    allocstall_device 0
    compact_stall 9
    end

    """
}

fn zone_body(free: Int, reserve: Int, size: Int) -> Text {
  gap = max(reserve / 4, size / 200)
  watermarks = """
      pages free     {free}
            boost    0
            min      {reserve}
            low      {reserve + gap}
            high     {reserve + 2 * gap}
            spanned  {size + size / 50}
            present  {size + size / 50}
            managed  {size}
            protection: (0, 0, 0, 0, 0)
    """

  if size == 0 { return watermarks }
  """
    {watermarks}
          nr_free_pages {free}
      pagesets
        cpu: 0
                  count:    305
                  high:     3586
                  high_min: 3586
      vm stats threshold: 36
      start_pfn:           4096
    """
}

// Returns three snapshots of two nodes, from a kernel that has one counter of refaults.
pub fn two_node_recording() -> Text {
  two_nodes(
    free: [2900, 11_000, 11_500],
    refaults: [1000, 5000],
    allocations: [100, 9000],
    stalls: [0, 10, 20],
  )
    + two_nodes([2800, 10_500, 10_200], [1104, 5030], [400, 16_001], [2, 13, 25])
    + two_nodes([2700, 10_000, 9000], [1104, 5031], [400, 16_004], [2, 13, 26])
}

fn two_nodes(free: [Int; 3], refaults: [Int; 2], allocations: [Int; 2], stalls: [Int; 3]) -> Text {
  """
    snapshot 10
    Node 0, zone      DMA
      per-node stats
          workingset_refault {refaults[0]}
    {short_body(0, 0, 0)}
    Node 0, zone    DMA32
    {short_body(free[0], 2000, 500_000)}
    Node 0, zone   Normal
    {short_body(free[1], 8000, 2_000_000)}
    Node 1, zone   Normal
      per-node stats
          workingset_refault {refaults[1]}
    {short_body(free[2], 8000, 2_000_000)}
    Node 1, zone  Movable
    {short_body(0, 0, 0)}
    workingset_refault {refaults.sum()}
    pgalloc_dma 0
    pgalloc_dma32 {allocations[0]}
    pgalloc_normal {allocations[1]}
    pgalloc_movable 0
    allocstall_dma {stalls[0]}
    allocstall_dma32 0
    allocstall_normal {stalls[1]}
    allocstall_movable {stalls[2]}
    end

    """
}

fn short_body(free: Int, reserve: Int, size: Int) -> Text {
  "  pages free     {free}\n        min      {reserve}\n        managed  {size}"
}
