// Returns the nine lines of a snapshot of one zone.
fn shot(
  allocations: u64,
  scale: Int = 10,
  reserve: Int = 40,
  name: Str = "0, zone Normal",
  size: Int = 9000,
) -> Text {
  """
    snapshot {scale}
    Node {name}
      workingset_refault 0
      pages free 70
      min {reserve}
      managed {size}
    pgalloc_normal {allocations}
    allocstall_normal 0
    end

    """
}

fn read_files(files: [Text], max_drift: Fraction = 0.01) -> History {
  var history = History(max_drift)
  for at, file in files {
    lines = file.split('\n').list()
    for index, bytes in lines {
      has_ending = index + 1 < lines.size
      if has_ending or bytes != "" {
        history.add(Line { file: "{at}", number: index + 1, bytes, has_ending })
      }
    }

    history.end_file()
  }

  history
}

fn bursts(files: [Text], max_drift: Fraction = 0.01) -> List<Int> {
  zone_traces = read_files(files, max_drift).to_trace(10).zone_traces
  zone_traces.flat_map(zone_trace => zone_trace.samples.map(sample => Int(sample.burst)))
}

fn name_of(problem: input_lines.Problem) -> Text {
  if problem is :no_interval(reason) { reason.name } else { "{problem}" }
}

fn listed(files: [Text], max_drift: Fraction = 0.01) -> List<Text> {
  unread = read_files(files, max_drift).to_trace(10).unread
  unread.map(each => "{each.line.file}:{each.line.number} {name_of(each.problem)}")
}

test "neighbours in one file make an interval" {
  files = [shot(1) + shot(3) + shot(6), shot(10), "", shot(15) + shot(21)]
  expect bursts(files) == [2, 3, 6] and listed(files).is_empty()
}

test "a line outside any snapshot is listed, unless it's blank or a comment" {
  files = ["# a note\n \nend\n{shot(1)}stray\n# a\rb\n{shot(3)}snaps"]
  expect bursts(files) == [2]
  expect listed(files) == [3, 13, 14, 24].map(number => "0:{number} outside_snapshot")
}

test "an incomplete snapshot is listed, and no interval ends, begins or passes there" {
  (part, damage) = each(("end", "#"), ("end", "end 1"), ("min", "low"), ("snapshot 10", "snapshot"))
  files = [shot(1) + shot(3) + shot(6).replace(part, damage) + shot(10) + shot(15)]
  expect bursts(files) == [2, 5] and listed(files) == ["0:19 incomplete"]
}

test "a snapshot that's cut off anywhere is incomplete, and the next file can't finish it" {
  whole = shot(6, scale: 200)
  files = [shot(1) + shot(3) + whole.first_bytes(each("snapshot".size..whole.size)), "end\n"]
  expect bursts(files) == [2] and listed(files) == ["0:19 incomplete", "1:1 outside_snapshot"]
  expect read_files(files).last_scale() == 10
}

test "the last complete snapshot gives the zones and the factor" {
  other = each(shot(6, reserve: 41), shot(6, name: "1, zone Normal"), shot(6).replace("9000", "99"))
  files = [shot(1) + shot(3) + other + other + shot(10) + shot(15), shot(0, scale: 77)]
  expect bursts(files) == [2, 5] and listed(files) == ["0:19 other_zones", "0:28 other_zones"]
  expect read_files(files).last_scale() == 77

  expect bursts([shot(1) + shot(3), other]).is_empty()
  expect listed([shot(1) + shot(3), other]) == ["0:1 other_zones", "0:10 other_zones"]
}

test "the same zones in another order are other zones" {
  second = "Node 1, zone Normal\n workingset_refault 0\n pages free 1\n min 1\n managed 9\n"
  (after, before) = (shot(1).replace("end", "{second}end"), shot(3).replace("Node", "{second}Node"))
  expect listed([after + before]) == ["0:1 other_zones"]
}

test "a snapshot whose counter fell is listed, and can begin the next interval" {
  files = [shot(5) + shot(4) + shot(6)]
  expect bursts(files) == [2] and listed(files) == ["0:10 counter_fell"]
}

test "a fall is listed only where there would otherwise be an interval" {
  expect listed([shot(5), shot(4)]).is_empty()
  expect listed([shot(5) + "snapshot 10\n" + shot(4)]) == ["0:10 incomplete"]
  expect listed([shot(5, reserve: 1) + shot(4, reserve: 1) + shot(3)])
    == ["0:1 other_zones", "0:10 other_zones"]
}

test "a counter that comes or goes is treated like a fall" {
  extra = shot(3).replace("end", "allocstall_movable 0\nend")
  expect bursts([shot(1) + extra + extra + shot(6) + shot(10)]) == [0, 4]
  expect listed([shot(1) + extra + extra + shot(6) + shot(10)])
    == ["0:10 counter_missing", "0:30 counter_missing"]

  expect listed([shot(1), extra]).is_empty()
  expect listed([shot(1, reserve: 1) + extra]) == ["0:1 other_zones"]
}

test "an older kernel's counter of refaults doesn't stand in for the newer two" {
  newer = shot(3).replace("refault 0", "refault_anon 50\n workingset_refault_file 0")
  expect bursts([shot(1) + newer]).is_empty()
  expect listed([shot(1) + newer]) == ["0:10 counter_missing"]
}

test "growth that no sample could hold is an impossible number" {
  files = [shot(1) + shot(u64.max_value()) + shot(3) + shot(6)]
  expect bursts(files) == [3] and listed(files) == ["0:10 incomplete"]
}

test "with no complete snapshot there are no zones" {
  history = read_files(["snapshot 10\nend\n"])
  expect history.to_trace(10).zone_traces.is_empty() and history.last_scale() is none
}

test "a snapshot that's too far off begins no interval, however near its neighbour is" {
  allocations: u64 = each(0, 9)
  files = [shot(allocations, size: 8909) + shot(3, size: 8910) + shot(7)]
  expect bursts(files) == [4] and listed(files) == ["0:1 other_zones"]
}

test "drift is measured from the last complete snapshot of any file" {
  earlier = shot(1, size: 8910) + shot(3, size: 9090)
  expect bursts([earlier, shot(0)]) == [2] and listed([earlier, shot(0)]).is_empty()
  expect bursts([earlier]).is_empty() and listed([earlier]) == ["0:1 other_zones"]
}

test "growth is impossible only between neighbours that may both have the machine's zones" {
  files = [shot(0, size: 8910) + shot(u64.max_value(), size: 9090) + shot(3) + shot(6)]
  expect bursts(files) == [3] and listed(files) == ["0:10 incomplete"]

  drifted = [shot(1) + shot(3) + shot(u64.max_value(), size: 9001)]
  expect bursts(drifted) == [2] and listed(drifted) == ["0:19 incomplete"]
  expect listed(drifted, max_drift: 0) == ["0:1 other_zones", "0:10 other_zones"]
}
