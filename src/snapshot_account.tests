// Random recordings of snapshots, with a plain account of the trace that they have to give. That's
// taken from README.md, and shares no code with the program.
import random

const zone_names: List<Text> = ["DMA", "DMA32", "Normal", "HighMem", "Movable"]
const kind_names: List<Text> = ["dma", "dma32", "normal", "high", "movable"]

data KernelZone { node: Int, kind: Int, size: Int, min: Int, free: Int = 0, boost: Int = 0 }

// What the kernel would show at one time. Counters are listed by kind, or by node.
data Kernel {
  scale: Int,
  zones: List<KernelZone>,
  allocations: List<Int>,
  stalls: List<Int>,
  anon: List<Int>,
  file: List<Int>,
  is_older: Bool,
}

type Damage = nothing | no_end | no_free | no_factor

type Flaw = garbled | repeated | missing

// `place` is the counter's position in Kernel.counters, where those of the kinds come first.
data BadCounter { place: Int, flaw: Flaw }

data Shot { kernel: Kernel, damage: Damage, has_stray_line: Bool, bad_counter: BadCounter? = none }

pub data RecordingFile { name: Text, shots: List<Shot> }

fn random_kernel(edit rng: random.Rng) -> Kernel {
  nodes = rng.between(1, 3)
  var zones = List<KernelZone>()
  for node in 0..nodes {
    always_there = rng.below(5)
    for kind in 0..5 {
      // Sizes are often alike, so that there are ties.
      size = if rng.chance(0.5) { 100_000 } else { rng.between(3000, 1 << 30) }
      if kind == always_there or rng.chance(0.3) {
        zones.push(KernelZone { node, kind, size, min: size / 250 })
      } else if rng.chance(0.5) {
        zones.push(KernelZone { node, kind, size: 0, min: 32 })
      }
    }
  }

  Kernel {
    scale: rng.between(1, 300),
    zones,
    allocations: List.filled(5, 1 << 50),
    stalls: List.filled(5, 7),
    anon: List.filled(nodes, 0),
    file: List.filled(nodes, 900),
    is_older: rng.chance(0.3),
  }
}

fn grow(edit counters: List<Int>, most: Int, edit rng: random.Rng) {
  for edit counter in counters {
    if rng.chance(0.6) {
      counter += rng.below(if rng.chance(0.5) { 5 } else { most })
    }

    if rng.chance(0.01) { counter = max(counter - 1, 0) }
  }
}

fn Kernel.run_a_second(edit self, edit rng: random.Rng) {
  grow(edit @allocations, 50_000, edit rng)
  grow(edit @stalls, 100, edit rng)
  grow(edit @file, 5000, edit rng)
  if not @is_older { grow(edit @anon, 5000, edit rng) }
  if rng.chance(0.1) { @scale = rng.between(1, 300) }
  for edit zone in @zones {
    zone.free = rng.between(0, zone.size / 20)
    zone.boost = if @is_older or rng.chance(0.7) { 0 } else { rng.below(9000) }
  }
}

pub fn random_files(edit rng: random.Rng) -> List<RecordingFile> {
  var kernel = random_kernel(edit rng), files = List<RecordingFile>()
  for name in ["-", "b", "c"].first_items(rng.between(1, 3)) {
    var shots = List<Shot>()
    for _ in 0..rng.below(9) {
      kernel.run_a_second(edit rng)
      if rng.chance(0.03) { kernel = random_kernel(edit rng) }

      // A zone's reserve sometimes changes, and then changes back.
      var shown = copy kernel
      if rng.chance(0.05) { shown.zones[rng.below(shown.zones.size)].min += 1 }
      damage = if rng.chance(0.85) { Damage.nothing } else { Damage.all[rng.between(1, 3)] }
      shots.push(Shot {
        kernel: shown,
        damage,
        has_stray_line: damage != :no_end and rng.chance(0.05),
      })
    }

    files.push(RecordingFile { name, shots })
  }

  files
}

// Returns a number that's often on the edge of what's allowed, or just past it.
fn drifted(number: Int, per_mille: Int, edit rng: random.Rng) -> Int {
  edge = number * per_mille / 1000
  distance = if rng.chance(0.03) {
    edge + 1
  } else if rng.chance(0.5) {
    edge
  } else {
    rng.between(0, edge)
  }

  if rng.chance(0.5) { number + distance } else { number - distance }
}

// Moves the sizes and MINs of most snapshots, and leaves some of their zones wholly free.
pub fn add_drift(edit files: List<RecordingFile>, per_mille: Int, edit rng: random.Rng) {
  for edit file in files {
    for edit shot in file.shots {
      if rng.chance(0.4) { continue }
      for edit zone in shot.kernel.zones {
        if zone.size == 0 { continue }
        zone.size = drifted(zone.size, per_mille, edit rng)
        zone.min = drifted(zone.min, per_mille, edit rng)
        if rng.chance(0.2) { zone.free = zone.size }
      }
    }
  }
}

// Spoils one kind's counter in some snapshots, and often in the same way as in the one before.
pub fn spoil_counters(edit files: List<RecordingFile>, edit rng: random.Rng) {
  var bad = BadCounter { place: 9, flaw: :missing }
  for edit file in files {
    for edit shot in file.shots {
      if rng.chance(0.3) {
        bad = BadCounter { place: rng.below(10), flaw: Flaw.all[rng.below(3)] }
      }

      if rng.chance(0.3) { shot.bad_counter = bad }
    }
  }
}

fn Shot.is_complete(self) -> Bool {
  if @damage is not :nothing { return false }
  bad = @bad_counter else return true
  bad.flaw is :missing and @kernel.real_zones().all(zone => zone.kind != bad.place % 5)
}

fn Shot.counter_lines(self, place: Int, name: Str) -> List<Text> {
  line = "{name} {@kernel.counters()[place]}"
  if @bad_counter?.place != place { return [line] }
  match @bad_counter?.flaw {
    some(:garbled) => ["{line}x"]
    some(:repeated) => [line, line]
    some(:missing) | none => []
  }
}

// Returns the kernel with 0 for each counter that either snapshot lacks.
fn Shot.seen_beside(self, other: Shot) -> Kernel {
  var kernel = copy @kernel
  for bad in [@bad_counter, other.bad_counter] {
    place = bad?.place else continue
    if place < 5 { kernel.allocations[place] = 0 } else { kernel.stalls[place - 5] = 0 }
  }

  kernel
}

fn Shot.lines(self) -> List<Text> {
  kernel = @kernel
  var lines: List<Text> = [
    if @damage is :no_factor { "snapshot" } else { "snapshot {kernel.scale}" },
  ]
  for at, zone in kernel.zones {
    lines.push("Node {zone.node}, zone {zone_names[zone.kind].pad_start(8)}")
    if at == 0 or kernel.zones[at - 1].node != zone.node {
      lines += kernel.refault_lines("      ", kernel.anon[zone.node], kernel.file[zone.node])
    }

    if @damage is not :no_free { lines.push("  pages free     {zone.free}") }
    if not kernel.is_older { lines.push("        boost    {zone.boost}") }
    lines += ["        min      {zone.min + zone.boost}", "        managed  {zone.size}"]
  }

  lines += kernel.refault_lines("", kernel.anon.sum(), kernel.file.sum())
  for kind, name in kind_names {
    lines += @counter_lines(kind, "pgalloc_{name}") + @counter_lines(5 + kind, "allocstall_{name}")
  }

  if @damage is not :no_end { lines.push("end") }
  if @has_stray_line { lines.push("Terminated") }
  lines
}

fn Kernel.refault_lines(self, indent: Str, anon: Int, file: Int) -> List<Text> {
  if @is_older { return ["{indent}workingset_refault {file}"] }
  ["{indent}workingset_refault_anon {anon}", "{indent}workingset_refault_file {file}"]
}

pub fn RecordingFile.lines(self) -> List<Text> { @shots.flat_map(shot => shot.lines()) }

fn KernelZone.name(self) -> Text { "{@node}/{zone_names[@kind]}" }

fn Kernel.real_zones(self) -> List<KernelZone> { @zones.filter(zone => zone.size > 0) }

fn Kernel.zone_options(self) -> Text {
  @real_zones().map(zone => "--zone {zone.name()}={zone.size}:{zone.min}").join(" ")
}

fn Kernel.is_near(self, machine: [KernelZone], per_mille: Int) -> Bool {
  zones = @real_zones()
  if zones.map(zone => zone.name()) != machine.map(zone => zone.name()) { return false }
  for at, zone in zones {
    for (number, standard) in [(zone.size, machine[at].size), (zone.min, machine[at].min)] {
      if max(number - standard, standard - number) > standard * per_mille / 1000 { return false }
    }
  }

  true
}

fn Kernel.counters(self) -> List<Int> { @allocations + @stalls + @anon + @file }

fn share(amount: Int, zone: KernelZone, group: [KernelZone]) -> Int {
  whole = group.sum(each => each.size)
  first_largest = group.first_where(each => group.all(other => other.size <= each.size))
  left = amount - group.sum(each => amount * each.size / whole)
  amount * zone.size / whole + if first_largest?.name() == zone.name() { left } else { 0 }
}

fn share_by_kind(before: [Int], after: [Int], zone: KernelZone, zones: [KernelZone]) -> Int {
  kinds = zones.map(each => each.kind)
  var amount = 0
  for kind in 0..5 {
    receiver = kinds.filter(each => each <= kind).max() else kinds.min()
    if receiver == zone.kind { amount += after[kind] - before[kind] }
  }

  share(amount, zone, zones.filter(each => each.kind == zone.kind))
}

fn sample_lines(a: Kernel, b: Kernel, machine: [KernelZone]) -> List<Text> {
  zones = a.real_zones()
  zones.map(zone => {
    node = zone.node
    grown = b.anon[node] + b.file[node] - a.anon[node] - a.file[node]
    refaults = share(grown, zone, zones.filter(each => each.node == node))
    burst = share_by_kind(a.allocations, b.allocations, zone, zones)
    stalls = share_by_kind(a.stalls, b.stalls, zone, zones)
    size = machine.first_where(each => each.name() == zone.name())?.size else panic("it's near")
    "{zone.name()} {min(zone.free, size)} {burst} {refaults} {stalls} {a.scale}"
  })
}

pub data Account { options: Text = "", samples: List<Text> = [], unread: List<Text> = [] }

// `per_mille` is --max-drift, in thousandths.
pub fn account_of(files: [RecordingFile], per_mille: Int) -> Account {
  complete = files.flat_map(file => file.shots.filter(shot => shot.is_complete()))
  machine = complete.last()?.kernel.real_zones() else []
  zone_options = complete.last()?.kernel.zone_options() else ""
  var account = Account {
    options: "{zone_options} --current {complete.last()?.kernel.scale else 10}",
  }

  for file in files {
    var number = 1
    for at, shot in file.shots {
      lines = shot.lines()
      var reason = ""
      if not shot.is_complete() {
        reason = "the snapshot is incomplete"
      } else if not shot.kernel.is_near(machine, per_mille) {
        reason = "the zones differ from the last snapshot's"
      } else if file.shots.get(at - 1) is some(earlier)
          and earlier.is_complete()
          and earlier.kernel.is_near(machine, per_mille) {
        if earlier.bad_counter != shot.bad_counter {
          reason = "a counter is missing, so no interval ends here"
        }

        (before, after) = (earlier.seen_beside(shot), shot.seen_beside(earlier))
        for index, counter in before.counters() {
          if after.counters()[index] < counter {
            reason = "a counter fell, so no interval ends here"
          }
        }

        if reason == "" { account.samples += sample_lines(before, after, machine) }
      }

      if reason != "" {
        account.unread.push("{file.name}:{number}: {reason}: {lines[0]}")
      }

      number += lines.size
      if shot.has_stray_line {
        account.unread.push(
          "{file.name}:{number - 1}: the line is outside any snapshot: Terminated"
        )
      }
    }
  }

  account
}
