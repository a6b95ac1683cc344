// Random machines, options and traces for the whole command, with a plain account of what it has to
// print. That's taken from SPEC.md and README.md, and shares no code with the program.
import random

pub data ZoneSample { free: Int, burst: Int, refaults: Int, stalls: Int, scale: Int? = none }
pub data MachineZone { name: Text, size: Int, min: Int, samples: List<ZoneSample> }

// Gaps are in millionths of a zone, and prices in microseconds. The defaults are README.md's.
pub data Machine {
  zones: List<MachineZone> = [],
  current: Int = 10,
  min_scale: Int = 1,
  max_scale: Int = 3000,
  min_gap: Int = 0,
  max_gap: Int = 100_000,
  refault_cost: Int = 100,
  stall_cost: Int = 5000,
}

// Returns a number from 1 to `most`, which is as likely to have few digits as many.
fn any_size(edit rng: random.Rng, most: Int) -> Int {
  F64(most).pow(rng.float()).round().to_int_clamped(1, most)
}

pub fn random_machine(edit rng: random.Rng) -> Machine {
  var machine = Machine {}, size = 1, reserve = 0
  for at in 0..any_size(edit rng, 20) {
    // A zone often has the last one's size and min, as on a server with several NUMA nodes.
    if at == 0 or rng.chance(0.6) {
      size = 300 + any_size(edit rng, 1 << 36)
      reserve = size / rng.between(30, 3000)
    }

    count = if rng.chance(0.2) { 0 } else { any_size(edit rng, 12) }
    samples = List.filled_by(count, _ => ZoneSample {
      free: reserve / 2 + any_size(edit rng, size / 10),
      burst: any_size(edit rng, size / 10),
      refaults: rng.below(5000),
      stalls: if rng.chance(0.5) { 0 } else { any_size(edit rng, 5000) },
    })

    machine.zones.push(MachineZone { name: "zone{at}", size, min: reserve, samples })
  }

  if rng.chance(0.6) { machine.current = any_size(edit rng, 3000) }
  if rng.chance(0.4) { machine.min_scale = any_size(edit rng, 3000) }
  if rng.chance(0.4) { machine.max_scale = rng.between(machine.min_scale, 3000) }
  if rng.chance(0.6) { machine.max_gap = rng.between(1, 500_000) }
  if rng.chance(0.5) {
    machine.min_gap = rng.below(machine.max_gap) / any_size(edit rng, 100)
  }

  if rng.chance(0.5) { machine.refault_cost = any_size(edit rng, 100_000) - 1 }
  if rng.chance(0.5) { machine.stall_cost = any_size(edit rng, 2_000_000) - 1 }
  machine
}

// Returns a machine whose zones never stalled, so that narrowing their gaps looks like a saving.
// The bursts are about as large as a gap, and some were traced under other factors.
pub fn quiet_machine(edit rng: random.Rng) -> Machine {
  var machine = random_machine(edit rng)
  machine.current = rng.between(1, 600)
  for edit zone in machine.zones {
    gap = zone.gap(machine.current)
    for edit sample in zone.samples {
      sample.free = zone.min + 2 * gap
      sample.burst = rng.between(0, gap + gap / 4) / any_size(edit rng, 4)
      sample.stalls = 0
      if rng.chance(0.2) { sample.scale = rng.between(1, 600) }
    }
  }

  machine
}

// An option is left out if it has its default.
pub fn Machine.arguments(self) -> Text {
  var words = @zones.map(zone => "--zone {zone.name}={zone.size}:{zone.min}")
  usual = Machine {}
  if @current != usual.current { words.push("--current {@current}") }
  if @min_scale != usual.min_scale { words.push("--min-scale {@min_scale}") }
  if @max_scale != usual.max_scale { words.push("--max-scale {@max_scale}") }
  if @min_gap != usual.min_gap { words.push("--min-gap 0.{@min_gap.zero_pad(6)}") }
  if @max_gap != usual.max_gap { words.push("--max-gap 0.{@max_gap.zero_pad(6)}") }
  if @refault_cost != usual.refault_cost { words.push("--refault-cost {@refault_cost}us") }
  if @stall_cost != usual.stall_cost { words.push("--stall-cost {@stall_cost}us") }
  words.join(" ")
}

pub fn MachineZone.lines(self) -> List<Text> {
  @samples.map(each => {
    ending = if each.scale is some(scale) { " {scale}" } else { "" }
    "{@name} {each.free} {each.burst} {each.refaults} {each.stalls}{ending}"
  })
}

pub fn MachineZone.gap(self, scale: Int) -> Int { max(@min / 4, @size * scale / 10_000) }

pub fn Machine.allowed_scales(self) -> List<Int> {
  var allowed = List<Int>()
  for scale in @min_scale..=@max_scale {
    fits = @zones.all(zone => {
      gap = zone.gap(scale)
      @min_gap * zone.size <= gap * 1_000_000 <= @max_gap * zone.size
        and zone.min + 2 * gap <= zone.size
    })

    if fits { allowed.push(scale) }
  }

  allowed
}

pub fn Machine.margin(self, zone: MachineZone) -> Int? {
  largest_burst = try zone.samples.map(each => each.burst).max()
  traced_gaps = zone.samples.map(each => zone.gap(each.scale else @current))
  ([largest_burst, zone.gap(@current)] + traced_gaps).min()
}

// Returns the factors that may be recommended.
pub fn Machine.considered_scales(self) -> List<Int> {
  allowed = @allowed_scales()
  margins = @zones.filter_map(zone => @margin(zone).map(margin => (zone, margin)))
  roomy = allowed.filter(scale => margins.all(((zone, margin)) => zone.gap(scale) >= margin))
  if roomy.is_empty() { allowed.last_items(1) } else { roomy }
}

// Returns the lines that follow the allowed range, if this factor is recommended.
pub fn Machine.range_remarks(self, scale: Int) -> List<Text> {
  allowed = @allowed_scales()
  var lines = List<Text>()
  if allowed.first() == scale or allowed.last() == scale {
    lines.push("{scale} is at the end of that range.")
  }

  for zone in @zones {
    margin = @margin(zone) else continue
    if zone.gap(scale) < margin {
      lines.push(
        "Zone {zone.name} needs a margin of {margin} pages, and the limits don't allow it."
      )
    } else if allowed.has(scale - 1) and zone.gap(scale - 1) < margin {
      lines.push("Zone {zone.name} keeps a margin of {margin} pages, so no lower factor was tried.")
    }
  }

  lines
}

pub fn Machine.recorded_cost(self, zone: MachineZone) -> Int {
  zone.samples.sum(each => each.refaults * @refault_cost + each.stalls * @stall_cost)
}
