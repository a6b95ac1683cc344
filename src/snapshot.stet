// Reads one snapshot of /proc/zoneinfo and /proc/vmstat.
import ./zones { Pages, Scale, Zone }

// These are in order from the lowest. A case's name is how the names of its counters end.
pub table Kind | zone_name: Str {
  dma          | "DMA"
  dma32        | "DMA32"
  normal       | "Normal"
  high         | "HighMem"
  movable      | "Movable"
}

pub type Node = u64

// One of the kernel's running totals. Older kernels don't divide a node's refaults in two.
pub type Counter =
  | allocations(Kind)
  | stalls(Kind)
  | anon_refaults(Node)
  | file_refaults(Node)
  | undivided_refaults(Node)

pub data ZoneState { zone: Zone, node: Node, kind: Kind?, free: Pages } where free <= zone.size

pub data Snapshot { scale: Scale, states: List<ZoneState>, counters: Map<Counter, u64> }
  where not states.is_empty()

pub fn Snapshot.zones(self) -> List<Zone> { @states.map(state => state.zone) }

// A line such as `Node 0, zone Normal`.
data Heading { node: Node, name: Text }

type Field = free | min | boost | managed

// What a number stands for. A zone's field is labelled with the position of its heading.
type Label = field(Int, Field) | counter(Counter)

// A snapshot whose `end` hasn't been read yet.
pub type Draft {
  scale: Scale?,
  headings: List<Heading> = [],
  has_bad_heading: Bool = false,
  numbers: Map<Label, u64?> = Map(),  // It's none if it couldn't be read, or was given twice.
}

// `factor` is what follows the word `snapshot`.
pub fn Draft.new(factor: [u8]) -> Draft { Draft { scale: zones.parse_scale(factor.trim()) } }

// Returns a line's first word, and all that follows it.
pub fn cut_word(line: [u8]) -> ([u8], [u8]) {
  text = line.trim_start()
  end = text.find_where(byte => byte.is_space()) else text.size
  (text[..end], text[end..])
}

pub fn Draft.add(edit self, line: [u8]) {
  (word, rest) = cut_word(line)
  is_indented = line.first() is some(byte) and byte.is_space()
  match word {
    "Node" => @add_heading(rest)
    "pages" if cut_word(rest) is ("free", digits) => @add_field(:free, digits)
    "min" => @add_field(:min, rest)
    "boost" => @add_field(:boost, rest)
    "managed" => @add_field(:managed, rest)
    else => {
      if kind_counter(word) is some(counter) {
        @add_number(:counter(counter), rest)
      } else if is_indented
          and @headings.last()?.node is some(node)
          and node_counter(word, node) is some(counter) {
        @add_number(:counter(counter), rest)
      }
    }
  }
}

fn kind_counter(word: [u8]) -> Counter? {
  if word.strip_prefix("pgalloc_") is some(name) { return :allocations(try parse_kind(name)) }
  :stalls(try parse_kind(try word.strip_prefix("allocstall_")))
}

fn parse_kind(name: [u8]) -> Kind? { Kind.from_name(try name.utf8()) }

fn node_counter(word: [u8], node: Node) -> Counter? {
  match word {
    "workingset_refault_anon" => :anon_refaults(node)
    "workingset_refault_file" => :file_refaults(node)
    "workingset_refault" => :undivided_refaults(node)
    else => none
  }
}

fn Draft.add_heading(edit self, rest: [u8]) {
  [number, "zone", name] = rest.words().list() else return

  // The name has to be safe to print, and to give to --zone.
  is_plain = name.all(byte => byte is '!'..='~' and byte != '=')
  if is_plain and number.strip_suffix(",")?.to_u64() is some(node) {
    @headings.push(Heading { node, name: name.utf8_lossy() })
  } else {
    @has_bad_heading = true
  }
}

fn Draft.add_field(edit self, field: Field, digits: [u8]) {
  if not @headings.is_empty() { @add_number(:field(@headings.size - 1, field), digits) }
}

fn Draft.add_number(edit self, label: Label, digits: [u8]) {
  @numbers[label] = if @numbers.has(label) { none } else { digits.trim().to_u64() }
}

// Returns none if a number that's needed is missing or impossible, or if any counter is impossible.
pub fn Draft.finish(self) -> Snapshot? {
  // A counter that was garbled or repeated never passes for one that the kernel doesn't have.
  claim if result is some(snapshot) {
    every label, number in @numbers {
      if label is :counter(counter) and not @is_superseded(counter) {
        number is not none and snapshot.counters.has(counter)
      }
    }
  }

  // A zone comes twice if a recording was cut off mid-line, and another was added to its file.
  if @has_bad_heading or Set.of(@headings).size < @headings.size { return none }

  var states = List<ZoneState>()
  for at, heading in @headings {
    size = try Pages.of(try @number(:field(at, :managed)))
    if size > 0 { states.push(try @zone_state(at, heading, size)) }
  }

  counters = try @counters()
  if states.is_empty() or not states.all(state => has_counters_for(state, counters)) { return none }
  Snapshot { scale: try @scale, states, counters }
}

fn Draft.number(self, label: Label) -> u64? { try @numbers.get(label) }

fn Draft.zone_state(self, at: Int, heading: Heading, size: Pages) -> ZoneState? {
  require size > 0

  free = try Pages.of(try @number(:field(at, :free)))
  boosted = try @number(:field(at, :min))
  boost = if @numbers.has(:field(at, :boost)) { try @number(:field(at, :boost)) } else { 0 }
  reserve = try Pages.of(try boosted.checked_sub(boost))
  if free > size or reserve > size { return none }

  ZoneState {
    zone: Zone { name: "{heading.node}/{heading.name}", size, min: reserve },
    node: heading.node,
    kind: Kind.all.first_where(kind => kind.zone_name == heading.name),
    free,
  }
}

fn Draft.counters(self) -> Map<Counter, u64>? {
  var counters = Map<Counter, u64>()
  for label, number in @numbers {
    if label is :counter(counter) and not @is_superseded(counter) { counters[counter] = try number }
  }

  counters
}

// A node's undivided refaults aren't read if it has either of the newer counters.
fn Draft.is_superseded(self, counter: Counter) -> Bool {
  :undivided_refaults(node) = counter else return false
  @numbers.has(:counter(:anon_refaults(node))) or @numbers.has(:counter(:file_refaults(node)))
}

fn has_counters_for(state: ZoneState, counters: Map<Counter, u64>) -> Bool {
  has_both = counters.has(:anon_refaults(state.node)) and counters.has(:file_refaults(state.node))
  (has_both or counters.has(:undivided_refaults(state.node)))
    and if state.kind is some(kind) {
      counters.has(:allocations(kind)) and counters.has(:stalls(kind))
    } else {
      true
    }
}
