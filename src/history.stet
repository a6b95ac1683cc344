// Splits recordings into snapshots, and makes a trace of the intervals between them.
import ./interval
import ./snapshot { Draft, Snapshot, cut_word }
import ./trace { Line, Sample, Trace, UnreadLine, is_blank_or_comment }
import ./zones { Scale, Zone }

// How a complete snapshot relates to the one before it in its file.
type Step = first | counter_fell | interval(List<Sample>)

// A complete snapshot has to wait for the last one, which says what the machine's zones are.
// `first_line` is how it's listed if it has others.
type Entry =
  | unread(UnreadLine)
  | complete(first_line: UnreadLine, zones: Frozen<List<Zone>>, step: Step)

// `first_line` is how the snapshot is listed if it's never completed.
data Open { first_line: UnreadLine, draft: Draft }

data Machine { zones: Frozen<List<Zone>>, scale: Scale }

// Of a snapshot's text, this keeps only the first line.
pub type History {
  entries: List<Entry> = [],
  open: Open? = none,
  previous: Snapshot? = none,  // the latest snapshot in this file, if that was complete
  machine: Machine? = none,    // from the latest that was complete, in any file
}

pub fn History.new() -> History { History {} }

pub fn History.add(edit self, line: Line) {
  (word, rest) = cut_word(line.bytes)
  if word == "snapshot" {
    @abandon_open()
    @open = Open { first_line: line.unread(:incomplete), draft: Draft(rest) }
  } else if word == "end"
      and rest.trim().is_empty()
      and line.has_ending
      and @open.take() is some(open) {
    @close(open)
  } else if edit @open is some(open) {
    open.draft.add(line.bytes)
  } else if not is_blank_or_comment(line.bytes) {
    @entries.push(:unread(line.unread(:outside_snapshot)))
  }
}

// No snapshot or interval goes on into the next file.
pub fn History.end_file(edit self) {
  @abandon_open()
  @previous = none
}

fn History.abandon_open(edit self) {
  if @open.take() is some(open) { @list_incomplete(open) }
}

fn History.list_incomplete(edit self, open: Open) {
  @entries.push(:unread(open.first_line))
  @previous = none
}

fn History.close(edit self, open: Open) {
  later = open.draft.finish() else return @list_incomplete(open)
  step = step_between(@previous, later) else return @list_incomplete(open)

  // The zones seldom change, so most entries share one list of them.
  zones = if @machine is some(machine) and machine.zones.value == later.zones() {
    machine.zones
  } else {
    Frozen.of(later.zones())
  }

  @entries.push(:complete(UnreadLine { ..open.first_line, problem: :other_zones }, zones, step))
  @machine = Machine { zones, scale: later.scale }
  @previous = later
}

// Returns none if `later` has an impossible number, which only shows beside the earlier one.
fn step_between(previous: Snapshot?, later: Snapshot) -> Step? {
  earlier = previous else return :first
  if earlier.zones() != later.zones() { return :first }
  samples = interval.samples_between(earlier, later) catch reason {
    return match reason {
      :counter_fell => :counter_fell
      :too_much_growth => none
    }
  }

  :interval(samples)
}

// Returns the factor of the last complete snapshot.
pub fn History.last_scale(self) -> Scale? { @machine?.scale }

pub fn History.to_trace(self, current: Scale) -> Trace {
  machine_zones: List<Zone> = if @machine is some(machine) { machine.zones } else { [] }
  var trace = Trace(machine_zones, current)
  for entry in @entries {
    match entry {
      :unread(line) => trace.add_unread(line)
      :complete(line, zones, _) if zones.value != machine_zones => trace.add_unread(line)
      :complete(line, _, :counter_fell) => {
        trace.add_unread(UnreadLine { ..line, problem: :counter_fell })
      }
      :complete(_, _, :interval(samples)) => trace.add_interval(samples)
      :complete(_, _, :first) => {}
    }
  }

  trace
}
