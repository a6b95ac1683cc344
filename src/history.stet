// Splits recordings into snapshots, and makes a trace of the intervals between them.
import ./drift { counts_as, is_near, may_share_machine }
import ./input_lines { Break, Line, SavedLine, UnreadLine, is_blank_or_comment }
import ./interval { ImpossibleGrowth }
import ./limits { Fraction }
import ./snapshot { Draft, Snapshot, cut_word }
import ./trace { Sample, Trace }
import ./zones { Scale, Zone }

// How a complete snapshot relates to the one before it in its file. A break or an interval only
// counts if that one is near the machine too, so its zones are kept.
type Step =
  | no_neighbour       // It begins its file, or follows an incomplete snapshot.
  | distant_neighbour  // Their zones are too far apart for both to be near the machine's.
  | broken(earlier_zones: Frozen<List<Zone>>, reason: Break)
  | interval(earlier_zones: Frozen<List<Zone>>, samples: List<Sample>)

// A complete snapshot has to wait for the last one, which says what the machine's zones are. Only
// then is it known whether its `first_line` has to be listed, and why.
type Entry =
  | unread(UnreadLine)
  | complete(first_line: SavedLine, zones: Frozen<List<Zone>>, step: Step)

// A snapshot that has begun, and hasn't yet ended.
data Open { first_line: SavedLine, draft: Draft }

spec fn Open.as_incomplete(self) -> Entry {
  :unread(UnreadLine { line: @first_line, problem: :incomplete })
}

data Machine { zones: Frozen<List<Zone>>, scale: Scale }

// Of a snapshot's text, this keeps only the first line.
pub type History {
  pub readonly max_drift: Fraction,
  entries: List<Entry> = [],
  open: Open? = none,
  previous: Snapshot? = none,  // the latest snapshot in this file, if that was complete
  machine: Machine? = none,    // from the latest that was complete, in any file
}

pub fn History.new(max_drift: Fraction) -> History { History { max_drift } }

// The snapshots that have begun, and the lines that were listed as outside any.
spec fn History.item_count(self) -> Int {
  @entries.size + if @open is none { 0 } else { 1 }
}

spec fn History.has_just_listed(self, open: Open?) -> Bool {
  open is some(snapshot) and @entries.last() == snapshot.as_incomplete()
}

pub fn History.add(edit self, line: Line) {
  // Each snapshot gets one entry, and so does each line outside them that has anything on it.
  claim (old @entries).is_prefix_of(@entries)
  claim @item_count()
    == (old self).item_count()
      + if cut_word(line.bytes).0 == "snapshot"
          or (old @open is none and not is_blank_or_comment(line.bytes)) {
            1
          } else {
            0
          }

  // A snapshot is forgotten only for the next one, or where that is listed.
  claim @previous is not none or old @previous is none or @has_just_listed(old @open)

  // A line that may have been cut short never completes a snapshot.
  claim line.has_ending or History.close never called

  (word, rest) = cut_word(line.bytes)
  if word == "snapshot" {
    @abandon_open()
    @open = Open { first_line: line.saved(), draft: Draft(rest) }
  } else if word == "end"
      and rest.trim().is_empty()
      and line.has_ending
      and @open.take() is some(open) {
    @close(open)
  } else if edit @open is some(open) {
    open.draft.add(line.bytes)
  } else if not is_blank_or_comment(line.bytes) {
    @entries.push(:unread(line.saved().unread(:outside_snapshot)))
  }
}

// No snapshot or interval goes on into the next file.
pub fn History.end_file(edit self) {
  claim @open is none and @previous is none
  claim @entries == old @entries + if old @open is some(open) { [open.as_incomplete()] } else { [] }

  @abandon_open()
  @previous = none
}

fn History.abandon_open(edit self) {
  if @open.take() is some(open) { @list_incomplete(open) }
}

fn History.list_incomplete(edit self, open: Open) {
  @entries.push(:unread(open.first_line.unread(:incomplete)))
  @previous = none
}

fn History.close(edit self, open: Open) {
  claim (old @entries).is_prefix_of(@entries) and @entries.size == old @entries.size + 1
  claim identical(@open, old @open)
  claim if @previous is some(later) {
    identical(open.draft.finish(), some(later))
      and @entries.last() is some(:complete(line, zones, step))
      and line == open.first_line
      and zones.value == later.zones()
      and (old self).step_to(later) returns made
      and made == step
      and @machine is some(machine)
      and machine.zones.value == later.zones()
      and machine.scale == later.scale
  } else {
    @has_just_listed(open) and @machine == old @machine
  }

  later = open.draft.finish() else return @list_incomplete(open)
  step = @step_to(later) catch ImpossibleGrowth {} { return @list_incomplete(open) }
  zones = @zones_of(later)

  @entries.push(:complete(open.first_line, zones, step))
  @machine = Machine { zones, scale: later.scale }
  @previous = later
}

// The zones seldom change, so most entries share one list of them.
fn History.zones_of(self, snapshot: Snapshot) -> Frozen<List<Zone>> {
  zones = snapshot.zones()
  if @machine is some(machine) and machine.zones.value == zones {
    machine.zones
  } else {
    Frozen.of(zones)
  }
}

// Fails if `later` has an impossible number, which only shows beside the earlier one.
fn History.step_to(self, later: Snapshot) -> Step {
  // Neighbours that may have the machine's zones give their samples, or else the later is listed.
  claim (fails or result is :broken(_, _) | :interval(_, _))
    == (@previous is some(earlier)
      and may_share_machine(earlier.zones(), later.zones(), @max_drift))
  claim if succeeds and result is :broken(zones, _) | :interval(zones, _) {
    @previous?.zones() == zones.value
  }

  claim if succeeds and result is :interval(_, samples) {
    @previous is some(earlier)
      and interval.samples_between(earlier, later) returns given
      and given == samples
  }

  earlier = @previous else return :no_neighbour
  earlier_zones = @zones_of(earlier)
  if not may_share_machine(earlier_zones, later.zones(), @max_drift) { return :distant_neighbour }
  samples = interval.samples_between(earlier, later) catch Break(reason) {
    return :broken(earlier_zones, reason)
  }

  :interval(earlier_zones, samples)
}

// Returns the factor of the last complete snapshot.
pub fn History.last_scale(self) -> Scale? { @machine?.scale }

spec fn Entry.samples_for(self, machine_zones: [Zone], max_drift: Fraction) -> List<Sample>? {
  if self is :complete(_, zones, :interval(earlier_zones, samples))
      and counts_as(earlier_zones, machine_zones, max_drift)
      and counts_as(zones, machine_zones, max_drift) {
    samples
  } else {
    none
  }
}

spec fn Entry.listing_for(self, machine_zones: [Zone], max_drift: Fraction) -> UnreadLine? {
  match self {
    :unread(line) => line
    :complete(line, zones, _) if not counts_as(zones, machine_zones, max_drift) => {
      UnreadLine { line, problem: :other_zones }
    }
    :complete(line, _, :broken(earlier_zones, reason))
        if counts_as(earlier_zones, machine_zones, max_drift) => {
      UnreadLine { line, problem: :no_interval(reason) }
    }
    :complete(_, _, _) => none
  }
}

pub fn History.to_trace(self, current: Scale) -> Trace {
  claim result.current_scale == current
  claim if @machine is some(machine) { result.zones() == machine.zones.value }

  // Each zone has its own sample from every interval, in order, and no others.
  claim every at, zone_trace in result.zone_traces {
    zone_trace.samples == @entries.filter_map(entry => {
      entry.samples_for(result.zones(), @max_drift)?.get(at)?.as_kept_for(zone_trace.zone)
    })
  }

  claim result.unread == @entries.filter_map(entry => entry.listing_for(result.zones(), @max_drift))

  machine_zones: List<Zone> = if @machine is some(machine) { machine.zones } else { [] }
  var trace = Trace(machine_zones, current)
  for done, entry in @entries {
    invariant trace.zones() == machine_zones
    invariant every at, zone_trace in trace.zone_traces {
      zone_trace.samples == @entries[..done].filter_map(each => {
        each.samples_for(machine_zones, @max_drift)?.get(at)?.as_kept_for(machine_zones[at])
      })
    }

    match entry {
      :unread(line) => trace.add_unread(line)
      :complete(line, zones, _) if not is_near(zones, machine_zones, @max_drift) =>
        trace.add_unread(line.unread(:other_zones))
      :complete(line, _, :broken(earlier, reason))
          if is_near(earlier, machine_zones, @max_drift) => {
        trace.add_unread(line.unread(:no_interval(reason)))
      }
      :complete(_, _, :interval(earlier, samples))
          if is_near(earlier, machine_zones, @max_drift) => {
        trace.add_interval(samples)
      }
      :complete(_, _, _) => {}
    }
  }

  trace
}
