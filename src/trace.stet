// Builds a trace, which has each zone's samples. They come from the intervals between snapshots, or
// from lines of ZONE FREE BURST REFAULTS STALLS [SCALE].
import ./input_lines { BadSample, Line, UnreadLine, is_blank_or_comment }
import ./zones { Pages, Scale, Zone, parse_scale }

pub type Count = Int where it >= 0

// One interval in one zone. `free` is from its start, and the counts are for that interval alone.
pub data Sample { free: Pages, burst: Count, refaults: Count, stalls: Count, scale: Scale }

pub Sample is Ordered

// One zone's part of a trace.
pub data ZoneTrace { zone: Zone, samples: List<Sample> = [] }

pub type Trace {
  pub readonly zone_traces: List<ZoneTrace>,
  pub readonly unread: List<UnreadLine> = [],
  pub readonly current_scale: Scale,
}
  // A sample that broke this couldn't be read back from a printed trace.
  claim every zone_trace in @zone_traces {
    every sample in zone_trace.samples { sample.free <= zone_trace.zone.size }
  }

// A line that has no SCALE is taken to have been recorded at `current_scale`.
pub fn Trace.new(zones: [Zone], current_scale: Scale) -> Trace {
  claim result.zones() == zones and result.current_scale == current_scale
  claim result.sample_count() == 0 and result.unread.is_empty()

  Trace { zone_traces: zones.map(zone => ZoneTrace { zone }), current_scale }
}

pub fn Trace.add(edit self, line: Line) {
  // A line is either used or listed, unless there's nothing on it to read.
  claim @sample_count() + @unread.size
    == (old self).sample_count()
      + old @unread.size
      + if is_blank_or_comment(line.bytes) { 0 } else { 1 }

  // A sample goes to its own zone and no other, and nothing that was read earlier is lost.
  claim @zones() == (old self).zones() and @current_scale == old @current_scale
  claim if is_blank_or_comment(line.bytes) {
    identical(self, old self)
  } else if (old self).parse(line) returns (place, sample) {
    @unread == old @unread and every at, earlier in old @zone_traces {
      @zone_traces[at].samples
        == if at == place { earlier.samples + [sample] } else { earlier.samples }
    }
  } else {
    @zone_traces == old @zone_traces
      and (old @unread).is_prefix_of(@unread)
      and @unread.last() is some(entry)
      and entry.line.shows(line)
  }

  // A line that may have been cut short is never used, however whole it looks.
  claim line.has_ending or @zone_traces == old @zone_traces

  if is_blank_or_comment(line.bytes) { return }
  (at, sample) = @parse(line) catch fault {
    @unread.push(line.saved().unread(:bad_sample(fault)))
    return
  }

  @zone_traces[at].samples.push(sample)
}

// Takes a sample for each zone, in the zones' order. A zone that has since shrunk may have had more
// pages free than it now has in all, and then it counts as wholly free.
pub fn Trace.add_interval(edit self, samples: [Sample]) {
  require samples.size == @zone_traces.size
  claim @zones() == (old self).zones() and @current_scale == old @current_scale
  claim @unread == old @unread and every at, earlier in old @zone_traces {
    @zone_traces[at].samples == earlier.samples + [samples[at].as_kept_for(earlier.zone)]
  }

  for at, sample in samples {
    free = min(sample.free, @zone_traces[at].zone.size)
    @zone_traces[at].samples.push(Sample { ..sample, free })
  }
}

pub spec fn Sample.as_kept_for(self, zone: Zone) -> Sample {
  if @free <= zone.size { self } else { Sample { ..self, free: zone.size } }
}

pub fn Trace.add_unread(edit self, take line: UnreadLine) { @unread.push(line) }

spec fn Trace.sample_count(self) -> Int { @zone_traces.sum(zone_trace => zone_trace.samples.size) }

pub spec fn Trace.zones(self) -> [Zone] { @zone_traces.map(zone_trace => zone_trace.zone) }

// The format, as README.md gives it.
spec fn is_line_of(zone: Zone, words: [List<u8>]) -> Bool {
  words.size is 5 | 6
    and words[0] == zone.name.bytes
    and (every at in 1..5 { words[at].parse_digits(10) is not none })
    and (words[1].parse_digits(10) is some(free) and free <= zone.size)
    and (words.size == 5 or words[5].parse_digits(10) is some(1..=3000))
}

// Returns the position of the line's zone, and its sample.
fn Trace.parse(self, line: Line) -> (Int, Sample) {
  spec words = line.bytes.word_list()
  claim if succeeds {
    (at, sample) = result
    0 <= at < @zone_traces.size
      and is_line_of(@zone_traces[at].zone, words)
      and sample.free == words[1].parse_digits(10)
      and sample.burst == words[2].parse_digits(10)
      and sample.refaults == words[3].parse_digits(10)
      and sample.stalls == words[4].parse_digits(10)
      and sample.scale
        == if words.size == 6 { words[5].parse_digits(10) } else { some(@current_scale) }
  }

  // A good line is never refused.
  claim if fails and line.has_ending and @zones().all_distinct(zone => zone.name) {
    every zone in @zones() { not is_line_of(zone, words) }
  }

  fields = line.bytes.words().list()
  if fields.size is not 5 | 6 { fail BadSample.field_count }
  at = @zone_traces.find_where(zone_trace => zone_trace.zone.name.bytes == fields[0])
    else fail BadSample.unknown_zone

  sample = Sample {
    free: parse_free(fields[1], @zone_traces[at].zone) else fail BadSample.bad_free,
    burst: fields[2].parse_digits(10) else fail BadSample.bad_burst,
    refaults: fields[3].parse_digits(10) else fail BadSample.bad_refaults,
    stalls: fields[4].parse_digits(10) else fail BadSample.bad_stalls,
    scale: if fields.get(5) is some(field) {
      parse_scale(field) else fail BadSample.bad_scale
    } else {
      @current_scale
    },
  }

  // This comes last, so that a line with any other fault is listed for that.
  if not line.has_ending { fail BadSample.no_ending }
  (at, sample)
}

fn parse_free(field: [u8], zone: Zone) -> Pages? {
  pages = try field.parse_digits(10)
  if pages <= zone.size { pages } else { none }
}
