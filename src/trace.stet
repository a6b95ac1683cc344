// Reads a trace, whose lines are ZONE FREE BURST REFAULTS STALLS, and optionally SCALE.
import ./zones { Pages, Scale, Zone }

pub type Count = Int where it >= 0

// One interval in one zone. `free` is from its start, and the counts are for that interval alone.
pub data Sample { free: Pages, burst: Count, refaults: Count, stalls: Count, scale: Scale }

pub Sample is Ordered

pub data Recording { zone: Zone, samples: List<Sample> = [] }

pub table Problem | message: Str {
  field_count     | "expected ZONE FREE BURST REFAULTS STALLS [SCALE]"
  unknown_zone    | "no --zone has this name"
  bad_free        | "FREE isn't a whole number from 0 to the zone's size"
  bad_burst       | "BURST isn't a count"
  bad_refaults    | "REFAULTS isn't a count"
  bad_stalls      | "STALLS isn't a count"
  bad_scale       | "SCALE isn't a whole number from 1 to 3000"
}

pub data Line { file: Str, number: Int, bytes: [u8] }
pub data UnreadLine { file: Text, number: Int, text: Text, problem: Problem }

pub type Trace {
  pub readonly recordings: List<Recording>,
  pub readonly unread: List<UnreadLine> = [],
  default_scale: Scale,
}

// A line that has no SCALE is taken to have been recorded at `default_scale`.
pub fn Trace.new(zones: [Zone], default_scale: Scale) -> Trace {
  Trace { recordings: zones.map(zone => Recording { zone }), default_scale }
}

pub fn Trace.add(edit self, line: Line) {
  // A line is either used or listed, unless there's nothing on it to read.
  claim @sample_count() + @unread.size
    == (old self).sample_count()
      + old @unread.size
      + if is_blank_or_comment(line.bytes) { 0 } else { 1 }

  if is_blank_or_comment(line.bytes) { return }
  (at, sample) = @parse(line.bytes) catch problem {
    @unread.push(UnreadLine {
      file: line.file,
      number: line.number,
      text: line.bytes.utf8_lossy(),
      problem,
    })

    return
  }

  @recordings[at].samples.push(sample)
}

spec fn Trace.sample_count(self) -> Int { @recordings.sum(recording => recording.samples.size) }

fn is_blank_or_comment(line: [u8]) -> Bool { line.trim_start().first() is none | some('#') }

// Returns the position of the line's zone, and its sample.
fn Trace.parse(self, line: [u8]) -> (Int, Sample) {
  fields = line.words().list()
  if fields.size is not 5 | 6 { fail Problem.field_count }
  at = @recordings.find_where(recording => recording.zone.name.bytes == fields[0])
    else fail Problem.unknown_zone

  sample = Sample {
    free: parse_free(fields[1], @recordings[at].zone) else fail Problem.bad_free,
    burst: fields[2].parse_digits(10) else fail Problem.bad_burst,
    refaults: fields[3].parse_digits(10) else fail Problem.bad_refaults,
    stalls: fields[4].parse_digits(10) else fail Problem.bad_stalls,
    scale: if fields.get(5) is some(field) {
      parse_scale(field) else fail Problem.bad_scale
    } else {
      @default_scale
    },
  }

  (at, sample)
}

fn parse_free(field: [u8], zone: Zone) -> Pages? {
  pages = try field.parse_digits(10)
  if pages <= zone.size { pages } else { none }
}

fn parse_scale(field: [u8]) -> Scale? { Scale.of(try field.parse_digits(10)) }
