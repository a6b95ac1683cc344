// The lines of a trace or a recording, and the reasons for listing one as unread.

// `bytes` leaves out the LF or CR LF, which only the last line of a file can lack.
pub data Line { file: Str, number: Int, bytes: [u8], has_ending: Bool }

// What's kept of a line so that it can be shown later.
pub data SavedLine { file: Text, number: Int, text: Text }

pub fn Line.saved(self) -> SavedLine {
  SavedLine { file: @file, number: @number, text: @bytes.utf8_lossy() }
}

pub spec fn SavedLine.shows(self, line: Line) -> Bool {
  @file == line.file and @number == line.number and @text == line.bytes.utf8_lossy()
}

pub data UnreadLine { line: SavedLine, problem: Problem }

pub fn SavedLine.unread(take self, problem: Problem) -> UnreadLine {
  UnreadLine { line: self, problem }
}

// The first is for a trace, and the rest are for a recording.
pub type Problem =
  | bad_sample(BadSample)
  | outside_snapshot
  | incomplete
  | other_zones
  | no_interval(Break)

pub fn Problem.message(self) -> Str {
  match self {
    :bad_sample(fault) => fault.message
    :outside_snapshot => "the line is outside any snapshot"
    :incomplete => "the snapshot is incomplete"
    :other_zones => "the zones differ from the last snapshot's"
    :no_interval(reason) => reason.message
  }
}

// Why a line of a trace isn't a sample.
pub table BadSample | message: Str {
  field_count       | "expected ZONE FREE BURST REFAULTS STALLS [SCALE]"
  unknown_zone      | "no --zone has this name"
  bad_free          | "FREE isn't a whole number from 0 to the zone's size"
  bad_burst         | "BURST isn't a count"
  bad_refaults      | "REFAULTS isn't a count"
  bad_stalls        | "STALLS isn't a count"
  bad_scale         | "SCALE isn't a whole number from 1 to 3000"
  no_ending         | "the line has no ending, so it may be cut short"
}

// Why two complete snapshots give no samples.
pub table Break   | message: Str {
  counter_fell    | "a counter fell, so no interval ends here"
  counter_missing | "a counter is missing, so no interval ends here"
}

pub fn is_blank_or_comment(line: [u8]) -> Bool {
  // The claims on `Trace.add` and `History.add` excuse these lines, so they wouldn't notice if this
  // took in others.
  claim result
    == (line.first_where(byte => not byte.is_space()) is none | some('#')
      and not line.trim().has('\r'))

  // What follows a CR looks like another line, and may be samples.
  line.trim_start().first() is none | some('#') and not line.trim().has('\r')
}
