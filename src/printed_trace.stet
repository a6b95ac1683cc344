// Writes the samples from snapshots as a trace, which the tool can read back.
import ./report
import ./trace { Sample, Trace, UnreadLine }
import ./zones { Zone }

// Every zone has to have a sample for each interval.
pub fn options_and_samples(trace: Trace) -> Text {
  var text = "#"
  for recording in trace.recordings {
    Zone { name, size, min: reserve } = recording.zone
    text += " --zone {name}={size}:{reserve}"
  }

  text += " --current {trace.current_scale}\n"
  intervals = trace.recordings.first()?.samples.size else 0
  for at in 0..intervals {
    for recording in trace.recordings { text += sample_line(recording.zone, recording.samples[at]) }
  }

  text
}

fn sample_line(zone: Zone, sample: Sample) -> Text {
  "{zone.name} {sample.free} {sample.burst} {sample.refaults} {sample.stalls} {sample.scale}\n"
}

pub fn unread_lines(lines: [UnreadLine]) -> Text {
  report.unread_lines(lines).lines().map(line => "# {line}\n").join("")
}
