// Writes the samples from snapshots as a trace, which the tool can read back.
import ./input_lines { UnreadLine }
import ./report
import ./trace { Sample, Trace }
import ./zones { Zone }

// Every zone has to have a sample for each interval.
pub fn options_and_samples(trace: Trace) -> Text {
  var text = "#"
  for zone_trace in trace.zone_traces {
    Zone { name, size, min: reserve } = zone_trace.zone
    text += " --zone {name}={size}:{reserve}"
  }

  text += " --current {trace.current_scale}\n"
  intervals = trace.zone_traces.first()?.samples.size else 0
  for at in 0..intervals {
    for zone_trace in trace.zone_traces {
      text += sample_line(zone_trace.zone, zone_trace.samples[at])
    }
  }

  text
}

fn sample_line(zone: Zone, sample: Sample) -> Text {
  "{zone.name} {sample.free} {sample.burst} {sample.refaults} {sample.stalls} {sample.scale}\n"
}

pub fn unread_lines(lines: [UnreadLine]) -> Text {
  report.unread_lines(lines).lines().map(line => "# {line}\n").join("")
}
