// Gathers the lines of the input files, so that traces and recordings can be read in the same way.
import ./history { History }
import ./input_lines { Line }
import ./trace { Trace }

pub type Collector = traces(Trace) | recordings(History)

// What the options set, and no line may change.
pub spec fn Collector.has_settings_of(self, other: Collector) -> Bool {
  match self {
    :traces(trace) => other is :traces(same)
      and trace.zones() == same.zones()
      and trace.current_scale == same.current_scale
    :recordings(history) => other is :recordings(same) and history.max_drift == same.max_drift
  }
}

pub fn Collector.add(edit self, line: Line) {
  claim @has_settings_of(old self)

  // The line reaches the trace or the history once, just as it was given.
  claim if self is :traces(_) {
    Trace.add.calls.size == 1 and any Trace.add(_, added) returned _ { added == line }
  } else {
    History.add.calls.size == 1 and any History.add(_, added) returned _ { added == line }
  }

  match edit self {
    :traces(trace) => trace.add(line)
    :recordings(history) => history.add(line)
  }
}

pub fn Collector.end_file(edit self) {
  claim @has_settings_of(old self)
  claim self is :traces(_) or History.end_file returned _

  if edit self is :recordings(history) { history.end_file() }
}
