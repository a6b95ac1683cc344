// Puts the advice into words.
import printf
import unicode
import ./advice { Advice, Refusal, margin }
import ./input_lines { UnreadLine }
import ./limits { Limits }
import ./measured { traced_scales }
import ./model { Cost, ZoneModel }
import ./trace { ZoneTrace }
import ./zones { Scale, Zone }

const setting = "vm.watermark_scale_factor"

pub fn recommendation(advice: Advice, zone_traces: [ZoneTrace]) -> Text {
  claim result.starts_with("Improvement") == (advice.best.cost < advice.current.cost)

  // The table has a row for each zone, in order.
  claim before unicode.format_table(rows, _) {
    rows.size == zone_traces.size + 1
      and every at, zone_trace in zone_traces { is_row_of(rows[at + 1], zone_trace.zone, advice) }
  }

  claim any unicode.format_table returned table_text { result.contains(table_text) }

  // A zone that's left short of its margin is always named.
  claim every zone_trace in zone_traces {
    if margin(zone_trace, advice.current.scale) is some(pages)
        and zone_trace.zone.gap(advice.best.scale) < pages {
      result.contains(unmet_margin(zone_trace.zone, pages))
    }
  }

  "{headline(advice)}\n\n{zone_table(advice, zone_traces)}\n{cautions(advice, zone_traces)}"
}

spec fn is_row_of(row: [Text], zone: Zone, advice: Advice) -> Bool {
  marks = zone.watermarks(advice.best.scale)
  row.size == 7
    and row[0] == zone.name
    and row[2] == "{marks.min}"
    and row[3] == "{marks.low}"
    and row[4] == "{marks.high}"
    and row[5] == zone_cost(advice, zone, advice.best.scale)
    and row[6] == zone_cost(advice, zone, advice.current.scale)
}

fn headline(advice: Advice) -> Text {
  // An improvement names the factor that was priced, and that the watermarks are for.
  claim if advice.best.cost < advice.current.cost {
    result.starts_with(
      "Improvement: change {setting} from {advice.current.scale} to {advice.best.scale}."
    )
  }

  (best, current) = (advice.best.scale, advice.current.scale)
  (cost, cost_now) = (milliseconds(advice.best.cost), milliseconds(advice.current.cost))
  match advice.verdict() {
    :improvement => """
      Improvement: change {setting} from {current} to {best}.
      The predicted cost is {cost} ms, against {cost_now} ms now, which saves {saving(advice)}.
      """
    :keep => """
      No change: keep {setting} at {current}.
      The predicted cost is {cost_now} ms, and no cheaper factor was found.
      """
    :forced => """
      No saving: {setting} {current} breaks the limits, and {best} is the best found within them.
      The predicted cost is {cost} ms, against {cost_now} ms now.
      """
  }
}

fn milliseconds(cost: Cost) -> Text { (cost / 1000.0).to_fixed(3) }

fn saving(advice: Advice) -> Text {
  percent = 100.0 * (1.0 - advice.best.cost / advice.current.cost)
  if percent < 0.1 { "under 0.1%" } else { "{percent.to_fixed(1)}%" }
}

fn zone_table(advice: Advice, zone_traces: [ZoneTrace]) -> Text {
  var rows: List<List<Text>> = [
    ["zone", "samples", "min", "low", "high", "cost (ms)", "cost now (ms)"],
  ]
  for zone_trace in zone_traces {
    zone = zone_trace.zone
    marks = zone.watermarks(advice.best.scale)
    rows.push([
      zone.name,
      "{zone_trace.samples.size}",
      "{marks.min}",
      "{marks.low}",
      "{marks.high}",
      zone_cost(advice, zone, advice.best.scale),
      zone_cost(advice, zone, advice.current.scale),
    ])
  }

  unicode.format_table(rows, [:left, :right, :right, :right, :right, :right, :right])
}

fn zone_cost(advice: Advice, zone: Zone, scale: Scale) -> Text {
  // A zone is never shown another's cost, however alike they are.
  claim before ZoneModel.cost(priced, at) { priced.zone == zone and at == scale }
  claim if advice.models.any(each => each.zone == zone) {
    last ZoneModel.cost returned cost and result == milliseconds(cost)
  } else {
    result == "unknown"
  }

  model = advice.models.first_where(each => each.zone == zone) else return "unknown"
  milliseconds(model.cost(scale))
}

// Says what the advice rests on.
fn cautions(advice: Advice, zone_traces: [ZoneTrace]) -> Text {
  claim every zone_trace in zone_traces { result.contains(margin_remark(advice, zone_trace)) }

  (first, last, best) = (advice.allowed.first, advice.allowed.last, advice.best.scale)
  var text = "Watermarks are in pages. The limits allow factors from {first} to {last}.\n"
  if best == first or best == last { text += "{best} is at the end of that range.\n" }
  for zone_trace in zone_traces { text += margin_remark(advice, zone_trace) }

  scales = zone_traces.flat_map(zone_trace => zone_trace.samples.map(sample => sample.scale))
  (some(lowest), some(highest)) = (scales.min(), scales.max()) else panic("advice needs samples")
  if lowest == highest {
    text += "The trace is from factor {lowest} alone, so how refaults grow with the gap is assumed.\n"
  } else {
    for zone_trace in zone_traces { text += zone_cautions(advice, zone_trace) }
  }

  text
}

// Says if the zone's margin isn't met, or is what rules out the next factor down.
fn margin_remark(advice: Advice, zone_trace: ZoneTrace) -> Text {
  (zone, best) = (zone_trace.zone, advice.best.scale)
  pages = margin(zone_trace, advice.current.scale) else return ""
  if zone.gap(best) < pages { return unmet_margin(zone, pages) }
  if advice.allowed.has(best - 1) and zone.gap(best - 1) < pages {
    return "Zone {zone.name} keeps a margin of {pages} pages, so no lower factor was tried.\n"
  }

  ""
}

fn unmet_margin(zone: Zone, pages: Int) -> Text {
  "Zone {zone.name} needs a margin of {pages} pages, and the limits don't allow it.\n"
}

// Each zone is fitted to its own samples, and learns nothing from factors that give it the same
// gap.
fn zone_cautions(advice: Advice, zone_trace: ZoneTrace) -> Text {
  zone = zone_trace.zone
  scales = traced_scales(zone_trace)
  (some(lowest), some(highest)) = (scales.min(), scales.max()) else return ""
  if zone.gap(lowest) == zone.gap(highest) {
    return "Zone {zone.name} was traced at one gap alone, so how its refaults grow is assumed.\n"
  }

  traced = "Zone {zone.name} was traced at factors {lowest} to {highest}"
  var text = ""
  for scale in Set.of([advice.best.scale, advice.current.scale]) {
    if not (zone.gap(lowest) <= zone.gap(scale) <= zone.gap(highest)) {
      text += "{traced}, so its cost at {scale} is extrapolated.\n"
    }
  }

  text
}

pub fn unread_lines(lines: [UnreadLine]) -> Text {
  // However many there are, none is left out.
  claim if every line in lines { unread_entry(line) returns _ } {
    result.ends_with(lines.flat_map(line => unread_entry(line).bytes))
  }

  var text = "{lines.size.with_noun("trace line", "trace lines")} could not be read:\n"
  for line in lines { text += unread_entry(line) }
  text
}

fn unread_entry(unread: UnreadLine) -> Text {
  UnreadLine { line, problem } = unread

  // Tabs only separate fields, so they needn't show as damage.
  entry = "{line.file}:{line.number}: {problem.message()}: {line.text.replace("\t", " ")}"
  "{printf.replace_control_chars(entry)}\n"
}

// If the limits are the trouble, this shows which zones are behind it.
pub fn refusal(reason: Refusal, limits: Limits, zones: [Zone]) -> Text {
  if reason is :no_samples { return reason.message }
  by_zone = zones.map(zone => match limits.allowed_scales([zone]) {
    some(range) => "{zone.name} allows {range.first} to {range.last}"
    none => "{zone.name} allows none"
  })

  "{reason.message} ({by_zone.join(", ")})"
}
