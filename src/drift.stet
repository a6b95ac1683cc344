// Says how far a snapshot's zones may be from the machine's, since sizes and MINs drift as it runs.
import ./limits { Fraction, units_in_whole }
import ./zones { Pages, Zone }

// The rule, as README.md gives it.
pub spec fn counts_as(zones: [Zone], machine: [Zone], max_drift: Fraction) -> Bool {
  zones.size == machine.size and every at, zone in zones {
    (least, most) = (1_000_000 - max_drift.units, 1_000_000 + max_drift.units)
    zone.name == machine[at].name
      and least * machine[at].size <= 1_000_000 * zone.size <= most * machine[at].size
      and least * machine[at].min <= 1_000_000 * zone.min <= most * machine[at].min
  }
}

pub fn is_near(zones: [Zone], machine: [Zone], max_drift: Fraction) -> Bool {
  claim result == counts_as(zones, machine, max_drift)
  claim if max_drift == 0 { result == (zones == machine) }
  claim if zones == machine { result }

  all_match(zones, machine, (pages, standard) => is_within(pages - standard, max_drift, standard))
}

// Neighbours are read before the machine's zones are known. They may have drifted from those in
// opposite directions, so each brings its own allowance.
pub fn may_share_machine(earlier: [Zone], later: [Zone], max_drift: Fraction) -> Bool {
  claim if max_drift == 0 { result == (earlier == later) }

  all_match(earlier, later, (before, after) => is_within(after - before, max_drift, before + after))
}

// No interval is ruled out before the machine's zones are known.
pub proof fn near_zones_may_share_machine(
  earlier: [Zone],
  later: [Zone],
  machine: [Zone],
  max_drift: Fraction,
) {
  require counts_as(earlier, machine, max_drift), counts_as(later, machine, max_drift)
  claim may_share_machine(earlier, later, max_drift)
}

// Returns whether the names are the same and in the same order, and each pair of numbers is close.
fn all_match(zones: [Zone], others: [Zone], is_close: fn(Pages, Pages) -> Bool) -> Bool {
  if zones.size != others.size { return false }
  for at, zone in zones {
    other = others[at]
    if zone.name != other.name { return false }
    if not (is_close(zone.size, other.size) and is_close(zone.min, other.min)) { return false }
  }

  true
}

fn is_within(difference: Int, fraction: Fraction, whole: Int) -> Bool {
  difference.abs() * units_in_whole <= fraction.units * whole
}
