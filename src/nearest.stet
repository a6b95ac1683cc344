// Matches each of a zone's samples with those at one measured gap whose bursts are nearest its own,
// and gives it their mean stalls. A burst that's larger than all of those there has no match.
import ./by_burst { SortedSamples }
import ./stalls { total_unsavable, unsavable_stalls }
import ./trace { Count, Sample }
import ./zones { Pages, Zone }

// Totals over some samples at the measured gap. `stalls` is of both kinds.
data Totals { sample_count: F64, stalls: F64, unsavable: F64 }

Totals is vector

fn Totals.mean_stalls(self) -> F64 { @stalls / @sample_count }

// The samples at the measured gap that have one burst.
data Group { burst: Count, totals: Totals }

fn Group.new(zone: Zone, samples: [Sample]) -> Group {
  totals = Totals {
    sample_count: F64(samples.size),
    stalls: samples.sum(sample => F64(sample.stalls)),
    unsavable: total_unsavable(zone, samples),
  }

  Group { burst: samples[0].burst, totals }
}

// `next` is the first group whose burst is at least this one.
fn totals_nearest(burst: Count, groups: [Group], next: Int) -> Totals {
  above = groups[next]
  below = groups.get(next - 1) else return above.totals
  (down, up) = (burst - below.burst, above.burst - burst)
  if down == up { return below.totals + above.totals }
  if down < up { below.totals } else { above.totals }
}

// The largest burst at the measured gap, and the mean stalls of the samples there that had it.
pub data LargestBurst { burst: Count, mean_stalls: F64 }

// How many samples have a match, and the stalls that they're given in all.
pub data Matches { sample_count: Int, savable: F64, unsavable: F64, largest: LargestBurst }

// `at_gap` is the samples at the measured gap, and `all` is all of the zone's.
pub fn matches(zone: Zone, gap: Pages, at_gap: SortedSamples, all: SortedSamples) -> Matches {
  groups = at_gap.samples.chunks_by(sample => sample.burst).map(samples => Group(zone, samples))
  last = groups[groups.size - 1]
  largest = LargestBurst { burst: last.burst, mean_stalls: last.totals.mean_stalls() }
  (matched, _) = all.split_above(largest.burst)

  var found = Matches { sample_count: matched.size, savable: 0.0, unsavable: 0.0, largest }
  var next = 0
  for sample in matched {
    while groups[next].burst < sample.burst { next += 1 }
    near = totals_nearest(sample.burst, groups, next)
    stalls = near.mean_stalls()
    var unsavable = near.unsavable / near.sample_count

    // A sample's own unsavable stalls, from another gap, are saved only as far as this one shows.
    recorded = unsavable_stalls(zone, sample)
    if recorded > 0 and zone.gap(sample.scale) != gap {
      unsavable = max(unsavable, min(F64(recorded), stalls))
    }

    found.savable += stalls - unsavable
    found.unsavable += unsavable
  }

  found
}
