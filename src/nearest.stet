// Gives each of a zone's samples the stalls that bursts like its own had at one measured gap.
import ./stalls { total_unsavable, unsavable_stalls }
import ./trace { Count, Sample }
import ./zones { Pages, Zone }

// Totals over some samples at the measured gap. `unsavable` is part of `stalls`.
data Counts { samples: F64, stalls: F64, unsavable: F64 }

Counts is vector

data Group { burst: Count, counts: Counts }

fn Group.new(zone: Zone, samples: [Sample]) -> Group {
  counts = Counts {
    samples: F64(samples.size),
    stalls: samples.sum(sample => F64(sample.stalls)),
    unsavable: total_unsavable(zone, samples),
  }

  Group { burst: samples[0].burst, counts }
}

// `next` is the first group whose burst is at least this one.
fn counts_nearest(burst: Count, groups: [Group], next: Int) -> Counts {
  above = groups[next]
  below = groups.get(next - 1) else return above.counts
  (down, up) = (burst - below.burst, above.burst - burst)
  if down == up { return below.counts + above.counts }
  if down < up { below.counts } else { above.counts }
}

// The first `covered` samples get their stalls from the gap, and the rest have larger bursts than
// any there. `unsavable` is what no other gap is to save, and includes the rest's.
pub data Tally {
  covered: Int,
  largest_burst: Count,
  stalls_of_largest: F64,  // for each sample
  savable: F64 = 0.0,
  unsavable: F64 = 0.0,
}

// `own` is the samples at this gap. It and `all` are in order of their bursts.
pub fn tally(zone: Zone, gap: Pages, own: [Sample], all: [Sample]) -> Tally {
  groups = own.chunks_by(sample => sample.burst).map(samples => Group(zone, samples))
  largest = groups[groups.size - 1]
  var total = Tally {
    covered: all.partition_point(sample => sample.burst <= largest.burst),
    largest_burst: largest.burst,
    stalls_of_largest: largest.counts.stalls / largest.counts.samples,
  }

  var next = 0
  for sample in all[..total.covered] {
    while groups[next].burst < sample.burst { next += 1 }
    near = counts_nearest(sample.burst, groups, next)
    stalls = near.stalls / near.samples
    var unsavable = near.unsavable / near.samples

    // A sample's own unsavable stalls, from another gap, are saved only as far as this one shows.
    recorded = unsavable_stalls(zone, sample)
    if recorded > 0 and zone.gap(sample.scale) != gap {
      unsavable = max(unsavable, min(F64(recorded), stalls))
    }

    total.savable += stalls - unsavable
    total.unsavable += unsavable
  }

  total.unsavable += total_unsavable(zone, all[total.covered..])
  total
}
