// Predicts the events of all of a zone's samples under any gap, going on from one measured gap.
//
// The stalls come in three parts, which don't overlap:
// - the savable stalls of the samples that have a match at the measured gap
// - the savable stalls of the bursts that are too large to have one
// - the unsavable stalls of both
import extra/dual { Elementary }
import ./by_burst { SortedFit, SortedSamples }
import ./fits { Fit }
import ./nearest { LargestBurst, Matches }
import ./stalls { total_unsavable }
import ./zones { Pages, Zone }

// These follow the measured gap's own curves. `multiple` scales the stalls of its samples up to
// those of all that are matched with them.
data MatchedBursts { gap_fit: Fit, multiple: F64 }

fn MatchedBursts.new(take gap_fit: Fit, matches: Matches, gap: F64) -> MatchedBursts {
  // With no stalls to match, the curve still says how many a narrower gap would bring.
  multiple = if matches.savable > 0.0 {
    matches.savable / gap_fit.savable_stalls_under(gap)
  } else {
    F64(matches.sample_count) / F64(gap_fit.sample_count())
  }

  MatchedBursts { gap_fit, multiple }
}

fn MatchedBursts.stalls_under<T: Elementary>(self, gap: T) -> T {
  @gap_fit.savable_stalls_under(gap) * @multiple
}

// The zone's `count` largest bursts are above all of those at the measured gap, so they follow the
// whole zone's curve. That has to fit other gaps too, and may give them stalls that this one rules
// out. `share_left` is the share of their stalls that remains.
data LargerBursts { zone_fit: Frozen<SortedFit>, count: Size, share_left: F64 }

fn LargerBursts.new(
  zone_fit: Frozen<SortedFit>,
  count: Size,
  largest: LargestBurst,
  gap: F64,
) -> LargerBursts {
  demands = zone_fit.largest_demands(count)

  // If each were only as large as the gap's largest burst, it would have just that one's stalls.
  modelled = zone_fit.fit.savable_stalls_with_burst(demands, largest.burst, gap)
  ruled_out = modelled - largest.mean_stalls * F64(demands.size)
  share_left = if ruled_out <= 0.0 {
    1.0
  } else {
    1.0 - ruled_out / max(zone_fit.fit.savable_stalls_of(demands, gap), ruled_out)
  }

  LargerBursts { zone_fit, count, share_left }
}

fn LargerBursts.stalls_under<T: Elementary>(self, gap: T) -> T {
  @zone_fit.fit.savable_stalls_of(@zone_fit.largest_demands(@count), gap) * @share_left
}

pub type Projection { matched: MatchedBursts, larger: LargerBursts, unsavable_stalls: F64 }

// `at_gap` is the samples at the measured gap, and `zone_fit` is fitted to `all` of the zone's.
pub fn Projection.new(
  zone: Zone,
  gap: Pages,
  at_gap: SortedSamples,
  all: SortedSamples,
  zone_fit: Frozen<SortedFit>,
) -> Projection {
  matches = nearest.matches(zone, gap, at_gap, all)
  (_, unmatched) = all.split_above(matches.largest.burst)
  Projection {
    matched: MatchedBursts(zone_fit.fit.refit(zone, at_gap.samples), matches, F64(gap)),
    larger: LargerBursts(zone_fit, unmatched.size, matches.largest, F64(gap)),
    unsavable_stalls: matches.unsavable + total_unsavable(zone, unmatched),
  }
}

pub fn Projection.stalls_under<T: Elementary>(self, gap: T) -> T {
  @matched.stalls_under(gap) + @larger.stalls_under(gap) + @unsavable_stalls
}

// A curve that's fitted to one gap has the growth that's assumed.
pub fn Projection.refaults_under<T: Elementary>(self, gap: T) -> T {
  multiple = F64(@larger.zone_fit.fit.sample_count()) / F64(@matched.gap_fit.sample_count())
  @matched.gap_fit.refaults_under(gap) * multiple
}
