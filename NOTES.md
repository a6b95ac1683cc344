# Notes

## Rules that must always hold
1. In every zone and at every scale factor, the watermarks are those that the kernel's formula gives,
   so min is at most low, and low is at most high.
2. However far a descent step would carry it, the factor never leaves my allowed range. At every
   factor that the descent tries, each gap is within my bounds for its zone, and no zone is asked to
   keep more pages free than it has.
3. I'm never told that a setting is an improvement unless it's predicted to cost less than mine.
4. No zone is advised a gap below its margin, unless my limits allow nothing else. They outrank any
   margin, and I'm told when they do.
5. Nothing is dropped in silence. A trace line is used, or it's listed, or it's blank or a comment.
   With `--snapshots`, that goes for each snapshot and each line outside them, and two neighbouring
   snapshots in a file give samples, or one of them is listed.
6. A line with no ending is never used as a sample, and never completes a snapshot.
7. In every interval, the zones' allocations, refaults and stalls add up to exactly what the kernel
   counted, so no interval is used if a counter was read at only one of its ends.
8. The advice from snapshots is exactly the advice from their printed trace and its options.
9. A snapshot that has drifted further than I allow never gives a sample. Drift is measured from the
   last complete snapshot, and never from a neighbour. One with exactly the machine's zones is within
   any `--max-drift`, and no other is within 0.
10. If a sample's FREE less its BURST was above the high that it was recorded under, no factor is
    predicted to save its stalls, unless a measured gap shows it.
11. Where I recorded the same bursts at several measured gaps, each is priced at what it cost per
    sample.
12. Between neighbouring measured gaps, predicted refaults and stalls each stay between their values
    at the two. Outside them, predictions go on from the nearest without a jump, and refaults never
    fall as the gap widens.

## Other rules

### Options
- A zone has 1 to 2^40 pages, and a name with no spaces or `=` that doesn't begin with `#`. A fraction
  has at most six decimal places.
- The default MIN assumes 4 KiB pages, and that the zones given are all of the machine's memory.
- The gap bounds limit the factor, and never clip a gap, since no setting of the kernel would give
  clipped watermarks. If no factor fits every zone, nothing is recommended.

### The advice and the report
- A current factor that's outside the limits is priced, for the comparison, but its watermarks aren't
  printed.
- Where a zone has samples at several gaps, each measured one is tried if the limits and margins
  allow it.
- Each zone's cost is rounded to a microsecond, and a tie keeps the current factor.
- A zone with no samples gets watermarks and limits the factor, but its cost is `unknown`, and is left
  out of the totals.
- The range that the report gives, and "is at the end of that range", speak of the limits alone, and
  not of the margins.
- Each zone gets at most one line on its margin, in the zones' order, between the range and the
  cautions about the trace. It "needs" its margin if the recommended gap is below it. Otherwise it
  "keeps" it, if the limits allow the next factor down and that would put its gap below the margin.
- If a trace has several factors, the report names each zone that was traced at only one gap, and each
  zone whose recommended or current gap is outside those at which it was traced.

### Predictions
- The predicted cost at the factor that the whole trace was recorded under is the recorded cost.
- A zone that recorded no refaults is predicted to have none at any factor.
- The square root of the refaults goes evenly from one measured gap to the next. Their trend is the
  straight line that best fits all of the samples at measured gaps. Beyond the widest gap they rise at
  its slope, and below the narrowest they fade towards 0. Where that trend is level or falling, they
  stay level beyond the measured gaps.
- A zone that recorded no stalls, apart from those of rule 10, is assumed to stall once for every 32
  pages by which a burst would go below min, or below the deepest that any recorded burst went, if
  that's lower. So is a measured gap that had none, under narrower gaps. With several factors, a burst
  that was traced under a wide gap may be predicted to stall under a narrow one.
- Stalls go on from a measured gap by a curve that's fitted to that gap's samples alone. On the way to
  a wider measured gap they follow it for as much of the fall as it explains, and any other change is
  spread evenly. A burst that's above all of a gap's follows the curve of the whole zone, less any
  stalls that the curve would charge to the largest burst there, beyond those that it had.

### Lines
- A line of a trace is unread if its zone wasn't given, or FREE is above the zone's size. A repeated
  line counts twice.
- A line can be of any length, and ends with LF or CR LF. A CR alone counts as a space, but a
  comment that goes on after one is listed as unread, since it may hold samples.
- A last line with no LF is listed as having no ending only if it would otherwise be a sample. If it
  has another fault, it's listed for that, and if it's blank or a comment, it's passed over.
- Unread lines go to standard output in full, with control characters replaced. If a file can't be
  read, nothing goes there.

### Snapshots
- Any line whose first word is `snapshot` begins one. A line that's outside any snapshot doesn't keep
  the two around it from making an interval.
- A snapshot is incomplete if it has no zones, has one twice, has one whose name isn't printable ASCII
  or has an `=`, or has an impossible number. A number is impossible if it isn't a whole number below
  2^64, or is given twice. So is a factor outside 1 to 3000, a size above 2^40, a `boost` above `min`,
  and a FREE or MIN above the size. An empty zone needs only `managed`.
- It's also impossible to have 2^63 or more allocations, refaults or stalls in one interval. That's
  judged before the machine's zones are known. So it makes a snapshot incomplete if it and the one
  before could both be within `--max-drift` of one machine, whichever that turns out to be.
- A fall or a missing counter is listed only where there would otherwise have been an interval. Each
  counter is judged by itself, even if its sum with another grew. A node's `workingset_refault` is a
  counter of its own, which isn't read if the node has either of the newer two. Nor are the refaults
  in /proc/vmstat, or the counters of other kinds, so damage to those does no harm.
- A zone of no known kind, such as a Device zone that has managed pages, is kept. It shares its node's
  refaults, but has no BURST or STALLS. Growth that the rules give to no zone, as for a node that has
  no memory, is shared among all of the zones.
- With no interval, `--print-trace` prints only the unread lines, without its first line, and the exit
  code is 2.
