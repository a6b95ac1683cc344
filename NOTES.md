# Notes

## Open questions
- Should refaults be taken to grow at least at the assumed rate, where several measured gaps show a
  level or falling trend? They're taken to stay level. A wider gap then costs nothing, so the last few
  modelled stalls can carry the advice a long way for a slight saving, with the caution that its cost
  is extrapolated.

## Rules that must always hold
1. In every zone and at every scale factor, min is at most low, and low is at most high.
2. At every factor that the descent tries, each gap is within my bounds for its zone, and no zone is
   asked to keep more pages free than it has.
3. The factor never leaves my allowed range, however far a descent step would carry it.
4. I'm never told that a setting is an improvement unless it's predicted to cost less than mine.
5. The watermarks that I'm shown are the ones that the kernel's formula gives for that factor.
6. No trace line is dropped in silence: it's used, or it's listed, or it's blank or a comment. With
   `--snapshots`, that goes for each snapshot, and for each line that's outside them.
7. No zone is advised a gap below its margin, unless my limits allow nothing else, and then I'm told.
8. My limits outrank any margin.
9. A line with no ending is never used as a sample, and never completes a snapshot.
10. In every interval, the zones' allocations, refaults and stalls add up to exactly what the kernel
    counted.
11. No interval is lost in silence: two neighbouring snapshots in a file give samples, or one of them
    is listed.
12. The advice from snapshots is exactly the advice from their printed trace and its options.
13. A snapshot that has drifted further than I allow never gives a sample. Drift is measured from the
    last complete snapshot, and never from a neighbour.
14. With `--max-drift 0`, only a snapshot with exactly the machine's zones is used. Where the zones
    never change, `--max-drift` makes no difference.
15. No interval is used if a counter was read at only one of its ends.
16. If a sample's FREE less its BURST was above the high that it was recorded under, no factor is
    predicted to save its stalls, unless a measured gap shows it.
17. Where I recorded the same bursts at several measured gaps, each is priced at what it cost per
    sample.
18. Between neighbouring measured gaps, predicted refaults and stalls each stay between their values
    at the two. Outside them, predictions go on from the nearest without a jump, and refaults never
    fall as the gap widens.

## Other rules
- The gap bounds limit the factor, and never clip a gap, since no setting of the kernel would give
  clipped watermarks. If no factor fits every zone, nothing is recommended.
- A current factor that's outside the limits is priced, for the comparison, but it's never
  recommended, and its watermarks aren't printed.
- A trace has the format in README.md, and may cover several factors. A cost is time spent waiting,
  at a price per refault and per stall.
- The recommended factor is the bottom of a dip in the cost, which needn't be the lowest dip. Where
  a zone has samples at several gaps, each measured one is tried if the limits and margins allow it.
- Every zone's gap comes from the one formula, even in a Movable or HighMem zone.
- The range that the report gives, and "is at the end of that range", speak of the limits alone. A
  margin never causes a refusal, and doesn't change what a factor is predicted to cost.
- Each zone gets at most one line on its margin, in the zones' order, between the range and the
  cautions about the trace. It "needs" its margin if the recommended gap is below it. Otherwise it
  "keeps" it, if the limits allow the next factor down and that would put its gap below the margin.
- A zone with no samples gets watermarks and limits the factor, but its cost is `unknown`, and is left
  out of the totals.
- The predicted cost at the factor that the whole trace was recorded under is the recorded cost.
- A zone that recorded no stalls, apart from those of rule 16, is assumed to stall once for every 32
  pages by which a burst would go below min, or below the deepest that any recorded burst went, if
  that's lower. So is a measured gap that had none, under narrower gaps. With several factors, a burst
  that was traced under a wide gap may be predicted to stall under a narrow one.
- The square root of the refaults goes evenly from one measured gap to the next. Their trend is the
  straight line that best fits all of the samples at measured gaps, or is level if that falls. Beyond
  the widest gap they rise at its slope, and below the narrowest they fade towards 0.
- Stalls go on from a measured gap by a curve that's fitted to that gap's samples alone. On the way to
  a wider measured gap they follow it for as much of the fall as it explains, and any other change is
  spread evenly. A burst that's above all of a gap's follows the curve of the whole zone, less any
  stalls that the curve would charge to the largest burst there, beyond those that it had.
- A tie between bursts takes the mean of all of the samples on both sides, so the side with more
  samples counts for more.
- A zone that recorded no refaults is predicted to have none at any factor.
- If a trace has several factors, the report names each zone that saw only one gap, and each zone
  whose recommended or current gap is outside those that it saw. In a zone that has a measured gap,
  only those count as seen.
- Each zone's cost is rounded to a microsecond, and a tie keeps the current factor. Any lower cost is
  an improvement, however slight.
- A line of a trace is unread if its zone wasn't given, or FREE is above the zone's size. Their order
  doesn't matter, and a repeated line counts twice.
- A line can be of any length, and ends with LF or CR LF. A CR alone counts as a space, but a
  comment that goes on after one is listed as unread, since it may hold samples.
- A last line with no LF is listed as having no ending only if it would otherwise be a sample. If it
  has another fault, it's listed for that, and if it's blank or a comment, it's passed over.
- Unread lines go to standard output in full, with control characters replaced, even when there's no
  recommendation. A file that can't be read stops the run, with nothing on standard output.
- The default MIN assumes 4 KiB pages, and that the zones given are all of the machine's memory.
- A zone has 1 to 2^40 pages, and a name with no spaces or `=` that doesn't begin with `#`. A fraction
  has at most six decimal places.
- Any line whose first word is `snapshot` begins one. A line that's outside any snapshot doesn't keep
  the two around it from making an interval.
- In a snapshot, a number is impossible if it isn't a whole number below 2^64, or is given twice. So
  is a factor outside 1 to 3000, a size above 2^40, a `boost` above `min`, a FREE or MIN above the
  size, and 2^63 or more allocations, refaults or stalls in one interval. An empty zone needs only
  `managed`.
- Such growth is judged before the machine's zones are known. So it makes a snapshot incomplete if it
  and the one before could both be within `--max-drift` of one machine, whichever that turns out to be.
- A snapshot is also incomplete if it has no zones, has one twice, or has one whose name isn't
  printable ASCII or has an `=`.
- Each counter is judged by itself, even if its sum with another grew. A node's `workingset_refault`
  is a counter of its own, which isn't read if the node has either of the newer two. Nor are the
  refaults in /proc/vmstat, or the counters of other kinds, so damage to those does no harm.
- If a zone that later shrank had more pages free than the machine's zone has in all, its FREE is the
  machine's size, and the snapshot isn't listed.
- A zone of no known kind, such as a Device zone that has managed pages, is kept. It shares its node's
  refaults, but has no BURST or STALLS.
- Growth that the rules give to no zone, as for a node that has no memory, is shared among all of the
  zones, so that the totals still add up.
- A fall or a missing counter is listed only where there would otherwise have been an interval.
- `--print-trace` still refuses options that contradict each other, such as crossed limits.
- With no interval, `--print-trace` prints only the unread lines, without its first line, and the exit
  code is 2.
