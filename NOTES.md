# Notes

## Open questions
None.

## Rules that must always hold
1. In every zone and at every scale factor, min is at most low, and low is at most high.
2. At every factor that the descent tries, each gap is within my bounds for its zone, and no zone is
   asked to keep more pages free than it has.
3. The factor never leaves my allowed range, however far a descent step would carry it.
4. I'm never told that a setting is an improvement unless it's predicted to cost less than mine.
5. The watermarks that I'm shown are the ones that the kernel's formula gives for that factor.
6. No trace line is dropped in silence: it's used, or it's listed, or it's blank or a comment.
7. No zone is advised a gap below its margin, unless my limits allow nothing else, and then I'm told.
8. My limits outrank any margin.
9. A line with no ending is never used as a sample.

## Other rules
- The gap bounds limit the factor, and never clip a gap, since no setting of the kernel would give
  clipped watermarks. If no factor fits every zone, nothing is recommended.
- A current factor that's outside the limits is priced, for the comparison, but it's never
  recommended, and its watermarks aren't printed.
- A trace has the format in README.md, and may cover several factors. A cost is time spent waiting,
  at a price per refault and per stall.
- The recommended factor is the bottom of a dip in the cost, which needn't be the lowest dip.
- Every zone's gap comes from the one formula, even in a Movable or HighMem zone.
- The range that the report gives, and "is at the end of that range", speak of the limits alone. A
  margin never causes a refusal, and doesn't change what a factor is predicted to cost.
- Each zone gets at most one line on its margin, in the order of `--zone`, between the range and the
  cautions about the trace. It "needs" its margin if the recommended gap is below it. Otherwise it
  "keeps" it, if the limits allow the next factor down and that would put its gap below the margin.
- A zone with no samples gets watermarks and limits the factor, but its cost is `unknown`, and is left
  out of the totals.
- The predicted cost at the factor that the whole trace was recorded under is the recorded cost.
- A zone that recorded no stalls is assumed to stall once for every 32 pages by which a burst would
  go below min, or below the deepest that any recorded burst went, if that's lower. With several
  factors, a burst that was traced under a wide gap may be predicted to stall under a narrow one.
- A zone that recorded no refaults is predicted to have none at any factor.
- If a trace has several factors, the report names each zone that saw only one gap, and each zone
  whose recommended or current gap is outside those that it saw.
- Each zone's cost is rounded to a microsecond, and a tie keeps the current factor. Any lower cost is
  an improvement, however slight.
- A line is unread if its zone wasn't given, or FREE is above the zone's size. The order of lines
  doesn't matter, and a repeated line counts twice.
- A line can be of any length, and ends with LF or CR LF. A CR alone counts as a space, but a
  comment that goes on after one is listed as unread, since it may hold samples.
- A last line with no LF is listed as having no ending only if it would otherwise be a sample. If it
  has another fault, it's listed for that, and if it's blank or a comment, it's passed over.
- Unread lines go to standard output in full, with control characters replaced, even when there's no
  recommendation. A file that can't be read stops the run, with nothing on standard output.
- The default MIN assumes 4 KiB pages, and that the zones given are all of the machine's memory.
- A zone has 1 to 2^40 pages, and a name with no spaces or `=` that doesn't begin with `#`. A fraction
  has at most six decimal places.
