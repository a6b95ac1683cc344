# Notes

## Open questions
- **Should the gap bounds limit the scale factor, or clip the gaps?** They limit the factor. The
  kernel has one factor for all zones and knows nothing of the bounds, so clipped watermarks would
  be ones that no setting gives. If no factor fits every zone, nothing is recommended.
- **Is a current setting that breaks the bounds "considered"?** No. Its cost is predicted, for the
  comparison, but it's never recommended, and its watermarks aren't printed.
- **What is a trace's format, and what is a cost?** The spec gives neither. README.md has the format
  that was chosen. A cost is time spent waiting, at a price per refault and per stall.

## Rules that must always hold
1. In every zone and at every scale factor, min is at most low, and low is at most high.
2. At every factor that the descent tries, each gap is within my bounds for its zone, and no zone is
   asked to keep more pages free than it has.
3. The factor never leaves my allowed range, however far a descent step would carry it.
4. I'm never told that a setting is an improvement unless it's predicted to cost less than mine.
5. The watermarks that I'm shown are the ones that the kernel's formula gives for that factor.
6. No trace line is dropped in silence: it's used, or it's listed, or it's blank or a comment.
