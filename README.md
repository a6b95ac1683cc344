# Watermark Gap Tuner

`wmtune` recommends a value for Linux's `vm.watermark_scale_factor`. It fits a smooth model of
refault and stall cost to a recorded trace, descends on the factor, and prints each zone's
watermarks, the predicted cost beside the current one, and the lines that it couldn't read. It
changes nothing on the machine. It can also work from [the kernel's own snapshots](#the-kernels-own-snapshots).

Build it with `stet release -o out/wmtune`, and then:

    out/wmtune --zone DMA32=480000:1960 --zone Normal=3600000:14700 --max-gap 0.02 examples/trace.txt

That prints:

    Improvement: change vm.watermark_scale_factor from 10 to 44.
    The predicted cost is 2712.413 ms, against 7163.700 ms now, which saves 62.1%.

    zone    samples    min    low   high  cost (ms)  cost now (ms)
    DMA32        60   1960   4072   6184    302.771        431.300
    Normal       60  14700  30540  46380   2409.642       6732.400

    Watermarks are in pages. The limits allow factors from 1 to 200.
    The trace is from factor 10 alone, so how refaults grow with the gap is assumed.

    1 trace line could not be read:
    examples/trace.txt:123: expected ZONE FREE BURST REFAULTS STALLS [SCALE]: Normal 20117 2940

The report begins with `Improvement`, `No change` or `No saving`. The last means that the current
factor breaks your limits, and the best one found within them is no cheaper.

## Options
| Option | Default | |
|-|-|-|
| `--zone NAME=PAGES[:MIN]` | required for a trace | One for each zone: its `managed` and `min` in /proc/zoneinfo. Without MIN, the kernel's default at boot is assumed, which many servers raise. |
| `--snapshots` | | The input is the kernel's own snapshots, which also give the zones. `--zone` is refused. |
| `--print-trace` | | With `--snapshots`, prints the samples in place of the report, whatever the limits allow. |
| `--max-drift` | 0.01 | With `--snapshots`, how far a snapshot's sizes and MINs may be from the machine's, as a fraction of the machine's. |
| `--current` | 10, or the last complete snapshot's | The factor in use now. |
| `--min-scale`, `--max-scale` | 1, 3000 | The factor's allowed range. |
| `--min-gap`, `--max-gap` | 0, 0.1 | The bounds on each gap, as fractions of its zone. |
| `--refault-cost`, `--stall-cost` | 100us, 5ms | How long each event makes a task wait. A cost is the total wait over the trace. |

It exits with 0 after a recommendation or a printed trace, or 1 if there were also lines that it
couldn't read. 2 means that there's neither, and 3 that the output couldn't be written.

## The trace
Name any number of files, or use standard input. Each line is one interval, such as a second, in one
zone. Record all zones over the same period. Blank lines, and lines that begin with `#`, are ignored.

    ZONE FREE BURST REFAULTS STALLS [SCALE]

FREE is the pages that were free as the interval began. BURST is the pages allocated during it, and
REFAULTS and STALLS count its refaults and direct-reclaim stalls. SCALE is the factor that was in
force, if it wasn't `--current`.

A sample needs an LF after it, or it's listed as unread, since the recording may have stopped inside
a number. So a hand-written trace needs its final line ending.

## The kernel's own snapshots
To have the zones and the trace worked out for you, record like this:

    while sleep 1; do
      echo snapshot $(cat /proc/sys/vm/watermark_scale_factor)
      cat /proc/zoneinfo /proc/vmstat
      echo end
    done > recording

Then run `out/wmtune --snapshots recording`. Name any number of files, or use standard input. Files go
oldest first, since the last snapshot gives the zones and the current factor. Each run of the recorder
needs its own file, or the time between two runs would count as one interval. Snapshots have no times,
so a recorder that's held up also gives one huge interval, which can decide the advice.

The last complete snapshot gives the machine's zones, with names such as `0/Normal`. A zone's size is
its `managed`, and its MIN is its `min` less any `boost`. Zones of size 0 are left out. Without a
`boost` line, as on some older kernels, a boost passes for MIN.

Those numbers can drift while the machine runs. So another snapshot counts as having the machine's
zones if it has the same names in the same order, and each size and MIN differs from the machine's by
at most `--max-drift` of the machine's number, with no rounding. By default, a size of 1,000,000 admits
990,000 to 1,010,000, and a MIN of 51 admits only 51. A snapshot is never judged by its neighbour, so
slow drift can't add up. The watermarks and the limits always go by the machine's numbers.

Two neighbouring snapshots in one file make an interval, if both are complete and count as having the
machine's zones. Each zone then gets a sample, with FREE and SCALE from the earlier one, except that
FREE is never above the machine's size for that zone. It also gets a share of the counters' growth:

- BURST and STALLS come from `pgalloc_KIND` and `allocstall_KIND`, and are shared among the zones of
  that kind. From lowest, the kinds are `dma`, `dma32`, `normal`, `high` and `movable`. The growth of
  a kind with no zone is first added to the nearest lower kind that has one, or else the nearest higher.
- REFAULTS come from a node's `workingset_refault_anon` and `workingset_refault_file`, or on older
  kernels its `workingset_refault`, and are shared among that node's zones.

Shares go by the earlier snapshot's sizes, rounded down, and what's left goes to the largest zone, or
the first on a tie. The kernel doesn't say which node had the allocations and stalls, so this is a
guess where nodes are loaded unevenly.

A snapshot is listed among the unread lines, by its first line, if it's incomplete, or if its zones
don't count as the machine's. It's incomplete if it garbles or repeats any of those counters, whether
or not a zone needs it. It's also listed if a counter fell, as after a reboot, or else if only one of
it and the snapshot before has some counter. In those two cases it can still begin the next interval.
A line outside any snapshot is listed too, unless it's blank or a comment.

`--print-trace` prints the samples as a trace, followed by any unread lines as comments. Its first
line has the options under which that trace gives the same advice:

    # --zone 0/DMA32=496000:1984 --zone 0/Normal=3500000:14000 --current 50

## How far to trust it
Stalls are fitted to how far each burst would take its zone below min, and refaults to how much of
the zone the gap keeps from the cache. A trace from one factor can't show the second, so it's assumed
that widening the gap by 1% of the zone adds about 1.5% to the refaults. To have that measured,
record a similar load under two or more factors that give different gaps, and give SCALE. A difference
in load between factors can pass for their doing, and so can chance, if the recordings are short or
the factors are close.

A zone's gap is *measured* if the zone has 30 or more samples at it. In a zone that has a measured gap:

- At a measured gap, every sample of the zone is predicted the mean refaults recorded there. It's
  predicted the mean stalls of the samples there whose BURST is nearest its own, taking both sides on a
  tie. If its BURST is above them all, its stalls are modelled. So if you recorded the same bursts at
  several measured gaps, each is priced at what it cost per sample.
- Between neighbouring measured gaps, predicted refaults and stalls each stay between their values at
  the two. Outside them, predictions go on from the nearest without a jump, and refaults never fall as
  the gap widens. They grow by the trend that the measured gaps show, or by the assumed one if there's
  only one.
- Only measured gaps count as traced, for the growth of refaults and for the report's cautions.
  Margins go by every sample.

In any zone, if a sample's FREE less its BURST was above the high that it was recorded under, the
watermarks didn't cause its stalls. No factor is predicted to save them, unless a measured gap shows it.

Every zone's gap is taken to be at least a quarter of its min. A kernel may give Movable and HighMem
zones a higher floor, so their real gaps may be wider than those that are printed.

## The margin for bursts
A rare, large burst may have missed a stall only because kswapd had just run. So each zone that has
samples keeps a *margin*, which is the smallest of its largest BURST, its gap at `--current`, and the
narrowest gap at which it has a sample. Of the factors that your limits allow, only those that give
every zone a gap of at least its margin are considered. If there's none, the highest allowed is
recommended. The report names each zone whose margin isn't met, or rules out the next factor down.

To go lower than a margin allows, record a trace under a lower factor. A margin doesn't cover bursts
that are larger than those recorded, so if you expect any, set `--min-gap` to hold them.

## What's proved, and what's tested
Proved, for every input on which the code returns:
- **Watermarks.** At every factor, min ≤ low ≤ high, and each gap is the larger of a quarter of min
  and the factor's share of the zone, which is the kernel's formula. The table has a row for each
  zone, with its watermarks at the recommended factor.
- **Your limits.** The recommended factor, and every factor that the descent tries, is in the range
  that you gave, keeps both gaps of every zone within your bounds, and keeps high within the zone.
  Each `--zone` has the name, size and MIN that you gave. Reading the other options from the command
  line is only tested, and so are the defaults and the assumed MIN.
- **Margins.** The recommended factor gives every zone its margin, or else is the highest that your
  limits allow, and then the report has a line for each zone that's short. The descent is given
  every allowed factor that keeps the margins. The wording and order of those lines, and the line
  for a zone that keeps its margin, are only tested.
- **Improvements.** The output begins with `Improvement` exactly when the recommended factor's
  predicted cost is below the current one's, and then names both factors. A current factor that's
  within the limits is either kept or improved on. That a prediction agrees with what your trace
  measured is only tested.
- **Costs.** Both come from one model for each zone that has samples, at your prices. A model is
  made of as many points as its zone has samples, and their order makes no difference. Each row
  shows its own zone's costs. A gap counts as measured exactly when it has 30 or more samples. What
  a model predicts from those, the adding up and how a cost is written are only tested.
- **Trace lines.** Each line of a trace is blank, a comment, a sample or an unread line. It's a
  sample exactly when it's in the format and has an ending, and then the zone that it names gets its
  numbers.
- **Totals from snapshots.** In an interval, the zones' BURST, REFAULTS and STALLS each add up to
  exactly the growth of the counters, and both of its snapshots have the same counters. FREE and SCALE
  are the earlier snapshot's, but no FREE is above the machine's size. Which zones share a counter,
  and by which sizes, is only tested.
- **Drift.** A snapshot counts as having the machine's zones exactly when it's within `--max-drift` of
  them. One that isn't is listed, and gives no sample at either end of an interval. With 0, only the
  very same zones count, and those count with any `--max-drift`.
- **Intervals.** A snapshot that's incomplete is listed, and a line with no ending never completes
  one. If two complete neighbours count as having the machine's zones, each zone gets its sample from
  them, or else the later one is listed. That it's listed only for a good reason, such as a counter
  that fell, is only tested.
- **Unread lines.** The output ends with an entry for every unread line, even if there's no advice. A
  file that can't be read stops the run. The wording of an entry is only tested, and so is all that
  `--print-trace` writes, including its list of unread lines.
- **Refusals.** Once the options and files are read, advice is refused only if no factor fits the
  limits, or there are no samples.

These rules rely on reading the input, and much of that is only tested: opening the right files,
splitting them into lines, seeing whether a line has an ending, and gathering the lines together. So is
finding where a snapshot begins and ends, reading its zones and numbers, judging whether it's complete,
and taking the machine's zones and current factor from the last one.

What's proved of the output holds if writing it succeeds. Two things are checked at run time:
that no two zones have the same name, and that a cost is never negative or NaN.

Also only tested: the exit codes, the rest of the report's text, the fit, its slope and curvature,
that the descent ends, and how near it comes to the cheapest factor. In the tests that's within 0.1%
of a full search, but it can stop in a dip that isn't the lowest, and a miss of 1.4% has been seen.
The predictions are tested against a simulated zone, and not a real kernel. The rules for measured gaps,
and for stalls from above high, are each tested on hundreds of random traces. The whole command is
compared with a plain account of the rules on 150 random machines, and with the example above. Its
margins are compared on 150 more that never stalled. A million lines take about 4 seconds and 115 MB,
or 6 seconds and 250 MB if they're of one zone at a few gaps. Spread over 3,000 measured gaps, they take
20 seconds, or several minutes if the bursts grow with the gap.

That a printed trace gives the same advice as its snapshots is only tested, on 600 random sets of
recordings, where the trace is also compared with a plain account of the rules, and on a day's
recording. The zones drift throughout that day, and in a third of those sets, and another third have damaged counters. A gigabyte of snapshots of three
zones takes about 3 seconds and 45 MB, or somewhat more memory if they drift every second.
