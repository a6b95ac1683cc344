# Watermark Gap Tuner

`wmtune` recommends a value for Linux's `vm.watermark_scale_factor`. That factor sets the *gap* between
the min, low and high watermarks of each memory zone, which decide how many pages the kernel keeps
free. If the gap is too narrow, a burst of allocations *stalls* while memory is reclaimed for it. If
it's too wide, the cache is smaller, and pages that were evicted have to be read back as *refaults*.

You record a machine under its usual load. `wmtune` fits a smooth model of the time that's lost to
stalls and refaults, and descends on the factor to find one that costs less. It changes nothing on the
machine.

## Tuning a machine
**1. Build the program** with `stet release -o out/wmtune`.

**2. Record the machine.** Run this on it for a period that includes its busiest times, and then stop
it with Ctrl-C. It saves a *snapshot* of the kernel's counters every second.

    while sleep 1; do
      echo snapshot $(cat /proc/sys/vm/watermark_scale_factor)
      cat /proc/zoneinfo /proc/vmstat
      echo end
    done > recording

Each run of the recorder needs its own file, or the time between two runs would count as one interval.
Snapshots have no times, so a recorder that's held up also gives one huge interval, which can decide
the advice.

**3. Ask for advice** by giving that file to `wmtune`. You can try it on the short recording that comes
with this project:

    out/wmtune --snapshots examples/recording.txt

That prints:

    Improvement: change vm.watermark_scale_factor from 10 to 25.
    The predicted cost is 432.894 ms, against 771.900 ms now, which saves 43.9%.

    zone      samples    min    low   high  cost (ms)  cost now (ms)
    0/DMA32        10   1960   3160   4360     50.508         50.400
    0/Normal       10  14700  23700  32700    382.386        721.500

    Watermarks are in pages. The limits allow factors from 1 to 1000.
    The trace is from factor 10 alone, so how refaults grow with the gap is assumed.

The report begins with `Improvement`, `No change` or `No saving`. The last means that the current
factor breaks the limits in your [options](#options), and the best one found within them is no cheaper.
The table gives each zone's watermarks at the recommended factor. The lines below it say what the advice
rests on, and any lines of the input that couldn't be read come last.

**4. Set the factor** that it recommends, once you've read [how far to trust it](#how-far-to-trust-it):

    sudo sysctl vm.watermark_scale_factor=25

That lasts until the machine restarts. To keep it, put `vm.watermark_scale_factor = 25` in a file such
as /etc/sysctl.d/90-watermarks.conf.

**5. Check the result** by recording a similar load under the new factor, in a new file. Give `wmtune`
both files, and it can measure what it had to assume. Files go oldest first, since the last snapshot
gives the zones and the current factor.

## Options
The input is any number of files, or else standard input. With `--snapshots` they're recordings, and
otherwise they're [traces](#using-a-trace-of-your-own).

| Option | Default | What it does |
|-|-|-|
| `--snapshots` | | It reads the input as snapshots, which also give the zones, so `--zone` is refused. |
| `--print-trace` | | With `--snapshots`, it prints the samples in place of the report, whatever the limits allow. |
| `--max-drift` | 0.01 | With `--snapshots`, it sets how far a snapshot's sizes and MINs may be from the machine's, as a fraction of the machine's. |
| `--zone NAME=PAGES[:MIN]` | | A trace needs one for each zone, with its `managed` and `min` from /proc/zoneinfo. Without MIN, the kernel's default at boot is assumed, which many servers raise. |
| `--current` | 10, or the last complete snapshot's | It gives the factor that's in use now. |
| `--min-scale`, `--max-scale` | 1, 3000 | These limit the factor's range. |
| `--min-gap`, `--max-gap` | 0, 0.1 | These limit each gap, as fractions of its zone. |
| `--refault-cost`, `--stall-cost` | 100us, 5ms | These say how long each event makes a task wait. A cost is the total wait over the trace. |

Options that contradict each other, such as crossed limits, are always refused.

The program exits with 0 after a recommendation or a printed trace, or with 1 if there were also lines
that it couldn't read. It exits with 2 if it printed neither, and with 3 if the output couldn't be
written.

## Using a trace of your own
The model is fitted to a *trace*, which `--snapshots` works out for you. If you have the numbers from
somewhere else, you can write one yourself. Each line is a *sample*, which covers one interval, such as
a second, in one zone. Record all zones over the same period. Blank lines, and lines that begin with
`#`, are ignored.

    ZONE FREE BURST REFAULTS STALLS [SCALE]

FREE is the pages that were free as the interval began. BURST is the pages allocated during it, and
REFAULTS and STALLS count its refaults and direct-reclaim stalls. SCALE is the factor that was in
force, if it wasn't `--current`.

A sample needs an LF after it, or it's listed as unread, since the trace may have been cut off inside
a number. So a hand-written trace needs its final line ending.

A trace doesn't give its zones' sizes, so name each with `--zone`. This one's last line is damaged:

    out/wmtune --zone DMA32=480000:1960 --zone Normal=3600000:14700 --max-gap 0.02 examples/trace.txt

That prints:

    Improvement: change vm.watermark_scale_factor from 10 to 44.
    The predicted cost is 2712.413 ms, against 7163.700 ms now, which saves 62.1%.

    zone    samples    min    low   high  cost (ms)  cost now (ms)
    DMA32        60   1960   4072   6184    302.771        431.300
    Normal       60  14700  30540  46380   2409.642       6732.400

    Watermarks are in pages. The limits allow factors from 1 to 200.
    The trace is from factor 10 alone, so how refaults grow with the gap is assumed.

    1 trace line could not be read:
    examples/trace.txt:123: expected ZONE FREE BURST REFAULTS STALLS [SCALE]: Normal 20117 2940

## How snapshots become a trace
The last complete snapshot gives the machine's zones, with names such as `0/Normal`. A zone's size is
its `managed`, and its MIN is its `min` less any `boost`. Zones of size 0 are left out. Without a
`boost` line, as on some older kernels, a boost passes for MIN.

Those numbers can drift while the machine runs. So another snapshot counts as having the machine's
zones if it has the same names in the same order, and each size and MIN differs from the machine's by
at most `--max-drift` of the machine's number, with no rounding. By default, a size of 1,000,000 admits
990,000 to 1,010,000, and a MIN of 51 admits only 51. A snapshot is never judged by its neighbour, so
slow drift can't add up. The watermarks and the limits always go by the machine's numbers.

Two neighbouring snapshots in one file make an interval, if both are complete and count as having the
machine's zones. Each zone then gets a sample, with FREE and SCALE from the earlier one, except that
FREE is never above the machine's size for that zone. It also gets a share of the counters' growth:

- BURST and STALLS come from `pgalloc_KIND` and `allocstall_KIND`, and are shared among the zones of
  that kind. From lowest, the kinds are `dma`, `dma32`, `normal`, `high` and `movable`. The growth of
  a kind with no zone is first added to the nearest lower kind that has one, or else the nearest higher.
- REFAULTS come from a node's `workingset_refault_anon` and `workingset_refault_file`, or on older
  kernels its `workingset_refault`, and are shared among that node's zones.

Shares go by the earlier snapshot's sizes, rounded down, and what's left goes to the largest zone, or
the first on a tie. The kernel doesn't say which node had the allocations and stalls, so this is a
guess where nodes are loaded unevenly.

A snapshot is listed among the unread lines, by its first line, if it's incomplete, or if its zones
don't count as the machine's. It's incomplete if it garbles or repeats any of those counters, whether
or not a zone needs it. It's also listed if a counter fell, as after a reboot, or else if only one of
it and the snapshot before has some counter. In those two cases it can still begin the next interval.
A line outside any snapshot is listed too, unless it's blank or a comment.

`--print-trace` prints the samples as a trace, followed by any unread lines as comments. Its first
line has the options under which that trace gives the same advice:

    # --zone 0/DMA32=496000:1984 --zone 0/Normal=3500000:14000 --current 50

## How far to trust it
Stalls are fitted to how far each burst would take its zone below min, and refaults to how much of
the zone the gap keeps from the cache. A trace from one factor can't show the second, so it's assumed
that widening the gap by 1% of the zone adds about 1.5% to the refaults. To have that measured,
record a similar load under two or more factors that give different gaps. In a trace of your own, give
SCALE too. A difference in load between factors can pass for their doing, and so can chance, if the
recordings are short or the factors are close.

A zone's gap is *measured* if the zone has 30 or more samples at it. In a zone that has a measured gap:

- At a measured gap, every sample of the zone is predicted the mean refaults recorded there. It's
  predicted the mean stalls of the samples there whose BURST is nearest its own, taking both sides on a
  tie. If its BURST is above them all, its stalls are modelled. So if you recorded the same bursts at
  several measured gaps, each is priced at what it cost per sample.
- Between neighbouring measured gaps, predicted refaults and stalls each stay between their values at
  the two. Outside them, predictions go on from the nearest without a jump, and refaults never fall as
  the gap widens. They grow by the trend that the measured gaps show, or by the assumed one if there's
  only one.
- Only measured gaps count as traced, for the growth of refaults and for the report's cautions.
  Margins go by every sample.

In any zone, if a sample's FREE less its BURST was above the high that it was recorded under, the
watermarks didn't cause its stalls. No factor is predicted to save them, unless a measured gap shows it.

Every zone's gap is taken to be at least a quarter of its min. A kernel may give Movable and HighMem
zones a higher floor, so their real gaps may be wider than those that are printed.

## The margin for bursts
A rare, large burst may have missed a stall only because kswapd had just run. So each zone that has
samples keeps a *margin*, which is the smallest of its largest BURST, its gap at `--current`, and the
narrowest gap at which it has a sample. Of the factors that your limits allow, only those that give
every zone a gap of at least its margin are considered. If there's none, the highest allowed is
recommended. The report names each zone whose margin isn't met, or rules out the next factor down.

To go lower than a margin allows, record a trace under a lower factor. A margin doesn't cover bursts
that are larger than those recorded, so if you expect any, set `--min-gap` to hold them.

## Time and memory
A trace of a million lines takes about 4 seconds and 115 MB, or 6 seconds and 250 MB if they're of one
zone at a few gaps. Spread over 3,000 measured gaps, they take 20 seconds, or several minutes if the
bursts grow with the gap. A gigabyte of snapshots of three zones takes about 3 seconds and 45 MB, or
somewhat more memory if they drift every second.

Unread lines take about eight times their size in memory. So if you give a gigabyte of snapshots with
`--zone` in place of `--snapshots`, it needs about 8 GB.

## What's proved
These are proved for every input on which the code returns. What they say of the output holds if
writing it succeeds, and they rely on reading the input, much of which is only tested.

- **Watermarks.** At every factor, min ≤ low ≤ high, and each gap is the larger of a quarter of min
  and the factor's share of the zone, which is the kernel's formula. The table has a row for each
  zone, with its watermarks at the recommended factor.
- **Your limits.** The recommended factor, and every factor that the descent tries, is in the range
  that you gave, keeps both gaps of every zone within your bounds, and keeps high within the zone.
  Each `--zone` has the name, size and MIN that you gave.
- **Margins.** The recommended factor gives every zone its margin, or else is the highest that your
  limits allow, and then the report has a line for each zone that's short. The descent is given
  every allowed factor that keeps the margins.
- **Improvements.** The output begins with `Improvement` exactly when the recommended factor's
  predicted cost is below the current one's, and then names both factors. A current factor that's
  within the limits is either kept or improved on.
- **Costs.** Both costs come from one model for each zone that has samples, at your prices. A model is
  made of as many points as its zone has samples, and their order makes no difference. Each row
  shows its own zone's costs. A gap counts as measured exactly when it has 30 or more samples.
- **Trace lines.** Each line of a trace is blank, a comment, a sample or an unread line. It's a
  sample exactly when it's in the format and has an ending, and then the zone that it names gets its
  numbers.
- **Totals from snapshots.** In an interval, the zones' BURST, REFAULTS and STALLS each add up to
  exactly the growth of the counters, and both of its snapshots have the same counters. FREE and SCALE
  are the earlier snapshot's, but no FREE is above the machine's size.
- **Drift.** A snapshot counts as having the machine's zones exactly when it's within `--max-drift` of
  them. One that isn't is listed, and gives no sample at either end of an interval. With 0, only the
  very same zones count, and those count with any `--max-drift`.
- **Intervals.** A snapshot that's incomplete is listed, and a line with no ending never completes
  one. If two complete neighbours count as having the machine's zones, each zone gets its sample from
  them, or else the later one is listed.
- **Unread lines.** The report ends with an entry for every unread line, and those are printed even if
  there's no advice. A file that can't be read stops the run.
- **Refusals.** Once the options and files are read, advice is refused only if no factor fits the
  limits, or there are no samples.

Two more rules are checked as the program runs: that no two zones have the same name, and that a cost
is never negative or NaN.

## What's only tested
- **The predictions.** The fit, its slope and curvature, what a model predicts, and whether that agrees
  with what your trace measured are only tested. So is adding up the costs. The predictions are tested
  against a simulated zone, and not a real kernel. The rules for measured gaps, and for stalls from
  above high, are each tested on hundreds of random traces.
- **The descent.** It's only tested that the descent ends, and how near it comes to the cheapest factor.
  In the tests that's within 0.1% of a full search, but it can stop in a dip that isn't the lowest, and
  a miss of 1.4% has been seen.
- **The options.** Reading any option but `--zone` from the command line is only tested, and so are the
  defaults and the assumed MIN.
- **Reading files.** Opening the right files, splitting them into lines, seeing whether a line has an
  ending, and gathering the lines together are only tested.
- **Reading snapshots.** The tests alone cover finding where a snapshot begins and ends, reading its
  zones and numbers, judging whether it's complete, and taking the machine's zones and current factor
  from the last one. The same goes for which zones share a counter and by which sizes, and for listing
  a snapshot only for a good reason, such as a counter that fell.
- **The output.** The exit codes and the rest of the report's text are only tested. That includes how a
  cost is written, the wording of an unread line's entry, the wording and order of the lines on
  margins, and the line for a zone that keeps its margin. The whole command is compared with a plain
  account of the rules on 150 random machines, and with both examples above. Its margins are compared
  on 150 more that never stalled.
- **The printed trace.** All that `--print-trace` writes is only tested, including its list of unread
  lines, and so is the rule that it gives the same advice as its snapshots. That's tried on 600 random
  sets of recordings, where the trace is also compared with a plain account of the rules, and on a
  day's recording. The zones drift throughout that day and in a third of those sets, and another third
  have damaged counters.
