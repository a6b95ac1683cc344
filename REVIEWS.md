# Reviews
Each review is of the commit that it names. The three bugs below have since been fixed, and so have the
stray sample and the lost `allocstall_movable`.

## 2027-01-07, of d85270d
One bug was found. The program wasn't changed.

### Bug: a steep rise in refaults between two factors is missed, and the costlier one is advised
    { yes 'Normal 22000 9000 1000 20 10' | head -30
      yes 'Normal 28000 9000 10000 0 20' | head -30; } | tmp/main -z Normal=4000000:16000

The load is the same under both factors. At the default prices, every interval cost 200 ms at factor
10, and 1,000 ms at factor 20.

**The right answer** is to stay at or near 10, and never to call 20 a saving, since it was measured at
five times the cost. README.md says that recording under two factors gets the growth of refaults
fitted.

**The program** says this, with exit code 0 and no caution that anything is assumed or extrapolated:

    Improvement: change vm.watermark_scale_factor from 10 to 20.
    The predicted cost is 33035.067 ms, against 39633.972 ms now, which saves 16.6%.

With `--current 20` it says "No change". With 60 to 90 lines of each it advises 18 or 19, and with 60
it predicts that refaults grow by 0.2% from 10 to 20, where they grew tenfold. With 100 of each it
suddenly gets it right: it advises 11, and prices 20 at 199,004 ms against 43,649 ms.

It takes more lines where the factors are closer, or the counts are scattered. With exponential
scatter, a rise of 2, 4 or 10 times was predicted as none from 600 lines each at 10 and 15, and from 60
each at 10 and 50. With 3,600 of each, every rise that I tried was fitted.

### For the owner to decide
Each of these follows README.md, NOTES.md or a ticket, but could hurt a user. The first four give no
warning.

1. **Stalls that a wider gap didn't cure are still predicted to be cured.** Repeat these lines 900
   times, and give `-z Normal=4000000:16000 --max-scale 50`. Factor 50 had the same stalls as 10, and
   cost 10% more, yet changing to it "saves 21.7%". Should the report say when the model disagrees
   with what was measured at a factor?

       Normal 22000 5000 1000 5 10
       Normal 22000 35000 1000 35 10
       Normal 46000 5000 1200 5 50
       Normal 46000 35000 1200 35 50

2. **One long interval can decide the advice.** Snapshots have no times, so a recorder that's held up
   gives one huge burst. Adding one line with 30 seconds' counts to a ten-minute trace moved the advice
   from 67 to 450. Two one-minute runs in one file, a day apart, turned a saving of 94% into "No
   change". README.md warns only of the second.
3. **Stalls are lost if `allocstall_movable` is missing or garbled, where Movable is empty.** The
   kernel counts most stalls there. With 0, `1x` and 200 in three snapshots, or no such line in the
   second, both intervals have 0 stalls, nothing is listed, and the exit code is 0.
4. **The order of the files sets the current factor.** With `old` recorded at 10 and `new` at 50,
   `--snapshots new old` advises a change "from 10". A file that's named twice counts twice.
5. **A boost in the last snapshot is taken for MIN, if there's no `boost` line,** as on some older
   kernels. In an hour's recording whose `min` rose from 4000 to 8096 for the last ten seconds, 3,590
   snapshots were listed, the table gave a min of 8096, and the advice moved from 158 to 235.
6. **One page of drift in a small MIN still throws a recording away.** A DMA zone's 51 became 50 ten
   seconds before the end of an hour, and the advice came from nine intervals. The rest were listed.
7. **Unread lines take seven or eight times their size in memory.** 100 MB of snapshots, given with
   `--zone` in place of `--snapshots`, took 826 MB, so a day's would take about 8 GB. A recording that
   begins with 100 MB of NULs, as after it's truncated under the recorder, took 702 MB.

### What else was tried, with nothing wrong
- A real kernel's recording, whose watermarks matched the table's. A day's worth (950 MB) took 5
  seconds and 38 MB.
- 4,000 random sets of recordings, with drift at and just past the limit, boosts, falls, incomplete
  snapshots and up to three nodes and files. The samples, the listed lines and the exit code matched a
  separate account of the tickets, and each printed trace gave the same advice.
- 12,000 random traces, with zones up to 2^40 pages and counts up to 2^63. None panicked, and each
  from one factor was priced at its recorded cost. On a tenth of them I priced up to 25 other factors,
  and none that kept the margins was 2% cheaper than the advice. 4,000 more were timed, and none was slow.
- A recording cut at every byte, CR LF, the program piped into itself, a folder, a missing file, a full
  disk, odd prices and fractions, and the FREE of a zone that later shrank.

## 2027-01-07, of c3e7cc7
Two more bugs were found, both in what's predicted of stalls. The review above looked most at refaults and
snapshots. The program wasn't changed, so that review's bug is still open too.

### Bug 1: stalls that a wider gap has already cured are charged to it, and "saved" again
    { yes $'Normal 24000 100000 1000 500 10\nNormal 24000 300000 1000 1500 10' | head -1800
      yes $'Normal 96000 100000 1000 0 100\nNormal 96000 300000 1000 0 100' | head -1800
    } | tmp/main -z Normal=4000000:16000 --current 100

This is half an hour at factor 10, with 1,000 stalls a second, and then half an hour of the same load
at 100, with none. It's what an operator has after raising the factor and recording again, as README.md
suggests.

**The right answer** has no large saving. At 100 there are no stalls left to save, and every interval
cost 100 ms, so the hour costs 360,000 ms. The second half alone gives "No change".

**The program** prices 100 at 19 times that, and advises keeping a fifth of the zone free, at a
predicted cost that's above what 100 was measured to cost:

    Improvement: change vm.watermark_scale_factor from 100 to 1000.
    The predicted cost is 404975.590 ms, against 6889897.936 ms now, which saves 94.1%.

The exit code is 0. It cautions that 1000 is extrapolated and ends the range, but not that the cost now
is in doubt. It's 94% with anything from 30 to 21,600 lines of each, and the same from `--snapshots`.

I also simulated zones whose kswapd runs within each second, and recorded each at 10 and at 50, 100 or
200. In 498 the wider gap had no stalls where 10 had some. 46 of those were promised a saving of 50% or
more, and on the same load the advice cost every one of them 2% to 13% more.

It can also send the operator back to the stalls. With 1,800 of these lines for each factor, and
`--current 50`, it says "Improvement: change … from 50 to 1", to save 0.1%. Factor 1 has the same
watermarks as 10, which was measured at 5% more than 50.

    Normal 22000 100000 10000 10 10
    Normal 22000 300000 10000 10 10
    Normal 46000 100000 10000 0 50
    Normal 46000 300000 10000 0 50

### Bug 2: a saving is promised from watermarks that the zone never comes near
    yes $'Normal 100000 2000 100 0\nNormal 100000 3000 100 2' | head -3600 |
      tmp/main -z Normal=4000000:16000

The zone never has fewer than 97,000 pages free, and stalls now and then, as it can when a huge page
is wanted and memory is fragmented.

**The right answer** promises no saving from a factor whose watermarks all stay far below 97,000. The
zone would reach none of them, just as it reaches none now, so nothing would change.

**The program** says that nearly every stall goes, with a low of 23,600 and a high of 31,200:

    Improvement: change vm.watermark_scale_factor from 10 to 19.
    The predicted cost is 36051.232 ms, against 54000.000 ms now, which saves 33.2%.

The exit code is 0, and the only caution is the usual one about refaults. It's the same from
`--snapshots`. With 1,000,000 free it advises 910, whose high is 744,000, and "saves 22.5%". Of 300
random hours with ample free pages and scattered stalls, 76 were promised 5% to 52% from a high that
was below every FREE less its BURST.

### For the owner to decide
**One sample at a second factor can decide the advice, and removes the caution.** That happens if the
factor is changed just before the recorder stops. With `-z Normal=4000000:16000`, the first two lines
below, 1,800 times, give 24, and say that the growth of refaults is assumed. Adding the third just once
gives 13, with no caution, and predicts a cost 47% higher. Should a factor need some number of samples
before it counts as traced?

    Normal 22000 2000 400 0
    Normal 22000 12000 400 20
    Normal 22000 2000 2000 0 30

### What else was tried, with nothing wrong
- 3,000 random hours on up to four zones, which were idle, draining, cycling or held below low, with
  storms of stalls and up to three factors. None panicked or was refused. Four of the slowest, made a
  day long, took at most 3 seconds.
- On 1,500 shorter ones I priced factors about 7% apart, over all that the limits and margins allow.
  None was as much as 0.2% cheaper than the advice.
- Links, a loop of links, a pipe as a file, `-` twice, closed input and output, and file names with a
  newline, a leading dash or bytes that aren't UTF-8.
- UTF-16 and gzip files, byte order marks, and escapes and line separators in `--print-trace`'s comments.
- Prices with no unit or finer than a microsecond, and `1%` or `0,02` for a fraction. All are refused.
