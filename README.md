# starperiod

Finds likely periods in a variable star's unevenly spaced brightness measurements. It corrects their
times to the solar system's barycenter, ranks the peaks of a weighted Lomb-Scargle periodogram, and
flags the candidates that may be echoes of the observing schedule. It also folds the measurements on
a period, and says if twice that period fits better.

Build it with `stet build -o tmp/starperiod`, and try it on a made-up star whose period is 0.5668
days:

    $ tmp/starperiod find examples/nights.csv examples/archive.csv --top 3 \
        --earth examples/earth.csv --ra 19:25:27.9 --dec +42:47:04
    Measurements: 80 over 506.153 days
    Searched:     periods from 0.05 to 506.153 days, at 101,222 frequencies

    Rank  Period (days)  Cycles/day  Power   Amplitude  Flags
      #1  0.56679905     1.7642937   0.9860  0.412      possible alias of #2, #3; possible alias of an unlisted peak
      #2  0.36176473     2.7642275   0.8458  0.386      possible alias of #1, #3; possible alias of an unlisted peak
      #3  1.308411       0.76428583  0.8430  0.374      possible alias of #1, #2; possible alias of an unlisted peak

    Possible aliases (either one of a pair may be an echo of the observing schedule):
      #1 and #2 differ by about 0.9999 cycles/day, a 1-day rhythm of strength 0.93
      #1 and #3 differ by about 1 cycles/day, a 1-day rhythm of strength 0.93
      #2 and #3 differ by about 2 cycles/day, a 0.5-day rhythm of strength 0.75
    Use --top 5 to see the unlisted peaks.

**Power** is the share of the weighted variation that a sine wave explains, from 0 to 1. Even pure
noise has a best candidate, so be wary of a low one. **Amplitude** is half of the wave's range. A
**rhythm's strength** is 1 if every measurement was taken at the same point of its cycle. A rhythm
needn't stand out from chance, so one far more precise measurement can get every pair flagged, even
on random times. The listed candidates are compared with each other, and with the rest of the best
five if `--top` is below 5.

A candidate's flags come in this order:

| Flag | Meaning |
|-|-|
| `possible alias of #2` | it's a strong rhythm of the observation times from that candidate |
| `possible alias of an unlisted peak` | the same, for one of the best five that `--top` left out |
| `edge of range` | the power is still rising where the search ends |
| `amplitude beyond the data` | its amplitude is more than the greatest brightness minus the least |
| `twice this period (DAYS) fits better` | it may be half of the true period (see "Twice the period") |

| Option of `find` | Default | |
|-|-|-|
| `--min-period DAYS` | 0.05 | the shortest period to try |
| `--max-period DAYS` | the span of the measurements | the longest period to try, up to 100 times the span |
| `--top N` | 5 | how many candidates to list |
| `--min-rhythm STRENGTH` | 0.3 | how strong a rhythm has to be to flag aliases |

To see the corrected times, or keep them, use `correct`. Its output is marked as corrected:

    $ tmp/starperiod correct examples/nights.csv \
        --earth examples/earth.csv --ra 19:25:27.9 --dec +42:47:04 > tmp/corrected.csv
    $ tmp/starperiod find tmp/corrected.csv

The exit code is 1 if the data is refused, 2 for a wrong option or a file that can't be read, and 3
if the output couldn't be written. Warnings go to standard error, and leave the exit code at 0.

## Folding
To check a candidate, fold the measurements on it. `fold` reads, corrects, refuses and warns just as
`correct` does.

    $ tmp/starperiod fold examples/nights.csv examples/archive.csv --period 0.56679905 --bins 8 \
        --earth examples/earth.csv --ra 19:25:27.9 --dec +42:47:04
    Measurements: 80 over 506.153 days
    Period:       0.56679905 days
    Epoch:        2460809.377320 (bjd)

    Phase  Count  Brightness  Uncertainty  Curve
    0.000  9      7.98296     0.0108       ........................................*
    0.125  10     7.817       0.0124       ...............................*
    0.250  10     7.45448     0.00969      ............*
    0.375  12     7.25962     0.0101       ..*
    0.500  9      7.22015     0.0125       *
    0.625  12     7.44045     0.00773      ............*
    0.750  6      7.65961     0.0127       .......................*
    0.875  12     7.96385     0.00907      .......................................*

    Twice this period isn't clearly better (scatter 0.0307 against 0.0314).

Each row is a bin, with the phase at which it starts, its count, its weighted mean and that mean's
uncertainty. More dots mean a greater number, which in magnitudes is a fainter star.

| Option of `fold` | Default | |
|-|-|-|
| `--period DAYS` | required | the period to fold on |
| `--epoch BJD` | the earliest corrected time | where the phase is 0; it's already barycentric, and may be outside the measurements and the table |
| `--bins N` | 20 | how many equal parts to split the phases into, from 2 to 200 |
| `--csv` | | print the rows of `correct`, with `cycle` and `phase` added, in place of the report |

A fold is refused if there are no measurements, or a time is over a billion periods from the epoch.
Two million measurements take about 5 seconds and 450 MB.

### Twice the period
A sine wave finds half of an eclipsing binary's period. So `fold` tries twice its period, and `find`
twice each listed candidate's, if there are 30 different times or more over four periods or more.
A period's **scatter** is the weighted root mean square of what's left after a fit of a constant and
six sine waves, with 1 to 6 cycles in that period. Twice a period fits better if its scatter is under
0.8 times the period's own. `fold` prints the doubled period's scatter first.

**This is a hint.** It misses a binary whose two eclipses are alike, and it can be wrong on few
measurements, or on ones that cover only a small part of the phases. Fold on both periods, and look.

## Between two dates
To look at one season, give `find`, `fold` or `correct` either or both of these. Each is a Julian date,
such as 2460140.5, and applies to all the files. They may be equal, but `--from` can't be after `--to`.

| Option | |
|-|-|
| `--from DATE` | use only the measurements whose corrected times are at or after this date |
| `--to DATE` | use only the measurements whose corrected times are at or before this date |

Every number, default and flag then goes by those measurements alone, and an `--epoch` may lie outside
the dates. If any are left out, one warning counts them, even if too few remain for an answer:

    $ tmp/starperiod correct examples/nights.csv examples/archive.csv --from 2461100.5 \
        --earth examples/earth.csv --ra 19:25:27.9 --dec +42:47:04 > tmp/season.csv
    starperiod: warning: the dates left out 30 of 80 measurements

**The dates go by corrected times,** as `correct` prints them. Those can be 8.5 minutes from a file's
`jd`, so choose dates between nights. **The whole files are still read and corrected.** So the table
has to cover every `jd`, and a row outside the dates is refused or warned of as it is without them.

## Input
Files are CSV with a header row. Lines that begin with `#`, and other columns, are ignored. You get
a warning if such a line looks like a measurement, so put a label such as `"#12"` in quotes.

- **Measurements** have the columns `jd`, `brightness` and `uncertainty`. If the times are already
  corrected, name their column `bjd` in place of `jd`. That name is the only mark, and such a file
  needs no table or direction. Several files are searched together, so they have to share one scale
  of brightness, which may be magnitudes or fluxes. A measurement that exactly repeats an earlier
  one, as when you name a file and its own corrected copy, counts again, and you get a warning.
- **Earth's positions** (`--earth`) have the columns `jd`, `x`, `y` and `z`, in order of time. They're
  measured from the barycenter in astronomical units, on equatorial (ICRF) axes and *not* ecliptic
  ones. They're interpolated linearly, which with a row for each day is good to 0.02 seconds. You
  get a warning if any row is under 0.95 or over 1.05 au from the barycenter, or has z more than 0.01
  from 0.4335 × y, but the table is still used. **One that passes can still be wrong,** as it is if
  its dates are off, its signs are all flipped, it's measured from the Sun, or it's on ecliptic axes
  and only covers a day or two at an equinox.
- **The star's direction** is `--ra` in degrees or as hours:minutes:seconds, and `--dec` in degrees or
  as degrees:minutes:seconds.

Time scales such as UTC and TDB aren't converted, so use the same one in all the files.

On four cores, 1,000 measurements over ten years take 0.2 seconds, and 100,000 take 23. If they're
bunched into a few nights, or there are only a few dozen, the grid has to be finer in many places,
and a search takes longer than their number suggests. Two or three nights that are years apart are
the worst: 1,000 measurements take 4 to 13 seconds if each night's run lasts hours, and up to a
minute if it lasts minutes.

## What's proved, and what's tested
The numbers are those of the rules in NOTES.md.

**Reading (6).** Proved: each row that the CSV reader returns becomes one measurement, in order, with
the three numbers under that row's own columns, or else the file is refused. A file counts as
corrected just if it has a `bjd` column. Whatever its quotes do, a file that's accepted has at least
as many rows as it has lines that look like rows, which means that they have enough commas or three
numbers, and don't begin with `#`. That last rule is checked on every call. Only tested, on drawn
files: splitting lines into cells, reading a number's digits, that a good file is accepted, and that
a row that begins with `#` is never lost without a warning.

**Correcting (1, 2).** Proved: a file's measurements are kept exactly as they are if it's marked as
corrected. Otherwise each time gets the interpolated offset toward the star added once. None is lost,
and those from earlier files aren't touched. An uncorrected file is refused exactly when one of its
times is outside the table, or has no table. An interpolated position lies between the two rows
around it, apart from rounding. As many files are added as were named, and one that's refused stops
the run. Only tested: that those are the named files, reading the table and the star's direction, the
speed of light, how accurate the interpolation is, the warnings about the table, and that correcting
the output of `correct` changes nothing.

**Repeats.** Proved: of the measurements that the counter is handed, it counts all but the first of
each kind, and two are of a kind just if their three numbers are equal. Only tested, on drawn files:
that it's handed each file's corrected measurements, and the warning.

**Weighing (1, 3).** Proved: the series that's searched has one point for each corrected measurement,
with that measurement's own time, brightness and weight. All its times are shifted alike, and all its
brightnesses are shifted and scaled alike. Every weight is above zero. A larger uncertainty never gets
a larger weight, and it gets a smaller one if it's larger by a part in a million or more. The
weighted mean, the periodogram's sums and their use of the weights are only tested, against a plain
least-squares fit.

**Ranking (4).** Proved: the candidates are in order of power, and no two are within two steps of the
grid. Of the peaks that it's handed, the ranking makes none up, and leaves one out only if it's beside
a listed one that's as high, or the list is full of ones that are as high. Finding those peaks and
their powers is only tested, on scattered times and on times that are bunched into nights and
seasons: the candidates are the highest peaks of a plain model, a pure wave is fitted perfectly, a
short list is the start of a longer one, and a slow drift shows at the edge of the range. The search
samples the periodogram, so nothing rules out a peak between its samples. The flags for the edge and
the amplitude are only tested.

**Aliases (5, 7).** Proved: the ranking is asked for five candidates or more, however few are listed,
and all that it returns are compared. Two candidates are paired if the spectral window of the times
is strong at the difference or the sum of their frequencies, so long as that repeats within the span.
They're paired exactly when the rhythm that's measured near one of those is strong, to half a
millionth. The rhythm that's given for a pair has the window's strength at its frequency, and that's
at most a millionth below the threshold. A candidate's partners are just those that it's paired with.
Only tested, against a plain model: that a strong rhythm is found anywhere within half a peak and
nowhere else, even if it only just reaches the threshold, the span and the total weight that go into
it, and the flags in the printed report, for a short list too.

**Folding (8, 9).** Proved, in exact arithmetic on the numbers' decimal digits: each bin has just the
corrected measurements whose phases it holds, with a border in the later bin, and the bins' counts
add up to all of them. Folding fails exactly when there are no measurements, or one is over a billion
periods from the epoch. Only tested: turning a number into its digits, the default epoch, the means,
the printed report, the rows of `--csv`, and that folding those or the output of `correct` gives the
same answer.

**Twice the period (10).** Proved: of two scatters, the doubled period's counts as better just if it's
under 0.8 times the other. A sorted list of different times is enough to try it just if it has 30,
over four periods or more. The candidates that go into the report are the ranking's first, unchanged.
Only tested: finding those times, the scatters themselves, against a plain least-squares fit and on
regular schedules, and the flag and the line that are printed.

**Dates (6, 11).** Proved: of the corrected measurements, a search or a fold is handed just those
between the dates, including both ends, unchanged and in order. With no dates, that's all of them. The
warning is handed the number that were left out, and the total. Only tested: reading the dates, what
`correct` and the warnings print, and that each command gives the same answer as with the other rows
deleted, or on a corrected copy.
