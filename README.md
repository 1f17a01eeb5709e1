# starperiod

Some stars brighten and fade on a cycle. starperiod is a terminal command that finds the likely periods
of such a star from your unevenly spaced measurements of its brightness. It corrects their times to the
barycenter, which is the solar system's center of mass, and ranks the periods by how well a sine wave
fits at each (a weighted Lomb-Scargle periodogram). It flags the candidates that may be aliases, which
are false peaks that echo your observing schedule. It can also fold the measurements on a period, to
show the shape of one cycle, and it says if twice that period fits better.

## Finding a period
Build the program from the top of this project:

    $ stet build -o tmp/starperiod

Then give `find` your files of measurements, a table of Earth's positions and the star's direction.
("Input", below, describes them.) The files in examples/ are of a made-up star whose period is 0.5668
days:

    $ tmp/starperiod find examples/nights.csv examples/archive.csv --top 3 \
        --earth examples/earth.csv --ra 19:25:27.9 --dec +42:47:04
    Measurements: 80 over 506.153 days
    Searched:     periods from 0.05 to 506.153 days, at 101,222 frequencies

    Rank  Period (days)  Cycles/day  Power   Amplitude  Flags
      #1  0.56679905     1.7642937   0.9860  0.412      possible alias of #2, #3; possible alias of an unlisted peak
      #2  0.36176473     2.7642275   0.8458  0.386      possible alias of #1, #3; possible alias of an unlisted peak
      #3  1.308411       0.76428583  0.8430  0.374      possible alias of #1, #2; possible alias of an unlisted peak

    Possible aliases (either one of a pair may be an echo of the observing schedule):
      #1 and #2 differ by about 0.9999 cycles/day, a 1-day rhythm of strength 0.93
      #1 and #3 differ by about 1 cycles/day, a 1-day rhythm of strength 0.93
      #2 and #3 differ by about 2 cycles/day, a 0.5-day rhythm of strength 0.75
    Use --top 5 to see the unlisted peaks.

The first candidate is the real period, and the other two are its aliases on a nightly schedule.

**Power** is the share of the weighted variation that a sine wave explains, from 0 to 1. Even pure
noise has a best candidate, so be wary of a low one. **Amplitude** is half of the wave's range. A
**rhythm's strength** is 1 if every measurement was taken at the same point of its cycle. A rhythm
needn't stand out from chance, so one far more precise measurement can get every pair flagged, even
on random times. The listed candidates are compared with each other, and with the rest of the best
five if `--top` is below 5. Mirror images count too, so a pair is flagged if its frequencies add up to
a strong rhythm, as 0.3 and 0.7 cycles a day do on a nightly schedule.

A candidate's flags come in this order:

| Flag | Meaning |
|-|-|
| `possible alias of #2` | it's a strong rhythm of the observation times from that candidate |
| `possible alias of an unlisted peak` | the same, for one of the best five that `--top` left out |
| `edge of range` | the power is still rising where the search ends |
| `amplitude beyond the data` | its amplitude is more than the greatest brightness minus the least |
| `twice this period (DAYS) fits better` | it may be half of the true period (see "Twice the period") |

| Option of `find` | Default | |
|-|-|-|
| `--min-period DAYS` | 0.05 | the shortest period to try |
| `--max-period DAYS` | the span of the measurements | the longest period to try, up to 100 times the span |
| `--top N` | 5 | how many candidates to list |
| `--min-rhythm STRENGTH` | 0.3 | how strong a rhythm has to be to flag aliases |

**A star that's slower than the span** can give only its aliases, near 1, 1/2 and 1/3 day. So with no
`--max-period`, `find` also takes the power at a period of twice the span of the measurements used. If
that's at least 0.9 times #1's power, before rounding, a last warning says that the period may be longer
than the span, and to try a larger `--max-period`. The report stays the same. One season can't settle
this: **the warning can miss a slow star, and can come for one whose period really is near a day.** With
`--max-period`, it never comes.

## Input
Files are CSV with a header row. Lines that begin with `#`, and other columns, are ignored. You get
a warning if such a line looks like a measurement, so put a label such as `"#12"` in quotes. It looks
like one if it's below a measurement file's header, and has as many commas as the header, three numbers
between its commas or, without its `#`, two or more cells that are numbers. **Any other is a comment,
and gets no warning,** even a row that was cut short after one number.

- **Measurements** have the columns `jd`, `brightness` and `uncertainty`. If the times are already
  corrected, name their column `bjd` in place of `jd`. That name is the only mark, and such a file
  needs no table or direction. Several files are searched together, so they have to share one scale
  of brightness, which may be magnitudes or fluxes. A measurement that exactly repeats an earlier
  one, as when you name a file and its own corrected copy, counts again, and you get a warning.
- **Earth's positions** (`--earth`) have the columns `jd`, `x`, `y` and `z`, in order of time. They're
  measured from the barycenter in astronomical units, on equatorial (ICRF) axes and *not* ecliptic
  ones. They're interpolated linearly, which with a row for each day is good to 0.02 seconds. You
  get a warning if any row is under 0.95 or over 1.05 au from the barycenter, or has z more than 0.01
  from 0.4335 × y, but the table is still used. **One that passes can still be wrong,** as it is if
  its dates are off, its signs are all flipped, it's measured from the Sun, or it's on ecliptic axes
  and only covers a day or two at an equinox.
- **The star's direction** is `--ra` in degrees or as hours:minutes:seconds, and `--dec` in degrees or
  as degrees:minutes:seconds.

Time scales such as UTC and TDB aren't converted, so use the same one in all the files.

## Correcting the times
To see the corrected times, or keep them, use `correct`. Its output is marked as corrected:

    $ tmp/starperiod correct examples/nights.csv \
        --earth examples/earth.csv --ra 19:25:27.9 --dec +42:47:04 > tmp/corrected.csv
    $ tmp/starperiod find tmp/corrected.csv

## Folding
To check a candidate, fold the measurements on it. `fold` reads, corrects, refuses and warns just as
`correct` does.

    $ tmp/starperiod fold examples/nights.csv examples/archive.csv --period 0.56679905 --bins 8 \
        --earth examples/earth.csv --ra 19:25:27.9 --dec +42:47:04
    Measurements: 80 over 506.153 days
    Period:       0.56679905 days
    Epoch:        2460809.377320 (bjd)

    Phase  Count  Brightness  Uncertainty  Curve
    0.000  9      7.98296     0.0108       ........................................*
    0.125  10     7.817       0.0124       ...............................*
    0.250  10     7.45448     0.00969      ............*
    0.375  12     7.25962     0.0101       ..*
    0.500  9      7.22015     0.0125       *
    0.625  12     7.44045     0.00773      ............*
    0.750  6      7.65961     0.0127       .......................*
    0.875  12     7.96385     0.00907      .......................................*

    Twice this period isn't clearly better (scatter 0.0307 against 0.0314).

Each row is a bin, with the phase at which it starts, its count, its weighted mean and that mean's
uncertainty. More dots mean a greater number, which in magnitudes is a fainter star.

| Option of `fold` | Default | |
|-|-|-|
| `--period DAYS` | required | the period to fold on |
| `--epoch BJD` | the earliest corrected time | where the phase is 0; it's already barycentric, and may be outside the measurements and the table |
| `--bins N` | 20 | how many equal parts to split the phases into, from 2 to 200 |
| `--csv` | | print the rows of `correct`, with `cycle` and `phase` added, in place of the report |

A fold is refused if there are no measurements, or a time is over a billion periods from the epoch.

### Twice the period
A sine wave finds half of an eclipsing binary's period. So `fold` tries twice its period, and `find`
twice each listed candidate's, if there are 30 different times or more over four periods or more.
A period's **scatter** is the weighted root mean square of what's left after a fit of a constant and
six sine waves, with 1 to 6 cycles in that period. Twice a period fits better if its scatter is under
0.8 times the period's own. `fold` prints the doubled period's scatter first.

**This is a hint.** It misses a binary whose two eclipses are alike, and it can be wrong on few
measurements, or on ones that cover only a small part of the phases. Fold on both periods, and look.

## Between two dates
To look at one season, give `find`, `fold` or `correct` either or both of these. Each is a Julian date,
such as 2460140.5, and applies to all the files. They may be equal, but `--from` can't be after `--to`.

| Option | |
|-|-|
| `--from DATE` | use only the measurements whose corrected times are at or after this date |
| `--to DATE` | use only the measurements whose corrected times are at or before this date |

Every number, default and flag then goes by those measurements alone, and an `--epoch` may lie outside
the dates. If any are left out, one warning counts them, even if too few remain for an answer:

    $ tmp/starperiod correct examples/nights.csv examples/archive.csv --from 2461100.5 \
        --earth examples/earth.csv --ra 19:25:27.9 --dec +42:47:04 > tmp/season.csv
    starperiod: warning: the dates left out 30 of 80 measurements

**The dates go by corrected times,** as `correct` prints them. Those can be 8.5 minutes from a file's
`jd`, so choose dates between nights. **The whole files are still read and corrected.** So the table
has to cover every `jd`, and a row outside the dates is refused or warned of as it is without them.

## Exit codes
The exit code is 1 if the data is refused, 2 for a wrong option or a file that can't be read, and 3
if the output couldn't be written. Warnings go to standard error, and leave the exit code at 0.

## Speed
On four cores, a search of 1,000 measurements over ten years takes 0.2 seconds, and one of 100,000 takes
20. A fold of two million takes about 5 seconds and 450 MB.

Precise measurements among rough ones add little to a search, unless a few have so much of the weight
that most powers print as 1.0000. If the measurements are bunched into a few nights, the grid of trial
frequencies has to be finer in many places, and a search takes longer than their number suggests. Two
or three nights that are years apart are the worst: 1,000 measurements take about a second if each
night's run lasts hours, and can take over 20 if it lasts only a few minutes or less.

## Known limits
- A long list is slow. `--top 200` on 19,000 rows takes about two minutes.
- A fold rounds some halves down, so with 80 bins the phase 0.0375 prints as 0.037. Its printed epoch
  is rounded, so giving that back as `--epoch` can move a measurement to the last bin.
- Twice the period can miss narrow eclipses, and can be wrongly called better if a few measurements
  have most of the weight. Such weights can also give a fast star the warning of a slow one.
- Stray quotes on a short line can pass for a note if a word is beside either one, and so mix two
  rows' numbers.
- You get no warning of an option that's given twice (the last one counts), decimal hours in `--ra`
  (they're read as degrees), modified and full Julian dates in one fold, a rounded copy of a file, or a
  file that's cut inside its last number.
- A file is refused if it has an unquoted inch mark, as in `8" scope`, or text that isn't UTF-8.

## What's proved, and what's tested
The compiler has checked what's proved for every input, while what's tested has only been tried on
chosen and random examples. Many tests compare the program with a plain model, which is a slow and
simple way to get the same answer. `stet prove --thorough` runs the proofs, and
`stet test --thorough --scripts` runs the tests.

The numbers below are those of the rules in NOTES.md. For all of them, reading the options and printing
the reports, rows, flags and warnings are only tested.

**Reading (rules 6 and 7).** It's proved that once a file is split into rows and cells, each row becomes
one measurement, in order, with the three numbers in its own columns, or else the file is refused. It's
also proved that a file counts as corrected just if it has a `bjd` column. Every run checks that a file
has at least as many rows as lines that look like rows, which are those that have enough commas or three
numbers, and don't begin with `#`.

The splitting, the reading of a number's digits and the choice of which `#` lines to warn of are only
tested. It's also only tested that a good file is accepted, and that stray quotes can't give a row
another's numbers, apart from the known limit above.

**Correcting (rules 1 and 2).** It's proved that a file's measurements are kept exactly as they are if
it's marked as corrected, and that otherwise each time gets the interpolated offset toward the star
added once. None is lost, and those from earlier files aren't touched. The proofs also show that an
uncorrected file is refused exactly when one of its times is outside the table or there's no table, and
that an interpolated position lies between the two rows around it, apart from rounding. They show that
as many files are added as were named, and that one that's refused stops the run.

It's only tested that those are the named files, and that correcting the output of `correct` changes
nothing. Reading the table and the star's direction, the speed of light and the accuracy of the
interpolation are only tested too.

**Repeats.** It's proved that a measurement is counted as a repeat just if its three numbers equal an
earlier one's. It's only tested that the counting is done on each file's corrected measurements.

**Weighing (rules 1 and 3).** It's proved that a search starts with every measurement's own corrected
time, brightness and weight, with all the times shifted alike, and all the brightnesses shifted and
scaled alike. It's also proved that every weight is above zero, that a larger uncertainty never gets a
larger weight, and that it gets a smaller one if it's larger by a part in a million or more. It's only
tested, against a plain least-squares fit, that the periodogram then uses those weights correctly.

**Ranking (rule 4).** It's proved that the candidates are in order of power, that no two are within two
steps of the grid of frequencies, and that each is one of the peaks that were found. It's also proved
that a peak that was found is left out only if it's beside a listed one that's as high, or the list is
full of ones that are as high.

Finding the peaks and their powers is only tested, against a plain model. **Nothing proves that the best
peak is found.** That's tested on random, bunched and regular schedules, in wide and narrow ranges, and
so is the shortcut that passes over a peak that can't make the list.

**Aliases (rule 5).** It's proved that the search asks for five candidates or more, however few are
listed, and compares all that it gets. The proofs show that two are paired as possible aliases if the
difference or the sum of their frequencies is a strong rhythm of the times, which repeats within the
span, and that any other two are paired just if a search near their difference or sum finds a strong
rhythm. They also show that a pair's rhythm has the strength that's given for it, which is at most a
millionth below `--min-rhythm`, and that a pair counts for both of its candidates and for no other.

It's only tested, against a plain model, that this search finds any strong rhythm within half a peak's
width and none beyond, and that it uses the right span and total weight.

**A slow star (rule 10).** It's proved that its warning comes at most once, and never with
`--max-period`, and that with or without it, the report gets the candidates as they were ranked and
every pair of aliases. When the warning comes is only tested, against a plain model, and so is its place
after the other warnings.

**Folding (rules 8 and 9).** It's proved, in exact arithmetic on the numbers' decimal digits, that each
bin has just the corrected measurements whose phases it holds, with a border in the later bin, and that
the bins' counts add up to all of them. It's also proved that folding into bins fails exactly when there
are no measurements, or one is over a billion periods from the epoch.

It's only tested that the fold is given your `--period`, `--epoch` and `--bins`, and that folding the
output of `correct` or `--csv` gives the same answer. Turning a number into its digits, the default epoch
and the means are only tested too.

**Twice the period (rule 10).** It's proved that trying it changes no candidate's rank or numbers, that
the rule for trying it asks for just 30 times or more over four periods or more, and that the rule for
calling it better asks for just a scatter under 0.8 times the period's own. It's only tested that those
two rules are applied to the right times and scatters. The scatters themselves are tested against a
plain least-squares fit.

**Dates (rules 2, 6 and 9).** It's proved that a search or a fold is given just the measurements whose
corrected times are between the dates, including both ends, unchanged and in order, and all of them if
there are no dates. It's also proved that the warning is given the total and the number that were left
out. It's only tested that `correct` prints just those measurements, that a bad row outside the dates is
refused, and that each command gives the same answer as with the other rows deleted, or on a corrected
copy.
