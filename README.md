# starperiod

Finds likely periods in a variable star's unevenly spaced brightness measurements. It corrects their
times to the solar system's barycenter, ranks the peaks of a weighted Lomb-Scargle periodogram, and
flags the candidates that may be echoes of the observing schedule.

Build it with `stet build -o tmp/starperiod`, and try it on a made-up star whose period is 0.5668
days:

    $ tmp/starperiod find examples/nights.csv examples/archive.csv --top 3 \
        --earth examples/earth.csv --ra 19:25:27.9 --dec +42:47:04
    Measurements: 80 over 506.153 days
    Searched:     periods from 0.05 to 506.153 days, at 101,222 frequencies

    Rank  Period (days)  Cycles/day  Power   Amplitude  Flags
      #1  0.56679905     1.7642937   0.9860  0.412      possible alias of #2, #3
      #2  0.36176473     2.7642275   0.8458  0.386      possible alias of #1, #3
      #3  1.308411       0.76428583  0.8430  0.374      possible alias of #1, #2

    Possible aliases (either one of a pair may be an echo of the observing schedule):
      #1 and #2 differ by about 0.9999 cycles/day, a 1-day rhythm of strength 0.93
      #1 and #3 differ by about 1 cycles/day, a 1-day rhythm of strength 0.93
      #2 and #3 differ by about 2 cycles/day, a 0.5-day rhythm of strength 0.75

**Power** is the share of the weighted variation that a sine wave explains, from 0 to 1. Even pure
noise has a best candidate, so be wary of a low one. **Amplitude** is half of the wave's range. A
**rhythm's strength** is 1 if every measurement was taken at the same point of its cycle. Only the
candidates that are listed are compared with each other.

| Option of `find` | Default | |
|-|-|-|
| `--min-period DAYS` | 0.05 | the shortest period to try |
| `--max-period DAYS` | the span of the measurements | the longest period to try |
| `--top N` | 5 | how many candidates to list |
| `--min-rhythm STRENGTH` | 0.3 | how strong a rhythm has to be to flag aliases |

To see the corrected times, or keep them, use `correct`. Its output is marked as corrected:

    $ tmp/starperiod correct examples/nights.csv \
        --earth examples/earth.csv --ra 19:25:27.9 --dec +42:47:04 > tmp/corrected.csv
    $ tmp/starperiod find tmp/corrected.csv

The exit code is 1 if the data is refused, 2 for a wrong option or a file that can't be read, and 3
if the output couldn't be written.

## Input
Files are CSV with a header row. Lines that begin with `#`, and other columns, are ignored.

- **Measurements** have the columns `jd`, `brightness` and `uncertainty`. If the times are already
  corrected, name their column `bjd` in place of `jd`. That name is the only mark, and such a file
  needs no table or direction. Several files are searched together, so they have to share one scale
  of brightness, which may be magnitudes or fluxes.
- **Earth's positions** (`--earth`) have the columns `jd`, `x`, `y` and `z`, in order of time. They're
  measured from the barycenter in astronomical units, on equatorial (ICRF) axes and *not* ecliptic
  ones. They're interpolated linearly, which with a row for each day is good to 0.02 seconds.
- **The star's direction** is `--ra` in degrees or as hours:minutes:seconds, and `--dec` in degrees or
  as degrees:minutes:seconds.

Time scales such as UTC and TDB aren't converted, so use the same one in all the files.

On four cores, 1,000 measurements over ten years take 0.2 seconds, and 100,000 take 23.

## What's proved, and what's tested
Proved:
- Once a file has been read, its measurements are kept exactly as they are if it's marked as
  corrected. Otherwise each time gets the interpolated offset toward the star added once. None is
  lost, and those from earlier files aren't touched.
- An uncorrected file is refused exactly when one of its times is outside the table, or has no table.
  An interpolated position lies between the two rows around it, apart from rounding.
- Every measurement gets a weight above zero. A larger uncertainty never gets a larger weight, and it
  gets a smaller one if it's larger by a part in a million or more.
- The candidates are in order of power.
- Two candidates are paired as aliases exactly when the rhythm that's measured at the difference or
  the sum of their frequencies is strong, and each of a pair is among the other's partners.

Only tested:
- Reading the files and their marks, the star's direction, the speed of light, how accurate the
  interpolation is, and that correcting the output of `correct` changes nothing.
- The periodogram's sums and its use of the weights, against a plain least-squares fit, and that the
  candidates are its highest peaks.
- Measuring a rhythm's strength, and printing the report.
