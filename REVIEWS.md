# Reviews

## 2027-01-06, at e5a8ee0
Three bugs were found, by running the built program. None is in `--from` or `--to`.

### Bugs, worst first
**1. Two ditto marks can give a row the numbers of a commented-out one, with no warning.** Run
`correct` on this:

    bjd,filter,brightness,uncertainty
    2460001.5,V,7.1,0.01
    2460002.5,",7.2,0.01
    #2460003.5,",99.9,0.5
    2460004.5,V,7.4,0.01

- Right: refuse line 3, as it does without the `#`. NOTES.md refuses a row "if two of its lines each
  have enough commas or numbers to be a row", and rule 6 drops no measurement in silence.
- Seen: exit 0, no warning, and the row `2460002.5,99.9,0.5`, which nobody measured. The 7.2 is lost.
  One such pair in a copy of examples/archive.csv changed `find`'s best period from 0.5668 to 0.0817.
- Also seen: with the marks in a last column of notes (`2460002.5,7.2,0.01,"` and then
  `#2460003.5,7.3,0.01,"`), the numbers are right, but there's no refusal, nor a warning of the `#` row.

**2. On an exactly nightly schedule, `find` can miss the best peak altogether.** Run
`find --min-period 1 --top 50` on this, a made-up star with a period of 2.01 days:

    bjd,brightness,uncertainty
    2460000.5,10.32,0.01
    2460001.5,9.71,0.05
    2460002.5,10.38,0.1
    2460003.5,9.72,0.05
    2460004.5,10.28,0.02
    2460005.5,9.67,0.02
    2460006.5,10.31,0.02
    2460007.5,9.75,0.05
    2460008.5,10.28,0.02

- Right: #1 is at 2 days, with a power of 0.9952 (rule 4), as it is with `--min-period` 0.9, 1.1 or 1.5.
  The peak is wide: a plain least-squares fit gives 0.9952 at 2.01 days, and still 0.9884 at 2.1.
- Seen: #1 is 3.8212468 days, with a power of 0.4406, and none of the six candidates is between 1.56
  and 2.79 days. With no options, #1 is 0.66666648 days at 0.9952, though a tie goes to the longer period.
- It's rare: 3 of 16,059 searches of such stars. One with 60 nights gave 0.1510 in place of 0.9664.

**3. A few precise measurements among many rough ones make `find` take minutes.** This writes ten
years of estimates by eye, and four good measurements. Run `find` on it, with no options:

    import math, random
    random.seed(1)
    print("bjd,brightness,uncertainty")
    for i in range(20000):
        t = 2457000.4 + random.randrange(3650) + random.uniform(0, 0.2)
        u = 0.001 if i < 4 else 0.3
        print(f"{t:.5f},{random.gauss(10 + 0.4 * math.sin(math.tau * t / 0.5668), u):.3f},{u}")

- Right: seconds. With `i < 2`, the same times take 6.4 s on four cores. README.md gives 23 s for five
  times as many, and only warns of measurements that are few, or bunched into a few nights.
- Seen: 139 s, for the right period. With 2,000 rows at 0.1, three of them at 0.001 take 16 s, and
  three at 0.002 take 0.8 s. These are single runs.

### Gaps for the owner to decide
Each was tried, and is allowed by README.md or NOTES.md, but could hurt.
- The dates go by corrected times, so a row's own `jd` as both `--from` and `--to` leaves it out.
- A row that's outside the dates and outside Earth's table still stops the run.
- A table with all its signs flipped gets no warning. It moved an example's time by 7.4 minutes.
- `--ra 19.4244`, meant as hours, is read as degrees. That moved the same time by 4.9 minutes.
- A file and its corrected copy count twice with no warning, if the copy's times were rounded.
- A row that begins with `#` and is also short, as `#12,2460002.5,7.2` is under four columns, is
  skipped with no warning, though rule 6 makes no exception for it.
- A file that's cut inside its last number is accepted, so an uncertainty of `1.5e-02` became 1.5.

### What else was tried
- About 3,800 drawn searches, on random, nightly, seasonal, bunched and exact schedules, against a
  separate least-squares fit on a finer grid: powers, amplitudes, missed peaks and alias flags. One
  showed bug 2. One other differed, by 0.001 in power, where the times all but hide the wave.
- 1,152 drawn pairs of a `jd` and a `bjd` file, most with dates on their rows. Corrections were within
  0.02 s of the orbit's formula. Each command gave what it does with the other rows deleted. Cycles,
  phases, bins, means and 297 scatters matched separate models, and folding `--csv` again changed nothing.
- Odd numbers in the options, CRs, byte order marks, quotes, joined files, a link, a file piped back in,
  uncertainties from 1e-25 to 1e25, a century of data (11 s), and a fold of two million rows (7 s).
