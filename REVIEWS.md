# Reviews

## 2027-01-06, at e5a8ee0
Three bugs were found, by running the built program. None is in `--from` or `--to`.

### Bugs, worst first
**1. (Fixed.) Two ditto marks can give a row the numbers of a commented-out one, with no warning.** Run
`correct` on this:

    bjd,filter,brightness,uncertainty
    2460001.5,V,7.1,0.01
    2460002.5,",7.2,0.01
    #2460003.5,",99.9,0.5
    2460004.5,V,7.4,0.01

- Right: refuse line 3, as it does without the `#`. NOTES.md refuses a row "if two of its lines each
  have enough commas or numbers to be a row", and rule 6 drops no measurement in silence.
- Seen: exit 0, no warning, and the row `2460002.5,99.9,0.5`, which nobody measured. The 7.2 is lost.
  One such pair in a copy of examples/archive.csv changed `find`'s best period from 0.5668 to 0.0817.
- Also seen: with the marks in a last column of notes (`2460002.5,7.2,0.01,"` and then
  `#2460003.5,7.3,0.01,"`), the numbers are right, but there's no refusal, nor a warning of the `#` row.

**2. (Fixed.) On an exactly nightly schedule, `find` can miss the best peak altogether.** Run
`find --min-period 1 --top 50` on this, a made-up star with a period of 2.01 days:

    bjd,brightness,uncertainty
    2460000.5,10.32,0.01
    2460001.5,9.71,0.05
    2460002.5,10.38,0.1
    2460003.5,9.72,0.05
    2460004.5,10.28,0.02
    2460005.5,9.67,0.02
    2460006.5,10.31,0.02
    2460007.5,9.75,0.05
    2460008.5,10.28,0.02

- Right: #1 is at 2 days, with a power of 0.9952 (rule 4), as it is with `--min-period` 0.9, 1.1 or 1.5.
  The peak is wide: a plain least-squares fit gives 0.9952 at 2.01 days, and still 0.9884 at 2.1.
- Seen: #1 is 3.8212468 days, with a power of 0.4406, and none of the six candidates is between 1.56
  and 2.79 days. With no options, #1 is 0.66666648 days at 0.9952, though a tie goes to the longer period.
- It's rare: 3 of 16,059 searches of such stars. One with 60 nights gave 0.1510 in place of 0.9664.

**3. (Fixed.) A few precise measurements among many rough ones make `find` take minutes.** This writes ten
years of estimates by eye, and four good measurements. Run `find` on it, with no options:

    import math, random
    random.seed(1)
    print("bjd,brightness,uncertainty")
    for i in range(20000):
        t = 2457000.4 + random.randrange(3650) + random.uniform(0, 0.2)
        u = 0.001 if i < 4 else 0.3
        print(f"{t:.5f},{random.gauss(10 + 0.4 * math.sin(math.tau * t / 0.5668), u):.3f},{u}")

- Right: seconds. With `i < 2`, the same times take 6.4 s on four cores. README.md gives 23 s for five
  times as many, and only warns of measurements that are few, or bunched into a few nights.
- Seen: 139 s, for the right period. With 2,000 rows at 0.1, three of them at 0.001 take 16 s, and
  three at 0.002 take 0.8 s. These are single runs.

### Gaps for the owner to decide
Each was tried, and is allowed by README.md or NOTES.md, but could hurt.
- The dates go by corrected times, so a row's own `jd` as both `--from` and `--to` leaves it out.
- A row that's outside the dates and outside Earth's table still stops the run.
- A table with all its signs flipped gets no warning. It moved an example's time by 7.4 minutes.
- `--ra 19.4244`, meant as hours, is read as degrees. That moved the same time by 4.9 minutes.
- A file and its corrected copy count twice with no warning, if the copy's times were rounded.
- (Fixed.) A row that begins with `#` and is also short, as `#12,2460002.5,7.2` is under four columns,
  is skipped with no warning, though rule 6 makes no exception for it.
- A file that's cut inside its last number is accepted, so an uncertainty of `1.5e-02` became 1.5.

### What else was tried
- About 3,800 drawn searches, on random, nightly, seasonal, bunched and exact schedules, against a
  separate least-squares fit on a finer grid: powers, amplitudes, missed peaks and alias flags. One
  showed bug 2. One other differed, by 0.001 in power, where the times all but hide the wave.
- 1,152 drawn pairs of a `jd` and a `bjd` file, most with dates on their rows. Corrections were within
  0.02 s of the orbit's formula. Each command gave what it does with the other rows deleted. Cycles,
  phases, bins, means and 297 scatters matched separate models, and folding `--csv` again changed nothing.
- Odd numbers in the options, CRs, byte order marks, quotes, joined files, a link, a file piped back in,
  uncertainties from 1e-25 to 1e25, a century of data (11 s), and a fold of two million rows (7 s).

## 2027-01-06, a second review, at 2b87f6d
This one looked where the first didn't, and found three more bugs by running the built program. All are
milder than those above, which are still open. The numbers go on from theirs.

### Bugs, worst first
**4. A long list of candidates makes `find` take minutes.** This writes 26 days of measurements, two
minutes apart, as a space telescope takes them. Run `find --top 200` on it:

    import math, random
    random.seed(1)
    print("bjd,brightness,uncertainty")
    for i in range(19000):
        t = 2460000 + i / 720
        print(f"{t:.5f},{random.gauss(10 + 0.4 * math.sin(math.tau * t / 0.5668), 0.02):.3f},0.02")

- Right: seconds. The same search takes 0.3 s with `--top 5`. README.md gives no limit on `--top`, and
  doesn't say that it costs time.
- Seen: 118 s, nearly all on one of four cores, for the right period and no aliases. `--top 100` takes
  29 s, and `--top 50` takes 7 s. These are single runs.

**5. (Fixed.) In a very narrow range of periods, `find` can miss the best peak.** Run
`find --min-period 0.498 --max-period 0.502 --top 50` on this. Unlike bug 2's, its times aren't exactly
regular:

    bjd,brightness,uncertainty
    2460000.501,9.82,0.01
    2460001.501,9.83,0.01
    2460002.5,9.84,0.01
    2460003.502,9.82,0.01
    2460004.501,9.84,0.01
    2460005.503,9.81,0.01
    2460006.501,9.82,0.01

- Right: #1 is 0.50018453 days, with a power of 0.9647 (rule 4), as it is from 0.49 to 0.51 and from
  0.4995 to 0.5005. A plain least-squares fit agrees. Its amplitude of 247 is absurd, but NOTES.md says
  that such a peak "is ranked by its power like any other".
- Seen: the only candidate is 0.50001213 days, with a power of 0.6402.
- It's rare: 44 of 79,970 searches aimed at it, each of which said "at 2 frequencies". In the ten misses
  that were looked at, the lost peak had an amplitude beyond the data, so the harm is small.

**6. A fold rounds some halves down.** NOTES.md says that "a phase or a number of dots that's halfway is
rounded up". This only changes how the report looks.
- `fold examples/archive.csv --period 1 --bins 80` starts bins at 0.0125, 0.0375, 0.0625 and 0.0875.
  Right: 0.013, 0.038, 0.063 and 0.088. Seen: 0.013, 0.037, 0.063 and 0.087.
- Fold the `bjd` rows `2460000,7,0.01`, `2460000.4,7.01,0.01` and `2460000.8,7.8,0.01` with
  `--period 1 --bins 3`. Right: one dot for 7.01, since 40 × 0.01 / 0.8 is a half. Seen: none.

### Gaps for the owner to decide
Each was tried, and no document rules it out, but it could hurt. The first two matter more than bugs 4 to 6.
- **Twice the period misses a binary whose eclipses are narrow, even if they're very unlike.** README.md
  only warns of eclipses that are alike, and of few or poorly spread measurements. With 2,000 precise
  ones of a 2.6-day binary, and eclipses 1.0 and 0.1 deep that each last 8% of the orbit, #1 is 1.3 days
  with no flag, and `fold` says that twice that "isn't clearly better". It missed 10 of 12 binaries, with
  eclipses of 4% to 12% of the orbit, and second depths of 0.1 to 0.7.
- (Now warned of.) **A period that's longer than the span can give only its aliases, with no hint to
  search further.** On 100 nights of a 400-day star, the best five are near 1, 1/2 and 1/3 day, and #1
  has a power of 0.94. They're flagged as aliases of each other, and none says "edge of range".
- Twice the period can be wrongly called better on many measurements, if a few have most of the weight.
  On a pure sine wave with 15 uncertainties of 0.001, the rest 0.1, and 0.02 of extra noise, it was in 44
  of 200 folds of 100 rows, and 13 of 200 of 1,000. With 100 equal weights, it was in none of 500.
- An option that's given twice takes its last value, with no warning. So two pairs of `--from` and `--to`
  keep only the second season, and a second `--ra` and `--dec` apply to the files before them too.
- The default epoch is printed rounded, so giving it back as `--epoch` can move the earliest measurement
  to the last bin. It does on examples/nights.csv, and both reports show the same epoch.
- `fold` takes a `bjd` file of modified Julian dates along with one of full dates, with no warning. The
  example star's scatter went from 0.03 to 0.14, over a span of 2.4 million days.
- One unquoted `8" SCT`, or a degree sign that isn't UTF-8, in a column that's ignored gets the whole
  file refused. For the second, the message gives no line.

### What else was tried
- 13,243 drawn files of 4 to 60 rows, on eight kinds of schedule, with sine waves, sawtooths, eclipses,
  trends and flares, and some uncertainties of 99.999. None panicked, took over 3 s, or gave an empty list
  or a power above 1. #1's power was within 0.01 of a separate fit wherever the times don't nearly hide
  the wave, and the five candidates were always the first five of `--top 20`.
- Shuffling those files' rows changed #1 in 11 of them, each time for a peak within 0.001 of its power.
  Of 48,183 searches in narrow ranges around #1, one showed bug 5.
- 3,000 files of 100 rows gave the same answers as one joined file, as quickly, in all three commands.
  One search gave the same report six times over, and on one core.
- Daily means for ten years (1 s), ten-day means for 55 (4 s), one night with a date mistyped by 60,000
  days (28 s), 50,000 columns, and an unclosed quote in 300,000 rows.
- Negative and malformed declinations, cells such as `nan` and `<12.5`, notes of several lines, a range
  of periods one float wide, a folder or a pipe as a file, and a full or closed output.
