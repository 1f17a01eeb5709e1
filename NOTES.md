# Notes

## Open questions about the spec
None.

## Rules that must always hold
1. Each of my timestamps is corrected exactly once: a file that's marked as corrected keeps its
   times, and every other time gets Earth's offset toward the star, divided by the speed of light.
2. An uncorrected time outside my table of Earth's positions is refused, and never guessed at.
3. An uncertain measurement counts for less than a precise one.
4. The candidates are the periods in my range at which a sine wave fits my measurements best, best
   first, wherever I put the range's ends. Speed never costs me one.
5. A listed candidate that's a strong rhythm of my schedule from another listed one, or from any of
   the best five, is flagged as a possible alias.
6. None of my measurements is dropped in silence. A row that can't be used stops the run, and one
   that begins with `#`, or is outside my dates, is left out with a warning.
7. No pair is flagged for a rhythm that's over a millionth below my threshold.
8. In a fold, every measurement counts in exactly one bin, the one that holds its phase.
9. Folding the output of `correct`, or of `fold --csv`, gives the same answer as folding the files
   that it came from.
10. Trying twice a candidate's period only adds a flag. It changes no rank, number or other flag.
11. Every measurement between my dates is used, and no other changes a number or a flag in the answer.
    With no dates, all of them are used.
12. My dates go by corrected times, so a file and its corrected copy give the same answer between them.
13. A row outside my dates still stops the run if it's outside the table, or can't be read.
14. Each measurement's three numbers come from one row of my file.
15. The warning that the period may be longer than the span changes no rank, number or flag.

## Other rules that a user would notice
- The `bjd` column is the mark of a corrected file. A file with both `jd` and `bjd` counts as
  corrected, and its `bjd` is used. A file with neither, as with only heliocentric times (`hjd`), is
  refused.
- A row that begins with `#` is skipped with a warning, even if that's a label such as `#12` or a
  spreadsheet's `#N/A`.
- A quoted cell may run over several lines, but a row is refused if two of its lines each have enough
  commas or numbers to be a row, or if that cell has three numbers between its commas. Stray quotes,
  such as ditto marks, would otherwise hide the rows between them. A line of that cell that begins with
  `#` is judged without its `#`, and the row is also refused if the cell has two numbers on that line.
- A row is refused, however short its lines are, if two quotes that stand alone as ditto marks do join
  it to a later line that has a number. That is, its cell has a comma at one end, and a comma or a new
  line at the other.
- The table covers its first and last times. It needs two rows or more, and is refused if a coordinate
  is beyond 2 au, which means that it's in another unit.
- A table gets one warning if any of its rows is under 0.95 or over 1.05 au from the barycenter, or
  has z more than 0.01 from 0.4335 × y, even if no time needs that row. It's still used.
- A time between two rows that are over 10 days apart is corrected, with a warning on standard error.
- A brightness has to be within ±1e25, an uncertainty from 1e-25 to 1e25, and a time in the table
  within ±1e9.
- `correct` prints its files' rows in the order given, with only the three columns that it uses.
- A measurement repeats if its corrected time, brightness and uncertainty exactly equal an earlier
  one's, in any file, and 0 equals -0. It's kept, and each file that has any gets one warning with
  their count. A file that's named again counts as another file.
- The warnings about skipped rows, gaps and repeats go by the whole files, whatever the dates. The one
  that counts what the dates leave out comes after them. Its total includes repeats, and not the rows
  that begin with `#`.
- A search needs four different times, and a brightness that changes. The measurements may be in any
  order, and may share a time.
- A measurement's weight is 1 over the square of its uncertainty, and the mean is fitted along with
  the wave.
- The grid has ten frequencies for each 1/span, and each peak is then refined. The shortest period may
  fit at most 5 million times in the span, which keeps the grid to 50 million frequencies.
- Where the times nearly hide a wave, as those of a few nights or of the same hour each night do, the
  grid is made finer, since peaks there can be far narrower. Such a peak is ranked by its power like
  any other, even if its amplitude is far more than the star was seen to vary.
- The part of a wave that the times hide almost wholly, so that it varies by under 1e-5 of its
  amplitude, isn't fitted. Beyond the span, that limit shrinks with the square of the frequency. The
  power jumps at that limit, and a peak's top may be right at the jump.
- Tops that are within 0.2/span of each other count as one peak, and the highest is listed. A bump
  isn't listed if the power is higher within 0.2/span of it.
- Of candidates whose powers agree to six places, the longer period comes first.
- If the power is still rising at an end of the range, that end is a candidate, and is flagged
  "edge of range". So is an end that's within 0.2/span of a top, and within 1e-7 of its power.
- A candidate is flagged "amplitude beyond the data" if its amplitude, before it's rounded for
  printing, is more than the greatest brightness minus the least, of all that are used. Its rank stays.
- A search stops at periods of 100 times the span, with a warning if `--max-period` asks for more.
- A rhythm of 0.3 is strong by default. It needn't stand out from chance.
- Mirror images count as aliases, so a pair is flagged if its frequencies add up to a strong rhythm,
  as 0.3 and 0.7 cycles a day do on a nightly schedule.
- A rhythm is looked for within 0.5/span of a pair's difference or sum, and has to repeat within the
  span. Its strength is that of the corrected times with or without their weights, whichever is more.
  One that's within half a millionth of `--min-rhythm` may count as strong. The strength that's
  printed can be up to 0.004 below the rhythm's top.
- A measurement's cycle is the whole number at or below (corrected time − epoch) / period, and its
  phase is the rest. They're worked out exactly from the numbers' decimal digits, as `correct` would
  print them, so 0.3 days is three whole periods of 0.1. A phase on a border goes in the later bin.
- A fold is refused if there are no measurements, or if a time is over a billion periods from the
  epoch, on either side. One measurement, or a brightness that never changes, is enough.
- A bin's `*` comes after no dots for the least mean and 40 for the greatest, and in proportion
  between, going by the means before they're rounded. If all the means print alike, there are no dots.
  A mean that's 0 but for rounding errors, as that of 0.1, 0.2 and -0.3 is, prints as 0.
- A phase or a number of dots that's halfway is rounded up, but no phase prints above 0.999999.
- With `--csv`, `--bins` has no effect, though a bad one is still refused.
- A period's scatter is the weighted root mean square of what's left after a weighted least-squares
  fit of a constant and six sine waves, with 1 to 6 cycles in that period. It doesn't depend on the
  epoch. One of at most a millionth of the greatest brightness minus the least counts, and prints, as 0.
- The part of that curve that the phases hide almost wholly, so that it varies by under about a
  millionth of its amplitude, isn't fitted. That goes by the phases alone, whatever their weights.
- Twice a period fits better if its scatter is under 0.8 times the period's own, before they're
  rounded. It's only tried with 30 different times or more, over a span of four periods or more, and
  `find` tries it even if the doubled period is beyond `--max-period`.
