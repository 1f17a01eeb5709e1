# Notes

## Open questions about the spec
None. README.md's known limits give the cases where the program falls short of rule 7, and of the rule
for rounding halves.

## Rules that must always hold
1. Each of my timestamps is corrected exactly once: a file that's marked as corrected keeps its
   times, and every other time gets Earth's offset toward the star, divided by the speed of light.
2. An uncorrected time outside my table of Earth's positions is refused, and never guessed at, even
   if it's outside my dates.
3. An uncertain measurement counts for less than a precise one.
4. The candidates are the periods in my range at which a sine wave fits my measurements best, best
   first, wherever I put the range's ends. Speed never costs me one.
5. A listed candidate that's a strong rhythm of my schedule from another listed one, or from any of
   the best five, is flagged as a possible alias. No pair is flagged for a rhythm that's over a
   millionth below my threshold.
6. None of my measurements is dropped in silence. A row that can't be used stops the run, even if
   it's outside my dates. One that begins with `#`, or is outside my dates, is left out with a
   warning, and changes no number or flag in the answer. Every other one is used.
7. Each measurement's three numbers come from one row of my file.
8. In a fold, every measurement counts in exactly one bin, the one that holds its phase.
9. Folding the output of `correct`, or of `fold --csv`, gives the same answer as folding the files
   that it came from. My dates go by corrected times, so between them too, every command gives the
   same answer on a file as on its corrected copy.
10. Trying twice a candidate's period only adds a flag, and trying a period that's longer than the
    span only adds a warning. Neither changes a rank, a number or another flag.

## Other rules that a user would notice
These are the ones that neither SPEC.md nor README.md gives.

### Reading and correcting
- A file with both `jd` and `bjd` counts as corrected, and its `bjd` is used. A file with neither, as
  with only heliocentric times (`hjd`), is refused.
- A quoted cell may run over several lines, so stray quotes could hide the rows between them. A line
  of such a cell that begins with `#` is judged without its `#`, and the row is refused if:
  - two of its lines each have enough commas or numbers to be a row;
  - that cell has three numbers between its commas, or two on a line that begins with `#`; or
  - two quotes that stand alone, as ditto marks do, join it to a later line that has a number. That
    is, the cell has a comma at one end, and a comma or a new line at the other.
- A brightness has to be within ±1e25, an uncertainty from 1e-25 to 1e25, and a time in the table
  within ±1e9.
- The table covers its first and last times. It needs two rows or more, and is refused if a coordinate
  is beyond 2 au, which means that it's in another unit.
- A table that doesn't look like Earth's gets one warning, even if no time needs the rows at fault.
- A time between two rows that are over 10 days apart is corrected, with a warning.
- Repeats go by the corrected time, brightness and uncertainty, and 0 equals -0. Each file that has any
  gets one warning with their count. A file that's named again counts as another file.
- The warning that counts what the dates leave out comes after those about skipped rows, gaps and
  repeats. Its total includes repeats, and not the rows that begin with `#`.
- `correct` prints its files' rows in the order given, with only the three columns that it uses.

### Searching
- A search needs four different times, and a brightness that changes. The measurements may be in any
  order, and may share a time.
- A measurement's weight is 1 over the square of its uncertainty, and the mean is fitted along with
  the wave.
- The grid has ten frequencies for each 1/span, and each peak is then refined. The shortest period may
  fit at most 5 million times in the span, which keeps the grid to 50 million frequencies. A
  `--max-period` of over 100 times the span gets a warning.
- Where the times nearly hide a wave, as those of a few nights or of the same hour each night do, the
  grid is made finer, since peaks there can be far narrower. Such a peak is ranked by its power like
  any other, even if its amplitude is beyond the data. That flag goes by the unrounded amplitude.
- The part of a wave that the times hide almost wholly, so that it varies by under 1e-5 of its
  amplitude, isn't fitted. Beyond the span, that limit shrinks with the square of the frequency. The
  power jumps at that limit, and a peak's top may be right at the jump.
- Tops that are within 0.2/span of each other count as one peak, and the highest is listed. A bump
  isn't listed if the power is higher within 0.2/span of it.
- An end of the range is a candidate, and is flagged "edge of range", if the power is still rising
  there, or if it's within 0.2/span of a top and within 1e-7 of its power.
- Of candidates whose powers agree to six places, the longer period comes first.
- A rhythm is looked for within 0.5/span of a pair's difference or sum, and has to repeat within the
  span. Its strength is that of the corrected times with or without their weights, whichever is more.
  One that's within half a millionth of `--min-rhythm` may count as strong. The strength that's
  printed can be up to 0.004 below the rhythm's top.

### Folding
- One measurement, or a brightness that never changes, is enough for a fold.
- A measurement's cycle is the whole number at or below (corrected time − epoch) / period, and its
  phase is the rest. They're worked out exactly from the numbers' decimal digits, as `correct` would
  print them, so 0.3 days is three whole periods of 0.1. A phase on a border goes in the later bin.
- A bin's `*` comes after no dots for the least mean and 40 for the greatest, and in proportion
  between, going by the means before they're rounded. If all the means print alike, there are no dots.
  A mean that's 0 but for rounding errors, as that of 0.1, 0.2 and -0.3 is, prints as 0.
- A phase or a number of dots that's halfway is rounded up, but no phase prints above 0.999999.
- With `--csv`, `--bins` has no effect, though a bad one is still refused.

### Twice the period
- A scatter comes from a weighted least-squares fit, and doesn't depend on the epoch. One of at most a
  millionth of the greatest brightness minus the least counts, and prints, as 0.
- The part of the fitted curve that the phases hide almost wholly, so that it varies by under about a
  millionth of its amplitude, isn't fitted. That goes by the phases alone, whatever their weights.
- Two scatters are compared before they're rounded, and `find` tries twice a period even if that's
  beyond `--max-period`.
