# Notes

## Open questions about the spec
- **How is a file marked as corrected?** By the name of its time column: `bjd` is corrected and `jd`
  isn't. A file has to have one of them, so a forgotten or misspelled mark can't cause a second
  correction.
- **How strong is a "strong rhythm"?** We say 0.3 by default, on a scale where 1 means that every
  measurement was taken at the same point of the rhythm. That's above the 0.22 that an unbroken run
  shows just because it starts and ends.
- **Do mirror images count as aliases?** A nightly schedule echoes 0.3 cycles a day at 1.3, and just
  as loudly at 0.7. The spec names only the difference, but we flag a pair whose frequencies add up
  to a strong rhythm too.

## Rules that must always hold
1. Each of my timestamps is corrected exactly once: a file that's marked as corrected keeps its
   times, and every other time gets Earth's offset toward the star, divided by the speed of light.
2. An uncorrected time outside my table of Earth's positions is refused, and never guessed at.
3. An uncertain measurement counts for less than a precise one.
4. The candidates are the periods at which a sine wave fits my measurements best, best first.
5. Two candidates that differ in frequency by a strong rhythm of my schedule are both flagged as
   possible aliases.
6. None of my measurements is dropped in silence. A row that can't be used stops the run.
