// The words of every warning. Each is printed on standard error at once, unless there's nothing to
// warn of, and none changes the answer or the exit code.
import cli
import system
import ./ephemeris
import ./grid

pub fn odd_table(file: cli.File) {
  warn(
    "{file}: these don't look like Earth's positions, "
      + "which should be in astronomical units on equatorial axes"
  )
}

pub fn skipped_rows(file: cli.File, lines: [Int]) {
  first = lines.first() else return
  warn(
    "{file}: skipped {lines.size.with_noun("row", "rows")} beginning with #, first at line {first}"
  )
}

// `gap` is the most days that one of the file's times is interpolated across.
pub fn wide_gap(file: cli.File, gap: F64) {
  if gap <= ephemeris.max_accurate_gap { return }
  warn(
    "{file}: Earth's positions are up to {gap.to_fixed(1)} days apart at its times, "
      + "so their corrections may be off by seconds or more"
  )
}

pub fn repeats(file: cli.File, count: Int) {
  if count == 0 { return }
  warn(
    "{file}: {count.with_noun("measurement", "measurements")} seen before, "
      + "with the same corrected time, brightness and uncertainty; each repeat is kept"
  )
}

pub fn left_out(count: Int, total: Int) {
  if count == 0 { return }
  warn(
    "the dates left out {count.with_commas()} of {total.with_noun("measurement", "measurements")}"
  )
}

pub fn range_cut_short() {
  warn("the search stops at {grid.max_spans} times the span, since longer periods all fit alike")
}

pub fn slow_star() {
  warn("the period may be longer than the span of the measurements, so try a larger --max-period")
}

fn warn(message: Str) {
  Log.line("starperiod: warning: {system.unquoted_line(message)}")
}
