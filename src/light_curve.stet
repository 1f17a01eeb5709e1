// Brightness measurements: reading a file of them, and what a search and a fold both ask about
// them.
import ./sheet { Column, Invalid, Row, Sheet }

// These ranges are far wider than any real data, and keep sums of squares from overflowing.
pub type Brightness = F64 where -1e25 <= it <= 1e25
pub type Uncertainty = F64 where 1e-25 <= it <= 1e25

// Periods and times are in days.
pub type Period = F64 where it > 0.0, "must be above zero"
pub data Measurement { time: F64, brightness: Brightness, uncertainty: Uncertainty }

// Where a file's times say that the light arrived. The name of the time column is the mark.
pub table Frame | column: Str {
  earth         | "jd"
  barycenter    | "bjd"
}

// `skipped_lines` has the numbers of the comments that may have been measurements.
pub data LightCurve { frame: Frame, measurements: List<Measurement>, skipped_lines: List<Int> = [] }

pub fn parse(text: Str) -> LightCurve {
  claim if succeeds and sheet.parse(text) returns file { is_read_from(result, file) }

  from_sheet(sheet.parse(text))
}

fn from_sheet(file: Sheet) -> LightCurve {
  claim if succeeds { is_read_from(result, file) }

  frame = marked_frame(file)
  time = file.column(frame.column)
  brightness = file.column("brightness")
  uncertainty = file.column("uncertainty")
  measurements = file.rows.map(row => read_row(row, time, brightness, uncertainty))

  // This step keeps the proof quick.
  prove every i, each in measurements {
    file.rows[i].has(time, each.time)
      and file.rows[i].has(brightness, each.brightness)
      and file.rows[i].has(uncertainty, each.uncertainty)
  }

  LightCurve { frame, measurements, skipped_lines: file.skipped_lines }
}

fn read_row(row: Row, time: Column, brightness: Column, uncertainty: Column) -> Measurement {
  claim if succeeds {
    row.has(time, result.time)
      and row.has(brightness, result.brightness)
      and row.has(uncertainty, result.uncertainty)
  }

  Measurement {
    time: row.number(time),
    brightness: Brightness.of(row.number(brightness))
      else fail row.invalid("brightness must be from -1e25 to 1e25"),
    uncertainty: Uncertainty.of(row.number(uncertainty))
      else fail row.invalid("uncertainty must be above zero, from 1e-25 to 1e25"),
  }
}

// Each row is one measurement, in order, with that row's own three numbers. The times count as
// corrected just if there's a bjd column, and then they come from it.
spec fn is_read_from(curve: LightCurve, file: Sheet) -> Bool {
  (curve.frame is :barycenter) == file.has_column("bjd")
    and curve.measurements.size == file.rows.size
    and every i, each in curve.measurements {
      file.holds(file.rows[i], if file.has_column("bjd") { "bjd" } else { "jd" }, each.time)
        and file.holds(file.rows[i], "brightness", each.brightness)
        and file.holds(file.rows[i], "uncertainty", each.uncertainty)
    }
}

// A file that has both columns has been corrected, so its `jd` is only a record of what it was.
fn marked_frame(file: Sheet) -> Frame {
  if file.has_column(Frame.barycenter.column) { return :barycenter }
  if file.has_column(Frame.earth.column) { return :earth }
  fail Invalid {
    message: "the header needs a column named jd (uncorrected times) or bjd (corrected times)",
  }
}

pub fn weight(uncertainty: Uncertainty) -> F64 {
  // Even the most uncertain measurement counts for something.
  claim result > 0.0

  1.0 / (uncertainty * uncertainty)
}

pub proof fn uncertain_never_counts_for_more(precise: Uncertainty, uncertain: Uncertainty) {
  require uncertain >= precise

  claim weight(uncertain) <= weight(precise)

  prove uncertain * uncertain >= precise * precise
}

// The margin is there because two neighboring floats can round to the same weight.
pub proof fn uncertain_counts_for_less(precise: Uncertainty, uncertain: Uncertainty) {
  require uncertain >= precise * 1.000001

  claim weight(uncertain) < weight(precise)
}

// Returns the different times, earliest first.
pub fn distinct_times(measurements: [Measurement]) -> List<F64> {
  var times = measurements.map(each => each.time)
  times.sort_by(time => time)
  times.dedup()
  times
}

// The days from the first measurement to the last.
pub fn span(measurements: [Measurement]) -> F64 { spread(measurements.map(each => each.time)) }

pub fn brightness_range(measurements: [Measurement]) -> F64 {
  spread(measurements.map(each => each.brightness))
}

// The greatest value minus the least.
fn spread(values: [F64]) -> F64 {
  (some(least), some(greatest)) = (values.min(), values.max()) else panic("there are measurements")
  greatest - least
}
