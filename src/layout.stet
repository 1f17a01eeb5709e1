// What a search's report and a fold's have in common.
import printf

// The first line of a report. The span is in days.
pub fn measurements_line(count: Int, span: F64) -> Text {
  "Measurements: {count.with_commas()} over {rounded(span, 6)} days\n"
}

pub fn rounded(number: F64, significant_digits: Int) -> Text {
  printf.format_double(number, 'g', significant_digits)
}
