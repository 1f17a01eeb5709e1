// Lays out the results for a person to read.
import printf
import unicode
import ./candidates { Candidate }
import ./grid { Grid }
import ./periodogram { Series }

pub data Report { series: Series, trials: Grid, candidates: List<Candidate> }

pub fn Report.text(self) -> Text { "{@summary()}\n{@ranking()}{@edge_note()}" }

fn Report.summary(self) -> Text {
  (shortest, longest) = (1.0 / @trials.last(), 1.0 / @trials.first)
  "Measurements: {@series.points.size.with_commas()} over {rounded(@series.span, 6)} days\n"
    + "Searched:     periods from {rounded(shortest, 6)} to {rounded(longest, 6)} days, "
    + "at {@trials.size.with_commas()} frequencies\n"
}

fn Report.ranking(self) -> Text {
  var rows: List<List<Text>> = [
    ["Rank", "Period (days)", "Cycles/day", "Power", "Amplitude", "Flags"],
  ]
  for i, candidate in @candidates {
    rows.push([
      rank(i),
      rounded(1.0 / candidate.frequency, 8),
      rounded(candidate.frequency, 8),
      candidate.power.to_fixed(4),
      rounded(candidate.amplitude, 3),
      if candidate.is_at_edge { "edge of range" } else { "" },
    ])
  }

  unicode.format_table(rows, [:right, :left, :left, :left, :left, :left])
}

fn Report.edge_note(self) -> Text {
  if not @candidates.any(candidate => candidate.is_at_edge) { return "" }
  "\nThe power is still rising at an edge of the range. Try a wider --min-period or --max-period.\n"
}

fn rank(index: Int) -> Text { "#{index + 1}" }

fn rounded(number: F64, significant_digits: Int) -> Text {
  printf.format_double(number, 'g', significant_digits)
}
