// Lays out a search's results for a person to read.
import unicode
import ./aliases { Alias }
import ./candidates { Candidate }
import ./doubling { Verdict }
import ./grid { Grid }
import ./layout { rounded }
import ./periodogram { Series }

// An alias's position may be past the end of `candidates`, and is then that of an unlisted peak.
pub data Report {
  series: Series,
  trials: Grid,
  candidates: List<Candidate>,
  aliases: List<Alias>,
  doublings: List<Verdict>,  // one for each candidate
}

pub fn Report.text(self) -> Text {
  "{@summary()}\n{@ranking()}\n{@alias_details()}{@edge_note()}"
}

fn Report.summary(self) -> Text {
  (shortest, longest) = (1.0 / @trials.last(), 1.0 / @trials.first)
  layout.measurements_line(@series.points.size, @series.span)
    + "Searched:     periods from {rounded(shortest, 6)} to {rounded(longest, 6)} days, "
    + "at {@trials.size.with_commas()} frequencies\n"
}

fn Report.ranking(self) -> Text {
  var rows: List<List<Text>> = [
    ["Rank", "Period (days)", "Cycles/day", "Power", "Amplitude", "Flags"],
  ]
  for i, candidate in @candidates {
    rows.push([
      rank(i),
      rounded(1.0 / candidate.frequency, 8),
      rounded(candidate.frequency, 8),
      candidate.power.to_fixed(4),
      rounded(candidate.amplitude, 3),
      @flags(i),
    ])
  }

  unicode.format_table(rows, [:right, :left, :left, :left, :left, :left])
}

fn Report.flags(self, index: Int) -> Text {
  candidate = @candidates[index]
  var flags = List<Text>()
  partners = aliases.partners(@aliases, index)
  listed = partners.filter(partner => @is_listed(partner)).map(partner => rank(partner))
  if not listed.is_empty() { flags.push("possible alias of {listed.join(", ")}") }
  if listed.size < partners.size { flags.push("possible alias of an unlisted peak") }
  if candidate.is_at_edge { flags.push("edge of range") }
  if candidate.amplitude > @series.brightness_range { flags.push("amplitude beyond the data") }
  if @doublings[index] is :better(_) {
    flags.push("twice this period ({rounded(2.0 / candidate.frequency, 8)}) fits better")
  }

  flags.join("; ")
}

fn Report.is_listed(self, index: Int) -> Bool { index < @candidates.size }

fn Report.alias_details(self) -> Text {
  // The first of a pair ranks higher, so it's listed if either is.
  flagged = @aliases.filter(alias => @is_listed(alias.first))
  if flagged.is_empty() {
    return "No two of these candidates are a strong rhythm of the observation times apart.\n"
  }

  listed = flagged.filter(alias => @is_listed(alias.second))
  var text = describe_pairs(listed)
  if listed.size < flagged.size {
    text.add("Use --top {aliases.min_compared} to see the unlisted peaks.\n")
  }

  text
}

fn describe_pairs(pairs: [Alias]) -> Text {
  if pairs.is_empty() { return "" }
  var text = "Possible aliases (either one of a pair may be an echo of the observing schedule):\n"
  for alias in pairs.sorted_by(each => (each.first, each.second)) {
    rhythm = alias.echo.rhythm
    text.add("  {rank(alias.first)} and {rank(alias.second)} {alias.echo.relation.verb} about ")
    text.add("{rounded(rhythm.frequency, 4)} cycles/day, ")
    text.add("a {rounded(1.0 / rhythm.frequency, 4)}-day rhythm ")
    text.add("of strength {rhythm.strength.to_fixed(2)}\n")
  }

  text
}

fn Report.edge_note(self) -> Text {
  if not @candidates.any(candidate => candidate.is_at_edge) { return "" }
  "\nThe power is still rising at an edge of the range. Try a wider --min-period or --max-period.\n"
}

fn rank(index: Int) -> Text { "#{index + 1}" }
