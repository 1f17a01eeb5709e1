// Lays out a fold for a person to read.
import unicode
import ./doubling { Scatters, Verdict }
import ./fold { Fold, Mean }
import ./layout { rounded }
import ./light_curve { Measurement }

const max_dots = 40.0

// How a small number is written in a sentence.
const in_words = ["zero", "one", "two", "three", "four", "five", "six", "seven", "eight", "nine"]

pub data FoldReport { folded: Fold, bins: List<List<Measurement>>, doubling: Verdict }

pub fn FoldReport.text(self) -> Text { "{@summary()}\n{@curve()}\n{@advice()}\n" }

fn FoldReport.summary(self) -> Text {
  all = @folded.corrected.measurements
  layout.measurements_line(all.size, light_curve.span(all))
    + "Period:       {rounded(@folded.period, 8)} days\n"
    + "Epoch:        {@folded.epoch.to_fixed(6)} (bjd)\n"
}

fn FoldReport.curve(self) -> Text {
  means = @bins.map(bin => fold.mean_of(bin))
  levels = means.filter_map(mean => mean?.brightness)
  (some(least), some(greatest)) = (levels.min(), levels.max()) else panic("there are measurements")

  var rows: List<List<Text>> = [["Phase", "Count", "Brightness", "Uncertainty", "Curve"]]
  for i, bin in @bins {
    var row: List<Text> = [(F64(i) / F64(@bins.size)).to_fixed(3), bin.size.with_commas()]
    if means[i] is some(Mean { brightness, uncertainty }) {
      row.append([level(brightness), rounded(uncertainty, 3), marker(brightness, least, greatest)])
    }

    rows.push(row)
  }

  unicode.format_table(rows, [])
}

fn level(brightness: F64) -> Text { rounded(brightness, 6) }

fn marker(brightness: F64, least: F64, greatest: F64) -> Text {
  if level(least) == level(greatest) { return "*" }
  dots = (max_dots * (brightness - least) / (greatest - least)).round().to_int()
    else panic("the means differ")
  ".".repeat(dots) + "*"
}

fn FoldReport.advice(self) -> Text {
  match @doubling {
    :not_tried => "Twice this period wasn't tried: "
      + "that needs {doubling.min_times} different times, "
      + "over {in_words[doubling.min_periods]} periods or more."
    :better(scatters) => "Twice this period fits better ({compare(scatters)}). "
      + "Try --period {rounded(2.0 * @folded.period, 8)}."
    :not_better(scatters) => "Twice this period isn't clearly better ({compare(scatters)})."
  }
}

fn compare(scatters: Scatters) -> Text {
  "scatter {rounded(scatters.doubled, 3)} against {rounded(scatters.own, 3)}"
}

test "a marker has up to 40 dots, in proportion and to the nearest" {
  expect [1.0, 1.12, 1.125, 6.0, 11.0].map(each => marker(each, 1.0, 11.0).count("."))
    == [0, 0, 1, 20, 40]
}

test "means that print alike get no dots, and the closest that don't get all 40" {
  expect marker(10.00004, 9.999996, 10.00004) == "*"
  expect marker(10.00006, 10.00004, 10.00006) == ".".repeat(40) + "*"
}
