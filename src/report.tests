import ./aliases { Echo }
import ./doubling { Scatters }
import ./light_curve { Measurement }
import ./samples { series_of }
import ./schedule { Rhythm }

// Lists two candidates at the edge, with this amplitude, for a star that varied by 3.
fn report_of(amplitude: F64, pairs: [(Size, Size)]) -> Report {
  // The most precise measurement is neither the brightest nor the faintest.
  star = [(1.0, 0.0, 0.1), (2.0, -2.0, 9.0), (3.0, 1.0, 0.2), (4.0, 0.5, 0.2)].map(
    ((time, brightness, uncertainty)) => Measurement { time, brightness, uncertainty }
  )
  echo = Echo { relation: :difference, rhythm: Rhythm { frequency: 1.0, strength: 1.0 } }
  Report {
    series: series_of(star),
    trials: grid.between(0.5, 1.5, 30),
    candidates: [0.5, 1.5].map(frequency => Candidate {
      frequency,
      power: 0.5,
      amplitude,
      is_at_edge: true,
    }),
    aliases: pairs.map(((first, second)) => Alias { first, second, echo }),
    doublings: [:not_tried, :better(Scatters { doubled: 0.1, own: 0.2 })],
  }
}

test "the flags come in order: listed aliases, an unlisted peak, the edge and the amplitude" {
  expect report_of(3.5, [(0, 1), (0, 2), (0, 4)]).flags(0)
    == "possible alias of #2; possible alias of an unlisted peak; edge of range; "
      + "amplitude beyond the data"
}

test "the flag for twice the period comes last" {
  expect report_of(3.5, [(0, 1)]).flags(1)
    == "possible alias of #1; edge of range; amplitude beyond the data; "
      + "twice this period (1.3333333) fits better"
}

test "an amplitude has to be more than the whole range of brightness to be flagged" {
  expect report_of(3.0, []).flags(0) == "edge of range"
  expect report_of(3.000001, []).flags(0) == "edge of range; amplitude beyond the data"
}

test "a pair of two unlisted peaks changes nothing" {
  expect report_of(1.0, [(2, 3)]).text() == report_of(1.0, []).text()
}
