// Evenly spaced trial frequencies, in cycles a day.

// A peak is about one cycle over the span of the measurements wide, so this many steps fit in it.
const steps_per_peak = 10.0

// What's within this many steps of a top, which is at most 0.2/span, is part of the same peak. So a
// bump on its flank isn't another, and nor is the far side of the notch that an exact schedule cuts
// where it hides half of a wave.
pub const peak_reach = 2.0

// The most times that the shortest period may fit in the span. That's a century of a ten-minute
// period, and a grid of 50 million frequencies. Far more usually means a mistyped time.
const max_cycles_in_span = 5_000_000

// The longest period, in spans. Longer waves all look like the same parabola, so only rounding
// errors would choose among them.
pub const max_spans = 100

pub type Unsearchable = no_periods(span: F64) | too_many_cycles(span: F64, shortest: F64)

pub Unsearchable is Shown {
  fn text(self) -> Text {
    match self {
      :no_periods(span) =>
        "the measurements span only {span} days, so give a --min-period below that"
      :too_many_cycles(span, shortest) => "the measurements span {span} days, "
        + "which is over {max_cycles_in_span.with_commas()} periods of {shortest} days, "
        + "so look for a mistyped time, or raise --min-period"
    }
  }
}

pub data Grid { first: F64, step: F64, size: Size }

pub fn Grid.at(self, index: Int) -> F64 { @first + @step * F64(index) }
pub fn Grid.last(self) -> F64 { @at(@size - 1) }
pub fn Grid.position_of(self, frequency: F64) -> F64 { (frequency - @first) / @step }

// Returns a grid that includes both of its ends.
pub fn between(low: F64, high: F64, steps: Size) -> Grid {
  require steps > 0

  Grid { first: low, step: (high - low) / F64(steps), size: steps + 1 }
}

// Of values that belong to a grid's points, returns those within `reach` steps of one point.
pub fn around(values: [F64], index: Int, reach: Int) -> [F64] {
  values[max(index - reach, 0)..min(index + reach + 1, values.size)]
}

// Whether a value tops those within `reach` steps of it. Of equal ones, only the first does.
pub fn is_peak(values: [F64], index: Int, reach: Int) -> Bool {
  own = values[index]
  values[max(index - reach, 0)..index].all(other => other < own)
    and around(values, index, reach).all(other => other <= own)
}

// No grid from `for_periods` has a longer step.
pub fn max_step(span: F64) -> F64 { 1.0 / steps_per_peak / span }

pub fn longest_period(span: F64) -> F64 { F64(max_spans) * span }

// Returns a grid that's fine enough for measurements that span this many days. It stops at
// `longest_period`, if that's below `longest`.
pub fn for_periods(shortest: F64, longest: F64, span: F64) -> Grid {
  end = min(longest, longest_period(span))
  if end <= shortest { fail Unsearchable.no_periods(span) }
  (low, high) = (1.0 / end, 1.0 / shortest)
  if high * span > F64(max_cycles_in_span) { fail Unsearchable.too_many_cycles(span, shortest) }
  steps =
    ((high - low) * span * steps_per_peak).ceil().to_int() else panic("the cycles are limited")
  between(low, high, max(steps, 1))
}

test "a grid runs from the longest period to the shortest, in ten steps for each peak" {
  expect for_periods(0.5, 4.0, span: 100.0) == Grid { first: 0.25, step: 0.001, size: 1751 }
  expect for_periods(2.0, 2.0001, span: 1.0).size == 2
}

test "a grid stops at a hundred times the span" {
  expect for_periods(0.5, each(200.0, 201.0, 1e300), span: 2.0).first == 0.005
  expect for_periods(200.0, 300.0, span: 2.0) fails :no_periods(_)
}

test "a range that's empty or far too fine is refused" {
  expect for_periods(2.0, each(1.0, 2.0), span: 100.0) fails :no_periods(_)
  expect for_periods(each(1e-5, 1e-320), 1.0, span: 100.0) fails :too_many_cycles(_, _)
  expect for_periods(1.0, 2.0, span: F64.infinity()) fails :too_many_cycles(_, _)
}
