// Rules out a power between a grid's points, without going back to the measurements.
//
// The power is a ratio, whose denominator is the visibility, and so its peaks can be very narrow.
// But it reaches a level just where the excess, visibility × (power - level), reaches 0. As the
// frequency changes, that's a sum of waves that each turn by at most 0.2 of a cycle in a step,
// since no two times are more than the span apart. So a polynomial through the nearby points
// follows it.
import ./grid { Grid }
import ./periodogram { Sweep }

// The polynomial goes through this many points, which keeps it within 3e-11 of the excess.
const window = 48

// The first of them is this many steps before the gap that's being looked at.
const lead = window / 2 - 1

// In that gap, its second derivative is at most this many times the points' largest second
// difference.
const max_bend_ratio = 3.5

// The polynomial's error and that of the parts of waves that aren't fitted are within the first of
// these. The rounding errors of the phases grow with the number of cycles in the span.
const fixed_error = 1e-9
const error_per_cycle = 5e-14

// These errors only hold for steps of up to `grid.max_step`. A search's own step can be just that
// long, and then be rounded above it, so a step may be this many times as long.
const max_step_ratio = 1.001

// The weights of the barycentric formula for evenly spaced points, which are alternating binomials.
const weights: List<F64> = alternating_binomials(window - 1)

fn alternating_binomials(n: Int) -> List<F64> {
  var row: List<F64> = [1.0]
  for k in 0..n { row.push(-row[k] * F64(n - k) / F64(k + 1)) }
  row
}

// A sweep of `trials`, for measurements that span this many days.
pub data Ceiling { sweep: read Sweep, trials: Grid, span: F64 }

// Returns false only if the power stays below `level` within `reach` steps of this position.
pub fn Ceiling.may_reach(self, level: F64, index: Int, reach: Int) -> Bool {
  (first, end) = (index - reach - lead, index + reach + lead + 1)
  has_enough_points = first >= 0 and end <= @trials.size
  is_too_coarse = @trials.step > grid.max_step(@span) * max_step_ratio
  if not has_enough_points or is_too_coarse { return true }

  excess = List.filled_by(end - first, i => {
    @sweep.visibilities[first + i] * (@sweep.powers[first + i] - level)
  })

  var bend = 0.0
  for i in 2..excess.size {
    bend = max(bend, max_bend_ratio * (excess[i] - 2.0 * excess[i - 1] + excess[i - 2]).abs())
  }

  error = fixed_error + error_per_cycle * @trials.at(end) * @span
  for gap in 0..2 * reach {
    curve = Curve { values: excess[gap..gap + window], bend, error }
    if not curve.stays_below_zero((0.0, excess[gap + lead]), (1.0, excess[gap + lead + 1])) {
      return true
    }
  }

  false
}

// The excess in one gap of the grid, whose ends are at 0 and 1. `bend` limits its second
// derivative.
data Curve { values: [F64], bend: F64, error: F64 }

// Halves the way between two points of the curve, for as long as it could bend up to 0 there.
fn Curve.stays_below_zero(self, low: (F64, F64), high: (F64, F64)) -> Bool {
  // This allows for more error than the next test does, so a short enough way always ends it.
  highest = max(low.1, high.1)
  if not (highest < -2.0 * @error and @bend.is_finite()) { return false }
  if highest + @bend * (high.0 - low.0).powi(2) / 8.0 < -@error { return true }
  halfway = (low.0 + high.0) / 2.0
  middle = (halfway, @at(halfway))
  @stays_below_zero(low, middle) and @stays_below_zero(middle, high)
}

// The position has to be inside the gap.
fn Curve.at(self, position: F64) -> F64 {
  var total = 0.0, total_share = 0.0
  for i, value in @values {
    share = weights[i] / (position - F64(i - lead))
    total += share * value
    total_share += share
  }

  total / total_share
}
