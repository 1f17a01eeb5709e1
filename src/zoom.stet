// Looks between a grid's points, for the exact top of a peak and for peaks that the grid can miss.
import parallel
import ./grid { Grid }
import ./periodogram { Series, Sweep }

// Each zoom is 8 times finer than the last. Seven reach the last digit that the report shows.
const zoom_rounds = 7
const zoom_factor = 8

// The power can turn quickly up to this many steps from the bottom of a dip.
const dip_reach = 3

// Where the power levels off toward an end of the range, rounding errors make tops beside that end.
// One that's within this many steps of it has to be higher by this much to count as its own.
const edge_reach = 2.0
const min_rise_over_edge = 1e-7

// `power` is the highest that was seen on the way up.
pub data Top { frequency: F64, power: F64, is_at_edge: Bool }

// A grid over all or part of the searched range, and which of the range's ends it has.
data View { trials: Grid, has_first: Bool = true, has_last: Bool = true }

// Returns the tops of the peaks that reach `min_power` before they're climbed. The same top may be
// found twice. `sweep` is that of `trials`.
pub fn tops(series: Series, trials: Grid, sweep: Sweep, min_power: F64) -> List<Top> {
  survey(series, View { trials }, sweep, min_power, zoom_rounds)
    .map(top => edge_or(top, trials, sweep.powers))
}

// Returns an end of the range in place of a top that can't be told from it.
fn edge_or(top: Top, trials: Grid, powers: [F64]) -> Top {
  if top.is_at_edge { return top }
  for end in [0, trials.size - 1] {
    is_beside = (trials.position_of(top.frequency) - F64(end)).abs() <= edge_reach
    if is_beside and top.power < powers[end] + min_rise_over_edge {
      return Top { frequency: trials.at(end), power: powers[end], is_at_edge: true }
    }
  }

  top
}

// Climbs the view's peaks, and zooms in on its dips until they're wide enough for steps to follow.
fn survey(series: Series, view: View, sweep: Sweep, min_power: F64, rounds: Int) -> List<Top> {
  dips = sweep.dips[..if rounds > 0 { sweep.dips.size } else { 0 }]
  var peaks = List<Int>()
  for i, power in sweep.powers {
    if power < min_power or not grid.is_peak(sweep.powers, i, 1) { continue }

    // At an end of the view, the slope may just go on rising.
    is_enclosed = 0 < i < view.trials.size - 1 or view.is_at_edge(i)
    if is_enclosed and not has_dip_within(dips, F64(i), 1.0) { peaks.push(i) }
  }

  // A top that's inside a dip's finer view is left to that view. If both kept it, its last digits
  // would depend on whether the peak here reached `min_power`.
  inside = F64(dip_reach) - 1.0 / F64(zoom_factor)
  var found = parallel.map(peaks, i => climb(series, view, sweep.powers, i))
  found.retain(top => not has_dip_within(dips, view.trials.position_of(top.frequency), inside))
  narrow = parallel.map(dips, dip => {
    closer = view.around(dip, dip_reach)
    survey(series, closer, series.sweep(closer.trials), min_power, rounds - 1)
  })

  for each in narrow { found.extend(each) }
  found
}

fn has_dip_within(dips: [Int], position: F64, steps: F64) -> Bool {
  next = dips.get(dips.partition_point(dip => F64(dip) < position - steps))
  next is some(dip) and F64(dip) <= position + steps
}

fn climb(series: Series, start: View, start_powers: [F64], index: Int) -> Top {
  // A flat peak can have a second top between two points, so the first zoom takes in more of it.
  var reach = if grid.is_peak(start_powers, index, 2) { 2 } else { 1 }
  var view = start, best = index, highest = start_powers[index]
  for _ in 0..zoom_rounds {
    view = view.around(best, reach)
    powers = series.sweep(view.trials).powers
    best = powers.find_max_by(power => power) else panic("a grid has frequencies")
    highest = max(highest, powers[best])
    reach = 1
  }

  Top { frequency: view.trials.at(best), power: highest, is_at_edge: view.is_at_edge(best) }
}

// Returns a finer view of `reach` steps on each side of this position.
fn View.around(self, index: Int, reach: Int) -> View {
  (low, high) = (max(index - reach, 0), min(index + reach, @trials.size - 1))
  View {
    trials: grid.between(@trials.at(low), @trials.at(high), 2 * reach * zoom_factor),
    has_first: @has_first and low == 0,
    has_last: @has_last and high == @trials.size - 1,
  }
}

fn View.is_at_edge(self, index: Int) -> Bool {
  (@has_first and index == 0) or (@has_last and index == @trials.size - 1)
}
