// Looks between a grid's points, for the exact top of a peak and for peaks that the grid can miss.
import parallel
import ./ceiling { Ceiling }
import ./grid { Grid, peak_reach }
import ./periodogram { Series, Sweep }

// Each zoom is 8 times finer than the last. Seven reach the last digit that the report shows.
const zoom_rounds = 7
const zoom_factor = 8

// A peak's top can lie between two grid points, and be higher than both. So a peak that has this
// share of some power on the grid could still reach it.
const contender_share = 0.9

// The power can turn quickly up to this many steps from the bottom of a dip.
const dip_reach = 3

// A climb stays within this many steps of where it starts.
const climb_reach = 2

// The fitted side of a brink can be very narrow, so its power isn't judged before this many zooms.
const min_brink_rounds = 2

// Where the power levels off toward an end of the range, rounding errors make tops beside that end.
// One that's within `peak_reach` of it has to be higher by this much to count as its own.
const min_rise_over_edge = 1e-7

// Two powers that are this close may differ only by their rounding errors.
const power_tolerance = 1e-8

// `power` is the highest that was seen on the way up.
pub data Top { frequency: F64, power: F64, is_at_edge: Bool }

// A grid over all or part of the searched range, and which of the range's ends it has.
data View { trials: Grid, has_first: Bool = true, has_last: Bool = true }

// Returns the tops that reach `min_power`, and some that don't. The same top may be found twice.
// `sweep` is that of `trials`.
pub fn tops(series: Series, trials: Grid, sweep: Sweep, min_power: F64) -> List<Top> {
  whole = View { trials }
  var found = survey(series, whole, sweep, min_power, zoom_rounds)

  // A grid of just its two ends can't show a dip between them.
  if trials.size == 2 {
    found = with_higher(series, found, look_closer(series, whole, 0, min_power, zoom_rounds))
  }

  found.map(top => edge_or(top, trials, sweep.powers))
}

// Returns an end of the range in place of a top that can't be told from it.
fn edge_or(top: Top, trials: Grid, powers: [F64]) -> Top {
  if top.is_at_edge { return top }
  for end in [0, trials.size - 1] {
    is_beside = (trials.position_of(top.frequency) - F64(end)).abs() <= peak_reach
    if is_beside and top.power < powers[end] + min_rise_over_edge {
      return Top { frequency: trials.at(end), power: powers[end], is_at_edge: true }
    }
  }

  top
}

// Climbs the view's peaks, and zooms in on its dips until they're wide enough for steps to follow.
fn survey(series: Series, view: View, sweep: Sweep, min_power: F64, rounds: Int) -> List<Top> {
  // Each closer look goes through all of the measurements again, so it's only taken where the power
  // may reach `min_power`. If a few measurements have most of the weight, dips are everywhere.
  limit = Ceiling { sweep, trials: view.trials, span: series.span }
  dips =
    parallel.filter(sweep.dips, dip => rounds > 0 and limit.may_reach(min_power, dip, dip_reach))
  var narrow = parallel.map(dips, dip => look_closer(series, view, dip, min_power, rounds)).join([])
  narrow.sort_by(top => top.frequency)

  // A peak or a top that's inside a dip's finer view is left to that view. If both kept it, its
  // last digits would depend on whether the peak here was a contender. But that view has to have
  // found it, since rounding errors can move a flat peak's top to the view's end.
  var peaks = List<Int>()
  for i, power in sweep.powers {
    if not (is_contender(sweep.powers, i, min_power) and grid.is_peak(sweep.powers, i, 1)) {
      continue
    }

    // At an end of the view, the slope may just go on rising.
    is_enclosed = 0 < i < view.trials.size - 1 or view.is_at_edge(i)
    is_taken =
      has_dip_within(dips, F64(i), 1.0) and is_matched(series, view.top_at(i, power), narrow)
    if is_enclosed and not is_taken { peaks.push(i) }
  }

  peaks = parallel.filter(peaks, i => limit.may_reach(min_power, i, climb_reach))
  inside = F64(dip_reach) - 1.0 / F64(zoom_factor)
  var found = parallel.map(peaks, i => climb(series, view, sweep.powers, i))
  found.retain(top => {
    is_inside = has_dip_within(dips, view.trials.position_of(top.frequency), inside)
    not (is_inside and is_matched(series, top, narrow))
  })

  brinks = sweep.brinks.filter(
    i => not has_dip_within(dips, F64(i), 1.0) and limit.may_reach(min_power, i, 1)
  )
  on_brinks = parallel.map(brinks, i => follow_brink(series, view, i, min_power))
  with_higher(series, found + narrow, on_brinks.filter_map(top => top))
}

// Whether a top beside this position could reach `min_power`. A steep peak can rise by as much as
// it falls in a step.
fn is_contender(powers: [F64], index: Int, min_power: F64) -> Bool {
  own = powers[index]
  own >= contender_share * min_power
    or grid.around(powers, index, 1).any(other => own + (own - other) >= min_power)
}

fn look_closer(series: Series, view: View, dip: Int, min_power: F64, rounds: Int) -> List<Top> {
  closer = view.around(dip, dip_reach)
  survey(series, closer, series.sweep(closer.trials), min_power, rounds - 1)
}

// Adds those of `others` that aren't matched by a top that was found.
fn with_higher(series: Series, take found: List<Top>, others: [Top]) -> List<Top> {
  found.sort_by(top => top.frequency)
  higher = others.filter(top => not is_matched(series, top, found))
  found + higher
}

// Whether a top that was found is as high, and within a step of the whole range's grid. `found` has
// to be in order of frequency.
fn is_matched(series: Series, own: Top, found: [Top]) -> Bool {
  reach = grid.max_step(series.span)
  first = found.partition_point(top => top.frequency < own.frequency - reach)
  end = found.partition_point(top => top.frequency <= own.frequency + reach)
  found[first..end].any(top => top.power >= own.power - power_tolerance)
}

fn has_dip_within(dips: [Int], position: F64, steps: F64) -> Bool {
  next = dips.get(dips.partition_point(dip => F64(dip) < position - steps))
  next is some(dip) and F64(dip) <= position + steps
}

fn climb(series: Series, start: View, start_powers: [F64], index: Int) -> Top {
  // A flat peak can have a second top between two points, so the first zoom takes in more of it.
  var reach = if grid.is_peak(start_powers, index, climb_reach) { climb_reach } else { 1 }
  var view = start, best = index, highest = start_powers[index]
  var path: List<Top> = [start.top_at(index, highest)]
  for _ in 0..zoom_rounds {
    view = view.around(best, reach)
    powers = series.sweep(view.trials).powers
    best = powers.find_max_by(power => power) else panic("a grid has frequencies")
    highest = max(highest, powers[best])
    path.push(view.top_at(best, highest))
    reach = 1
  }

  settle(series, path[path.size - 1], path)
}

// Closes in on a jump in the power, and returns the best place beside it. Returns none if there
// turns out to be no jump, or it's too low.
fn follow_brink(series: Series, start: View, index: Int, min_power: F64) -> Top? {
  var view = start, brink = index, path = List<Top>()
  for round in 1..=zoom_rounds {
    view = view.around(brink, 1)
    Sweep { powers, brinks, .. } = series.sweep(view.trials)
    brink = brinks.max_by(i => powers[highest_beside(powers, i)]) else break
    best = highest_beside(powers, brink)
    if round >= min_brink_rounds and not is_contender(powers, best, min_power) { return none }
    path.push(view.top_at(best, powers[best]))
  }

  settle(series, try path.max_by(top => top.power), path)
}

// Returns the position of the highest power within a step of this one.
fn highest_beside(powers: [F64], index: Int) -> Int {
  best = grid.around(powers, index, 1).find_max_by(power => power) else panic("it has its own")
  max(index - 1, 0) + best
}

// A top can be so near a brink that rounding errors take a second fit there over it. Another place
// on the path to it is then better.
fn settle(series: Series, top: Top, path: [Top]) -> Top {
  if series.fit(top.frequency).power >= top.power - power_tolerance { return top }
  safest = path.max_by(each => series.fit(each.frequency).power) else panic("a path has a start")
  Top { ..safest, power: top.power }
}

fn View.top_at(self, index: Int, power: F64) -> Top {
  Top { frequency: @trials.at(index), power, is_at_edge: @is_at_edge(index) }
}

// Returns a finer view of `reach` steps on each side of this position.
fn View.around(self, index: Int, reach: Int) -> View {
  (low, high) = (max(index - reach, 0), min(index + reach, @trials.size - 1))
  View {
    trials: grid.between(@trials.at(low), @trials.at(high), 2 * reach * zoom_factor),
    has_first: @has_first and low == 0,
    has_last: @has_last and high == @trials.size - 1,
  }
}

fn View.is_at_edge(self, index: Int) -> Bool {
  (@has_first and index == 0) or (@has_last and index == @trials.size - 1)
}
