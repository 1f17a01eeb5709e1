// Looks between a grid's points, for the exact top of a peak and for peaks that the grid can miss.
//
// Each look goes through all of the measurements again, so two tests pass over what can't make the
// list, and a peak is only climbed if it passes both:
// - `is_contender` is a rule of thumb that's cheap enough for every point of any grid. But it lets
//   nearly every peak by if a few measurements have most of the weight.
// - `Ceiling.may_reach` is a tight bound, even beside a dip. But it costs more, and needs many
//   points on each side, so it lets everything by near a grid's ends and in nearly all finer views.
import parallel
import ./ceiling { Ceiling }
import ./grid { Grid, peak_reach }
import ./periodogram { Series, Sweep }

// Each zoom is 8 times finer than the last. Seven reach the last digit that the report shows.
const zoom_rounds = 7
const zoom_factor = 8

// A peak's top can lie between two grid points, and be higher than both. So a peak that has this
// share of some power on the grid could still reach it.
const contender_share = 0.9

// The power can turn quickly up to this many steps from the bottom of a dip.
const dip_reach = 3

// A dip's finer view doesn't climb from its own two ends. So what it covers stops one of its own
// steps short of `dip_reach`.
const covered_reach = F64(dip_reach) - 1.0 / F64(zoom_factor)

// A climb stays within this many steps of where it starts.
const climb_reach = 2

// The fitted side of a brink can be very narrow, so its power isn't judged before this many zooms.
const min_brink_rounds = 2

// Where the power levels off toward an end of the range, rounding errors make tops beside that end.
// One that's within `peak_reach` of it has to be higher by this much to count as its own.
const min_rise_over_edge = 1e-7

// Two powers that are this close may differ only by their rounding errors.
const power_tolerance = 1e-8

// `power` is the highest that was seen on the way up.
pub data Top { frequency: F64, power: F64, is_at_edge: Bool }

// A grid over all or part of the searched range, and which of the range's ends it has.
data View { trials: Grid, has_first: Bool = true, has_last: Bool = true }

// A search of one view for the tops that reach `min_power`. `sweep` is that of the view's grid, and
// dips may be zoomed in on `rounds_left` more times.
data Survey { series: read Series, view: View, sweep: read Sweep, min_power: F64, rounds_left: Int }

// The positions of the dips that got a finer view, and the tops in those views. Both are in order
// of frequency.
data Dips { positions: List<Int>, tops: List<Top> }

// Returns the tops that reach `min_power`, and some that don't. The same top may be found twice.
// `sweep` is that of `trials`.
pub fn tops(series: Series, trials: Grid, sweep: Sweep, min_power: F64) -> List<Top> {
  whole = Survey { series, view: View { trials }, sweep, min_power, rounds_left: zoom_rounds }
  whole.tops().map(top => edge_or(top, trials, sweep.powers))
}

// Returns an end of the range in place of a top that can't be told from it.
fn edge_or(top: Top, trials: Grid, powers: [F64]) -> Top {
  if top.is_at_edge { return top }
  for end in [0, trials.size - 1] {
    is_beside = (trials.position_of(top.frequency) - F64(end)).abs() <= peak_reach
    if is_beside and top.power < powers[end] + min_rise_over_edge {
      return Top { frequency: trials.at(end), power: powers[end], is_at_edge: true }
    }
  }

  top
}

// Looks into the dips, up the peaks and along the brinks, in that order. A later look leaves a top
// to an earlier one that matches it, or else its last digits would depend on the list's length.
fn Survey.tops(self) -> List<Top> {
  dips = @look_into_dips()
  on_peaks = @climb_peaks(dips)
  found = @add_unmatched(on_peaks + dips.tops, @follow_brinks(dips))

  // A dip shows against the points on both sides, so a grid of just its two ends may hide one.
  if @view.trials.size == 2 { @add_unmatched(found, @look_closer(0)) } else { found }
}

// Zooms in on the dips until they're wide enough for steps to follow.
fn Survey.look_into_dips(self) -> Dips {
  positions = parallel.filter(@sweep.dips, dip => @rounds_left > 0 and @may_reach(dip, dip_reach))
  var found = parallel.map(positions, dip => @look_closer(dip)).join([])
  found.sort_by(top => top.frequency)
  Dips { positions, tops: found }
}

fn Survey.look_closer(self, dip: Int) -> List<Top> {
  view = @view.around(dip, dip_reach)
  sweep = @series.sweep(view.trials)
  Survey { ..self, view, sweep, rounds_left: @rounds_left - 1 }.tops()
}

// A peak that's left to a dip isn't climbed, and nor is a top kept if its climb ends in one.
fn Survey.climb_peaks(self, dips: Dips) -> List<Top> {
  var peaks = List<Int>()
  for i, power in @sweep.powers {
    if is_contender(@sweep.powers, i, @min_power)
        and @view.has_peak_at(@sweep.powers, i)
        and not @is_left_to(dips, @view.top_at(i, power), F64(i), 1.0) {
      peaks.push(i)
    }
  }

  peaks = parallel.filter(peaks, i => @may_reach(i, climb_reach))
  var found = parallel.map(peaks, i => climb(@series, @view, @sweep.powers, i))
  found.retain(top => {
    not @is_left_to(dips, top, @view.trials.position_of(top.frequency), covered_reach)
  })

  found
}

// A top that's within `steps` of a dip is left to the dip's finer view. But that view has to have
// found it, since rounding errors can move a flat peak's top to the view's end.
fn Survey.is_left_to(self, dips: Dips, top: Top, position: F64, steps: F64) -> Bool {
  dips.has_one_within(position, steps) and @is_matched(top, dips.tops)
}

// A brink that's beside a dip is followed in the dip's finer view.
fn Survey.follow_brinks(self, dips: Dips) -> List<Top> {
  brinks = @sweep.brinks.filter(i => not dips.has_one_within(F64(i), 1.0) and @may_reach(i, 1))
  parallel.map(brinks, i => follow_brink(@series, @view, i, @min_power)).filter_map(top => top)
}

fn Survey.add_unmatched(self, take found: List<Top>, others: [Top]) -> List<Top> {
  found.sort_by(top => top.frequency)
  unmatched = others.filter(top => not @is_matched(top, found))
  found + unmatched
}

// Whether a top that was found is as high, and within a step of the whole range's grid. `found` has
// to be in order of frequency.
fn Survey.is_matched(self, own: Top, found: [Top]) -> Bool {
  reach = grid.max_step(@series.span)
  first = found.partition_point(top => top.frequency < own.frequency - reach)
  end = found.partition_point(top => top.frequency <= own.frequency + reach)
  found[first..end].any(top => top.power >= own.power - power_tolerance)
}

fn Survey.may_reach(self, index: Int, reach: Int) -> Bool {
  limit = Ceiling { sweep: @sweep, trials: @view.trials, span: @series.span }
  limit.may_reach(@min_power, index, reach)
}

fn Dips.has_one_within(self, position: F64, steps: F64) -> Bool {
  next = @positions.get(@positions.partition_point(dip => F64(dip) < position - steps))
  next is some(dip) and F64(dip) <= position + steps
}

// Whether a top beside this position could reach `min_power`. A steep peak can rise by as much as
// it falls in a step.
fn is_contender(powers: [F64], index: Int, min_power: F64) -> Bool {
  own = powers[index]
  own >= contender_share * min_power
    or grid.around(powers, index, 1).any(other => own + (own - other) >= min_power)
}

fn climb(series: Series, start: View, start_powers: [F64], index: Int) -> Top {
  // A flat peak can have a second top between two points, so the first zoom takes in more of it.
  var reach = if grid.is_peak(start_powers, index, climb_reach) { climb_reach } else { 1 }
  var view = start, best = index, highest = start_powers[index]
  var path: List<Top> = [start.top_at(index, highest)]
  for _ in 0..zoom_rounds {
    view = view.around(best, reach)
    powers = series.sweep(view.trials).powers
    best = powers.find_max_by(power => power) else panic("a grid has frequencies")
    highest = max(highest, powers[best])
    path.push(view.top_at(best, highest))
    reach = 1
  }

  settle(series, path[path.size - 1], path)
}

// Closes in on a jump in the power, and returns the best place beside it. Returns none if there
// turns out to be no jump, or it's too low.
fn follow_brink(series: Series, start: View, index: Int, min_power: F64) -> Top? {
  var view = start, brink = index, path = List<Top>()
  for round in 1..=zoom_rounds {
    view = view.around(brink, 1)
    Sweep { powers, brinks, .. } = series.sweep(view.trials)
    brink = brinks.max_by(i => powers[highest_beside(powers, i)]) else break
    best = highest_beside(powers, brink)
    if round >= min_brink_rounds and not is_contender(powers, best, min_power) { return none }
    path.push(view.top_at(best, powers[best]))
  }

  settle(series, try path.max_by(top => top.power), path)
}

// Returns the position of the highest power within a step of this one.
fn highest_beside(powers: [F64], index: Int) -> Int {
  best = grid.around(powers, index, 1).find_max_by(power => power) else panic("it has its own")
  max(index - 1, 0) + best
}

// A top can be so near a brink that rounding errors take a second fit there over it. Another place
// on the path to it is then better.
fn settle(series: Series, top: Top, path: [Top]) -> Top {
  if series.fit(top.frequency).power >= top.power - power_tolerance { return top }
  safest = path.max_by(each => series.fit(each.frequency).power) else panic("a path has a start")
  Top { ..safest, power: top.power }
}

fn View.top_at(self, index: Int, power: F64) -> Top {
  Top { frequency: @trials.at(index), power, is_at_edge: @is_at_edge(index) }
}

// Returns a finer view of `reach` steps on each side of this position.
fn View.around(self, index: Int, reach: Int) -> View {
  (low, high) = (max(index - reach, 0), min(index + reach, @trials.size - 1))
  View {
    trials: grid.between(@trials.at(low), @trials.at(high), 2 * reach * zoom_factor),
    has_first: @has_first and low == 0,
    has_last: @has_last and high == @trials.size - 1,
  }
}

// At an end of the view that isn't one of the range, the slope may just go on rising.
fn View.has_peak_at(self, powers: [F64], index: Int) -> Bool {
  grid.is_peak(powers, index, 1) and (0 < index < @trials.size - 1 or @is_at_edge(index))
}

fn View.is_at_edge(self, index: Int) -> Bool {
  (@has_first and index == 0) or (@has_last and index == @trials.size - 1)
}
