import math
import ./light_curve { Measurement }
import ./samples { Campaign, model_power, random_times, series_of, wave, with_noise }

type Precise = Int where 0 <= it <= 6
type Position = Int where 26 <= it <= 300

// The first `precise` of the measurements have nearly all of the weight.
fn star(times: [F64], precise: Precise, seed: Int) -> List<Measurement> {
  wave(times[..precise], period: 1.7, uncertainty: 0.001)
    + with_noise(wave(times[precise..], period: 1.7), seed)
}

// The harm would be to rule out a peak that belongs in the list. The level is the very highest that
// the plain model shows, so there's nothing to spare.
test "a power that a plain model reaches between the grid's points is never ruled out" (
  campaign: Campaign?,
  precise: Precise,
  seed: u16,
  index: Position,
) {
  times = campaign.map(each => each.times(seed)) else random_times(20, 3650.0, seed)
  measurements = star(times, precise, seed)
  series = series_of(measurements)
  trials = Grid { first: 0.9, step: grid.max_step(series.span), size: 327 }
  sweep = series.sweep(trials)
  for gaps in 1..=3 {
    level = List
        .filled_by(64 * gaps + 1, i => trials.at(index - gaps) + trials.step * F64(i) / 32.0)
        .map(frequency => model_power(measurements, frequency))
        .max()
      else panic("there are powers")
    expect Ceiling { sweep, trials, span: series.span }.may_reach(level, index, gaps)
  }
}

test "a power that's just above all of them is ruled out, even if a few measurements outweigh the rest" {
  seed = each(0..4)
  measurements = star(random_times(20, 3650.0, seed), precise: each(0, 3, 4), seed)
  series = series_of(measurements)
  trials = Grid { first: 0.9, step: grid.max_step(series.span), size: 100 }
  highest = series.sweep(grid.between(trials.at(47), trials.at(53), 6000)).powers.max()
    else panic("there are powers")
  ceiling = Ceiling { sweep: series.sweep(trials), trials, span: series.span }
  expect ceiling.may_reach(highest, 50, 3) and not ceiling.may_reach(highest + 1e-3, 50, 3)
}

test "nothing is ruled out near an end of the grid, or if its steps are too long" {
  series = series_of(star(random_times(20, 30.0, 1), precise: 0, seed: 1))
  (index, steps) = each((25, 1.0), (74, 1.0), (50, 2.0))
  trials = Grid { first: 0.9, step: steps * grid.max_step(series.span), size: 100 }
  expect Ceiling { sweep: series.sweep(trials), trials, span: series.span }.may_reach(2.0, index, 3)
}

// No points bend the polynomial more than those whose second differences are all 1 or -1, with the
// signs of their effects. Those are found one at a time, from points that turn a corner there.
test "the polynomial bends no more than its limit" {
  position = F64(each(1..20)) / 20.0
  total = List.filled_by(window - 2, corner => {
    values = List.filled_by(window, i => F64(max(i - corner - 1, 0)))
    curve = Curve { values, bend: 0.0, error: 0.0 }
    (curve.at(position - 0.01) - 2.0 * curve.at(position) + curve.at(position + 0.01)).abs() / 1e-4
  })

  expect 1.0 < math.sum(total) < max_bend_ratio
}
