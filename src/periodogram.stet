// The weighted Lomb-Scargle periodogram with a floating mean (Zechmeister and Kürster, 2009): at
// each frequency, the weighted least-squares fit of a sine wave and a constant.
import math
import parallel
import ./correction { Corrected }
import ./grid { Grid }
import ./light_curve { Brightness, Measurement, weight }
import ./sums { Point, Sums }

// A wave and a constant have three unknowns, so they fit any three times at every frequency.
const min_distinct_times = 4

// A wave that varies less than this across the measurements can't be told from rounding errors.
const min_wave_variance = 1e-10

// A dip counts if the visibility is this many times higher within two steps of it. In a shallower
// one, the power takes three steps or more to turn, so the grid can follow it.
const min_dip_depth = 1.4

pub type Unusable = too_few_times | constant_brightness

pub Unusable is Shown {
  fn text(self) -> Text {
    match self {
      :too_few_times =>
        "a period needs measurements at {min_distinct_times} or more different times"
      :constant_brightness => "the brightness never changes, so it has no period"
    }
  }
}

// `power` is the share of the weighted variance that the wave explains, from 0 to 1. `amplitude` is
// half of the wave's range, in the units of the brightness.
pub data Fit { power: F64, amplitude: F64 }

// The power and the visibility at each frequency of a grid, and two lists of positions on it.
// - At a dip, the times nearly hide a wave, as when they all fall at one or two points of its
//   cycle. The fit then rests on small differences of phase, so a peak there can be far narrower
//   than the grid's step.
// - At a brink, part of a wave is too well hidden to fit, though within a step it may be fitted
//   again. The power jumps where that changes, and a peak's top can be right at the jump.
pub data Sweep { powers: List<F64>, visibilities: List<F64>, dips: List<Int>, brinks: List<Int> }

// The dips and the brinks in one block of a sweep.
data Marks { dips: List<Int> = [], brinks: List<Int> = [] }

// How well the times show a wave. `visibility` is the product of its two parts' variances, and
// `clearance` is the lesser of them over the floor, so that part is fitted if it's above 1.
data Exposure { visibility: F64, clearance: F64 }

// The points' times count from the most precise measurement. Its terms in the sums are then exactly
// 0, so it can't round the others away, however much heavier it is. Their residuals are distances
// from the weighted mean, in units of `scale`.
pub type Series {
  pub readonly points: List<Point>,
  pub readonly span: F64,              // the days from the first measurement to the last
  pub readonly brightness_range: F64,  // the greatest brightness minus the least
  pub readonly total_weight: F64,
  origin: Measurement,  // the most precise one
  mean: F64,            // how far the weighted mean is above the origin, in units of `scale`
  scale: F64,
  variance: F64,
  noise_floor: F64,
}

pub fn Series.new(corrected: Corrected) -> Series {
  // Every measurement takes part, with its own corrected time, brightness and weight.
  claim if succeeds {
    result.points.size == corrected.measurements.size
      and every i, each in corrected.measurements { result.stands_for(result.points[i], each) }
  }

  // They're counted from one of themselves, on a finite scale that doesn't flip the brightness.
  claim if succeeds {
    any each in corrected.measurements { identical(each, result.origin) }
  }

  claim if succeeds { 0.0 < result.scale <= 1e26 }

  all = corrected.measurements
  if light_curve.distinct_times(all).size < min_distinct_times { fail Unusable.too_few_times }

  origin = all.min_by(each => each.uncertainty) else panic("there are measurements")
  scale = farthest_from(origin.brightness, all)
  if scale == 0.0 { fail Unusable.constant_brightness }

  weights = all.map(each => weight(each.uncertainty))
  levels = all.map(each => (each.brightness - origin.brightness) / scale)
  total_weight = math.sum(weights)
  mean = math.dot(weights, levels) / total_weight
  points = List.filled_by(all.size, i => Point {
    time: all[i].time - origin.time,
    weight: weights[i],
    residual: levels[i] - mean,
  })

  other_weight = math.sum_of(points, point => if point.time == 0.0 { 0.0 } else { point.weight })

  Series {
    points,
    span: light_curve.span(all),
    brightness_range: light_curve.brightness_range(all),
    total_weight,
    origin,
    mean,
    scale,
    variance: math.sum_of(points, point => point.weight * point.residual.powi(2)) / total_weight,
    noise_floor: min_wave_variance * other_weight / total_weight,
  }
}

fn farthest_from(level: Brightness, measurements: [Measurement]) -> F64 {
  claim 0.0 <= result <= 1e26

  var farthest = 0.0
  for each in measurements { farthest = max(farthest, (each.brightness - level).abs()) }

  farthest
}

spec fn Series.stands_for(self, point: Point, measurement: Measurement) -> Bool {
  identical(point.time, measurement.time - @origin.time)
    and identical(point.residual, (measurement.brightness - @origin.brightness) / @scale - @mean)
    and identical(point.weight, weight(measurement.uncertainty))
}

// The frequency is in cycles a day.
pub fn Series.fit(self, frequency: F64) -> Fit {
  @solve(sums.add_up(@points, Grid { first: frequency, step: 0.0, size: 1 }), 0, frequency).0
}

pub fn Series.sweep(self, trials: Grid) -> Sweep {
  var powers = List.filled(trials.size, 0.0), visibilities = List.filled(trials.size, 0.0)
  var marks = List.filled(trials.size.ceil_div(sums.block_size), Marks {})
  parallel.each_index(marks.size, k => {
    marks[k] = @sweep_block(
      trials,
      k * sums.block_size,
      edit powers.chunk_up_to(k, sums.block_size),
      edit visibilities.chunk_up_to(k, sums.block_size),
    )
  })

  (dips, brinks) = (marks.flat_map(each => each.dips), marks.flat_map(each => each.brinks))
  Sweep { powers, visibilities, dips, brinks }
}

// Fills in both lists from the position `start` on, and returns the dips and the brinks there.
fn Series.sweep_block(
  self,
  trials: Grid,
  start: Int,
  edit powers: [F64],
  edit visibilities: [F64],
) -> Marks {
  block = sums.add_up(@points, Grid { ..trials, first: trials.at(start), size: powers.size })
  var clearances = [0.0; sums.block_size]
  for i in 0..powers.size {
    (fit, exposure) = @solve(block, i, trials.at(start + i))
    (powers[i], visibilities[i], clearances[i]) =
      (fit.power, exposure.visibility, exposure.clearance)
  }

  var marks = Marks {}
  for i in 0..powers.size {
    if is_dip(visibilities, i) { marks.dips.push(start + i) }
    if is_brink(clearances[..powers.size], i) { marks.brinks.push(start + i) }
  }

  marks
}

// The clearance may rise above 1 just between two steps, by about as much as it changes in one.
fn is_brink(clearances: [F64], index: Int) -> Bool {
  own = clearances[index]
  own <= 1.0 and grid.around(clearances, index, 1).any(other => own + (other - own).abs() > 1.0)
}

// A slope down to either end counts too, since the bottom may lie just beyond it.
fn is_dip(visibilities: [F64], index: Int) -> Bool {
  own = visibilities[index]
  grid.around(visibilities, index, 2).any(other => other > min_dip_depth * own)
    and grid.around(visibilities, index, 1).all(other => other >= own)
}

// Turns the phase so that the cosine and the sine are uncorrelated, as Lomb's time offset does, and
// fits each of them alone. On a regular schedule, one or both can be constant and explain nothing.
fn Series.solve(self, block: Sums, index: Int, frequency: F64) -> (Fit, Exposure) {
  (mean_c, mean_s) = (block.c[index] / @total_weight, block.s[index] / @total_weight)
  cc = block.cc[index] / @total_weight - mean_c * mean_c
  cs = block.cs[index] / @total_weight - mean_c * mean_s
  ss = block.ss[index] / @total_weight - mean_s * mean_s
  (rc, rs) = (block.rc[index] / @total_weight, block.rs[index] / @total_weight)

  // Over less than a cycle, a wave's bend shrinks with the square of its frequency, whatever the
  // schedule. A floor that stayed level would cut the bend off, and leave a false peak at the cut.
  floor = @noise_floor * min(frequency * @span, 1.0).powi(4)

  turn = (2.0 * cs).atan2(cc - ss) / 2.0
  var explained = 0.0, squared_amplitude = 0.0, visibility = 1.0, least = 1.0
  for (x, y) in [(turn.cos(), turn.sin()), (-turn.sin(), turn.cos())] {
    wave_variance = x * x * cc + 2.0 * x * y * cs + y * y * ss
    visibility *= max(wave_variance, floor)
    least = min(least, wave_variance)
    if wave_variance <= floor { continue }
    covariance = x * rc + y * rs
    coefficient = covariance / wave_variance
    explained += coefficient * covariance
    squared_amplitude += coefficient * coefficient
  }

  fit = Fit { power: explained / @variance, amplitude: @scale * squared_amplitude.sqrt() }
  (fit, Exposure { visibility, clearance: least / floor })
}
