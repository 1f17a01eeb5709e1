// Measures the rhythms in the observation times, by their spectral window.
import math { pi, tau }
import ./periodogram { Series }
import ./sums { Point }

// The frequency is in cycles a day. The strength is 1 if every measurement was taken at the same
// point of the cycle, and near 0 if they're spread evenly around it.
pub data Rhythm { frequency: F64, strength: F64 }

// Noise and neighboring peaks shift a candidate a little, so a rhythm is looked for up to half a
// peak's width to each side, in steps that lose under 0.004 of its strength.
const steps_per_side = 10

// A strength may be this far below a threshold and still reach it. Rounding errors are far smaller.
const strength_tolerance = 5e-7

pub fn Rhythm.reaches(self, threshold: F64) -> Bool { @strength >= threshold - strength_tolerance }

// Returns the strongest rhythm near the frequency, or none if that's too slow for any. Anything
// slower than one cycle over the whole span never repeats, so it isn't a rhythm. It only looks
// between its steps as far as it takes to tell whether one reaches the threshold.
pub fn rhythm_near(series: Series, frequency: F64, threshold: F64) -> Rhythm? {
  // A rhythm at the frequency itself is never missed, or reported as weaker than it is.
  claim if is_fast_enough(series, frequency) {
    result is some(rhythm) and is_at_least(rhythm.strength, window(series, frequency))
  }

  // A rhythm is never made up. It repeats within the span, and has the strength that's reported.
  claim if result is some(rhythm) { is_real(series, rhythm) }

  samples = trials_near(series, frequency).map(trial => rhythm_at(series, trial))
  best = try samples.max_by(rhythm => rhythm.strength)
  if best.reaches(threshold) { return best }
  for i in 1..samples.size {
    if reaching_between(series, samples[i - 1], samples[i], threshold) is some(top) { return top }
  }

  best
}

// Halves the gap between two rhythms that fall short, for as long as it could hide one that
// doesn't.
fn reaching_between(series: Series, low: Rhythm, high: Rhythm, threshold: F64) -> Rhythm? {
  claim if result is some(rhythm) and low.frequency >= 1.0 / series.span { is_real(series, rhythm) }
  claim if result is some(rhythm) { rhythm.reaches(threshold) }

  // Every time is within half the span of the run's middle, so no top of the window bends faster
  // than cos(pi * span * frequency) does. That limits how far it can rise above the gap's two ends.
  gap = high.frequency - low.frequency
  highest = max(low.strength, high.strength) + (pi * (gap * series.span)).powi(2) / 8.0

  // This allows for less rounding than `reaches`, so a small enough gap always ends the search.
  may_reach = highest >= threshold - strength_tolerance / 2.0
  halfway = low.frequency + gap / 2.0
  if not (may_reach and low.frequency < halfway < high.frequency) { return none }
  middle = rhythm_at(series, halfway)
  if middle.reaches(threshold) { return middle }
  reaching_between(series, low, middle, threshold)
    else reaching_between(series, middle, high, threshold)
}

fn rhythm_at(series: Series, frequency: F64) -> Rhythm {
  Rhythm { frequency, strength: strength(series, frequency) }
}

// Returns them in rising order.
fn trials_near(series: Series, frequency: F64) -> List<F64> {
  claim every trial in result { trial >= 1.0 / series.span }
  claim if is_fast_enough(series, frequency) {
    any trial in result { identical(trial, frequency) }
  }

  slowest = 1.0 / series.span
  steps =
    List.filled_by(2 * steps_per_side + 1, i => shifted(series, frequency, i - steps_per_side))
  prove if is_fast_enough(series, frequency) { identical(steps[steps_per_side], frequency) }
  var trials = steps.filter(trial => trial >= slowest)
  if 0 < trials.size < steps.size { trials.insert(0, slowest) }
  trials
}

fn shifted(series: Series, frequency: F64, steps: Int) -> F64 {
  frequency + 1.0 / series.span * F64(steps) / F64(2 * steps_per_side)
}

// A rhythm counts if it's in the times as they are, and also if it's only among the precise
// measurements, since those are the ones that shape the periodogram.
fn strength(series: Series, frequency: F64) -> F64 {
  claim identical(result, window(series, frequency))

  var x = 0.0, y = 0.0, weighted_x = 0.0, weighted_y = 0.0
  for at, point in series.points {
    invariant identical((x, y), phase_sum(series.points[..at], frequency))
    invariant identical(
      (weighted_x, weighted_y),
      weighted_phase_sum(series.points[..at], frequency),
    )

    phase = tau * (frequency * point.time)
    (cosine, sine) = (phase.cos(), phase.sin())
    x += cosine
    y += sine
    weighted_x += point.weight * cosine
    weighted_y += point.weight * sine
  }

  max(x.hypot(y) / F64(series.points.size), weighted_x.hypot(weighted_y) / series.total_weight)
}

// The spectral window: put each time on a circle by its phase, and see how far their mean is from
// the center, with or without their weights.
pub spec fn window(series: Series, frequency: F64) -> F64 {
  (plain, weighted) =
    (phase_sum(series.points, frequency), weighted_phase_sum(series.points, frequency))
  max(
    plain.0.hypot(plain.1) / F64(series.points.size),
    weighted.0.hypot(weighted.1) / series.total_weight,
  )
}

spec fn phase_sum(points: [Point], frequency: F64) -> (F64, F64) {
  last = points.last() else return (0.0, 0.0)
  (x, y) = phase_sum(points[..points.size - 1], frequency)
  phase = tau * (frequency * last.time)
  (x + phase.cos(), y + phase.sin())
}

spec fn weighted_phase_sum(points: [Point], frequency: F64) -> (F64, F64) {
  last = points.last() else return (0.0, 0.0)
  (x, y) = weighted_phase_sum(points[..points.size - 1], frequency)
  phase = tau * (frequency * last.time)
  (x + last.weight * phase.cos(), y + last.weight * phase.sin())
}

// It repeats within the span, and its strength is the window's.
pub spec fn is_real(series: Series, rhythm: Rhythm) -> Bool {
  rhythm.frequency >= 1.0 / series.span
    and identical(rhythm.strength, window(series, rhythm.frequency))
}

// This asks nothing if `floor` isn't a number.
spec fn is_at_least(value: F64, floor: F64) -> Bool { floor.is_nan() or value >= floor }

// The wave repeats within the span. The other limits only rule out infinities.
pub spec fn is_fast_enough(series: Series, frequency: F64) -> Bool {
  1e-50 <= 1.0 / series.span <= frequency <= 1e50
}
