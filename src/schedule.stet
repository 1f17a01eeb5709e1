// Measures the rhythms in the observation times, by their spectral window.
import math { tau }
import ./periodogram { Series }

// The frequency is in cycles a day. The strength is 1 if every measurement was taken at the same
// point of the cycle, and near 0 if they're spread evenly around it.
pub data Rhythm { frequency: F64, strength: F64 }

// Noise and neighboring peaks shift a candidate a little, so a rhythm is looked for up to half a
// peak's width to each side, in steps that are fine enough to lose under 0.005 of its strength.
const steps_per_side = 10

// Returns the strongest rhythm near the frequency, or none if that's too slow for any. Anything
// slower than one cycle over the whole span never repeats, so it isn't a rhythm.
pub fn rhythm_near(series: Series, frequency: F64) -> Rhythm? {
  slowest = 1.0 / series.span
  if not (shifted(series, frequency, steps_per_side) >= slowest) { return none }
  nearby = List.filled_by(2 * steps_per_side + 1, i => {
    trial = max(shifted(series, frequency, i - steps_per_side), slowest)
    Rhythm { frequency: trial, strength: strength(series, trial) }
  })

  nearby.max_by(rhythm => rhythm.strength)
}

fn shifted(series: Series, frequency: F64, steps: Int) -> F64 {
  frequency + 1.0 / series.span * F64(steps) / F64(2 * steps_per_side)
}

// A rhythm counts if it's in the times as they are, and also if it's only among the precise
// measurements, since those are the ones that shape the periodogram.
fn strength(series: Series, frequency: F64) -> F64 {
  var x = 0.0, y = 0.0, weighted_x = 0.0, weighted_y = 0.0
  for point in series.points {
    phase = tau * (frequency * point.time)
    (cosine, sine) = (phase.cos(), phase.sin())
    x += cosine
    y += sine
    weighted_x += point.weight * cosine
    weighted_y += point.weight * sine
  }

  max(x.hypot(y) / F64(series.points.size), weighted_x.hypot(weighted_y) / series.total_weight)
}
