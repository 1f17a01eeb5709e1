// Made-up observations, and a plain model of the periodogram, for the tests of several modules.
import math { tau }
import random
import ./correction { Corrected }
import ./light_curve { LightCurve, Measurement }
import ./periodogram { Series }

pub const first_day = 2_460_000.0

pub fn series_of(measurements: [Measurement]) -> Series { Series.new(corrected_of(measurements)) }

pub fn corrected_of(measurements: [Measurement]) -> Corrected {
  var corrected = Corrected.new()
  corrected.add(LightCurve { frame: :barycenter, measurements: copy measurements }, none) catch _ {
    panic("a corrected file is never refused")
  }

  corrected
}

// Times that have no rhythm, and aren't in order.
pub fn random_times(count: Size, days: F64, seed: Int) -> List<F64> {
  var rng = random.new(seed)
  List.filled_by(count, _ => first_day + days * rng.float())
}

// One time in each night, within the same six hours.
pub fn nightly_times(nights: Size, seed: Int) -> List<F64> {
  var rng = random.new(seed)
  List.filled_by(nights, night => first_day + F64(night) + 0.25 * rng.float())
}

// How an observer's times are bunched: into `nights` of the `days` that were clear, and within
// `hours` of the same time on each of them.
pub table Campaign | nights: Size | days: Size | hours: F64 {
  two_nights       | 2            | 30         | 4.0
  three_nights     | 3            | 40         | 2.5
  a_few_glances    | 5            | 30         | 0.5
  most_nights      | 20           | 25         | 6.0
  same_hour        | 20           | 30         | 1.0
  same_minutes     | 20           | 40         | 0.15
  two_seasons      | 12           | 60         | 3.0
}

// Returns 20 times, which aren't in order.
pub fn Campaign.times(self, seed: Int) -> List<F64> {
  var rng = random.stream(seed, 2)
  days = List.filled_by(@days, day => day)
  clear = days.filter(day => self is not :two_seasons or day < 10 or day >= 50)
  nights = rng.sample(clear, @nights)
  List.filled_by(20, i => first_day + F64(nights[i % nights.size]) + @hours / 24.0 * rng.float())
}

// A wave of amplitude 0.5, with no noise.
pub fn wave(times: [F64], period: F64, uncertainty: F64 = 0.1) -> List<Measurement> {
  times.map(time => Measurement {
    time,
    brightness: 9.0 + 0.5 * (tau * (time - first_day) / period + 1.0).sin(),
    uncertainty,
  })
}

// Two eclipses in each period, which are 0.6 and 0.4 deep, with no noise.
pub fn binary(times: [F64], period: F64) -> List<Measurement> {
  times.map(time => {
    along = (tau * (time - first_day) / period).cos()
    depth = if along > 0.0 { 0.6 } else { 0.4 }
    Measurement { time, brightness: 9.0 + depth * along.powi(4), uncertainty: 0.01 }
  })
}

// Gives each measurement an uncertainty from 0.05 to 0.5, and an error to match.
pub fn with_noise(measurements: [Measurement], seed: Int) -> List<Measurement> {
  var rng = random.stream(seed, 1)
  measurements.map(each => {
    uncertainty = 0.05 + 0.45 * rng.float()
    Measurement { ..each, brightness: each.brightness + uncertainty * rng.normal(), uncertainty }
  })
}

pub fn span_of(star: [Measurement]) -> F64 {
  times = star.map(each => each.time).sorted_by(time => time)
  times[times.size - 1] - times[0]
}

// The share of a constant's chi-squared that goes away when a sine wave is fitted too. Each term is
// projected out of the data in turn (Gram-Schmidt), which shares no formula with the real code.
pub fn model_power(measurements: [Measurement], frequency: F64) -> F64 {
  angle_of = measurements.map(each => tau * frequency * (each.time - first_day))
  ones = measurements.map(each => 1.0 / each.uncertainty)
  cosines = without(List.filled_by(ones.size, i => ones[i] * angle_of[i].cos()), ones)
  sines = without(List.filled_by(ones.size, i => ones[i] * angle_of[i].sin()), ones)
  before = without(measurements.map(each => each.brightness / each.uncertainty), ones)
  after = without(without(before, cosines), without(sines, cosines))
  1.0 - math.dot(after, after) / math.dot(before, before)
}

fn without(values: [F64], term: [F64]) -> List<F64> {
  share = math.dot(values, term) / math.dot(term, term)
  List.filled_by(values.size, i => values[i] - share * term[i])
}

// What's left after a constant and six waves are projected out, as a weighted root mean square. The
// phases have to show all six.
pub fn model_scatter(measurements: [Measurement], period: F64) -> F64 {
  angle_of = measurements.map(each => tau * (each.time - first_day) / period)
  ones = measurements.map(each => 1.0 / each.uncertainty)
  var terms: List<List<F64>> = [ones]
  for cycles in 1..=6 {
    for shift in [0.0, tau / 4.0] {
      var term = List.filled_by(ones.size, i => ones[i] * (F64(cycles) * angle_of[i] + shift).sin())
      for earlier in terms { term = without(term, earlier) }
      terms.push(term)
    }
  }

  var rest = measurements.map(each => each.brightness / each.uncertainty)
  for term in terms { rest = without(rest, term) }
  (math.dot(rest, rest) / math.dot(ones, ones)).sqrt()
}

// A rhythm's strength, with or without the weights.
pub fn model_strength(measurements: [Measurement], frequency: F64) -> F64 {
  max(agreement(measurements, frequency), agreement(unweighted(measurements), frequency))
}

fn unweighted(measurements: [Measurement]) -> List<Measurement> {
  measurements.map(each => Measurement { ..each, uncertainty: 1.0 })
}

// How well each two times agree in phase. The real code adds up the phases themselves.
fn agreement(measurements: [Measurement], frequency: F64) -> F64 {
  var total = 0.0, total_weight = 0.0
  for a in measurements {
    for b in measurements {
      weight = (a.uncertainty * b.uncertainty).powi(-2)
      total += weight * (tau * frequency * (a.time - b.time)).cos()
      total_weight += weight
    }
  }

  (total / total_weight).sqrt()
}

// The strongest rhythm within half a peak of the frequency that repeats within the span, or none if
// there's no such rhythm. It's good to 1e-8.
pub fn model_strength_near(measurements: [Measurement], frequency: F64) -> F64? {
  times = measurements.map(each => each.time)
  span = (try times.max()) - (try times.min())
  (low, high) = (max(frequency - 0.5 / span, 1.0 / span), frequency + 0.5 / span)
  if high < low { return none }
  max(best_agreement(measurements, low, high), best_agreement(unweighted(measurements), low, high))
}

// Climbs from each sample that tops its neighbors, in ever shorter steps.
fn best_agreement(measurements: [Measurement], low: F64, high: F64) -> F64 {
  step = (high - low) / 31.0
  samples = List.filled_by(32, i => agreement(measurements, low + step * F64(i)))
  var best = 0.0
  for i, sample in samples {
    if samples[max(i - 1, 0)..min(i + 2, 32)].any(other => other > sample) { continue }
    var top = (sample, low + step * F64(i))
    for halvings in 1..=9 {
      reach = step / 2.0.powi(halvings)
      for trial in [max(top.1 - reach, low), min(top.1 + reach, high)] {
        strength = agreement(measurements, trial)
        if strength > top.0 { top = (strength, trial) }
      }
    }

    best = max(best, top.0)
  }

  best
}
