import ./light_curve { Measurement }
import ./samples { first_day, model_power, random_times, series_of, wave, with_noise }

fn search(
  measurements: [Measurement],
  shortest: F64,
  longest: F64,
  count: Count,
) -> List<Candidate> {
  series = series_of(measurements)
  find(series, grid.for_periods(shortest, longest, series.span), count)
}

type Hundredths = Int where 55 <= it <= 1900

test "a pure wave's period comes first, far more exactly than the grid's step" (
  seed: u16,
  hundredths: Hundredths,
) {
  period = F64(hundredths) / 100.0
  best = search(wave(random_times(20, 30.0, seed), period), 0.5, 20.0, 3)[0]
  expect best.frequency.is_near(1.0 / period, 1e-5) and best.power == 1.0
  expect best.amplitude.is_near(0.5, 1e-3) and not best.is_at_edge
}

test "the candidates are the highest peaks of a plain model, on a far finer grid" {
  seed = each(0..12)
  measurements = with_noise(wave(random_times(25, 10.0, seed), period: 1.7), seed)
  model = List.filled_by(3601, i => {
    frequency = 0.2 + F64(i) * 0.0005
    (frequency, model_power(measurements, frequency))
  })

  var peaks = List<(F64, F64)>()
  for i, (frequency, power) in model {
    if model[max(i - 1, 0)..min(i + 2, model.size)].all(near => near.1 <= power) {
      peaks.push((frequency, power))
    }
  }

  peaks.sort_by(peak => -peak.1)
  found = search(measurements, 0.5, 5.0, 5)
  expect found.size == 5
  for i, candidate in found {
    expect candidate.frequency.is_near(peaks[i].0, 0.0005)
    expect candidate.power.is_near(peaks[i].1, 1e-4)
  }
}

test "the true peak wins among many of almost the same height, wherever the grid falls" {
  times = random_times(10, 2.0, 1) + random_times(10, 2.0, 2).map(time => time + 100.0)
  period = 1.3 + 0.0004 * F64(each(0..8))
  expect search(wave(times, period), 1.0, 2.0, 1)[0].frequency.is_near(1.0 / period, 1e-6)
}

test "a few precise measurements outvote many uncertain ones" {
  (few, many) = (random_times(15, 40.0, 1), random_times(60, 40.0, 2))
  trusting_few = wave(few, period: 2.5, uncertainty: 0.01) + wave(many, period: 4.0)
  trusting_all = wave(few, period: 2.5) + wave(many, period: 4.0)
  expect search(trusting_few, 1.0, 10.0, 1)[0].frequency.is_near(0.4, 0.002)
  expect search(trusting_all, 1.0, 10.0, 1)[0].frequency.is_near(0.25, 0.002)
}

test "of exact aliases, the longest period comes first" {
  daily = List.filled_by(30, day => first_day + F64(day))
  found = search(wave(daily, period: 1.0 / 0.3), 0.5, 20.0, 4)
  expect found.map(each => each.frequency.round_to(4)) == [0.3, 0.7, 1.3, 1.7]
}

test "a period just outside the range shows at its edge, and one just inside doesn't" {
  measurements = wave(random_times(40, 30.0, 1), period: 5.0)
  (too_short, too_long) = (search(measurements, 1.0, 4.9, 1), search(measurements, 5.1, 20.0, 1))
  expect too_short[0].is_at_edge and too_short[0].frequency.is_near(1.0 / 4.9, 1e-12)
  expect too_long[0].is_at_edge and too_long[0].frequency.is_near(1.0 / 5.1, 1e-12)
  expect not search(measurements, 1.0, 5.001, 1)[0].is_at_edge
  expect not search(measurements, 4.999, 20.0, 1)[0].is_at_edge
}

test "a narrow range has fewer candidates than were asked for" {
  expect search(wave(random_times(40, 30.0, 1), period: 5.0), 4.9, 5.1, 5).size == 1
}

test "a peak is listed once, even where an exact schedule cuts a notch in its top" {
  measurements = List.filled_by(21, day => Measurement {
    time: first_day + F64(day),
    brightness: F64(day % 2) * (1.0 + 0.05 * F64(day)),
    uncertainty: 0.1,
  })

  found = search(measurements, 1.0, 4.0, 3)
  expect found.size == 3 and found[0].frequency.is_near(0.5, 0.005)
  expect found.count(each => each.frequency.is_near(0.5, 0.02)) == 1
}
