import random
import ./light_curve { Brightness, Measurement, Uncertainty }
import ./samples { Campaign, first_day, model_power, random_times, series_of, wave, with_noise }

fn search(
  measurements: [Measurement],
  shortest: F64,
  longest: F64,
  count: Count,
) -> List<Candidate> {
  series = series_of(measurements)
  find(series, grid.for_periods(shortest, longest, series.span), count)
}

type Hundredths = Int where 55 <= it <= 1900

test "a pure wave's period comes first, far more exactly than the grid's step" (
  seed: u16,
  hundredths: Hundredths,
) {
  period = F64(hundredths) / 100.0
  best = search(wave(random_times(20, 30.0, seed), period), 0.5, 20.0, 3)[0]
  expect best.frequency.is_near(1.0 / period, 1e-5) and best.power == 1.0
  expect best.amplitude.is_near(0.5, 1e-3) and not best.is_at_edge
}

test "the candidates are the highest peaks of a plain model, on a far finer grid" {
  seed = each(0..12)
  measurements = with_noise(wave(random_times(25, 10.0, seed), period: 1.7), seed)
  model = List.filled_by(3601, i => {
    frequency = 0.2 + F64(i) * 0.0005
    (frequency, model_power(measurements, frequency))
  })

  var peaks = List<(F64, F64)>()
  for i, (frequency, power) in model {
    if model[max(i - 1, 0)..min(i + 2, model.size)].all(near => near.1 <= power) {
      peaks.push((frequency, power))
    }
  }

  peaks.sort_by(peak => -peak.1)
  found = search(measurements, 0.5, 5.0, 5)
  expect found.size == 5
  for i, candidate in found {
    expect candidate.frequency.is_near(peaks[i].0, 0.0005)
    expect candidate.power.is_near(peaks[i].1, 1e-4)
  }
}

test "the true peak wins among many of almost the same height, wherever the grid falls" {
  times = random_times(10, 2.0, 1) + random_times(10, 2.0, 2).map(time => time + 100.0)
  period = 1.3 + 0.0004 * F64(each(0..8))
  expect search(wave(times, period), 1.0, 2.0, 1)[0].frequency.is_near(1.0 / period, 1e-6)
}

test "a few precise measurements outvote many uncertain ones" {
  (few, many) = (random_times(15, 40.0, 1), random_times(60, 40.0, 2))
  trusting_few = wave(few, period: 2.5, uncertainty: 0.01) + wave(many, period: 4.0)
  trusting_all = wave(few, period: 2.5) + wave(many, period: 4.0)
  expect search(trusting_few, 1.0, 10.0, 1)[0].frequency.is_near(0.4, 0.002)
  expect search(trusting_all, 1.0, 10.0, 1)[0].frequency.is_near(0.25, 0.002)
}

test "of exact aliases, the longest period comes first" {
  daily = List.filled_by(30, day => first_day + F64(day))
  found = search(wave(daily, period: 1.0 / 0.3), 0.5, 20.0, 4)
  expect found.map(each => each.frequency.round_to(4)) == [0.3, 0.7, 1.3, 1.7]
}

test "a period just outside the range shows at its edge, and one just inside doesn't" {
  measurements = wave(random_times(40, 30.0, 1), period: 5.0)
  (too_short, too_long) = (search(measurements, 1.0, 4.9, 1), search(measurements, 5.1, 20.0, 1))
  expect too_short[0].is_at_edge and too_short[0].frequency.is_near(1.0 / 4.9, 1e-12)
  expect too_long[0].is_at_edge and too_long[0].frequency.is_near(1.0 / 5.1, 1e-12)
  expect not search(measurements, 1.0, 5.001, 1)[0].is_at_edge
  expect not search(measurements, 4.999, 20.0, 1)[0].is_at_edge
}

type Doublings = Int where 1 <= it <= 30

// The harm would be to report a period that only the arithmetic made. A parabola is what a wave
// becomes as its period grows, so the longest wave nearly always fits it best.
test "a slow drift shows at the edge however far that is, and has only a plain model's peaks" (
  campaign: Campaign,
  seed: u16,
  turning_day: i8,
  doublings: Doublings,
) {
  var rng = random.new(seed)
  drift = campaign.times(seed).map(time => Measurement {
    time,
    brightness: (time - first_day - F64(turning_day)).powi(2),
    uncertainty: 0.05 + 0.45 * rng.float(),
  })

  series = series_of(drift)
  shortest = 2.0 * series.span
  trials = grid.for_periods(shortest, shortest * 2.0.powi(doublings), series.span)
  (found, model) = (find(series, trials, 5), fine_model(drift, trials))
  if model.all(point => point.1 <= model[0].1 + 1e-9) {
    expect found[0].is_at_edge and found[0].frequency == trials.first
  }

  for candidate in found {
    expect candidate.power.is_near(model_power(drift, candidate.frequency), 1e-6)
    nearby = model.filter(point => point.0.is_near(candidate.frequency, trials.step))
    expect nearby.all(point => point.1 <= candidate.power + 2e-6)
  }
}

test "a narrow range has fewer candidates than were asked for" {
  expect search(wave(random_times(40, 30.0, 1), period: 5.0), 7.0, 7.000000000000001, 5).size == 1
  expect search(wave(random_times(40, 30.0, 1), period: 5.0), 4.9, 5.1, 5).size == 1
}

test "a peak is listed once, even where an exact schedule cuts a notch in its top" {
  measurements = List.filled_by(21, day => Measurement {
    time: first_day + F64(day),
    brightness: F64(day % 2) * (1.0 + 0.05 * F64(day)),
    uncertainty: 0.1,
  })

  found = search(measurements, 1.0, 4.0, 3)
  expect found.size == 3 and found[0].frequency.is_near(0.5, 0.005)
  expect found.count(each => each.frequency.is_near(0.5, 0.02)) == 1
}

type Halves = Int where 1 <= it <= 4

// A frequency within two peaks of a whole or half number of cycles a day, which is where a nightly
// schedule nearly hides a wave. Small offsets are drawn the most.
fn awkward_frequency(campaign: Campaign, halves: Halves, offset: i8) -> F64 {
  F64(halves) / 2.0 + 2.0 * (F64(offset) / 128.0).powi(3) / F64(campaign.days)
}

// The harm would be to miss the star's own period. This needs no model, so no peak is too narrow.
test "a pure wave is fitted perfectly, however its times are bunched" (
  campaign: Campaign,
  seed: u16,
  halves: Halves,
  offset: i8,
  is_awkward: Bool,
) {
  var rng = random.new(seed)
  frequency = if is_awkward {
    awkward_frequency(campaign, halves, offset)
  } else {
    0.1 + 2.0 * rng.float()
  }

  best = search(wave(campaign.times(seed), 1.0 / frequency), 0.45, 12.0, 1)[0]
  expect best.power == 1.0
}

test "a wave of a day's period is found from three nights, where the grid steps over its peak" {
  best = search(wave(Campaign.three_nights.times(1), period: 1.0), 0.45, 12.0, 1)[0]
  expect best.power == 1.0 and best.frequency.is_near(1.0, 1e-5)
}

// Returns a frequency and its power by the plain model, for each sixteenth of the grid's step.
fn fine_model(measurements: [Measurement], trials: Grid) -> List<(F64, F64)> {
  List.filled_by(16 * (trials.size - 1) + 1, i => {
    frequency = trials.first + trials.step * F64(i) / 16.0
    (frequency, model_power(measurements, frequency))
  })
}

fn expect_peaks_of_model(campaign: Campaign, seed: Int, halves: Halves) {
  measurements = with_noise(wave(campaign.times(seed), period: 1.7), seed)
  series = series_of(measurements)
  (middle, reach) = (F64(halves) / 2.0, min(6.0 / series.span, 0.4))
  trials = grid.for_periods(1.0 / (middle + reach), 1.0 / (middle - 0.9 * reach), series.span)
  found = find(series, trials, 5)
  for i, candidate in found {
    expect candidate.power.is_near(model_power(measurements, candidate.frequency), 1e-5)
    expect found[..i].all(other => not other.frequency.is_near(candidate.frequency, trials.step))
    for side in [-0.001, 0.001] {
      beside = (candidate.frequency + side * trials.step).clamp(trials.first, trials.last())
      expect model_power(measurements, beside) <= candidate.power + 1e-5
    }
  }

  model = fine_model(measurements, trials)

  // A bump on a higher peak's flank isn't listed.
  for i in 0..model.size by 16 {
    (frequency, power) = model[i]
    flanked = found.filter(each => each.frequency.is_near(frequency, 1.99 * trials.step))
    expect flanked.all(each => each.power >= power - 1e-5)
  }

  last_place = if found.size == 5 { found[4].power } else { 0.0 }
  for i, (frequency, power) in model {
    expect power <= found[0].power + 1e-5

    // A peak has to top two steps on each side.
    if power > last_place + 1e-5
        and model[max(i - 32, 0)..min(i + 33, model.size)].all(near => near.1 <= power) {
      expect found.any(each => {
        each.frequency.is_near(frequency, 3.0 * trials.step) and each.power >= power - 1e-5
      })
    }
  }
}

test "on bunched times, each candidate is a peak of a plain model, and no higher peak is left out" (
  campaign: Campaign,
  seed: u16,
  halves: Halves,
) {
  expect_peaks_of_model(campaign, seed, halves)
}

test "a narrow peak beside a dip is found, and isn't hidden by its neighbor" {
  expect_peaks_of_model(:same_hour, seed: each(100, 401), halves: 4)
  expect_peaks_of_model(:a_few_glances, seed: 154, halves: 2)
  expect_peaks_of_model(:two_nights, seed: 403, halves: 2)
}

test "the higher top of a flat peak is found, though the grid only shows the other" {
  expect_peaks_of_model(:a_few_glances, seed: 47, halves: 1)
  expect_peaks_of_model(:a_few_glances, seed: 24, halves: 4)
  expect_peaks_of_model(:two_seasons, seed: 48212, halves: 4)
}

type Nights = Int where 5 <= it <= 14

// How far a measurement may be from the same time each night.
table Punctuality | days: F64 {
  exact           | 0.0
  a_second        | 1e-5
  minutes         | 3e-3
}

// A peak may be at any scale around a frequency that the schedule hides, so the probes close in on
// that. The ranges are wide and narrow, and some begin right on it.
fn expect_best_is_found(nights: Nights, punctuality: Punctuality, halves: Halves, seed: Int) {
  var rng = random.new(seed)
  times = List.filled_by(nights, night => first_day + F64(night) + punctuality.days * rng.float())
  hidden = F64(halves) / 2.0
  series = series_of(with_noise(wave(times, period: 1.005 / hidden), seed))
  probes = List
    .filled_by(100, i => 0.25 * 0.85.powi(i))
    .flat_map(offset => [hidden - offset, hidden + offset])
    .map(frequency => (frequency, series.fit(frequency).power))

  for below in [0.0, 0.001, 0.004, 0.125, 0.375] {
    for above in [0.001, 0.004, 0.02, 0.25] {
      trials = grid.for_periods(1.0 / (hidden + above), 1.0 / (hidden - below), series.span)
      best = find(series, trials, 1)[0]
      expect trials.first <= best.frequency <= trials.last() + 1e-12
      for (frequency, power) in probes {
        // The margin is half of the last digit that the report shows.
        if trials.first <= frequency <= trials.last() { expect power <= best.power + 5e-5 }
      }
    }
  }
}

// The harm would be to miss the period that fits best, or to list it as worse than it is.
test "on a regular schedule, no period in the range fits better than the first candidate" (
  nights: Nights,
  punctuality: Punctuality,
  halves: Halves,
  seed: u16,
) {
  expect_best_is_found(nights, punctuality, halves, seed)
}

test "a flat peak, a steep one and one between a grid's only two points are all found" {
  expect_best_is_found(nights: 7, :exact, halves: each(1, 3), seed: 13)
  expect_best_is_found(nights: 7, :minutes, halves: 2, seed: 8)
  expect_best_is_found(nights: 10, :minutes, halves: 2, seed: 35)
}

test "a top where a wave is only just seen well enough to fit is found" {
  (nights, seed) = each((5, 1319), (7, 1980), (5, 2823), (5, 2841))
  expect_best_is_found(nights, :minutes, halves: 2, seed)
}

test "a top on the brink of where a wave is too hidden to fit keeps its power" {
  measurements = [
    Measurement { time: 2460000.5000009, brightness: 9.99, uncertainty: 0.1 },
    Measurement { time: 2460001.5000003, brightness: 9.99, uncertainty: 0.1 },
    Measurement { time: 2460002.5000003, brightness: 9.9, uncertainty: 0.1 },
    Measurement { time: 2460003.5000011, brightness: 9.92, uncertainty: 0.1 },
    Measurement { time: 2460004.5000001, brightness: 9.82, uncertainty: 0.05 },
  ]

  second = search(measurements, 0.9551870368803905, series_of(measurements).span, 2)[1]
  expect second.frequency.is_near(0.5, 1e-5)
  expect second.power.is_near(model_power(measurements, second.frequency), 1e-5)
  expect second.power >= model_power(measurements, 0.49999925)
}

test "a narrow peak has the same digits in a short list as in a long one" {
  measurements = with_noise(wave(Campaign.same_minutes.times(5), period: 1.7), 5)
  expect search(measurements, 0.9, 3.0, 3) == search(measurements, 0.9, 3.0, 100).first_items(3)
}

type Length = Int where 1 <= it <= 12

test "a short list is the start of a longer one, and of the list of every peak" (
  campaign: Campaign,
  seed: u16,
  length: Length,
) {
  measurements = with_noise(wave(campaign.times(seed), period: 1.7), seed)
  every_peak = search(measurements, 0.9, 3.0, 1_000_000)
  expect search(measurements, 0.9, 3.0, length) == every_peak.first_items(length)
}

type Precise = Int where 1 <= it <= 8

// With no last place to reach, the list of every peak rules none out.
test "a short list loses no peak if a few measurements have most of the weight" (
  precise: Precise,
  is_one_night: Bool,
  length: Length,
  seed: u16,
) {
  frames = random_times(precise, if is_one_night { 0.2 } else { 30.0 }, Int(seed) + 1)
  measurements = wave(frames, period: 1.7, uncertainty: 0.002)
    + with_noise(wave(random_times(25, 30.0, seed), period: 1.7), seed)
  every_peak = search(measurements, 0.7, 9.0, 1_000_000)
  expect search(measurements, 0.7, 9.0, length) == every_peak.first_items(length)
}

test "there's a candidate that's as good as any point of the grid, however odd the data" (
  rows: List<(u8, Brightness, Uncertainty)>,
) {
  measurements =
    rows.map(row => Measurement { time: F64(row.0) / 8.0, brightness: row.1, uncertainty: row.2 })

  series = series_of(measurements) catch _ { return }
  trials = grid.for_periods(0.12, 40.0, series.span)
  best = find(series, trials, 1)[0]
  expect series.sweep(trials).powers.all(power => power <= best.power + 1e-4)
  expect best.power <= 1.0001
}
