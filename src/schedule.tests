import ./samples {
  Campaign, model_strength, model_strength_near, nightly_times, random_times, series_of, wave,
  with_noise,
}

fn strength_near(series: Series, frequency: F64) -> F64 {
  rhythm = rhythm_near(series, frequency, 0.3) else panic("it's fast enough to be a rhythm")
  rhythm.strength
}

test "a nightly schedule has a rhythm of a day, which is found from half a peak away" {
  series = series_of(wave(nightly_times(100, seed: 1), period: 2.5))
  rhythm = rhythm_near(series, each(0.9955, 1.0, 1.0045), 0.3) else panic("it's a rhythm")
  expect rhythm.frequency.is_near(1.0, 0.001)
  expect rhythm.strength.is_near(0.9, 0.03)  // Times within six hours give sinc(pi / 4).
  expect strength_near(series, each(0.5, 0.985, 1.015)) < 0.25
}

test "a schedule of six-month seasons has a rhythm of a year" {
  times = random_times(2000, 2000.0, 1).filter(time => time.floor_mod(365.25) < 182.6)
  expect strength_near(series_of(wave(times, period: 2.5)), 1.0 / 365.25).is_near(0.64, 0.05)
}

test "an unbroken run has no strong rhythm, even beside zero" {
  series = series_of(wave(List.filled_by(500, i => F64(i) / 50.0), period: 2.5))
  expect rhythm_near(series, 0.04, 0.3) is none
  expect strength_near(series, each(0.06, 0.1, 0.143, 1.0)) < 0.22
}

test "a rhythm is found whether it's in the precise measurements or in the many" {
  (nightly, scattered) = (nightly_times(30, seed: 1), random_times(300, 30.0, 2))
  precise_rhythm = wave(nightly, period: 2.5, uncertainty: 0.001) + wave(scattered, period: 2.5)
  expect strength_near(series_of(precise_rhythm), 1.0) > 0.8

  common_rhythm = wave(nightly_times(300, seed: 1), period: 2.5)
    + wave(random_times(60, 300.0, 2), period: 2.5, uncertainty: 0.001)
  expect strength_near(series_of(common_rhythm), 1.0) > 0.6
}

test "a rhythm that only just repeats within the span is measured in full" {
  measurements = with_noise(wave(Campaign.same_minutes.times(0), period: 2.5), 0)
  series = series_of(measurements)
  expect strength_near(series, 0.674 / series.span)
    .is_near(model_strength(measurements, 1.0 / series.span), 1e-9)
}

// The top is at 0.102 cycles a day, between the slowest rhythm, 0.1, and the first step, 0.1045.
test "a top just above the slowest rhythm is found, if it only just reaches the threshold" {
  measurements = wave([0.0, 0.2, 9.8, 10.0], period: 2.5)
  threshold = model_strength_near(measurements, 0.0995) else panic("it repeats")
  rhythm = rhythm_near(series_of(measurements), 0.0995, threshold) else panic("it repeats")
  expect rhythm.reaches(threshold) and rhythm.frequency.is_near(0.102, 0.0001)
}

type Cycles = Int where 0 <= it <= 3

// The frequency is within three peaks of a whole number of cycles a day, where the rhythms are.
test "a rhythm is as strong as a plain model says, and none nearby is stronger" (
  campaign: Campaign,
  seed: u16,
  cycles: Cycles,
  offset: i8,
) {
  measurements = with_noise(wave(campaign.times(seed), period: 2.5), seed)
  series = series_of(measurements)
  frequency = (F64(cycles) + (F64(offset) + 0.3) / 42.0 / series.span).abs()
  strongest = model_strength_near(measurements, frequency)
  rhythm = rhythm_near(series, frequency, 0.3) else {
    expect strongest is none
    return
  }

  expect rhythm.frequency.is_near(frequency, 0.500001 / series.span)
  expect rhythm.frequency >= 1.0 / series.span
  expect rhythm.strength.is_near(model_strength(measurements, rhythm.frequency), 1e-7)
  expect strongest is some(expected) and rhythm.strength.is_near(expected, 0.005)
}
