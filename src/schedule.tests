import ./samples { nightly_times, random_times, series_of, wave }

fn strength_near(series: Series, frequency: F64) -> F64 {
  rhythm = rhythm_near(series, frequency) else panic("it's fast enough to be a rhythm")
  rhythm.strength
}

test "a nightly schedule has a rhythm of a day, which is found from half a peak away" {
  series = series_of(wave(nightly_times(100, seed: 1), period: 2.5))
  rhythm = rhythm_near(series, each(0.9955, 1.0, 1.0045)) else panic("it's a rhythm")
  expect rhythm.frequency.is_near(1.0, 0.001)
  expect rhythm.strength.is_near(0.9, 0.03)  // Times within six hours give sinc(pi / 4).
  expect strength_near(series, each(0.5, 0.985, 1.015)) < 0.25
}

test "a schedule of six-month seasons has a rhythm of a year" {
  times = random_times(2000, 2000.0, 1).filter(time => time.floor_mod(365.25) < 182.6)
  expect strength_near(series_of(wave(times, period: 2.5)), 1.0 / 365.25).is_near(0.64, 0.05)
}

test "an unbroken run has no strong rhythm, even beside zero" {
  series = series_of(wave(List.filled_by(500, i => F64(i) / 50.0), period: 2.5))
  expect rhythm_near(series, 0.04) is none
  expect strength_near(series, each(0.06, 0.1, 0.143, 1.0)) < 0.22
}

test "a rhythm is found whether it's in the precise measurements or in the many" {
  (nightly, scattered) = (nightly_times(30, seed: 1), random_times(300, 30.0, 2))
  precise_rhythm = wave(nightly, period: 2.5, uncertainty: 0.001) + wave(scattered, period: 2.5)
  expect strength_near(series_of(precise_rhythm), 1.0) > 0.8

  common_rhythm = wave(nightly_times(300, seed: 1), period: 2.5)
    + wave(random_times(60, 300.0, 2), period: 2.5, uncertainty: 0.001)
  expect strength_near(series_of(common_rhythm), 1.0) > 0.6
}
