import random
import ./light_curve { Uncertainty }
import ./samples { first_day, model_power, random_times, series_of, wave, with_noise }

test "a pure wave has a power of 1 at its own frequency, and its own amplitude" {
  series = series_of(wave(random_times(60, 100.0, 1), period: 2.5))
  expect series.fit(0.4).power.is_near(1.0, 1e-9)
  expect series.fit(0.4).amplitude.is_near(0.5, 1e-9)
  expect series.fit(0.5).power < 0.2
}

test "the power is that of a plain least-squares fit" (seed: u16, extra: u8, thousandths: u16) {
  measurements = with_noise(wave(random_times(6 + Int(extra), 300.0, seed), period: 2.5), seed)
  frequency = 0.003 + F64(thousandths) / 1000.0
  expect series_of(measurements)
    .fit(frequency).power
    .is_near(model_power(measurements, frequency), 1e-7)
}

test "a grid of several blocks gets the plain fit's power at every frequency" {
  seed = each(0..3)
  measurements = with_noise(wave(random_times(12, 3000.0, seed), period: 2.5), seed)
  trials = Grid { first: 0.003, step: 0.0171, size: 2 * sums.block_size + each(0, 1, 77) }
  powers = series_of(measurements).sweep(trials).powers
  expect powers.size == trials.size
  for i, power in powers {
    expect power.is_near(model_power(measurements, trials.at(i)), 1e-7)
  }
}

test "the order of the measurements changes nothing" (seed: u16, thousandths: u16) {
  measurements = with_noise(wave(random_times(12, 300.0, seed), period: 2.5), seed)
  var shuffled = copy measurements, rng = random.new(seed)
  rng.shuffle(edit shuffled)
  (first, second) = (series_of(measurements), series_of(shuffled))
  frequency = 0.003 + F64(thousandths) / 1000.0
  expect first.span == second.span
  expect first.fit(frequency).power.is_near(second.fit(frequency).power, 1e-9)
}

test "halving an uncertainty counts as much as measuring four times" {
  others = wave(random_times(20, 30.0, 1), period: 2.5)
  once = Measurement { time: first_day + 3.0, brightness: 11.0, uncertainty: 0.1 }
  precise = series_of(others + [Measurement { ..once, uncertainty: 0.05 }])
  repeated = series_of(others + List.filled(4, once))
  expect precise.fit(0.4).power.is_near(repeated.fit(0.4).power, 1e-12)
}

test "the more uncertain a wild measurement is, the less it spoils the fit" {
  good = wave(random_times(20, 30.0, 1), period: 2.5)
  powers = [0.1, 1.0, 10.0, 1000.0].map(uncertainty => {
    wild = Measurement { time: first_day + 3.0, brightness: 15.0, uncertainty }
    series_of(good + [wild]).fit(0.4).power
  })

  expect powers[0] < 0.5 and powers[0] < powers[1] < powers[2] < powers[3] and powers[3] > 0.99999
}

test "one measurement that's far more precise doesn't round the others away" {
  measurements = wave(random_times(20, 30.0, 1), period: 2.5)
    + wave([first_day + 3.0], period: 2.5, uncertainty: each(1e-6, 1e-25))
  expect series_of(measurements).fit(0.4).power.is_near(1.0, 1e-9)
  expect series_of(measurements).fit(0.5).power < 0.9
}

test "on an exact schedule, only the part of a wave that can be seen is fitted" {
  series = series_of(wave(List.filled_by(30, day => first_day + F64(day)), period: 2.0))
  expect series.fit(each(1.0, 2.0, 20.0)) == Fit { power: 0.0, amplitude: 0.0 }
  expect series.sweep(Grid { first: 1.0, step: 1.0, size: 300 }).powers.all(power => power == 0.0)
  expect series.fit(0.5).power.is_near(1.0, 1e-9)
  expect series.fit(0.5).amplitude.is_near(0.5 * 1.0.sin(), 1e-9)
}

test "measurements that can't show a period are refused" {
  expect series_of([]) fails :too_few_times
  expect series_of(wave([1.0, 2.0, 3.0, 1.0, 2.0], period: 2.5)) fails :too_few_times
  steady =
    [1.0, 2.0, 3.0, 4.0].map(time => Measurement { time, brightness: 0.1, uncertainty: time })
  expect series_of(steady) fails :constant_brightness
}

test "the power stays from 0 to 1, however odd the data" (
  rows: List<(u8, Brightness, Uncertainty)>,
  sixteenths: u8,
) {
  series = series_of(rows.map(row => Measurement {
    time: F64(row.0),
    brightness: row.1,
    uncertainty: row.2,
  })) catch _ {
    return
  }

  fit = series.fit(F64(sixteenths) / 16.0)
  expect 0.0 <= fit.power <= 1.0001 and fit.amplitude.is_finite()
}
