import ./light_curve { Measurement }
import ./samples { binary, corrected_of, first_day, random_times, wave, with_noise }

fn verdict_on(star: [Measurement], period: Period) -> Verdict {
  try_each(corrected_of(star), [period])[0]
}

test "the doubled period's scatter has to be under 0.8 times the period's own" {
  expect judge(Scatters { doubled: 0.799999, own: 1.0 }) is :better(_)
  expect judge(Scatters { doubled: 0.8, own: 1.0 }) is :not_better(_)
  expect judge(Scatters { doubled: 0.0, own: 0.0 }) is :not_better(_)
}

test "it takes 30 different times, however many measurements share them" {
  times = random_times(30, 30.0, 1)
  expect verdict_on(binary(times, period: 1.3), 0.65) is :better(_)
  expect verdict_on(binary(times[1..] + times[1..], period: 1.3), 0.65) is :not_tried
}

test "it takes a span of four periods, and not of four doubled ones" {
  times = random_times(40, 2.4, 1).map(time => time + 0.2) + [2460002.7, 2460000.1]
  star = binary(times, period: 1.3)
  verdicts = try_each(corrected_of(star), [0.65, 0.65000001])
  expect verdicts is [:better(_), :not_tried]
}

type Hundredths = Int where 20 <= it <= 700

// The harm would be to send the user after a wrong period, or to leave them with half of one.
test "half of a binary's period is caught, and a whole one or a wave's isn't doubled" (
  hundredths: Hundredths,
  seed: u16,
) {
  (times, period) = (random_times(200, 30.0, seed), F64(hundredths) / 100.0)
  expect verdict_on(binary(times, period), period / 2.0) is :better(_)
  expect verdict_on(binary(times, period), period) is :not_better(_)
  expect verdict_on(with_noise(wave(times, period), seed), period) is :not_better(_)
  expect verdict_on(wave(times, period), period) == :not_better(Scatters { doubled: 0.0, own: 0.0 })
}

test "a star that's seen once in each period, and alternates, fits twice the period" {
  star = List.filled_by(30, day => Measurement {
    time: first_day + F64(day),
    brightness: F64(day % 2),
    uncertainty: 0.1,
  })

  expect verdict_on(star, 1.0) is :better(Scatters { doubled, own })
    and doubled == 0.0
    and own.is_near(0.5, 1e-12)
}
