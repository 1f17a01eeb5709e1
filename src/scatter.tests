import ./samples { first_day, model_scatter, random_times, wave, with_noise }

type Count = Int where 30 <= it <= 90
type Hundredths = Int where 5 <= it <= 500

test "the scatter is that of a plain least-squares fit" (
  count: Count,
  hundredths: Hundredths,
  seed: u16,
) {
  star = with_noise(wave(random_times(count, 30.0, seed), period: 2.7), seed)
  period = F64(hundredths) / 100.0
  expect at_period(star, period).is_near(model_scatter(star, period), 1e-8)
}

test "waves of one to six cycles in the period are fitted, and one of seven isn't" {
  times = random_times(200, 30.0, 1)
  expect at_period(wave(times, period: 2.7 / F64(each(1..7))), 2.7) == 0.0
  expect at_period(wave(times, period: 2.7 / 7.0), 2.7) > 0.3
}

// All at one phase, so that the curve is just their weighted mean.
fn daily(rows: [(F64, F64)]) -> List<Measurement> {
  List.filled_by(rows.size, day => Measurement {
    time: first_day + F64(day),
    brightness: rows[day].0,
    uncertainty: rows[day].1,
  })
}

test "an uncertain measurement counts for less, in the fit and in what's left" {
  // The weights are 4 and 1, so the mean is 11, and the scatter is the root of (4 + 16) / 5.
  expect at_period(daily([(10.0, 0.5), (15.0, 1.0)]), 1.0).is_near(2.0, 1e-12)
}

test "a scatter counts as 0 up to a millionth of the range of brightness" {
  // The last measurement only sets the range, which is about 1,000.
  expect at_period(daily([(0.00099, 1.0), (-0.00099, 1.0), (1000.0, 1e20)]), 1.0) == 0.0
  expect at_period(daily([(0.00101, 1.0), (-0.00101, 1.0), (1000.0, 1e20)]), 1.0)
    .is_near(0.00101, 1e-12)
  expect at_period(daily([(7.0, 0.1), (7.0, 0.2)]), 0.3) == 0.0
}

type Phases = Int where 1 <= it <= 13
type Exponent = Int where 0 <= it <= 20

// The curve can go through any thirteen phases, so it leaves just the spread at each. The harm
// would be to fit the rounding errors of the times, or to let precise measurements hide the rest.
test "a regular schedule leaves just the spread at each of its phases" (
  phases: Phases,
  hundredths: Hundredths,
  precision: Exponent,
  precise: u8,
  seed: u16,
) {
  times = List.filled_by(60, i => first_day + F64(i * hundredths) / 100.0)
  var star = with_noise(wave(times, period: 2.7), seed)
  for edit each in star[..Int(precise) % 30] { each.uncertainty /= 10.0.powi(precision) }

  var squares = 0.0
  for phase in 0..phases {
    alike = List.filled_by((60 - phase).ceil_div(phases), cycle => star[phase + cycle * phases])
    mean = math.sum_of(alike, each => each.brightness / each.uncertainty.powi(2))
      / math.sum_of(alike, each => each.uncertainty.powi(-2))
    squares += math.sum_of(alike, each => ((each.brightness - mean) / each.uncertainty).powi(2))
  }

  spread = (squares / math.sum_of(star, each => each.uncertainty.powi(-2))).sqrt()
  expected = if spread <= 1e-6 * light_curve.brightness_range(star) { 0.0 } else { spread }
  expect at_period(star, F64(phases * hundredths) / 100.0).is_near(expected, 1e-5 * expected)
}

test "the scatter follows the brightness and the times to the ends of their ranges" {
  star = with_noise(wave(random_times(40, 30.0, 1), period: 2.7), 1)
  (scale, precision, stretch) = (each(1e-300, 1e23), each(1e-23, 1e25), each(1e-300, 1e307))
  scaled = star.map(each => Measurement {
    time: (each.time - first_day - 15.0) * stretch,
    brightness: each.brightness * scale,
    uncertainty: each.uncertainty * precision,
  })

  expect (at_period(scaled, 2.7 * stretch) / scale).is_near(model_scatter(star, 2.7), 1e-9)
}
