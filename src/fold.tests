import ./samples { corrected_of }

fn at_times(times: [F64]) -> Corrected {
  corrected_of(times.map(time => Measurement { time, brightness: 9.0, uncertainty: 0.1 }))
}

test "phase 0 is at the earliest time, wherever that's listed, unless there's an epoch" {
  expect Fold.new(at_times([5.0, 3.0, 4.0]), 2.0, none).epoch == 3.0
  expect Fold.new(at_times([5.0, 3.0, 4.0]), 2.0, 99.5).epoch == 99.5
}

test "it takes a measurement, and none may be over a billion periods from the epoch" {
  expect Fold.new(at_times([]), 2.0, each(none, some(1.0))) fails :no_measurements
  expect Fold.new(at_times([0.0, 2e9]), 2.0, none).bins(2).map(bin => bin.size) == [2, 0]
  expect Fold.new(at_times([0.0, 3e9, 1.0]), 2.0, none).bins(2) fails :too_far_from_epoch(_, _)
}

test "a phase is rounded to six decimals, but never up to 1" {
  times = [0.00000049, 0.0000005, 0.2500004, 0.9999985, 0.9999995, -1e-20, 1234.5]
  expect Fold.new(at_times(times), 1.0, 0.0)
      .to_csv()
      .lines()[1..]
      .map(line => "{line.cut_text(",0.1,").1 else ""}")
    == [
      "0,0.000000", "0,0.000001", "0,0.250000", "0,0.999999", "0,0.999999", "-1,0.999999",
      "1234,0.500000",
    ]
}

type Hundredths = Int where 1 <= it <= 400

// The model counts in whole hundredths of a day, and many of these times are on a border.
test "each bin has just the measurements whose phases it holds" (
  first: i16,
  others: List<i16>,
  period: Hundredths,
  epoch: i16,
  count: BinCount,
) {
  ticks = [first] + others
  corrected = at_times(ticks.map(tick => day_of(tick)))
  bins = Fold.new(corrected, F64(period) / 100.0, day_of(epoch)).bins(count)
  expect bins.size == count
  for i, bin in bins {
    held = ticks.filter(tick => {
      i * period <= (Int(tick) - epoch).floor_mod(period) * count < (i + 1) * period
    })

    expect bin.map(each => each.time) == held.map(tick => day_of(tick))
  }
}

fn day_of(hundredths: Int) -> F64 { F64.from_decimal(246_000_000 + hundredths, -2) }

fn mean_of_rows(rows: [(F64, F64)]) -> Mean {
  mean_of(rows.map(((brightness, uncertainty)) => Measurement {
    time: 0.0,
    brightness,
    uncertainty,
  })) else panic("there are rows")
}

test "an uncertain measurement counts for less in the mean" {
  mean = mean_of_rows([(10.0, 0.5), (15.0, 1.0)])
  expect mean == Mean { brightness: 11.0, uncertainty: 1.0 / 5.0.sqrt() }
  expect mean_of_rows([(1e-300, 1e25), (3e-300, 1e25)]).brightness.is_near(2e-300, 1e-310)
  expect mean_of([]) is none
}

test "levels that cancel out have a mean of 0, and those that nearly do keep theirs" {
  expect mean_of_rows([(0.1, 0.03), (0.2, 0.03), (-0.3, 0.03)]).brightness == 0.0
  expect mean_of_rows([(1.0, 0.03), (-0.999999999998, 0.03)]).brightness.is_near(1e-12, 1e-15)
}

test "equal levels have just that mean, whatever their weights" (
  level: light_curve.Brightness,
  first: light_curve.Uncertainty,
  others: List<light_curve.Uncertainty>,
) {
  expect mean_of_rows(([first] + others).map(each => (level, each))).brightness == level
}
