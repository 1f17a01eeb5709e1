import ./grid
import ./samples {
  Campaign, model_strength_near, nightly_times, random_times, series_of, wave, with_noise,
}

fn pairs(
  times: [F64],
  frequencies: [F64],
  threshold: Threshold = 0.3,
) -> List<(Int, Int, Relation)> {
  find(series_of(wave(times, period: 2.5)), candidates_at(frequencies), threshold)
    .map(alias => (Int(alias.first), Int(alias.second), alias.echo.relation))
}

fn candidates_at(frequencies: [F64]) -> List<Candidate> {
  frequencies.map(frequency => Candidate {
    frequency,
    power: 0.5,
    amplitude: 1.0,
    is_at_edge: false,
  })
}

test "candidates that are whole cycles a day apart are aliases on a nightly schedule" {
  nightly = nightly_times(200, seed: 1)
  expect pairs(nightly, [1.3, 0.55, 0.3, 2.3])
    == [(0, 2, :difference), (0, 3, :difference), (2, 3, :difference)]
  expect pairs(nightly, [0.3, 0.7]) == [(0, 1, :sum)]
}

test "the same candidates aren't aliases on a schedule with no rhythm" {
  expect pairs(random_times(200, 200.0, 1), [1.3, 0.55, 0.3, 2.3, 0.7]).is_empty()
}

test "the rhythm comes from the times, and needn't be a day" {
  weekly = List.filled_by(60, week => 7.0 * F64(week))
  expect pairs(weekly, [0.05, 0.1, 0.05 + 1.0 / 7.0]) == [(0, 2, :difference)]
}

test "a higher threshold leaves out the weaker rhythms" {
  expect pairs(nightly_times(200, seed: 1), [0.3, 1.3, 2.3], threshold: 0.8)
    == [(0, 1, :difference), (1, 2, :difference)]
}

test "exact aliases are flagged even at the highest threshold" {
  daily = List.filled_by(40, day => F64(day))
  expect pairs(daily, [0.3, 1.300001], threshold: 1.0) == [(0, 1, :difference)]
}

test "fewer than two candidates have no aliases" {
  expect pairs(nightly_times(10, seed: 1), []).is_empty()
  expect pairs(nightly_times(10, seed: 1), [1.0]).is_empty()
}

type Cycles = Int where 1 <= it <= 3

// The threshold is the rhythm's own strength, so this leaves the code no room to measure it low.
test "a pair is flagged if a plain model's rhythm only just reaches the threshold" (
  campaign: Campaign,
  seed: u16,
  cycles: Cycles,
  offset: i8,
) {
  times = campaign.times(seed)
  apart = F64(cycles) + F64(offset) / 256.0 / F64(campaign.days)
  strength = model_strength_near(wave(times, period: 2.5), apart) else panic("it repeats")
  expect pairs(times, [0.3, 0.3 + apart], threshold: min(strength, 1.0)) == [(0, 1, :difference)]
}

// The threshold is tried on both sides, so no margin can pass for measuring well. With no campaign,
// the times are scattered. The pair is up to four peaks from a whole number of cycles a day apart.
test "a pair is flagged at its strongest rhythm's strength, and not at a millionth more" (
  campaign: Campaign?,
  seed: u16,
  cycles: Cycles,
  offset: i8,
  is_near_zero: Bool,
) {
  times = campaign?.times(seed) else random_times(14, 25.0, seed)
  star = with_noise(wave(times, period: 2.5), seed)
  series = series_of(star)
  whole = if is_near_zero { 0.0 } else { F64(cycles) }
  (low, high) = (0.3, 0.3 + (whole + (F64(offset) + 0.3) / 32.0 / series.span).abs())
  strongest = max(
    model_strength_near(star, high - low) else 0.0,
    model_strength_near(star, high + low) else 0.0,
  )

  found = candidates_at([low, high])
  if Threshold.of(strongest) is some(reached) { expect find(series, found, reached).size == 1 }
  if Threshold.of(strongest + 1.001e-6) is some(above) {
    expect find(series, found, above).is_empty()
  }
}

type Thousandths = Int where 150 <= it <= 350

// The harm would be to trust an echo. This knows the star's real period, and not the rule.
test "every loud false peak of a noisy star is flagged along with the true one" (
  seed: u16,
  thousandths: Thousandths,
) {
  frequency = F64(thousandths) / 1000.0
  series = series_of(with_noise(wave(nightly_times(60, seed), 1.0 / frequency), seed))
  found = candidates.find(series, grid.for_periods(0.6, 10.0, series.span), 3)
  real = found.find_where(each => each.frequency.is_near(frequency, 0.005))
    else panic("the star's own period is among the candidates")
  flagged = partners(find(series, found, 0.3), real)
  for i, other in found {
    if i != real and other.power > 0.6 * found[real].power { expect flagged.has(i) }
  }
}
