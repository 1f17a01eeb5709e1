// Finds the periodogram's highest peaks, and ranks them.
import parallel
import ./grid { Grid }
import ./periodogram { Series }

pub type Count = Int where it >= 1, "must be at least 1"

// A peak's top can lie between two grid points, and be a few percent higher than both. So every
// peak that reaches this share of the last place's power could still take that place.
const contender_share = 0.9

// A peak has to top this many grid points on each side. One isn't enough, since on an exact
// schedule the power drops at the single frequency where half of a wave can't be seen.
const peak_reach = 2

// Each zoom is 8 times finer than the last. Seven reach the last digit that the report shows.
const zoom_rounds = 7
const zoom_steps = 16

// Powers are rounded to this many places, so that exact aliases tie whatever their rounding errors.
const power_places = 6

// This rules out NaN, which has no rank.
pub type Power = F64 where it >= 0.0

pub data Candidate {
  frequency: F64,
  power: Power,
  amplitude: F64,
  is_at_edge: Bool,  // The power is still rising where the searched range ends.
}

// Returns the best peaks, best first. Of two that tie, the longer period comes first.
pub fn find(series: Series, trials: Grid, count: Count) -> List<Candidate> {
  claim result.size <= count
  claim every i in 1..result.size { result[i - 1].power >= result[i].power }

  peaks = contenders(series.powers(trials), count)
  best_first(parallel.map(peaks, i => refine(series, trials, i)), count)
}

fn best_first(take peaks: List<Candidate>, count: Count) -> List<Candidate> {
  claim result.size == min(count, old peaks.size)
  claim every i in 1..result.size { result[i - 1].power >= result[i].power }

  // The second sort is stable, so the first one settles its ties.
  peaks.sort_by(peak => peak.frequency)
  peaks.sort_by(peak => -peak.power)
  peaks.truncate(count)
  peaks
}

// Returns the positions of the peaks that may be among the highest `count` once they're refined.
fn contenders(powers: [F64], count: Count) -> List<Int> {
  var peaks = List<Int>()
  for i, power in powers {
    before = powers[max(i - peak_reach, 0)..i]
    after = powers[i + 1..min(i + 1 + peak_reach, powers.size)]
    if before.all(other => other < power) and after.all(other => other <= power) { peaks.push(i) }
  }

  if peaks.size <= count { return peaks }
  peaks.sort_by(i => -powers[i])
  last_place = powers[peaks[count - 1]]
  peaks.filter(i => powers[i] >= contender_share * last_place)
}

// Zooms in on the top of the peak at this position of the grid.
fn refine(series: Series, trials: Grid, index: Int) -> Candidate {
  var zoom = trials, best = index, is_first = index == 0, is_last = index == trials.size - 1
  for _ in 0..zoom_rounds {
    zoom =
      grid.between(zoom.at(max(best - 1, 0)), zoom.at(min(best + 1, zoom.size - 1)), zoom_steps)
    best = series.powers(zoom).find_max_by(power => power) else panic("a grid has frequencies")
    is_first = is_first and best == 0
    is_last = is_last and best == zoom.size - 1
  }

  fit = series.fit(zoom.at(best))
  Candidate {
    frequency: zoom.at(best),
    power: fit.power.round_to(power_places),
    amplitude: fit.amplitude,
    is_at_edge: is_first or is_last,
  }
}
