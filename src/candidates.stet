// Finds the periodogram's highest peaks, and ranks them.
import parallel
import ./grid { Grid, peak_reach }
import ./periodogram { Series }
import ./zoom { Top }

pub type Count = Int where it >= 1, "must be at least 1"

// A top is within two steps of its peak on the grid. So two peaks that are over this many steps
// apart can't be merged, with each other or with the same third one.
const sure_reach = 8

// Powers are rounded to this many places, so that exact aliases tie whatever their rounding errors.
const power_places = 6
const power_unit = 1e-6

// A star may be slower than the span if a wave of twice the span has this share of the best power.
const slow_share = 0.9

// This rules out NaN, which has no rank.
pub type Power = F64 where it >= 0.0

pub data Candidate {
  frequency: F64,
  power: Power,
  amplitude: F64,
  is_at_edge: Bool,  // The power is still rising where the searched range ends.
}

// Returns the best peaks, best first. Of two that tie, the longer period comes first.
pub fn find(series: Series, trials: Grid, count: Count) -> List<Candidate> {
  claim result.size <= count
  claim every i in 1..result.size { result[i - 1].power >= result[i].power }

  // No peak is listed twice.
  claim are_apart(result, peak_reach * trials.step)

  peaks = parallel.map(contenders(series, trials, count), top => describe(series, top))
  best_first(peaks, peak_reach * trials.step, count)
}

// Whether the best candidate may only be an alias of a period that's longer than the span. Its own
// `power` is rounded, so it's fitted again.
pub fn may_be_slower(series: Series, best: Candidate) -> Bool {
  series.fit(0.5 / series.span).power >= slow_share * series.fit(best.frequency).power
}

// Passes over a peak that's within `margin` cycles a day of a better one that's listed.
fn best_first(take peaks: List<Candidate>, margin: F64, count: Count) -> List<Candidate> {
  claim result.size <= count
  claim every i in 1..result.size { result[i - 1].power >= result[i].power }

  // No peak is made up, or passed over for a lower one.
  claim every candidate in result {
    any peak in old peaks { identical(candidate, peak) }
  }

  claim every peak in old peaks { is_accounted_for(peak, result, margin, count) }
  claim are_apart(result, margin)

  // The second sort is stable, so the first one settles its ties.
  peaks.sort_by(peak => peak.frequency)
  peaks.sort_by(peak => -peak.power)
  var listed = List<Candidate>()
  for at, peak in peaks {
    invariant listed.size <= count and are_apart(listed, margin)
    invariant every each in listed {
      every later in peaks[at..] { each.power >= later.power }
    }

    invariant every done in peaks[..at] { is_accounted_for(done, listed, margin, count) }

    if listed.size < count and not listed.any(other => is_same_peak(other, peak, margin)) {
      listed.push(peak)
    }
  }

  listed
}

fn is_same_peak(a: Candidate, b: Candidate, margin: F64) -> Bool {
  (a.frequency - b.frequency).abs() <= margin
}

// Returns the tops of the peaks that may be among the highest `count`, some of them more than once.
fn contenders(series: Series, trials: Grid, count: Count) -> List<Top> {
  sweep = series.sweep(trials)
  min_power = last_place(sweep.powers, count) - power_unit
  zoom.tops(series, trials, sweep, min_power).filter(top => stands_out(top, trials, sweep.powers))
}

// Returns a power that `count` candidates are sure to reach, or 0 if there may not be so many.
fn last_place(powers: [F64], count: Count) -> F64 {
  var sure = List<Int>()
  for i in 0..powers.size {
    if grid.is_peak(powers, i, sure_reach) { sure.push(i) }
  }

  sure.sort_by(i => -powers[i])
  if sure.size < count { 0.0 } else { powers[sure[count - 1]] }
}

fn stands_out(top: Top, trials: Grid, powers: [F64]) -> Bool {
  position = trials.position_of(top.frequency)
  first = (position - peak_reach).ceil().to_int_clamped(0, powers.size - 1)
  last = (position + peak_reach).floor().to_int_clamped(0, powers.size - 1)
  powers[first..last + 1].all(power => power <= top.power + power_unit)
}

fn describe(series: Series, top: Top) -> Candidate {
  fit = series.fit(top.frequency)
  Candidate {
    frequency: top.frequency,
    power: fit.power.round_to(power_places),
    amplitude: fit.amplitude,
    is_at_edge: top.is_at_edge,
  }
}

// The peak is listed, or is beside a listed one that's as high, or is no higher than the last of a
// full list.
spec fn is_accounted_for(peak: Candidate, listed: [Candidate], margin: F64, count: Int) -> Bool {
  (any each in listed {
    identical(each, peak)
      or (each.power >= peak.power and (each.frequency - peak.frequency).abs() <= margin)
  }) or (listed.size == count and every each in listed { each.power >= peak.power })
}

spec fn are_apart(listed: [Candidate], margin: F64) -> Bool {
  every j in 0..listed.size {
    every i in 0..j {
      not ((listed[i].frequency - listed[j].frequency).abs() <= margin)
    }
  }
}
