// Asks whether twice a period fits better. A sine wave finds half of an eclipsing binary's period,
// since that has two eclipses, and only their different depths or shapes give it away.
import parallel
import ./correction { Corrected }
import ./light_curve { Period }
import ./phase { exact }
import ./scatter

pub const min_times = 30
pub const min_periods = 4

// The doubled period's scatter has to be under this share of the period's own.
const better_share = 0.8

pub data Scatters { doubled: F64, own: F64 }
pub type Verdict = not_tried | better(Scatters) | not_better(Scatters)

// Returns a verdict for each period.
pub fn try_each(corrected: Corrected, periods: [Period]) -> List<Verdict> {
  claim result.size == periods.size

  all = corrected.measurements
  times = light_curve.distinct_times(all)
  parallel.map(periods, period => {
    if not is_enough(times, period) { return Verdict.not_tried }
    judge(Scatters {
      doubled: scatter.at_period(all, 2.0 * period),
      own: scatter.at_period(all, period),
    })
  })
}

// The times are different, and in order. A period at the edge of a search can overflow.
fn is_enough(times: [F64], period: Period) -> Bool {
  claim if period.is_finite() {
    result
      == (times.size >= 30 and exact(times[times.size - 1]) - exact(times[0]) >= 4 * exact(period))
  }

  times.size >= min_times
    and period.is_finite()
    and phase.periods_between(times[0], times[times.size - 1], period).is_at_least(min_periods)
}

fn judge(scatters: Scatters) -> Verdict {
  claim (result is :better(_)) == (scatters.doubled < 0.8 * scatters.own)

  // A period is never given up for one that fits no better. No brightness varies by 1e26.
  claim if 1e26 >= scatters.doubled >= scatters.own >= 0.0 { result is :not_better(_) }

  if scatters.doubled < better_share * scatters.own {
    :better(scatters)
  } else {
    :not_better(scatters)
  }
}
