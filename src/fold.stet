// The measurements, folded on a period.
import math
import ./correction { Corrected }
import ./light_curve { Measurement, Period }
import ./phase { Place, exact }

const millionths_per_cycle = 1_000_000

pub type BinCount = Int where 2 <= it <= 200, "must be from 2 to 200"

pub type Unfoldable = no_measurements | too_far_from_epoch(time: F64, period: F64)

pub Unfoldable is Shown {
  fn text(self) -> Text {
    match self {
      :no_measurements => "there are no measurements to fold"
      :too_far_from_epoch(time, period) => "bjd {time} is over "
        + "{phase.max_cycles_from_epoch.with_commas()} cycles of {period} days from the epoch, "
        + "so look for a mistyped time, --epoch or --period"
    }
  }
}

// The epoch is a corrected time at which the phase is 0.
pub type Fold {
  pub readonly corrected: Corrected,
  pub readonly period: Period,
  pub readonly epoch: F64,
}

pub data Mean { brightness: F64, uncertainty: F64 }

// With no epoch, phase 0 is at the earliest time.
pub fn Fold.new(take corrected: Corrected, period: Period, epoch: F64?) -> Fold {
  claim succeeds == not (old corrected).measurements.is_empty()
  claim if succeeds {
    identical(result.corrected, old corrected) and identical(result.period, period)
  }

  claim if succeeds and epoch is some(given) { identical(result.epoch, given) }

  earliest =
    corrected.measurements.map(each => each.time).min() else fail Unfoldable.no_measurements
  Fold { corrected, period, epoch: epoch else earliest }
}

fn Fold.place(self, time: F64, parts: Int) -> Place {
  require parts >= 1

  claim succeeds == @is_in_reach(time)
  claim if succeeds {
    result.holds(exact(time) - exact(@epoch), exact(@period), parts)
  }

  claim if succeeds {
    every part in 0..parts { @is_in_bin(time, part, parts) == (part == result.part) }
  }

  place = phase.periods_between(@epoch, time, @period).place(parts)
    else fail Unfoldable.too_far_from_epoch(time, @period)
  proof phase.just_one_part_holds_a_phase(place, exact(time) - exact(@epoch), exact(@period), parts)
  place
}

// Writes the lines that `correct` does, with the cycle and the phase added.
pub fn Fold.to_csv(self) -> Text {
  var text = "{correction.csv_header},cycle,phase\n"
  for each in @corrected.measurements {
    // Halves of a millionth are enough to round by. A phase of 1 would belong to the next cycle.
    place = @place(each.time, 2 * millionths_per_cycle)
    millionths = min(place.part.ceil_div(2), millionths_per_cycle - 1)
    correction.add_csv_cells(edit text, each)
    text.add(",{place.cycle},0.{millionths.zero_pad(6)}\n")
  }

  text
}

// Splits the phases equally, and returns each bin's measurements.
pub fn Fold.bins(self, count: BinCount) -> List<List<Measurement>> {
  claim succeeds == every each in @corrected.measurements { @is_in_reach(each.time) }

  // Each bin has just the measurements whose phases it holds, and none is lost or counted twice.
  claim if succeeds {
    result.size == count and every i, bin in result {
      identical(bin, @corrected.measurements.filter(each => @is_in_bin(each.time, i, count)))
    }
  }

  claim if succeeds { result.sum(bin => bin.size) == @corrected.measurements.size }

  var bins = List.filled(count, List<Measurement>())
  for at, each in @corrected.measurements {
    invariant bins.size == count and every i, bin in bins {
      identical(bin, @corrected.measurements[..at].filter(done => @is_in_bin(done.time, i, count)))
    }

    part = @place(each.time, count).part
    bins[part].push(each)
  }

  bins
}

// Returns the weighted mean, or none for an empty bin.
pub fn mean_of(bin: [Measurement]) -> Mean? {
  levels = bin.map(each => each.brightness)
  (least, greatest) = (try levels.min(), try levels.max())
  weights = bin.map(each => light_curve.weight(each.uncertainty))

  // With the heaviest as 1, a tiny brightness can't vanish when it's weighted.
  heaviest = try weights.max()
  shares = weights.map(weight => weight / heaviest)

  // Rounding errors mustn't draw a curve of their own. So equal levels have just that mean, and
  // those that cancel out, as 0.1, 0.2 and -0.3 do, have a mean of 0 and not 1e-17.
  sum = math.exact_dot(shares, levels)
  rounding_error = 4.0 * F64.epsilon() * math.dot(shares, levels.map(level => level.abs()))
  brightness = if sum.abs() <= rounding_error { 0.0 } else { sum / math.exact_sum(shares) }
  Mean {
    brightness: brightness.clamp(least, greatest),
    uncertainty: 1.0 / math.sum(weights).sqrt(),
  }
}

spec fn Fold.is_in_reach(self, time: F64) -> Bool {
  (exact(time) - exact(@epoch)).abs() <= 1_000_000_000 * exact(@period)
}

spec fn Fold.is_in_bin(self, time: F64, bin: Int, count: Int) -> Bool {
  phase.is_in_part(exact(time) - exact(@epoch), exact(@period), bin, count)
}
