// The measurements, folded on a period.
import math
import ./correction { Corrected }
import ./grid { Period }
import ./light_curve { Measurement }
import ./periodogram
import ./phase { Place }

const millionths_per_cycle = 1_000_000

pub type BinCount = Int where 2 <= it <= 200, "must be from 2 to 200"

pub type Unfoldable = no_measurements | too_many_cycles(time: F64)

// The epoch is a corrected time at which the phase is 0.
pub type Fold {
  pub readonly corrected: Corrected,
  pub readonly period: Period,
  pub readonly epoch: F64,
}

pub data Mean { brightness: F64, uncertainty: F64 }

// With no epoch, phase 0 is at the earliest time.
pub fn Fold.new(take corrected: Corrected, period: Period, epoch: F64?) -> Fold {
  earliest =
    corrected.measurements.map(each => each.time).min() else fail Unfoldable.no_measurements
  Fold { corrected, period, epoch: epoch else earliest }
}

fn Fold.place(self, time: F64, parts: Int) -> Place {
  require parts >= 1

  phase.periods_between(@epoch, time, @period).place(parts)
    else fail Unfoldable.too_many_cycles(time)
}

// Writes the lines that `correct` does, with the cycle and the phase added.
pub fn Fold.to_csv(self) -> Text {
  corrected = @corrected.to_csv()
  lines = corrected.lines()
  var text = "{lines[0]},cycle,phase\n"
  for i, each in @corrected.measurements {
    // Halves of a millionth are enough to round by. A phase of 1 would belong to the next cycle.
    place = @place(each.time, 2 * millionths_per_cycle)
    millionths = min(place.part.ceil_div(2), millionths_per_cycle - 1)
    text.add("{lines[i + 1]},{place.cycle},0.{millionths.zero_pad(6)}\n")
  }

  text
}

// Splits the phases equally, and returns each bin's measurements.
pub fn Fold.bins(self, count: BinCount) -> List<List<Measurement>> {
  var bins = List.filled(count, List<Measurement>())
  for each in @corrected.measurements { bins[@place(each.time, count).part].push(each) }

  bins
}

// Returns the weighted mean, or none for an empty bin.
pub fn mean_of(bin: [Measurement]) -> Mean? {
  levels = bin.map(each => each.brightness)
  (least, greatest) = (try levels.min(), try levels.max())
  weights = bin.map(each => periodogram.weight(each.uncertainty))

  // With the heaviest as 1, a tiny brightness can't vanish when it's weighted.
  heaviest = try weights.max()
  shares = weights.map(weight => weight / heaviest)

  // Rounding errors mustn't draw a curve of their own. So equal levels have just that mean, and
  // those that cancel out, as 0.1, 0.2 and -0.3 do, have a mean of 0 and not 1e-17.
  sum = math.exact_dot(shares, levels)
  rounding_error = 4.0 * F64.epsilon() * math.dot(shares, levels.map(level => level.abs()))
  brightness = if sum.abs() <= rounding_error { 0.0 } else { sum / math.exact_sum(shares) }
  Mean {
    brightness: brightness.clamp(least, greatest),
    uncertainty: 1.0 / math.sum(weights).sqrt(),
  }
}
