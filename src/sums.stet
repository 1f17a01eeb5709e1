// The periodogram's inner loop, which is where a search spends its time.
import math { tau }
import ./grid { Grid }

// This many frequencies are worked on at once, so that their sums stay in the fastest cache.
pub const block_size = 256

pub data Point { time: F64, weight: F64, residual: F64 }

type Block = [F64; block_size]

// Weighted sums over the points for each frequency, where c is the cosine of a point's phase less
// 1, s is its sine, and r is its residual.
pub data Sums {
  c: Block = [0.0; block_size],
  s: Block = [0.0; block_size],
  cc: Block = [0.0; block_size],
  cs: Block = [0.0; block_size],
  ss: Block = [0.0; block_size],
  rc: Block = [0.0; block_size],
  rs: Block = [0.0; block_size],
}

pub simd fn add_up(points: [Point], trials: Grid) -> Sums {
  require 1 <= trials.size <= block_size

  var sums = Sums {}, cosines = [0.0; block_size], sines = [0.0; block_size]
  for point in points {
    fill_phases(point.time, trials, edit cosines, edit sines)
    (weight, weighted_residual) = (point.weight, point.weight * point.residual)
    for i in 0..trials.size {
      (c, s) = (cosines[i] - 1.0, sines[i])
      sums.c[i] += weight * c
      sums.s[i] += weight * s
      sums.cc[i] += weight * c * c
      sums.cs[i] += weight * c * s
      sums.ss[i] += weight * s * s
      sums.rc[i] += weighted_residual * c
      sums.rs[i] += weighted_residual * s
    }
  }

  sums
}

// The phase grows by the same angle from one frequency to the next. So each pass doubles the part
// that's filled, by turning a copy of it, and a whole block takes only two sines and two cosines.
inline fn fill_phases(time: F64, trials: Grid, edit cosines: Block, edit sines: Block) {
  require 1 <= trials.size <= block_size

  (start, step) = (tau * (trials.first * time), tau * (trials.step * time))
  (cosines[0], sines[0]) = (start.cos(), start.sin())
  var turn_cosine = step.cos(), turn_sine = step.sin(), filled = 1
  while filled < trials.size {
    for i in 0..min(filled, trials.size - filled) {
      (c, s) = (cosines[i], sines[i])
      cosines[filled + i] = c * turn_cosine - s * turn_sine
      sines[filled + i] = s * turn_cosine + c * turn_sine
    }

    (turn_cosine, turn_sine) =
      (turn_cosine.powi(2) - turn_sine.powi(2), 2.0 * turn_cosine * turn_sine)
    filled *= 2
  }
}
