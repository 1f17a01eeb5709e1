// Finds the pairs of candidates that may be echoes of each other.
import ./candidates { Candidate }
import ./periodogram { Series }
import ./schedule { Rhythm }

// The strength from which a rhythm counts as strong.
pub type Threshold = F64 where 0.0 < it <= 1.0, "must be above 0 and at most 1"

// However few candidates are listed, they're compared with this many of the best.
pub const min_compared = 5

// A rhythm r echoes a frequency f at f + r and f - r. A wave at a negative frequency looks like
// one at the positive frequency, so if r is above f, the second echo is a mirror image at r - f.
pub table Relation | verb: Str {
  difference       | "differ by"
  sum              | "add up to"
}

pub data Echo { relation: Relation, rhythm: Rhythm }

// `first` and `second` are positions in the list of candidates.
pub data Alias { first: Size, second: Size, echo: Echo }

pub fn find(series: Series, found: [Candidate], threshold: Threshold) -> List<Alias> {
  // No pair that's a strong rhythm apart is missed.
  claim every j in 0..found.size {
    every i in 0..j {
      if are_linked(series, found[i], found[j], threshold) { has_pair(result, i, j) }
    }
  }

  // No pair is flagged without a strong rhythm.
  claim every alias in result {
    alias.first < alias.second < found.size
      and are_linked(series, found[alias.first], found[alias.second], threshold)
  }

  // The rhythm that's given for a pair is really there, and really strong.
  claim every alias in result { is_really_strong(series, alias.echo.rhythm, threshold) }

  // Whatever the search for rhythms does, a pair is flagged if the schedule's own window is strong
  // at its difference or its sum.
  claim every j in 0..found.size {
    every i in 0..j {
      if is_in_window(series, found[i], found[j], threshold) { has_pair(result, i, j) }
    }
  }

  var aliases = List<Alias>()
  for second in 0..found.size {
    for first in 0..second {
      invariant every j in 0..=second {
        every i in 0..(if j == second { first } else { j }) {
          if are_linked(series, found[i], found[j], threshold)
              or is_in_window(series, found[i], found[j], threshold) {
            has_pair(aliases, i, j)
          }
        }
      }

      if echo_between(series, found[first], found[second], threshold) is some(echo) {
        aliases.push(Alias { first, second, echo })
      }
    }
  }

  aliases
}

fn echo_between(series: Series, a: Candidate, b: Candidate, threshold: Threshold) -> Echo? {
  claim (result is not none) == are_linked(series, a, b, threshold)
  claim if is_in_window(series, a, b, threshold) { result is not none }
  claim if result is some(echo) { is_really_strong(series, echo.rhythm, threshold) }

  if strong_rhythm(series, (a.frequency - b.frequency).abs(), threshold) is some(rhythm) {
    return Echo { relation: :difference, rhythm }
  }

  Echo { relation: :sum, rhythm: try strong_rhythm(series, a.frequency + b.frequency, threshold) }
}

fn strong_rhythm(series: Series, frequency: F64, threshold: Threshold) -> Rhythm? {
  claim (result is not none) == has_strong_near(series, frequency, threshold)
  claim if is_strong_at(series, frequency, threshold) { result is not none }
  claim if result is some(rhythm) { is_really_strong(series, rhythm, threshold) }

  rhythm = try schedule.rhythm_near(series, frequency, threshold)
  if rhythm.reaches(threshold) { rhythm } else { none }
}

// Returns the positions of the candidates that this one may be an alias of.
pub fn partners(aliases: [Alias], index: Int) -> List<Int> {
  // A flag is on both candidates of a pair, so that even the best one isn't taken on trust.
  claim every alias in aliases {
    (if alias.first == index { result.has(alias.second) })
      and (if alias.second == index { result.has(alias.first) })
  }

  // A candidate is never flagged with one that it isn't paired with.
  claim every other in result {
    has_pair(aliases, index, other) or has_pair(aliases, other, index)
  }

  aliases
    .filter(alias => alias.first == index or alias.second == index)
    .map(alias => if alias.first == index { Int(alias.second) } else { Int(alias.first) })
}

spec fn are_linked(series: Series, a: Candidate, b: Candidate, threshold: F64) -> Bool {
  has_strong_near(series, (a.frequency - b.frequency).abs(), threshold)
    or has_strong_near(series, a.frequency + b.frequency, threshold)
}

spec fn is_in_window(series: Series, a: Candidate, b: Candidate, threshold: F64) -> Bool {
  is_strong_at(series, (a.frequency - b.frequency).abs(), threshold)
    or is_strong_at(series, a.frequency + b.frequency, threshold)
}

spec fn is_strong_at(series: Series, frequency: F64, threshold: F64) -> Bool {
  schedule.is_fast_enough(series, frequency) and schedule.window(series, frequency) >= threshold
}

// The margin allows for rounding.
spec fn has_strong_near(series: Series, frequency: F64, threshold: F64) -> Bool {
  schedule.rhythm_near(series, frequency, threshold) is some(found)
    and found.strength >= threshold - 5e-7
}

// A millionth is the most that the user allows for rounding.
spec fn is_really_strong(series: Series, rhythm: Rhythm, threshold: F64) -> Bool {
  schedule.is_real(series, rhythm) and rhythm.strength >= threshold - 1e-6
}

spec fn has_pair(aliases: [Alias], first: Int, second: Int) -> Bool {
  any alias in aliases { alias.first == first and alias.second == second }
}
