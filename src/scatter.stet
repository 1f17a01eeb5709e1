// How far the measurements stray from a smooth curve that repeats with a period. The curve is the
// weighted least-squares fit of a constant and six sine waves, with 1 to 6 cycles in the period.
import math { tau }
import ./light_curve { Measurement }

const waves = 6

// A scatter of at most this share of the range of brightness counts as 0.
const negligible_share = 1e-6

// A part of the curve that varies less than this across the phases is hidden. On a regular
// schedule, the times' own rounding errors are all that it varies by.
const min_visibility = 1e-6

// A part that the weights shrink below this share can't be told from rounding errors, and moves the
// scatter by far less than `negligible_share`.
const min_weighted_share = 1e-10

// A number for each measurement.
type Column = List<F64>

// Returns the weighted root mean square of what the curve leaves, in the units of the brightness.
pub fn at_period(measurements: [Measurement], period: F64) -> F64 {
  range = light_curve.brightness_range(measurements)
  if range == 0.0 { return 0.0 }

  // What's hidden is settled without the weights. Otherwise a few very precise measurements would
  // hide what all the others show.
  origin = measurements[0]
  terms = terms_at(measurements.map(each => angle_at(each.time, origin.time, period)))
  var visible = orthonormal(terms, min_visibility * F64(measurements.size).sqrt())

  shares = root_weight_shares(measurements)
  for edit column in visible {
    for i in 0..column.size { column[i] *= shares[i] }
  }

  var rest = List.filled_by(shares.size, i => {
    shares[i] * ((measurements[i].brightness - origin.brightness) / range)
  })

  for direction in orthonormal(visible, min_weighted_share / F64(measurements.size).sqrt()) {
    remove_part(edit rest, direction)
  }

  if length(rest) <= negligible_share { 0.0 } else { range * length(rest) }
}

// The times are halved so that their difference can't overflow.
fn angle_at(time: F64, origin: F64, period: F64) -> F64 {
  cycles = (time / 2.0 - origin / 2.0) / period * 2.0
  tau * (cycles - cycles.round())
}

// Returns the constant, and each wave's cosine and sine. A wave is the one before it, turned by the
// first one's angle.
fn terms_at(angles: [F64]) -> List<Column> {
  (cosines, sines) = (angles.map(angle => angle.cos()), angles.map(angle => angle.sin()))
  var terms: List<Column> = [List.filled(angles.size, 1.0), cosines, sines]
  for _ in 1..waves {
    (c, s) = (terms[terms.size - 2], terms[terms.size - 1])
    next_cosines = List.filled_by(angles.size, i => c[i] * cosines[i] - s[i] * sines[i])
    next_sines = List.filled_by(angles.size, i => s[i] * cosines[i] + c[i] * sines[i])
    terms.push(next_cosines)
    terms.push(next_sines)
  }

  terms
}

// A column that's multiplied by these has its weighted root mean square as its length.
fn root_weight_shares(measurements: [Measurement]) -> Column {
  weights = measurements.map(each => light_curve.weight(each.uncertainty))
  total = math.sum(weights)
  weights.map(weight => (weight / total).sqrt())
}

// Returns perpendicular columns of length 1 that can be combined into any of the given ones, to
// within `min_length` (Gram-Schmidt). The longest that's left goes first, since the errors in a
// short one would otherwise be magnified, and passed on to the others.
fn orthonormal(take columns: List<Column>, min_length: F64) -> List<Column> {
  var directions = List<Column>()
  while columns.find_max_by(column => length(column)) is some(longest) {
    var direction = columns.swap_remove(longest)
    size = length(direction)
    if size < min_length { break }
    for edit each in direction { each /= size }
    for edit column in columns { remove_part(edit column, direction) }
    directions.push(direction)
  }

  directions
}

// Takes away the part of the column that lies along a direction of length 1.
fn remove_part(edit column: [F64], direction: [F64]) {
  part = math.dot(column, direction)
  for i in 0..column.size { column[i] -= part * direction[i] }
}

fn length(column: [F64]) -> F64 { math.dot(column, column).sqrt() }
