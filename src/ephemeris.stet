// The user's table of Earth's barycentric positions, in astronomical units (au).
import ./sheet { Invalid }
import ./sky { Vector }

// Earth stays about 1 au from the barycenter, so a larger number is in some other unit.
pub type Coordinate = F64 where -2.0 <= it <= 2.0

// This is far wider than any real table, and keeps the gap between two rows from overflowing.
pub type Date = F64 where -1e9 <= it <= 1e9

// A straight line across this many days strays from Earth's orbit by about 2 light-seconds, and
// the error grows with the square of the gap.
pub const max_accurate_gap = 10.0

// Earth keeps within these distances of the barycenter. On equatorial axes its orbit is tilted by
// 23.44 degrees, so z stays near y times the tangent of that.
const min_distance = 0.95
const max_distance = 1.05
const z_per_y = 0.4335
const max_z_error = 0.01

// This keeps a row that's written exactly at a limit from being rounded past it.
const orbit_tolerance = 1e-14

pub data Row { time: Date, x: Coordinate, y: Coordinate, z: Coordinate }

pub type Ephemeris { pub readonly rows: List<Row> }
  where rows.size >= 2 and every i in 1..rows.size { rows[i - 1].time < rows[i].time }

pub fn parse(text: Str) -> Ephemeris {
  file = sheet.parse(text)
  time = file.column("jd")
  (x, y, z) = (file.column("x"), file.column("y"), file.column("z"))
  var rows = List<Row>()
  for line in file.rows {
    row = Row {
      time: Date.of(line.number(time)) else fail line.invalid("jd must be from -1e9 to 1e9"),
      x: read_coordinate(line, x),
      y: read_coordinate(line, y),
      z: read_coordinate(line, z),
    }

    if rows.last() is some(previous) and row.time <= previous.time {
      fail line.invalid("jd must be later than in the row before")
    }

    rows.push(row)
  }

  if rows.size < 2 {
    fail Invalid { message: "the table needs at least two positions" }
  }

  Ephemeris { rows }
}

fn read_coordinate(line: sheet.Row, column: sheet.Column) -> Coordinate {
  Coordinate.of(line.number(column))
    else fail line.invalid("positions must be in astronomical units, from -2 to 2")
}

// This catches wrong units and axes. A table that passes can still be wrong.
pub fn Ephemeris.looks_like_earth(self) -> Bool { @rows.all(row => is_near_orbit(row)) }

fn is_near_orbit(row: Row) -> Bool {
  distance = (row.x * row.x + row.y * row.y + row.z * row.z).sqrt()
  min_distance - orbit_tolerance <= distance <= max_distance + orbit_tolerance
    and (row.z - z_per_y * row.y).abs() <= max_z_error + orbit_tolerance
}

pub fn Ephemeris.first_time(self) -> F64 { @rows[0].time }
pub fn Ephemeris.last_time(self) -> F64 { @rows[@rows.size - 1].time }

// Returns the two neighboring rows that enclose the time, or none if it's outside the table.
pub fn Ephemeris.rows_around(self, time: F64) -> (Row, Row)? {
  claim (result is not none) == (@rows[0].time <= time <= @rows[@rows.size - 1].time)
  claim if result is some((before, after)) {
    before.time <= time <= after.time and any i in 1..@rows.size {
      identical(before, @rows[i - 1]) and identical(after, @rows[i])
    }
  }

  if not (@first_time() <= time <= @last_time()) { return none }
  next = max(@rows.partition_point(row => row.time < time), 1)
  (@rows[next - 1], @rows[next])
}

// Returns the most days between two rows that one of these times has to be interpolated across.
pub fn Ephemeris.widest_gap(self, times: [F64]) -> F64 {
  var widest = 0.0
  for time in times {
    if @rows_around(time) is some((before, after)) and before.time < time < after.time {
      widest = max(widest, after.time - before.time)
    }
  }

  widest
}

// Interpolates along a straight line. With a row for each day, that's within 0.02 light-seconds.
pub fn Ephemeris.position_at(self, time: F64) -> Vector? {
  claim (result is not none) == (@rows[0].time <= time <= @rows[@rows.size - 1].time)

  // A position is never a guess beyond the two rows around it.
  claim if result is some(position) and @rows_around(time) is some((before, after)) {
    is_between(position.x, before.x, after.x)
      and is_between(position.y, before.y, after.y)
      and is_between(position.z, before.z, after.z)
  }

  (before, after) = try @rows_around(time)
  progress = (time - before.time) / (after.time - before.time)
  Vector {
    x: interpolate(before.x, after.x, progress),
    y: interpolate(before.y, after.y, progress),
    z: interpolate(before.z, after.z, progress),
  }
}

fn interpolate(start: Coordinate, end: Coordinate, progress: F64) -> F64 {
  require 0.0 <= progress <= 1.0

  claim is_between(result, start, end)

  start + (end - start) * progress
}

// The margin allows for rounding.
spec fn is_between(value: F64, start: F64, end: F64) -> Bool {
  min(start, end) - 1e-14 <= value <= max(start, end) + 1e-14
}
