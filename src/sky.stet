// A star's direction, in equatorial coordinates (ICRS or J2000).

pub data RightAscension { degrees: F64 } where 0.0 <= degrees <= 360.0
pub data Declination { degrees: F64 } where -90.0 <= degrees <= 90.0

// x points to right ascension 0 on the equator, y to right ascension 6h, and z to the north pole.
pub data Vector { x: F64, y: F64, z: F64 }

pub fn Vector.dot(self, other: Vector) -> F64 { @x * other.x + @y * other.y + @z * other.z }

// Returns the vector of length 1 that points at the star.
pub fn direction(right_ascension: RightAscension, declination: Declination) -> Vector {
  around = right_ascension.degrees.to_radians()
  up = declination.degrees.to_radians()
  Vector { x: up.cos() * around.cos(), y: up.cos() * around.sin(), z: up.sin() }
}

pub RightAscension is Shown {
  fn text(self) -> Text { "{@degrees}" }
}

pub Declination is Shown {
  fn text(self) -> Text { "{@degrees}" }
}

pub RightAscension is FromText {
  misfit = "must be degrees from 0 to 360, or hours as in 19:25:27.9"

  fn read(text: Str) -> RightAscension? {
    degrees = if text.has(':') { 15.0 * (try read_sixtieths(text)) } else { try text.to_float() }
    if 0.0 <= degrees <= 360.0 { RightAscension { degrees } } else { none }
  }
}

pub Declination is FromText {
  misfit = "must be degrees from -90 to 90, as in 42.784 or +42:47:04"

  fn read(text: Str) -> Declination? {
    degrees = if text.has(':') { try read_sixtieths(text) } else { try text.to_float() }
    if -90.0 <= degrees <= 90.0 { Declination { degrees } } else { none }
  }
}

// Reads "-12:30" or "-12:30:00" as -12.5. The sign covers all the parts, even in "-00:30".
fn read_sixtieths(text: Str) -> F64? {
  (whole, some(rest)) = text.cut(':') else return none
  digits = whole.strip_prefix("-") else whole.trim_prefix("+")
  (minutes, seconds) = rest.cut(':')
  var total = F64(try digits.parse_digits(10)) + (try read_below_sixty(minutes)) / 60.0
  if seconds is some(given) { total += (try read_below_sixty(given)) / 3600.0 }
  if whole.starts_with("-") { -total } else { total }
}

fn read_below_sixty(text: Str) -> F64? {
  number = try text.to_float()
  if text.get(0) is some('0'..='9') and number < 60.0 { number } else { none }
}
