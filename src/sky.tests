test "a right ascension is in degrees, or in hours if it has colons" {
  expect RightAscension.read("291.5") == RightAscension { degrees: 291.5 }
  expect RightAscension.read("06:30") == RightAscension { degrees: 97.5 }
  expect RightAscension.read("19:25:27.9") is some(read) and read.degrees.is_near(291.36625, 1e-9)
  expect RightAscension.read(each("-1", "360.1", "24:00:01", "-01:00", "19h", "")) is none
}

test "a declination's sign covers its minutes and seconds" {
  expect Declination.read("-42.5") == Declination { degrees: -42.5 }
  expect Declination.read(each("+42:30:00", "42:30")) == Declination { degrees: 42.5 }
  expect Declination.read("-00:30:00") == Declination { degrees: -0.5 }
  expect Declination.read("-10:30:36") is some(read) and read.degrees.is_near(-10.51, 1e-9)
}

test "a malformed declination is refused" {
  text =
    each("90.1", "-90:00:01", "1:60", "1:00:60", "1:-5", "1:", ":5", "1:2:3:4", "-+1:00", "nan")
  expect Declination.read(text) is none
}

fn points_to(right_ascension: F64, declination: F64, x: F64, y: F64, z: F64) -> Bool {
  star =
    direction(RightAscension { degrees: right_ascension }, Declination { degrees: declination })
  star.x.is_near(x, 1e-12) and star.y.is_near(y, 1e-12) and star.z.is_near(z, 1e-12)
}

test "directions follow the equatorial axes" {
  expect points_to(0.0, 0.0, 1.0, 0.0, 0.0)
  expect points_to(90.0, 0.0, 0.0, 1.0, 0.0)
  expect points_to(123.0, 90.0, 0.0, 0.0, 1.0)
  expect points_to(240.0, -30.0, 0.75.sqrt() * -0.5, -0.75, -0.5)
}
