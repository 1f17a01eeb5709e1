import math { tau }

fn refusal(rows: Str) -> Text {
  _ = parse("jd,x,y,z\n{rows}") catch e { return e.message }
  "accepted"
}

const uneven = "jd,x,y,z\n10,1,0,0\n12,0,1,0.5\n20,-1,0,0.25\n"

test "a position is interpolated between the rows on either side" {
  earth = parse(uneven)
  expect earth.position_at(10.5) == Vector { x: 0.75, y: 0.25, z: 0.125 }
  expect earth.position_at(12.0) == Vector { x: 0.0, y: 1.0, z: 0.5 }
  expect earth.position_at(16.0) == Vector { x: -0.5, y: 0.5, z: 0.375 }
}

test "the table covers its first and last times, and nothing beyond" {
  earth = parse(uneven)
  expect earth.position_at(10.0) == Vector { x: 1.0, y: 0.0, z: 0.0 }
  expect earth.position_at(20.0) == Vector { x: -1.0, y: 0.0, z: 0.25 }
  expect earth.position_at(each(9.999999999, 20.000000001, -1e300, 1e300)) is none
}

test "only a gap that a time falls inside counts as its widest" {
  earth = parse(uneven)
  expect earth.widest_gap([13.0, 11.0]) == 8.0
  expect earth.widest_gap([11.0, 20.0]) == 2.0
  expect earth.widest_gap([]) == 0.0
}

test "daily rows follow a circular orbit to within 0.02 light-seconds" {
  var text = "jd,x,y,z\n"
  for day in 0..=40 {
    angle = tau * F64(day) / 365.25
    text.add("{day},{angle.cos()},{angle.sin()},0\n")
  }

  earth = parse(text)
  for quarter in 0..=160 {
    time = F64(quarter) / 4.0
    angle = tau * time / 365.25
    position = earth.position_at(time) else panic("the table covers it")
    expect (position.x - angle.cos()).hypot(position.y - angle.sin()) * 499.0 < 0.02
  }
}

test "a table that can't be trusted is refused" {
  expect refusal(each("", "1,1,0,0")) == "the table needs at least two positions"
  expect refusal("2,1,0,0\n{each(1, 2)},1,0,0") == "line 3: jd must be later than in the row before"
  expect refusal("1,1.4e8,0,0") == "line 2: positions must be in astronomical units, from -2 to 2"
  expect refusal("1e10,1,0,0") == "line 2: jd must be from -1e9 to 1e9"
}

fn looks_like_earth_with(position: Str) -> Bool {
  parse("jd,x,y,z\n1,1,0,0\n2,{position}\n3,-1,0,0\n").looks_like_earth()
}

test "a row looks like Earth's up to each limit, and not beyond it" {
  expect looks_like_earth_with(each("0.95,0,0", "-1.05,0,0", "1,0,0.01", "1,0,-0.01"))
  expect looks_like_earth_with(each("0,0.9,0.40015", "0,0.9,0.38015", "0,-0.9,-0.40015"))
  expect not looks_like_earth_with(each("0.949999,0,0", "-1.050001,0,0", "0,0.97,0.42"))
  expect not looks_like_earth_with(each("0,0.9,0.400151", "0,0.9,0.380149", "0,-0.9,0.39"))
}
