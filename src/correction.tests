import ./light_curve { Brightness, Frame, Uncertainty }

// Earth moves from 1 au along the x axis to 1 au along the y axis.
fn looking_at(x: F64, y: F64, z: F64) -> Geometry {
  earth = ephemeris.parse("jd,x,y,z\n100,1,0,0\n190,0,1,0.4\n") catch _ { panic("it's valid") }
  Geometry { earth, star: Vector { x, y, z } }
}

fn curve_at(frame: Frame, times: [F64]) -> LightCurve {
  measurements = times.map(time => Measurement { time, brightness: 7.0, uncertainty: 0.1 })
  LightCurve { frame, measurements }
}

fn corrected(curve: LightCurve, geometry: Geometry?) -> Corrected {
  var all = Corrected.new()
  all.add(curve, geometry)
  all
}

fn seconds_added(time: F64, geometry: Geometry) -> F64 {
  (corrected(curve_at(:earth, [time]), geometry).measurements[0].time - time) * 86_400.0
}

test "the correction is Earth's offset toward the star, at 499.004784 seconds for each au" {
  expect seconds_added(100.0, looking_at(1.0, 0.0, 0.0)).is_near(499.004784, 1e-6)
  expect seconds_added(100.0, looking_at(-1.0, 0.0, 0.0)).is_near(-499.004784, 1e-6)
  expect seconds_added(100.0, looking_at(0.0, 1.0, 0.0)) == 0.0
  expect seconds_added(145.0, looking_at(0.6, 0.8, 0.0)).is_near(0.7 * 499.004784, 1e-6)
  expect seconds_added(190.0, looking_at(0.0, 0.0, 1.0)).is_near(0.4 * 499.004784, 1e-6)
}

fn refusal(times: [F64], geometry: Geometry?) -> Refusal? {
  _ = corrected(curve_at(:earth, times), geometry) catch e { return e }
  none
}

test "an uncorrected time is refused if it's outside the table, or there's none" {
  time = each(99.999, 190.001)
  expect refusal([150.0, time, 120.0], looking_at(1.0, 0.0, 0.0))
    == Refusal.outside_table(time, 100.0, 190.0)
  expect refusal([150.0], none) == Refusal.no_geometry
}

test "a corrected file keeps its times, even outside the table" {
  curve = curve_at(:barycenter, [5.0, 150.0, 900.0])
  expect corrected(curve, looking_at(1.0, 0.0, 0.0)).measurements == curve.measurements
  expect corrected(curve, none).measurements == curve.measurements
}

type Time = F64 where 100.0 <= it <= 190.0

test "correcting the output again changes nothing" (rows: List<(Time, Brightness, Uncertainty)>) {
  measurements = rows.map(row => Measurement { time: row.0, brightness: row.1, uncertainty: row.2 })
  geometry = looking_at(0.6, 0.8, 0.0)
  once = corrected(LightCurve { frame: :earth, measurements }, geometry)
  twice = corrected(light_curve.parse(once.to_csv()), geometry)
  expect twice.measurements == once.measurements
}
