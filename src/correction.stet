// Moves times from Earth to the solar system's barycenter.
import ./ephemeris { Ephemeris }
import ./light_curve { LightCurve, Measurement }
import ./sky { Vector }

const meters_per_au = 149_597_870_700.0
const light_meters_per_second = 299_792_458.0
const light_au_per_day = light_meters_per_second * 86_400.0 / meters_per_au

// `star` is the vector of length 1 that points at the star.
pub data Geometry { earth: Ephemeris, star: Vector }

pub type Refusal = no_geometry | outside_table(time: F64, first: F64, last: F64)

pub Refusal is Shown {
  fn text(self) -> Text {
    match self {
      :no_geometry => "its times aren't marked as corrected, so give --earth, --ra and --dec"
      :outside_table(time, first, last) =>
        "jd {time} is outside the table of Earth's positions, which runs from {first} to {last}"
    }
  }
}

// Measurements with barycentric times. `add` is the only way in, and it takes a LightCurve and not
// a Corrected, so code that asks for one of these can't be given times that skipped the correction.
pub type Corrected { pub readonly measurements: List<Measurement> }

pub fn Corrected.new() -> Corrected { Corrected { measurements: [] } }

// Adds a file's measurements, and corrects their times unless the file says that's been done.
pub fn Corrected.add(edit self, curve: LightCurve, geometry: Geometry?) {
  // A file that's marked as corrected is taken as it is, whatever the table covers.
  claim if curve.frame is :barycenter {
    succeeds and identical(@measurements, old @measurements + curve.measurements)
  }

  // Any other file is refused just if one of its times has no table, or is outside it.
  claim if curve.frame is :earth {
    succeeds == every each in curve.measurements { is_in_table(each.time, geometry) }
  }

  claim if fails { identical(@measurements, old @measurements) }

  // No measurement is lost, and those of earlier files aren't touched again.
  claim if succeeds {
    @measurements.size == old @measurements.size + curve.measurements.size
      and identical(@measurements[..old @measurements.size], old @measurements)
  }

  claim if succeeds and curve.frame is :earth {
    every i, each in curve.measurements {
      is_corrected_once(each, @measurements[old @measurements.size + i], geometry)
    }
  }

  match curve.frame {
    :barycenter => @measurements.extend(curve.measurements)
    :earth => @measurements.append(curve.measurements.map(each => correct(each, geometry)))
  }
}

// When Earth is nearer the star than the barycenter is, the light reaches the barycenter later.
fn correct(measurement: Measurement, geometry: Geometry?) -> Measurement {
  claim succeeds == is_in_table(measurement.time, geometry)
  claim if succeeds { is_corrected_once(measurement, result, geometry) }

  some(Geometry { earth, star }) = geometry else fail Refusal.no_geometry
  position = earth.position_at(measurement.time)
    else fail Refusal.outside_table(measurement.time, earth.first_time(), earth.last_time())
  Measurement { ..measurement, time: measurement.time + position.dot(star) / light_au_per_day }
}

spec fn is_in_table(time: F64, geometry: Geometry?) -> Bool {
  geometry is some(Geometry { earth, .. })
    and earth.rows[0].time <= time <= earth.rows[earth.rows.size - 1].time
}

spec fn is_corrected_once(before: Measurement, after: Measurement, geometry: Geometry?) -> Bool {
  some(Geometry { earth, star }) = geometry else return false
  position = earth.position_at(before.time) else return false
  offset = position.x * star.x + position.y * star.y + position.z * star.z
  identical(after, Measurement { ..before, time: before.time + offset / light_au_per_day })
}

// Keeps the measurements from one date to another, including both. With no date, that end is open.
pub fn Corrected.keep_between(edit self, from: F64?, to: F64?) {
  claim identical(
    @measurements,
    (old @measurements).filter(each => is_in_dates(each.time, from, to)),
  )
  claim if from is none and to is none { identical(self, old self) }

  @measurements.retain(each => {
    is_late_enough = from.map(first => each.time >= first) else true
    is_early_enough = to.map(last => each.time <= last) else true
    is_late_enough and is_early_enough
  })
}

pub spec fn is_in_dates(time: F64, from: F64?, to: F64?) -> Bool {
  (if from is some(first) { first <= time }) and (if to is some(last) { time <= last })
}

// Writes a file that's marked as corrected.
pub fn Corrected.to_csv(self) -> Text {
  var text = "{csv_header}\n"
  for each in @measurements {
    add_csv_cells(edit text, each)
    text.add("\n")
  }

  text
}

pub const csv_header: Text = "{light_curve.Frame.barycenter.column},brightness,uncertainty"

// Adds the cells that go under `csv_header`, with enough digits to read back exactly.
pub fn add_csv_cells(edit text: Text, measurement: Measurement) {
  text.add("{measurement.time},{measurement.brightness},{measurement.uncertainty}")
}
