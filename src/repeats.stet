// Notices the measurements that exactly equal an earlier one.
import ./light_curve { Measurement }

// A float can't be a key, so its bits stand for it.
type Fingerprint = (u64, u64, u64)

pub type Seen { fingerprints: Set<Fingerprint> }

pub fn Seen.new() -> Seen { Seen { fingerprints: Set() } }

// Returns how many of these measurements equal an earlier one, in this call or any before it.
pub fn Seen.add(edit self, measurements: [Measurement]) -> Int {
  // Just these are remembered, and each one is either new or counted.
  claim every key: Fingerprint {
    @fingerprints.has(key)
      == ((old @fingerprints).has(key) or any each in measurements { fingerprint(each) == key })
  }

  claim result + @fingerprints.size == measurements.size + (old @fingerprints).size

  var repeats = 0
  for each in measurements {
    if not @fingerprints.add(fingerprint(each)) { repeats += 1 }
  }

  repeats
}

fn fingerprint(measurement: Measurement) -> Fingerprint {
  (bits(measurement.time), bits(measurement.brightness), bits(measurement.uncertainty))
}

// 0 and -0 are equal, though their bits differ.
fn bits(number: F64) -> u64 {
  if number == 0.0 { 0 } else { number.bits() }
}

// A file can't hold a time that isn't a number.
pub proof fn fingerprints_match_just_if_equal(a: Measurement, b: Measurement) {
  require not a.time.is_nan()

  claim (fingerprint(a) == fingerprint(b))
    == (a.time == b.time and a.brightness == b.brightness and a.uncertainty == b.uncertainty)
}
