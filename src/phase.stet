// Works out where a time falls in a period. It's done exactly, on the numbers' decimal digits. In
// floats, 2460000.3 is just under three periods of 0.1 after 2460000, which is the wrong cycle.
import big { Integer }
import ./grid { Period }

pub const max_cycles = 1_000_000_000

// The number of periods from one time to another, as a fraction.
pub type Periods { elapsed: Integer, period: Integer }

// If a cycle is split into equal parts, `part` is the one that holds the phase, counting from 0.
pub data Place { cycle: Int, part: Int }

// This is `digits` times ten to the power of `exponent`.
data Written { digits: Int, exponent: Int }

pub fn periods_between(epoch: F64, time: F64, period: Period) -> Periods {
  (start, end, length) = (written(epoch), written(time), written(period))
  unit = min(min(start.exponent, end.exponent), length.exponent)
  Periods { elapsed: end.in_units(unit).sub(start.in_units(unit)), period: length.in_units(unit) }
}

fn written(number: F64) -> Written {
  (digits, exponent) = number.decimal_digits() else panic("only finite numbers are read")
  Written { digits, exponent }
}

// The unit is ten to the power of `unit`.
fn Written.in_units(self, unit: Int) -> Integer {
  require unit <= @exponent

  Integer.from_int(10).pow(@exponent - unit).mul_int(@digits)
}

pub fn Periods.is_at_least(self, count: Int) -> Bool {
  @elapsed.compare(@period.mul_int(count)) >= 0
}

// Returns none if that's over `max_cycles` periods, forward or back.
pub fn Periods.place(self, parts: Int) -> Place? {
  require parts >= 1

  if @elapsed.abs().compare(@period.mul_int(max_cycles)) > 0 { return none }
  division = @elapsed.mul_int(parts).div_rem_floor(@period) else panic("a period isn't 0")
  passed = division.quotient.to_int() else panic("the cycles are limited")
  Place { cycle: passed.floor_div(parts), part: passed.floor_mod(parts) }
}
