// Works out where a time falls in a period. It's done exactly, on the numbers' decimal digits. In
// floats, 2460000.3 is just under three periods of 0.1 after 2460000, which is the wrong cycle.
import big { Integer }
import ./light_curve { Period }

pub const max_cycles_from_epoch = 1_000_000_000

// The number of periods from one time to another, as a fraction. Both of its numbers are in units
// of ten to the power of `unit` days.
pub type Periods { elapsed: Integer, period: Integer, unit: Int } where period.sign() > 0

// If a cycle is split into equal parts, `part` is the one that holds the phase, counting from 0.
pub data Place { cycle: Int, part: Int }

// This is `digits` times ten to the power of `exponent`.
data Written { digits: Int, exponent: Int }

pub fn periods_between(epoch: F64, time: F64, period: Period) -> Periods {
  claim result.is_ratio(exact(time) - exact(epoch), exact(period))

  (start, end, length) = (written(epoch), written(time), written(period))
  unit = min(min(start.exponent, end.exponent), length.exponent)
  elapsed = end.in_units(unit).sub(start.in_units(unit))
  Periods { elapsed, period: length.in_units(unit), unit }
}

fn written(number: F64) -> Written {
  (digits, exponent) = number.decimal_digits() else panic("only finite numbers are read")
  Written { digits, exponent }
}

// The unit is ten to the power of `unit`.
fn Written.in_units(self, unit: Int) -> Integer {
  require -400 <= unit <= @exponent

  claim result.value() * 10.power(unit + 400) == @digits * 10.power(@exponent + 400)

  zeros = @exponent - unit
  proof power_of_sum(10, zeros, unit + 400)
  multiplier = Integer.from_int(10).pow(zeros)
  proof powers_agree(zeros)
  multiplier.mul_int(@digits)
}

pub fn Periods.is_at_least(self, count: Int) -> Bool {
  claim result == (@elapsed.value() >= count * @period.value())

  @elapsed.compare(@period.mul_int(count)) >= 0
}

// Returns none if that's over `max_cycles_from_epoch` periods, forward or back.
pub fn Periods.place(self, parts: Int) -> Place? {
  require parts >= 1

  claim (result is none) == (@elapsed.value().abs() > 1_000_000_000 * @period.value())
  claim if result is some(place) { place.holds(@elapsed.value(), @period.value(), parts) }

  if @elapsed.abs().compare(@period.mul_int(max_cycles_from_epoch)) > 0 { return none }
  division = @elapsed.mul_int(parts).div_rem_floor(@period) else panic("a period isn't 0")
  passed = division.quotient.to_int() else panic("the cycles are limited")
  Place { cycle: passed.floor_div(parts), part: passed.floor_mod(parts) }
}

// A number as it's written, in units of 1e-400, so that every float is a whole number of them.
pub spec fn exact(number: F64) -> Int {
  (digits, exponent) = number.decimal_digits() else return 0
  digits * 10.power(exponent + 400)
}

spec fn Periods.is_ratio(self, elapsed: Int, period: Int) -> Bool {
  scale = 10.power(@unit + 400)
  scale > 0 and elapsed == @elapsed.value() * scale and period == @period.value() * scale
}

// What's left after the whole cycles is from the part's start, up to but not including its end.
pub spec fn Place.holds(self, elapsed: Int, period: Int, parts: Int) -> Bool {
  rest = elapsed - @cycle * period
  0 <= @part < parts and @part * period <= rest * parts < (@part + 1) * period
}

// The phase is from part / parts, up to but not including (part + 1) / parts.
pub spec fn is_in_part(elapsed: Int, period: Int, part: Int, parts: Int) -> Bool {
  period > 0 and part * period <= elapsed.floor_mod(period) * parts < (part + 1) * period
}

pub proof fn just_one_part_holds_a_phase(place: Place, elapsed: Int, period: Int, parts: Int) {
  require period > 0, place.holds(elapsed, period, parts)

  claim every part in 0..parts {
    is_in_part(elapsed, period, part, parts) == (part == place.part)
  }
}

// The library of big numbers has its own definition of a power.
proof fn powers_agree(exponent: Int) {
  claim big.power(10, exponent) == 10.power(exponent)

  if exponent > 0 { powers_agree(exponent - 1) }
}
