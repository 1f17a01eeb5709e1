fn place_of(time: F64, epoch: F64, period: Period, parts: Int) -> (Int, Int)? {
  place = try periods_between(epoch, time, period).place(parts)
  (place.cycle, place.part)
}

test "a cycle is the whole number at or below, before the epoch too" {
  expect place_of(2460004.0, epoch: 2460004.0, period: 2.0, parts: 8) == (0, 0)
  expect place_of(2460009.3, epoch: 2460004.0, period: 2.0, parts: 8) == (2, 5)
  expect place_of(2460003.25, epoch: 2460004.0, period: 2.0, parts: 8) == (-1, 5)
  expect place_of(2460002.0, epoch: 2460004.0, period: 2.0, parts: 8) == (-1, 0)
}

test "a border that floats can't hold is still in the later part" {
  expect place_of(2460000.3, epoch: 2460000.0, period: 0.1, parts: 20) == (3, 0)
  expect place_of(2460000.299999999, epoch: 2460000.0, period: 0.1, parts: 20) == (2, 19)
  expect place_of(0.29, epoch: 0.0, period: 1.0, parts: 100) == (0, 29)
}

test "a phase stays below 1, however little the time is before the epoch" {
  expect place_of(-5e-324, epoch: 0.0, period: 1e308, parts: 200) == (-1, 199)
  expect place_of(-1.5e308, epoch: 1.5e308, period: 1e308, parts: 200) == (-3, 0)
}

test "a billion periods is as far as a time may be, on either side" {
  expect place_of(3e6, epoch: 0.0, period: 0.003, parts: 20) == (1_000_000_000, 0)
  expect place_of(0.0, epoch: 3e6, period: 0.003, parts: 20) == (-1_000_000_000, 0)
  expect place_of(3e6, epoch: -1e-30, period: 0.003, parts: 20) is none
  expect place_of(-1e-30, epoch: 3e6, period: 0.003, parts: 20) is none
  expect place_of(1e308, epoch: 0.0, period: 5e-324, parts: 20) is none
}

test "a span of just four periods counts as four" {
  expect periods_between(2460000.1, 2460000.5, 0.1).is_at_least(4)
  expect not periods_between(2460000.1, 2460000.499999999, 0.1).is_at_least(4)
}

type Parts = Int where 1 <= it <= 200
type Ticks = Int where 1 <= it <= 5000
type Places = Int where 0 <= it <= 8

// The time is built from its place, in whole ticks of the last decimal place.
test "a part holds its first tick and its last" (
  cycle: i16,
  parts: Parts,
  choice: u8,
  part_ticks: Ticks,
  epoch_ticks: i32,
  places: Places,
) {
  part = Int(choice) % parts
  start = Int(epoch_ticks) + (Int(cycle) * parts + part) * part_ticks
  time = F64.from_decimal(start + each(0, part_ticks - 1), -places)
  epoch = F64.from_decimal(epoch_ticks, -places)
  period = F64.from_decimal(parts * part_ticks, -places)
  expect place_of(time, epoch, period, parts) == (Int(cycle), part)
}
