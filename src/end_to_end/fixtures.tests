// The data and the warnings that the tests of more than one subject use.

// On day 100 of the table that `with_tool` writes, Earth is 1 au toward this star.
pub const geometry = "--earth earth.csv --ra 12:00:00 --dec -00:00:00"

// A real row of Earth's positions, and a real star.
pub const june_21 = "2461212.5,-0.01385632,-0.93238988,-0.40423486"
pub const rr_lyrae = "--earth earth.csv --ra 291.37 --dec 42.78"

pub const two_raw_rows = "jd,brightness,uncertainty\n2461212.75,7.61,0.02\n2461213.25,7.93,0.03\n"

pub fn dates_warning(count: Int, total: Int) -> Text {
  "starperiod: warning: the dates left out {count} of {total} measurements\n"
}

pub const slow_warning = "starperiod: warning: the period may be longer than the span of the "
  + "measurements, so try a larger --max-period\n"
