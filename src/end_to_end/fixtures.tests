// The data and the warnings that the tests of more than one subject use.

// On day 100 of the table that `with_tool` writes, Earth is 1 au toward this star.
pub const geometry = "--earth earth.csv --ra 12:00:00 --dec -00:00:00"

// A real row of Earth's positions, and a real star.
pub const june_21 = "2461212.5,-0.01385632,-0.93238988,-0.40423486"
pub const rr_lyrae = "--earth earth.csv --ra 291.37 --dec 42.78"

pub const two_raw_rows = "jd,brightness,uncertainty\n2461212.75,7.61,0.02\n2461213.25,7.93,0.03\n"

pub fn dates_warning(count: Int, total: Int) -> Text {
  "starperiod: warning: the dates left out {count} of {total} measurements\n"
}

pub const slow_warning = "starperiod: warning: the period may be longer than the span of the "
  + "measurements, so try a larger --max-period\n"

pub const week_rows = """
  2460004.25,10.2,0.02 2460000.0,10.0,0.01 2460000.5,10.5,0.03 2460002.625,10.6,0.04
  2460007.5,10.25,0.05 2460003.875,10.25,0.05 2460006.0,10.3,0.1
  """

pub const july_table = "jd,x,y,z\n2460140.0,0.370981,-0.86844622,-0.37651228\n"
  + "2460141.0,0.3866568,-0.86262523,-0.3739886\n2460142.0,0.40222382,-0.85656135,-0.37135962\n"

pub const july_nights = "jd,brightness,uncertainty\n2460140.249,7.5,0.02\n2460141.1,7.2,0.02\n"

pub const commands: List<Text> = ["find", "fold --period 2", "correct"]
