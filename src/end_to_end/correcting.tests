// Correcting each file once, and the warnings about Earth's table.
import math { tau }
import server/scenarios { CommandResult, run_command, write_file }
import ../light_curve { Measurement }
import ../main { with_tool }
import ../samples { first_day, random_times, wave }
import ./fixtures { geometry, july_table, june_21, rr_lyrae, two_raw_rows }
import ./helpers {
  Frames, Hundredths, failure, read_ranking, rows_of, write_star, write_straight_orbit,
}

test "each file is corrected or left alone, by its own mark" with scenarios {
  with_tool(() => {
    once = run_command("correct raw.csv done.csv {geometry}")
    expect once == CommandResult {
      stdout: "bjd,brightness,uncertainty\n"
        + "100.00577551833143,7,0.1\n100,8,0.2\n2460000.1234567,9,0.3\n",
    }

    write_file("once.csv", once.stdout)
    expect run_command("correct once.csv {geometry}") == once
    expect run_command("correct once.csv") == once
  })
}

test "the table covers its first and last times, and a file with both columns counts as corrected"
    with scenarios {
  with_tool(() => {
    write_file("earth.csv", july_table)
    write_star("2460142.0,7.4,0.02 2460140.0,7.5,0.02 2460141.25,7.2,0.03", "nights.csv", :earth)
    write_file("both.csv", "jd,bjd,brightness,uncertainty\n2460010.3,2460010.2987,7.7,0.04\n")
    options = "--earth earth.csv --ra 18:30:00 --dec -00:30:00"
    expect run_command("correct nights.csv both.csv {options}") == CommandResult {
      stdout: """
        bjd,brightness,uncertainty
        2460142.0052265003,7.4,0.02
        2460140.0052712597,7.5,0.02
        2460141.255243839,7.2,0.03
        2460010.2987,7.7,0.04

        """,
    }
  })
}

test "times that can't be corrected are refused, and nothing is printed" with scenarios {
  with_tool(() => {
    write_file("late.csv", "jd,brightness,uncertainty\n150,7,0.1\n190.5,7,0.1\n")
    expect run_command("correct raw.csv late.csv {geometry}") == failure(
      1,
      "late.csv: jd 190.5 is outside the table of Earth's positions, which runs from 100 to 190",
    )
    expect run_command("correct done.csv raw.csv") == failure(
      1,
      "raw.csv: its times aren't marked as corrected, so give --earth, --ra and --dec",
    )
  })
}

// Earth's orbit shifts the times by up to a fifth of this star's 43-minute period.
test "a fast star fits exactly only if each of its files is corrected once" with scenarios {
  with_tool(() => {
    offset_on = List.filled_by(201, day => (tau * F64(day) / 365.25).cos())
    rows = List.filled_by(201, day => "{first_day + F64(day)},{offset_on[day]},0,0\n")
    write_file("orbit.csv", "jd,x,y,z\n" + rows.join(""))
    seen = wave(random_times(30, 199.0, 1).map(time => time + 0.5), period: 0.03).map(each => {
      offset = (tau * (each.time - first_day) / 365.25).cos()
      Measurement { ..each, time: each.time - offset * 499.004784 / 86_400.0 }
    })

    write_star(rows_of(seen), "seen.csv", :earth)
    write_star(rows_of(seen), "mismarked.csv")
    write_star(rows_of(wave(random_times(30, 400.0, 2), period: 0.03)), "archive.csv")

    options = "--earth orbit.csv --ra 0 --dec 0 --min-period 0.0299 --max-period 0.0301 --top 1"
    best = read_ranking(run_command("find seen.csv archive.csv {options}").stdout)[0]
    expect best.period.is_near(0.03, 1e-8) and best.power == 1.0

    smeared = read_ranking(run_command("find mismarked.csv archive.csv {options}").stdout)[0]
    expect smeared.power < 0.9
  })
}

// Each file is a season of one star. Earth runs along a straight line, so the time at which it saw
// the light can be worked out exactly. It's up to 8 minutes from the barycenter's.
test "a star's period comes out exactly, however its files are split and marked" (
  frames: Frames,
  hundredths: Hundredths,
  seed: u16,
) with scenarios {
  with_tool(() => {
    orbit = write_straight_orbit(days: 10.0)
    period = F64(hundredths) / 100.0
    var names = ""
    for i, frame in frames {
      seen = random_times(8, 10.0, Int(seed) + i)
      arrived = seen.map(time => time + ((time - first_day) / 5.0 - 1.0) * 499.004784 / 86_400.0)
      star = wave(arrived, period, uncertainty: 0.1 * F64(i + 1))
      as_seen = List.filled_by(8, row => Measurement { ..star[row], time: seen[row] })
      write_star(rows_of(if frame is :earth { as_seen } else { star }), "{i}.csv", frame)
      names.add("{i}.csv ")
    }

    options = "{orbit} --min-period 0.25 --max-period 0.7 --top 1"
    report = run_command("find {names}{options}").stdout
    expect report.starts_with("Measurements: {8 * frames.size} over ")
    best = read_ranking(report)[0]
    expect best.period.is_near(period, 2e-8) and best.power == 1.0
  })
}

test "a wide gap in the table gets a warning, if it's used" with scenarios {
  with_tool(() => {
    write_file("gap.csv", "jd,brightness,uncertainty\n150,7,0.1\n")
    outcome = run_command("correct gap.csv {geometry}")
    expect outcome.exit_code == 0 and outcome.stdout.lines().size == 2
    expect outcome.stderr
      == "starperiod: warning: gap.csv: Earth's positions are up to 90.0 days apart at its times, "
        + "so their corrections may be off by seconds or more\n"
  })
}

test "a gap gets a warning as soon as it's over 10 days" with scenarios {
  with_tool(() => {
    write_file("star.csv", "jd,brightness,uncertainty\n2461218.0,7.61,0.02\n")
    write_file("earth.csv", "jd,x,y,z\n{june_21}\n2461223.5,0.17137326,-0.9195724,-0.39867788\n")
    expect run_command("correct star.csv {rr_lyrae}") == CommandResult {
      stdout: "bjd,brightness,uncertainty\n2461218.0022022794,7.61,0.02\n",
      stderr: "starperiod: warning: star.csv: Earth's positions are up to 11.0 days apart at its "
        + "times, so their corrections may be off by seconds or more\n",
    }

    for (last_day, is_wide) in [(2461222.5, false), (2461222.500001, true)] {
      write_file("earth.csv", "jd,x,y,z\n{june_21}\n{last_day},0.155,-0.922,-0.4\n")
      outcome = run_command("correct star.csv {rr_lyrae}")
      expect outcome.exit_code == 0 and outcome.stderr.contains("days apart") == is_wide
    }
  })
}

const table_warning = "starperiod: warning: earth.csv: these don't look like Earth's positions, "
  + "which should be in astronomical units on equatorial axes\n"

test "a table on ecliptic axes gets a warning, and is still used" with scenarios {
  with_tool(() => {
    write_file("star.csv", two_raw_rows)
    write_file(
      "earth.csv",
      "jd,x,y,z\n2461212.5,-0.01385632,-1.01624638,0.0\n2461213.5,0.00305878,-1.01640426,0.0\n",
    )
    expect run_command("correct star.csv {rr_lyrae}") == CommandResult {
      stdout: "bjd,brightness,uncertainty\n"
        + "2461212.7539970106,7.61,0.02\n2461213.2540103863,7.93,0.03\n",
      stderr: table_warning,
    }
  })
}

// A way to get Earth's positions wrong. `tilt` is the angle in degrees from the orbit to the x-y
// plane, and `scale` is an au in the table's unit.
table Mistake | tilt: F64 | scale: F64 {
  no_mistake  | 23.439    | 1.0
  ecliptic    | 0.0       | 1.0
  south_up    | -23.439   | 1.0
  y_for_z     | 66.561    | 1.0
  light_days  | 23.439    | 0.005776
  hundred_gm  | 23.439    | 1.496
}

// The harm would be to trust a wrong table, or to doubt a right one. This knows Earth's orbit, and
// not the rule's limits. The mistake may be only in the table's first or last ten days.
test "a table of Earth's real orbit gets one warning if it has a mistake, and else none" (
  mistake: Mistake,
  start: u16,
  is_in_first_part: Bool,
  is_in_last_part: Bool,
  is_search: Bool,
) with scenarios {
  with_tool(() => {
    rows = List.filled_by(31, day => {
      is_wrong = (day <= 10 and is_in_first_part) or (day >= 20 and is_in_last_part)
      made = if is_wrong { mistake } else { Mistake.no_mistake }
      longitude = tau * F64(Int(start) + day) / 365.25
      distance = made.scale * (1.0 - 0.0167 * (longitude - 1.8).cos())
      (x, y) = (distance * longitude.cos(), distance * longitude.sin())
      tilt = made.tilt.to_radians()
      "{first_day + F64(day)},{x},{y * tilt.cos()},{y * tilt.sin()}\n"
    })

    write_file("earth.csv", "jd,x,y,z\n" + rows.join(""))
    write_star(rows_of(wave(random_times(5, 30.0, 1), period: 2.5)), "a.csv", :earth)
    write_star(rows_of(wave(random_times(5, 30.0, 2), period: 2.5)), "b.csv", :earth)
    command = if is_search { "find --min-period 9" } else { "correct" }
    outcome = run_command("{command} a.csv b.csv {rr_lyrae}")
    has_mistake = mistake is not :no_mistake and (is_in_first_part or is_in_last_part)
    expect outcome.exit_code == 0
    expect outcome.stderr == if has_mistake { table_warning } else { "" }
  })
}
