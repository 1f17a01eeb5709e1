// These tests run the real main on a simulated machine.
import math { tau }
import server/scenarios { CommandResult, run_command, write_file }
import ./fold { BinCount }
import ./light_curve { Measurement }
import ./samples {
  Campaign, binary, first_day, model_power, model_scatter, random_times, span_of, wave, with_noise,
}
import ./end_to_end/fixtures { geometry, rr_lyrae }
import ./end_to_end/helpers {
  Frames, Hundredths, ListSize, Tenths, failure, is_usage_error, number_in, read_ranking, rows_of,
  write_star, write_straight_orbit, write_untidy_files,
}

pub fn with_tool(scene: fn()) {
  scenarios.run(
    main,
    autostart: false,
    files: [
      ("earth.csv", "jd,x,y,z\n100,-1,0,0\n190,0,-0.92,-0.4\n"),
      ("raw.csv", "jd,brightness,uncertainty\n100,7,0.1\n"),
      ("done.csv", "bjd,brightness,uncertainty\n100,8,0.2\n2460000.1234567,9,0.3\n"),
    ],
    scene,
  )
}

test "the star's direction has to be complete and in range" with scenarios {
  with_tool(() => {
    expect is_usage_error("correct raw.csv --earth earth.csv --ra 10", "given together")
    expect is_usage_error("correct raw.csv --ra 10 --dec 10", "given together")
    expect is_usage_error("correct raw.csv --earth earth.csv --ra 10 --dec 91", "from -90 to 90")
  })
}

// An eclipsing binary with a period of 1.3 days.
const binary_rows = """
  2460000.193,9.955,0.01 2460000.248,9.813,0.01 2460000.524,10.053,0.01 2460000.704,10.217,0.01
  2460001.227,10.283,0.02 2460001.644,9.687,0.01 2460002.424,10.007,0.01 2460002.505,10.228,0.01
  2460002.545,10.314,0.01 2460002.631,10.342,0.02 2460002.803,9.922,0.01 2460003.05,9.852,0.02
  2460003.328,10.166,0.02 2460003.361,10.098,0.01 2460003.637,9.775,0.02 2460004.156,9.767,0.02
  2460004.715,9.953,0.01 2460005.984,10.055,0.02 2460006.092,9.765,0.01 2460006.297,9.927,0.01
  2460007.14,10.229,0.01 2460008.002,9.939,0.02 2460008.436,10.218,0.02 2460008.735,9.725,0.01
  2460011.199,9.989,0.02 2460011.364,9.691,0.02 2460011.371,9.724,0.02 2460011.51,9.954,0.01
  2460011.944,9.829,0.02 2460012.603,9.783,0.02 2460012.653,9.726,0.01 2460012.742,9.788,0.01
  2460013.561,10.196,0.02 2460013.89,9.762,0.01 2460014.751,9.872,0.01 2460014.902,10.216,0.02
  2460015.083,9.997,0.02 2460015.188,9.742,0.02 2460016.193,10.214,0.02 2460016.628,9.764,0.01
  2460017.361,9.887,0.01 2460017.713,9.948,0.01 2460017.905,9.716,0.01 2460018.5,9.721,0.02
  2460019.162,9.694,0.01 2460020.227,10.151,0.02 2460021.104,9.717,0.02 2460021.752,9.703,0.01
  2460021.771,9.705,0.01 2460022.383,9.719,0.01 2460023.226,10.011,0.01 2460024.285,9.771,0.02
  2460025.997,10.339,0.02 2460026.381,9.72,0.01 2460026.592,10.184,0.01 2460026.859,9.83,0.02
  2460026.949,9.704,0.01 2460027.192,10.201,0.02 2460027.628,9.675,0.02 2460027.715,9.779,0.01
  """

test "a candidate that's half of a binary's period is flagged, and keeps its rank" with scenarios {
  with_tool(() => {
    write_star(binary_rows)
    expect run_command("find star.csv --min-period 0.4 --max-period 3 --top 2") == CommandResult {
      stdout: """
        Measurements: 60 over 27.522 days
        Searched:     periods from 0.4 to 3 days, at 598 frequencies

        Rank  Period (days)  Cycles/day  Power   Amplitude  Flags
          #1  0.64998444     1.5384984   0.9667  0.285      possible alias of an unlisted peak; twice this period (1.2999689) fits better
          #2  0.43161339     2.3168883   0.2053  0.128

        Use --top 5 to see the unlisted peaks.

        """,
    }
  })
}

// Half of this star's period may be listed at any rank, since a faster wave is added to it.
test "each listed candidate is flagged just if a plain model fits twice its period better" (
  seed: u16,
  tenths: Tenths,
  top: ListSize,
) with scenarios {
  with_tool(() => {
    star = binary(random_times(40, 12.0, seed), period: 1.3).map(each => Measurement {
      ..each,
      brightness: each.brightness + F64(tenths) / 20.0 * (tau * 5.0 * each.time / 1.3).sin(),
    })

    write_star(rows_of(star))
    for each in read_ranking(run_command("find star.csv --min-period 0.2 --top {top}").stdout) {
      is_flagged = each.other_flags.any(flag => flag.starts_with("twice this period ("))
      if each.period > span_of(star) / 4.0 {
        expect not is_flagged
        continue
      }

      // The period is printed to eight digits, which can move a scatter a little.
      (doubled, own) = (model_scatter(star, 2.0 * each.period), model_scatter(star, each.period))
      if not doubled.is_near(0.8 * own, 1e-5) { expect is_flagged == (doubled < 0.8 * own) }
    }
  })
}

// The reciprocal of this search's lowest frequency is too large for a float.
test "a candidate of the longest period that can be asked for isn't doubled" with scenarios {
  with_tool(() => {
    write_star(List.filled_by(30, i => "{F64(i) * 1e306},{i},0.1").join(" "))
    outcome = run_command("find star.csv --min-period 1e307 --max-period {F64.max_value()}")
    expect outcome.exit_code == 0 and not outcome.stdout.contains("twice")
  })
}

const week_rows = """
  2460004.25,10.2,0.02 2460000.0,10.0,0.01 2460000.5,10.5,0.03 2460002.625,10.6,0.04
  2460007.5,10.25,0.05 2460003.875,10.25,0.05 2460006.0,10.3,0.1
  """

test "a fold's report has a row for each bin, and a phase on a border is in the later one"
    with scenarios {
  with_tool(() => {
    write_star(week_rows)
    expect run_command("fold star.csv --period 2 --bins 4") == CommandResult {
      stdout: """
        Measurements: 7 over 7.5 days
        Period:       2 days
        Epoch:        2460000.000000 (bjd)

        Phase  Count  Brightness  Uncertainty  Curve
        0.000  3      10.0421     0.00891      *
        0.250  2      10.536      0.024        ........................................*
        0.500  0
        0.750  2      10.25       0.0354       .................*

        Twice this period wasn't tried: that needs 30 different times, over four periods or more.

        """,
    }
  })
}

const july_table = "jd,x,y,z\n2460140.0,0.370981,-0.86844622,-0.37651228\n"
  + "2460141.0,0.3866568,-0.86262523,-0.3739886\n2460142.0,0.40222382,-0.85656135,-0.37135962\n"

const july_nights = "jd,brightness,uncertainty\n2460140.249,7.5,0.02\n2460141.1,7.2,0.02\n"

test "a fold corrects each file by its own mark, and never the epoch" with scenarios {
  with_tool(() => {
    write_file("earth.csv", july_table)
    write_file("nights.csv", july_nights)
    write_star("2460010.3,7.7,0.04 2460010.2495,7.3,0.02", "archive.csv")
    options = "--period 0.5 --epoch 2460000 --bins 2 {rr_lyrae}"
    expect run_command("fold nights.csv archive.csv {options}") == CommandResult {
      stdout: """
        Measurements: 4 over 130.853 days
        Period:       0.5 days
        Epoch:        2460000.000000 (bjd)

        Phase  Count  Brightness  Uncertainty  Curve
        0.000  2      7.25        0.0141       *
        0.500  2      7.54        0.0179       ........................................*

        Twice this period wasn't tried: that needs 30 different times, over four periods or more.

        """,
    }
  })
}

test "a fold on half of a binary's period suggests the whole" with scenarios {
  with_tool(() => {
    write_star(binary_rows)
    expect run_command("fold star.csv --period 0.65 --bins 5") == CommandResult {
      stdout: """
        Measurements: 60 over 27.522 days
        Period:       0.65 days
        Epoch:        2460000.193000 (bjd)

        Phase  Count  Brightness  Uncertainty  Curve
        0.000  23     9.76756     0.0026       *
        0.200  11     9.7804      0.00338      .*
        0.400  9      10.0459     0.00385      .......................*
        0.600  9      10.2431     0.00436      ........................................*
        0.800  8      10.0208     0.00485      .....................*

        Twice this period fits better (scatter 0.0104 against 0.0324). Try --period 1.3.

        """,
    }
  })
}

test "a fold on a binary's whole period doesn't suggest twice that" with scenarios {
  with_tool(() => {
    write_star(binary_rows)
    expect run_command("fold star.csv --period 1.3 --epoch 2460000") == CommandResult {
      stdout: """
        Measurements: 60 over 27.522 days
        Period:       1.3 days
        Epoch:        2460000.000000 (bjd)

        Phase  Count  Brightness  Uncertainty  Curve
        0.000  1      10.342      0.02         ........................................*
        0.050  0
        0.100  1      9.955       0.01         ................*
        0.150  5      9.86136     0.00603      ..........*
        0.200  3      9.719       0.00816      .*
        0.250  3      9.70033     0.00667      *
        0.300  3      9.82844     0.00667      ........*
        0.350  1      9.887       0.01         ............*
        0.400  2      10.0816     0.00894      ........................*
        0.450  5      10.2091     0.00603      ................................*
        0.500  1      10.217      0.01         ................................*
        0.550  3      10.1182     0.00816      ..........................*
        0.600  5      9.96773     0.00603      .................*
        0.650  6      9.7695      0.00577      ....*
        0.700  8      9.70935     0.00392      .*
        0.750  3      9.74389     0.00667      ...*
        0.800  2      9.8575      0.00707      ..........*
        0.850  3      9.99067     0.00577      ..................*
        0.900  3      10.2327     0.00816      .................................*
        0.950  2      10.319      0.00894      .......................................*

        Twice this period isn't clearly better (scatter 0.0102 against 0.0104).

        """,
    }
  })
}

test "a fold that can't be made is refused" with scenarios {
  with_tool(() => {
    write_file("earth.csv", july_table)
    write_file("nights.csv", july_nights + "2460142.5,7.4,0.02\n")
    expect run_command("fold nights.csv --period 0.5 {rr_lyrae}") == failure(
      1,
      "nights.csv: jd 2460142.5 is outside the table of Earth's positions, "
        + "which runs from 2460140 to 2460142",
    )

    write_star("2460010.3,7.7,0.04 2460010.2495,7.3,0.02")
    expect run_command("fold star.csv --period 0.001 --epoch 0") == failure(
      1,
      "bjd 2460010.3 is over 1,000,000,000 cycles of 0.001 days from the epoch, "
        + "so look for a mistyped time, --epoch or --period",
    )

    write_star("")
    expect run_command("fold star.csv --period 1")
      == failure(1, "there are no measurements to fold")
  })
}

test "a fold needs a period above zero, and bins and an epoch that make sense" with scenarios {
  with_tool(() => {
    expect is_usage_error("fold done.csv", "--period")
    for period in ["0", "-1", "x", "inf", "nan", "1e999"] {
      expect is_usage_error("fold done.csv --period {period}", "--period")
    }

    for bins in ["1", "201", "2.5"] {
      expect is_usage_error("fold done.csv --period 1 --bins {bins}", "--bins")
    }

    for epoch in ["x", "inf", "nan", "1e999"] {
      expect is_usage_error("fold done.csv --period 1 --epoch {epoch}", "--epoch")
    }

    expect run_command("fold done.csv --period 1 --bins 200 --epoch -5").stdout.lines().size == 207
  })
}

test "a star that never changes folds flat, with numbers written as in a search" with scenarios {
  with_tool(() => {
    write_star(List.filled_by(2400, i => "{first_day + F64(i)},-0.0,0.1").join(" "))
    expect run_command("fold star.csv --period 2.000000123 --bins 2 --epoch 2459999.5")
      == CommandResult {
        stdout: """
          Measurements: 2,400 over 2399 days
          Period:       2.0000001 days
          Epoch:        2459999.500000 (bjd)

          Phase  Count  Brightness  Uncertainty  Curve
          0.000  1,200  0           0.00289      *
          0.500  1,200  0           0.00289      *

          Twice this period isn't clearly better (scatter 0 against 0).

          """,
      }
  })
}

test "--csv prints each measurement with its cycle and phase" with scenarios {
  with_tool(() => {
    write_star(
      "2460003.25,10.5,0.02 2460000.5,10.1,0.01 2460004.0,9.9,0.03 "
        + "2460005.9999999,10.0,0.02 2460002.0,10.2,0.05"
    )
    expect run_command("fold star.csv --period 2 --epoch 2460004 --csv") == CommandResult {
      stdout: """
        bjd,brightness,uncertainty,cycle,phase
        2460003.25,10.5,0.02,-1,0.625000
        2460000.5,10.1,0.01,-2,0.250000
        2460004,9.9,0.03,0,0.000000
        2460005.9999999,10,0.02,0,0.999999
        2460002,10.2,0.05,-1,0.000000

        """,
    }

    far = run_command("fold star.csv --period 0.001 --epoch 0 --csv")
    expect far.exit_code == 1 and far.stdout.is_empty() and far.stderr.contains("cycles")
    write_star("")
    expect run_command("fold star.csv --period 2 --epoch 0 --csv")
      == failure(1, "there are no measurements to fold")
  })
}

// The table has a wide gap, and each file has a row that's skipped and one that repeats.
test "a fold warns as correct does, and is the same on the output of correct or of --csv" (
  frames: Frames,
  hundredths: Hundredths,
  epoch: i16?,
  bins: BinCount,
  seed: u16,
) with scenarios {
  with_tool(() => {
    stars = List.filled_by(frames.size, i => {
      with_noise(binary(random_times(16, 20.0, Int(seed) + i), period: 0.9), seed)
    })

    orbit = write_straight_orbit(days: 20.0)
    files = "{orbit} {write_untidy_files(stars, frames)}"
    var options = "--period {F64(hundredths) / 100.0} --bins {bins}"
    if epoch is some(days) { options.add(" --epoch {first_day + F64(days) / 10.0}") }
    corrected = run_command("correct {files}")
    report = run_command("fold {files} {options}")
    listing = run_command("fold {files} {options} --csv")
    expect report.exit_code == 0 and report.stderr == corrected.stderr
    expect listing.exit_code == 0 and listing.stderr == corrected.stderr
    expect listing.stdout.lines().map(line => line.split(',').list()[..3].join(","))
      == corrected.stdout.lines().map(line => "{line}")

    // Each printed bin counts the rows whose printed phases it holds, apart from their rounding.
    phases = listing.stdout.lines()[1..].map(line => number_in(line.cut_last(',').1 else "", 0))
    var counted = 0.0
    for i, row in report.stdout.lines()[5..5 + bins] {
      counted += number_in(row, 1)
      end = F64(i + 1) / F64(bins)
      expect F64(phases.count(each => each < end - 1e-6)) <= counted
      expect counted <= F64(phases.count(each => each < end + 1e-6))
    }

    expect counted == F64(17 * frames.size)

    for output in [corrected.stdout, listing.stdout] {
      write_file("again.csv", output)
      again = "fold again.csv {options} {orbit}"
      expect run_command(again).stdout == report.stdout
      expect run_command("{again} --csv").stdout == listing.stdout
    }
  })
}

test "a time of -0 folds as the output of correct does" with scenarios {
  with_tool(() => {
    write_star("-0.0,-0.0,0.1 0.5,1,0.1")
    write_file("again.csv", run_command("correct star.csv").stdout)
    report = run_command("fold star.csv --period 1")
    expect report.stdout.contains(" 0.000000 (bjd)")
    expect run_command("fold again.csv --period 1") == report
  })
}

fn dates_warning(count: Int, total: Int) -> Text {
  "starperiod: warning: the dates left out {count} of {total} measurements\n"
}

test "the dates include both ends, and the rows keep their order" with scenarios {
  with_tool(() => {
    write_star(week_rows)
    expect run_command("correct star.csv --from 2460000.5 --to 2460004.25") == CommandResult {
      stdout: """
        bjd,brightness,uncertainty
        2460004.25,10.2,0.02
        2460000.5,10.5,0.03
        2460002.625,10.6,0.04
        2460003.875,10.25,0.05

        """,
      stderr: dates_warning(3, 7),
    }

    expect run_command("correct star.csv --from 2460006 --to 2460006") == CommandResult {
      stdout: "bjd,brightness,uncertainty\n2460006,10.3,0.1\n",
      stderr: dates_warning(6, 7),
    }

    expect run_command("correct star.csv --from 2460000 --to 2460007.5")
      == CommandResult { stdout: run_command("correct star.csv").stdout }
  })
}

test "a fold's count, span and epoch go by the measurements between the dates" with scenarios {
  with_tool(() => {
    write_star(week_rows)
    expect run_command("fold star.csv --period 2 --bins 4 --from 2460002") == CommandResult {
      stdout: """
        Measurements: 5 over 4.875 days
        Period:       2 days
        Epoch:        2460002.625000 (bjd)

        Phase  Count  Brightness  Uncertainty  Curve
        0.000  1      10.6        0.04         ........................................*
        0.250  1      10.25       0.05         .....*
        0.500  2      10.26       0.0447       ......*
        0.750  1      10.2        0.02         *

        Twice this period wasn't tried: that needs 30 different times, over four periods or more.

        """,
      stderr: dates_warning(2, 7),
    }
  })
}

test "the dates apply to all the files, and the epoch may lie outside them" with scenarios {
  with_tool(() => {
    write_file("earth.csv", july_table)
    write_file("nights.csv", july_nights)
    write_star("2460010.3,7.7,0.04 2460010.2495,7.3,0.02")
    options = "--period 0.5 --epoch 2460200 --csv {rr_lyrae} --to 2460140.7"
    expect run_command("fold nights.csv star.csv {options}") == CommandResult {
      stdout: """
        bjd,brightness,uncertainty,cycle,phase
        2460140.251527159,7.5,0.02,-120,0.503054
        2460010.3,7.7,0.04,-380,0.600000
        2460010.2495,7.3,0.02,-380,0.499000

        """,
      stderr: dates_warning(1, 4),
    }
  })
}

const two_seasons_rows = """
  2460000.468,10.24,0.02 2460000.527,10.267,0.02 2460002.34,9.685,0.02 2460004.358,10.168,0.02
  2460004.392,10.133,0.02 2460004.517,10.049,0.02 2460007.348,10.231,0.02 2460007.448,10.156,0.02
  2460012.46,10.049,0.02 2460012.482,10.027,0.02 2460015.365,9.899,0.02 2460016.397,10.287,0.02
  2460018.311,9.836,0.02 2460018.316,9.855,0.02 2460018.411,9.892,0.02 2460019.419,10.296,0.02
  2460019.48,10.288,0.02 2460022.418,10.325,0.02 2460024.308,9.738,0.02 2460025.53,10.27,0.02
  2460026.437,9.936,0.02 2460027.367,9.758,0.02 2460028.397,10.245,0.02 2460029.334,10.066,0.02
  2460366.377,10.193,0.02 2460366.394,10.173,0.02 2460367.386,9.727,0.02 2460367.403,9.714,0.02
  2460367.421,9.685,0.02 2460369.305,10.313,0.02 2460373.371,10.074,0.02 2460373.426,10.046,0.02
  2460378.492,9.952,0.02 2460383.383,10.153,0.02 2460384.454,9.746,0.02 2460385.353,9.963,0.02
  2460385.547,10.065,0.02 2460391.547,9.735,0.02 2460392.33,10.043,0.02 2460393.53,10.186,0.02
  """

test "a search of one season goes by that season's span" with scenarios {
  with_tool(() => {
    write_star(two_seasons_rows)
    expect run_command("find star.csv --min-period 0.5 --top 2 --from 2460300") == CommandResult {
      stdout: """
        Measurements: 16 over 27.153 days
        Searched:     periods from 0.5 to 27.153 days, at 535 frequencies

        Rank  Period (days)  Cycles/day  Power   Amplitude  Flags
          #1  3.4008532      0.29404386  0.9932  0.294      possible alias of #2; possible alias of an unlisted peak
          #2  0.77472976     1.2907727   0.8025  0.248      possible alias of #1; possible alias of an unlisted peak

        Possible aliases (either one of a pair may be an echo of the observing schedule):
          #1 and #2 differ by about 0.9967 cycles/day, a 1.003-day rhythm of strength 0.92
        Use --top 5 to see the unlisted peaks.

        """,
      stderr: dates_warning(24, 40),
    }
  })
}

test "dates that leave too few measurements still get their warning" with scenarios {
  with_tool(() => {
    write_star(week_rows)
    expect run_command("correct star.csv --to 60004")
      == CommandResult { stdout: "bjd,brightness,uncertainty\n", stderr: dates_warning(7, 7) }
    expect run_command("fold star.csv --period 2 --to 60004") == CommandResult {
      exit_code: 1,
      stderr: dates_warning(7, 7) + "starperiod: there are no measurements to fold\n",
    }

    for (dates, left_out) in [("--from 2460004", 4), ("--to 60004", 7)] {
      expect run_command("find star.csv {dates}") == CommandResult {
        exit_code: 1,
        stderr: dates_warning(left_out, 7)
          + "starperiod: a period needs measurements at 4 or more different times\n",
      }
    }
  })
}

const commands: List<Text> = ["find", "fold --period 2", "correct"]

test "each command's help gives the dates, which have to be numbers and in order" with scenarios {
  command = each(commands)
  with_tool(() => {
    expect is_usage_error("{command} done.csv --from 2460005 --to 2460001", "can't be after --to")
    for option in ["--from", "--to"] {
      expect run_command("--help").stdout.contains("{option} DATE")
      expect run_command("{command} --help").stdout.contains("{option} DATE")
      for date in ["x", "2023-07-15", "inf", "nan", "1e999"] {
        expect is_usage_error("{command} done.csv {option} {date}", option)
      }
    }
  })
}

// The jd of raw.csv is 100, and its corrected time is 8 minutes later.
test "the dates go by the corrected time, as correct prints it" with scenarios {
  with_tool(() => {
    correct = "correct raw.csv {geometry}"
    expect run_command("{correct} --from 100.00577551833143 --to 100.00577551833143")
      == CommandResult { stdout: "bjd,brightness,uncertainty\n100.00577551833143,7,0.1\n" }
    expect run_command("{correct} --to 100") == CommandResult {
      stdout: "bjd,brightness,uncertainty\n",
      stderr: "starperiod: warning: the dates left out 1 of 1 measurement\n",
    }
  })
}

test "a row that can't be read or corrected is refused, even outside the dates" with scenarios {
  command = each(commands)
  with_tool(() => {
    write_file("late.csv", "jd,brightness,uncertainty\n100,7,0.1\n900,7,0.1\n")
    expect run_command("{command} late.csv {geometry} --to 150") == failure(
      1,
      "late.csv: jd 900 is outside the table of Earth's positions, which runs from 100 to 190",
    )

    write_star("100,7,0.1 900,7,x")
    expect run_command("{command} star.csv --to 150")
      == failure(1, "star.csv: line 3: uncertainty must be a number, but it's \"x\"")
  })
}

// Where a date lies, beside one measurement's corrected time.
table Nudge | days: F64 {
  on_it     | 0.0
  before_it | -1e-9
  after_it  | 1e-9
}

data DrawnDate { row: u8, nudge: Nudge }

fn DrawnDate.among(self, times: [F64]) -> F64 { times[Int(@row) % times.size] + @nudge.days }

// The model is the user, who deletes rows from each file by hand. The table has a wide gap, and
// each file has a row that's skipped and one that repeats.
test "dates give the answer that deleting the other rows does, and only add their own warning" (
  frames: Frames,
  start: DrawnDate?,
  end: DrawnDate?,
  seed: u16,
) with scenarios {
  with_tool(() => {
    stars = List.filled_by(frames.size, i => {
      binary(random_times(24, 20.0, Int(seed) + i), period: 2.6)
    })

    files = "{write_straight_orbit(days: 20.0)} {write_untidy_files(stars, frames)}"
    whole = run_command("correct {files}")
    write_file("copy.csv", whole.stdout)
    times = whole.stdout.lines()[1..].map(line => number_in(line.cut(',').0, 0))
    var from = start.map(date => date.among(times)), to = end.map(date => date.among(times))
    if from is some(first) and to is some(last) and first > last { swap(edit from, edit to) }
    dates = (from.map(date => " --from {date}") else "") + (to.map(date => " --to {date}") else "")
    tried = ["correct", "fold --period 1.3", "fold --period 1.3 --csv", "find --min-period 1"]
    outcomes = tried.map(command => run_command("{command} {files}{dates}"))

    var row = 0, deleted = 0
    for i, star in stars {
      var kept = List<Measurement>()
      for each in star + [star[0]] {
        is_early = from is some(first) and times[row] < first
        is_late = to is some(last) and times[row] > last
        if is_early or is_late { deleted += 1 } else { kept.push(each) }
        row += 1
      }

      write_star(rows_of(kept), "{i}.csv", frames[i])
    }

    warnings = whole.stderr + if deleted > 0 { dates_warning(deleted, times.size) } else { "" }
    for i, command in tried {
      by_hand = run_command("{command} {files}")

      // A refusal, or the warning of a slow star, goes by the measurements that are used.
      last = by_hand.stderr.lines()
        .map(line => "{line}\n")
        .filter(line => not line.contains(": warning: ") or line == slow_warning)
      stderr = warnings + last.join("")
      expect outcomes[i] == CommandResult { ..by_hand, stderr }
      expect run_command("{command} copy.csv{dates}").stdout == by_hand.stdout
    }
  })
}

// One season of a star with a period of 400 days, and then the three years after it.
const slow_season_rows = """
  2460000.464,10.06,0.05 2460002.487,10.14,0.05 2460009.452,10.29,0.05 2460017.406,10.47,0.05
  2460025.476,10.74,0.05 2460030.403,10.9,0.05 2460031.487,10.87,0.05 2460034.488,11.04,0.05
  2460048.471,11.42,0.05 2460051.48,11.42,0.05 2460061.444,11.74,0.05 2460070.41,11.75,0.05
  2460071.414,11.83,0.05 2460075.444,11.98,0.05 2460076.463,11.85,0.05 2460078.439,11.94,0.05
  2460081.435,11.86,0.05 2460084.49,11.91,0.05 2460086.468,12.04,0.05 2460091.499,11.94,0.05
  2460092.467,12.04,0.05 2460093.496,12.07,0.05 2460096.49,11.93,0.05 2460099.421,11.97,0.05
  """

const slow_later_rows = """
  2460180.483,10.57,0.05 2460250.406,8.56,0.05 2460320.485,8.12,0.05 2460390.48,9.7,0.05
  2460460.441,11.65,0.05 2460530.477,11.81,0.05 2460600.487,10.05,0.05 2460670.404,8.23,0.05
  2460740.472,8.34,0.05 2460810.498,10.42,0.05 2460880.451,11.95,0.05 2460950.408,11.4,0.05
  2461020.46,9.4,0.05 2461090.441,8.03,0.05 2461160.461,8.84,0.05
  """

const slow_warning = "starperiod: warning: the period may be longer than the span of the "
  + "measurements, so try a larger --max-period\n"

test "one season of a slow star gets a warning after any others, and the same report"
    with scenarios {
  with_tool(() => {
    stdout = """
      Measurements: 24 over 98.957 days
      Searched:     periods from 0.05 to 98.957 days, at 19,783 frequencies

      Rank  Period (days)  Cycles/day  Power   Amplitude  Flags
        #1  0.99459707     1.0054323   0.9671  0.898      possible alias of an unlisted peak

      Use --top 5 to see the unlisted peaks.

      """

    write_star(slow_season_rows)
    expect run_command("find star.csv --top 1") == CommandResult { stdout, stderr: slow_warning }

    write_star("{slow_season_rows} {slow_later_rows}")
    expect run_command("find star.csv --to 2460100 --top 1")
      == CommandResult { stdout, stderr: dates_warning(15, 39) + slow_warning }
    expect run_command("find star.csv").stderr.is_empty()
  })
}

type Spans = Int where 1 <= it <= 40

// The periods run from a quarter of the span to ten times it, so the rule goes both ways.
test "the warning of a slow star comes just if a plain model fits twice the span nearly as well" (
  campaign: Campaign,
  quarter_spans: Spans,
  top: ListSize,
  seed: u16,
) with scenarios {
  with_tool(() => {
    times = campaign.times(seed)
    star = with_noise(wave(times, period: F64(campaign.days * quarter_spans) / 4.0), seed)
    write_star(rows_of(star))
    search = "find star.csv --min-period 0.6 --top {top}"
    outcome = run_command(search)
    expect outcome.exit_code == 0

    // The frequency is printed to eight digits, which can move its power a little.
    best = model_power(star, read_ranking(outcome.stdout)[0].frequency)
    slow = model_power(star, 0.5 / span_of(star))
    if not slow.is_near(0.9 * best, 1e-4) {
      expect outcome.stderr == if slow > 0.9 * best { slow_warning } else { "" }
    }

    // The same range, when it's asked for, gives the same report and never the warning.
    expect run_command("{search} --max-period {span_of(star)}")
      == CommandResult { stdout: outcome.stdout }
  })
}
