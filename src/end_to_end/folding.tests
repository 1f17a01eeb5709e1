// The report of `fold`, its --csv, and the folds it refuses.
import server/scenarios { CommandResult, run_command, write_file }
import ../fold { BinCount }
import ../main { with_tool }
import ../samples { binary, first_day, random_times, with_noise }
import ./fixtures { july_nights, july_table, rr_lyrae, week_rows }
import ./helpers {
  Frames, Hundredths, failure, number_in, write_star, write_straight_orbit, write_untidy_files,
}

test "a fold's report has a row for each bin, and a phase on a border is in the later one"
    with scenarios {
  with_tool(() => {
    write_star(week_rows)
    expect run_command("fold star.csv --period 2 --bins 4") == CommandResult {
      stdout: """
        Measurements: 7 over 7.5 days
        Period:       2 days
        Epoch:        2460000.000000 (bjd)

        Phase  Count  Brightness  Uncertainty  Curve
        0.000  3      10.0421     0.00891      *
        0.250  2      10.536      0.024        ........................................*
        0.500  0
        0.750  2      10.25       0.0354       .................*

        Twice this period wasn't tried: that needs 30 different times, over four periods or more.

        """,
    }
  })
}

test "one measurement is enough, and 0.3 days is three whole periods of 0.1" with scenarios {
  with_tool(() => {
    write_star("2460000.3,7.25,0.02")
    expect run_command("fold star.csv --period 0.1 --epoch 2460000 --bins 2") == CommandResult {
      stdout: """
        Measurements: 1 over 0 days
        Period:       0.1 days
        Epoch:        2460000.000000 (bjd)

        Phase  Count  Brightness  Uncertainty  Curve
        0.000  1      7.25        0.02         *
        0.500  0

        Twice this period wasn't tried: that needs 30 different times, over four periods or more.

        """,
    }
  })
}

test "a star that never changes folds flat, with numbers written as in a search" with scenarios {
  with_tool(() => {
    write_star(List.filled_by(2400, i => "{first_day + F64(i)},-0.0,0.1").join(" "))
    expect run_command("fold star.csv --period 2.000000123 --bins 2 --epoch 2459999.5")
      == CommandResult {
        stdout: """
          Measurements: 2,400 over 2399 days
          Period:       2.0000001 days
          Epoch:        2459999.500000 (bjd)

          Phase  Count  Brightness  Uncertainty  Curve
          0.000  1,200  0           0.00289      *
          0.500  1,200  0           0.00289      *

          Twice this period isn't clearly better (scatter 0 against 0).

          """,
      }
  })
}

test "--csv prints each measurement with its cycle and phase" with scenarios {
  with_tool(() => {
    write_star(
      "2460003.25,10.5,0.02 2460000.5,10.1,0.01 2460004.0,9.9,0.03 "
        + "2460005.9999999,10.0,0.02 2460002.0,10.2,0.05"
    )
    expect run_command("fold star.csv --period 2 --epoch 2460004 --csv") == CommandResult {
      stdout: """
        bjd,brightness,uncertainty,cycle,phase
        2460003.25,10.5,0.02,-1,0.625000
        2460000.5,10.1,0.01,-2,0.250000
        2460004,9.9,0.03,0,0.000000
        2460005.9999999,10,0.02,0,0.999999
        2460002,10.2,0.05,-1,0.000000

        """,
    }

    far = run_command("fold star.csv --period 0.001 --epoch 0 --csv")
    expect far.exit_code == 1 and far.stdout.is_empty() and far.stderr.contains("cycles")
    write_star("")
    expect run_command("fold star.csv --period 2 --epoch 0 --csv")
      == failure(1, "there are no measurements to fold")
  })
}

test "a fold corrects each file by its own mark, and never the epoch" with scenarios {
  with_tool(() => {
    write_file("earth.csv", july_table)
    write_file("nights.csv", july_nights)
    write_star("2460010.3,7.7,0.04 2460010.2495,7.3,0.02", "archive.csv")
    options = "--period 0.5 --epoch 2460000 --bins 2 {rr_lyrae}"
    expect run_command("fold nights.csv archive.csv {options}") == CommandResult {
      stdout: """
        Measurements: 4 over 130.853 days
        Period:       0.5 days
        Epoch:        2460000.000000 (bjd)

        Phase  Count  Brightness  Uncertainty  Curve
        0.000  2      7.25        0.0141       *
        0.500  2      7.54        0.0179       ........................................*

        Twice this period wasn't tried: that needs 30 different times, over four periods or more.

        """,
    }
  })
}

// The table has a wide gap, and each file has a row that's skipped and one that repeats.
test "a fold warns as correct does, and is the same on the output of correct or of --csv" (
  frames: Frames,
  hundredths: Hundredths,
  epoch: i16?,
  bins: BinCount,
  seed: u16,
) with scenarios {
  with_tool(() => {
    stars = List.filled_by(frames.size, i => {
      with_noise(binary(random_times(16, 20.0, Int(seed) + i), period: 0.9), seed)
    })

    orbit = write_straight_orbit(days: 20.0)
    files = "{orbit} {write_untidy_files(stars, frames)}"
    var options = "--period {F64(hundredths) / 100.0} --bins {bins}"
    if epoch is some(days) { options.add(" --epoch {first_day + F64(days) / 10.0}") }
    corrected = run_command("correct {files}")
    report = run_command("fold {files} {options}")
    listing = run_command("fold {files} {options} --csv")
    expect report.exit_code == 0 and report.stderr == corrected.stderr
    expect listing.exit_code == 0 and listing.stderr == corrected.stderr
    expect listing.stdout.lines().map(line => line.split(',').list()[..3].join(","))
      == corrected.stdout.lines().map(line => "{line}")

    // Each printed bin counts the rows whose printed phases it holds, apart from their rounding.
    phases = listing.stdout.lines()[1..].map(line => number_in(line.cut_last(',').1 else "", 0))
    var counted = 0.0
    for i, row in report.stdout.lines()[5..5 + bins] {
      counted += number_in(row, 1)
      end = F64(i + 1) / F64(bins)
      expect F64(phases.count(each => each < end - 1e-6)) <= counted
      expect counted <= F64(phases.count(each => each < end + 1e-6))
    }

    expect counted == F64(17 * frames.size)

    for output in [corrected.stdout, listing.stdout] {
      write_file("again.csv", output)
      again = "fold again.csv {options} {orbit}"
      expect run_command(again).stdout == report.stdout
      expect run_command("{again} --csv").stdout == listing.stdout
    }
  })
}

test "a time of -0 folds as the output of correct does" with scenarios {
  with_tool(() => {
    write_star("-0.0,-0.0,0.1 0.5,1,0.1")
    write_file("again.csv", run_command("correct star.csv").stdout)
    report = run_command("fold star.csv --period 1")
    expect report.stdout.contains(" 0.000000 (bjd)")
    expect run_command("fold again.csv --period 1") == report
  })
}

test "a fold that can't be made is refused" with scenarios {
  with_tool(() => {
    write_file("earth.csv", july_table)
    write_file("nights.csv", july_nights + "2460142.5,7.4,0.02\n")
    expect run_command("fold nights.csv --period 0.5 {rr_lyrae}") == failure(
      1,
      "nights.csv: jd 2460142.5 is outside the table of Earth's positions, "
        + "which runs from 2460140 to 2460142",
    )

    write_star("2460010.3,7.7,0.04 2460010.2495,7.3,0.02")
    expect run_command("fold star.csv --period 0.001 --epoch 0") == failure(
      1,
      "bjd 2460010.3 is over 1,000,000,000 cycles of 0.001 days from the epoch, "
        + "so look for a mistyped time, --epoch or --period",
    )

    write_star("")
    expect run_command("fold star.csv --period 1")
      == failure(1, "there are no measurements to fold")
  })
}
