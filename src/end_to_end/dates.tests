// Using only the measurements between --from and --to.
import server/scenarios { CommandResult, run_command, write_file }
import ../light_curve { Measurement }
import ../main { with_tool }
import ../samples { binary, random_times }
import ./fixtures {
  commands, dates_warning, geometry, july_nights, july_table, rr_lyrae, slow_warning, week_rows,
}
import ./helpers {
  Frames, failure, number_in, rows_of, write_star, write_straight_orbit, write_untidy_files,
}

test "the dates include both ends, and the rows keep their order" with scenarios {
  with_tool(() => {
    write_star(week_rows)
    expect run_command("correct star.csv --from 2460000.5 --to 2460004.25") == CommandResult {
      stdout: """
        bjd,brightness,uncertainty
        2460004.25,10.2,0.02
        2460000.5,10.5,0.03
        2460002.625,10.6,0.04
        2460003.875,10.25,0.05

        """,
      stderr: dates_warning(3, 7),
    }

    expect run_command("correct star.csv --from 2460006 --to 2460006") == CommandResult {
      stdout: "bjd,brightness,uncertainty\n2460006,10.3,0.1\n",
      stderr: dates_warning(6, 7),
    }

    expect run_command("correct star.csv --from 2460000 --to 2460007.5")
      == CommandResult { stdout: run_command("correct star.csv").stdout }
  })
}

// The jd of raw.csv is 100, and its corrected time is 8 minutes later.
test "the dates go by the corrected time, as correct prints it" with scenarios {
  with_tool(() => {
    correct = "correct raw.csv {geometry}"
    expect run_command("{correct} --from 100.00577551833143 --to 100.00577551833143")
      == CommandResult { stdout: "bjd,brightness,uncertainty\n100.00577551833143,7,0.1\n" }
    expect run_command("{correct} --to 100") == CommandResult {
      stdout: "bjd,brightness,uncertainty\n",
      stderr: "starperiod: warning: the dates left out 1 of 1 measurement\n",
    }
  })
}

test "a fold's count, span and epoch go by the measurements between the dates" with scenarios {
  with_tool(() => {
    write_star(week_rows)
    expect run_command("fold star.csv --period 2 --bins 4 --from 2460002") == CommandResult {
      stdout: """
        Measurements: 5 over 4.875 days
        Period:       2 days
        Epoch:        2460002.625000 (bjd)

        Phase  Count  Brightness  Uncertainty  Curve
        0.000  1      10.6        0.04         ........................................*
        0.250  1      10.25       0.05         .....*
        0.500  2      10.26       0.0447       ......*
        0.750  1      10.2        0.02         *

        Twice this period wasn't tried: that needs 30 different times, over four periods or more.

        """,
      stderr: dates_warning(2, 7),
    }
  })
}

test "the dates apply to all the files, and the epoch may lie outside them" with scenarios {
  with_tool(() => {
    write_file("earth.csv", july_table)
    write_file("nights.csv", july_nights)
    write_star("2460010.3,7.7,0.04 2460010.2495,7.3,0.02")
    options = "--period 0.5 --epoch 2460200 --csv {rr_lyrae} --to 2460140.7"
    expect run_command("fold nights.csv star.csv {options}") == CommandResult {
      stdout: """
        bjd,brightness,uncertainty,cycle,phase
        2460140.251527159,7.5,0.02,-120,0.503054
        2460010.3,7.7,0.04,-380,0.600000
        2460010.2495,7.3,0.02,-380,0.499000

        """,
      stderr: dates_warning(1, 4),
    }
  })
}

const two_seasons_rows = """
  2460000.468,10.24,0.02 2460000.527,10.267,0.02 2460002.34,9.685,0.02 2460004.358,10.168,0.02
  2460004.392,10.133,0.02 2460004.517,10.049,0.02 2460007.348,10.231,0.02 2460007.448,10.156,0.02
  2460012.46,10.049,0.02 2460012.482,10.027,0.02 2460015.365,9.899,0.02 2460016.397,10.287,0.02
  2460018.311,9.836,0.02 2460018.316,9.855,0.02 2460018.411,9.892,0.02 2460019.419,10.296,0.02
  2460019.48,10.288,0.02 2460022.418,10.325,0.02 2460024.308,9.738,0.02 2460025.53,10.27,0.02
  2460026.437,9.936,0.02 2460027.367,9.758,0.02 2460028.397,10.245,0.02 2460029.334,10.066,0.02
  2460366.377,10.193,0.02 2460366.394,10.173,0.02 2460367.386,9.727,0.02 2460367.403,9.714,0.02
  2460367.421,9.685,0.02 2460369.305,10.313,0.02 2460373.371,10.074,0.02 2460373.426,10.046,0.02
  2460378.492,9.952,0.02 2460383.383,10.153,0.02 2460384.454,9.746,0.02 2460385.353,9.963,0.02
  2460385.547,10.065,0.02 2460391.547,9.735,0.02 2460392.33,10.043,0.02 2460393.53,10.186,0.02
  """

test "a search of one season goes by that season's span" with scenarios {
  with_tool(() => {
    write_star(two_seasons_rows)
    expect run_command("find star.csv --min-period 0.5 --top 2 --from 2460300") == CommandResult {
      stdout: """
        Measurements: 16 over 27.153 days
        Searched:     periods from 0.5 to 27.153 days, at 535 frequencies

        Rank  Period (days)  Cycles/day  Power   Amplitude  Flags
          #1  3.4008532      0.29404386  0.9932  0.294      possible alias of #2; possible alias of an unlisted peak
          #2  0.77472976     1.2907727   0.8025  0.248      possible alias of #1; possible alias of an unlisted peak

        Possible aliases (either one of a pair may be an echo of the observing schedule):
          #1 and #2 differ by about 0.9967 cycles/day, a 1.003-day rhythm of strength 0.92
        Use --top 5 to see the unlisted peaks.

        """,
      stderr: dates_warning(24, 40),
    }
  })
}

test "dates that leave too few measurements still get their warning" with scenarios {
  with_tool(() => {
    write_star(week_rows)
    expect run_command("correct star.csv --to 60004")
      == CommandResult { stdout: "bjd,brightness,uncertainty\n", stderr: dates_warning(7, 7) }
    expect run_command("fold star.csv --period 2 --to 60004") == CommandResult {
      exit_code: 1,
      stderr: dates_warning(7, 7) + "starperiod: there are no measurements to fold\n",
    }

    for (dates, left_out) in [("--from 2460004", 4), ("--to 60004", 7)] {
      expect run_command("find star.csv {dates}") == CommandResult {
        exit_code: 1,
        stderr: dates_warning(left_out, 7)
          + "starperiod: a period needs measurements at 4 or more different times\n",
      }
    }
  })
}

test "a row that can't be read or corrected is refused, even outside the dates" with scenarios {
  command = each(commands)
  with_tool(() => {
    write_file("late.csv", "jd,brightness,uncertainty\n100,7,0.1\n900,7,0.1\n")
    expect run_command("{command} late.csv {geometry} --to 150") == failure(
      1,
      "late.csv: jd 900 is outside the table of Earth's positions, which runs from 100 to 190",
    )

    write_star("100,7,0.1 900,7,x")
    expect run_command("{command} star.csv --to 150")
      == failure(1, "star.csv: line 3: uncertainty must be a number, but it's \"x\"")
  })
}

// Where a date lies, beside one measurement's corrected time.
table Nudge | days: F64 {
  on_it     | 0.0
  before_it | -1e-9
  after_it  | 1e-9
}

data DrawnDate { row: u8, nudge: Nudge }

fn DrawnDate.among(self, times: [F64]) -> F64 { times[Int(@row) % times.size] + @nudge.days }

// The model is the user, who deletes rows from each file by hand. The table has a wide gap, and
// each file has a row that's skipped and one that repeats.
test "dates give the answer that deleting the other rows does, and only add their own warning" (
  frames: Frames,
  start: DrawnDate?,
  end: DrawnDate?,
  seed: u16,
) with scenarios {
  with_tool(() => {
    stars = List.filled_by(frames.size, i => {
      binary(random_times(24, 20.0, Int(seed) + i), period: 2.6)
    })

    files = "{write_straight_orbit(days: 20.0)} {write_untidy_files(stars, frames)}"
    whole = run_command("correct {files}")
    write_file("copy.csv", whole.stdout)
    times = whole.stdout.lines()[1..].map(line => number_in(line.cut(',').0, 0))
    var from = start.map(date => date.among(times)), to = end.map(date => date.among(times))
    if from is some(first) and to is some(last) and first > last { swap(edit from, edit to) }
    dates = (from.map(date => " --from {date}") else "") + (to.map(date => " --to {date}") else "")
    tried = ["correct", "fold --period 1.3", "fold --period 1.3 --csv", "find --min-period 1"]
    outcomes = tried.map(command => run_command("{command} {files}{dates}"))

    var row = 0, deleted = 0
    for i, star in stars {
      var kept = List<Measurement>()
      for each in star + [star[0]] {
        is_early = from is some(first) and times[row] < first
        is_late = to is some(last) and times[row] > last
        if is_early or is_late { deleted += 1 } else { kept.push(each) }
        row += 1
      }

      write_star(rows_of(kept), "{i}.csv", frames[i])
    }

    warnings = whole.stderr + if deleted > 0 { dates_warning(deleted, times.size) } else { "" }
    for i, command in tried {
      by_hand = run_command("{command} {files}")

      // A refusal, or the warning of a slow star, goes by the measurements that are used.
      last = by_hand.stderr.lines()
        .map(line => "{line}\n")
        .filter(line => not line.contains(": warning: ") or line == slow_warning)
      stderr = warnings + last.join("")
      expect outcomes[i] == CommandResult { ..by_hand, stderr }
      expect run_command("{command} copy.csv{dates}").stdout == by_hand.stdout
    }
  })
}
