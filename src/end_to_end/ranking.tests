// The candidates that `find` lists, their flags other than for aliases, and the searches it
// refuses.
import server/scenarios { CommandResult, run_command, write_file }
import ../light_curve { Measurement }
import ../main { with_tool }
import ../samples { Campaign, first_day, random_times, wave, with_noise }
import ./helpers { ListSize, failure, is_usage_error, read_ranking, rows_of, write_star }

test "the report ranks the candidates, and marks one at the edge of the range" with scenarios {
  with_tool(() => {
    write_star(rows_of(wave(random_times(200, 30.0, 1), period: 2.5)))
    expect run_command("find star.csv --min-period 1 --top 2") == CommandResult {
      stdout: """
        Measurements: 200 over 29.6609 days
        Searched:     periods from 1 to 29.6609 days, at 288 frequencies

        Rank  Period (days)  Cycles/day  Power   Amplitude  Flags
          #1  2.5            0.4         1.0000  0.5
          #2  2.0872745      0.47909368  0.0912  0.149

        No two of these candidates are a strong rhythm of the observation times apart.

        """,
    }

    expect run_command("find star.csv --min-period 1 --max-period 2.45 --top 1") == CommandResult {
      stdout: """
        Measurements: 200 over 29.6609 days
        Searched:     periods from 1 to 2.45 days, at 177 frequencies

        Rank  Period (days)  Cycles/day  Power   Amplitude  Flags
          #1  2.45           0.40816327  0.8254  0.45       edge of range

        No two of these candidates are a strong rhythm of the observation times apart.

        The power is still rising at an edge of the range. Try a wider --min-period or --max-period.

        """,
    }
  })
}

const clean_wave_rows = """
  2460000.114,10.09,0.03 2460000.644,10.31,0.03 2460000.913,10.17,0.03 2460001.225,9.9,0.03
  2460001.699,9.65,0.03 2460002.048,9.79,0.03 2460002.472,10.12,0.03 2460002.635,10.24,0.03
  2460003.177,10.23,0.03 2460003.516,9.98,0.03 2460003.718,9.8,0.03 2460004.33,9.79,0.03
  2460004.692,10.09,0.03 2460005.03,10.32,0.03 2460005.218,10.29,0.03 2460005.824,9.93,0.03
  2460006.127,9.75,0.03 2460006.385,9.7,0.03 2460006.846,9.94,0.03 2460007.296,10.25,0.03
  2460007.654,10.26,0.03 2460007.97,10.08,0.03 2460008.262,9.82,0.03 2460008.628,9.67,0.03
  2460008.886,9.8,0.03 2460009.468,10.23,0.03 2460009.748,10.3,0.03 2460010.254,10.04,0.03
  2460010.557,9.83,0.03 2460010.75,9.75,0.03 2460011.112,9.78,0.03 2460011.695,10.11,0.03
  2460011.873,10.25,0.03 2460012.477,10.12,0.03 2460012.777,9.9,0.03 2460013.076,9.68,0.03
  2460013.575,9.85,0.03 2460013.821,10.01,0.03 2460014.28,10.28,0.03 2460014.565,10.23,0.03
  """

test "five candidates are listed by default, however weak the rest are" with scenarios {
  with_tool(() => {
    write_star(clean_wave_rows)
    expect run_command("find star.csv --min-period 1") == CommandResult {
      stdout: """
        Measurements: 40 over 14.451 days
        Searched:     periods from 1 to 14.451 days, at 136 frequencies

        Rank  Period (days)  Cycles/day  Power   Amplitude  Flags
          #1  2.2967069      0.43540602  0.9888  0.303
          #2  3.6773038      0.27193837  0.0405  0.062
          #3  1.4965596      0.66819926  0.0383  0.0593
          #4  2.9462711      0.33941208  0.0300  0.0529
          #5  5.0601328      0.19762327  0.0281  0.052

        No two of these candidates are a strong rhythm of the observation times apart.

        """,
    }
  })
}

// Five hours of a star that fades faster and faster. The longer the wave, the better it fits.
fn fading_star() -> List<Measurement> {
  List.filled_by(101, i => Measurement {
    time: first_day + F64(i) / 500.0,
    brightness: 8.0 + (F64(i) / 100.0).powi(2),
    uncertainty: 0.01,
  })
}

test "a star that only fades gets no period, however long --max-period is" with scenarios {
  longest = each(1, 10, 100, 1_000_000_000)
  with_tool(() => {
    write_star(rows_of(fading_star()))
    best = read_ranking(run_command("find star.csv --max-period {longest}").stdout)[0]
    expect best.partners.is_empty()
    expect best.other_flags == ["edge of range", "amplitude beyond the data"]
  })
}

const cut_short_warning = "starperiod: warning: the search stops at 100 times the span, "
  + "since longer periods all fit alike\n"

test "a range that's cut short at a hundred times the span gets a warning" with scenarios {
  with_tool(() => {
    write_star(rows_of(fading_star()))
    expect run_command("find star.csv --max-period 19").stderr.is_empty()
    outcome = run_command("find star.csv --max-period 21")
    expect outcome.exit_code == 0 and outcome.stdout.contains("periods from 0.05 to 20 days")
    expect outcome.stderr == cut_short_warning
  })
}

const parabola_rows = """
  2460000.0,8.0,0.02 2460000.5,8.01,0.02 2460001.0,8.04,0.02 2460002.0,8.16,0.02
  2460002.5,8.25,0.02 2460003.5,8.49,0.02 2460004.0,8.64,0.02
  """

test "a range that lies wholly beyond the span is searched, up to a hundred times it"
    with scenarios {
  with_tool(() => {
    write_star(parabola_rows)
    expect run_command("find star.csv --min-period 8 --max-period 1000") == CommandResult {
      stdout: """
        Measurements: 7 over 4 days
        Searched:     periods from 8 to 400 days, at 6 frequencies

        Rank  Period (days)  Cycles/day  Power   Amplitude  Flags
          #1  400            0.0025      1.0000  324        edge of range; amplitude beyond the data

        No two of these candidates are a strong rhythm of the observation times apart.

        The power is still rising at an edge of the range. Try a wider --min-period or --max-period.

        """,
      stderr: cut_short_warning,
    }
  })
}

// A star with a period of 2.01 days, seen at exactly the same time each night.
const nine_nights_rows = """
  2460000.5,10.32,0.01 2460001.5,9.71,0.05 2460002.5,10.38,0.1 2460003.5,9.72,0.05
  2460004.5,10.28,0.02 2460005.5,9.67,0.02 2460006.5,10.31,0.02 2460007.5,9.75,0.05
  2460008.5,10.28,0.02
  """

test "the best peak of an exactly nightly schedule is found, with or without a range"
    with scenarios {
  options = each("", "--min-period 1", "--min-period 2", "--min-period 1 --max-period 2")
  with_tool(() => {
    write_star(nine_nights_rows)
    best = read_ranking(run_command("find star.csv {options}").stdout)[0]
    expect best.period.is_near(2.0, 0.01) and best.power == 0.9952
  })
}

test "a range that ends on that peak's side has its best at the edge" with scenarios {
  with_tool(() => {
    write_star(nine_nights_rows)
    expect run_command("find star.csv --min-period 2.01 --top 1") == CommandResult {
      stdout: """
        Measurements: 9 over 8 days
        Searched:     periods from 2.01 to 8 days, at 31 frequencies

        Rank  Period (days)  Cycles/day  Power   Amplitude  Flags
          #1  2.01           0.49751244  0.9952  0.409      possible alias of an unlisted peak; edge of range

        Use --top 5 to see the unlisted peaks.

        The power is still rising at an edge of the range. Try a wider --min-period or --max-period.

        """,
    }
  })
}

test "the best peak is found in a range that has just two frequencies" with scenarios {
  with_tool(() => {
    write_star(
      "2460000.501,9.82,0.01 2460001.501,9.83,0.01 2460002.5,9.84,0.01 2460003.502,9.82,0.01 "
        + "2460004.501,9.84,0.01 2460005.503,9.81,0.01 2460006.501,9.82,0.01"
    )
    report = run_command("find star.csv --min-period 0.498 --max-period 0.502").stdout
    best = read_ranking(report)[0]
    expect best.period.is_near(0.50018453, 1e-7) and best.power == 0.9647
  })
}

const two_nights_rows = """
  2460000.351,10.07,0.03 2460000.399,10.1,0.03 2460000.453,10.13,0.03 2460000.469,10.22,0.03
  2460002.319,10.14,0.03 2460002.39,10.09,0.03 2460002.43,10.15,0.03 2460002.458,10.18,0.03
  """

test "a fit that swings more than the star was seen to is flagged" with scenarios {
  with_tool(() => {
    write_star(two_nights_rows)
    expect run_command("find star.csv --min-period 0.8 --max-period 1.2") == CommandResult {
      stdout: """
        Measurements: 8 over 2.107 days
        Searched:     periods from 0.8 to 1.2 days, at 10 frequencies

        Rank  Period (days)  Cycles/day  Power   Amplitude  Flags
          #1  0.99759462     1.0024112   0.8335  0.758      amplitude beyond the data

        No two of these candidates are a strong rhythm of the observation times apart.

        """,
    }
  })
}

// Bunched times see only a part of a slow wave, so many of these amplitudes are beyond the data.
test "a candidate is flagged just if it's at an edge, or its amplitude is beyond the data" (
  campaign: Campaign,
  seed: u16,
  top: ListSize,
  level: i8,
) with scenarios {
  with_tool(() => {
    star = with_noise(wave(campaign.times(seed), period: 1.0), seed)
      .map(each => Measurement { ..each, brightness: each.brightness + F64(level) })
    write_star(rows_of(star))
    levels = star.map(each => each.brightness).sorted_by(brightness => brightness)
    seen = levels[levels.size - 1] - levels[0]
    report = run_command("find star.csv --min-period 0.97 --max-period 1.02 --top {top}").stdout
    for each in read_ranking(report) {
      // The amplitude is printed to three digits.
      if not each.amplitude.is_near(seen, 0.005 * seen) {
        expect each.other_flags.has("amplitude beyond the data") == (each.amplitude > seen)
      }

      expect each.other_flags.has("edge of range") == [0.97, 1.02].has(each.period)
    }
  })
}

test "a search that can't be made is refused" with scenarios {
  with_tool(() => {
    write_star(rows_of(wave([1.0, 2.0, 3.0, 5.0], period: 2.5)))
    write_file("flat.csv", "bjd,brightness,uncertainty\n1,7,1\n2,7,1\n3,7,1\n4,7,1\n")
    expect run_command("find done.csv")
      == failure(1, "a period needs measurements at 4 or more different times")
    expect run_command("find flat.csv")
      == failure(1, "the brightness never changes, so it has no period")
    expect run_command("find star.csv --min-period 4")
      == failure(1, "the measurements span only 4 days, so give a --min-period below that")
    expect run_command("find star.csv --min-period 1e-7") == failure(
      1,
      "the measurements span 4 days, which is over 5,000,000 periods of 1e-7 days, "
        + "so look for a mistyped time, or raise --min-period",
    )
    expect is_usage_error("find star.csv --min-period 2 --max-period 2", "has to be above")
    expect is_usage_error("find star.csv --min-period 0", "must be above zero")
    expect is_usage_error("find star.csv --top 0", "must be at least 1")
    expect is_usage_error("find star.csv --min-rhythm 1.5", "must be above 0 and at most 1")
  })
}
