// The warning that the period may be longer than the span.
import server/scenarios { CommandResult, run_command }
import ../main { with_tool }
import ../samples { Campaign, model_power, span_of, wave, with_noise }
import ./fixtures { dates_warning, slow_warning }
import ./helpers { ListSize, read_ranking, rows_of, write_star }

// One season of a star with a period of 400 days, and then the three years after it.
const slow_season_rows = """
  2460000.464,10.06,0.05 2460002.487,10.14,0.05 2460009.452,10.29,0.05 2460017.406,10.47,0.05
  2460025.476,10.74,0.05 2460030.403,10.9,0.05 2460031.487,10.87,0.05 2460034.488,11.04,0.05
  2460048.471,11.42,0.05 2460051.48,11.42,0.05 2460061.444,11.74,0.05 2460070.41,11.75,0.05
  2460071.414,11.83,0.05 2460075.444,11.98,0.05 2460076.463,11.85,0.05 2460078.439,11.94,0.05
  2460081.435,11.86,0.05 2460084.49,11.91,0.05 2460086.468,12.04,0.05 2460091.499,11.94,0.05
  2460092.467,12.04,0.05 2460093.496,12.07,0.05 2460096.49,11.93,0.05 2460099.421,11.97,0.05
  """

const slow_later_rows = """
  2460180.483,10.57,0.05 2460250.406,8.56,0.05 2460320.485,8.12,0.05 2460390.48,9.7,0.05
  2460460.441,11.65,0.05 2460530.477,11.81,0.05 2460600.487,10.05,0.05 2460670.404,8.23,0.05
  2460740.472,8.34,0.05 2460810.498,10.42,0.05 2460880.451,11.95,0.05 2460950.408,11.4,0.05
  2461020.46,9.4,0.05 2461090.441,8.03,0.05 2461160.461,8.84,0.05
  """

test "one season of a slow star gets a warning after any others, and the same report"
    with scenarios {
  with_tool(() => {
    stdout = """
      Measurements: 24 over 98.957 days
      Searched:     periods from 0.05 to 98.957 days, at 19,783 frequencies

      Rank  Period (days)  Cycles/day  Power   Amplitude  Flags
        #1  0.99459707     1.0054323   0.9671  0.898      possible alias of an unlisted peak

      Use --top 5 to see the unlisted peaks.

      """

    write_star(slow_season_rows)
    expect run_command("find star.csv --top 1") == CommandResult { stdout, stderr: slow_warning }

    write_star("{slow_season_rows} {slow_later_rows}")
    expect run_command("find star.csv --to 2460100 --top 1")
      == CommandResult { stdout, stderr: dates_warning(15, 39) + slow_warning }
    expect run_command("find star.csv").stderr.is_empty()
  })
}

// A star with a period of 0.567 days, whose three precise measurements lie near a slow wave too.
const fast_star_rows = """
  2460000.549,9.983,0.1 2460001.324,10.006,0.1 2460001.367,10.506,0.1 2460002.32,10.217,0.003
  2460002.583,9.957,0.1 2460006.349,10.214,0.1 2460007.391,10.099,0.003 2460007.442,10.341,0.1
  2460008.364,9.416,0.1 2460009.302,9.993,0.1 2460009.378,9.912,0.1 2460009.472,9.755,0.1
  2460009.488,9.579,0.1 2460011.326,9.761,0.1 2460012.465,9.977,0.003 2460013.48,9.554,0.1
  2460016.359,9.563,0.1 2460016.46,10.182,0.1 2460017.408,9.646,0.1 2460019.401,10.339,0.1
  """

test "a fast star can get the warning, if a few measurements have most of the weight"
    with scenarios {
  with_tool(() => {
    write_star(fast_star_rows)
    expect run_command("find star.csv --min-period 0.4 --top 1") == CommandResult {
      stdout: """
        Measurements: 20 over 18.852 days
        Searched:     periods from 0.4 to 18.852 days, at 463 frequencies

        Rank  Period (days)  Cycles/day  Power   Amplitude  Flags
          #1  0.56700904     1.7636403   0.9880  0.38       possible alias of an unlisted peak

        Use --top 5 to see the unlisted peaks.

        """,
      stderr: slow_warning,
    }
  })
}

type Spans = Int where 1 <= it <= 40

// The periods run from a quarter of the span to ten times it, so the rule goes both ways.
test "the warning of a slow star comes just if a plain model fits twice the span nearly as well" (
  campaign: Campaign,
  quarter_spans: Spans,
  top: ListSize,
  seed: u16,
) with scenarios {
  with_tool(() => {
    times = campaign.times(seed)
    star = with_noise(wave(times, period: F64(campaign.days * quarter_spans) / 4.0), seed)
    write_star(rows_of(star))
    search = "find star.csv --min-period 0.6 --top {top}"
    outcome = run_command(search)
    expect outcome.exit_code == 0

    // The frequency is printed to eight digits, which can move its power a little.
    best = model_power(star, read_ranking(outcome.stdout)[0].frequency)
    slow = model_power(star, 0.5 / span_of(star))
    if not slow.is_near(0.9 * best, 1e-4) {
      expect outcome.stderr == if slow > 0.9 * best { slow_warning } else { "" }
    }

    // The same range, when it's asked for, gives the same report and never the warning.
    expect run_command("{search} --max-period {span_of(star)}")
      == CommandResult { stdout: outcome.stdout }
  })
}
