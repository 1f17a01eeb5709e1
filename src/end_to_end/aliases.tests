// The pairs of candidates that `find` flags as possible aliases.
import server/scenarios { CommandResult, run_command }
import ../main { with_tool }
import ../samples { Campaign, model_power, model_strength_near, nightly_times, wave, with_noise }
import ./helpers { ListSize, Listed, Tenths, number_in, read_ranking, rows_of, write_star }

test "the report flags both candidates of each pair of aliases" with scenarios {
  with_tool(() => {
    write_star(rows_of(wave(nightly_times(100, seed: 1), period: 4.0)))
    expect run_command("find star.csv --min-period 0.7 --top 4") == CommandResult {
      stdout: """
        Measurements: 100 over 98.9649 days
        Searched:     periods from 0.7 to 98.9649 days, at 1,405 frequencies

        Rank  Period (days)  Cycles/day  Power   Amplitude  Flags
          #1  4              0.25        1.0000  0.5        possible alias of #2, #3
          #2  1.3343059      0.74945333  0.8555  0.447      possible alias of #1, #3
          #3  0.80031096     1.2495143   0.8011  0.465      possible alias of #1, #2
          #4  1.3082591      0.7643746   0.0649  0.13       possible alias of an unlisted peak

        Possible aliases (either one of a pair may be an echo of the observing schedule):
          #1 and #2 add up to about 0.9995 cycles/day, a 1.001-day rhythm of strength 0.91
          #1 and #3 differ by about 0.9995 cycles/day, a 1-day rhythm of strength 0.91
          #2 and #3 add up to about 1.999 cycles/day, a 0.5001-day rhythm of strength 0.68
        Use --top 5 to see the unlisted peaks.

        """,
    }

    expect run_command("find star.csv --min-period 0.7").stdout.contains("  #4 and #5 ")
    expect not run_command("find star.csv --min-period 0.7 --min-rhythm 0.95").stdout
      .contains("alias")
  })
}

const barely_strong_rows = """
  2460001.57,10.0,0.05 2460002.25,9.64,0.05 2460003.29,9.92,0.05 2460010.29,9.68,0.05
  2460011.8,10.1,0.05 2460013.65,9.96,0.05 2460014.68,9.6,0.05 2460015.63,10.05,0.05
  2460016.44,10.43,0.05 2460018.34,9.66,0.05 2460021.41,10.11,0.05 2460022.53,9.56,0.05
  2460023.49,9.94,0.05 2460029.62,9.86,0.05
  """

test "a rhythm of 0.31 is strong by default, and an alias is flagged at the edge too"
    with scenarios {
  with_tool(() => {
    write_star(barely_strong_rows)
    expect run_command("find star.csv --min-period 3.1 --max-period 4.5") == CommandResult {
      stdout: """
        Measurements: 14 over 28.05 days
        Searched:     periods from 3.1 to 4.5 days, at 30 frequencies

        Rank  Period (days)  Cycles/day  Power   Amplitude  Flags
          #1  3.9941714      0.25036482  0.9670  0.396      possible alias of #2
          #2  3.1            0.32258065  0.0327  0.0632     possible alias of #1; edge of range

        Possible aliases (either one of a pair may be an echo of the observing schedule):
          #1 and #2 differ by about 0.09004 cycles/day, a 11.11-day rhythm of strength 0.31

        The power is still rising at an edge of the range. Try a wider --min-period or --max-period.

        """,
    }
  })
}

const nearly_strong_rows = """
  2460001.38,9.71,0.05 2460002.44,9.93,0.05 2460003.68,10.29,0.05 2460006.31,9.61,0.05
  2460008.27,10.27,0.05 2460010.26,9.98,0.05 2460012.62,9.87,0.05 2460013.75,10.39,0.05
  2460014.22,10.28,0.05 2460015.36,9.98,0.05 2460017.42,9.78,0.05 2460018.61,10.39,0.05
  2460022.28,9.81,0.05 2460025.17,10.06,0.05
  """

test "a rhythm of 0.2965 isn't strong by default" with scenarios {
  with_tool(() => {
    write_star(nearly_strong_rows)
    search = "find star.csv --min-period 3.7 --max-period 5.3"
    expect run_command(search) == CommandResult {
      stdout: """
        Measurements: 14 over 23.79 days
        Searched:     periods from 3.7 to 5.3 days, at 21 frequencies

        Rank  Period (days)  Cycles/day  Power   Amplitude  Flags
          #1  5.0347661      0.19861896  0.9590  0.359
          #2  3.7            0.27027027  0.2465  0.205      edge of range

        No two of these candidates are a strong rhythm of the observation times apart.

        The power is still rising at an edge of the range. Try a wider --min-period or --max-period.

        """,
    }

    expect run_command("{search} --min-rhythm 0.2964").stdout.contains("possible alias of #2")
  })
}

// A wave of 0.3 cycles a day, seen at the same time each day. Those of 0.7 and 1.3 fit as well.
fn write_daily_star() {
  cycle = [10.0, 10.476, 9.706, 9.706, 10.476, 10.0, 9.524, 10.294, 10.294, 9.524]
  write_star(List.filled_by(12, day => "{2460000.5 + F64(day)},{cycle[day % 10]},0.05").join(" "))
}

test "a list of one is flagged if its alias isn't listed" with scenarios {
  with_tool(() => {
    write_daily_star()
    expect run_command("find star.csv --min-period 0.6 --top 1") == CommandResult {
      stdout: """
        Measurements: 12 over 11 days
        Searched:     periods from 0.6 to 11 days, at 175 frequencies

        Rank  Period (days)  Cycles/day  Power   Amplitude  Flags
          #1  3.3333217      0.30000105  1.0000  0.5        possible alias of an unlisted peak

        Use --top 5 to see the unlisted peaks.

        """,
    }
  })
}

test "a short list shows its own pairs, and then points to the unlisted peaks" with scenarios {
  with_tool(() => {
    write_daily_star()
    expect run_command("find star.csv --min-period 0.6 --top 2") == CommandResult {
      stdout: """
        Measurements: 12 over 11 days
        Searched:     periods from 0.6 to 11 days, at 175 frequencies

        Rank  Period (days)  Cycles/day  Power   Amplitude  Flags
          #1  3.3333217      0.30000105  1.0000  0.5        possible alias of #2; possible alias of an unlisted peak
          #2  1.4285736      0.69999896  1.0000  0.5        possible alias of #1; possible alias of an unlisted peak

        Possible aliases (either one of a pair may be an echo of the observing schedule):
          #1 and #2 add up to about 1 cycles/day, a 1-day rhythm of strength 1.00
        Use --top 5 to see the unlisted peaks.

        """,
    }
  })
}

test "the printed report flags just the pairs that a plain model finds a strong rhythm apart" (
  campaign: Campaign,
  seed: u16,
  top: ListSize,
  tenths: Tenths,
) with scenarios {
  with_tool(() => {
    star = with_noise(wave(campaign.times(seed), period: 2.7), seed)
    write_star(rows_of(star))
    threshold = F64(tenths) / 10.0
    options = "--min-period 0.6 --max-period 9 --top {top} --min-rhythm {threshold}"
    report = run_command("find star.csv {options}").stdout
    listed = read_ranking(report)
    expect 1 <= listed.size <= top

    for i, own in listed {
      expect (own.period * own.frequency).is_near(1.0, 2e-7)
      expect own.power.is_near(model_power(star, own.frequency), 1e-4)
      var partners = List<Int>()
      for j, other in listed {
        if i == j { continue }
        apart = model_strength_near(star, (own.frequency - other.frequency).abs()) else 0.0
        mirrored = model_strength_near(star, own.frequency + other.frequency) else 0.0
        is_flagged = own.partners.has(j + 1)
        expect is_flagged == other.partners.has(i + 1)

        // The frequencies are printed to eight digits, which can move a strength by this much.
        if not max(apart, mirrored).is_near(threshold, 2e-5) {
          expect is_flagged == (max(apart, mirrored) > threshold)
        }

        if is_flagged { partners.push(j + 1) }
        if is_flagged and i < j {
          detail = report.lines().first_where(line => line.starts_with("  #{i + 1} and #{j + 1} "))
            else panic("a flagged pair is explained")
          strength = if detail.contains("differ by") { apart } else { mirrored }
          expect number_in(detail, detail.words().count() - 1).is_near(strength, 0.01)
          expect strength > threshold - 2e-5
        }
      }

      expect own.partners == partners
    }

    expect 2 * report.count("-day rhythm") == listed.sum(each => each.partners.size)
  })
}

type ShortListSize = Int where 1 <= it <= 4

// The harm would be to hear less of a candidate's aliases just because the list is short. The test
// above checks the list of five against a model.
test "a short list flags each candidate that the list of five does" (
  campaign: Campaign,
  seed: u16,
  top: ShortListSize,
  tenths: Tenths,
) with scenarios {
  with_tool(() => {
    write_star(rows_of(with_noise(wave(campaign.times(seed), period: 2.7), seed)))
    search = "find star.csv --min-period 0.6 --max-period 9 --min-rhythm {F64(tenths) / 10.0}"
    expected = read_ranking(run_command("{search} --top 5").stdout).first_items(top).map(each => {
      var other_flags = copy each.other_flags
      if each.partners.any(rank => rank > top) {
        other_flags.insert(0, "possible alias of an unlisted peak")
      }

      Listed { ..each, partners: each.partners.filter(rank => rank <= top), other_flags }
    })

    report = run_command("{search} --top {top}").stdout
    expect read_ranking(report) == expected

    pairs = expected.sum(each => each.partners.size) / 2
    has_unlisted = expected.any(each => each.other_flags.has("possible alias of an unlisted peak"))
    expect report.count("-day rhythm") == pairs
    expect report.contains("Possible aliases") == (pairs > 0)
    expect report.contains("Use --top 5 to see the unlisted peaks.") == has_unlisted
    expect report.contains("No two of these") == (pairs == 0 and not has_unlisted)
    expect report.contains("still rising") == report.contains("edge of range")
  })
}
