// Measurements that repeat an earlier one.
import server/scenarios { CommandResult, run_command, write_file }
import ../light_curve { Frame }
import ../main { with_tool }
import ../samples { wave }
import ./fixtures { geometry, june_21, rr_lyrae, two_raw_rows }
import ./helpers { rows_of, write_star }

fn repeat_warning(file: Str, count: Str) -> Text {
  "starperiod: warning: {file}: {count} seen before, "
    + "with the same corrected time, brightness and uncertainty; each repeat is kept\n"
}

test "a file's own corrected copy gets a warning, and is still used" with scenarios {
  with_tool(() => {
    rows = "2461212.7520802347,7.61,0.02\n2461213.2520934613,7.93,0.03\n"
    write_file("earth.csv", "jd,x,y,z\n{june_21}\n2461213.5,0.00305878,-0.93253473,-0.40429766\n")
    write_file("star.csv", two_raw_rows)
    write_file("corrected.csv", "bjd,brightness,uncertainty\n{rows}")
    expect run_command("correct star.csv corrected.csv {rr_lyrae}") == CommandResult {
      stdout: "bjd,brightness,uncertainty\n{rows}{rows}",
      stderr: repeat_warning("corrected.csv", "2 measurements"),
    }
  })
}

// Each of a sighting's numbers has just two values, so that many sightings are alike. The last
// field only changes how a brightness of 0 is written.
data Sighting { is_late: Bool, is_bright: Bool, is_precise: Bool, is_signed: Bool }
type Sightings = List<Sighting> where it.size <= 5
data Logbook { frame: Frame, sightings: Sightings }
type Logbooks = List<Logbook> where 1 <= it.size <= 4

// The harm would be to count a measurement twice unawares, however it got there.
test "each file with repeats gets one warning that counts them, and every one is kept" (
  logbooks: Logbooks,
  is_search: Bool,
) with scenarios {
  with_tool(() => {
    write_star(rows_of(wave([101.0, 102.0, 103.0, 105.0], period: 2.5)), "base.csv")
    var names = "base.csv", warnings = "", earlier = List<(Bool, Bool, Bool)>()
    for i, logbook in logbooks {
      var text = "{logbook.frame.column},brightness,uncertainty\n", repeats = 0
      for each in logbook.sightings {
        // Day 100 is corrected by 1 au, and day 190 by nothing.
        early = if logbook.frame is :earth { "100" } else { "100.00577551833143" }
        zero = if each.is_signed { "-0.0" } else { "0" }
        text.add(if each.is_late { "190," } else { "{early}," })
        text.add(if each.is_bright { "1e-300," } else { "{zero}," })
        text.add(if each.is_precise { "0.1\n" } else { "0.10000000000000002\n" })
        if earlier.has((each.is_late, each.is_bright, each.is_precise)) { repeats += 1 }
        earlier.push((each.is_late, each.is_bright, each.is_precise))
      }

      write_file("{i}.csv", text)
      names.add(" {i}.csv")
      if repeats > 0 {
        warnings.add(repeat_warning("{i}.csv", repeats.with_noun("measurement", "measurements")))
      }
    }

    command = if is_search { "find --min-period 2 --max-period 3" } else { "correct" }
    outcome = run_command("{command} {names} {geometry}")
    expect outcome.exit_code == 0 and outcome.stderr == warnings
    if is_search {
      expect outcome.stdout.starts_with("Measurements: {4 + earlier.size} over ")
    } else {
      expect outcome.stdout.lines().size == 5 + earlier.size
    }
  })
}
