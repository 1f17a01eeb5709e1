// Tests of the command line. Those of each other subject have a file in end_to_end/.
import server/scenarios { run_command }
import ./end_to_end/fixtures { commands }
import ./end_to_end/helpers { is_usage_error }

// Runs the scene on a simulated machine that has the real main, a table and two files.
pub fn with_tool(scene: fn()) {
  scenarios.run(
    main,
    autostart: false,
    files: [
      ("earth.csv", "jd,x,y,z\n100,-1,0,0\n190,0,-0.92,-0.4\n"),
      ("raw.csv", "jd,brightness,uncertainty\n100,7,0.1\n"),
      ("done.csv", "bjd,brightness,uncertainty\n100,8,0.2\n2460000.1234567,9,0.3\n"),
    ],
    scene,
  )
}

test "the star's direction has to be complete and in range" with scenarios {
  with_tool(() => {
    expect is_usage_error("correct raw.csv --earth earth.csv --ra 10", "given together")
    expect is_usage_error("correct raw.csv --ra 10 --dec 10", "given together")
    expect is_usage_error("correct raw.csv --earth earth.csv --ra 10 --dec 91", "from -90 to 90")
  })
}

test "a fold needs a period above zero, and bins and an epoch that make sense" with scenarios {
  with_tool(() => {
    expect is_usage_error("fold done.csv", "--period")
    for period in ["0", "-1", "x", "inf", "nan", "1e999"] {
      expect is_usage_error("fold done.csv --period {period}", "--period")
    }

    for bins in ["1", "201", "2.5"] {
      expect is_usage_error("fold done.csv --period 1 --bins {bins}", "--bins")
    }

    for epoch in ["x", "inf", "nan", "1e999"] {
      expect is_usage_error("fold done.csv --period 1 --epoch {epoch}", "--epoch")
    }

    expect run_command("fold done.csv --period 1 --bins 200 --epoch -5").stdout.lines().size == 207
  })
}

test "each command's help gives the dates, which have to be numbers and in order" with scenarios {
  command = each(commands)
  with_tool(() => {
    expect is_usage_error("{command} done.csv --from 2460005 --to 2460001", "can't be after --to")
    for option in ["--from", "--to"] {
      expect run_command("--help").stdout.contains("{option} DATE")
      expect run_command("{command} --help").stdout.contains("{option} DATE")
      for date in ["x", "2023-07-15", "inf", "nan", "1e999"] {
        expect is_usage_error("{command} done.csv {option} {date}", option)
      }
    }
  })
}
