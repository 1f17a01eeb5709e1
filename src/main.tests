// These tests run the real main on a simulated machine.
import server/scenarios { CommandResult, run_command, write_file }

// On day 100, Earth is 1 au from the barycenter toward the star that `geometry` names.
const geometry = "--earth earth.csv --ra 06:00:00 --dec -00:00:00"

fn with_tool(scene: fn()) {
  scenarios.run(
    main,
    autostart: false,
    files: [
      ("earth.csv", "jd,x,y,z\n100,0,1,0\n190,-1,0,0\n"),
      ("raw.csv", "jd,brightness,uncertainty\n100,7,0.1\n"),
      ("done.csv", "bjd,brightness,uncertainty\n100,8,0.2\n2460000.1234567,9,0.3\n"),
    ],
    scene,
  )
}

fn failure(exit_code: u8, message: Str) -> CommandResult {
  CommandResult { exit_code, stderr: "starperiod: {message}\n" }
}

test "each file is corrected or left alone, by its own mark" with scenarios {
  with_tool(() => {
    once = run_command("correct raw.csv done.csv {geometry}")
    expect once == CommandResult {
      stdout: "bjd,brightness,uncertainty\n"
        + "100.00577551833143,7,0.1\n100,8,0.2\n2460000.1234567,9,0.3\n",
    }

    write_file("once.csv", once.stdout)
    expect run_command("correct once.csv {geometry}") == once
    expect run_command("correct once.csv") == once
  })
}

test "times that can't be corrected are refused, and nothing is printed" with scenarios {
  with_tool(() => {
    write_file("late.csv", "jd,brightness,uncertainty\n150,7,0.1\n190.5,7,0.1\n")
    expect run_command("correct raw.csv late.csv {geometry}") == failure(
      1,
      "late.csv: jd 190.5 is outside the table of Earth's positions, which runs from 100 to 190",
    )
    expect run_command("correct done.csv raw.csv") == failure(
      1,
      "raw.csv: its times aren't marked as corrected, so give --earth, --ra and --dec",
    )
  })
}

test "a file that can't be used is refused by its name" with scenarios {
  with_tool(() => {
    write_file("bad.csv", "jd,brightness,uncertainty\n1,7,x\n")
    expect run_command("correct bad.csv")
      == failure(1, "bad.csv: line 2: uncertainty must be a number, but it's \"x\"")
    expect run_command("correct raw.csv --earth bad.csv --ra 0 --dec 0")
      == failure(1, "bad.csv: the header has no column named x")
    expect run_command("correct x") == failure(2, "\"x\": no such file or folder")
  })
}

fn is_usage_error(arguments: Str, message: Str) -> Bool {
  outcome = run_command(arguments)
  outcome.exit_code == 2 and outcome.stdout.is_empty() and outcome.stderr.contains(message)
}

test "the star's direction has to be complete and in range" with scenarios {
  with_tool(() => {
    expect is_usage_error("correct raw.csv --earth earth.csv --ra 10", "given together")
    expect is_usage_error("correct raw.csv --ra 10 --dec 10", "given together")
    expect is_usage_error("correct raw.csv --earth earth.csv --ra 10 --dec 91", "from -90 to 90")
  })
}
