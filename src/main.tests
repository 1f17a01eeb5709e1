// These tests run the real main on a simulated machine.
import server/scenarios { CommandResult, run_command, write_file }

fn with_tool(scene: fn()) { scenarios.run(main, autostart: false, scene) }

fn failure(exit_code: u8, message: Str) -> CommandResult {
  CommandResult { exit_code, stderr: "starperiod: {message}\n" }
}

test "a file is read, or refused by its name" with scenarios {
  with_tool(() => {
    write_file("good.csv", "jd,brightness,uncertainty\n1,7,0.1\n")
    write_file("bad.csv", "jd,brightness,uncertainty\n1,7,x\n")
    expect run_command("good.csv") == CommandResult { stdout: "1 measurement\n" }
    expect run_command("bad.csv")
      == failure(1, "bad.csv: line 2: uncertainty must be a number, but it's \"x\"")
    expect run_command("x") == failure(2, "\"x\": no such file or folder")
  })
}
