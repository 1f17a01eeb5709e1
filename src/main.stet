// The command line, the files and the exit codes. No other module uses a port.
import cli
import io
import system
import ./light_curve

// Finds likely periods in a variable star's brightness measurements.
data Options { file: cli.File }

Options is cli.Cli { file as "FILE" }

// Returns the failure for a file that was read, but can't be used.
fn refused(file: cli.File, reason: Str) -> Refused { Refused { message: "{file}: {reason}" } }

data Refused { message: Text }

fn run(options: Options) -> Text {
  text = io.read_text(options.file.path())
  curve = light_curve.parse(text) catch e { fail refused(options.file, e.message) }
  "{curve.measurements.size.with_noun("measurement", "measurements")}\n"
}

// Prints the message on standard error, with any control characters escaped, and returns the code.
fn report_error(exit_code: u8, message: Str) -> u8 {
  io.report(exit_code, "starperiod: {system.unquoted_line(message)}")
}

fn main() -> u8 {
  options = cli.read<Options>("starperiod") catch e { return cli.report(e) }
  output = run(options) catch failure {
    return match failure {
      Refused(e) => report_error(1, e.message)
      io.Error(e) => report_error(2, "{e}")
    }
  }

  io.with_stdout(add => add(output)) catch e {
    return report_error(3, "the output is incomplete: {e}")
  }

  0
}
