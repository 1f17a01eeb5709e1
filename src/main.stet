// Reads the files, runs the command, prints its answer and chooses the exit code. The only other
// module that uses a port is `warnings`.
import cli
import io
import system
import ./command_line { Folding, Options }
import ./correction { Corrected, Geometry }
import ./doubling
import ./ephemeris
import ./fold { Fold }
import ./fold_report { FoldReport }
import ./grid
import ./light_curve
import ./periodogram
import ./repeats
import ./search { find_periods }
import ./sky
import ./warnings

// The failure for a file that was read, but can't be used.
data RefusedFile { message: Text }

fn refused(file: cli.File, reason: Str) -> RefusedFile {
  RefusedFile { message: "{file}: {reason}" }
}

fn read_geometry(options: Options) -> Geometry? {
  file = try options.earth
  text = io.read_text(file.path())
  earth = ephemeris.parse(text) catch e { fail refused(file, e.message) }
  if not earth.looks_like_earth() { warnings.odd_table(file) }
  Geometry { earth, star: sky.direction(try options.ra, try options.dec) }
}

fn read_corrected(files: [cli.File], geometry: Geometry?) -> Corrected {
  // As many files are added as were named, and one that's refused stops the run.
  claim if succeeds {
    Corrected.add.calls.size == files.size and Corrected.add never failed
  }

  // What's added is the file that was just read, with the user's own table and star.
  claim before Corrected.add(_, curve, used) {
    last light_curve.parse(_) returned parsed
      and identical(parsed, curve)
      and identical(used, geometry)
  }

  var corrected = Corrected.new(), seen = repeats.Seen.new()
  for file in files {
    text = io.read_text(file.path())
    curve = light_curve.parse(text) catch e { fail refused(file, e.message) }
    corrected.add(curve, geometry) catch e { fail refused(file, "{e}") }
    warnings.skipped_rows(file, curve.skipped_lines)
    if curve.frame is :earth and geometry is some(used) {
      warnings.wide_gap(file, used.earth.widest_gap(curve.measurements.map(each => each.time)))
    }

    warnings.repeats(file, seen.add(corrected.measurements.last_items(curve.measurements.size)))
  }

  corrected
}

// The dates come last, so the files are corrected, refused and warned of just as without them.
fn read_between(files: [cli.File], geometry: Geometry?, from: F64?, to: F64?) -> Corrected {
  // Just the measurements between the dates are returned, unchanged and in order.
  claim if succeeds {
    last read_corrected(_, _) returned all
      and identical(
        result.measurements,
        all.measurements.filter(each => correction.is_in_dates(each.time, from, to)),
      )
  }

  // None goes missing without being counted for the warning.
  claim if succeeds {
    last read_corrected(_, _) returned all
      and warnings.left_out(
        all.measurements.size - result.measurements.size,
        all.measurements.size,
      ) called
  }

  var corrected = read_corrected(files, geometry)
  total = corrected.measurements.size
  corrected.keep_between(from, to)
  warnings.left_out(total - corrected.measurements.size, total)
  corrected
}

fn fold_curve(take corrected: Corrected, folding: Folding) -> Text {
  folded = Fold.new(corrected, folding.period, folding.epoch)
  if folding.csv { return folded.to_csv() }
  bins = folded.bins(folding.bins)
  verdict = doubling.try_each(folded.corrected, [folded.period])[0]
  FoldReport { folded, bins, doubling: verdict }.text()
}

fn run(options: Options) -> Text {
  // Every command reads by the user's own dates, and a search or a fold gets just what that gave.
  claim if succeeds { read_between returned _ }
  claim before read_between(_, _, start, end) {
    identical((start, end), (options.from, options.to))
  }

  claim before find_periods(used, _) {
    last read_between(_, _, _, _) returned kept and identical(used, kept)
  }

  claim before fold_curve(used, _) {
    last read_between(_, _, _, _) returned kept and identical(used, kept)
  }

  geometry = read_geometry(options)
  corrected = read_between(options.command.files(), geometry, options.from, options.to)
  match options.command {
    :find(_, search) => find_periods(corrected, search).text()
    :fold(_, folding) => fold_curve(corrected, folding)
    :correct(_) => corrected.to_csv()
  }
}

// Prints the message on standard error, with any control characters escaped, and returns the code.
fn report_error(exit_code: u8, message: Str) -> u8 {
  io.report(exit_code, "starperiod: {system.unquoted_line(message)}")
}

fn main() -> u8 {
  options = cli.read<Options>("starperiod") catch e { return cli.report(e) }
  output = run(options) catch failure {
    return match failure {
      RefusedFile(e) => report_error(1, e.message)
      periodogram.Unusable(e) => report_error(1, "{e}")
      grid.Unsearchable(e) => report_error(1, "{e}")
      fold.Unfoldable(e) => report_error(1, "{e}")
      io.Error(e) => report_error(2, "{e}")
    }
  }

  io.with_stdout(add => add(output)) catch e {
    return report_error(3, "the output is incomplete: {e}")
  }

  0
}
