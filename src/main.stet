// The command line, the files and the exit codes. Only `warnings` uses a port besides.
import cli
import io
import system
import ./aliases
import ./candidates
import ./correction { Corrected, Geometry }
import ./doubling
import ./ephemeris
import ./fold { Fold }
import ./fold_report { FoldReport }
import ./grid
import ./light_curve { Period }
import ./periodogram { Series }
import ./repeats
import ./report { Report }
import ./sky
import ./warnings

// Finds likely periods in a variable star's brightness measurements.
//
// Each FILE is CSV with the columns jd, brightness and uncertainty. If its times are already
// corrected to the barycenter, it has bjd in place of jd, and needs no --earth, --ra or --dec.
data Options {
  earth: cli.File?,  // Earth's barycentric positions: CSV with jd, x, y and z, in equatorial au
  ra: sky.RightAscension?,  // the star's right ascension: degrees, or hours as in 19:25:27.9
  dec: sky.Declination?,  // the star's declination: degrees, as in 42.784 or +42:47:04
  from: F64?,  // use only the measurements whose corrected times are at or after this Julian date
  to: F64?,  // use only the measurements whose corrected times are at or before this Julian date
  command: Command,
}
  where (earth is none) == (ra is none) and (ra is none) == (dec is none),
    "--earth, --ra and --dec have to be given together",
    not (from is some(first) and to is some(last) and first > last), "--from can't be after --to"

type Command =
  | find(files: Files, Search)   // print the likeliest periods, and flag possible aliases
  | fold(files: Files, Folding)  // print the mean brightness at each phase of a period
  | correct(files: Files)        // print the measurements with corrected times, and marked as such

type Files = List<cli.File> where it.size > 0

fn Command.files(self) -> Files {
  match self {
    :find(files, _) | :fold(files, _) | :correct(files) => files
  }
}

data Search {
  min_period: Period = 0.05,  // the shortest period to try
  max_period: Period?,  // the longest period to try (default: the span of the measurements)
  top: candidates.Count = 5,  // how many candidates to list
  min_rhythm: aliases.Threshold = 0.3,  // how strong a rhythm has to be to flag aliases, up to 1
}
  where max_period is none or (max_period is some(longest) and min_period < longest),
    "--max-period has to be above --min-period"

Search is cli.Cli {
  min_period as "--min-period DAYS",
  max_period as "--max-period DAYS",
  min_rhythm as "--min-rhythm STRENGTH"
}

data Folding {
  period: Period,  // the period to fold on
  epoch: F64?,  // a corrected time at which the phase is 0 (default: the earliest)
  bins: fold.BinCount = 20,  // how many equal parts to split the phases into, from 2 to 200
  csv: Bool,  // print each measurement with its cycle and phase, in place of the report
}

Folding is cli.Cli { period as "--period DAYS", epoch as "--epoch BJD" }

Options is cli.Cli {
  earth as "--earth TABLE",
  ra as "--ra RA",
  dec as "--dec DEC",
  from as "--from DATE",
  to as "--to DATE",
  command as "COMMAND"
}

// The failure for a file that was read, but can't be used.
data RefusedFile { message: Text }

fn refused(file: cli.File, reason: Str) -> RefusedFile {
  RefusedFile { message: "{file}: {reason}" }
}

fn read_geometry(options: Options) -> Geometry? {
  file = try options.earth
  text = io.read_text(file.path())
  earth = ephemeris.parse(text) catch e { fail refused(file, e.message) }
  if not earth.looks_like_earth() { warnings.odd_table(file) }
  Geometry { earth, star: sky.direction(try options.ra, try options.dec) }
}

fn read_corrected(files: [cli.File], geometry: Geometry?) -> Corrected {
  // As many files are added as were named, and one that's refused stops the run.
  claim if succeeds {
    Corrected.add.calls.size == files.size and Corrected.add never failed
  }

  // What's added is the file that was just read, with the user's own table and star.
  claim before Corrected.add(_, curve, used) {
    last light_curve.parse(_) returned parsed
      and identical(parsed, curve)
      and identical(used, geometry)
  }

  var corrected = Corrected.new(), seen = repeats.Seen.new()
  for file in files {
    text = io.read_text(file.path())
    curve = light_curve.parse(text) catch e { fail refused(file, e.message) }
    corrected.add(curve, geometry) catch e { fail refused(file, "{e}") }
    warnings.skipped_rows(file, curve.skipped_lines)
    if curve.frame is :earth and geometry is some(used) {
      warnings.wide_gap(file, used.earth.widest_gap(curve.measurements.map(each => each.time)))
    }

    warnings.repeats(file, seen.add(corrected.measurements.last_items(curve.measurements.size)))
  }

  corrected
}

// The dates come last, so the files are corrected, refused and warned of just as without them.
fn read_between(files: [cli.File], geometry: Geometry?, from: F64?, to: F64?) -> Corrected {
  // Just the measurements between the dates are returned, unchanged and in order.
  claim if succeeds {
    last read_corrected(_, _) returned all
      and identical(
        result.measurements,
        all.measurements.filter(each => correction.is_in_dates(each.time, from, to)),
      )
  }

  // None goes missing without being counted for the warning.
  claim if succeeds {
    last read_corrected(_, _) returned all
      and warnings.left_out(
        all.measurements.size - result.measurements.size,
        all.measurements.size,
      ) called
  }

  var corrected = read_corrected(files, geometry)
  total = corrected.measurements.size
  corrected.keep_between(from, to)
  warnings.left_out(total - corrected.measurements.size, total)
  corrected
}

fn find_periods(corrected: Corrected, search: Search) -> Report {
  // All of the best five are compared, and all that are listed, at the user's own threshold.
  claim before candidates.find(_, _, count) { count >= 5 and count >= search.top }
  claim before aliases.find(_, compared, threshold) {
    last candidates.find(_, _, _) returned best
      and identical(compared, best)
      and identical(threshold, search.min_rhythm)
  }

  // The report gets every pair that was found.
  claim if succeeds {
    last aliases.find(_, _, _) returned linked and identical(result.aliases, linked)
  }

  // Whatever twice their periods give, the candidates are listed as they were ranked.
  claim if succeeds {
    last candidates.find(_, _, _) returned ranked
      and identical(result.candidates[..], ranked.first_items(search.top))
  }

  // The warning of a slow star comes at most once, and never with --max-period.
  claim warnings.slow_star.calls.size <= (if search.max_period is none { 1 } else { 0 })

  series = Series.new(corrected)
  (shortest, longest) = (search.min_period, search.max_period else series.span)
  trials = grid.for_periods(shortest, longest, series.span)
  if longest > grid.longest_period(series.span) { warnings.range_cut_short() }

  found = candidates.find(series, trials, max(search.top, aliases.min_compared))
  pairs = aliases.find(series, found, search.min_rhythm)
  listed = copy found.first_items(search.top)
  doublings = doubling.try_each(corrected, listed.map(each => 1.0 / each.frequency))
  if search.max_period is none
      and found.first() is some(best)
      and candidates.may_be_slower(series, best) {
    warnings.slow_star()
  }

  Report { series, trials, candidates: listed, aliases: pairs, doublings }
}

fn fold_curve(take corrected: Corrected, folding: Folding) -> Text {
  folded = Fold.new(corrected, folding.period, folding.epoch)
  if folding.csv { return folded.to_csv() }
  bins = folded.bins(folding.bins)
  verdict = doubling.try_each(folded.corrected, [folded.period])[0]
  FoldReport { folded, bins, doubling: verdict }.text()
}

fn run(options: Options) -> Text {
  // Every command reads by the user's own dates, and a search or a fold gets just what that gave.
  claim if succeeds { read_between returned _ }
  claim before read_between(_, _, start, end) {
    identical((start, end), (options.from, options.to))
  }

  claim before find_periods(used, _) {
    last read_between(_, _, _, _) returned kept and identical(used, kept)
  }

  claim before fold_curve(used, _) {
    last read_between(_, _, _, _) returned kept and identical(used, kept)
  }

  geometry = read_geometry(options)
  corrected = read_between(options.command.files(), geometry, options.from, options.to)
  match options.command {
    :find(_, search) => find_periods(corrected, search).text()
    :fold(_, folding) => fold_curve(corrected, folding)
    :correct(_) => corrected.to_csv()
  }
}

// Prints the message on standard error, with any control characters escaped, and returns the code.
fn report_error(exit_code: u8, message: Str) -> u8 {
  io.report(exit_code, "starperiod: {system.unquoted_line(message)}")
}

fn main() -> u8 {
  options = cli.read<Options>("starperiod") catch e { return cli.report(e) }
  output = run(options) catch failure {
    return match failure {
      RefusedFile(e) => report_error(1, e.message)
      periodogram.Unusable(e) => report_error(1, "{e}")
      grid.Unsearchable(e) => report_error(1, "{e}")
      fold.Unfoldable(e) => report_error(1, "{e}")
      io.Error(e) => report_error(2, "{e}")
    }
  }

  io.with_stdout(add => add(output)) catch e {
    return report_error(3, "the output is incomplete: {e}")
  }

  0
}
