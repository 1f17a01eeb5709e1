// The commands and their options. The comments on them are what --help prints.
import cli
import ./aliases
import ./candidates
import ./fold
import ./light_curve { Period }
import ./sky

// Finds likely periods in a variable star's brightness measurements.
//
// Each FILE is CSV with the columns jd, brightness and uncertainty. If its times are already
// corrected to the barycenter, it has bjd in place of jd, and needs no --earth, --ra or --dec.
pub data Options {
  earth: cli.File?,  // Earth's barycentric positions: CSV with jd, x, y and z, in equatorial au
  ra: sky.RightAscension?,  // the star's right ascension: degrees, or hours as in 19:25:27.9
  dec: sky.Declination?,  // the star's declination: degrees, as in 42.784 or +42:47:04
  from: F64?,  // use only the measurements whose corrected times are at or after this Julian date
  to: F64?,  // use only the measurements whose corrected times are at or before this Julian date
  command: Command,
}
  where (earth is none) == (ra is none) and (ra is none) == (dec is none),
    "--earth, --ra and --dec have to be given together",
    not (from is some(first) and to is some(last) and first > last), "--from can't be after --to"

pub type Command =
  | find(files: Files, Search)   // print the likeliest periods, and flag possible aliases
  | fold(files: Files, Folding)  // print the mean brightness at each phase of a period
  | correct(files: Files)        // print the measurements with corrected times, and marked as such

pub type Files = List<cli.File> where it.size > 0

pub fn Command.files(self) -> Files {
  match self {
    :find(files, _) | :fold(files, _) | :correct(files) => files
  }
}

pub data Search {
  min_period: Period = 0.05,  // the shortest period to try
  max_period: Period?,  // the longest period to try (default: the span of the measurements)
  top: candidates.Count = 5,  // how many candidates to list
  min_rhythm: aliases.Threshold = 0.3,  // how strong a rhythm has to be to flag aliases, up to 1
}
  where max_period is none or (max_period is some(longest) and min_period < longest),
    "--max-period has to be above --min-period"

pub Search is cli.Cli {
  min_period as "--min-period DAYS",
  max_period as "--max-period DAYS",
  min_rhythm as "--min-rhythm STRENGTH"
}

pub data Folding {
  period: Period,  // the period to fold on
  epoch: F64?,  // a corrected time at which the phase is 0 (default: the earliest)
  bins: fold.BinCount = 20,  // how many equal parts to split the phases into, from 2 to 200
  csv: Bool,  // print each measurement with its cycle and phase, in place of the report
}

pub Folding is cli.Cli { period as "--period DAYS", epoch as "--epoch BJD" }

pub Options is cli.Cli {
  earth as "--earth TABLE",
  ra as "--ra RA",
  dec as "--dec DEC",
  from as "--from DATE",
  to as "--to DATE",
  command as "COMMAND"
}
