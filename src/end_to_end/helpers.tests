// What the tests in this folder share: ways to write the program's input, and to read its output.
import server/scenarios { CommandResult, run_command, write_file }
import ../light_curve { Frame, Measurement }
import ../samples { first_day }

// What a drawn test may vary. Frames split a star into files, and give each its mark.
pub type Frames = List<Frame> where 1 <= it.size <= 4
pub type ListSize = Int where 2 <= it <= 5
pub type Tenths = Int where 2 <= it <= 9
pub type Hundredths = Int where 30 <= it <= 60

// Writes a file of measurements. The rows have spaces or new lines between them.
pub fn write_star(rows: Str, path: Str = "star.csv", frame: Frame = :barycenter) {
  write_file(path, "{frame.column},brightness,uncertainty\n" + rows.words().list().join("\n"))
}

pub fn rows_of(star: [Measurement]) -> Text {
  star.map(each => "{each.time},{each.brightness},{each.uncertainty}").join(" ")
}

// Writes line.csv, in which Earth runs straight toward the star from `first_day`, and passes the
// barycenter halfway. Returns the options that name that table and that star.
pub fn write_straight_orbit(days: F64) -> Text {
  write_file("line.csv", "jd,x,y,z\n{first_day},0,-1,0\n{first_day + days},0,1,0\n")
  "--earth line.csv --ra 90 --dec 0"
}

// Writes 0.csv, 1.csv and so on, each with a row that's skipped and a last one that repeats its
// first. Returns their names, with spaces between them.
pub fn write_untidy_files(stars: [List<Measurement>], frames: Frames) -> Text {
  for i, star in stars {
    write_star("#1,2,3 " + rows_of(star + [star[0]]), "{i}.csv", frames[i])
  }

  List.filled_by(stars.size, i => "{i}.csv").join(" ")
}

pub fn failure(exit_code: u8, message: Str) -> CommandResult {
  CommandResult { exit_code, stderr: "starperiod: {message}\n" }
}

pub fn is_usage_error(arguments: Str, message: Str) -> Bool {
  outcome = run_command(arguments)
  outcome.exit_code == 2 and outcome.stdout.is_empty() and outcome.stderr.contains(message)
}

// A row of the printed ranking. `partners` has the ranks that it's flagged with, which count
// from 1, and `other_flags` has the rest of its flags.
pub data Listed {
  period: F64,
  frequency: F64,
  power: F64,
  amplitude: F64,
  partners: List<Int>,
  other_flags: List<Text>,
}

pub fn read_ranking(report: Str) -> List<Listed> {
  var listed = List<Listed>()
  for line in report.lines()[4..] {
    if line.is_empty() { break }
    expect line.words().first() == "#{listed.size + 1}"
    flags = line.words().list()[5..].join(" ")
    flagged = (flags.strip_prefix("possible alias of #") else "").cut(';').0
    listed.push(Listed {
      period: number_in(line, 1),
      frequency: number_in(line, 2),
      power: number_in(line, 3),
      amplitude: number_in(line, 4),
      partners: flagged.words()
        .map(rank => rank.trim_chars(rank_marks).to_int() else panic("a rank")),
      other_flags: flags.split_text("; ")
        .filter(flag => not flag.is_empty() and not flag.contains("#"))
        .map(flag => "{flag}"),
    })
  }

  listed
}

const rank_marks = ascii_set("#,")

pub fn number_in(line: Str, position: Int) -> F64 {
  line.words().get(position)?.to_float() else panic("the report has a number there")
}
