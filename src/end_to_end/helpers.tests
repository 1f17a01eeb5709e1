// What the tests in this folder share: ways to write the program's input, and to read its output.
import server/scenarios { write_file }
import ../light_curve { Frame, Measurement }
import ../samples { first_day }

// Writes a file of measurements. The rows have spaces or new lines between them.
pub fn write_star(rows: Str, path: Str = "star.csv", frame: Frame = :barycenter) {
  write_file(path, "{frame.column},brightness,uncertainty\n" + rows.words().list().join("\n"))
}

pub fn rows_of(star: [Measurement]) -> Text {
  star.map(each => "{each.time},{each.brightness},{each.uncertainty}").join(" ")
}

// Writes line.csv, in which Earth runs straight toward the star from `first_day`, and passes the
// barycenter halfway. Returns the options that name that table and that star.
pub fn write_straight_orbit(days: F64) -> Text {
  write_file("line.csv", "jd,x,y,z\n{first_day},0,-1,0\n{first_day + days},0,1,0\n")
  "--earth line.csv --ra 90 --dec 0"
}

// A way to split a star into files, with a mark for each.
pub type Frames = List<Frame> where 1 <= it.size <= 4

// Writes 0.csv, 1.csv and so on, each with a row that's skipped and a last one that repeats its
// first. Returns their names, with spaces between them.
pub fn write_untidy_files(stars: [List<Measurement>], frames: Frames) -> Text {
  for i, star in stars {
    write_star("#1,2,3 " + rows_of(star + [star[0]]), "{i}.csv", frames[i])
  }

  List.filled_by(stars.size, i => "{i}.csv").join(" ")
}
