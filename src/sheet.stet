// Reads the kind of file that both inputs are: CSV with a header row, and comment lines that begin
// with "#". Columns are found by name, whatever its case, and the others are ignored.
import csv

// A measurement has this many numbers, and a position has more.
const min_numbers = 3

// A line that begins with # is taken for a row that was cut short if it has this many numbers.
const min_numbers_of_short_row = 2

const cell_ends = ascii_set(",\n")
const hidden_row = "a quote isn't closed before a line that looks like another row"

// Says why a file can't be used, in words for the user.
pub data Invalid { message: Text }

// `skipped_lines` has the numbers of the comment lines below the header that look like rows.
pub type Sheet {
  names: List<Text>,
  pub readonly rows: List<Row>,
  pub readonly skipped_lines: List<Int>,
}

pub type Row { pub readonly line: Int, last_line: Int, cells: List<Text> }
pub type Column { name: Text, index: Int }

pub fn parse(text: Str) -> Sheet {
  // Whatever its quotes do, a file has a row for each line that looks like one. The 1 is the
  // header.
  claim if succeeds {
    text.lines().count(line => looks_like_row(line, result.names.size)) <= 1 + result.rows.size
  }

  lines = text.lines()
  var (rows, comments) = read_rows(lines)
  if rows.is_empty() { fail Invalid { message: "there's no header row" } }
  refuse_hidden_rows(lines, rows, rows[0].cells.size)
  header = rows.remove(0)
  names = header.cells.map(name => name.lower_ascii())
  for row in rows {
    if row.cells.size != names.size {
      fail row.invalid("expected {names.size} cells, as in the header, but found {row.cells.size}")
    }
  }

  // A row that was commented out can't be told from one whose first cell is a label such as #12.
  skipped_lines = comments.filter(line => {
    comment = lines[line - 1]
    line > header.line and (has_cells_of_row(comment, names.size) or is_short_row(comment))
  })

  Sheet { names, rows, skipped_lines }
}

// Also returns the line numbers of the comments.
fn read_rows(lines: [Str]) -> (List<Row>, List<Int>) {
  var reader = csv.line_reader_with(csv.Options { comment: '#' })
  var rows = List<Row>(), comments = List<Int>()
  for i, line in lines {
    if is_comment(line) and not reader.is_mid_row() { comments.push(i + 1) }
    match reader.add_line(if line.is_blank() { "" } else { line }) {
      :row => {
        cells = reader.row.map(cell => "{cell.trim()}")
        row = Row { line: reader.line, last_line: i + 1, cells }
        if reader.row.any(cell => hides_row(cell, line)) { fail row.invalid(hidden_row) }
        rows.push(row)
      }
      :need_input => {}
      :invalid(kind) => fail invalid_line(reader.error_line(), "{kind.message()}")
    }
  }

  if reader.end() is :invalid(kind) { fail invalid_line(reader.error_line(), "{kind.message()}") }
  (rows, comments)
}

// A quoted cell may run over several lines. So two stray quotes, such as ditto marks in a column of
// notes, are valid CSV that turns the rows between them into text.
fn refuse_hidden_rows(lines: [Str], rows: [Row], width: Int) {
  require rows.size > 0

  claim if succeeds {
    lines.count(line => looks_like_row(line, width)) <= rows.size
  }

  var start = 0
  for i, row in rows {
    invariant 0 <= start <= lines.size and (if i == rows.size { start == lines.size })
    invariant lines[..start].count(line => looks_like_row(line, width)) <= i

    end = if rows.get(i + 1) is some(next) { next.line - 1 } else { lines.size }

    // Inside a quoted cell, a # makes no comment, and nothing would count that line as skipped.
    marked = lines[row.line..row.last_line].count(
      line => is_comment(line) and has_cells_of_row(line.trim_prefix("#"), width)
    )
    if lines[start..end].count(line => looks_like_row(line, width)) + marked > 1 {
      fail row.invalid(hidden_row)
    }

    start = end
  }
}

// Between two stray quotes lie the end of one row and the start of another, however those look.
// `last_line` is the one on which the cell's row ends.
fn hides_row(cell: Str, last_line: Str) -> Bool {
  if not cell.has('\n') { return false }
  uncommented = cell.replace("\n#", "\n")
  has_numbers_of_row(uncommented)
    or cell.lines()[1..].any(line => is_comment(line) and is_short_row(line))
    or (is_between_dittos(uncommented) and count_numbers(last_line) > 0)
}

// A ditto mark is a cell by itself, so a comma or the end of a line is on each side of it. A real
// note may begin and end with a new line, though.
fn is_between_dittos(cell: Str) -> Bool {
  text = cell.trim_chars(" ")
  (first, last) = (text[0], text[text.size - 1])
  cell_ends.has(first) and cell_ends.has(last) and (first == ',' or last == ',')
}

// `width` is the number of cells in the header.
fn looks_like_row(line: Str, width: Int) -> Bool {
  not is_comment(line) and has_cells_of_row(line, width)
}

fn is_comment(line: Str) -> Bool { line.trim_prefix("\u{feff}").starts_with("#") }

fn has_cells_of_row(line: Str, width: Int) -> Bool {
  line.count(",") >= max(width - 1, 1) or has_numbers_of_row(line)
}

fn has_numbers_of_row(text: Str) -> Bool {
  text.split_in(cell_ends).filter(cell => is_number(cell)).size >= min_numbers
}

fn is_short_row(comment: Str) -> Bool { count_numbers(comment) >= min_numbers_of_short_row }

fn count_numbers(line: Str) -> Int {
  cells_of(line.trim_prefix("#")).count(cell => is_number(cell))
}

// A comment needn't be valid CSV, and is then split at every comma.
fn cells_of(line: Str) -> List<Text> {
  csv.rows(line, ',').join([]) catch _ { line.split(',').map(cell => "{cell}") }
}

fn is_number(cell: Str) -> Bool { cell.trim().to_float() is not none }

fn invalid_line(line: Int, reason: Str) -> Invalid { Invalid { message: "line {line}: {reason}" } }

pub fn Sheet.has_column(self, name: Str) -> Bool { @names.any(each => each == name) }

pub fn Sheet.column(self, name: Str) -> Column {
  claim succeeds == (@names.count(each => each == name) == 1)
  claim if succeeds {
    @names.find_where(each => each == name) == some(result.index)
  }

  index = @names.find_where(each => each == name)
    else fail Invalid { message: "the header has no column named {name}" }
  if @names.count(each => each == name) > 1 {
    fail Invalid { message: "the header has more than one column named {name}" }
  }

  Column { name, index }
}

pub fn Row.number(self, column: Column) -> F64 {
  claim if succeeds { @has(column, result) }

  cell = @cells[column.index]
  cell.to_float() else fail @invalid("{column.name} must be a number, but it's \"{cell}\"")
}

pub fn Row.invalid(self, reason: Str) -> Invalid { invalid_line(@line, reason) }

// Whether the row has this number in the column with this name.
pub spec fn Sheet.holds(self, row: Row, name: Str, number: F64) -> Bool {
  @names.find_where(each => each == name) is some(index) and row.holds(index, number)
}

pub spec fn Row.has(self, column: Column, number: F64) -> Bool { @holds(column.index, number) }

spec fn Row.holds(self, index: Int, number: F64) -> Bool {
  @cells.get(index) is some(cell)
    and cell.to_float() is some(written)
    and identical(written, number)
}
