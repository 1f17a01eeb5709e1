// Reads the kind of file that both inputs are: CSV with a header row, and comment lines that begin
// with "#". Columns are found by name, whatever its case, and the others are ignored.
part stray_quotes

import csv
import ./line_shape { begins_with_hash, cell_ends, is_whole_row, without_hash }

// Says why a file can't be used, in words for the user.
pub data Invalid { message: Text }

// `skipped_lines` has the numbers of the comments below the header that may have been rows.
pub type Sheet {
  names: List<Text>,
  pub readonly rows: List<Row>,
  pub readonly skipped_lines: List<Int>,
}

// `line` and `last_line` count from 1, and only differ if a quoted cell runs over several lines.
pub type Row { pub readonly line: Int, last_line: Int, cells: List<Text> }
pub type Column { name: Text, index: Int }

pub fn parse(text: Str) -> Sheet {
  // Whatever its quotes do, a file has a row for each line that looks like one. The 1 is the
  // header.
  claim if succeeds {
    text.lines().count(line => looks_like_row(line, result.names.size)) <= 1 + result.rows.size
  }

  lines = text.lines()
  var (rows, comments) = read_rows(lines)
  if rows.is_empty() { fail Invalid { message: "there's no header row" } }
  refuse_quotes_by_lines(lines, rows, rows[0].cells.size)
  header = rows.remove(0)
  names = header.cells.map(name => name.lower_ascii())
  for row in rows {
    if row.cells.size != names.size {
      fail row.invalid("expected {names.size} cells, as in the header, but found {row.cells.size}")
    }
  }

  skipped_lines =
    comments.filter(line => line > header.line and is_skipped_row(lines[line - 1], names.size))
  Sheet { names, rows, skipped_lines }
}

// Also returns the line numbers of the comments.
fn read_rows(lines: [Str]) -> (List<Row>, List<Int>) {
  var reader = csv.line_reader_with(csv.Options { comment: '#' })
  var rows = List<Row>(), comments = List<Int>()
  for i, line in lines {
    if begins_with_hash(line) and not reader.is_mid_row() { comments.push(i + 1) }
    match reader.add_line(if line.is_blank() { "" } else { line }) {
      :row => {
        cells = reader.row.map(cell => "{cell.trim()}")
        row = Row { line: reader.line, last_line: i + 1, cells }
        refuse_quotes_by_cell(row, reader.row, line)
        rows.push(row)
      }
      :need_input => {}
      :invalid(kind) => fail invalid_line(reader.error_line(), "{kind.message()}")
    }
  }

  if reader.end() is :invalid(kind) { fail invalid_line(reader.error_line(), "{kind.message()}") }
  (rows, comments)
}

// A row that was commented out can't be told from one whose first cell is a label such as #12, so
// either one is counted. A number behind the # only counts toward a cut row, which needs fewer.
fn is_skipped_row(comment: Str, width: Int) -> Bool {
  is_whole_row(comment, width) or line_shape.is_cut_row(comment)
}

fn invalid_line(line: Int, reason: Str) -> Invalid { Invalid { message: "line {line}: {reason}" } }

pub fn Sheet.has_column(self, name: Str) -> Bool { @names.any(each => each == name) }

pub fn Sheet.column(self, name: Str) -> Column {
  claim succeeds == (@names.count(each => each == name) == 1)
  claim if succeeds {
    @names.find_where(each => each == name) == some(result.index)
  }

  index = @names.find_where(each => each == name)
    else fail Invalid { message: "the header has no column named {name}" }
  if @names.count(each => each == name) > 1 {
    fail Invalid { message: "the header has more than one column named {name}" }
  }

  Column { name, index }
}

pub fn Row.number(self, column: Column) -> F64 {
  claim if succeeds { @has(column, result) }

  cell = @cells[column.index]
  cell.to_float() else fail @invalid("{column.name} must be a number, but it's \"{cell}\"")
}

pub fn Row.invalid(self, reason: Str) -> Invalid { invalid_line(@line, reason) }

// Whether the row has this number in the column with this name.
pub spec fn Sheet.holds(self, row: Row, name: Str, number: F64) -> Bool {
  @names.find_where(each => each == name) is some(index) and row.holds(index, number)
}

pub spec fn Row.has(self, column: Column, number: F64) -> Bool { @holds(column.index, number) }

spec fn Row.holds(self, index: Int, number: F64) -> Bool {
  @cells.get(index) is some(cell)
    and cell.to_float() is some(written)
    and identical(written, number)
}
