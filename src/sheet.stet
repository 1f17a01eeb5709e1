// Reads the kind of file that both inputs are: CSV with a header row, and comment lines that begin
// with "#". Columns are found by name, whatever its case, and the others are ignored.
import csv

// Says why a file can't be used, in words for the user.
pub data Invalid { message: Text }

pub type Sheet { names: List<Text>, pub readonly rows: List<Row> }
pub type Row { pub readonly line: Int, cells: List<Text> }
pub type Column { name: Text, index: Int }

pub fn parse(text: Str) -> Sheet {
  var rows = read_rows(text)
  if rows.is_empty() { fail Invalid { message: "there's no header row" } }
  names = rows.remove(0).cells.map(name => name.lower_ascii())
  for row in rows {
    if row.cells.size != names.size {
      fail row.invalid("expected {names.size} cells, as in the header, but found {row.cells.size}")
    }
  }

  Sheet { names, rows }
}

fn read_rows(text: Str) -> List<Row> {
  var reader = csv.line_reader_with(csv.Options { comment: '#' }), rows = List<Row>()
  for line in text.lines() {
    match reader.add_line(if line.is_blank() { "" } else { line }) {
      :row => rows.push(Row { line: reader.line, cells: reader.row.map(cell => "{cell.trim()}") })
      :need_input => {}
      :invalid(kind) => fail invalid_line(reader.error_line(), "{kind.message()}")
    }
  }

  if reader.end() is :invalid(kind) { fail invalid_line(reader.error_line(), "{kind.message()}") }
  rows
}

fn invalid_line(line: Int, reason: Str) -> Invalid { Invalid { message: "line {line}: {reason}" } }

pub fn Sheet.has_column(self, name: Str) -> Bool { @names.any(each => each == name) }

pub fn Sheet.column(self, name: Str) -> Column {
  index = @names.find_where(each => each == name)
    else fail Invalid { message: "the header has no column named {name}" }
  if @names.count(each => each == name) > 1 {
    fail Invalid { message: "the header has more than one column named {name}" }
  }

  Column { name, index }
}

pub fn Row.number(self, column: Column) -> F64 {
  cell = @cells[column.index]
  cell.to_float() else fail @invalid("{column.name} must be a number, but it's \"{cell}\"")
}

pub fn Row.invalid(self, reason: Str) -> Invalid { invalid_line(@line, reason) }
