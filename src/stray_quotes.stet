// A quoted cell may run over several lines. So two stray quotes, such as ditto marks in a column of
// notes, are valid CSV that joins two rows into one, and turns any between them into text.
//
// It takes two checks to refuse them, since each misses what the other catches. In four columns:
//
//     By the cell, even if the lines are short      By the lines, even if they have few numbers
//         1,7,"                                         1,7,"V,0.1
//         2,8,",0.5                                     N/A,<12,V",0.5
//
// The first is made as each row is read, so a third ditto mark, which is never closed, doesn't get
// the blame. The second waits for the whole file, since it accounts for every line.
part of sheet

const hidden_row = "a quote isn't closed before a line that looks like another row"

// The cells are the row's before they're trimmed, and `last_line` is the one on which it ends.
fn refuse_quotes_by_cell(row: Row, cells: [Text], last_line: Str) {
  if cells.any(cell => joins_rows(cell, last_line)) { fail row.invalid(hidden_row) }
}

// Between two stray quotes lie the end of one row and the start of another.
fn joins_rows(cell: Str, last_line: Str) -> Bool {
  (first_line, some(rest)) = cell.cut('\n') else return false
  unmarked = "{first_line}\n" + rest.split('\n').map(line => without_hash(line)).join("\n")

  // As a comment, such a line would be warned of, but in a cell it would be lost in silence.
  has_skipped_row =
    cell.lines()[1..].any(line => begins_with_hash(line) and line_shape.is_cut_row(line))

  line_shape.has_three_bare_numbers(unmarked)
    or has_skipped_row
    or (is_between_dittos(unmarked) and line_shape.count_csv_numbers(last_line) > 0)
}

// A ditto mark is a cell by itself, so a comma or the end of a line is on each side of it. A real
// note may begin and end with a new line, though.
fn is_between_dittos(cell: Str) -> Bool {
  text = cell.trim_chars(" ")
  (first, last) = (text[0], text[text.size - 1])
  cell_ends.has(first) and cell_ends.has(last) and (first == ',' or last == ',')
}

// Gives each row the lines up to the next one, and refuses it if two of those could be rows.
fn refuse_quotes_by_lines(lines: [Str], rows: [Row], width: Int) {
  require rows.size > 0

  claim if succeeds {
    lines.count(line => looks_like_row(line, width)) <= rows.size
  }

  var start = 0
  for i, row in rows {
    invariant 0 <= start <= lines.size and (if i == rows.size { start == lines.size })

    // No earlier row has had more than one line that looks like a row.
    invariant lines[..start].count(line => looks_like_row(line, width)) <= i

    end = if rows.get(i + 1) is some(next) { next.line - 1 } else { lines.size }
    var seen = 0
    for offset, line in lines[start..end] {
      invariant lines[..start + offset].count(each => looks_like_row(each, width)) <= i + seen

      // Inside a quoted cell, a # makes no comment.
      is_in_cell = row.line < start + offset + 1 <= row.last_line
      is_comment = begins_with_hash(line) and not is_in_cell
      if not is_comment and is_whole_row(without_hash(line), width) { seen += 1 }
    }

    if seen > 1 { fail row.invalid(hidden_row) }
    start = end
  }
}

spec fn looks_like_row(line: Str, width: Int) -> Bool {
  not begins_with_hash(line) and is_whole_row(line, width)
}
