// Judges text that wasn't read as a row, because of a # or a quote, by how much it looks like one.
// Throughout, `width` is the number of cells in the header.
import csv

// A measurement has this many numbers, and a position has more.
const min_numbers_of_whole_row = 3

// A row that was cut short can't be told from a remark unless it has this many numbers left.
const min_numbers_of_cut_row = 2

pub const cell_ends = ascii_set(",\n")

pub fn begins_with_hash(line: Str) -> Bool { line.trim_prefix("\u{feff}").starts_with("#") }

// A # spoils the cell that it's in front of, which may be a number or a ditto mark.
pub fn without_hash(line: Str) -> Str { line.trim_prefix("#") }

// Whether a line has all of a row's commas, or all of its numbers.
pub fn is_whole_row(line: Str, width: Int) -> Bool {
  line.count(",") >= max(width - 1, 1) or has_three_bare_numbers(line)
}

// Whether a line that begins with # may be what's left of a row.
pub fn is_cut_row(line: Str) -> Bool { count_csv_numbers(line) >= min_numbers_of_cut_row }

// This looks between all the commas and new lines, and pays no heed to quotes. It's for text whose
// quotes may be stray, since pairing those up is just what hides a row's numbers.
pub fn has_three_bare_numbers(text: Str) -> Bool {
  text.split_in(cell_ends).filter(cell => is_number(cell)).size >= min_numbers_of_whole_row
}

// Counts the numbers that the line would have as a row of its own, so without its #, and with "7.2"
// in quotes as one. A line that isn't valid CSV is split at every comma.
pub fn count_csv_numbers(line: Str) -> Int {
  row = without_hash(line)
  cells = csv.rows(row, ',').join([]) catch _ { row.split(',').map(cell => "{cell}") }
  cells.count(cell => is_number(cell))
}

fn is_number(cell: Str) -> Bool { cell.trim().to_float() is not none }
