import random
import tasks

fn refusal(text: Str) -> Text {
  _ = parse(text) catch e { return e.message }
  "accepted"
}

test "the name of the time column says whether a file is corrected" {
  measurements: List<Measurement> = [Measurement { time: 5.5, brightness: 7.0, uncertainty: 0.1 }]
  expect parse("jd,brightness,uncertainty\n5.5,7,0.1") == LightCurve { frame: :earth, measurements }

  corrected = LightCurve { frame: :barycenter, measurements }
  expect parse("bjd,brightness,uncertainty\n5.5,7,0.1") == corrected
  expect parse("jd,bjd,brightness,uncertainty\n5.4,5.5,7,0.1") == corrected
}

test "a file with no clear mark is refused" {
  header = each("hjd,brightness,uncertainty", "time,brightness,uncertainty", "# bjd,a,b")
  expect refusal("{header}\n5.5,7,0.1")
    == "the header needs a column named jd (uncorrected times) or bjd (corrected times)"
}

test "comments, blank lines, spaces, capitals and other columns are allowed" {
  text = "\u{feff}# a \"log\r\nNote, Uncertainty ,BJD,Brightness\r\n  \r\n\"a, b\",0.1, 5.5 ,7\r\n"
  expect parse(text) == parse("bjd,brightness,uncertainty\n5.5,7,0.1")
}

test "a row that can't be used is refused by its line number" {
  start = "# log\njd,brightness,uncertainty\n\n1,7,0.1\n"
  expect refusal(start + "2,<9.5,0.1") == "line 5: brightness must be a number, but it's \"<9.5\""
  expect refusal(start + "nan,7,0.1") == "line 5: jd must be a number, but it's \"nan\""
  expect refusal(start + "2,7,") == "line 5: uncertainty must be a number, but it's \"\""
  expect refusal(start + "2,1e26,0.1") == "line 5: brightness must be from -1e25 to 1e25"
  expect refusal(start + "2,7,{each(0.0, -0.1)}")
    == "line 5: uncertainty must be above zero, from 1e-25 to 1e25"
  expect refusal(start + "2,7") == "line 5: expected 3 cells, as in the header, but found 2"
  expect refusal(start + "2,7,5,0.1") == "line 5: expected 3 cells, as in the header, but found 4"
  expect refusal(start + "2,7,\"0.1\n3,7,0.1") == "line 5: a quote isn't closed"
}

test "stray quotes can't hide a row inside a note" {
  hidden = "a quote isn't closed before a line that looks like another row"
  start = "jd,brightness,uncertainty,note\n1,7,0.1,haze\n"
  expect refusal(start + "2,8,0.1,\"\n3,9,0.1,\"\n4,7,0.1,clear") == "line 3: {hidden}"
  expect refusal(start + "2,8,0.1,\"moon\n3,9,0.1,\n# dawn\n4,7,0.1,seeing 2\"")
    == "line 3: {hidden}"
  expect refusal("note,jd,brightness,uncertainty\n\",1,7,0.1\n\",2,8,0.1") == "line 2: {hidden}"
  expect refusal("jd,brightness,uncertainty,\"\n1,7,0.1,\"\n2,8,0.1,") == "line 1: {hidden}"
}

test "stray quotes can't hide a row when one of the two is short, or begins with #" {
  hidden = "line 2: a quote isn't closed before a line that looks like another row"
  expect refusal("jd,brightness,uncertainty,note,observer\n1,7,0.1,\"\n2,8,0.1,\",Ann") == hidden
  expect refusal("id,jd,brightness,uncertainty,note\na,1,7,0.1,\"\n#12,2,8,0.1,\"") == hidden
}

test "a note may run over several lines, and a row may be commented out" {
  text = "\u{feff}# a,b,c,d\njd,brightness,uncertainty,note\n1,7,0.1,\"haze,\n\nthen moon, wind\"\n"
    + "#2,8,0.1,bad\n3,9,0.1,\n"
  expect parse(text)
    == LightCurve { ..parse("jd,brightness,uncertainty\n1,7,0.1\n3,9,0.1"), skipped_lines: [6] }
}

test "a short row that begins with # is counted even if its quotes aren't valid" {
  text = "jd,brightness,uncertainty,note\n#2,8,the 8\" scope\n#3,the 8\" scope\n"
  expect parse(text).skipped_lines == [2]
}

test "a note on one line may list numbers" {
  expect parse("jd,brightness,uncertainty,stars\n1,7,0.1,\"6.5, 7.1, 7.8\"")
    == parse("jd,brightness,uncertainty\n1,7,0.1")
}

test "stray quotes can't hide a row whose cells are out of line, or aren't numbers" {
  hidden = "line 2: a quote isn't closed before a line that looks like another row"
  start = "jd,brightness,note,uncertainty\n"
  expect refusal(start + "1,7,\",0.1\n{each("#", "")}2,\",0.5") == hidden
  expect refusal(start + "1,7,\"V,0.1\n{each("#", "")}N/A,<12,V\",0.5") == hidden
}

test "stray quotes are refused as they're read if a cell gives them away, and else after the CSV" {
  hidden = "a quote isn't closed before a line that looks like another row"
  start = "jd,brightness,note,uncertainty\n"
  (by_cell, by_lines, unclosed) =
    ("1,7,\"\n2,8,\",0.5\n", "1,7,\"V,0.1\nN/A,<12,V\",0.5\n", "3,9,\"")
  expect refusal(start + by_cell + unclosed) == "line 2: {hidden}"
  expect refusal(start + by_lines + by_cell) == "line 4: {hidden}"
  expect refusal(start + by_lines + unclosed) == "line 4: a quote isn't closed"
  expect refusal(start + "1,7\n" + by_lines) == "line 3: {hidden}"
}

test "a real note is accepted, though it has some of the looks of stray quotes" {
  note = each("\n", "\nhaze, moon\n", "haze,\n", "haze, moon, wind\n#2 was hidden", "a\n6.5, 7.1")
  expect parse("jd,note,brightness,uncertainty\n1,\"{note}\",7,0.1")
    == parse("jd,brightness,uncertainty\n1,7,0.1")
  expect parse("jd,brightness,uncertainty,note\n1,7,0.1,\"\n# haze,\"").measurements.size == 1
}

test "a byte order mark inside a note is part of its text" {
  expect parse("jd,brightness,uncertainty,note\n1,7,0.1,\"V\n\u{feff}#3,3\"").measurements.size == 1
}

test "a header that can't be used is refused" {
  expect refusal("# nothing\n") == "there's no header row"
  expect refusal("jd,brightness") == "the header has no column named uncertainty"
  expect refusal("jd,JD,brightness,uncertainty") == "the header has more than one column named jd"
}

test "a damaged file is read or refused, with no panic or hang" (position: u16, new_byte: u8?) {
  var input = copy "# log\njd,brightness,uncertainty,note\n1.5,7,0.1,\"a\"\n2,8,1e-2,\n".bytes
  index = Int(position) % input.size
  if new_byte is some(byte) { input[index] = byte } else { input.truncate(index) }
  _ = tasks.isolated(
    limits: tasks.Limits { cpu: :total(1s), memory: 1 << 28 },
    () => refusal(input.utf8_lossy()).size,
  )
}

type Time = F64 where -1e9 <= it <= 1e9
type Spelling = plain | padded | quoted
type Filler = nothing | blank_line | comment | commented_row

table Note | cell: Str {
  empty    | ""
  number   | "12.5"
  commas   | "\"haze, moon, wind\""
  inches   | "\"the 8\"\" scope\""
  wrapped  | "\"haze\n\n# then clear\""
}

data DrawnRow {
  time: Time,
  brightness: Brightness,
  uncertainty: Uncertainty,
  spelling: Spelling,
  note: Note,
  filler: Filler,
  is_repeated: Bool,
}

data Layout { frame: Frame, order: u8, has_crlf: Bool, has_last_newline: Bool }

// A corrected file also keeps a jd column, whose number must not be taken for the time.
fn Layout.columns(self) -> List<Text> {
  var names: List<Text> = ["jd", "brightness", "uncertainty", "note"]
  if @frame is :barycenter { names.push("bjd") }
  var rng = random.new(@order)
  rng.shuffle(edit names)
  names
}

fn DrawnRow.cell(self, column: Str, frame: Frame) -> Text {
  number = match column {
    "note" => return @note.cell
    "brightness" => @brightness
    "uncertainty" => @uncertainty
    "jd" if frame is :barycenter => @time - 1.0
    else => @time
  }

  match @spelling {
    :plain => "{number}"
    :padded => "  {number} "
    :quoted => "\"{number}\""
  }
}

fn DrawnRow.text(self, layout: Layout) -> Text {
  line = layout.columns().map(column => @cell(column, layout.frame)).join(",") + "\n"
  filler = match @filler {
    :nothing => ""
    :blank_line => " \n"
    :comment => "# the 8\" scope\n"
    :commented_row => "#1,2,3,4,5\n"
  }

  filler + line.repeat(if @is_repeated { 2 } else { 1 })
}

fn Layout.file(self, body: Str) -> Text {
  text = "{@columns().join(",")}\n{body}"
  ended = if @has_last_newline { text[..] } else { text.trim_suffix("\n") }
  ended.replace("\n", if @has_crlf { "\r\n" } else { "\n" })
}

fn body_of(rows: [DrawnRow], layout: Layout) -> Text { rows.map(row => row.text(layout)).join("") }

test "each row becomes one measurement with its own numbers, however the file is laid out" (
  rows: List<DrawnRow>,
  layout: Layout,
) {
  measurements = rows.flat_map(row => List.filled(if row.is_repeated { 2 } else { 1 }, Measurement {
    time: row.time,
    brightness: row.brightness,
    uncertainty: row.uncertainty,
  }))

  skipped_lines = List
    .filled_by(rows.size, i => i)
    .filter(i => rows[i].filler is :commented_row)
    .map(i => body_of(rows[..i], layout).count("\n") + 2)
  expect parse(layout.file(body_of(rows, layout)))
    == LightCurve { frame: layout.frame, measurements, skipped_lines }
}

table Flaw | cell: Str {
  missing  | ""
  word     | "n/a"
  limit    | "<9.5"
  infinite | "1e999"
  comma    | "7,5"
}

type Spoiled = time | brightness | uncertainty

test "one unusable row among any others stops the run, by its line number" (
  before: List<DrawnRow>,
  after: List<DrawnRow>,
  layout: Layout,
  flaw: Flaw,
  spoiled: Spoiled,
) {
  name = if spoiled is :time { layout.frame.column } else { spoiled.name }
  bad = layout.columns().map(column => if column == name { flaw.cell } else { "1" }).join(",")
  start = body_of(before, layout)
  expect refusal(layout.file("{start}{bad}\n{body_of(after, layout)}"))
    .starts_with("line {start.count("\n") + 2}: ")
}

test "whatever quotes are in the notes, every row is read or the file is refused" (
  quotes: List<Bool>,
  layout: Layout,
) {
  var body = ""
  for i, has_quote in quotes {
    note = if has_quote { "\"" } else { "" }
    cells = layout.columns().map(column => if column == "note" { "{note}" } else { "{i + 1}" })
    body.add("{cells.join(",")}\n")
  }

  curve = parse(layout.file(body)) catch _ {
    expect quotes.has(true)
    return
  }

  expect curve.measurements.map(each => each.time) == List.filled_by(quotes.size, i => F64(i + 1))
}

type Omitted = Int where 0 <= it <= 2

// A row of a hand-typed log, which may leave off its last cells.
data TypedRow { has_hash: Bool, has_ditto: Bool, omitted: Omitted }

test "however a log is typed, each row is read or listed as skipped, or the file is refused" (
  rows: List<TypedRow>,
) {
  var text = "id,jd,brightness,uncertainty,note,observer,scope\n"
  for i, row in rows {
    (id, note) = (if row.has_hash { "#1" } else { "a" }, if row.has_ditto { "\"" } else { "" })
    text.add("{id},{i + 2},7,0.1,{note}{",".repeat(2 - row.omitted)}\n")
  }

  curve = parse(text) catch _ {
    expect rows.any(row => row.has_ditto or row.omitted > 0)
    return
  }

  // Each row's time is its line number.
  seen = curve.measurements.map(each => each.time) + curve.skipped_lines.map(line => F64(line))
  expect seen.sorted_by(line => line) == List.filled_by(rows.size, i => F64(i + 2))
}

// What a cell of a line that begins with # may hold.
table Jotting | cell: Str        | is_number: Bool {
  time        | "2460002.5"      | true
  padded      | " -7.2 "         | true
  quoted      | "\"1e-2\""       | true
  empty       | ""               | false
  word        | "N/A"            | false
  words       | " 2 were hidden" | false
  numbered    | "#3"             | false
}

type Jottings = List<Jotting> where it.size <= 6
type Width = Int where 3 <= it <= 7

test "a # line below the header is skipped as a row just if it has a row's commas or two numbers" (
  jottings: Jottings,
  width: Width,
) {
  line = "#" + jottings.map(each => each.cell).join(",")
  rest = ",x".repeat(width - 3)
  curve = parse("{line}\nbjd,brightness,uncertainty{rest}\n{line}\n1,7,0.1{rest}\n")
  is_row = jottings.size >= width or jottings.count(each => each.is_number) >= 2
  expect curve.measurements.size == 1
  expect curve.skipped_lines == List.filled(if is_row { 1 } else { 0 }, 3)
}

// A pair of stray quotes in the notes. `max_cut` is how many cells their lines may leave off. Any
// shorter, and they'd be just like the lines of a real note.
table Strays | opening: Str | closing: Str | max_cut: Int {
  dittos     | "\""         | "\""         | 2
  words      | "\"V"        | "V\""        | 0
}

// Each of a line's numbers is its line number, which tells where a measurement's came from.
fn typed_line(columns: [Text], number: Int, note: Str, cut: Int) -> Text {
  columns[..columns.size - cut]
    .map(column => if column == "note" { "{note}" } else { "{number}" })
    .join(",")
}

// The harm would be a measurement that nobody made, or one that's lost unawares.
test "wherever stray quotes are, no line gets another's numbers or is lost in silence" (
  layout: Layout,
  strays: Strays,
) {
  columns = layout.columns()
  var lines: List<Text> = [typed_line(columns, 2, strays.opening, cut: each(0..=strays.max_cut))]
  if each(false, true) { lines.push(typed_line(columns, 3, "V", cut: each(0..=3))) }
  lines.push(typed_line(columns, lines.size + 2, strays.closing, cut: each(0..=strays.max_cut)))

  var body = ""
  for line in lines { body.add("{each("", "#")}{line}\n") }
  curve = parse(layout.file(body)) catch _ {
    expect body.lines().any(line => not line.starts_with("#"))
    return
  }

  expect curve.measurements.all(each => each.time == each.brightness == each.uncertainty)
  seen = curve.measurements.map(each => each.time) + curve.skipped_lines.map(line => F64(line))
  for i, line in lines {
    if line.count("{i + 2}") >= 2 { expect seen.has(F64(i + 2)) }
  }
}
