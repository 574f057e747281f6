// Reads the rows of a findings CSV that the client has filled in and returned.
import csv
import unicode
import ./book { Status }
import ./finding { FindingId }

// `line` is the row's number in a spreadsheet. `code` and `words` are its Finding and its Status as
// they were written, and `number` and `status` are what those mean.
pub data Row { line: Int, code: Text, number: FindingId?, words: Text, status: Given, note: Text }

pub type Given = blank | unknown | known(Status)

// Why a whole file is refused.
pub type BadFile =
  | not_text
  | empty
  | not_csv(csv.ParseError)
  | lacks(headings: List<Text>)
  | repeats(heading: Text)

// Where each column is.
data Columns { finding: Int, status: Int, note: Int? }

pub fn read_rows(text: Str) -> List<Row> fails BadFile {
  lines = filled_lines(text) catch error { fail BadFile.not_csv(error) }
  (_, headings) = lines.first() else fail BadFile.empty
  columns = find_columns(headings)
  lines[1..].filter_map(((line, cells)) => read_row(line, cells, columns))
}

// The trimmed cells of each row that isn't empty, with its number.
fn filled_lines(text: Str) -> List<(Int, List<Text>)> {
  strict = csv.repair(text, ',', csv.Leniency { trim_around_quotes: true })
  var reader = csv.reader(strict, ','), lines = List<(Int, List<Text>)>()
  while reader.next() {
    cells = reader.row.map(cell => "{unicode.trim(cell)}")
    if cells.any(cell => not cell.is_empty()) { lines.push((reader.row_number, cells)) }
  }

  lines
}

fn find_columns(headings: [Text]) -> Columns {
  (some(finding), some(status)) = (column(headings, "Finding"), column(headings, "Status")) else {
    needed: List<Text> = ["Finding", "Status"]
    fail BadFile.lacks(needed.filter(name => column(headings, name) is none))
  }

  Columns { finding, status, note: column(headings, "Note") }
}

fn column(headings: [Text], name: Str) -> Int? {
  if headings.count(it => it.equals_no_case_ascii(name)) > 1 { fail BadFile.repeats(name) }
  headings.find_where(it => it.equals_no_case_ascii(name))
}

// It's none if the row has nothing in the columns that are read.
fn read_row(line: Int, cells: [Text], columns: Columns) -> Row? {
  (code, words) = (cell_at(cells, columns.finding), cell_at(cells, columns.status))
  note = if columns.note is some(at) { cell_at(cells, at) } else { "" }
  if code.is_empty() and words.is_empty() and note.is_empty() { return none }
  Row { line, code, number: read_number(code), words, status: read_status(words), note }
}

// A row may leave off its last cells.
fn cell_at(cells: [Text], at: Int) -> Str { cells.get(at) else "" }

fn read_number(code: Str) -> FindingId? {
  digits = code.strip_prefix("F") else try code.strip_prefix("f")
  FindingId(try digits.parse_digits(10))
}

fn read_status(words: Str) -> Given {
  if words.is_empty() { return :blank }
  status = Status.all.first_where(it => words.equals_no_case_ascii(it.label)) else return :unknown
  :known(status)
}
