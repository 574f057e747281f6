import ../example { example_book }
import ../spreadsheet { findings_csv }
import ./finding { Fault }
import ./name { Name }

// Each row as its line, number, status and note.
fn read(text: Str) -> List<Text> {
  read_rows(text).map(row => {
    status = match row.status {
      :blank => "blank"
      :unknown => "unknown"
      :known(known) => known.name
    }

    "{row.line}|{row.number.map(it => "{it}") else "?"}|{status}|{row.note}"
  })
}

test "the columns can be in any order and case, among others, with any line ends" {
  lines = [
    " status ,Owner,FINDING",
    "open,Web team,f3",
    ",,",
    " FIX CLAIMED ,, F7 ",
    ",Web team,F4",
  ]
  expect read(each("", "\u{feff}") + lines.join(each("\n", "\r\n", "\r")))
    == ["2|3|open|", "4|7|claimed|", "5|4|blank|"]
}

test "a note can have commas, quotes and line breaks, and rows are numbered as in a spreadsheet" {
  text =
    "\u{feff}\"Note\",Finding,Status\n\"A, \"\"B\"\"\nC\",F2,Fixed\n\n Later , \"F6\" ,Open\u{a0}"
  expect read(text) == ["2|2|fixed|A, \"B\"\nC", "4|6|open|Later"]
}

test "empty rows are skipped, even above the headings, and a row can be short or long" {
  expect read("\n , \nFinding,Status,Owner,Owner\nF1\n,,Web team\nF2,Open,,,more\n")
    == ["4|1|blank|", "6|2|open|"]
  expect read("Finding,Status").is_empty()
}

test "a number or a status that isn't in the export's words is kept as it was written" {
  code = each("", "2", "F", "F 2", "F+2", "F2; F3", "G2", "F99999999999999999999")
  words = each("In progress", "claimed", "Fixed?")
  expect read_rows("Finding,Status\n{code},{words}")
    == [Row { line: 2, code, number: none, words, status: :unknown, note: "" }]
}

test "a file is refused if it isn't CSV, or a heading is missing or doubled" {
  expect read_rows(each("", "\u{feff}", "\n,,\n")) fails :empty
  expect read_rows("Finding,State\nF2,Fix claimed") fails :lacks(["Status"])
  expect read_rows("Number,Status\nF2,Fix claimed") fails :lacks(["Finding"])
  expect read_rows("F2,Fix claimed") fails :lacks(["Finding", "Status"])
  expect read_rows("Finding,Status,status\nF2,Open,Fix claimed") fails :repeats("Status")
  expect read_rows("Finding,Status\nF2,Open\nF3,\"Open\nF4,Open") fails :not_csv(csv.ParseError {
    line: 3,
    kind: :unclosed_quote,
  })
}

type Awkward = List<u8> where it.size <= 8

test "the export reads back, whatever a finding's text is" (
  title: Name,
  text: Text,
  picks: Awkward,
) {
  marks = [",", "\"", "\n", "\r", " ", "\t", "=", "'", "\u{feff}", "F1,Open"]
  detail = each(text, picks.map(n => "{marks[Int(n) % marks.size]}").join(""))
  var book = example_book()
  id = FindingId(2)
  book.audit.edit_finding(id, book.audit.findings[id].checks.keys(), Fault { title, detail })
  expect read(findings_csv(book)) == [
    "2|1|claimed|", "3|2|open|", "4|3|claimed|", "5|4|claimed|", "6|5|open|", "7|6|open|",
    "8|7|open|", "9|8|fixed|",
  ]
}
