import ../example { example_book }
import ./client_csv { read_rows }

fn today() -> time.Date { time.Date.of(2027, 1, 9) else panic("that's a date") }

fn rows_of(lines: [Text]) -> List<Row> { read_rows("Finding,Status,Note\n{lines.join("\n")}") }

// Each change as its number, new status and row, and each row that's left out with its reason.
fn outcome(book: Book, lines: [Text]) -> (List<(Int, Status, Int)>, List<(Int, Reason)>) {
  shown = preview(book, rows_of(lines))
  (
    shown.changes.map((id, change) => (Int(id), change.to, change.row.line)),
    shown.left_out.map(it => (it.row.line, it.reason)),
  )
}

// F3 is now part of F2, which is open.
fn merged_example() -> Book {
  var book = example_book()
  place = copy book.audit.findings[FindingId(2)].place
  _ = book.merge(Set.of([FindingId(2), FindingId(3)]), place)
  book
}

test "a file makes and drops claims, and leaves a waiting one as it was" {
  var book = example_book()
  was = copy book
  rows = rows_of(["F2,Fix claimed,Named", "F1,Fix claimed,Again", "F3,Open,Sorry", "F4,,Soon"])
  take_statuses(edit book, rows, preview(was, rows), today())
  expect book.claims.keys().map(id => Int(id)).sorted() == [1, 2, 4]
  expect book.claims[FindingId(2)] == Claim { day: today(), note: "Named" }
  expect [FindingId(1), FindingId(4)].all(id => book.claims[id] == was.claims[id])
  expect book.audit == was.audit and preview(book, rows).changes.is_empty()
}

test "a file neither closes nor reopens a fault" {
  book = example_book()
  expect outcome(book, ["F2,Fixed", "F1,Fixed", "F8,Fixed"])
    == ([(2, :claimed, 2)], [(3, :would_close)])
  expect outcome(book, ["F8,{each("Open", "Fix claimed")}"]) == ([], [(2, :would_reopen)])
}

test "a row with an unknown number or status is left out, and the rest go ahead" {
  expect outcome(example_book(), ["F99,Open", "F5,In progress", "F7,Fix claimed", "F9,", ",,Hello"])
    == (
      [(7, :claimed, 4)],
      [(2, :unknown_number), (3, :unknown_status), (5, :unknown_number), (6, :unknown_number)],
    )
}

test "of the rows for one fault, the first with a status is used, unless another differs" {
  (book, disputed) = (merged_example(), Reason.disputed(FindingId(2)))
  expect outcome(book, ["F2,", "F3,Fix claimed", "F2,Fix claimed"]) == ([(2, :claimed, 3)], [])
  expect outcome(book, ["F3,Fix claimed", "F2,Fix claimed", "F3,", "F2,{each("Open", "Fixed")}"])
    == ([], [(2, disputed), (3, disputed), (5, disputed)])
  expect outcome(book, ["F2,Fix claimed", "F3,In progress"])
    == ([], [(2, disputed), (3, :unknown_status)])
}

test "nothing changes once the rows would do more or less than was shown" {
  var book = example_book()
  rows = rows_of(["F2,Fix claimed", "F6,Fix claimed", "F1,Fix claimed"])
  shown = preview(book, rows)
  if each(true, false) {
    book.withdraw_finding(FindingId(6))
  } else {
    book.drop_claim(FindingId(1))
  }

  was = copy book
  expect take_statuses(edit book, rows, shown, today()) fails :out_of_date
  expect book == was
}
