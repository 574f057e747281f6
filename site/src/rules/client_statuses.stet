// What the rows of a client's file do to the book. They can make and drop claims, and nothing else.
import time
import ./book { Book, Status }
import ./client_csv { Row }
import ./finding { Claim, Finding, FindingId }
import ./name { Name }
import ./refusal { Refusal }

// All that she's shown before she accepts.
pub data Preview { changes: Map<FindingId, Change>, left_out: List<LeftOut> }

pub data Change { title: Name, from: Status, to: Status, row: Row }
pub data LeftOut { row: Row, reason: Reason }

pub type Reason =
  | unknown_number
  | unknown_status
  | disputed(FindingId)  // The rows for this fault give different statuses.
  | would_close
  | would_reopen

type Effect = stays | becomes(Status) | refused(Reason)

// Only a retest closes or reopens a fault, so the client's "Fixed" is no more than a claim.
table effect(now: Status, given: Status) -> Effect {
  :open    | :open              => :stays
  :open    | :claimed or :fixed => :becomes(:claimed)
  :claimed | :open              => :becomes(:open)
  :claimed | :claimed           => :stays
  :claimed | :fixed             => :refused(:would_close)
  :fixed   | :open or :claimed  => :refused(:would_reopen)
  :fixed   | :fixed             => :stays
}

// Whether the row gives the fault a status, under any of its numbers.
spec fn speaks_of(row: Row, id: FindingId, finding: Finding) -> Bool {
  row.status != :blank
    and row.number is some(number)
    and (number == id or finding.also_reported_as.has(number))
}

// Whether some row gives the fault this status, and none gives it another.
spec fn all_say(rows: [Row], id: FindingId, finding: Finding, status: Status) -> Bool {
  (any row in rows { speaks_of(row, id, finding) }) and every row in rows {
    not speaks_of(row, id, finding) or row.status == :known(status)
  }
}

spec fn is_to_change(book: Book, rows: [Row], id: FindingId) -> Bool {
  finding = book.audit.findings.get(id) else return false
  finding.is_open()
    and if book.claims.has(id) {
      all_say(rows, id, finding, :open)
    } else {
      all_say(rows, id, finding, :claimed) or all_say(rows, id, finding, :fixed)
    }
}

// Whether the change makes or drops an open fault's claim, by the first row that speaks of it.
spec fn is_true_of(book: Book, rows: [Row], id: FindingId, change: Change) -> Bool {
  finding = book.audit.findings.get(id) else return false
  finding.is_open()
    and change.from == (if book.claims.has(id) { Status.claimed } else { Status.open })
    and change.to == (if book.claims.has(id) { Status.open } else { Status.claimed })
    and change.row == rows.first_where(row => speaks_of(row, id, finding))
}

spec fn are_agreed(book: Book, rows: [Row], id: FindingId) -> Bool {
  finding = book.audit.findings.get(id) else return false
  first = rows.first_where(row => speaks_of(row, id, finding)) else return false
  every row in rows {
    not speaks_of(row, id, finding) or row.status == first.status
  }
}

// Whether the row's fault is about to change, or has the row's status already.
spec fn is_heeded(book: Book, rows: [Row], row: Row) -> Bool {
  row.number is some(number)
    and book.audit.finding_numbered(number) is some(id)
    and (is_to_change(book, rows, id) or row.status == :known(book.status(id)))
}

pub fn preview(book: Book, rows: [Row]) -> Preview {
  claim every id: FindingId { result.changes.has(id) == is_to_change(book, rows, id) }
  claim every id, change in result.changes { is_true_of(book, rows, id, change) }

  // Nothing that the client says is passed over without her being told.
  claim every row in rows {
    row.status == :blank
      or is_heeded(book, rows, row)
      or any left in result.left_out { left.row == row }
  }

  var changes = Map<FindingId, Change>(), agreed = Set<FindingId>()
  for id, finding in book.audit.findings {
    invariant every done: FindingId {
      changes.has(done) == (is_to_change(book, rows, done) and not _rest.has(done))
    }

    invariant every done, change in changes { is_true_of(book, rows, done, change) }
    invariant every done in agreed { are_agreed(book, rows, done) }

    row = deciding_row(rows, id, finding) else continue
    agreed.add(id)
    from = book.status(id)
    if row.status is :known(given) and effect(from, given) is :becomes(to) {
      changes[id] = Change { title: finding.fault.title, from, to, row }
    }
  }

  left_out = rows.filter_map(row => LeftOut { row, reason: try objection(book, row, agreed) })
  Preview { changes, left_out }
}

// The first row that gives a fault a status, under any of its numbers, unless another differs.
fn deciding_row(rows: [Row], id: FindingId, finding: Finding) -> Row? {
  claim result is none or result == rows.first_where(row => speaks_of(row, id, finding))
  claim every status: Status {
    all_say(rows, id, finding, status) == (result is some(row) and row.status == :known(status))
  }

  giving = rows.filter(row => {
    row.status != :blank
      and row.number is some(number)
      and (number == id or finding.also_reported_as.has(number))
  })

  first = try giving.first()
  if giving.all(row => row.status == first.status) { first } else { none }
}

// Why a row is left out, if it is. `agreed` has the faults whose rows all give one status.
fn objection(book: Book, row: Row, agreed: Set<FindingId>) -> Reason? {
  number = row.number else return :unknown_number
  id = book.audit.finding_numbered(number) else return :unknown_number
  match row.status {
    :blank => none
    :unknown => :unknown_status
    :known(_) if not agreed.has(id) => :disputed(id)
    :known(given) => if effect(book.status(id), given) is :refused(reason) { reason } else { none }
  }
}

// Makes the changes that she was `shown`, unless the rows have since come to mean anything else.
pub fn take_statuses(edit book: Book, rows: [Row], shown: Preview, today: time.Date) {
  claim succeeds == (preview(old book, rows) == shown)
  claim if fails { identical(book, old book) }

  // No file changes a verdict, or closes or reopens a fault.
  claim identical(book.audit, old book.audit)

  // Only what she was shown changes, and all of that does.
  claim book.cover == old book.cover and book.retesting_on == old book.retesting_on
  claim every id: FindingId {
    shown.changes.has(id) or book.claims.get(id) == (old book).claims.get(id)
  }

  claim if succeeds {
    every id, change in shown.changes {
      (old book).status(id) == change.from
        and book.status(id) == change.to
        and if change.to == :claimed {
          book.claims.get(id) == Claim { day: today, note: change.row.note }
        }
    }
  }

  // The same rows again would change nothing more.
  claim if succeeds {
    every id: FindingId { not is_to_change(book, rows, id) }
  }

  if preview(book, rows) != shown { fail Refusal.out_of_date }
  prove every id, change in shown.changes { is_true_of(book, rows, id, change) }
  prove every id, change in shown.changes { book.status(id) == change.from }
  for id, change in shown.changes {
    if change.to == :claimed {
      book.claim_fix(id, Claim { day: today, note: change.row.note })
    } else {
      book.drop_claim(id)
    }
  }
}

// Rows that only say what the book does, as those of a fresh export do, change nothing.
pub proof fn agreeing_rows_change_nothing(book: Book, rows: [Row]) {
  require every row in rows {
    row.number is some(id) and book.audit.findings.has(id) and row.status == :known(book.status(id))
  }

  claim preview(book, rows).changes.is_empty()
}
